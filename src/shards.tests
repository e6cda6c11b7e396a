import random
import ./heartbeat { Heartbeat, Viewer, viewer_of }
import ./staging { page_size }

fn word_of(viewer: Viewer, second: u16) -> Word {
  Heartbeat { viewer, device: 0, second, region: 0 }.word()
}

fn expect_grouped(blocks: [List<Word>]) {
  // There's no format, or one that has room for only some viewers, or for all of them.
  event = Event { seconds: 1 << 16, regions: ["North"] }
  sample: List<Word> = each([], [word_of(1 << 30, 0)], [word_of(0, 0)])
  var shards = Shards.new(event, sample), groups = List<List<Word>>()
  for block in blocks { shards.add(Allowed.of(event, block)) }
  for shard in 0..staging.shard_count {
    var words = List<Word>()
    shards.list(Shard(shard), edit words)
    expect shards.size(Shard(shard)) == words.size
    groups.append(words.sorted().group_by(word => viewer_of(word)).values())
  }

  expected = blocks.flatten().sorted().group_by(word => viewer_of(word)).values()
  expect groups.sorted() == expected
}

test "each viewer is in one shard, with all of their heartbeats" {
  var rng = random.new(1)
  expect_grouped([900, 0, 1, 5000].map(size => List.filled_by(size, _ => {
    word_of(u32(rng.below(1000) + (rng.below(2) << 30)), u16(rng.below(9)))
  })))
}

test "a shard can fill many pages, and its last one exactly" {
  size = each(page_size - 1, page_size, page_size + 1, 5 * page_size)
  expect_grouped([List.filled_by(2 * size, i => word_of(u32(i % 2), u16(i)))])
}

test "the lowest and highest words are kept" { expect_grouped([[u64.max_value(), 0]]) }
test "no heartbeats have no viewers" { expect_grouped([]) }
