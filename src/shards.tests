import random
import ./heartbeat { Heartbeat, Viewer }

fn word_of(viewer: Viewer, second: u16) -> Word {
  Heartbeat { viewer, device: 0, second, region: 0 }.word()
}

fn expect_grouped(blocks: [List<Word>]) {
  batches = blocks.map(block => Batch.of(block))
  var groups = List<List<Word>>()
  for shard in 0..shard_count {
    words = batches.flat_map(batch => copy batch.part(shard))
    groups.append(words.sorted().group_by(word => viewer_of(word)).values())
  }

  expected = blocks.flatten().sorted().group_by(word => viewer_of(word)).values()
  expect groups.sorted() == expected
}

test "each viewer is in one shard, with all of their heartbeats" {
  var rng = random.new(1)
  expect_grouped([900, 0, 1, 5000].map(size => List.filled_by(size, _ => {
    word_of(u32(rng.below(2000)), u16(rng.below(9)))
  })))
}

test "the lowest and highest words are kept" { expect_grouped([[u64.max_value(), 0]]) }
test "no batches have no viewers" { expect_grouped([]) }
