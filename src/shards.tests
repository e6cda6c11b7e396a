import random
import ./heartbeat { Heartbeat, Viewer }

fn word_of(viewer: Viewer, second: u16) -> Word {
  Heartbeat { viewer, device: 0, second, region: 0 }.word()
}

fn expect_grouped(blocks: [List<Word>]) {
  batches = blocks.map(block => Batch.of(block))
  var collector = Collector.new(), groups = List<List<Word>>()
  for shard in 0..shard_count {
    collector.each_viewer(batches, shard, words => groups.push(copy words))
  }

  expected = blocks.flatten().sorted().group_by(word => viewer_of(word)).values()
  expect groups.sorted() == expected
}

test "each viewer is visited once, with all of their heartbeats in order" {
  var rng = random.new(1)
  expect_grouped([900, 0, 1, 5000].map(size => List.filled_by(size, _ => {
    word_of(u32(rng.below(2000)), u16(rng.below(9)))
  })))
}

test "viewers who share a bucket are kept apart" {
  var words = List<Word>(), viewer: Viewer = 0
  while words.size < 6 {
    word = word_of(viewer, 0)
    if shard_of(word) == 0 and bucket_of(word) == 0 { words.extend([word_of(viewer, 9), word]) }
    viewer += 1
  }

  expect_grouped([words, words])
}

test "the lowest and highest words are kept" { expect_grouped([[u64.max_value(), 0]]) }
test "no batches have no viewers" { expect_grouped([]) }
