// Brings each viewer's heartbeats together, out of a log that's in any order.
//
// Each thread deals the heartbeats that it reads into its own shards, by a hash of the viewer.
// Later a thread reads one shard from all of them. No thread writes to another's memory.
import ./heartbeat { Word, viewer_of }
import ./pages { Pages }
import ./staging { Shard, Stage, page_size, shard_bits }

const words_per_cache_line = 8

// One thread's part of every shard.
pub type Shards { stage: Stage<Word>, pages: Pages<Word>, chosen: List<Shard> = [] }

pub fn Shards.new() -> Shards { Shards { stage: Stage.new(), pages: Pages.new(page_size) } }

pub simd fn Shards.add(edit self, words: [Word]) {
  @chosen.clear()
  for word in words { @chosen.push(shard_of(word)) }
  @stage.add(@chosen, words, (shard, page) => @pages.add(shard, page))
}

pub fn Shards.size(self, shard: Shard) -> Size {
  @pages.numbers_in(shard).size * page_size + @stage.waiting(shard).size
}

// Passes `visit` the shard's heartbeats, some at a time.
pub fn Shards.each_part<E>(self, shard: Shard, visit: fn([Word]) fails E) fails E {
  @pages.each(shard, (page, next) => {
    for at in 0..next.size by words_per_cache_line { next.prefetch(at) }
    visit(page)
  })

  visit(@stage.waiting(shard))
}

// The factor is 2^64 over the golden ratio. The product's top bits depend on all of the viewer's.
pub inline fn shard_of(word: Word) -> Shard {
  Shard((u64(viewer_of(word)) *% 0x9e37_79b9_7f4a_7c15) >> (64 - shard_bits))
}
