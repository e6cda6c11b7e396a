// Brings each viewer's heartbeats together, out of a log that's in any order.
//
// It takes two scatters by the viewer's hash, and then a sort. First each block of the log becomes
// a Batch, which is grouped by shard. Later a thread collects one shard from all the batches,
// dealing it into buckets that are small enough to sort in the cache. No thread writes to another's
// memory.
import sorted/numbers
import ./heartbeat { Word, viewer_of }

const shard_bits = 8
const bucket_bits = 9
pub const shard_count = 1 << shard_bits
const bucket_count = 1 << bucket_bits
const words_per_cache_line = 8

pub type Shard = Int where 0 <= it < shard_count

// Shard k's heartbeats are `words[bounds[k]..bounds[k + 1]]`.
pub type Batch { words: List<Word>, bounds: List<Size> }

// Groups the heartbeats with a counting sort.
pub fn Batch.of(block: [Word]) -> Batch {
  var bounds = List<Size>.filled(shard_count + 1, 0)
  for word in block { bounds[shard_of(word) + 1] += 1 }
  for shard in 0..shard_count { bounds[shard + 1] += bounds[shard] }

  var words = List<Word>.filled(block.size, 0), next = copy bounds
  for word in block {
    edit at = next[shard_of(word)]
    words[at] = word
    words.prefetch(at + words_per_cache_line)  // The processor can't follow this many streams.
    at += 1
  }

  Batch { words, bounds }
}

fn Batch.part(self, shard: Shard) -> [Word] { @words[@bounds[shard]..@bounds[shard + 1]] }

// A thread's scratch space, which it keeps from one shard to the next.
pub type Collector { buckets: List<List<Word>> }

pub fn Collector.new() -> Collector {
  Collector { buckets: List.filled_by(bucket_count, _ => List<Word>()) }
}

// Calls `visit` once for each viewer in the shard, with all of their heartbeats, sorted.
pub fn Collector.each_viewer(edit self, batches: [Batch], shard: Shard, visit: fn([Word])) {
  @collect(batches, shard)
  for edit bucket in @buckets {
    numbers.sort_u64s(edit bucket)
    var rest = bucket[..]
    while rest.first() is some(first) {
      size = rest.partition_point(word => viewer_of(word) == viewer_of(first))
      visit(rest[..size])
      rest = rest[size..]
    }
  }
}

fn Collector.collect(edit self, batches: [Batch], shard: Shard) {
  for edit bucket in @buckets { bucket.clear() }
  for batch in batches {
    for word in batch.part(shard) {
      edit bucket = @buckets[bucket_of(word)]
      bucket.push(word)
      bucket.prefetch(bucket.size + words_per_cache_line)
    }
  }
}

// The factor is 2^64 over the golden ratio. The product's top bits depend on all of the viewer's.
inline fn hash(word: Word) -> u64 { u64(viewer_of(word)) *% 0x9e37_79b9_7f4a_7c15 }

inline fn shard_of(word: Word) -> Shard { Int(hash(word) >> (64 - shard_bits)) }

inline fn bucket_of(word: Word) -> Int {
  Int((hash(word) >> (64 - shard_bits - bucket_bits)) & (bucket_count - 1))
}
