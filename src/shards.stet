// Brings each viewer's heartbeats together, out of a log that's in any order.
//
// Each block of the log becomes a Batch, which is grouped by a hash of the viewer. Later a thread
// reads one shard from all the batches. No thread writes to another's memory.
import ./heartbeat { Word, viewer_of }

// There are enough that a shard's timelines stay in a core's own cache.
const shard_bits = 11
pub const shard_count = 1 << shard_bits
const words_per_cache_line = 8

pub type Shard = Int where 0 <= it < shard_count

// Shard k's heartbeats are `words[bounds[k]..bounds[k + 1]]`.
pub type Batch { words: List<Word>, bounds: List<Size> }

// Groups the heartbeats with a counting sort.
pub fn Batch.of(block: [Word]) -> Batch {
  var bounds = List<Size>.filled(shard_count + 1, 0)
  for word in block { bounds[shard_of(word) + 1] += 1 }
  for shard in 0..shard_count { bounds[shard + 1] += bounds[shard] }

  var words = List<Word>.filled(block.size, 0), next = copy bounds
  for word in block {
    edit at = next[shard_of(word)]
    words[at] = word
    words.prefetch(at + words_per_cache_line)  // The processor can't follow this many streams.
    at += 1
  }

  Batch { words, bounds }
}

pub fn Batch.part(self, shard: Shard) -> [Word] { @words[@bounds[shard]..@bounds[shard + 1]] }

pub fn Batch.prefetch(self, shard: Shard) {
  for at in @bounds[shard]..@bounds[shard + 1] by words_per_cache_line { @words.prefetch(at) }
}

// The factor is 2^64 over the golden ratio. The product's top bits depend on all of the viewer's.
inline fn hash(word: Word) -> u64 { u64(viewer_of(word)) *% 0x9e37_79b9_7f4a_7c15 }

pub inline fn shard_of(word: Word) -> Shard { Int(hash(word) >> (64 - shard_bits)) }
