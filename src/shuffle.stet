// A shuffle of the positions in 0..size that stores nothing, so that any thread can work out any
// part of a shuffled log.
import random

const rounds = 4

pub type Shuffle { size: Size, mask: u64, shift: Int where 1 <= it < 64, keys: [u64; rounds] }

pub fn Shuffle.new(size: Size, seed: Int) -> Shuffle {
  var rng = random.new(seed), keys = [u64(0); rounds]
  for edit key in keys { key = rng.next() }
  bits = u64(size).bit_width()
  Shuffle { size, mask: (u64(1) << bits) - 1, shift: bits / 2 + 1, keys }
}

// Returns the position whose item goes at `position`.
pub inline fn Shuffle.source(self, position: Size) -> Size {
  require position < @size

  // Scrambling permutes a range that's up to twice too large. Following its cycle until that comes
  // back inside gives a permutation of just the positions.
  var n = @scramble(u64(position))
  while n >= u64(@size) { n = @scramble(n) }
  Int(n)
}

// Each step can be undone: adding, multiplying by an odd number, and folding high bits onto low.
inline fn Shuffle.scramble(self, start: u64) -> u64 {
  var n = start
  for key in @keys {
    n = ((n +% key) *% 0xbf58_476d_1ce4_e5b9) & @mask
    n ^= n >> @shift
  }

  n
}
