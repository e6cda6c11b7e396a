// Deals items into a page for each shard, and hands each page on as it fills.

import hint

// There are enough that a shard's timelines stay in a core's own cache.
pub const shard_bits = 11
pub const shard_count = 1 << shard_bits
pub const page_size = 256

const slot_count = shard_count * page_size
const stride = 8      // The loop is unrolled this many times.
const lookahead = 32  // The pages don't fit the nearest cache, so a slot is fetched this early.

pub type Shard = u16 where it < shard_count

// `ends[shard]` is the slot for the shard's next item. Until there's an item, there are no slots.
pub type Stage<T: Plain> { slots: List<T>, ends: List<Slot> }

type Slot = u32 where it < slot_count

pub fn Stage.new<T: Plain>() -> Stage<T> { Stage { slots: [], ends: [] } }

// Adds each item to the page of the shard beside it.
pub inline fn Stage.add<T: Plain>(edit self, shards: [Shard], items: [T], on_full: fn(Shard, [T])) {
  require shards.size == items.size

  if @slots.is_empty() {
    @slots = List.filled(slot_count, items.first() else return)
    @ends = List.filled_by(shard_count, shard => Slot(shard * page_size))
  }

  edit slots = @slots[..slot_count]
  edit ends = @ends[..shard_count]
  for shard in shards.first_items(lookahead) { slots.prefetch(ends[shard]) }

  var at = 0
  while at + lookahead + stride <= items.size {
    for k in 0..stride {
      slots.prefetch(ends[shards[at + k + lookahead]])
      put(edit slots, edit ends, shards[at + k], items[at + k], on_full)
    }

    at += stride
  }

  for i in at..items.size { put(edit slots, edit ends, shards[i], items[i], on_full) }
}

inline fn put<T: Plain>(
  edit slots: [T],
  edit ends: [Slot],
  shard: Shard,
  item: T,
  on_full: fn(Shard, [T]),
) {
  require slots.size == slot_count, ends.size == shard_count

  slot = ends[shard]
  slots[slot] = item
  if (slot + 1) % page_size != 0 {
    ends[shard] = slot + 1
  } else {
    hint.cold_path()
    start = Int(shard) * page_size
    ends[shard] = Slot(start)
    on_full(shard, slots[start..start + page_size])
  }
}

// Returns the items that haven't filled a page yet.
pub fn Stage.waiting<T: Plain>(self, shard: Shard) -> [T] {
  if @slots.is_empty() { @slots } else { @slots[Int(shard) * page_size..@ends[shard]] }
}
