// Deals items into a page for each shard, and hands each page on as it fills.

// There are enough that a shard's timelines stay in a core's own cache.
pub const shard_bits = 11
pub const shard_count = 1 << shard_bits
pub const page_size = 256

const slot_count = shard_count * page_size
const stride = 8      // The loop is unrolled this many times.
const lookahead = 32  // The pages don't fit the nearest cache, so a slot is fetched this early.

pub type Shard = u16 where it < shard_count

// `ends[shard]` is the slot for the shard's next item. Until there's an item, there are no slots.
pub type Stage<T: Plain> { blank: T, slots: List<T> = [], ends: List<Slot> = [] }

type Slot = u32 where it < slot_count

pub fn Stage.new<T: Plain>(blank: T) -> Stage<T> { Stage { blank } }

// Adds each item to the page of the shard beside it.
pub inline fn Stage.add<T: Plain>(edit self, shards: [Shard], items: [T], on_full: fn(Shard, [T])) {
  require shards.size == items.size

  if @slots.is_empty() {
    @slots = List.filled(slot_count, @blank)
    @ends = List.filled_by(shard_count, shard => Slot(shard * page_size))
  }

  for shard in shards.first_items(lookahead) { @slots.prefetch(@ends[shard]) }
  var at = 0
  while fill_page(edit @slots, edit @ends, shards[at..], items[at..]) is some(last) {
    shard = shards[at + last]
    @ends[shard] = Slot(Int(shard) * page_size)
    on_full(shard, @slots.chunk(shard, page_size))
    at += last + 1
  }
}

// Deals items until one fills its page, and returns that one's position. It makes no calls, and
// `simd` keeps it from being inlined, so that its loop is unrolled and keeps to registers.
simd fn fill_page<T: Plain>(
  edit slots: [T],
  edit ends: [Slot],
  shards: [Shard],
  items: [T],
) -> Size? {
  require slots.size == slot_count, ends.size == shard_count, shards.size == items.size

  var at = 0
  while at + lookahead + stride <= items.size {
    for k in 0..stride {
      slots.prefetch(ends[shards[at + k + lookahead]])
      if put(edit slots, edit ends[shards[at + k]], items[at + k]) { return at + k }
    }

    at += stride
  }

  for i in at..items.size {
    if put(edit slots, edit ends[shards[i]], items[i]) { return i }
  }

  none
}

// Returns whether the page is now full.
inline fn put<T: Plain>(edit slots: [T], edit end: Slot, item: T) -> Bool {
  require slots.size == slot_count

  slot = end
  slots[slot] = item
  if (slot + 1) % page_size == 0 { return true }
  end = slot + 1
  false
}

// Returns the items that haven't filled a page yet.
pub fn Stage.waiting<T: Plain>(self, shard: Shard) -> [T] {
  if @slots.is_empty() { @slots } else { @slots[Int(shard) * page_size..@ends[shard]] }
}
