// Deals items into a page for each shard, and stops whenever one fills.

// There are enough that a shard's timelines stay in a core's own cache.
pub const shard_bits = 11
pub const shard_count = 1 << shard_bits
pub const page_size = 256

const slot_count = shard_count * page_size
const stride = 8      // The loop is unrolled this many times.
const lookahead = 32  // The pages don't fit the nearest cache, so a slot is fetched this early.

pub type Shard = u16 where it < shard_count

// `ends[shard]` is the slot for the shard's next item. Until there's an item, there are no slots.
pub type Stage<T: Plain> { blank: T, slots: List<T> = [], ends: List<Slot> = [] }
  claim @slots.is_empty() or are_pages(@slots, @ends)

type Slot = u32 where it < slot_count

pub fn Stage.new<T: Plain>(blank: T) -> Stage<T> {
  claim every shard: Shard { result.waiting(shard).size == 0 }

  Stage { blank }
}

// Gets ready to deal to these shards.
pub inline fn Stage.prepare<T: Plain>(edit self, shards: [Shard]) {
  claim every shard: Shard { identical(@waiting(shard), (old self).waiting(shard)) }

  if @slots.is_empty() {
    @slots = List.filled(slot_count, @blank)
    @ends = List.filled_by(shard_count, shard => Slot(shard * page_size))
  }

  for shard in shards.first_items(lookahead) { @slots.prefetch(@ends[shard]) }
}

// Adds each item to the page of the shard beside it, until one fills its page, and returns that
// one's position. That shard then starts again, and `full_page` has its items until the next call.
pub inline fn Stage.deal<T: Plain>(edit self, shards: [Shard], items: [T]) -> Size? {
  require shards.size == items.size, not @slots.is_empty()
  claim if result is some(last) { last < items.size and @waiting(shards[last]).size == 0 }

  // No item is lost or repeated, or goes to another shard.
  claim every shard: Shard {
    identical(
      if result is some(last) and shards[last] == shard {
        @full_page(shard)
      } else {
        @waiting(shard)
      },
      (old self).waiting(shard)
        + dealt(shard, shards, items, if result is some(last) { last + 1 } else { items.size }),
    )
  }

  last = try fill_page(edit @slots, edit @ends, shards, items)
  @ends[shards[last]] = Slot(Int(shards[last]) * page_size)
  last
}

pub inline fn Stage.full_page<T: Plain>(self, shard: Shard) -> [T] {
  @slots.chunk(shard, page_size)
}

// Deals items until one fills its page, and returns that one's position. It makes no calls, and
// `simd` keeps it from being inlined, so that its loop is unrolled and keeps to registers.
simd fn fill_page<T: Plain>(
  edit slots: [T],
  edit ends: [Slot],
  shards: [Shard],
  items: [T],
) -> Size? {
  require slots.size == slot_count, ends.size == shard_count, shards.size == items.size
  proved require are_pages(slots, ends)
  claim are_pages(slots, ends), if result is some(last) { last < items.size }
  claim every shard: Shard {
    identical(
      if result is some(last) and shards[last] == shard {
        slots[shard * page_size..(shard + 1) * page_size]
      } else {
        filled(slots, ends, shard)
      },
      filled(old slots, old ends, shard)
        + dealt(shard, shards, items, if result is some(last) { last + 1 } else { items.size }),
    )
  }

  var at = 0
  while at + lookahead + stride <= items.size {
    for k in 0..stride {
      slots.prefetch(ends[shards[at + k + lookahead]])
      if put(edit slots, edit ends, shards[at + k], items[at + k]) { return at + k }
    }

    at += stride
  }

  for i in at..items.size {
    invariant are_pages(slots, ends),
      every shard: Shard {
        identical(
          filled(slots, ends, shard),
          filled(old slots, old ends, shard) + dealt(shard, shards, items, i),
        )
      }

    if put(edit slots, edit ends, shards[i], items[i]) { return i }
  }

  none
}

// Returns whether the page is now full.
inline fn put<T: Plain>(edit slots: [T], edit ends: [Slot], shard: Shard, item: T) -> Bool {
  require slots.size == slot_count, ends.size == shard_count
  proved require are_pages(slots, ends)
  claim are_pages(slots, ends)
  claim identical(
    if result {
      slots[shard * page_size..(shard + 1) * page_size]
    } else {
      filled(slots, ends, shard)
    },
    filled(old slots, old ends, shard) + [item],
  )
  claim every other: Shard {
    other == shard or identical(filled(slots, ends, other), filled(old slots, old ends, other))
  }

  slot = ends[shard]
  slots[slot] = item
  if (slot + 1) % page_size == 0 { return true }
  ends[shard] = slot + 1
  false
}

// Returns the items that haven't filled a page yet.
pub fn Stage.waiting<T: Plain>(self, shard: Shard) -> [T] {
  claim result.size < page_size

  if @slots.is_empty() { @slots } else { @slots[Int(shard) * page_size..@ends[shard]] }
}

// Those of the first `size` items that are for this shard.
pub spec fn dealt<T: Exact>(shard: Int, shards: [Shard], items: [T], size: Int) -> [T] {
  if not (0 < size <= min(shards.size, items.size)) { return [] }
  earlier = dealt(shard, shards, items, size - 1)
  if shards[size - 1] == shard { earlier + [items[size - 1]] } else { earlier }
}

spec fn are_pages<T: Exact>(slots: [T], ends: [Slot]) -> Bool {
  slots.size == slot_count
    and ends.size == shard_count
    and every shard, end in ends { shard * page_size <= end < (shard + 1) * page_size }
}

spec fn filled<T: Exact>(slots: [T], ends: [Slot], shard: Shard) -> [T] {
  require are_pages(slots, ends)

  slots[shard * page_size..ends[shard]]
}
