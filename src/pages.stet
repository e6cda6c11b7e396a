// Stores pages of one size in the order that they come, and finds each shard's again.
import ./staging { Shard, shard_count }

// The pages are kept in slabs, so that none is ever moved.
const pages_per_slab = 1 << 14

pub type Pages<T: Plain> {
  pub readonly page_size: Size,
  pub readonly by_shard: ProofOnly<List<List<List<T>>>>,  // It's every page that has been added.
  blank: T,
  slabs: List<List<T>> = [],
  count: Size = 0,
  numbers: List<List<u32>> = [],  // These are each shard's pages, once there are any.
}
  claim @by_shard.size == shard_count
  claim @slabs.size == @count.ceil_div(pages_per_slab)
  claim every slab in @slabs { slab.size == pages_per_slab * @page_size }
  claim if @count == 0 {
    @numbers.is_empty() and every pages in @by_shard { pages.size == 0 }
  } else {
    @numbers.size == shard_count and every shard, numbers in @numbers {
      numbers.size == @by_shard[shard].size and every i, number in numbers {
        number < @count and identical(stored(@slabs, @page_size, number), @by_shard[shard][i])
      }
    }
  }

spec fn stored<T: Exact>(slabs: [List<T>], page_size: Int, number: Int) -> [T] {
  opaque
  slab = slabs.get(number / pages_per_slab) else return []
  start = number % pages_per_slab * page_size
  if 0 <= start <= start + page_size <= slab.size { slab[start..start + page_size] } else { [] }
}

pub fn Pages.new<T: Plain>(page_size: Size, blank: T) -> Pages<T> {
  claim result.page_size == page_size, every pages in result.by_shard { pages.size == 0 }

  Pages {
    page_size,
    blank,
    by_shard: proof_only(range_list(0, shard_count).map(_ => List<List<T>>())),
  }
}

// Adds a page, which `fill` writes.
pub inline fn Pages.add<T: Plain>(edit self, shard: Shard, fill: fn(edit [T])) {
  if @count % pages_per_slab == 0 {
    @slabs.push(List.filled(pages_per_slab * @page_size, @blank))
    @numbers.grow_to(shard_count, [])
  }

  edit page = @slabs[@count / pages_per_slab].chunk(@count % pages_per_slab, @page_size)
  fill(edit page)
  @by_shard = proof_only(@by_shard.with_item_at(shard, @by_shard[shard] + [page]))
  spec written = page
  prove identical(stored(@slabs, @page_size, @count), written)
  prove every number in 0..@count {
    identical(stored(@slabs, @page_size, number), stored(old @slabs, @page_size, number))
  } by {
    pages_are_apart(number % pages_per_slab, @count % pages_per_slab, @page_size)
  }

  @numbers[shard].push(u32(@count))
  @count += 1
}

proof fn pages_are_apart(a: Int, b: Int, page_size: Int) {
  require page_size >= 0
  claim if a < b { a * page_size + page_size <= b * page_size }
}

pub inline fn Pages.count_in<T: Plain>(self, shard: Shard) -> Size {
  claim result == @by_shard[shard].size

  if @count == 0 { 0 } else { @numbers[shard].size }
}

pub inline fn Pages.page<T: Plain>(self, shard: Shard, at: Size) -> [T] {
  claim at < @by_shard[shard].size and identical(result, @by_shard[shard][at])

  number = @numbers[shard][at]
  @slabs[number / pages_per_slab].chunk(number % pages_per_slab, @page_size)
}

// The items are those of the full pages, and then fewer than a page that are waiting.
pub spec fn are_paged<T: Exact>(items: [T], full: [List<T>], waiting: [T]) -> Bool {
  full.size == items.size / staging.page_size
    and identical(waiting, page_of(items, full.size))
    and every number, page in full { identical(page, page_of(items, number)) }
}

pub spec fn page_of<T: Exact>(items: [T], number: Int) -> [T] {
  items[page_start(items.size, number)..page_start(items.size, number + 1)]
}

pub spec fn pages_before<T: Exact>(items: [T], number: Int) -> [T] {
  items[..page_start(items.size, number)]
}

spec fn page_start(size: Int, number: Int) -> Int { min(max(number, 0) * staging.page_size, size) }

pub proof fn more_paged<T: Exact>(items: [T], full: [List<T>], waiting: [T], more: [T]) {
  require are_paged(items, full, waiting)

  spec size = waiting.size + more.size
  claim if size < staging.page_size { are_paged(items + more, full, waiting + more) }
  claim if size == staging.page_size { are_paged(items + more, full + [waiting + more], []) }
}
