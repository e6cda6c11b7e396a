// Stores pages of one size in the order that they come, and finds each shard's again.
import ./staging { Shard, shard_count }

// The pages are kept in slabs, so that none is ever moved.
const pages_per_slab = 1 << 14

pub type Pages<T: Plain> {
  page_size: Size,
  blank: T,
  slabs: List<List<T>> = [],
  count: Size = 0,
  numbers: List<List<u32>> = [],  // These are each shard's pages, once there are any.
}

pub fn Pages.new<T: Plain>(page_size: Size, blank: T) -> Pages<T> { Pages { page_size, blank } }

// Adds a page, which `fill` writes.
pub inline fn Pages.add<T: Plain>(edit self, shard: Shard, fill: fn(edit [T])) {
  if @count % pages_per_slab == 0 { @add_slab() }
  fill(edit @slabs[@count / pages_per_slab].chunk(@count % pages_per_slab, @page_size))
  @numbers[shard].push(u32(@count))
  @count += 1
}

fn Pages.add_slab<T: Plain>(edit self) {
  @slabs.push(List.filled(pages_per_slab * @page_size, @blank))
  @numbers.grow_to(shard_count, [])
}

pub fn Pages.numbers_in<T: Plain>(self, shard: Shard) -> [u32] {
  if @count == 0 { [] } else { @numbers[shard] }
}

pub inline fn Pages.page<T: Plain>(self, number: u32) -> [T] {
  @slabs[number / pages_per_slab].chunk(number % pages_per_slab, @page_size)
}

// Calls `visit` with each of a shard's pages, and with the next, which it should start to fetch.
pub inline fn Pages.each<T: Plain, E>(self, shard: Shard, visit: fn([T], [T]) fails E) fails E {
  numbers = @numbers_in(shard)
  for i, number in numbers { visit(@page(number), @page(numbers.get(i + 1) else number)) }
}
