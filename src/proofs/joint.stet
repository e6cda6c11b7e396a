// Lemmas about lists of regions' names.
part of joint

proof fn are_distinct(regions: Regions) { claim regions.all_distinct(name => name) }

proof fn same_size(a: [RegionName], b: [RegionName]) {
  require a.all_distinct(name => name), b.all_distinct(name => name)
  require every name: RegionName { a.has(name) == b.has(name) }
  claim a.size == b.size

  pigeonhole(a, name => name, b)
  pigeonhole(b, name => name, a)
}

proof fn same_if_sorted(a: Regions, b: Regions) {
  require a.is_sorted(), b.is_sorted(), every name: RegionName { a.has(name) == b.has(name) }
  claim a == b

  // Neither has a name twice, so each has just one sorted order.
  are_ascending(a)
  are_ascending(b)
  same_members_sorted(a, b, (x, y) => x < y)
}

proof fn are_ascending(regions: Regions) {
  require regions.is_sorted()
  claim regions.strictly_sorted((x, y) => x < y)

  prove every i in 1..regions.size { regions[i - 1] < regions[i] }
}
