part of rules

proof fn same_seen(a: [Word], b: [Word], gap: Int, rows: [Interval]) {
  require same_heartbeats(a, b)
  claim seconds_seen(a, gap, rows) == seconds_seen(b, gap, rows)

  claim every region: Int {
    seconds_seen_in(a, gap, rows, region) == seconds_seen_in(b, gap, rows, region)
  } by {
    same_seen_in(a, b, gap, rows, region)
  }
}

proof fn same_seen_in(a: [Word], b: [Word], gap: Int, rows: [Interval], region: Int) {
  require same_heartbeats(a, b)
  claim seconds_seen_in(a, gap, rows, region) == seconds_seen_in(b, gap, rows, region)

  prove every second: Int {
    is_watching_in(a, gap, region, second) == is_watching_in(b, gap, region, second)
  }
}

// Returns where the viewer belongs, out of this many regions.
spec fn home_among(own: [Word], gap: Int, rows: [Interval], regions: Int) -> Int {
  require regions > 0
  decreases regions
  claim 0 <= result < regions
  claim every other in 0..regions {
    lead = seconds_seen_in(own, gap, rows, result) - seconds_seen_in(own, gap, rows, other)
    lead > 0 or (lead == 0 and result <= other)
  }

  if regions == 1 { return 0 }
  (best, last) = (home_among(own, gap, rows, regions - 1), regions - 1)
  if seconds_seen_in(own, gap, rows, last) > seconds_seen_in(own, gap, rows, best) {
    last
  } else {
    best
  }
}

proof fn seen_where_heard(own: [Word], gap: Int, rows: [Interval], region: Int) {
  claim seconds_seen_in(own, gap, rows, region) >= 0
  claim if (every word in own { region_of(word) != region }) {
    seconds_seen_in(own, gap, rows, region) == 0
  }
}

proof fn is_reached_in_one_region(
  own: [Word],
  gap: Int,
  regions: Int,
  rows: [Interval],
  least: Int,
) {
  require 0 < regions <= max_regions, every word in own { region_of(word) < regions }
  claim range_list(0, regions).sum(region => share(own, gap, :reach_in(region, rows, least)))
    == share(own, gap, :reach(rows, least))

  home = home_among(own, gap, rows, max_regions)
  seen_where_heard(own, gap, rows, 0)
  seen_where_heard(own, gap, rows, home)
  prove every region in 0..regions { belongs_to(own, gap, rows, region) == (region == home) }
  sum_of_one(regions, home, region => share(own, gap, :reach_in(region, rows, least)))
}
