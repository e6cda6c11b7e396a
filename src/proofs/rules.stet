part of rules

// A sum that has only one term.
pub proof fn sum_of_one(size: Int, at: Int, term: fn(Int) -> Int) {
  require 0 <= at < size, every i in 0..size { i == at or term(i) == 0 }
  claim range_list(0, size).sum(term) == term(at)

  sum_differs_at(range_list(0, size), at, term, _ => 0)
}

pub proof fn same_share(a: [Word], b: [Word], gap: Int, figure: Figure) {
  require same_heartbeats(a, b)
  claim share(a, gap, figure) == share(b, gap, figure)

  if figure is :audience_in(region, second) { same_region(a, b, gap, region, second) }
  if figure is :reach(rows, _) { same_seen(a, b, gap, rows) }
  if figure is :reach_in(_, rows, _) { same_seen(a, b, gap, rows) }

  if a.size > 0 { prove b.has(a[0]) }
  if b.size > 0 { prove a.has(b[0]) }
  prove every device in 0..max_devices {
    sessions_on(a, gap, device) == sessions_on(b, gap, device)
  }
}

proof fn same_region(a: [Word], b: [Word], gap: Int, region: Int, second: Int) {
  require same_heartbeats(a, b)
  claim if is_watching_in(a, gap, region, second) { is_watching_in(b, gap, region, second) }
}

// Goes back to where the viewer tuned in.
spec fn region_at(own: [Word], gap: Int, second: Int) -> Int {
  require gap >= 0, is_watching(own, gap, second)
  decreases second
  claim is_watching_in(own, gap, result, second)

  if is_watching(own, gap, second - 1) { return region_at(own, gap, second - 1) }
  prove any word in own { second_of(word) == second }
  region = lowest_region(own, second)
  prove any word in own {
    second_of(word) == second and region_of(word) == region and tunes_in(own, gap, word)
  }

  region
}

spec fn lowest_region(own: [Word], second: Int) -> Int {
  claim every word in own {
    if second_of(word) == second { result <= region_of(word) }
  }

  claim result == max_regions
    or any word in own { second_of(word) == second and region_of(word) == result }

  last = own.last() else return max_regions
  earlier = lowest_region(own[..own.size - 1], second)
  if second_of(last) == second { min(earlier, region_of(last)) } else { earlier }
}

pub proof fn one_region_at_a_time(own: [Word], gap: Int, a: Int, b: Int, second: Int) {
  claim if is_watching_in(own, gap, a, second) and is_watching_in(own, gap, b, second) { a == b }
}

pub spec fn have_no_viewer_in_common(a: [Word], b: [Word]) -> Bool {
  every x in a {
    every y in b { viewer_of(x) != viewer_of(y) }
  }
}

pub spec fn is_one_viewer(own: [Word]) -> Bool {
  own.size > 0 and every word in own { viewer_of(word) == viewer_of(own[0]) }
}

pub proof fn no_sessions(own: [Word], gap: Int) {
  require own.size == 0
  claim session_count(own, gap) == 0
}

proof fn absent_viewer(log: [Word], gap: Int, figure: Figure, viewer: Int) {
  require every word in log { viewer_of(word) != viewer }
  claim heartbeats_of(log, viewer).size == 0, share(heartbeats_of(log, viewer), gap, figure) == 0
}

pub proof fn total_of_nothing(log: [Word], gap: Int, figure: Figure) {
  require log.size == 0
  claim total(log, gap, figure) == 0

  prove every viewer in 0..max_viewers { share(heartbeats_of(log, viewer), gap, figure) == 0 }
}

pub proof fn total_of_one_viewer(own: [Word], gap: Int, figure: Figure) {
  require is_one_viewer(own)
  claim total(own, gap, figure) == share(own, gap, figure)

  only = Int(viewer_of(own[0]))
  sum_of_one(max_viewers, only, viewer => share(heartbeats_of(own, viewer), gap, figure))
}

// Logs can be counted apart, as long as no viewer is in both.
pub proof fn totals_add_up(a: [Word], b: [Word], gap: Int, figure: Figure) {
  require have_no_viewer_in_common(a, b)
  claim total(a + b, gap, figure) == total(a, gap, figure) + total(b, gap, figure)

  prove every viewer in 0..max_viewers {
    share(heartbeats_of(a + b, viewer), gap, figure)
      == share(heartbeats_of(a, viewer), gap, figure) + share(heartbeats_of(b, viewer), gap, figure)
  } by {
    if a.any(word => viewer_of(word) == viewer) { absent_viewer(b, gap, figure, viewer) }
  }
}
