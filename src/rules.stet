// The rules of SPEC.md and NOTES.md, in the terms that the claims use. None of this is ever run.
//
// A `log` is any list of heartbeats, and `own` is a list of one viewer's. Either may be in any
// order, and may have duplicates.
import ./heartbeat {
  Word, device_of, max_devices, max_regions, max_seconds, region_of, second_of, viewer_of,
}
import ./period { Interval, includes, length_of, same_seconds }

part proofs/rules, proofs/duplicates, proofs/belonging

pub const max_viewers = 1 << 32

// Both are from one device, and the silence between them doesn't exceed the gap.
pub spec fn carries_on(earlier: Word, later: Word, gap: Int) -> Bool {
  viewer_of(earlier) == viewer_of(later)
    and device_of(earlier) == device_of(later)
    and second_of(later) <= second_of(earlier) + gap
}

// The viewer is watching if one device has a heartbeat at or before this second and one at or after
// it, no more than the gap apart. They may be the same heartbeat, and their order doesn't matter.
pub spec fn is_watching(own: [Word], gap: Int, second: Int) -> Bool {
  any earlier in own {
    any later in own {
      carries_on(earlier, later, gap) and second_of(earlier) <= second <= second_of(later)
    }
  }
}

// The viewer tuned in from this region, and has been watching ever since.
pub spec fn is_watching_in(own: [Word], gap: Int, region: Int, second: Int) -> Bool {
  any word in own {
    region_of(word) == region
      and tunes_in(own, gap, word)
      and watches_through(own, gap, second_of(word), second)
  }
}

// The viewer wasn't watching a second earlier, and no region that's listed earlier ties with this.
pub spec fn tunes_in(own: [Word], gap: Int, word: Word) -> Bool {
  not is_watching(own, gap, second_of(word) - 1) and every other in own {
    if second_of(other) == second_of(word) { region_of(word) <= region_of(other) }
  }
}

pub spec fn watches_through(own: [Word], gap: Int, first: Int, last: Int) -> Bool {
  first <= last and every second in first..last + 1 { is_watching(own, gap, second) }
}

// A session starts at a heartbeat if its device wasn't heard in the gap before it.
pub spec fn starts_session(own: [Word], gap: Int, device: Int, second: Int) -> Bool {
  is_heard(own, device, second) and not was_heard_before(own, gap, device, second)
}

pub spec fn was_heard_before(own: [Word], gap: Int, device: Int, second: Int) -> Bool {
  any word in own {
    device_of(word) == device and second - gap <= second_of(word) < second
  }
}

pub spec fn is_heard(own: [Word], device: Int, second: Int) -> Bool {
  any word in own { device_of(word) == device and second_of(word) == second }
}

pub spec fn session_count(own: [Word], gap: Int) -> Int {
  range_list(0, max_devices).sum(device => sessions_on(own, gap, device))
}

pub spec fn sessions_on(own: [Word], gap: Int, device: Int) -> Int {
  range_list(0, max_seconds).sum(second => Int(starts_session(own, gap, device, second)))
}

// These two count the seconds that the viewer watched, of the period that has these rows.
pub spec fn seconds_seen(own: [Word], gap: Int, rows: [Interval]) -> Int {
  opaque
  range_list(0, max_seconds)
    .sum(second => Int(includes(rows, second) and is_watching(own, gap, second)))
}

pub spec fn seconds_seen_in(own: [Word], gap: Int, rows: [Interval], region: Int) -> Int {
  opaque
  range_list(0, max_seconds)
    .sum(second => Int(includes(rows, second) and is_watching_in(own, gap, region, second)))
}

// It's at least `least` of the period's seconds, or all of them if it's shorter.
pub spec fn is_enough(seconds: Int, rows: [Interval], least: Int) -> Bool {
  seconds > 0 and seconds >= min(least, length_of(rows))
}

// Throughout is Reach with this for `least`, since no period is longer.
pub const all_of_it = max_seconds

// The viewer counted here for most of the period's seconds, and no region that's listed earlier
// ties.
pub spec fn belongs_to(own: [Word], gap: Int, rows: [Interval], region: Int) -> Bool {
  0 <= region < max_regions and every other in 0..max_regions {
    lead = seconds_seen_in(own, gap, rows, region) - seconds_seen_in(own, gap, rows, other)
    lead > 0 or (lead == 0 and region <= other)
  }
}

// A number that's published.
pub spec type Figure =
  | audience(second: Int)
  | audience_in(region: Int, second: Int)
  | viewers
  | sessions
  | reach(rows: [Interval], least: Int)
  | reach_in(region: Int, rows: [Interval], least: Int)

// What one viewer adds to a figure. It's never more than 1 for an audience or a reach.
pub spec fn share(own: [Word], gap: Int, figure: Figure) -> Int {
  opaque
  match figure {
    :audience(second) => Int(is_watching(own, gap, second))
    :audience_in(region, second) => Int(is_watching_in(own, gap, region, second))
    :viewers => Int(own.size > 0)
    :sessions => session_count(own, gap)
    :reach(rows, least) => Int(is_enough(seconds_seen(own, gap, rows), rows, least))
    :reach_in(region, rows, least) => {
      Int(
        is_enough(seconds_seen(own, gap, rows), rows, least) and belongs_to(own, gap, rows, region)
      )
    }
  }
}

pub spec fn heartbeats_of(log: [Word], viewer: Int) -> [Word] {
  log.filter(word => viewer_of(word) == viewer)
}

// The right value of a figure, which has one share from each viewer that there could be.
pub spec fn total(log: [Word], gap: Int, figure: Figure) -> Int {
  opaque
  range_list(0, max_viewers).sum(viewer => share(heartbeats_of(log, viewer), gap, figure))
}

// The heartbeats that aren't duplicates, which are one for each word that's in the log.
pub spec fn different_in(log: [Word]) -> Int {
  opaque
  range_list(0, 1 << 64).sum(number => Int(has_word(log, number)))
}

pub spec fn has_word(log: [Word], number: Int) -> Bool {
  any word in log { word == number }
}

pub spec fn same_heartbeats(a: [Word], b: [Word]) -> Bool {
  (every word in a { b.has(word) }) and every word in b { a.has(word) }
}

// Neither the order of the heartbeats nor a duplicate changes a figure.
pub proof fn order_changes_nothing(a: [Word], b: [Word], gap: Int, figure: Figure) {
  require same_heartbeats(a, b)
  claim total(a, gap, figure) == total(b, gap, figure)
  claim different_in(a) == different_in(b) by { same_different(a, b) }

  prove every viewer in 0..max_viewers {
    share(heartbeats_of(a, viewer), gap, figure) == share(heartbeats_of(b, viewer), gap, figure)
  } by {
    same_share(heartbeats_of(a, viewer), heartbeats_of(b, viewer), gap, figure)
  }
}

// However many devices and duplicates there are, an audience is never more than the viewers.
pub proof fn audience_is_at_most_the_viewers(log: [Word], gap: Int, second: Int) {
  claim 0 <= total(log, gap, :audience(second)) <= total(log, gap, :viewers)
}

// A viewer counts in just one region while they're watching, and otherwise in none.
pub proof fn counts_in_one_region(own: [Word], gap: Int, regions: Int, second: Int) {
  require gap >= 0, every word in own { region_of(word) < regions }
  claim range_list(0, regions).sum(region => share(own, gap, :audience_in(region, second)))
    == share(own, gap, :audience(second))

  if is_watching(own, gap, second) {
    region = region_at(own, gap, second)
    sum_of_one(regions, region, other => share(own, gap, :audience_in(other, second)))
  }
}

// In every second, the regions add up to the whole audience.
pub proof fn regions_add_up(log: [Word], gap: Int, regions: Int, second: Int) {
  require gap >= 0, every word in log { region_of(word) < regions }
  claim range_list(0, regions).sum(region => total(log, gap, :audience_in(region, second)))
    == total(log, gap, :audience(second))

  prove every viewer in 0..max_viewers {
    own = heartbeats_of(log, viewer)
    range_list(0, regions).sum(region => share(own, gap, :audience_in(region, second)))
      == share(own, gap, :audience(second))
  } by {
    counts_in_one_region(heartbeats_of(log, viewer), gap, regions, second)
  }

  sum_by_rows_or_columns(
    range_list(0, regions),
    range_list(0, max_viewers),
    (region, viewer) => share(heartbeats_of(log, viewer), gap, :audience_in(region, second)),
    region => total(log, gap, :audience_in(region, second)),
    viewer => share(heartbeats_of(log, viewer), gap, :audience(second)),
  )
}

// Adding up the audiences gives the time that the viewers watched, each counted by themselves.
pub proof fn time_is_the_viewers_own(log: [Word], gap: Int, seconds: Int) {
  claim range_list(0, seconds).sum(second => total(log, gap, :audience(second)))
    == range_list(0, max_viewers)
      .sum(viewer => seconds_watched(heartbeats_of(log, viewer), gap, seconds))

  sum_by_rows_or_columns(
    range_list(0, seconds),
    range_list(0, max_viewers),
    (second, viewer) => Int(is_watching(heartbeats_of(log, viewer), gap, second)),
    second => total(log, gap, :audience(second)),
    viewer => seconds_watched(heartbeats_of(log, viewer), gap, seconds),
  )
}

pub spec fn seconds_watched(own: [Word], gap: Int, seconds: Int) -> Int {
  range_list(0, seconds).sum(second => Int(is_watching(own, gap, second)))
}

// A viewer is in Throughout just if they missed none of the period's seconds.
pub proof fn throughout_misses_nothing(own: [Word], gap: Int, rows: [Interval]) {
  require rows.size > 0
  claim share(own, gap, :reach(rows, all_of_it)) == Int(every second in 0..max_seconds {
    if includes(rows, second) { is_watching(own, gap, second) }
  })

  period.has_seconds(rows)
}

// The regions' Reach adds up to the whole, and so does their Throughout.
pub proof fn reach_adds_up(log: [Word], gap: Int, regions: Int, rows: [Interval], least: Int) {
  require 0 < regions <= max_regions, every word in log { region_of(word) < regions }
  claim range_list(0, regions).sum(region => total(log, gap, :reach_in(region, rows, least)))
    == total(log, gap, :reach(rows, least))

  prove every viewer in 0..max_viewers {
    own = heartbeats_of(log, viewer)
    range_list(0, regions).sum(region => share(own, gap, :reach_in(region, rows, least)))
      == share(own, gap, :reach(rows, least))
  } by {
    is_reached_in_one_region(heartbeats_of(log, viewer), gap, regions, rows, least)
  }

  sum_by_rows_or_columns(
    range_list(0, regions),
    range_list(0, max_viewers),
    (region, viewer) => share(heartbeats_of(log, viewer), gap, :reach_in(region, rows, least)),
    region => total(log, gap, :reach_in(region, rows, least)),
    viewer => share(heartbeats_of(log, viewer), gap, :reach(rows, least)),
  )
}
