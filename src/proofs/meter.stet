part of meter

spec fn are_marked(rows: [Interval], is_edge: [Bool]) -> Bool {
  every row in rows {
    row.to < is_edge.size and is_edge[row.from] and is_edge[row.to]
  }
}

// Just the seconds after this one have a higher number.
spec fn divides(next: [u32], second: Int) -> Bool {
  opaque

  claim if result { 0 <= second < next.size }

  0 <= second < next.size
    and every other, number in next { (number <= next[second]) == (other <= second) }
}

spec fn Edge.is_at(self, second: Int, next: [u32]) -> Bool {
  @second == second and divides(next, second) and @number == next[second]
}

spec fn stand_for(rows: [Row], intervals: [Interval], next: [u32]) -> Bool {
  rows.size == intervals.size and every i, row in rows {
    row.from.is_at(intervals[i].from, next) and row.to.is_at(intervals[i].to, next)
  }
}

// A lane's changes at the edges before this one.
spec fn summed(changes: [Lanes], end: Int, lane: Int) -> Int {
  opaque

  claim if end == 0 { result == 0 }

  if 0 <= end <= changes.size and 0 <= lane < lanes {
    changes[..end].sum(each => Int(each[lane]))
  } else {
    0
  }
}

// Once they're summed, this lane has so much more at each edge, and the others are as they were.
spec fn gains(after: [Lanes], before: [Lanes], lane: Int, more: fn(Int) -> Int) -> Bool {
  every number in 0..after.size {
    every k in 0..lanes {
      summed(after, number + 1, k)
        == summed(before, number + 1, k) + if k == lane { more(number) } else { 0 }
    }
  }
}

proof fn one_more_summed(changes: [Lanes], at: Int) {
  require 0 <= at < changes.size
  claim every k in 0..lanes {
    summed(changes, at + 1, k) == summed(changes, at, k) + changes[at][k]
  }
}

// A track's state at the edge that has this number.
spec fn recorded(stretches: [Span], region: Int, next: [u32], number: Int) -> Int {
  opaque

  claim if stretches.size == 0 { result == 0 }

  stretches.sum(span => part_of(span, region, next, number))
}

spec fn part_of(span: Span, region: Int, next: [u32], number: Int) -> Int {
  if span.region != region { return 0 }
  (if has_come(next, span.first, number) { 1 - 2 * span.first } else { 0 })
    + if has_come(next, span.last + 1, number) { 2 * span.last + 1 } else { 0 }
}

spec fn has_come(next: [u32], second: Int, number: Int) -> Bool {
  0 <= second < next.size and next[second] <= number
}

// These are the tracks that it was last given.
pub spec fn Meter.shows(self, edges: Edges, tracks: [Track]) -> Bool {
  opaque

  claim if result { tracks.size <= lanes }

  tracks.size <= lanes and every number, states in @by_edge {
    every k, track in tracks {
      states[k] == recorded(track.stretches, track.region, edges.next, number)
    }
  }
}

// A state gives the time watched, and whether the viewer is watching.

spec fn watched_before(stretches: [Span], region: Int, second: Int) -> Int {
  opaque
  stretches.sum(span => if span.region == region {
    min(span.last + 1, second) - min(span.first, second)
  } else {
    0
  })
}

spec fn is_state(state: Int, stretches: [Span], region: Int, second: Int) -> Bool {
  watched = watched_before(stretches, region, second)
  state == if is_in(stretches, region, second) { 2 * (watched - second) + 1 } else { 2 * watched }
}

proof fn state_is_right(stretches: [Span], region: Int, next: [u32], second: Int) {
  require are_apart(stretches), divides(next, second)
  claim is_state(recorded(stretches, region, next, next[second]), stretches, region, second)

  if stretches.size > 0 {
    state_is_right(stretches[..stretches.size - 1], region, next, second)
  }
}

proof fn Meter.holds_states(self, edges: Edges, tracks: [Track], edge: Edge) {
  require @shows(edges, tracks), edge.is_at(edge.second, edges.next), edge.number < @by_edge.size
  claim every k, track in tracks {
    is_state(@by_edge[edge.number][k], track.stretches, track.region, edge.second)
  } by {
    state_is_right(track.stretches, track.region, edges.next, edge.second)
  }
}

// The differences of the readings add up to the seconds seen.

spec fn in_rows(track: Track, rows: [Interval], count: Int) -> Int {
  if not (0 < count <= rows.size) { return 0 }
  in_rows(track, rows, count - 1)
    + watched_before(track.stretches, track.region, rows[count - 1].to)
    - watched_before(track.stretches, track.region, rows[count - 1].from)
}

spec fn seen_before(stretches: [Span], region: Int, rows: [Interval], end: Int) -> Int {
  opaque
  stretches.sum(span => if span.region == region {
    seconds_until(rows, min(span.last + 1, end)) - seconds_until(rows, min(span.first, end))
  } else {
    0
  })
}

spec fn end_of(rows: [Interval], count: Int) -> Int {
  if 0 < count <= rows.size { rows[count - 1].to } else { 0 }
}

proof fn next_row(rows: [Interval], at: Int, second: Int) {
  require period.are_apart(rows), 0 <= at < rows.size, second >= 0

  spec (done, from, to) =
    (min(second, end_of(rows, at)), min(second, rows[at].from), min(second, rows[at].to))
  claim seconds_until(rows, to) == seconds_until(rows, done) + to - from
}

proof fn one_more_row(stretches: [Span], region: Int, rows: [Interval], at: Int) {
  require period.are_apart(rows), 0 <= at < rows.size
  claim seen_before(stretches, region, rows, rows[at].to)
    == seen_before(stretches, region, rows, end_of(rows, at))
      + watched_before(stretches, region, rows[at].to)
      - watched_before(stretches, region, rows[at].from)

  if stretches.last() is some(span) {
    // A stretch's time is the difference between its two ends.
    next_row(rows, at, span.first)
    next_row(rows, at, span.last + 1)
    one_more_row(stretches[..stretches.size - 1], region, rows, at)
  }
}

proof fn first_rows_add_up(track: Track, rows: [Interval], count: Int) {
  require period.are_apart(rows), 0 <= count <= rows.size
  claim in_rows(track, rows, count)
    == seen_before(track.stretches, track.region, rows, end_of(rows, count))

  if count > 0 {
    first_rows_add_up(track, rows, count - 1)
    one_more_row(track.stretches, track.region, rows, count - 1)
  }
}

proof fn rows_add_up(track: Track, rows: [Interval]) {
  require period.are_apart(rows)
  claim in_rows(track, rows, rows.size) == seen_in(rows, track.stretches, track.region)

  end = end_of(rows, rows.size)
  first_rows_add_up(track, rows, rows.size)
  prove every second in 0..max_seconds + 1 {
    seconds_until(rows, min(second, end)) == seconds_until(rows, second)
  }
}
