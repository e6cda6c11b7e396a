expect peak([0]) == Peak { second: 0, viewers: 0 }
expect peak([1, 4, 2, 4]) == Peak { second: 1, viewers: 4 }

test "drop-offs come sharpest first, and may touch but not overlap" {
  expect sharpest_drop_offs([9, 9, 8, 3, 1, 1, 0], 2, 5) == [
    DropOff { start: 2, before: 8, after: 1 },
    DropOff { start: 0, before: 9, after: 8 },
    DropOff { start: 4, before: 1, after: 0 },
  ]
}

test "the end of the event isn't a drop-off" {
  expect sharpest_drop_offs([1, 5, 5], each(1, 2, 3, Int.max_value()), 5).is_empty()
}

type Small = Int where 0 <= it <= 6

test "matches picking the sharpest that's left, again and again" (
  counts: List<Small>,
  extra: Small,
  limit: Small,
) {
  audience = counts.map(count => Int(count))
  window = extra + 1
  var expected = List<DropOff>()
  for _ in 0..limit {
    var best: DropOff? = none
    for start, before in audience {
      after = audience.get(start + window) else break
      if expected.any(fall => (fall.start - start).abs() < window) { continue }
      to_beat = if best is some(fall) { fall.before - fall.after } else { 0 }
      if before - after > to_beat { best = DropOff { start, before, after } }
    }

    if best is some(fall) { expected.push(fall) }
  }

  expect sharpest_drop_offs(audience, window, limit) == expected
}
