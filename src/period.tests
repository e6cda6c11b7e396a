type Small = Int where 0 <= it < 20

fn rows_of(pairs: [(Small, Small)]) -> List<Interval> {
  pairs.map(((from, more)) => Interval { from, to: from + 1 + more / 4 })
}

test "rows that overlap, touch or repeat are joined" {
  rows = [(62, 68), (15, 20), (60, 65), (20, 21), (63, 64), (15, 20)]
  period = Period.new("Ads", rows.map(((from, to)) => Interval { from, to }))
  expect period.intervals == [Interval { from: 15, to: 21 }, Interval { from: 60, to: 68 }]
  expect period.extent == Interval { from: 15, to: 68 } and period.length == 14
}

test "each second of the rows counts once" (first: (Small, Small), rest: List<(Small, Small)>) {
  rows = rows_of([first] + rest)
  period = Period.new("Ads", rows)
  var seconds = 0
  for second in 0..30 {
    expect period.seconds_before(second) == seconds and period.seconds_in(0, second) == seconds
    expect period.seconds_in(second, 30) == period.length - seconds
    seconds += Int(rows.any(row => row.from <= second < row.to))
  }

  expect period.length == seconds
}
