part of period

pub proof fn seconds_between(rows: [Interval], from: Int, to: Int) {
  require 0 <= from <= to

  spec more = seconds_until(rows, to) - seconds_until(rows, from)
  claim more >= 0
  claim if (every second in from..to { includes(rows, second) }) { more == to - from }
  claim if (every second in from..to { not includes(rows, second) }) { more == 0 }

  if from < to { seconds_between(rows, from, to - 1) }
}

pub proof fn one_more_second(rows: [Interval], second: Int) {
  require second >= 0
  claim seconds_until(rows, second + 1) == seconds_until(rows, second) + Int(includes(rows, second))
}

pub proof fn same_length(a: [Interval], b: [Interval]) {
  require same_seconds(a, b)
  claim length_of(a) == length_of(b)
}

proof fn one_row(rows: [Interval], end: Int) {
  require rows.size == 1, end >= 0
  claim seconds_until(rows, end) == max(min(end, rows[0].to) - rows[0].from, 0)

  if end > 0 { one_row(rows, end - 1) }
}

pub proof fn Period.outside_extent(self, second: Int) {
  require second >= 0
  claim if second <= @extent.from { seconds_until(@intervals, second) == 0 }
  claim if second >= @extent.to { seconds_until(@intervals, second) == @length }

  seconds_between(@intervals, min(second, max_seconds), max(second, max_seconds))
}

pub proof fn has_seconds(rows: [Interval]) {
  require rows.size > 0
  claim length_of(rows) > 0

  one_more_second(rows, rows[0].from)
}

proof fn one_way_to_join(a: [Interval], b: [Interval]) {
  require are_apart(a), are_apart(b), same_seconds(a, b)
  claim a == b

  if a.size > 0 {
    prove includes(a, a[0].from), includes(b, a[0].from), not includes(a, a[0].to)
  }

  if b.size > 0 {
    prove includes(b, b[0].from), includes(a, b[0].from), not includes(b, b[0].to)
  }

  if a.size > 0 { one_way_to_join(a[1..], b[1..]) }
}
