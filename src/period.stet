// A named part of the event, which is any set of its seconds.
import ./heartbeat { max_seconds }

part proofs/period

// It includes `from` and excludes `to`.
pub data Interval { from: Size, to: Size } where from < to <= max_seconds

// The intervals are in order, and no two touch. So they're the same however the period was split
// into rows.
pub type Period {
  pub readonly name: Text,
  pub readonly intervals: List<Interval>,
  pub readonly extent: Interval,  // This goes from the first interval to the last.
  pub readonly length: Size,
  earlier: List<Size>,  // These are the period's seconds before each interval.
} where length > 0
  claim @intervals.size > 0, are_apart(@intervals)
  claim @extent.from == @intervals[0].from, @extent.to == @intervals[@intervals.size - 1].to
  claim @length == length_of(@intervals), @earlier.size == @intervals.size
  claim every i, interval in @intervals { @earlier[i] == seconds_until(@intervals, interval.from) }

// The rows may overlap, and be in any order.
pub fn Period.new(take name: Text, rows: [Interval]) -> Period {
  require rows.size > 0
  claim same_seconds(result.intervals, rows), result.length == length_of(rows)

  intervals = joined(rows)
  var earlier = List<Size>(), length = 0
  for i, interval in intervals {
    invariant earlier.size == i
    invariant length == seconds_until(intervals, if i == 0 { 0 } else { intervals[i - 1].to })
    invariant every k in 0..i { earlier[k] == seconds_until(intervals, intervals[k].from) }

    proof seconds_between(intervals, if i == 0 { 0 } else { intervals[i - 1].to }, interval.from)
    earlier.push(length)
    length += interval.to - interval.from
  }

  extent = Interval { from: intervals[0].from, to: intervals[intervals.size - 1].to }
  proof seconds_between(intervals, extent.to, max_seconds)
  proof same_length(intervals, rows)
  Period { name, intervals, extent, length, earlier }
}

// How a period is split into rows, and their order, change nothing about it.
pub proof fn splitting_changes_nothing(a: Period, b: Period) {
  require same_seconds(a.intervals, b.intervals)
  claim a.intervals == b.intervals by { one_way_to_join(a.intervals, b.intervals) }
}

fn joined(rows: [Interval]) -> List<Interval> {
  claim are_apart(result), same_seconds(result, rows)

  sorted = rows.sorted_by(row => row.from)
  var intervals = List<Interval>()
  for i, row in sorted {
    invariant are_apart(intervals), same_seconds(intervals, sorted[..i])

    add_row(edit intervals, row)
  }

  intervals
}

fn add_row(edit intervals: List<Interval>, row: Interval) {
  proved require are_apart(intervals), every interval in intervals { interval.from <= row.from }
  claim are_apart(intervals), every interval in intervals { interval.from <= row.from }
  claim every second: Int {
    includes(intervals, second) == (includes(old intervals, second) or row.from <= second < row.to)
  }

  if edit intervals.last() is some(latest) and row.from <= latest.to {
    latest.to = max(latest.to, row.to)
  } else {
    intervals.push(row)
  }
}

// Returns how many of the period's seconds are from `from` up to `to`.
pub inline fn Period.seconds_in(self, from: Size, to: Size) -> Int {
  proved require from <= to
  claim result == seconds_until(@intervals, to) - seconds_until(@intervals, from)

  proof if @intervals.size == 1 { one_row(@intervals, from) }

  if @intervals.size == 1 { return max(min(to, @extent.to) - max(from, @extent.from), 0) }
  @seconds_before(to) - @seconds_before(from)
}

fn Period.seconds_before(self, second: Size) -> Size {
  claim result == seconds_until(@intervals, second)

  next = @intervals.partition_point(interval => interval.to <= second)
  proof {
    @outside_extent(second)
    if @intervals.get(next) is some(near) {
      seconds_between(@intervals, min(second, near.from), max(second, near.from))
    }
  }

  interval = @intervals.get(next) else return @length
  @earlier[next] + max(second - interval.from, 0)
}

// The terms that the claims use.

pub spec fn includes(rows: [Interval], second: Int) -> Bool {
  any row in rows { row.from <= second < row.to }
}

pub spec fn same_seconds(a: [Interval], b: [Interval]) -> Bool {
  every second: Int { includes(a, second) == includes(b, second) }
}

// A second counts once, however many rows it's in.
pub spec fn seconds_until(rows: [Interval], end: Int) -> Int {
  opaque

  claim result >= 0, if end <= 0 { result == 0 }

  range_list(0, end).sum(second => Int(includes(rows, second)))
}

pub spec fn length_of(rows: [Interval]) -> Int { seconds_until(rows, max_seconds) }

pub spec fn are_apart(intervals: [Interval]) -> Bool {
  every j in 0..intervals.size {
    every i in 0..j { intervals[i].to < intervals[j].from }
  }
}
