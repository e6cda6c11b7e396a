// A named part of the event, which is any set of its seconds.
import ./heartbeat { max_seconds }

// It includes `from` and excludes `to`.
pub data Interval { from: Size, to: Size } where from < to <= max_seconds

// The intervals are in order, and no two touch. So they're the same however the period was split
// into rows.
pub type Period {
  pub readonly name: Text,
  pub readonly intervals: List<Interval>,
  pub readonly extent: Interval,  // This goes from the first interval to the last.
  pub readonly length: Size,
  earlier: List<Size>,  // These are the period's seconds before each interval.
} where length > 0

// The rows may overlap, and be in any order.
pub fn Period.new(take name: Text, rows: [Interval]) -> Period {
  require rows.size > 0

  intervals = joined(rows)
  var earlier = List<Size>(), length = 0
  for interval in intervals {
    earlier.push(length)
    length += interval.to - interval.from
  }

  extent = Interval { from: intervals[0].from, to: intervals[intervals.size - 1].to }
  Period { name, intervals, extent, length, earlier }
}

fn joined(rows: [Interval]) -> List<Interval> {
  sorted = rows.sorted_by(row => row.from)
  var intervals = List<Interval>()
  for row in sorted {
    if edit intervals.last() is some(latest) and row.from <= latest.to {
      latest.to = max(latest.to, row.to)
    } else {
      intervals.push(row)
    }
  }

  intervals
}

// Returns how many of the period's seconds are from `from` up to `to`.
pub inline fn Period.seconds_in(self, from: Size, to: Size) -> Int {
  if @intervals.size == 1 { return max(min(to, @extent.to) - max(from, @extent.from), 0) }
  @seconds_before(to) - @seconds_before(from)
}

fn Period.seconds_before(self, second: Size) -> Size {
  next = @intervals.partition_point(interval => interval.to <= second)
  interval = @intervals.get(next) else return @length
  @earlier[next] + max(second - interval.from, 0)
}
