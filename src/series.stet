// Finds the peak and the time watched in any period of one audience. It keeps both for each block
// of seconds, so that thousands of long periods don't each go through every second.
import ./figures { Peak }
import ./period { Interval, Period, includes }

part proofs/series

const block_size = 256

pub data Summary { peak: Peak, watched: Int }

// `viewers` has the audience in each second of the event.
pub type Series { pub readonly viewers: [Int], blocks: List<Summary> }
  claim every i, block in @blocks {
    block.sums_up(@viewers, i * block_size, (i + 1) * block_size)
  }

pub fn Series.new(viewers: [Int]) -> Series {
  claim result.viewers == viewers

  blocks =
    List.filled_by(viewers.size / block_size, block => summarize(viewers, block * block_size))
  Series { viewers, blocks }
}

fn summarize(viewers: [Int], start: Size) -> Summary {
  claim result.sums_up(viewers, start, start + block_size)

  block = viewers[start..start + block_size]
  peak = figures.peak(block)
  Summary { peak: Peak { ..peak, second: start + peak.second }, watched: block.sum() }
}

pub fn Series.during(self, period: Period) -> Summary {
  spec rows = period.intervals
  claim is_peak(result.peak, @viewers, rows, @viewers.size)
  claim result.watched == watched_until(@viewers, rows, @viewers.size)

  first = period.extent.from
  var whole = Summary { peak: Peak { second: first, viewers: @viewers[first] }, watched: 0 }
  spec var done = first
  for i, interval in period.intervals {
    invariant done == if i == 0 { first } else { rows[i - 1].to }
    invariant whole.peak.second <= done <= @viewers.size, is_peak(whole.peak, @viewers, rows, done)
    invariant whole.watched == watched_until(@viewers, rows, done)

    proof skips(@viewers, rows, done, interval.from)
    var at = interval.from
    while at < interval.to {
      invariant interval.from <= at <= interval.to, at == interval.from or at <= @viewers.size
      invariant is_peak(whole.peak, @viewers, rows, at), whole.peak.second <= at
      invariant whole.watched == watched_until(@viewers, rows, at)

      (piece, end) = @piece(at, interval.to)
      proof takes_in(@viewers, rows, at, end)
      if piece.peak.viewers > whole.peak.viewers { whole.peak = piece.peak }
      whole.watched += piece.watched
      at = end
    }

    spec done = interval.to
  }

  proof skips(@viewers, rows, done, @viewers.size)
  whole
}

// Returns the block that starts at `from` if it fits, or else that one second, and where it ends.
fn Series.piece(self, from: Size, to: Size) -> (Summary, Size) {
  proved require from < to
  claim from < result.1 <= to, result.0.sums_up(@viewers, from, result.1)

  if from % block_size == 0 and from + block_size <= to {
    return (@blocks[from / block_size], from + block_size)
  }

  viewers = @viewers[from]
  (Summary { peak: Peak { second: from, viewers }, watched: viewers }, from + 1)
}

// The terms that the claims use.

// In the period's seconds before `end`, the peak really happened, was never beaten, and hadn't been
// reached before.
pub spec fn is_peak(peak: Peak, viewers: [Int], rows: [Interval], end: Int) -> Bool {
  includes(rows, peak.second)
    and viewers.get(peak.second) == peak.viewers
    and every second, count in viewers {
      if second < end and includes(rows, second) { tops(peak, second, count) }
    }
}

pub spec fn tops(peak: Peak, second: Int, viewers: Int) -> Bool {
  viewers < peak.viewers or (viewers == peak.viewers and peak.second <= second)
}

pub spec fn watched_until(viewers: [Int], rows: [Interval], end: Int) -> Int {
  opaque

  claim if end <= 0 { result == 0 }

  range_list(0, end).sum(second => watched_at(viewers, rows, second))
}

pub spec fn watched_at(viewers: [Int], rows: [Interval], second: Int) -> Int {
  if includes(rows, second) { viewers.get(second) else 0 } else { 0 }
}

spec fn Summary.sums_up(self, viewers: [Int], from: Int, to: Int) -> Bool {
  0 <= from <= @peak.second < to <= viewers.size
    and viewers[@peak.second] == @peak.viewers
    and (every second in from..to { tops(@peak, second, viewers[second]) })
    and @watched == viewers[from..to].sum()
}
