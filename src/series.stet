// Finds the peak and the time watched in any period of one audience. It keeps both for each block
// of seconds, so that thousands of long periods don't each go through every second.
import ./figures { Peak }
import ./period { Period }

const block_size = 256

pub data Summary { peak: Peak, watched: Int }

// `viewers` has the audience in each second of the event.
pub type Series { pub readonly viewers: [Int], blocks: List<Summary> }

pub fn Series.new(viewers: [Int]) -> Series {
  blocks =
    List.filled_by(viewers.size / block_size, block => summarize(viewers, block * block_size))
  Series { viewers, blocks }
}

fn summarize(viewers: [Int], start: Size) -> Summary {
  block = viewers[start..start + block_size]
  peak = figures.peak(block)
  Summary { peak: Peak { ..peak, second: start + peak.second }, watched: block.sum() }
}

pub fn Series.during(self, period: Period) -> Summary {
  first = period.extent.from
  var whole = Summary { peak: Peak { second: first, viewers: @viewers[first] }, watched: 0 }
  for interval in period.intervals {
    var at = interval.from
    while at < interval.to {
      (piece, end) = @piece(at, interval.to)
      if piece.peak.viewers > whole.peak.viewers { whole.peak = piece.peak }
      whole.watched += piece.watched
      at = end
    }
  }

  whole
}

// Returns the block that starts at `from` if it fits, or else that one second, and where it ends.
fn Series.piece(self, from: Size, to: Size) -> (Summary, Size) {
  if from % block_size == 0 and from + block_size <= to {
    return (@blocks[from / block_size], from + block_size)
  }

  viewers = @viewers[from]
  (Summary { peak: Peak { second: from, viewers }, watched: viewers }, from + 1)
}
