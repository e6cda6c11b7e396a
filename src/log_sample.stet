// Takes a small sample of heartbeats, from which src/compact.stet chooses how to keep them all.
import ./heartbeat { Word }
import ./log_format { Block }
import ./log_reader { OpenLog }

const max_runs = 64
const run_size = 128

// Each log has as much of the sample as it has of the heartbeats, so that a small and unusual one
// doesn't decide how all the rest are kept.
pub fn read(logs: [OpenLog]) -> List<Word> {
  total = logs.sum(log => log.header.heartbeats)
  var sample = List<Word>()
  for log in logs {
    if log.header.heartbeats == 0 { continue }
    own = read_runs(log)
    size = (own.size * log.header.heartbeats).ceil_div(total)
    for i in 0..size { sample.push(own[i * own.size / size]) }
  }

  sample
}

// Returns short runs of heartbeats, evenly spaced from the log's start to its end.
fn read_runs(log: OpenLog) -> List<Word> {
  heartbeats = log.header.heartbeats
  size = min(run_size, heartbeats)
  runs = min(max_runs, heartbeats.ceil_div(run_size))
  var words = List<Word>()
  for run in 0..runs {
    start = (heartbeats - size) * run / max(runs - 1, 1)
    words.append(log.read_unchecked(Block { start, size }))
  }

  words
}
