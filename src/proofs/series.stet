part of series

proof fn skips(viewers: [Int], rows: [Interval], from: Int, to: Int) {
  require 0 <= from <= to, every second in from..to { not includes(rows, second) }
  claim watched_until(viewers, rows, to) == watched_until(viewers, rows, from)

  if from < to { skips(viewers, rows, from, to - 1) }
}

proof fn takes_in(viewers: [Int], rows: [Interval], from: Int, to: Int) {
  require 0 <= from <= to <= viewers.size, every second in from..to { includes(rows, second) }
  claim watched_until(viewers, rows, to)
    == watched_until(viewers, rows, from) + viewers[from..to].sum()

  if from < to { takes_in(viewers, rows, from, to - 1) }
}
