part of bit_runs

// Facts about one cell.

spec fn has_bit_within(cell: u64, bit: Int, lookback: Int) -> Bool {
  any earlier in bit - lookback..bit { has_bit(cell, earlier) }
}

spec fn is_smear(smear: u64, cell: u64, lookback: Int) -> Bool {
  every bit in 0..cell_bits {
    if has_bit(smear, bit) { has_bit_within(cell, bit, lookback) }
  }
}

proof fn highest_bit(cell: u64) {
  claim cell == 0 or has_bit(cell, cell.bit_width() - 1) by bits
  claim every bit in 0..64 { bit < cell.bit_width() or not has_bit(cell, bit) } by bits
}

proof fn reaches_bit(before: u64, cell: u64, lookback: Int, bit: Int) {
  require 0 <= lookback < cell_bits, 0 <= bit < cell_bits

  spec lowest = cell & (0 -% cell)
  claim if has_bit(lowest, bit) { lowest >= u64(1) << bit } by bits
  claim if (before >> 1) >> (cell_bits - 1 - lookback) >= u64(1) << bit {
    before != 0 and before.bit_width() - 1 >= bit + cell_bits - lookback
  } by bits
}

proof fn reaches_lowest(before: u64, cell: u64, lookback: Int) {
  require 0 <= lookback < cell_bits

  spec lowest = cell & (0 -% cell)
  claim every bit in 0..cell_bits {
    if has_bit(lowest, bit) and (before >> 1) >> (cell_bits - 1 - lookback) >= lowest {
      has_bit_within(before, bit + cell_bits, lookback)
    }
  } by {
    reaches_bit(before, cell, lookback, bit)
    highest_bit(before)
  }
}

spec fn ones_below(cell: u64, bit: Int) -> Int {
  require 0 <= bit <= cell_bits

  (if bit == cell_bits { cell } else { cell & ((u64(1) << bit) - 1) }).count_ones()
}

proof fn counts_bit(cell: u64, bit: Int) {
  require 0 <= bit < cell_bits
  claim ones_below(cell, bit + 1) == ones_below(cell, bit) + Int(has_bit(cell, bit)) by bits
}

proof fn counts_cell(cells: [u64], at: Int, bits: Int) {
  require 0 <= at, at + 1 < cells.size, 0 <= bits <= cell_bits
  claim bits_before(cells, at * cell_bits + bits)
    == bits_before(cells, at * cell_bits) + ones_below(cells[at + 1], bits)

  if bits > 0 {
    counts_cell(cells, at, bits - 1)
    counts_bit(cells[at + 1], bits - 1)
    unfold bits_before(cells, at * cell_bits + bits)
    unfold bits_before(cells, at * cell_bits + bits - 1)
  }
}

// Finding the last bit before a second.

// Of `cells[..at + 1]`, the last that has a bit is at `latest`, which is 0 if none has.
spec fn is_latest(cells: [u64], latest: Int, at: Int) -> Bool {
  0 <= latest <= at < cells.size
    and (latest == 0 or cells[latest] != 0)
    and every position in latest + 1..at + 1 { cells[position] == 0 }
}

spec fn are_filled(filled: u64, cells: [u64], at: Int) -> Bool {
  every k in 0..64 {
    has_bit(filled, k) == (k < group_size and (cells.get(at + k + 1) else 0) != 0)
  }
}

// `last` is negative if there's none.
spec fn is_last_before(cells: [u64], second: Int, last: Int) -> Bool {
  opaque
  last < second
    and (last < 0 or is_set(cells, last))
    and every later in last + 1..second { not is_set(cells, later) }
}

proof fn latest_in_group(cells: [u64], latest: Int, at: Int, filled: u64, size: Int) {
  require is_latest(cells, latest, at), 0 <= size <= group_size, at + size < cells.size
  require every k in 0..64 {
    has_bit(filled, k) == (k < size and (cells.get(at + k + 1) else 0) != 0)
  }

  claim is_latest(cells, if filled != 0 { at + filled.bit_width() } else { latest }, at + size)

  highest_bit(filled)
}

proof fn last_in_cell(cells: [u64], at: Int, bit: Int, earlier: u64) {
  require 0 <= at, at + 1 < cells.size, 0 <= bit < cell_bits, earlier != 0
  require every j in 0..64 {
    has_bit(earlier, j) == (j < bit and has_bit(cells[at + 1], j))
  }

  claim is_last_before(cells, at * cell_bits + bit, at * cell_bits + earlier.bit_width() - 1)

  highest_bit(earlier)
}

proof fn last_in_cells(cells: [u64], latest: Int, at: Int, bit: Int) {
  require is_latest(cells, latest, at), cells[0] == 0, 0 <= bit < cell_bits
  require every j in 0..bit { not has_bit(cells.get(at + 1) else 0, j) }

  spec last = (latest - 1) * cell_bits + cells[latest].bit_width() - 1
  claim is_last_before(cells, at * cell_bits + bit, last)
}

// Candidates.

spec fn candidates(cells: [u64], silence: Silence, at: Int) -> u64 {
  opaque
  silence.firsts(cells.get(at) else 0, cells.get(at + 1) else 0)
}

proof fn candidate_is_set(cells: [u64], silence: Silence, at: Int, bit: Int) {
  require 0 <= at, 0 <= bit < cell_bits, has_bit(candidates(cells, silence, at), bit)
  claim is_set(cells, at * cell_bits + bit)
}

proof fn others_follow(cells: [u64], silence: Silence, second: Int) {
  require is_set(cells, second), cells.size > 0, cells[0] == 0
  require not has_bit(candidates(cells, silence, second / cell_bits), second % cell_bits)
  claim follows_a_bit(cells, silence.gap, second)

  (at, bit) = (second / cell_bits, second % cell_bits)
  (before, cell) = (cells.get(at) else 0, cells.get(at + 1) else 0)
  prove every j in 0..64 {
    if has_bit(cell, j) { is_set(cells, at * cell_bits + j) }
  }

  prove every j in 0..64 {
    if has_bit(before, j) { is_set(cells, (at - 1) * cell_bits + j) }
  }
}

// How far the search has got.

// The bits before `end` are in the `closed` sessions, or in the open one that starts at `first`.
spec fn has_reached(
  end: Int,
  closed: [Span],
  first: Int,
  cells: [u64],
  silence: Silence,
  region: Int,
) -> Bool {
  opaque
  if first < 0 {
    closed.size == 0 and every second in 0..end { not is_set(cells, second) }
  } else {
    first < end
      and is_set(cells, first)
      and are_separate(closed, silence.gap)
      and (every span in closed {
        is_run(span, cells, silence.gap, region) and span.last + silence.gap < first
      })
      and (every second in 0..first {
        if is_set(cells, second) { covers(closed, second) }
      })
      and every second in first + 1..end {
        if is_set(cells, second) { follows_a_bit(cells, silence.gap, second) }
      }
  }
}

proof fn skips(
  from: Int,
  to: Int,
  closed: [Span],
  first: Int,
  cells: [u64],
  silence: Silence,
  region: Int,
) {
  require cells.size > 0, cells[0] == 0, 0 <= from <= to
  require has_reached(from, closed, first, cells, silence, region)
  require every second in from..to {
    not has_bit(candidates(cells, silence, second / cell_bits), second % cell_bits)
  }

  claim has_reached(to, closed, first, cells, silence, region)

  if to > from {
    skips(from, to - 1, closed, first, cells, silence, region)
    if is_set(cells, to - 1) { others_follow(cells, silence, to - 1) }
  }
}

proof fn skips_cells(
  from: Int,
  to: Int,
  closed: [Span],
  first: Int,
  cells: [u64],
  silence: Silence,
  region: Int,
) {
  require cells.size > 0, cells[0] == 0, 0 <= from <= to
  require has_reached(from * cell_bits, closed, first, cells, silence, region)
  require every at in from..to { candidates(cells, silence, at) == 0 }
  claim has_reached(to * cell_bits, closed, first, cells, silence, region)

  skips(from * cell_bits, to * cell_bits, closed, first, cells, silence, region)
}

proof fn skips_bits(
  at: Int,
  from: Int,
  to: Int,
  closed: [Span],
  first: Int,
  cells: [u64],
  silence: Silence,
  region: Int,
) {
  require cells.size > 0, cells[0] == 0, 0 <= at, 0 <= from <= to <= cell_bits
  require has_reached(at * cell_bits + from, closed, first, cells, silence, region)
  require every bit in from..to { not has_bit(candidates(cells, silence, at), bit) }
  claim has_reached(at * cell_bits + to, closed, first, cells, silence, region)

  skips(at * cell_bits + from, at * cell_bits + to, closed, first, cells, silence, region)
}

// A silent second in a session follows the same bit that the next set one does.
proof fn silences_follow(cells: [u64], gap: Int, second: Int, last: Int) {
  require second <= last, is_set(cells, last)
  require every later in second..last + 1 {
    if is_set(cells, later) { follows_a_bit(cells, gap, later) }
  }

  decreases last - second
  claim follows_a_bit(cells, gap, second)

  if not is_set(cells, second) { silences_follow(cells, gap, second + 1, last) }
}

proof fn is_whole(end: Int, span: Span, closed: [Span], cells: [u64], silence: Silence) {
  require has_reached(end, closed, span.first, cells, silence, span.region)
  require is_last_before(cells, end, span.last)

  spec all = closed + [span]
  claim are_separate(all, silence.gap)
  claim every each in all {
    is_run(each, cells, silence.gap, span.region) and each.last <= span.last
  }

  claim every second in 0..end {
    if is_set(cells, second) { covers(all, second) }
  }

  prove every second in span.first + 1..span.last + 1 {
    follows_a_bit(cells, silence.gap, second)
  } by {
    silences_follow(cells, silence.gap, second, span.last)
  }
}

proof fn closes(second: Int, span: Span, closed: [Span], cells: [u64], silence: Silence) {
  require has_reached(second, closed, span.first, cells, silence, span.region)
  require is_last_before(cells, second, span.last), is_set(cells, second)
  require second - span.last > silence.gap
  claim has_reached(second + 1, closed + [span], second, cells, silence, span.region)

  is_whole(second, span, closed, cells, silence)
}

pub proof fn is_within(cells: [u64], second: Int) {
  claim if is_set(cells, second) { 0 <= second < (cells.size - 1) * cell_bits }
}
