// Finds sessions in a timeline, which has a bit for each second in which a heartbeat was sent.
//
// Vector code picks out the *candidates*, which are the bits that may start a session. There are
// few of them, and the silence before each is then measured exactly.
import masks
import ./heartbeat { Region }
import ./sessions { Gap, Span, are_separate, covers }

part proofs/bit_runs

pub const cell_bits = 64   // A cell is one u64 of a timeline.
pub const group_size = 16  // A timeline is searched this many cells at a time.

// `cells` is an empty cell and then the timeline.
pub spec fn is_set(cells: [u64], second: Int) -> Bool {
  opaque
  second >= 0 and has_bit(cells.get(second / cell_bits + 1) else 0, second % cell_bits)
}

pub spec fn bits_before(cells: [u64], end: Int) -> Int {
  opaque
  range_list(0, end).sum(second => Int(is_set(cells, second)))
}

// Each span goes from a set bit to a set bit, through silences that are allowed. Every silence
// between them exceeds the gap, and every bit is in one.
pub spec fn are_runs(spans: [Span], cells: [u64], gap: Int, region: Int) -> Bool {
  (every span in spans { is_run(span, cells, gap, region) })
    and are_separate(spans, gap)
    and every second in 0..cells.size * cell_bits {
      if is_set(cells, second) { covers(spans, second) }
    }
}

pub spec fn is_run(span: Span, cells: [u64], gap: Int, region: Int) -> Bool {
  opaque
  span.region == region
    and is_set(cells, span.first)
    and is_set(cells, span.last)
    and every second in span.first + 1..span.last + 1 { follows_a_bit(cells, gap, second) }
}

pub spec fn follows_a_bit(cells: [u64], gap: Int, second: Int) -> Bool {
  any earlier in second - gap..second { is_set(cells, earlier) }
}

type Shift = Int where 0 <= it < cell_bits

// What it takes to see, within two cells, that a heartbeat follows another by no more than the gap.
// `lookback` is the gap, or as much of it as fits. Smearing a bit by each of `steps` in turn covers
// that many seconds.
pub type Silence { pub readonly gap: Gap, lookback: Shift, steps: [Shift; 6] }
  claim @lookback <= @gap, @lookback == 0 or 1 + @steps.sum() <= @lookback

pub fn Silence.of(gap: Gap) -> Silence {
  claim result.gap == gap

  lookback = min(gap, cell_bits - 1)
  var steps: [Shift; 6] = [0; 6], covered = 1
  for k in 0..steps.size {
    invariant covered == 1 + steps[..k].sum(), 1 <= covered <= max(lookback, 1)

    steps[k] = (lookback - covered).clamp(0, covered)
    covered += steps[k]
  }

  Silence { gap, lookback: lookback, steps }
}

// Returns the bits of `cell` that have no other within `lookback` before them. `before` is the cell
// that comes before it.
inline fn Silence.firsts(self, before: u64, cell: u64) -> u64 {
  // A bit is only passed over if it really has another that near.
  claim every bit in 0..cell_bits {
    if has_bit(result, bit) {
      has_bit(cell, bit)
    } else {
      not has_bit(cell, bit)
        or has_bit_within(cell, bit, @lookback)
        or has_bit_within(before, bit + cell_bits, @lookback)
    }
  }

  var carried_on = if @lookback > 0 { cell <<% 1 } else { 0 }
  for k in 0..6 {
    invariant if @lookback > 0 {
      is_smear(carried_on, cell, 1 + @steps[..k].sum())
    } else {
      carried_on == 0
    }

    carried_on |= carried_on <<% @steps[k]
  }

  // The earlier cell can only matter to this one's lowest bit.
  lowest = cell & (0 -% cell)
  carried_in = (before >> 1) >> (cell_bits - 1 - @lookback)
  follows_before = if carried_in >= lowest { lowest } else { 0 }
  proof reaches_lowest(before, cell, @lookback)
  cell & ~carried_on & ~follows_before
}

// Adds a timeline's sessions to `found`, and returns how many of its bits are set.
pub simd fn find(cells: [u64], silence: Silence, region: Region, edit found: List<Span>) -> Size {
  require cells.size % group_size == 1, cells[0] == 0
  claim (old found).is_prefix_of(found)
  claim are_runs(found[(old found).size..], cells, silence.gap, region)
  claim result == bits_before(cells, (cells.size - 1) * cell_bits)

  // `first` starts the session that's still open, and `latest` is the last cell that has a bit.
  var ones = [u64(0); group_size], first = -1, latest = 0, at = 0
  spec var closed = List<Span>()
  while at + group_size < cells.size {
    invariant at % group_size == 0, 0 <= at < cells.size, is_latest(cells, latest, at)

    // Every bit so far is in a session that's been found, or in the open one.
    invariant found == old found + closed
    invariant has_reached(at * cell_bits, closed, first, cells, silence, region)
    invariant ones.sum() == bits_before(cells, at * cell_bits),
      every count in ones { count <= 4 * at }

    group = cells[at..at + group_size + 1]
    var firsts = [u64(0); group_size]
    for k in 0..group_size {
      invariant ones.sum() == bits_before(cells, (at + k) * cell_bits)

      proof counts_cell(cells, at + k, cell_bits)
      firsts[k] = silence.firsts(group[k], group[k + 1])
      ones[k] +%= u64(group[k + 1].count_ones())
    }

    filled = u64(masks.bitmask_x16(k => group[k + 1] != 0))
    var pending = u64(masks.bitmask_x16(k => firsts[k] != 0))
    spec var cells_done = 0
    while pending != 0 {
      invariant 0 <= cells_done <= group_size,
        every j in 0..64 {
          has_bit(pending, j)
            == (cells_done <= j < group_size and candidates(cells, silence, at + j) != 0)
        }

      invariant has_reached((at + cells_done) * cell_bits, closed, first, cells, silence, region)

      k = masks.first_set_bit(pending)
      proof skips_cells(at + cells_done, at + k, closed, first, cells, silence, region)
      pending = masks.clear_first_set_bit(pending)
      var bits = silence.firsts(group[k], group[k + 1])
      prove bits == candidates(cells, silence, at + k)
      spec var bits_done = 0
      while bits != 0 {
        invariant 0 <= bits_done <= cell_bits,
          every j in 0..64 {
            has_bit(bits, j) == (bits_done <= j and has_bit(candidates(cells, silence, at + k), j))
          }

        invariant found == old found + closed
        invariant has_reached(
          (at + k) * cell_bits + bits_done,
          closed,
          first,
          cells,
          silence,
          region,
        )

        bit = masks.first_set_bit(bits)
        proof skips_bits(at + k, bits_done, bit, closed, first, cells, silence, region)
        proof candidate_is_set(cells, silence, at + k, bit)
        bits = masks.clear_first_set_bit(bits)
        spec bits_done = bit + 1
        second = (at + k) * cell_bits + bit
        if first < 0 {
          first = second
          continue
        }

        last = last_before(cells, latest, at, filled, k, bit)
        if second - last > silence.gap {
          span = Span { first, last, region }
          proof closes(second, span, closed, cells, silence)
          found.push(span)
          spec closed = closed + [span]
          first = second
        }
      }

      proof skips_bits(at + k, bits_done, cell_bits, closed, first, cells, silence, region)
      spec cells_done = k + 1
    }

    proof skips_cells(at + cells_done, at + group_size, closed, first, cells, silence, region)
    proof latest_in_group(cells, latest, at, filled, group_size)
    latest = if filled != 0 { at + filled.bit_width() } else { latest }
    at += group_size
  }

  if first >= 0 {
    last = last_second(latest, cells[latest])
    proof last_in_cells(cells, latest, at, 0)
    span = Span { first, last, region }
    found.push(span)
  }

  Int(ones.sum())
}

// Returns the last second that's set before this bit of the group's cell `k`, if there is one.
inline fn last_before(cells: [u64], latest: Int, at: Int, filled: u64, k: Int, bit: Int) -> Int {
  proved require 0 <= at, at + group_size < cells.size, 0 <= k < group_size, 0 <= bit < cell_bits
  proved require cells[0] == 0, is_latest(cells, latest, at), are_filled(filled, cells, at)
  claim is_last_before(cells, (at + k) * cell_bits + bit, result)

  earlier = cells[at + k + 1] & ((u64(1) << bit) - 1)
  earlier_cells = filled & ((u64(1) << k) - 1)
  if earlier != 0 {
    proof last_in_cell(cells, at + k, bit, earlier)
    return last_second(at + k + 1, earlier)
  }

  position = if earlier_cells != 0 { at + earlier_cells.bit_width() } else { latest }
  proof {
    latest_in_group(cells, latest, at, earlier_cells, k)
    last_in_cells(cells, position, at + k, bit)
  }

  last_second(position, cells[position])
}

inline fn last_second(position: Int, cell: u64) -> Int {
  (position - 1) * cell_bits + cell.bit_width() - 1
}
