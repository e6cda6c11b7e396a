// Adds viewers up in difference arrays, as +1 where a stretch starts and -1 just after it stops.
import ./event { Event }
import ./heartbeat { Word, region_of }
import ./prefix_sum
import ./reach { Corrections, Plan, Reached }
import ./rules {
  Figure, have_no_viewer_in_common, is_one_viewer, is_watching_in, session_count, total,
}
import ./sessions { Gap, Span, account_for, are_all_sessions, are_apart }

part proofs/tally

// A duplicate is a heartbeat that's the same as an earlier one in every field.
pub data Counts { heartbeats: Int = 0, duplicates: Int = 0, viewers: Int = 0, sessions: Int = 0 }

// `by_region[region][second]` and `everywhere[second]` are numbers of viewers.
// `by_period[period][region]` is for the periods of the plan, if there are any.
pub data Audience {
  counts: Counts,
  by_region: List<List<Int>>,
  everywhere: List<Int>,
  by_period: List<List<Reached>> = [],
}

// The audiences, and the counts of viewers and sessions, are what the rules give for this log.
pub spec fn Audience.is_exact(self, log: [Word], gap: Int) -> Bool {
  @counts.viewers == total(log, gap, :viewers)
    and @counts.sessions == total(log, gap, :sessions)
    and (every second, viewers in @everywhere { viewers == total(log, gap, :audience(second)) })
    and every region, row in @by_region {
      every second, viewers in row { viewers == total(log, gap, :audience_in(region, second)) }
    }
}

pub proof fn Audience.stays_exact(self, log: [Word], reordered: [Word], gap: Int) {
  require @is_exact(log, gap), rules.same_heartbeats(log, reordered)
  claim @is_exact(reordered, gap)

  prove every figure: Figure { total(log, gap, figure) == total(reordered, gap, figure) } by {
    rules.order_changes_nothing(log, reordered, gap, figure)
  }
}

pub spec fn Audience.has_size(self, regions: Int, seconds: Int) -> Bool {
  @everywhere.size == seconds
    and @by_region.size == regions
    and every row in @by_region { row.size == seconds }
}

pub spec fn Audience.regions_add_up(self) -> Bool {
  every second, viewers in @everywhere { viewers == @by_region.sum(row => row.get(second) else 0) }
}

// `changes` has a row for each region. A row has a slot for each second, and one more for those who
// watch to the end. So every row adds up to 0, and one prefix sum can run through them all.
pub type Tally {
  pub readonly gap: Gap,
  pub readonly regions: Size,
  pub readonly row_size: Size,
  pub readonly counted: ProofOnly<List<Word>> = proof_only([]),
  pub readonly corrections: Corrections,
  viewers: Int = 0,
  session_total: Int = 0,
  changes: List<Int>,
  sessions: List<Span> = [],  // These two are scratch space for one viewer.
  stretches: List<Span> = [],
} where row_size > 1
  // It has the right figures for the heartbeats that it has counted.
  claim @changes.size == @regions * @row_size
  claim every word in @counted { region_of(word) < @regions }
  claim @corrections.regions == @regions, @corrections.are_for(@counted, @gap)
  claim @viewers == total(@counted, @gap, :viewers)
  claim @session_total == total(@counted, @gap, :sessions)
  claim every region in 0..@regions {
    every second in 0..@row_size {
      summed(@changes, @row_size, region, second)
        == total(@counted, @gap, :audience_in(region, second))
    }
  }

// What the prefix sum will leave in a slot.
spec fn summed(changes: [Int], row_size: Int, region: Int, second: Int) -> Int {
  opaque
  at = region * row_size + second
  if 0 <= at < changes.size { changes[..at + 1].sum() } else { 0 }
}

pub spec fn Tally.is_for(self, event: Event, gap: Int, plan: Plan) -> Bool {
  @gap == gap
    and @corrections.plan.value == plan
    and @regions == event.regions.size
    and @row_size == event.seconds + 1
}

pub fn Tally.new(event: Event, gap: Gap, plan: Frozen<Plan>) -> Tally {
  claim result.is_for(event, gap, plan.value), result.counted.size == 0

  (regions, row_size) = (event.regions.size, event.seconds + 1)
  changes = List.filled(regions * row_size, 0)
  proof starts_empty(changes, regions, row_size, gap)
  Tally { gap, regions, row_size, corrections: Corrections.new(plan, regions), changes }
}

// Counts a viewer from their sorted heartbeats.
pub fn Tally.add_heartbeats(edit self, own: [Word]) {
  proved require own.is_sorted(), is_one_viewer(own), @can_count(own)
  claim @counted == old @counted + own

  sessions.follow(own, @gap, edit @sessions, edit @stretches)
  @add_viewer(@sessions.size, proof_only(own))
}

// Counts a viewer from their sessions.
pub fn Tally.add_sessions(edit self, edit found: [Span], own: ProofOnly<List<Word>>) {
  proved require is_one_viewer(own), @can_count(own), are_all_sessions(found, own, @gap)
  claim @counted == old @counted + own

  sessions.merge(edit found, edit @stretches)
  @add_viewer(found.size, own)
}

// A viewer is counted all at once, and never again.
pub spec fn Tally.can_count(self, log: [Word]) -> Bool {
  have_no_viewer_in_common(@counted, log) and every word in log { region_of(word) < @regions }
}

pub spec fn adds(after: [Word], before: [Word], more: [Word]) -> Bool {
  every word: Word { after.has(word) == (before.has(word) or more.has(word)) }
}

fn Tally.add_viewer(edit self, found: Size, own: ProofOnly<List<Word>>) {
  proved require is_one_viewer(own), @can_count(own), found == session_count(own, @gap)
  proved require are_apart(@stretches), account_for(@stretches, own, @gap)
  claim @counted == old @counted + own

  record_all(edit @changes, @regions, @row_size, @stretches)
  @corrections.add_viewer(@stretches)
  @viewers += 1
  @session_total += found
  proof one_more_viewer(@counted, own, @gap, @stretches, @regions, @row_size)
  proof @corrections.one_more_viewer(old @corrections, @stretches, @counted, own, @gap)
  @counted = proof_only(@counted + own)
}

fn record_all(edit changes: [Int], regions: Size, row_size: Size, stretches: [Span]) {
  proved require changes.size == regions * row_size
  claim every region in 0..regions {
    every second in 0..row_size {
      summed(changes, row_size, region, second)
        == summed(old changes, row_size, region, second) + watchers(stretches, region, second)
    }
  }

  for stretch in stretches {
    spec before = changes
    record(edit changes, row_size, stretch)
    proof stays_in_its_row(before, changes, regions, row_size, stretch)
  }
}

fn record(edit changes: [Int], row_size: Size, stretch: Span) {
  require stretch.last + 1 < row_size

  // Once they're summed, there's one more viewer in each second of the stretch, and in no other.
  claim every at in 0..changes.size {
    changes[..at + 1].sum()
      == (old changes)[..at + 1].sum()
        + Int(stretch.first <= at - stretch.region * row_size <= stretch.last)
  }

  row = stretch.region * row_size
  changes[row + stretch.first] += 1
  changes[row + stretch.last + 1] -= 1
}

// Takes in another thread's tally.
pub fn Tally.add(edit self, other: Tally) {
  require other.gap == @gap, other.regions == @regions, other.row_size == @row_size
  proved require have_no_viewer_in_common(@counted, other.counted)
  proved require other.corrections.plan == @corrections.plan
  claim @counted == old @counted + other.counted

  spec before = @changes
  add_each(edit @changes, other.changes)
  @corrections.add(other.corrections)
  @viewers += other.viewers
  @session_total += other.session_total
  proof {
    @corrections.add_up(old @corrections, other.corrections, @counted, other.counted, @gap)
    sums_add(before, other.changes, @changes, @regions, @row_size)
    all_totals_add_up(@counted, other.counted, @gap, @regions, @row_size)
  }

  @counted = proof_only(@counted + other.counted)
}

// The caller counts the heartbeats, since sessions don't show how many there were.
pub fn Tally.into_audience(take self, heartbeats: Int, duplicates: Int) -> Audience {
  claim result.has_size(@regions, @row_size - 1)
  claim result.counts.heartbeats == heartbeats, result.counts.duplicates == duplicates
  claim result.is_exact(@counted, @gap), result.regions_add_up()
  claim @corrections.plan.is_answered(result.by_period, @regions, @counted, @gap)

  spec (counted, gap) = (@counted, @gap)
  proof regions_always_add_up(@counted, @gap, @regions, @row_size)
  counts = Counts { heartbeats, duplicates, viewers: @viewers, sessions: @session_total }
  Tally { regions, row_size, corrections, changes, .. } = take self
  by_region = summed_rows(changes, regions, row_size)
  everywhere = add_rows(by_region, row_size - 1)
  prove every second in 0..everywhere.size {
    everywhere[second] == total(counted, gap, :audience(second))
  } by {
    column_sum(by_region, second, region => total(counted, gap, :audience_in(region, second)))
  }

  spec applied = corrections
  by_period = corrections.applied_to(by_region)
  proof applied.give_exactly(by_period, by_region, counted, gap)
  Audience { counts, by_region, everywhere, by_period }
}

// Returns each region's audience in each second.
fn summed_rows(take changes: List<Int>, regions: Size, row_size: Size) -> List<List<Int>> {
  require row_size > 0
  claim result.size == regions
  claim every region, row in result {
    row.size == row_size - 1
      and every second, viewers in row { viewers == summed(changes, row_size, region, second) }
  }

  prefix_sum.accumulate(edit changes)
  List.filled_by(regions, region => copy changes[region * row_size..][..row_size - 1])
}

fn add_rows(rows: [List<Int>], size: Size) -> List<Int> {
  claim result.size == size
  claim every at in 0..size { result[at] == rows.sum(row => row.get(at) else 0) }

  var sums = List.filled(size, 0)
  for row in rows { add_each(edit sums, row) }

  sums
}

fn add_each(edit sums: [Int], more: [Int]) {
  require sums.size == more.size
  claim every i in 0..sums.size { sums[i] == (old sums)[i] + more[i] }

  for i, edit sum in sums { sum += more[i] }
}
