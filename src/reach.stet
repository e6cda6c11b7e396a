// Counts the viewers who watched enough of each period, and those who watched all of it.
//
// Someone who neither starts nor stops within a period's extent sees all of it in one region, or
// none of it, so the audience of its first second already counts them rightly. Each figure is that
// audience plus a correction, for just the viewers who do start or stop.
//
// This file works that out one period at a time. For a viewer who starts and stops in many periods,
// src/metered.stet does them all at once. src/ways.stet chooses, for each viewer.
import masks
import ./event { Length }
import ./heartbeat { Region, Word, max_regions, max_seconds }
import ./meter { Edges, Lanes, Meter, Track, lanes }
import ./period { Interval, Period, includes, seconds_until }
import ./rules {
  all_of_it, have_no_viewer_in_common, is_enough, is_one_viewer, is_watching, is_watching_in,
  seconds_seen, seconds_seen_in, share, total,
}
import ./sessions { Span, account_for, are_apart }

part metered, ways, proofs/reach, proofs/metered

const slot_count = 256

// How many of a period's seconds a viewer has to watch to be reached.
pub type Least = Int where it >= 1

pub data Reached { reach: Int = 0, throughout: Int = 0 }

// Both figures are what the rules give for this period and region.
pub spec fn Reached.is_exact(
  self,
  log: [Word],
  gap: Int,
  rows: [Interval],
  least: Int,
  region: Int,
) -> Bool {
  @reach == total(log, gap, :reach_in(region, rows, least))
    and @throughout == total(log, gap, :reach_in(region, rows, all_of_it))
}

// The periods to rate. No period starts from a second up to its `next_start`.
pub type Plan {
  pub readonly periods: List<Period>,
  pub readonly least: Least,
  slots: Slots,
  next_start: List<Size>,
  edges: Edges,
  costs: Costs,
}
  claim @edges.periods == @periods
  claim @slots.are_for(@periods)
  claim every second, next in @next_start { none_start(@periods, second, next) }

pub fn Plan.new(take periods: List<Period>, least: Least, seconds: Length) -> Plan {
  claim result.periods == periods, result.least == least

  slots = Slots.new(periods, seconds)
  next_start = next_starts(periods, seconds)
  edges = Edges.new(periods, seconds)
  costs = Costs.new(periods, slots, edges, seconds)
  Plan { periods, least, slots, next_start, edges, costs }
}

// `found[period][region]` is what the rules give for this log.
pub spec fn Plan.is_answered(
  self,
  found: [List<Reached>],
  regions: Int,
  log: [Word],
  gap: Int,
) -> Bool {
  opaque
  found.size == @periods.size and every number, row in found {
    row.size == regions and every region, reached in row {
      reached.is_exact(log, gap, @periods[number].intervals, @least, region)
    }
  }
}

pub fn Plan.empty() -> Plan { Plan.new([], least: 1, seconds: 1) }

fn next_starts(periods: [Period], seconds: Length) -> List<Size> {
  require periods.all(period => period.extent.to <= seconds)
  claim every second, start in result { none_start(periods, second, start) }

  var next = List<Size>.filled(seconds + 1, seconds)
  for period in periods { next[period.extent.from] = period.extent.from }
  for second in reverse 0..seconds {
    invariant every period in periods { next[period.extent.from] <= period.extent.from }

    // The later seconds are already right.
    invariant every later in second..next.size { none_start(periods, later, next[later]) }

    next[second] = min(next[second], next[second + 1])
  }

  next
}

// The event, cut into slots of `size` seconds. `by_slot` has the numbers of the periods whose
// extent meets each.
type Slots { size: Size, by_slot: List<List<Size>> } where size > 0

fn Slots.new(periods: [Period], seconds: Length) -> Slots {
  claim result.are_for(periods)

  size = seconds / slot_count + 1
  Slots { size, by_slot: List.filled_by(slot_count, slot => meeting(periods, slot * size, size)) }
}

// Returns the numbers of the periods that meet this second's slot.
inline fn Slots.near(self, second: Size) -> [Size] { @by_slot[second / @size] }

fn meeting(periods: [Period], from: Size, size: Size) -> List<Size> {
  claim lists(result, periods, from, size)

  var numbers = List<Size>()
  for number, period in periods {
    if period.extent.from < from + size and from < period.extent.to { numbers.push(number) }
  }

  numbers
}

// `by_period[period][region]` is what to add to the audience of the period's first second, apart
// from the viewers who are still `waiting` in that region's batch.
pub type Corrections {
  pub readonly plan: Frozen<Plan>,
  pub readonly regions: Size,
  by_period: List<List<Reached>>,
  waiting: List<Batch>,
  meter: Meter = Meter.new(),
  in_region: List<Int>,  // This is scratch space for one viewer, and is left all zeros.
}
  claim @by_period.size == @plan.periods.size, every row in @by_period { row.size == @regions }
  claim @waiting.size == @regions, every region, batch in @waiting { batch.region == region }
  claim every seconds in @in_region { seconds == 0 }

// They're the right ones for this log.
pub spec fn Corrections.are_for(self, log: [Word], gap: Int) -> Bool {
  opaque
  every number, period in @plan.periods {
    corrects(@by_period[number], @waiting, log, gap, period, @plan.least)
  }
}

spec fn corrects(
  row: [Reached],
  waiting: [Batch],
  log: [Word],
  gap: Int,
  period: Period,
  least: Int,
) -> Bool {
  opaque
  every region, reached in row {
    at_start = total(log, gap, :audience_in(region, period.extent.from))
    at_start + reached.reach + owed_in(waiting, region, period, least)
        == total(log, gap, :reach_in(region, period.intervals, least))
      and at_start + reached.throughout + owed_in(waiting, region, period, all_of_it)
        == total(log, gap, :reach_in(region, period.intervals, all_of_it))
  }
}

pub fn Corrections.new(plan: Frozen<Plan>, regions: Size) -> Corrections {
  claim result.plan == plan, result.regions == regions
  claim every gap: Int { result.are_for([], gap) } by { result.start_right(gap) }

  by_period = List.filled(plan.periods.size, List.filled(regions, Reached {}))
  waiting = empty_batches(regions)
  Corrections { plan, regions, by_period, waiting, in_region: List.filled(regions, 0) }
}

// Takes all of a viewer's stretches. It's inline so that `count`, with no periods, makes no call.
pub inline fn Corrections.add_viewer(edit self, stretches: [Span]) {
  proved require are_apart(stretches)
  claim @added_to_all_periods(old self, stretches)

  if @plan.periods.is_empty() { return }
  match @plan.costs.quickest_way(stretches) {
    :at_changes => @add_changes(stretches)
    :in_batch(region) => @add_to_batch(stretches, region)
    :as_traveler(regions) => @add_traveler(stretches, regions)
  }
}

// Rates each period at the viewer's first start or stop within it.
fn Corrections.add_changes(edit self, stretches: [Span]) {
  proved require are_apart(stretches)
  claim @added_to_some_periods(old self, stretches, 0, max_seconds)

  var since = 0
  for i, stretch in stretches {
    invariant since == if i == 0 { 0 } else { stretches[i - 1].last + 1 }
    invariant @added_to_some_periods(old self, stretches, 0, since)

    @add_change(since, stretch.first, none, stretches, i)
    @add_change(stretch.first, stretch.last + 1, stretch.region, stretches, i)
    since = stretch.last + 1
  }

  proof steady_viewer(@plan, stretches, since, max_seconds, none)
}

// The `current` stretch starts or stops at `change`. From `since` until then, the viewer was in the
// region `was_in`, or wasn't watching. This rates the periods that began meanwhile and go on.
inline fn Corrections.add_change(
  edit self,
  since: Size,
  change: Size,
  was_in: Region?,
  stretches: [Span],
  current: Size,
) {
  proved require are_apart(stretches), is_steady(stretches, since, change, was_in)
  proved require current < stretches.size, every i in 0..current { stretches[i].last < since }
  claim @added_to_some_periods(old self, stretches, since, change)

  if @plan.next_start[since] >= change { return }
  near = @plan.slots.near(change)
  proof steady_viewer(@plan, stretches, since, change, was_in)

  // The slot has every period that needs a correction.
  prove every number, period in @plan.periods {
    if goes_on(period, since, change) { near.any(each => each == number) }
  }

  for done, number in near {
    invariant every other, each in @plan.periods {
      if goes_on(each, since, change) and (done == near.size or other < near[done]) {
        is_corrected(@by_period[other], (old @by_period)[other], each, @plan.least, stretches)
      } else {
        @by_period[other] == (old @by_period)[other]
      }
    }

    period = @plan.periods[number]
    if not goes_on(period, since, change) { continue }

    viewing = viewing_of(period, stretches[current..], edit @in_region)
    proof trim(period, stretches, current, stretches.size)
    spec before = @by_period[number]
    edit row = @by_period[number]
    add_viewing(edit row, period, @plan.least, viewing, was_in)
    proof rated_rightly(row, before, period, @plan.least, stretches, viewing, was_in)
  }
}

inline fn goes_on(period: Period, since: Size, change: Size) -> Bool {
  since <= period.extent.from < change < period.extent.to
}

// How many of a period's seconds a viewer watched, and the region where they counted for the most.
data Viewing { seconds: Int, region: Region }

// Returns whether a viewer belongs to `region` more than to `other`, if they counted there for
// `lead` more seconds. A tie goes to the lower number.
inline fn outranks(region: Region, other: Region, lead: Int) -> Bool {
  lead > 0 or (lead == 0 and region < other)
}

// Counts a viewer rightly, in place of how the audience of the period's first second counts them.
inline fn add_viewing(
  edit row: [Reached],
  period: Period,
  least: Least,
  viewing: Viewing,
  was_in: Region?,
) {
  if was_in is some(region) { row[region].add(Reached { reach: -1, throughout: -1 }) }
  row[viewing.region].add(Reached {
    reach: Int(viewing.seconds >= min(least, period.length)),
    throughout: Int(viewing.seconds >= period.length),
  })
}

// Most viewers stay in one region, and need no scratch space.
inline fn viewing_of(period: Period, stretches: [Span], edit in_region: [Int]) -> Viewing {
  proved require are_apart(stretches), every each in in_region { each == 0 }
  claim result.is_right(period.intervals, stretches), every each in in_region { each == 0 }

  region = stretches[0].region
  var seconds = 0
  for i, stretch in stretches {
    invariant seconds == seen(period.intervals, stretches[..i])

    if stretch.first >= period.extent.to {
      proof trim(period, stretches, 0, i)
      proof one_region(period.intervals, stretches[..i], region)
      break
    }

    if stretch.region != region {
      return viewing_across_regions(period, stretches, edit in_region)
    }

    seconds += period.seconds_in(stretch.first, stretch.last + 1)
  }

  Viewing { seconds, region }
}

fn viewing_across_regions(period: Period, stretches: [Span], edit in_region: [Int]) -> Viewing {
  proved require are_apart(stretches), every each in in_region { each == 0 }
  claim result.is_right(period.intervals, stretches), every each in in_region { each == 0 }

  spec rows = period.intervals
  end = stretches.find_where(stretch => stretch.first >= period.extent.to) else stretches.size
  var seconds = 0, best: Region = 0
  for i, stretch in stretches[..end] {
    invariant seconds == seen(rows, stretches[..i]), is_home(rows, stretches[..i], best)
    invariant every region, each in in_region { each == seen_in(rows, stretches[..i], region) }

    watched = period.seconds_in(stretch.first, stretch.last + 1)
    seconds += watched
    in_region[stretch.region] += watched
    lead = in_region[stretch.region] - in_region[best]
    if outranks(stretch.region, best, lead) { best = stretch.region }
    proof one_more_stretch(rows, stretches, i)
  }

  for i, stretch in stretches[..end] {
    invariant every region, each in in_region {
      each == 0 or any k in i..end { stretches[k].region == region }
    }

    in_region[stretch.region] = 0
  }

  proof trim(period, stretches, 0, end)
  Viewing { seconds, region: best }
}

pub fn Reached.add(edit self, other: Reached) {
  @reach += other.reach
  @throughout += other.throughout
}

// Takes in another thread's viewers.
pub fn Corrections.add(edit self, other: Corrections) {
  proved require other.plan == @plan, other.regions == @regions
  claim @are_sums_of(old self, other)

  for number, edit row in @by_period { add_row(edit row, other.by_period[number]) }
  @add_batches(other.waiting)
}

fn add_row(edit row: [Reached], more: [Reached]) {
  require row.size == more.size
  claim is_sum(row, old row, more)

  for region, edit reached in row { reached.add(more[region]) }
}

// Returns the figures of each period in each region, given each region's audience in each second.
pub fn Corrections.applied_to(take self, by_region: [List<Int>]) -> List<List<Reached>> {
  claim @give(result, by_region)

  left = replace(edit @waiting, empty_batches(@regions))
  @add_batches(left)
  List.filled_by(@by_period.size, number => List.filled_by(@regions, region => {
    at_start = by_region[region][@plan.periods[number].extent.from]
    Reached { reach, throughout } = @by_period[number][region]
    Reached { reach: at_start + reach, throughout: at_start + throughout }
  }))
}
