// Counts the viewers who watched enough of each period, and those who watched all of it.
//
// Someone who neither starts nor stops within a period's extent sees all of it in one region, or
// none of it, so the audience of its first second already counts them rightly. Each figure is that
// audience plus a correction, for just the viewers who do start or stop.
import ./event { Length }
import ./heartbeat { Region }
import ./period { Period }
import ./sessions { Span }

const slot_count = 256

// How many of a period's seconds a viewer has to watch to be reached.
pub type Least = Int where it >= 1

pub data Reached { reach: Int = 0, throughout: Int = 0 }

// The periods to rate. The event is cut into slots of equal size, and `by_slot` has the numbers of
// the periods whose extent meets each. No period starts from a second up to its `next_start`.
pub type Plan {
  pub readonly periods: List<Period>,
  pub readonly least: Least,
  slot_size: Size,
  by_slot: List<List<Size>>,
  next_start: List<Size>,
} where slot_size > 0

pub fn Plan.new(take periods: List<Period>, least: Least, seconds: Length) -> Plan {
  slot_size = seconds / slot_count + 1
  by_slot = List.filled_by(slot_count, slot => meeting(periods, slot * slot_size, slot_size))
  next_start = next_starts(periods, seconds)
  Plan { periods, least, slot_size, by_slot, next_start }
}

pub fn Plan.empty() -> Plan { Plan.new([], least: 1, seconds: 1) }

fn next_starts(periods: [Period], seconds: Length) -> List<Size> {
  var next = List<Size>.filled(seconds + 1, seconds)
  for period in periods { next[period.extent.from] = period.extent.from }
  for second in reverse 0..seconds { next[second] = min(next[second], next[second + 1]) }
  next
}

fn meeting(periods: [Period], from: Size, size: Size) -> List<Size> {
  var numbers = List<Size>()
  for number, period in periods {
    if period.extent.from < from + size and from < period.extent.to { numbers.push(number) }
  }

  numbers
}

// `by_period[period][region]` is what to add to the audience of the period's first second.
pub type Corrections {
  pub readonly plan: Frozen<Plan>,
  pub readonly regions: Size,
  by_period: List<List<Reached>>,
  in_region: List<Int>,  // This is scratch space for one viewer, and is left all zeros.
}

pub fn Corrections.new(plan: Frozen<Plan>, regions: Size) -> Corrections {
  by_period = List.filled(plan.periods.size, List.filled(regions, Reached {}))
  Corrections { plan, regions, by_period, in_region: List.filled(regions, 0) }
}

// Takes all of a viewer's stretches, and rates each period at their first start or stop within it.
pub fn Corrections.add_viewer(edit self, stretches: [Span]) {
  if @plan.periods.is_empty() { return }

  var since = 0
  for i, stretch in stretches {
    @add_change(since, stretch.first, none, stretches[i..])
    @add_change(stretch.first, stretch.last + 1, stretch.region, stretches[i..])
    since = stretch.last + 1
  }
}

// The viewer starts or stops at `change`. From `since` until then they counted in the region
// `was_in`, or weren't watching. This rates the periods that began in that time, and aren't over.
inline fn Corrections.add_change(
  edit self,
  since: Size,
  change: Size,
  was_in: Region?,
  rest: [Span],
) {
  if @plan.next_start[since] >= change { return }
  for number in @plan.by_slot[change / @plan.slot_size] {
    period = @plan.periods[number]
    if not (since <= period.extent.from < change < period.extent.to) { continue }

    viewing = viewing_of(period, rest, edit @in_region)
    edit row = @by_period[number]
    if was_in is some(region) { row[region].add(Reached { reach: -1, throughout: -1 }) }
    row[viewing.region].add(Reached {
      reach: Int(viewing.seconds >= min(@plan.least, period.length)),
      throughout: Int(viewing.seconds >= period.length),
    })
  }
}

// How many of a period's seconds a viewer watched, and the region where they counted for the most.
data Viewing { seconds: Int, region: Region }

// Most viewers stay in one region, and need no scratch space.
inline fn viewing_of(period: Period, stretches: [Span], edit in_region: [Int]) -> Viewing {
  region = stretches[0].region
  var seconds = 0
  for stretch in stretches {
    if stretch.first >= period.extent.to { break }
    if stretch.region != region {
      return viewing_across_regions(period, stretches, edit in_region)
    }

    seconds += period.seconds_in(stretch.first, stretch.last + 1)
  }

  Viewing { seconds, region }
}

fn viewing_across_regions(period: Period, stretches: [Span], edit in_region: [Int]) -> Viewing {
  end = stretches.find_where(stretch => stretch.first >= period.extent.to) else stretches.size
  var seconds = 0, best: Region = 0
  for stretch in stretches[..end] {
    watched = period.seconds_in(stretch.first, stretch.last + 1)
    seconds += watched
    in_region[stretch.region] += watched
    lead = in_region[stretch.region] - in_region[best]
    if lead > 0 or (lead == 0 and stretch.region < best) { best = stretch.region }
  }

  for stretch in stretches[..end] { in_region[stretch.region] = 0 }
  Viewing { seconds, region: best }
}

pub fn Reached.add(edit self, other: Reached) {
  @reach += other.reach
  @throughout += other.throughout
}

// Takes in another thread's viewers.
pub fn Corrections.add(edit self, other: Corrections) {
  for number, edit row in @by_period {
    for region, edit reached in row { reached.add(other.by_period[number][region]) }
  }
}

// Returns the figures of each period in each region, given each region's audience in each second.
pub fn Corrections.applied_to(self, by_region: [List<Int>]) -> List<List<Reached>> {
  List.filled_by(@by_period.size, number => List.filled_by(@regions, region => {
    at_start = by_region[region][@plan.periods[number].extent.from]
    Reached { reach, throughout } = @by_period[number][region]
    Reached { reach: at_start + reach, throughout: at_start + throughout }
  }))
}
