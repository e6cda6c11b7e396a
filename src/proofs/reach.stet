part of reach

// The numbers are in order, and include every period whose extent meets these seconds.
spec fn lists(numbers: [Size], periods: [Period], from: Int, size: Int) -> Bool {
  (every j in 0..numbers.size {
    every i in 0..j { numbers[i] < numbers[j] }
  })
    and every number, period in periods {
      if period.extent.from < from + size and from < period.extent.to {
        any each in numbers { each == number }
      }
    }
}

spec fn Slots.are_for(self, periods: [Period]) -> Bool {
  every slot, numbers in @by_slot { lists(numbers, periods, slot * @size, @size) }
}

spec fn none_start(periods: [Period], from: Int, to: Int) -> Bool {
  every period in periods { not (from <= period.extent.from < to) }
}

// The next terms are those of src/rules.stet, for a viewer's stretches in place of their
// heartbeats.

spec fn time_in(rows: [Interval], span: Span) -> Int {
  seconds_until(rows, span.last + 1) - seconds_until(rows, span.first)
}

spec fn seen(rows: [Interval], stretches: [Span]) -> Int {
  opaque

  claim if stretches.size == 0 { result == 0 }

  stretches.sum(span => time_in(rows, span))
}

pub spec fn seen_in(rows: [Interval], stretches: [Span], region: Int) -> Int {
  opaque

  claim if stretches.size == 0 { result == 0 }

  stretches.sum(span => if span.region == region { time_in(rows, span) } else { 0 })
}

spec fn is_home(rows: [Interval], stretches: [Span], region: Int) -> Bool {
  0 <= region < max_regions and every other in 0..max_regions {
    lead = seen_in(rows, stretches, region) - seen_in(rows, stretches, other)
    lead > 0 or (lead == 0 and region <= other)
  }
}

pub spec fn is_in(stretches: [Span], region: Int, second: Int) -> Bool {
  any span in stretches { span.region == region and span.first <= second <= span.last }
}

spec fn Viewing.is_right(self, rows: [Interval], stretches: [Span]) -> Bool {
  @seconds == seen(rows, stretches) and (@seconds <= 0 or is_home(rows, stretches, @region))
}

// What one viewer adds to a correction.
spec fn correction(period: Period, least: Int, stretches: [Span], region: Int) -> Int {
  opaque
  rows = period.intervals
  Int(is_enough(seen(rows, stretches), rows, least) and is_home(rows, stretches, region))
    - Int(is_in(stretches, region, period.extent.from))
}

spec fn is_corrected(
  after: [Reached],
  before: [Reached],
  period: Period,
  least: Int,
  stretches: [Span],
) -> Bool {
  after.size == before.size and every region, each in after {
    each.reach == before[region].reach + correction(period, least, stretches, region)
      and each.throughout
        == before[region].throughout + correction(period, all_of_it, stretches, region)
  }
}

// The viewer has been added to just the periods that begin in `from..to`.
pub spec fn Corrections.added_to_some_periods(
  self,
  before: Corrections,
  stretches: [Span],
  from: Int,
  to: Int,
) -> Bool {
  @plan == before.plan and @regions == before.regions and every number, period in @plan.periods {
    if from <= period.extent.from < to {
      is_corrected(@by_period[number], before.by_period[number], period, @plan.least, stretches)
    } else {
      @by_period[number] == before.by_period[number]
    }
  }
}

// These two are the whole corrections, with those of the viewers who are waiting.
spec fn Corrections.reach(self, number: Int, region: Int) -> Int {
  require 0 <= number < @by_period.size, 0 <= region < @regions

  @by_period[number][region].reach + owed_in(@waiting, region, @plan.periods[number], @plan.least)
}

spec fn Corrections.throughout(self, number: Int, region: Int) -> Int {
  require 0 <= number < @by_period.size, 0 <= region < @regions

  @by_period[number][region].throughout
    + owed_in(@waiting, region, @plan.periods[number], all_of_it)
}

// The viewer has been added to every period, or is waiting to be.
pub spec fn Corrections.added_to_all_periods(self, before: Corrections, stretches: [Span]) -> Bool {
  @plan == before.plan and @regions == before.regions and every number, period in @plan.periods {
    every region in 0..@regions {
      @reach(number, region)
          == before.reach(number, region) + correction(period, @plan.least, stretches, region)
        and @throughout(number, region)
          == before.throughout(number, region) + correction(period, all_of_it, stretches, region)
    }
  }
}

// All through `from..to`, the viewer is in one stretch in this region, or isn't watching.
spec fn is_steady(stretches: [Span], from: Int, to: Int, was_in: Region?) -> Bool {
  if was_in is some(region) {
    any span in stretches {
      span.first == from and span.last + 1 == to and span.region == region
    }
  } else {
    every span in stretches { span.last < from or to <= span.first }
  }
}

proof fn one_more_stretch(rows: [Interval], stretches: [Span], at: Int) {
  require 0 <= at < stretches.size

  spec more = time_in(rows, stretches[at])
  claim more >= 0, seen(rows, stretches[..at + 1]) == seen(rows, stretches[..at]) + more
  claim every region: Int {
    seen_in(rows, stretches[..at + 1], region)
      == seen_in(rows, stretches[..at], region)
        + if stretches[at].region == region { more } else { 0 }
  }
}

proof fn one_region(rows: [Interval], stretches: [Span], region: Region) {
  claim if (every span in stretches { span.region == region }) {
    seen(rows, stretches) <= 0 or is_home(rows, stretches, region)
  }
}

// Stretches outside a period's extent can be left out.
proof fn trim(period: Period, stretches: [Span], start: Int, end: Int) {
  require 0 <= start <= end <= stretches.size
  require every i, span in stretches {
    start <= i < end or span.last < period.extent.from or period.extent.to <= span.first
  }

  spec rows = period.intervals
  claim seen(rows, stretches) == seen(rows, stretches[start..end])
  claim every region: Int {
    seen_in(rows, stretches, region) == seen_in(rows, stretches[start..end], region)
  }

  sum_of_middle(stretches, start, end, span => time_in(rows, span))
  prove every region: Int {
    seen_in(rows, stretches, region) == seen_in(rows, stretches[start..end], region)
  } by {
    sum_of_middle(stretches, start, end, span => if span.region == region {
      time_in(rows, span)
    } else {
      0
    })
  }
}

proof fn sum_of_middle(spans: [Span], start: Int, end: Int, term: fn(Span) -> Int) {
  require 0 <= start <= end <= spans.size,
    every i, span in spans { start <= i < end or term(span) == 0 }
  claim spans.sum(term) == spans[start..end].sum(term)
}

// A viewer needs no correction in a period that they neither start nor stop in.
proof fn steady_viewer(plan: Plan, stretches: [Span], from: Int, to: Int, was_in: Region?) {
  require are_apart(stretches), is_steady(stretches, from, to, was_in)
  claim every period in plan.periods {
    every least: Int, region: Int {
      if from <= period.extent.from and period.extent.to <= to {
        correction(period, least, stretches, region) == 0
      }
    }
  } by {
    needs_no_correction(period, least, stretches, region, from, to, was_in)
  }
}

proof fn needs_no_correction(
  period: Period,
  least: Int,
  stretches: [Span],
  region: Int,
  from: Int,
  to: Int,
  was_in: Region?,
) {
  require are_apart(stretches), is_steady(stretches, from, to, was_in)
  require from <= period.extent.from, period.extent.to <= to
  claim correction(period, least, stretches, region) == 0

  if was_in is none {
    trim(period, stretches, 0, 0)
  } else if stretches.find_where(span => span.first == from) is some(at) {
    trim(period, stretches, at, at + 1)
    one_more_stretch(period.intervals, stretches[at..at + 1], 0)
    period.outside_extent(from)
    period.outside_extent(to)
    prove seen_in(period.intervals, stretches, stretches[at].region) == period.length
  }
}

proof fn rated_rightly(
  after: [Reached],
  before: [Reached],
  period: Period,
  least: Least,
  stretches: [Span],
  viewing: Viewing,
  was_in: Region?,
) {
  require viewing.is_right(period.intervals, stretches), after.size == before.size
  require every region in 0..after.size {
    is_in(stretches, region, period.extent.from) == (was_in is some(was) and was == region)
  }

  require every region, each in after {
    (was_here, is_here) = (Int(was_in is some(was) and was == region), viewing.region == region)
    each.reach
        == before[region].reach
          - was_here
          + Int(is_here and viewing.seconds >= min(least, period.length))
      and each.throughout
        == before[region].throughout - was_here + Int(is_here and viewing.seconds >= period.length)
  }

  claim is_corrected(after, before, period, least, stretches)
}

// A viewer's stretches give just what the rules give for their heartbeats.

proof fn time_is_a_sum(rows: [Interval], span: Span, end: Int) {
  require end >= 0
  claim range_list(0, end)
      .sum(second => Int(includes(rows, second) and span.first <= second <= span.last))
    == seconds_until(rows, min(span.last + 1, end)) - seconds_until(rows, min(span.first, end))

  if end > 0 { time_is_a_sum(rows, span, end - 1) }
}

proof fn by_seconds(
  rows: [Interval],
  stretches: [Span],
  counts: fn(Span) -> Bool,
  is_seen: fn(Int) -> Bool,
) {
  require are_apart(stretches)
  require every second in 0..max_seconds {
    is_seen(second) == any span in stretches { counts(span) and span.first <= second <= span.last }
  }

  claim stretches.sum(span => if counts(span) { time_in(rows, span) } else { 0 })
    == range_list(0, max_seconds).sum(second => Int(includes(rows, second) and is_seen(second)))

  prove every span in stretches {
    range_list(0, max_seconds).sum(second => cell(rows, span, counts(span), second))
      == if counts(span) { time_in(rows, span) } else { 0 }
  } by {
    time_is_a_sum(rows, span, max_seconds)
  }

  sum_by_rows_or_columns(
    stretches,
    range_list(0, max_seconds),
    (span, second) => cell(rows, span, counts(span), second),
    span => if counts(span) { time_in(rows, span) } else { 0 },
    second => Int(includes(rows, second) and is_seen(second)),
  )
}

spec fn cell(rows: [Interval], span: Span, counts: Bool, second: Int) -> Int {
  Int(counts and includes(rows, second) and span.first <= second <= span.last)
}

proof fn seen_is_right(rows: [Interval], stretches: [Span], own: [Word], gap: Int, region: Int) {
  require are_apart(stretches), account_for(stretches, own, gap)
  claim seen(rows, stretches) == seconds_seen(own, gap, rows) by {
    by_seconds(rows, stretches, _ => true, second => is_watching(own, gap, second))
  }

  claim seen_in(rows, stretches, region) == seconds_seen_in(own, gap, rows, region) by {
    prove every second: Int {
      is_watching_in(own, gap, region, second) == is_in(stretches, region, second)
    } by {
      sessions.region_is_right(stretches, own, gap, region, second)
    }

    by_seconds(
      rows,
      stretches,
      span => span.region == region,
      second => is_watching_in(own, gap, region, second),
    )
  }
}

proof fn correction_is_right(
  period: Period,
  least: Int,
  stretches: [Span],
  region: Int,
  own: [Word],
  gap: Int,
) {
  require is_one_viewer(own), are_apart(stretches), account_for(stretches, own, gap)

  spec (rows, first) = (period.intervals, period.extent.from)
  claim correction(period, least, stretches, region)
    == total(own, gap, :reach_in(region, rows, least))
      - total(own, gap, :audience_in(region, first))

  prove every other: Int {
    seen_in(rows, stretches, other) == seconds_seen_in(own, gap, rows, other)
  } by {
    seen_is_right(rows, stretches, own, gap, other)
  }

  sessions.region_is_right(stretches, own, gap, region, first)
  prove correction(period, least, stretches, region)
    == share(own, gap, :reach_in(region, rows, least))
      - share(own, gap, :audience_in(region, first))
  rules.total_of_one_viewer(own, gap, :reach_in(region, rows, least))
}

// Corrections stay right as a tally takes in viewers.

proof fn Corrections.start_right(self, gap: Int) {
  require every row in @by_period {
    every each in row { each == Reached {} }
  }

  require every batch in @waiting { batch.tracks.size == 0 }
  claim @are_for([], gap)

  prove every figure: rules.Figure { total([], gap, figure) == 0 } by {
    rules.total_of_nothing([], gap, figure)
  }
}

proof fn all_add_up(a: [Word], b: [Word], gap: Int) {
  require have_no_viewer_in_common(a, b)
  claim every figure: rules.Figure {
    total(a + b, gap, figure) == total(a, gap, figure) + total(b, gap, figure)
  } by {
    rules.totals_add_up(a, b, gap, figure)
  }
}

pub proof fn Corrections.one_more_viewer(
  self,
  before: Corrections,
  stretches: [Span],
  counted: [Word],
  own: [Word],
  gap: Int,
) {
  require is_one_viewer(own), have_no_viewer_in_common(counted, own)
  require are_apart(stretches), account_for(stretches, own, gap)
  require before.are_for(counted, gap), @added_to_all_periods(before, stretches)
  claim @are_for(counted + own, gap)

  prove every number, period in @plan.periods {
    corrects(@by_period[number], @waiting, counted + own, gap, period, @plan.least)
  } by {
    prove corrects(before.by_period[number], before.waiting, counted, gap, period, @plan.least)
    all_add_up(counted, own, gap)
    prove every least: Int, region: Int {
      correction(period, least, stretches, region)
        == total(own, gap, :reach_in(region, period.intervals, least))
          - total(own, gap, :audience_in(region, period.extent.from))
    } by {
      correction_is_right(period, least, stretches, region, own, gap)
    }
  }
}

spec fn is_sum(both: [Reached], a: [Reached], b: [Reached]) -> Bool {
  both.size == a.size == b.size and every region, each in both {
    each.reach == a[region].reach + b[region].reach
      and each.throughout == a[region].throughout + b[region].throughout
  }
}

pub spec fn Corrections.are_sums_of(self, a: Corrections, b: Corrections) -> Bool {
  @plan == a.plan
    and @plan == b.plan
    and @regions == a.regions
    and @regions == b.regions
    and every number in 0..@by_period.size {
      every region in 0..@regions {
        @reach(number, region) == a.reach(number, region) + b.reach(number, region)
          and @throughout(number, region)
            == a.throughout(number, region) + b.throughout(number, region)
      }
    }
}

pub proof fn Corrections.add_up(
  self,
  a: Corrections,
  b: Corrections,
  in_a: [Word],
  in_b: [Word],
  gap: Int,
) {
  require @are_sums_of(a, b), have_no_viewer_in_common(in_a, in_b)
  require a.are_for(in_a, gap), b.are_for(in_b, gap)
  claim @are_for(in_a + in_b, gap)

  all_add_up(in_a, in_b, gap)
}

pub spec fn Corrections.give(self, found: [List<Reached>], by_region: [List<Int>]) -> Bool {
  found.size == @by_period.size and every number, row in found {
    row.size == @regions and every region, each in row {
      at_start = by_region.get(region)?.get(@plan.periods[number].extent.from)
      at_start is some(viewers)
        and each.reach == viewers + @reach(number, region)
        and each.throughout == viewers + @throughout(number, region)
    }
  }
}

pub proof fn Corrections.give_exactly(
  self,
  found: [List<Reached>],
  by_region: [List<Int>],
  log: [Word],
  gap: Int,
) {
  require @are_for(log, gap), @give(found, by_region)
  require every region, row in by_region {
    every second, viewers in row { viewers == total(log, gap, :audience_in(region, second)) }
  }

  claim @plan.is_answered(found, @regions, log, gap)
}

pub proof fn Plan.stays_answered(
  self,
  found: [List<Reached>],
  regions: Int,
  log: [Word],
  reordered: [Word],
  gap: Int,
) {
  require @is_answered(found, regions, log, gap), rules.same_heartbeats(log, reordered)
  claim @is_answered(found, regions, reordered, gap)

  prove every figure: rules.Figure { total(log, gap, figure) == total(reordered, gap, figure) } by {
    rules.order_changes_nothing(log, reordered, gap, figure)
  }
}
