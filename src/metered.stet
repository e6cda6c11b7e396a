// Corrects every period at once, for viewers who start and stop in many of them.
//
// A viewer who stays in one region waits in that region's batch, until it has enough to fill the
// meter's lanes. A traveler, who has several regions, gets the meter alone, with a lane for each.
part of reach

// A thread's batches share these stretches equally, so that many regions don't take much memory.
const max_waiting_stretches = 1 << 20

// These were measured, in units of looking at one period at one start or stop. They only choose
// between ways to get the same answer.
const cost_of_viewer = 20
const cost_of_stretch = 4

// `of_change` is for a start or stop in each second, without the meter. `of_meter` is for loading
// it and reading every period, whoever is in it.
type Costs { of_change: List<u32>, of_worst_change: Size, of_meter: Size }

fn Costs.new(periods: [Period], edges: Edges, take of_change: List<u32>) -> Costs {
  of_worst_change = of_change.max() else panic("an event has seconds")
  of_meter = periods.size + (edges.count + periods.sum(period => period.intervals.size)) / 2
  Costs { of_change, of_worst_change, of_meter }
}

// Returns whether the meter is quicker for a viewer who has these stretches, in so many regions.
inline fn Costs.favor_meter(self, stretches: [Span], regions: Size) -> Bool {
  part_of_meter = if regions == 1 { @of_meter / lanes } else { @of_meter }
  var left = cost_of_viewer + part_of_meter + cost_of_stretch * regions * stretches.size
  if 2 * @of_worst_change * stretches.size <= left { return false }

  for stretch in stretches {
    left -= Int(@of_change[stretch.first]) + @of_change[stretch.last + 1]
    if left < 0 { return true }
  }

  false
}

// A traveler may turn out to have too many regions for the meter, and is rated without it.
fn Corrections.add_by_meter(edit self, stretches: [Span]) {
  proved require are_apart(stretches)
  claim @added_to_all_periods(old self, stretches)

  regions = regions_of(stretches)
  if regions.size == 1 {
    @add_to_batch(stretches, regions[0])
  } else if regions.size <= lanes and @plan.costs.favor_meter(stretches, regions.size) {
    @add_traveler(stretches, regions)
  } else {
    @add_changes(stretches)
  }
}

// Lists each of a viewer's regions once.
fn regions_of(stretches: [Span]) -> List<Region> {
  claim are_regions_of(result, stretches)

  var regions = List<Region>(), is_listed = [false; max_regions]
  for stretch in stretches {
    if is_listed[stretch.region] { continue }
    is_listed[stretch.region] = true
    regions.push(stretch.region)
  }

  regions
}

// Viewers who only ever count in this region.
type Batch { region: Region, tracks: List<Track> = [], stretch_count: Size = 0 }
  claim every track in @tracks { stays_in(track, @region) }

fn empty_batches(regions: Size) -> List<Batch> {
  List.filled_by(regions, region => Batch { region })
}

fn Batch.add(edit self, stretches: [Span]) {
  proved require are_apart(stretches), every stretch in stretches { stretch.region == @region }
  claim every period: Period, least: Int {
    @owed(period, least)
      == (old self).owed(period, least) + correction(period, least, stretches, @region)
  }

  @tracks.push(Track.new(stretches, @region))
  @stretch_count += stretches.size
}

fn Corrections.add_to_batch(edit self, stretches: [Span], region: Region) {
  proved require are_apart(stretches), every stretch in stretches { stretch.region == region }
  claim @added_to_all_periods(old self, stretches)

  @waiting[region].add(stretches)
  proof none_elsewhere(stretches, region)
  batch = @waiting[region]
  if batch.tracks.size == lanes or batch.stretch_count * @regions > max_waiting_stretches {
    full = replace(edit @waiting[region], Batch { region })
    @add_batch(full)
  }
}

// Takes a batch for each region, however few viewers they have.
fn Corrections.add_batches(edit self, batches: [Batch]) {
  proved require every region, batch in batches { batch.region == region }
  claim every number, period in @plan.periods {
    has_more(
      @by_period[number],
      (old @by_period)[number],
      @plan.least,
      (region, least) => owed_in(batches, region, period, least),
    )
  }

  for done, batch in batches {
    invariant every number, period in @plan.periods {
      has_more(@by_period[number], (old @by_period)[number], @plan.least, (region, least) => {
        if region < done { owed_in(batches, region, period, least) } else { 0 }
      })
    }

    if not batch.tracks.is_empty() { @add_batch(batch) }
  }
}

// The batch mustn't still be in `waiting`, or its viewers would count twice.
simd fn Corrections.add_batch(edit self, batch: Batch) {
  claim every number, period in @plan.periods {
    has_batch(@by_period[number], (old @by_period)[number], period, @plan.least, batch)
  }

  @meter.load(@plan.edges, batch.tracks)
  viewers = batch.tracks.size
  for number, period in @plan.periods {
    invariant every other, each in @plan.periods {
      if other < number {
        has_batch(@by_period[other], (old @by_period)[other], each, @plan.least, batch)
      } else {
        @by_period[other] == (old @by_period)[other]
      }
    }

    seconds = @meter.seconds_in(@plan.edges, number, proof_only(batch.tracks))
    watching = @meter.at_start(@plan.edges, number, proof_only(batch.tracks))
    at_start = count_lanes(watching, viewers, 1)
    proof batch.counts_up(period, @plan.least, seconds, watching)
    proof batch.counts_up(period, all_of_it, seconds, watching)
    @by_period[number][batch.region].add(Reached {
      reach: count_lanes(seconds, viewers, i32(min(@plan.least, period.length))) - at_start,
      throughout: count_lanes(seconds, viewers, i32(period.length)) - at_start,
    })
  }
}

// Returns how many of the first `size` lanes have at least `least`.
inline fn count_lanes(numbers: Lanes, size: Size, least: i32) -> Int {
  require size <= lanes
  claim result == at_least(numbers, size, least) by { cases size }

  masks.bitmask_x16(k => (k < size) & (numbers[k] >= least)).count_ones()
}

simd fn Corrections.add_traveler(edit self, stretches: [Span], regions: [Region]) {
  require 0 < regions.size <= lanes
  proved require are_apart(stretches), are_regions_of(regions, stretches)
  claim every number, period in @plan.periods {
    is_corrected(@by_period[number], (old @by_period)[number], period, @plan.least, stretches)
  }

  tracks = List.filled_by(regions.size, lane => Track.new(stretches, regions[lane]))
  @meter.load(@plan.edges, tracks)
  for number, period in @plan.periods {
    invariant every other, each in @plan.periods {
      if other < number {
        is_corrected(@by_period[other], (old @by_period)[other], each, @plan.least, stretches)
      } else {
        @by_period[other] == (old @by_period)[other]
      }
    }

    seconds = @meter.seconds_in(@plan.edges, number, proof_only(tracks))
    watching = @meter.at_start(@plan.edges, number, proof_only(tracks))
    viewing = viewing_of_lanes(seconds, regions)
    was_in = regions.get(masks.first_set_bit(masks.bitmask_x16(k => watching[k] == 1)))
    proof lanes_are_right(viewing, seconds, regions, period.intervals, stretches)
    spec before = @by_period[number]
    edit row = @by_period[number]
    add_viewing(edit row, period, @plan.least, viewing, was_in)
    proof rated_rightly(row, before, period, @plan.least, stretches, viewing, was_in)
  }
}

// Takes a traveler's seconds in each of their regions.
inline fn viewing_of_lanes(in_region: Lanes, regions: [Region]) -> Viewing {
  require 0 < regions.size <= lanes
  claim result.sums_up(in_region, regions)

  var seconds = 0, best = 0
  for lane, region in regions {
    invariant seconds == first_lanes(in_region, lane), is_best(in_region, regions, lane, best)

    seconds += in_region[lane]
    lead = Int(in_region[lane]) - in_region[best]
    if outranks(region, regions[best], lead) { best = lane }
  }

  Viewing { seconds, region: regions[best] }
}
