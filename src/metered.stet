// Corrects every period at once, for viewers who start and stop in many of them.
//
// A viewer who stays in one region waits in that region's batch, until it has enough to fill the
// meter's lanes. A traveler, who has several regions, gets the meter alone, with a lane for each.
part of reach

// A thread's batches share these stretches equally, so that many regions don't take much memory.
const max_waiting_stretches = 1 << 20

// Viewers who only ever count in this region.
type Batch { region: Region, tracks: List<Track> = [], stretch_count: Size = 0 }
  claim every track in @tracks { stays_in(track, @region) }

fn empty_batches(regions: Size) -> List<Batch> {
  List.filled_by(regions, region => Batch { region })
}

fn Batch.add(edit self, stretches: [Span]) {
  proved require are_apart(stretches), every stretch in stretches { stretch.region == @region }
  claim every period: Period, least: Int {
    @owed(period, least)
      == (old self).owed(period, least) + correction(period, least, stretches, @region)
  }

  @tracks.push(Track.new(stretches, @region))
  @stretch_count += stretches.size
}

fn Corrections.add_to_batch(edit self, stretches: [Span], region: Region) {
  proved require are_apart(stretches), every stretch in stretches { stretch.region == region }
  claim @added_to_all_periods(old self, stretches)

  @waiting[region].add(stretches)
  proof none_elsewhere(stretches, region)
  batch = @waiting[region]
  if batch.tracks.size == lanes or batch.stretch_count * @regions > max_waiting_stretches {
    full = replace(edit @waiting[region], Batch { region })
    @add_batch(full)
  }
}

// Takes a batch for each region, however few viewers they have.
fn Corrections.add_batches(edit self, batches: [Batch]) {
  proved require every region, batch in batches { batch.region == region }
  claim every number, period in @plan.periods {
    has_more(
      @by_period[number],
      (old @by_period)[number],
      @plan.least,
      (region, least) => owed_in(batches, region, period, least),
    )
  }

  for done, batch in batches {
    invariant every number, period in @plan.periods {
      has_more(@by_period[number], (old @by_period)[number], @plan.least, (region, least) => {
        if region < done { owed_in(batches, region, period, least) } else { 0 }
      })
    }

    if not batch.tracks.is_empty() { @add_batch(batch) }
  }
}

// The batch mustn't still be in `waiting`, or its viewers would count twice.
simd fn Corrections.add_batch(edit self, batch: Batch) {
  claim every number, period in @plan.periods {
    has_batch(@by_period[number], (old @by_period)[number], period, @plan.least, batch)
  }

  // The loop is a few percent slower if it reads these from the plan each time.
  edges = @plan.edges
  least = @plan.least
  @meter.load(edges, batch.tracks)
  viewers = batch.tracks.size
  for number, period in @plan.periods {
    invariant every other, each in @plan.periods {
      if other < number {
        has_batch(@by_period[other], (old @by_period)[other], each, @plan.least, batch)
      } else {
        @by_period[other] == (old @by_period)[other]
      }
    }

    seconds = @meter.seconds_in(edges, number, proof_only(batch.tracks))
    watching = @meter.at_start(edges, number, proof_only(batch.tracks))
    at_start = count_lanes(watching, viewers, 1)
    proof batch.counts_up(period, least, seconds, watching)
    proof batch.counts_up(period, all_of_it, seconds, watching)
    @by_period[number][batch.region].add(Reached {
      reach: count_lanes(seconds, viewers, i32(min(least, period.length))) - at_start,
      throughout: count_lanes(seconds, viewers, i32(period.length)) - at_start,
    })
  }
}

// Returns how many of the first `size` lanes have at least `least`.
inline fn count_lanes(numbers: Lanes, size: Size, least: i32) -> Int {
  require size <= lanes
  claim result == at_least(numbers, size, least) by { cases size }

  masks.bitmask_x16(k => (k < size) & (numbers[k] >= least)).count_ones()
}

simd fn Corrections.add_traveler(edit self, stretches: [Span], regions: [Region]) {
  require 0 < regions.size <= lanes
  proved require are_apart(stretches), are_regions_of(regions, stretches)
  claim every number, period in @plan.periods {
    is_corrected(@by_period[number], (old @by_period)[number], period, @plan.least, stretches)
  }

  tracks = List.filled_by(regions.size, lane => Track.new(stretches, regions[lane]))

  // The loop is a few percent slower if it reads these from the plan each time.
  edges = @plan.edges
  least = @plan.least
  @meter.load(edges, tracks)
  for number, period in @plan.periods {
    invariant every other, each in @plan.periods {
      if other < number {
        is_corrected(@by_period[other], (old @by_period)[other], each, @plan.least, stretches)
      } else {
        @by_period[other] == (old @by_period)[other]
      }
    }

    seconds = @meter.seconds_in(edges, number, proof_only(tracks))
    watching = @meter.at_start(edges, number, proof_only(tracks))
    viewing = viewing_of_lanes(seconds, regions)
    was_in = regions.get(masks.first_set_bit(masks.bitmask_x16(k => watching[k] == 1)))
    proof lanes_are_right(viewing, seconds, regions, period.intervals, stretches)
    spec before = @by_period[number]
    edit row = @by_period[number]
    add_viewing(edit row, period, least, viewing, was_in)
    proof rated_rightly(row, before, period, least, stretches, viewing, was_in)
  }
}

// Takes a traveler's seconds in each of their regions.
inline fn viewing_of_lanes(in_region: Lanes, regions: [Region]) -> Viewing {
  require 0 < regions.size <= lanes
  claim result.sums_up(in_region, regions)

  var seconds = 0, best = 0
  for lane, region in regions {
    invariant seconds == first_lanes(in_region, lane), is_best(in_region, regions, lane, best)

    seconds += in_region[lane]
    lead = Int(in_region[lane]) - in_region[best]
    if outranks(region, regions[best], lead) { best = lane }
  }

  Viewing { seconds, region: regions[best] }
}
