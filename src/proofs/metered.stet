part of reach

spec fn stays_in(track: Track, region: Int) -> Bool {
  track.region == region and every stretch in track.stretches { stretch.region == region }
}

// What the batch's viewers add to a correction in its region.
spec fn Batch.owed(self, period: Period, least: Int) -> Int {
  opaque

  claim if @tracks.size == 0 { result == 0 }

  @tracks.sum(track => correction(period, least, track.stretches, @region))
}

spec fn owed_in(waiting: [Batch], region: Int, period: Period, least: Int) -> Int {
  if 0 <= region < waiting.size { waiting[region].owed(period, least) } else { 0 }
}

// `more` takes a region, and how many seconds are enough.
spec fn has_more(
  after: [Reached],
  before: [Reached],
  least: Int,
  more: fn(Int, Int) -> Int,
) -> Bool {
  after.size == before.size and every region, each in after {
    each.reach == before[region].reach + more(region, least)
      and each.throughout == before[region].throughout + more(region, all_of_it)
  }
}

spec fn has_batch(
  after: [Reached],
  before: [Reached],
  period: Period,
  least: Int,
  batch: Batch,
) -> Bool {
  has_more(after, before, least, (region, enough) => {
    if region == batch.region { batch.owed(period, enough) } else { 0 }
  })
}

// A viewer who stays in one region needs no correction in any other.
proof fn none_elsewhere(stretches: [Span], region: Region) {
  require every stretch in stretches { stretch.region == region }
  claim every period: Period, least: Int, other: Int {
    other == region or correction(period, least, stretches, other) == 0
  } by {
    one_region(period.intervals, stretches, region)
  }
}

spec fn at_least(numbers: Lanes, size: Int, least: Int) -> Int {
  if not (0 < size <= lanes) { return 0 }
  at_least(numbers, size - 1, least) + Int(numbers[size - 1] >= least)
}

// Each lane has its track's seconds in the period, and whether it has the first of them.
spec fn are_read(seconds: Lanes, watching: Lanes, tracks: [Track], period: Period) -> Bool {
  tracks.size <= lanes and every k, track in tracks {
    seconds[k] == seen_in(period.intervals, track.stretches, track.region)
      and watching[k] == Int(is_in(track.stretches, track.region, period.extent.from))
  }
}

proof fn Batch.counts_up(self, period: Period, least: Least, seconds: Lanes, watching: Lanes) {
  require are_read(seconds, watching, @tracks, period)
  claim @owed(period, least)
    == at_least(seconds, @tracks.size, min(least, period.length))
      - at_least(watching, @tracks.size, 1)

  @first_count_up(period, least, seconds, watching, @tracks.size)
}

proof fn Batch.first_count_up(
  self,
  period: Period,
  least: Least,
  seconds: Lanes,
  watching: Lanes,
  size: Int,
) {
  require are_read(seconds, watching, @tracks, period), 0 <= size <= @tracks.size
  claim @tracks[..size].sum(track => correction(period, least, track.stretches, @region))
    == at_least(seconds, size, min(least, period.length)) - at_least(watching, size, 1)

  if size > 0 {
    @first_count_up(period, least, seconds, watching, size - 1)
    correction_at_home(period, least, @tracks[size - 1].stretches, @region)
  }
}

proof fn correction_at_home(period: Period, least: Least, stretches: [Span], region: Region) {
  require every stretch in stretches { stretch.region == region }
  claim correction(period, least, stretches, region)
    == Int(seen_in(period.intervals, stretches, region) >= min(least, period.length))
      - Int(is_in(stretches, region, period.extent.from))
}

// A traveler's lanes give their seconds, and the region where they counted for the most.

spec fn are_regions_of(regions: [Region], stretches: [Span]) -> Bool {
  regions.all_distinct(region => region)
    and every stretch in stretches { regions.has(stretch.region) }
}

spec fn first_lanes(numbers: Lanes, size: Int) -> Int {
  claim result <= 0 or any k in 0..min(size, lanes) { numbers[k] > 0 }

  if 0 < size <= lanes { first_lanes(numbers, size - 1) + numbers[size - 1] } else { 0 }
}

spec fn is_best(in_region: Lanes, regions: [Region], size: Int, best: Int) -> Bool {
  size <= regions.size <= lanes and 0 <= best < regions.size and every k in 0..size {
    in_region[k] < in_region[best]
      or (in_region[k] == in_region[best] and regions[best] <= regions[k])
  }
}

spec fn Viewing.sums_up(self, in_region: Lanes, regions: [Region]) -> Bool {
  @seconds == first_lanes(in_region, regions.size) and any best, region in regions {
    region == @region and is_best(in_region, regions, regions.size, best)
  }
}

proof fn lanes_add_up(
  in_region: Lanes,
  regions: [Region],
  rows: [Interval],
  stretches: [Span],
  size: Int,
) {
  require 0 <= size <= regions.size <= lanes, are_regions_of(regions, stretches)
  require every k, region in regions { in_region[k] == seen_in(rows, stretches, region) }
  claim first_lanes(in_region, size)
    == stretches.sum(span => if regions[..size].has(span.region) { time_in(rows, span) } else { 0 })

  if size > 0 { lanes_add_up(in_region, regions, rows, stretches, size - 1) }
}

proof fn lanes_are_right(
  viewing: Viewing,
  in_region: Lanes,
  regions: [Region],
  rows: [Interval],
  stretches: [Span],
) {
  require regions.size <= lanes,
    are_regions_of(regions, stretches),
    viewing.sums_up(in_region, regions)
  require every k, region in regions { in_region[k] == seen_in(rows, stretches, region) }
  claim viewing.is_right(rows, stretches)

  lanes_add_up(in_region, regions, rows, stretches, regions.size)
  prove every region in 0..max_regions {
    regions.has(region) or seen_in(rows, stretches, region) == 0
  }
}
