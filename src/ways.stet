// Chooses the quickest of the three ways to rate a viewer. They all give the same corrections.
part of reach

type Way =
  | at_changes                 // One period at a time, where the viewer starts or stops.
  | in_batch(Region)           // Through the meter, with others who stay in this region.
  | as_traveler(List<Region>)  // Through the meter alone, with a lane for each of these regions.

// These were measured, in units of looking at one period at one start or stop.
const cost_of_viewer = 20
const cost_of_stretch = 4

// `of_change` is for a start or stop in each second, without the meter. `of_meter` is for loading
// it and reading every period, whoever is in it.
type Costs { of_change: List<u32>, of_worst_change: Size, of_meter: Size }

fn Costs.new(periods: [Period], slots: Slots, edges: Edges, seconds: Length) -> Costs {
  of_change = List.filled_by(seconds + 1, second => u32(slots.near(second).size))
  of_worst_change = of_change.max() else panic("an event has seconds")
  of_meter = periods.size + (edges.count + periods.sum(period => period.intervals.size)) / 2
  Costs { of_change, of_worst_change, of_meter }
}

inline fn Costs.quickest_way(self, stretches: [Span]) -> Way {
  // One region is the meter's best case, so most viewers' regions needn't be listed.
  if not @favor_meter(stretches, regions: 1) { return :at_changes }

  regions = regions_of(stretches)
  if regions.size == 1 {
    :in_batch(regions[0])
  } else if regions.size <= lanes and @favor_meter(stretches, regions.size) {
    :as_traveler(regions)
  } else {
    :at_changes
  }
}

// Returns whether the meter is quicker for a viewer who has these stretches, in so many regions.
inline fn Costs.favor_meter(self, stretches: [Span], regions: Size) -> Bool {
  part_of_meter = if regions == 1 { @of_meter / lanes } else { @of_meter }
  var left = cost_of_viewer + part_of_meter + cost_of_stretch * regions * stretches.size
  if 2 * @of_worst_change * stretches.size <= left { return false }

  for stretch in stretches {
    left -= Int(@of_change[stretch.first]) + @of_change[stretch.last + 1]
    if left < 0 { return true }
  }

  false
}

// Lists each of a viewer's regions once.
fn regions_of(stretches: [Span]) -> List<Region> {
  claim are_regions_of(result, stretches)

  var regions = List<Region>(), is_listed = [false; max_regions]
  for stretch in stretches {
    if is_listed[stretch.region] { continue }
    is_listed[stretch.region] = true
    regions.push(stretch.region)
  }

  regions
}
