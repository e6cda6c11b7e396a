// Makes one event out of those of several logs.
//
// A tie between regions goes to the lower number, so the regions are numbered in a way that doesn't
// depend on which log comes first. Only the order in which reports list them does.
import ./event { Event, Length, RegionName, Regions }
import ./heartbeat { Region }

// `listed` has the regions' numbers, in the order that reports show them.
pub data Joint { event: Event, listed: List<Region> }

// Returns none if there are too many regions in all.
pub fn Joint.of(events: [Event]) -> Joint? {
  require not events.is_empty()

  var met = Set<RegionName>(), seconds: Length = 1
  for own in events {
    met.extend(own.regions)
    seconds = max(seconds, own.seconds)
  }

  names = met.keys()
  have_one_list = events.all(own => own.regions == events[0].regions)
  regions = try Regions.of(if have_one_list { copy names } else { names.sorted() })
  Joint { event: Event { seconds, regions }, listed: numbers_of(names, regions) }
}

fn numbers_of(names: [RegionName], regions: Regions) -> List<Region> {
  names.map(name => Region(regions.find(name) else panic("the joint event has every region")))
}
