// Makes one event out of those of several logs.
//
// A tie between regions goes to the lower number, so the regions are numbered in a way that doesn't
// depend on which log comes first. Only the order in which reports list them does.
import ./event { Event, Length, RegionName, Regions }
import ./heartbeat { Region, Word, max_regions, region_of, with_region }

// `listed` has the regions' numbers, in the order that reports show them.
pub data Joint { event: Event, listed: List<Region> }

// Returns none if there are too many regions in all.
pub fn Joint.of(events: [Event]) -> Joint? {
  require not events.is_empty()

  var met = Set<RegionName>(), seconds: Length = 1
  for own in events {
    met.extend(own.regions)
    seconds = max(seconds, own.seconds)
  }

  names = met.keys()
  have_one_list = events.all(own => own.regions == events[0].regions)
  regions = try Regions.of(if have_one_list { copy names } else { names.sorted() })
  Joint { event: Event { seconds, regions }, listed: numbers_of(names, regions) }
}

pub fn Joint.name(self, region: Region) -> Str { @event.regions[region] }

fn numbers_of(names: [RegionName], regions: Regions) -> List<Region> {
  names.map(name => Region(regions.find(name) else panic("the joint event has every region")))
}

// Turns the heartbeats of one log's event into those of the joint event.
pub type Renumbering {
  pub readonly own: Event,
  pub readonly joint: Event,
  numbers: [u8; max_regions],  // It has a place for every byte, so a lookup needs no guard.
  is_needed: Bool,
}

pub fn Renumbering.new(own: Event, joint: Event) -> Renumbering {
  require own.seconds <= joint.seconds

  var numbers = [u8(0); max_regions], is_needed = false
  for region, number in numbers_of(own.regions, joint.regions) {
    numbers[region] = u8(number)
    if number != region { is_needed = true }
  }

  Renumbering { own, joint, numbers, is_needed }
}

pub fn Renumbering.apply(self, edit words: [Word]) {
  if not @is_needed { return }
  for i in 0..words.size {
    words[i] = with_region(words[i], @numbers[region_of(words[i])])
  }
}
