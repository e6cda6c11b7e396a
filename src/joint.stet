// Makes one event out of those of several logs.
//
// A tie between regions goes to the lower number, so the regions are numbered in a way that doesn't
// depend on which log comes first. Only the order in which reports list them does.
import ./event { Event, Length, RegionName, Regions }
import ./heartbeat {
  Region, Word, device_of, max_regions, region_of, second_of, viewer_of, with_region,
}

part proofs/joint

// `listed` has the regions' numbers, in the order that reports show them.
pub data Joint { event: Event, listed: List<Region> }

// Returns none if there are too many regions in all.
pub fn Joint.of(events: [Event]) -> Joint? {
  require not events.is_empty()

  claim (result is none) == (names_in(events).size > max_regions)
  claim if result is some(joint) { is_joint_of(joint.event, events) }

  // Every region is listed, and none twice.
  claim if result is some(joint) {
    joint.listed.size == joint.event.regions.size
      and every region in 0..joint.event.regions.size { joint.listed.has(region) }
  }

  names = names_in(events)
  have_one_list = events.all(own => own.regions == events[0].regions)
  numbered = if have_one_list { copy events[0].regions } else { names.sorted() }
  proof if have_one_list {
    are_distinct(events[0].regions)
  } else {
    permutation_distinct(names, numbered, name => name)
  }

  proof same_size(names, numbered)
  regions = try Regions.of(numbered)
  longest = events.max_by(own => own.seconds) else panic("there are events")
  Joint { event: Event { seconds: longest.seconds, regions }, listed: numbers_of(names, regions) }
}

// Returns the regions' names in the order that they're first met.
fn names_in(events: [Event]) -> List<RegionName> {
  claim every name: RegionName { result.has(name) == has_region(events, name) }
  claim result.all_distinct(name => name)

  var met = Set<RegionName>()
  for done, own in events {
    invariant every name: RegionName { met.has(name) == has_region(events[..done], name) }

    met.extend(own.regions)
  }

  met.keys()
}

pub fn Joint.name(self, region: Region) -> Str { @event.regions[region] }

fn numbers_of(names: [RegionName], regions: Regions) -> List<Region> {
  claim result.size == names.size
  claim every i, number in result { number < regions.size and regions[number] == names[i] }
  claim every region, name in regions {
    if names.has(name) { result.has(region) }
  }

  names.map(name => Region(regions.find(name) else panic("the joint event has every region")))
}

// Turns the heartbeats of one log's event into those of the joint event.
pub type Renumbering {
  pub readonly own: Event,
  pub readonly joint: Event,
  numbers: [u8; max_regions],  // It has a place for every byte, so a lookup needs no guard.
  is_needed: Bool,
}
  claim @own.seconds <= @joint.seconds
  claim every region, name in @own.regions {
    @numbers[region] < @joint.regions.size
      and @joint.regions[@numbers[region]] == name
      and (@is_needed or @numbers[region] == region)
  }

pub fn Renumbering.new(own: Event, joint: Event) -> Renumbering {
  require own.seconds <= joint.seconds
  claim result.own == own, result.joint == joint

  var numbers = [u8(0); max_regions], is_needed = false
  for region, number in numbers_of(own.regions, joint.regions) {
    numbers[region] = u8(number)
    if number != region { is_needed = true }
  }

  Renumbering { own, joint, numbers, is_needed }
}

pub fn Renumbering.apply(self, edit words: [Word]) {
  proved require every word in words { @own.allows(word) }
  claim every i, word in words {
    @joint.allows(word) and @is_same_heartbeat(word, (old words)[i])
  }

  if not @is_needed { return }
  for i in 0..words.size {
    words[i] = with_region(words[i], @numbers[region_of(words[i])])
  }
}

// They have the same viewer, device and second, and their regions have the same name.
spec fn Renumbering.is_same_heartbeat(self, after: Word, before: Word) -> Bool {
  viewer_of(after) == viewer_of(before)
    and device_of(after) == device_of(before)
    and second_of(after) == second_of(before)
    and @joint.regions.get(region_of(after)) == @own.regions.get(region_of(before))
}

// It's as long as the longest, and has just their regions. Those are in order of name, unless the
// events all have the same list.
spec fn is_joint_of(joint: Event, events: [Event]) -> Bool {
  (every own in events { own.seconds <= joint.seconds })
    and (any own in events { own.seconds == joint.seconds })
    and (every name: RegionName { joint.regions.has(name) == has_region(events, name) })
    and if every a in events {
      every b in events { a.regions == b.regions }
    } {
      every own in events { own.regions == joint.regions }
    } else {
      joint.regions.is_sorted()
    }
}

spec fn has_region(events: [Event], name: RegionName) -> Bool {
  any own in events { own.regions.has(name) }
}

// The order of the logs never changes the event, and so can't settle a tie between regions.
pub proof fn order_changes_nothing(events: [Event], reordered: [Event]) {
  require events.size > 0, is_permutation(events, reordered)
  claim if Joint.of(events) is some(a) and Joint.of(reordered) is some(b) { a.event == b.event }

  if Joint.of(events) is some(a) and Joint.of(reordered) is some(b) {
    permutation_has_same_items(events, reordered)
    if a.event.regions.is_sorted() and b.event.regions.is_sorted() {
      same_if_sorted(a.event.regions, b.event.regions)
    }
  }
}
