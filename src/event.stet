// What a log says about its event, apart from the heartbeats.
import ./heartbeat { Word, max_regions, max_seconds, region_of, second_of }

pub type Length = Int where 1 <= it <= max_seconds

pub fn is_printable_name(name: Str) -> Bool {
  not name.is_blank() and not name.chars.any(c => c.is_unsafe_to_print())
}

// `convert` refuses some more names, which a log that was saved earlier may still have.
pub type RegionName = Text where is_printable_name(it)

pub type Regions = List<RegionName> where 1 <= it.size <= max_regions and Set.of(it).size == it.size

pub data Event { seconds: Length, regions: Regions }

// Returns whether the heartbeat is within the event's time, and from one of its regions.
pub inline fn Event.allows(self, word: Word) -> Bool {
  (second_of(word) < @seconds) & (region_of(word) < @regions.size)
}

// Some heartbeats that are known to be within an event.
pub type Allowed { pub readonly event: read Event, pub readonly words: [Word] }
  claim every word in @words { @event.allows(word) }

pub inline fn Allowed.of(event: Event, words: [Word]) -> Allowed {
  proved require every word in words { event.allows(word) }

  Allowed { event, words }
}
