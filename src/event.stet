// What a log says about its event, apart from the heartbeats.
import ./heartbeat { Word, max_regions, max_seconds, region_of, second_of }

pub type Length = Int where 1 <= it <= max_seconds

pub data Event { seconds: Length, regions: List<Text> } where 1 <= regions.size <= max_regions

// Returns whether the heartbeat is within the event's time, and from one of its regions.
pub inline fn Event.allows(self, word: Word) -> Bool {
  (second_of(word) < @seconds) & (region_of(word) < @regions.size)
}
