// A heartbeat, and the 64-bit word that holds one in a log and in memory.
//
//     bits 63 to 32   31 to 26   25 to 8   7 to 0
//          viewer     device     second    region
//
// The fields are in this order so that sorting the words as plain numbers lines up each viewer's
// devices, and each device's heartbeats by time.

pub const max_devices = 1 << 6
pub const max_seconds = 1 << 18
pub const max_regions = 1 << 8

pub type Viewer = u32
pub type Device = Int where 0 <= it < max_devices  // Each viewer numbers their own devices.
pub type Second = Int where 0 <= it < max_seconds  // It's counted from the start of the event.
pub type Region = Int where 0 <= it < max_regions  // It's a position in the log's list of regions.

pub data Heartbeat { viewer: Viewer, device: Device, second: Second, region: Region }

pub type Word = u64

pub inline fn Heartbeat.word(self) -> Word {
  claim viewer_of(result) == @viewer and device_of(result) == @device
  claim second_of(result) == @second and region_of(result) == @region

  (u64(@viewer) << 32) | (u64(@device) << 26) | (u64(@second) << 8) | u64(@region)
}

pub inline fn Heartbeat.of(word: Word) -> Heartbeat {
  claim result.word() == word by bits

  Heartbeat {
    viewer: viewer_of(word),
    device: device_of(word),
    second: second_of(word),
    region: region_of(word),
  }
}

pub inline fn viewer_of(word: Word) -> Viewer { u32(word >> 32) }
pub inline fn device_of(word: Word) -> Device { Int((word >> 26) & (max_devices - 1)) }
pub inline fn second_of(word: Word) -> Second { Int((word >> 8) & (max_seconds - 1)) }
pub inline fn region_of(word: Word) -> Region { Int(word & (max_regions - 1)) }

pub inline fn with_region(word: Word, region: Region) -> Word {
  claim viewer_of(result) == viewer_of(word) and device_of(result) == device_of(word) by bits
  claim second_of(result) == second_of(word) and region_of(result) == region by bits

  (word & ~u64(max_regions - 1)) | u64(region)
}

// A source is a heartbeat without its second, so it's one device of one viewer, in one region.
pub inline fn source_of(word: Word) -> Word { word & ~(u64(max_seconds - 1) << 8) }

pub proof fn sources_and_seconds(a: Word, b: Word) {
  claim (source_of(a) == source_of(b))
    == (viewer_of(a) == viewer_of(b)
      and device_of(a) == device_of(b)
      and region_of(a) == region_of(b)) by bits
  claim (a == b) == (source_of(a) == source_of(b) and second_of(a) == second_of(b)) by bits
}

// A player is one device of one viewer.
pub inline fn player_of(word: Word) -> Int { Int(word >> 26) }

pub inline fn is_same_player(a: Word, b: Word) -> Bool {
  claim result == (viewer_of(a) == viewer_of(b) and device_of(a) == device_of(b)) by bits

  (a ^ b) >> 26 == 0
}
