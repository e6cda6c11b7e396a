// The bytes of a log of heartbeats. Numbers are little-endian.
//
//     8 bytes  "audsum2\n"
//     8 bytes  how many heartbeats there are
//     4 bytes  how many seconds the event lasts
//     4 bytes  the size of the next field
//              the regions' names in UTF-8, with a newline between each two
//     8 bytes  for each heartbeat, as src/heartbeat.stet lays it out
//     8 bytes  the CRC-64 of everything before it
//
// An old log begins with "AUDLOG1\n", and has no checksum. A new one can't pass for that by
// accident, since seven of those bytes would have to change, and its size would still be wrong.
import io
import masks
import ./checksum
import ./event { Event, Length, RegionName, Regions }
import ./heartbeat { Region, Word, region_of, second_of }

const first_line_size = 8
const fixed_header_size = 24
pub const word_size = 8
pub const checksum_size = 8

// A block leaves room for other things in a core's own cache.
pub const default_block_size = 1 << 14
const lanes = 16

table Version | first_line: Str | has_checksum: Bool {
  current     | "audsum2\n"     | true
  original    | "AUDLOG1\n"     | false
}

pub type Malformed =
  | not_a_log
  | bad_header
  | cut_short
  | extra_bytes
  | outside_event(position: Int)  // The first heartbeat is at position 1.
  | damaged

pub Malformed is Shown {
  fn text(self) -> Text {
    match self {
      :not_a_log => "it isn't a heartbeat log"
      :bad_header => "its header has an invalid length or list of regions"
      :cut_short => "it's cut short"
      :extra_bytes => "it has extra bytes after its last heartbeat"
      :outside_event(position) => "heartbeat {position} is outside the event's seconds or regions"
      :damaged => "it's damaged, since it doesn't match its checksum"
    }
  }
}

// A range of positions in a log.
pub data Block { start: Size, size: Size }

pub fn blocks(heartbeats: Size, block_size: Size = default_block_size) -> List<Block> {
  require block_size > 0

  List.filled_by(heartbeats.ceil_div(block_size), i => {
    start = i * block_size
    Block { start, size: min(block_size, heartbeats - start) }
  })
}

// Returns the block's share of its log's checksum.
pub fn Block.share(self, encoded: [u8], heartbeats: Size) -> u64 {
  checksum.share(encoded, word_size * (heartbeats - @start - @size))
}

// Gives each heartbeat the region `numbers[region]`.
pub fn renumber(edit encoded: [u8], numbers: [Region]) {
  if numbers == List.filled_by(numbers.size, number => Region(number)) { return }
  for at in 0..encoded.size by word_size { encoded[at] = u8(numbers[encoded[at]]) }
}

pub fn encode_header(event: Event, heartbeats: Size) -> List<u8> {
  names = event.regions.join("\n")
  var header = copy Version.current.first_line.bytes
  header.put_le64(u64(heartbeats))
  header.put_le32(u32(event.seconds))
  header.put_le32(u32(names.size))
  header.extend(names)
  header
}

pub fn encode_words(words: [Word]) -> List<u8> {
  var bytes = List.filled(word_size * words.size, u8(0))
  for i, word in words { bytes.store_le64(word_size * i, word) }
  bytes
}

// Returns whether there's a file here that begins as a log does, whatever follows. A pipe or a
// device is never a log, and isn't opened.
pub fn begins_as_log(path: Path) -> Bool {
  stat = io.stat(path) else return false
  stat.kind is :file and stat.size >= first_line_size and read_version(io.open(path)) is not none
}

// Returns none if the file doesn't begin as a log does.
fn read_version(file: io.File) -> Version? {
  first_line = try file.read_exact(0, first_line_size)
  Version.all.first_where(version => version.first_line.bytes == first_line)
}

// `share` is the header's share of the checksum.
pub data Header { event: Event, heartbeats: Size, size: Size, has_checksum: Bool, share: u64 }

// Each size is compared with the file's before anything is allocated for it.
pub fn read_header(file: io.File) -> Header {
  // A log that's cut short, or has extra bytes, is refused.
  claim if succeeds {
    any io.File.size(_) returned size {
      size == result.size + word_size * result.heartbeats + checksum_size * Int(result.has_checksum)
    }
  }

  version = read_version(file) else fail Malformed.not_a_log
  has_checksum = version.has_checksum
  fixed = file.read_exact(0, fixed_header_size) else fail Malformed.cut_short
  (heartbeats, seconds, names_size) = (fixed.load_le64(8), fixed.load_le32(16), fixed.load_le32(20))

  size = fixed_header_size + Int(names_size)
  surplus =
    i128(file.size()) - size - word_size * i128(heartbeats) - checksum_size * Int(has_checksum)
  if surplus < 0 { fail Malformed.cut_short }
  if surplus > 0 { fail Malformed.extra_bytes }

  names = file.read_exact(fixed_header_size, names_size) else fail Malformed.cut_short
  event = decode_event(seconds, names) else fail Malformed.bad_header
  share = checksum.share(fixed + names, word_size * Int(heartbeats))
  Header { event, heartbeats: Int(heartbeats), size, has_checksum, share }
}

fn decode_event(seconds: Int, names: [u8]) -> Event? {
  var regions = List<RegionName>()
  for name in names.split('\n') { regions.push(try RegionName.of(try name.utf8())) }
  Event { seconds: try Length.of(seconds), regions: try Regions.of(regions) }
}

// Fills `words`, and returns whether the event allows them all.
pub simd fn decode_words(bytes: [u8], event: Event, edit words: [Word]) -> Bool {
  require bytes.size >= word_size * words.size
  claim result == every word in words { event.allows(word) }
  claim every i, word in words { word == bytes.load_le64(word_size * i) }

  // The top bit of `room` is set by any second or region that's past the last.
  (last_second, last_region) = (u64(event.seconds - 1), u64(event.regions.size - 1))
  var room = [u64(0); lanes], at = 0
  while at + lanes <= words.size {
    invariant every i in 0..at { words[i] == bytes.load_le64(word_size * i) }
    invariant (every k in 0..lanes { room[k] >> 63 == 0 })
      == every i in 0..at { event.allows(words[i]) }

    var row = [Word(0); lanes]
    for k in 0..lanes { row[k] = bytes.load_le64(word_size * (at + k)) }
    for k in 0..lanes {
      room[k] |= (last_second -% u64(second_of(row[k]))) | (last_region -% u64(region_of(row[k])))
    }

    for k in 0..lanes { words[at + k] = row[k] }
    at += lanes
  }

  for i in at..words.size { words[i] = bytes.load_le64(word_size * i) }
  masks.bitmask_x16(k => room[k] >> 63 != 0) == 0 and words[at..].all(word => event.allows(word))
}
