// Reads and writes a log of heartbeats, a block at a time, on all cores. Numbers are little-endian.
//
//     8 bytes  "AUDLOG1\n"
//     8 bytes  how many heartbeats there are
//     4 bytes  how many seconds the event lasts
//     4 bytes  the size of the next field
//              the regions' names in UTF-8, with a newline between each two
//     8 bytes  for each heartbeat, as src/heartbeat.stet lays it out
import cores
import io
import ./event { Event, Length, RegionName, Regions }
import ./heartbeat { Word }

const magic = "AUDLOG1\n"
const fixed_header_size = 24
const word_size = 8
const default_block_size = 1 << 19
const blocks_per_write = 128

pub type Malformed =
  | not_a_log
  | bad_header
  | cut_short
  | extra_bytes
  | outside_event(position: Int)  // The first heartbeat is at position 1.

pub Malformed is Shown {
  fn text(self) -> Text {
    match self {
      :not_a_log => "it isn't a heartbeat log"
      :bad_header => "its header has an invalid length or list of regions"
      :cut_short => "it's cut short"
      :extra_bytes => "it has extra bytes after its last heartbeat"
      :outside_event(position) => "heartbeat {position} is outside the event's seconds or regions"
    }
  }
}

// A range of positions in a log.
pub data Block { start: Size, size: Size }

pub fn blocks(heartbeats: Size, block_size: Size = default_block_size) -> List<Block> {
  require block_size > 0

  List.filled_by(heartbeats.ceil_div(block_size), i => {
    start = i * block_size
    Block { start, size: min(block_size, heartbeats - start) }
  })
}

// Saves the whole log or none of it. `words_in` supplies each block.
pub fn save(path: Path, event: Event, heartbeats: Size, words_in: pure fn(Block) -> List<Word>) {
  io.save_with(path, add => {
    add(encode_header(event, heartbeats))
    for group in blocks(heartbeats).chunks(blocks_per_write) {
      for bytes in cores.map(group, block => encode_words(words_in(block))) { add(bytes) }
    }
  })
}

fn encode_header(event: Event, heartbeats: Size) -> List<u8> {
  names = event.regions.join("\n")
  var header = copy magic.bytes
  header.put_le64(u64(heartbeats))
  header.put_le32(u32(event.seconds))
  header.put_le32(u32(names.size))
  header.extend(names)
  header
}

fn encode_words(words: [Word]) -> List<u8> {
  var bytes = List.filled(word_size * words.size, u8(0))
  for i, word in words { bytes.store_le64(word_size * i, word) }
  bytes
}

// Returns the log's event, and what `digest` makes of each block. The event allows every heartbeat
// that `digest` is given.
pub fn load<R: Copy + Owned>(
  path: Path,
  digest: pure fn([Word]) -> R,
  block_size: Size = default_block_size,
) -> (Event, List<R>) {
  file = io.open(path)
  file.fail_if_changed(() => {
    header = read_header(file)
    digests = cores.map(blocks(header.heartbeats, block_size), block => {
      digest(read_block(file, header, block))
    })

    (header.event, digests)
  })
}

type Header { event: Event, heartbeats: Size, size: Size }

// Each size is compared with the file's before anything is allocated for it.
fn read_header(file: io.File) -> Header {
  if file.read_exact(0, magic.size) != magic.bytes { fail Malformed.not_a_log }
  fixed = file.read_exact(0, fixed_header_size) else fail Malformed.cut_short
  (heartbeats, seconds, names_size) = (fixed.load_le64(8), fixed.load_le32(16), fixed.load_le32(20))

  size = fixed_header_size + Int(names_size)
  surplus = i128(file.size()) - size - word_size * i128(heartbeats)
  if surplus < 0 { fail Malformed.cut_short }
  if surplus > 0 { fail Malformed.extra_bytes }

  names = file.read_exact(fixed_header_size, names_size) else fail Malformed.cut_short
  event = decode_event(seconds, names) else fail Malformed.bad_header
  Header { event, heartbeats: Int(heartbeats), size }
}

fn decode_event(seconds: Int, names: [u8]) -> Event? {
  var regions = List<RegionName>()
  for name in names.split('\n') { regions.push(try RegionName.of(try name.utf8())) }
  Event { seconds: try Length.of(seconds), regions: try Regions.of(regions) }
}

fn read_block(file: io.File, header: Header, block: Block) -> List<Word> {
  at = header.size + word_size * block.start
  bytes = file.read_exact(at, word_size * block.size) else fail Malformed.cut_short
  words = bytes.load_le64s(word => word)
  if words.find_where(word => not header.event.allows(word)) is some(i) {
    fail Malformed.outside_event(block.start + i + 1)
  }

  words
}
