// Reads a log of heartbeats, a block at a time, on all cores. Numbers are little-endian.
//
//     8 bytes  "audsum2\n"
//     8 bytes  how many heartbeats there are
//     4 bytes  how many seconds the event lasts
//     4 bytes  the size of the next field
//              the regions' names in UTF-8, with a newline between each two
//     8 bytes  for each heartbeat, as src/heartbeat.stet lays it out
//     8 bytes  the CRC-64 of everything before it
//
// An old log begins with "AUDLOG1\n", and has no checksum. A new one can't pass for that by
// accident, since seven of those bytes would have to change, and its size would still be wrong.
import io
import masks
import ./checksum
import ./event { Allowed, Event, Length, RegionName, Regions }
import ./heartbeat { Region, Word, region_of, second_of }
import ./joint { Joint, Renumbering }
import ./turns { Threads }

const first_line_size = 8
const fixed_header_size = 24
pub const word_size = 8
const checksum_size = 8

// A block leaves room for other things in a core's own cache.
pub const default_block_size = 1 << 14
const piece_size = 256  // A piece of a block stays in the nearest cache.
const sample_runs = 64
const sample_run_size = 128
const lanes = 16

table Version | first_line: Str | has_checksum: Bool {
  current     | "audsum2\n"     | true
  original    | "AUDLOG1\n"     | false
}

pub type Malformed =
  | not_a_log
  | bad_header
  | cut_short
  | extra_bytes
  | outside_event(position: Int)  // The first heartbeat is at position 1.
  | damaged

pub Malformed is Shown {
  fn text(self) -> Text {
    match self {
      :not_a_log => "it isn't a heartbeat log"
      :bad_header => "its header has an invalid length or list of regions"
      :cut_short => "it's cut short"
      :extra_bytes => "it has extra bytes after its last heartbeat"
      :outside_event(position) => "heartbeat {position} is outside the event's seconds or regions"
      :damaged => "it's damaged, since it doesn't match its checksum"
    }
  }
}

// A range of positions in a log.
pub data Block { start: Size, size: Size }

pub fn blocks(heartbeats: Size, block_size: Size = default_block_size) -> List<Block> {
  require block_size > 0

  List.filled_by(heartbeats.ceil_div(block_size), i => {
    start = i * block_size
    Block { start, size: min(block_size, heartbeats - start) }
  })
}

// Returns the block's share of its log's checksum.
pub fn Block.share(self, encoded: [u8], heartbeats: Size) -> u64 {
  checksum.share(encoded, word_size * (heartbeats - @start - @size))
}

// Gives each heartbeat the region `numbers[region]`.
pub fn renumber(edit encoded: [u8], numbers: [Region]) {
  if numbers == List.filled_by(numbers.size, number => Region(number)) { return }
  for at in 0..encoded.size by word_size { encoded[at] = u8(numbers[encoded[at]]) }
}

pub fn encode_header(event: Event, heartbeats: Size) -> List<u8> {
  names = event.regions.join("\n")
  var header = copy Version.current.first_line.bytes
  header.put_le64(u64(heartbeats))
  header.put_le32(u32(event.seconds))
  header.put_le32(u32(names.size))
  header.extend(names)
  header
}

pub fn encode_words(words: [Word]) -> List<u8> {
  var bytes = List.filled(word_size * words.size, u8(0))
  for i, word in words { bytes.store_le64(word_size * i, word) }
  bytes
}

// `parts` has each thread's state, and `unchecked` has the paths of the logs with no checksum.
pub data Loaded<S> { joint: Joint, parts: List<S>, unchecked: List<Text> }

pub data BadLog { path: Text, reason: Malformed }

pub type TooManyRegions {}

// Reads logs on several threads, as if they were one. Every heartbeat is passed to `add` on one of
// them, with the joint event's number for its region, and only if its own log's event allows it.
// `start` gets a sample of them, from all through the logs, which hasn't been checked or
// renumbered. Each checksum is worked out from the very bytes that those heartbeats came from.
pub fn load<S: Copy + Owned>(
  paths: [Path],
  threads: Threads,
  start: pure fn(Event, [Word]) -> S,
  add: pure fn(edit S, Allowed),
  block_size: Size = default_block_size,
) -> Loaded<S> {
  require not paths.is_empty(), block_size > 0

  files = paths.map(path => io.open(path))
  read_logs(files, threads, start, add, block_size) catch TooManyRegions(failure) {
    // Damage can change a region's name, so only sound logs are said to have too many.
    for log in 0..files.size {
      _ = read_logs(files[log..log + 1], threads, (_, _) => 0, (edit _, _) => {}, block_size)
    }

    fail failure
  }
}

fn read_logs<S: Copy + Owned>(
  files: [io.File],
  threads: Threads,
  start: pure fn(Event, [Word]) -> S,
  add: pure fn(edit S, Allowed),
  block_size: Size,
) -> Loaded<S> {
  (loaded, damaged) = fail_if_any_changed(files, () => {
    headers = files.map(file => blaming(file, () => read_header(file)))
    joint = Joint.of(headers.map(header => header.event)) else fail TooManyRegions {}
    renumberings = headers.map(header => Renumbering.new(header.event, joint.event))
    sample = read_samples(files, headers)
    jobs = blocks_of_all(headers, block_size)
    buffer_size = word_size * min(block_size, headers.sum(header => header.heartbeats))
    readers = turns.share(
      jobs.size,
      threads,
      () => (
        start(joint.event, sample),
        List.filled(buffer_size, u8(0)),
        List.filled(files.size, u64(0)),
      ),
      (edit reader, number) => {
        (log, block) = jobs[number]
        share = blaming(files[log], () => {
          read_block(
            files[log],
            headers[log],
            renumberings[log],
            block,
            edit reader.1,
            piece => add(edit reader.0, piece),
          )
        })

        reader.2[log] ^= share
      },
    )

    var parts = List<S>(), sums = headers.map(header => header.share)
    for (state, _, shares) in take readers {
      parts.push(state)
      for log, share in shares { sums[log] ^= share }
    }

    var unchecked = List<Text>(), mismatched = List<Text>()
    for log, file in files {
      if not headers[log].has_checksum {
        unchecked.push(file.name)
      } else if blaming(file, () => read_checksum(file, headers[log])) != sums[log] {
        mismatched.push(file.name)
      }
    }

    (Loaded { joint, parts, unchecked }, mismatched)
  })

  // This comes last, so that a log that was only being replaced isn't called damaged.
  if damaged.first() is some(path) { fail BadLog { path, reason: :damaged } }
  loaded
}

fn fail_if_any_changed<T: Owned, E>(files: [io.File], read: fn() -> T fails E | io.Error) -> T
    fails E | io.Error {
  first = files.first() else return read()
  first.fail_if_changed(() => fail_if_any_changed(files[1..], read))
}

// Says which log it was, if `read` finds that it's malformed.
fn blaming<T: Owned>(file: io.File, read: fn() -> T fails Malformed | io.Error) -> T {
  read() catch Malformed(reason) { fail BadLog { path: file.name, reason } }
}

// Returns every block of every log, with that log's position.
fn blocks_of_all(headers: [Header], block_size: Size) -> List<(Size, Block)> {
  var all = List<(Size, Block)>()
  for log, header in headers {
    for block in blocks(header.heartbeats, block_size) { all.push((log, block)) }
  }

  all
}

// Returns whether there's a file here that begins as a log does, whatever follows. A pipe or a
// device is never a log, and isn't opened.
pub fn is_at(path: Path) -> Bool {
  stat = io.stat(path) else return false
  stat.kind is :file and stat.size >= first_line_size and read_version(io.open(path)) is not none
}

// Returns none if the file doesn't begin as a log does.
fn read_version(file: io.File) -> Version? {
  first_line = try file.read_exact(0, first_line_size)
  Version.all.first_where(version => version.first_line.bytes == first_line)
}

// `share` is the header's share of the checksum.
type Header { event: Event, heartbeats: Size, size: Size, has_checksum: Bool, share: u64 }

// Each size is compared with the file's before anything is allocated for it.
fn read_header(file: io.File) -> Header {
  // A log that's cut short, or has extra bytes, is refused.
  claim if succeeds {
    any io.File.size(_) returned size {
      size == result.size + word_size * result.heartbeats + checksum_size * Int(result.has_checksum)
    }
  }

  version = read_version(file) else fail Malformed.not_a_log
  has_checksum = version.has_checksum
  fixed = file.read_exact(0, fixed_header_size) else fail Malformed.cut_short
  (heartbeats, seconds, names_size) = (fixed.load_le64(8), fixed.load_le32(16), fixed.load_le32(20))

  size = fixed_header_size + Int(names_size)
  surplus =
    i128(file.size()) - size - word_size * i128(heartbeats) - checksum_size * Int(has_checksum)
  if surplus < 0 { fail Malformed.cut_short }
  if surplus > 0 { fail Malformed.extra_bytes }

  names = file.read_exact(fixed_header_size, names_size) else fail Malformed.cut_short
  event = decode_event(seconds, names) else fail Malformed.bad_header
  share = checksum.share(fixed + names, word_size * Int(heartbeats))
  Header { event, heartbeats: Int(heartbeats), size, has_checksum, share }
}

fn read_checksum(file: io.File, header: Header) -> u64 {
  at = header.size + word_size * header.heartbeats
  bytes = file.read_exact(at, checksum_size) else fail Malformed.cut_short
  bytes.load_le64(0)
}

fn decode_event(seconds: Int, names: [u8]) -> Event? {
  var regions = List<RegionName>()
  for name in names.split('\n') { regions.push(try RegionName.of(try name.utf8())) }
  Event { seconds: try Length.of(seconds), regions: try Regions.of(regions) }
}

// Each log has as much of the sample as it has of the heartbeats, so that a small and unusual one
// doesn't decide how all the rest are kept.
fn read_samples(files: [io.File], headers: [Header]) -> List<Word> {
  total = headers.sum(header => header.heartbeats)
  var sample = List<Word>()
  for log, header in headers {
    if header.heartbeats == 0 { continue }
    own = blaming(files[log], () => read_sample(files[log], header))
    size = (own.size * header.heartbeats).ceil_div(total)
    for i in 0..size { sample.push(own[i * own.size / size]) }
  }

  sample
}

fn read_sample(file: io.File, header: Header) -> List<Word> {
  size = min(sample_run_size, header.heartbeats)
  runs = min(sample_runs, header.heartbeats.ceil_div(sample_run_size))
  var sample = List<Word>()
  for run in 0..runs {
    at = header.size + word_size * ((header.heartbeats - size) * run / max(runs - 1, 1))
    bytes = file.read_exact(at, word_size * size) else fail Malformed.cut_short
    sample.append(bytes.load_le64s(word => word))
  }

  sample
}

// Returns the block's share of the checksum.
fn read_block(
  file: io.File,
  header: Header,
  renumbering: Renumbering,
  block: Block,
  edit buffer: [u8],
  add: fn(Allowed),
) -> u64 {
  edit bytes = buffer[..word_size * block.size]
  at = header.size + word_size * block.start
  if file.read_at(at, edit bytes) < bytes.size { fail Malformed.cut_short }

  var piece = [Word(0); piece_size]
  for done in 0..block.size by piece_size {
    edit words = piece[..min(piece_size, block.size - done)]
    if not decode_words(bytes[word_size * done..], renumbering.own, edit words) {
      i = words.find_where(word => not renumbering.own.allows(word)) else panic("one isn't allowed")
      fail Malformed.outside_event(block.start + done + i + 1)
    }

    renumbering.apply(edit words)
    add(Allowed.of(renumbering.joint, words))
  }

  block.share(bytes, header.heartbeats)
}

// Fills `words`, and returns whether the event allows them all.
simd fn decode_words(bytes: [u8], event: Event, edit words: [Word]) -> Bool {
  require bytes.size >= word_size * words.size
  claim result == every word in words { event.allows(word) }
  claim every i, word in words { word == bytes.load_le64(word_size * i) }

  // The top bit of `room` is set by any second or region that's past the last.
  (last_second, last_region) = (u64(event.seconds - 1), u64(event.regions.size - 1))
  var room = [u64(0); lanes], at = 0
  while at + lanes <= words.size {
    invariant every i in 0..at { words[i] == bytes.load_le64(word_size * i) }
    invariant (every k in 0..lanes { room[k] >> 63 == 0 })
      == every i in 0..at { event.allows(words[i]) }

    var row = [Word(0); lanes]
    for k in 0..lanes { row[k] = bytes.load_le64(word_size * (at + k)) }
    for k in 0..lanes {
      room[k] |= (last_second -% u64(second_of(row[k]))) | (last_region -% u64(region_of(row[k])))
    }

    for k in 0..lanes { words[at + k] = row[k] }
    at += lanes
  }

  for i in at..words.size { words[i] = bytes.load_le64(word_size * i) }
  masks.bitmask_x16(k => room[k] >> 63 != 0) == 0 and words[at..].all(word => event.allows(word))
}
