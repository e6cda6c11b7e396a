// Reads a log of heartbeats, a block at a time, on all cores. Numbers are little-endian.
//
//     8 bytes  "audsum2\n"
//     8 bytes  how many heartbeats there are
//     4 bytes  how many seconds the event lasts
//     4 bytes  the size of the next field
//              the regions' names in UTF-8, with a newline between each two
//     8 bytes  for each heartbeat, as src/heartbeat.stet lays it out
//     8 bytes  the CRC-64 of everything before it
//
// An old log begins with "AUDLOG1\n", and has no checksum. A new one can't pass for that by
// accident, since seven of those bytes would have to change, and its size would still be wrong.
import io
import masks
import ./checksum
import ./event { Allowed, Event, Length, RegionName, Regions }
import ./heartbeat { Region, Word, region_of, second_of }
import ./joint { Joint, Renumbering }
import ./turns { Threads }

const first_line_size = 8
const fixed_header_size = 24
pub const word_size = 8
const checksum_size = 8

// A block leaves room for other things in a core's own cache.
pub const default_block_size = 1 << 14
const piece_size = 256  // A piece of a block stays in the nearest cache.
const sample_runs = 64
const sample_run_size = 128
const lanes = 16

table Version | first_line: Str | has_checksum: Bool {
  current     | "audsum2\n"     | true
  original    | "AUDLOG1\n"     | false
}

pub type Malformed =
  | not_a_log
  | bad_header
  | cut_short
  | extra_bytes
  | outside_event(position: Int)  // The first heartbeat is at position 1.
  | damaged

pub Malformed is Shown {
  fn text(self) -> Text {
    match self {
      :not_a_log => "it isn't a heartbeat log"
      :bad_header => "its header has an invalid length or list of regions"
      :cut_short => "it's cut short"
      :extra_bytes => "it has extra bytes after its last heartbeat"
      :outside_event(position) => "heartbeat {position} is outside the event's seconds or regions"
      :damaged => "it's damaged, since it doesn't match its checksum"
    }
  }
}

// A range of positions in a log.
pub data Block { start: Size, size: Size }

pub fn blocks(heartbeats: Size, block_size: Size = default_block_size) -> List<Block> {
  require block_size > 0

  List.filled_by(heartbeats.ceil_div(block_size), i => {
    start = i * block_size
    Block { start, size: min(block_size, heartbeats - start) }
  })
}

// Returns the block's share of its log's checksum.
pub fn Block.share(self, encoded: [u8], heartbeats: Size) -> u64 {
  checksum.share(encoded, word_size * (heartbeats - @start - @size))
}

// Gives each heartbeat the region `numbers[region]`.
pub fn renumber(edit encoded: [u8], numbers: [Region]) {
  if numbers == List.filled_by(numbers.size, number => Region(number)) { return }
  for at in 0..encoded.size by word_size { encoded[at] = u8(numbers[encoded[at]]) }
}

pub fn encode_header(event: Event, heartbeats: Size) -> List<u8> {
  names = event.regions.join("\n")
  var header = copy Version.current.first_line.bytes
  header.put_le64(u64(heartbeats))
  header.put_le32(u32(event.seconds))
  header.put_le32(u32(names.size))
  header.extend(names)
  header
}

pub fn encode_words(words: [Word]) -> List<u8> {
  var bytes = List.filled(word_size * words.size, u8(0))
  for i, word in words { bytes.store_le64(word_size * i, word) }
  bytes
}

// `parts` has each thread's state, and `unchecked` has the paths of the logs with no checksum.
pub data Loaded<S> { joint: Joint, parts: List<S>, unchecked: List<Text> }

pub data BadLog { path: Text, reason: Malformed }

pub type TooManyRegions {}

// Reads logs on several threads, as if they were one. Every heartbeat is passed to `add` on one of
// them, with the joint event's number for its region, and only if its own log's event allows it.
// `start` gets a sample of them, from all through the logs, which hasn't been checked or
// renumbered. Each checksum is worked out from the very bytes that those heartbeats came from.
pub fn load<S: Copy + Owned>(
  paths: [Path],
  threads: Threads,
  start: pure fn(Event, [Word]) -> S,
  add: pure fn(edit S, Allowed),
  block_size: Size = default_block_size,
) -> Loaded<S> {
  require not paths.is_empty(), block_size > 0

  files = paths.map(path => io.open(path))
  read_logs(files, threads, start, add, block_size) catch TooManyRegions(failure) {
    // Damage can change a region's name, so only sound logs are said to have too many.
    for log in 0..files.size {
      _ = read_logs(files[log..log + 1], threads, (_, _) => 0, (edit _, _) => {}, block_size)
    }

    fail failure
  }
}

fn read_logs<S: Copy + Owned>(
  files: [io.File],
  threads: Threads,
  start: pure fn(Event, [Word]) -> S,
  add: pure fn(edit S, Allowed),
  block_size: Size,
) -> Loaded<S> {
  (loaded, damaged) = fail_if_any_changed(files, () => {
    logs = files.map(file => OpenLog.of(file))
    joint = Joint.of(logs.map(log => log.header.event)) else fail TooManyRegions {}
    sample = read_samples(logs)
    members = logs.map(log => Member.of(log, joint.event))
    workers = read_blocks(members, threads, block_size, () => start(joint.event, sample), add)

    mismatched = damaged_paths(logs, workers)
    unchecked = logs.filter(log => not log.header.has_checksum).map(log => log.file.name)
    var parts = List<S>()
    for worker in take workers { parts.push(take worker.state) }
    (Loaded { joint, parts, unchecked }, mismatched)
  })

  // This comes last, so that a log that was only being replaced isn't called damaged.
  if damaged.first() is some(path) { fail BadLog { path, reason: :damaged } }
  loaded
}

fn fail_if_any_changed<T: Owned, E>(files: [io.File], read: fn() -> T fails E | io.Error) -> T
    fails E | io.Error {
  first = files.first() else return read()
  first.fail_if_changed(() => fail_if_any_changed(files[1..], read))
}

// One of the logs that are read together.
type Member { log: OpenLog, renumbering: Renumbering }

fn Member.of(log: OpenLog, joint: Event) -> Member {
  Member { log, renumbering: Renumbering.new(log.header.event, joint) }
}

// What one thread keeps. `shares` has its blocks' share of each log's checksum.
type Worker<S> { state: S, buffer: List<u8>, shares: List<u64> }

// Shares out the blocks of all the logs from one queue, so that no thread waits for a log to end.
fn read_blocks<S: Copy + Owned>(
  members: [Member],
  threads: Threads,
  block_size: Size,
  start: pure fn() -> S,
  add: pure fn(edit S, Allowed),
) -> List<Worker<S>> {
  jobs = jobs_for(members, block_size)
  buffer_size = word_size * min(block_size, jobs.sum(job => job.block.size))
  turns.share(
    jobs.size,
    threads,
    () => Worker<S> {
      state: start(),
      buffer: List.filled(buffer_size, u8(0)),
      shares: List.filled(members.size, u64(0)),
    },
    (edit worker, number) => worker.run(jobs[number], members, add),
  )
}

// A block to read, and the position of the member that has it.
data Job { member: Size, block: Block }

fn jobs_for(members: [Member], block_size: Size) -> List<Job> {
  var jobs = List<Job>()
  for position, member in members {
    for block in blocks(member.log.header.heartbeats, block_size) {
      jobs.push(Job { member: position, block })
    }
  }

  jobs
}

fn Worker.run(edit self, job: Job, members: [Member], add: pure fn(edit S, Allowed)) {
  Member { log, renumbering } = members[job.member]
  share = log.read_block(job.block, renumbering, edit @buffer, piece => add(edit @state, piece))
  @shares[job.member] ^= share
}

// Returns the paths of the logs whose checksums don't match what the workers read.
fn damaged_paths<S>(logs: [OpenLog], workers: [Worker<S>]) -> List<Text> {
  var paths = List<Text>()
  for position, log in logs {
    var sum = log.header.share
    for worker in workers { sum ^= worker.shares[position] }
    if log.header.has_checksum and log.read_checksum() != sum { paths.push(log.file.name) }
  }

  paths
}

// A log whose header has been read and checked.
type OpenLog { file: read io.File, header: Header }

fn OpenLog.of(file: io.File) -> OpenLog {
  header = read_header(file) catch Malformed(reason) { fail BadLog { path: file.name, reason } }
  OpenLog { file, header }
}

fn OpenLog.refusal(self, reason: Malformed) -> BadLog { BadLog { path: @file.name, reason } }

// Returns where in the file the heartbeat at this position begins.
fn OpenLog.offset_of(self, position: Size) -> Size { @header.size + word_size * position }

// Returns a block's heartbeats as they are in the file, with nothing checked.
fn OpenLog.read_unchecked(self, block: Block) -> List<Word> {
  bytes =
    @file.read_exact(@offset_of(block.start), word_size * block.size) else fail @refusal(:cut_short)
  bytes.load_le64s(word => word)
}

fn OpenLog.read_checksum(self) -> u64 {
  bytes =
    @file.read_exact(@offset_of(@header.heartbeats), checksum_size) else fail @refusal(:cut_short)
  bytes.load_le64(0)
}

// Returns whether there's a file here that begins as a log does, whatever follows. A pipe or a
// device is never a log, and isn't opened.
pub fn is_at(path: Path) -> Bool {
  stat = io.stat(path) else return false
  stat.kind is :file and stat.size >= first_line_size and read_version(io.open(path)) is not none
}

// Returns none if the file doesn't begin as a log does.
fn read_version(file: io.File) -> Version? {
  first_line = try file.read_exact(0, first_line_size)
  Version.all.first_where(version => version.first_line.bytes == first_line)
}

// `share` is the header's share of the checksum.
type Header { event: Event, heartbeats: Size, size: Size, has_checksum: Bool, share: u64 }

// Each size is compared with the file's before anything is allocated for it.
fn read_header(file: io.File) -> Header {
  // A log that's cut short, or has extra bytes, is refused.
  claim if succeeds {
    any io.File.size(_) returned size {
      size == result.size + word_size * result.heartbeats + checksum_size * Int(result.has_checksum)
    }
  }

  version = read_version(file) else fail Malformed.not_a_log
  has_checksum = version.has_checksum
  fixed = file.read_exact(0, fixed_header_size) else fail Malformed.cut_short
  (heartbeats, seconds, names_size) = (fixed.load_le64(8), fixed.load_le32(16), fixed.load_le32(20))

  size = fixed_header_size + Int(names_size)
  surplus =
    i128(file.size()) - size - word_size * i128(heartbeats) - checksum_size * Int(has_checksum)
  if surplus < 0 { fail Malformed.cut_short }
  if surplus > 0 { fail Malformed.extra_bytes }

  names = file.read_exact(fixed_header_size, names_size) else fail Malformed.cut_short
  event = decode_event(seconds, names) else fail Malformed.bad_header
  share = checksum.share(fixed + names, word_size * Int(heartbeats))
  Header { event, heartbeats: Int(heartbeats), size, has_checksum, share }
}

fn decode_event(seconds: Int, names: [u8]) -> Event? {
  var regions = List<RegionName>()
  for name in names.split('\n') { regions.push(try RegionName.of(try name.utf8())) }
  Event { seconds: try Length.of(seconds), regions: try Regions.of(regions) }
}

// Each log has as much of the sample as it has of the heartbeats, so that a small and unusual one
// doesn't decide how all the rest are kept.
fn read_samples(logs: [OpenLog]) -> List<Word> {
  total = logs.sum(log => log.header.heartbeats)
  var sample = List<Word>()
  for log in logs {
    if log.header.heartbeats == 0 { continue }
    own = read_runs(log)
    size = (own.size * log.header.heartbeats).ceil_div(total)
    for i in 0..size { sample.push(own[i * own.size / size]) }
  }

  sample
}

// Returns short runs of heartbeats, evenly spaced from the log's start to its end.
fn read_runs(log: OpenLog) -> List<Word> {
  heartbeats = log.header.heartbeats
  size = min(sample_run_size, heartbeats)
  runs = min(sample_runs, heartbeats.ceil_div(sample_run_size))
  var words = List<Word>()
  for run in 0..runs {
    start = (heartbeats - size) * run / max(runs - 1, 1)
    words.append(log.read_unchecked(Block { start, size }))
  }

  words
}

// Checks and renumbers a block's heartbeats, and passes them to `add` a piece at a time. Returns
// the block's share of the checksum.
fn OpenLog.read_block(
  self,
  block: Block,
  renumbering: Renumbering,
  edit buffer: [u8],
  add: fn(Allowed),
) -> u64 {
  edit bytes = buffer[..word_size * block.size]
  if @file.read_at(@offset_of(block.start), edit bytes) < bytes.size { fail @refusal(:cut_short) }

  var piece = [Word(0); piece_size]
  for done in 0..block.size by piece_size {
    edit words = piece[..min(piece_size, block.size - done)]
    if not decode_words(bytes[word_size * done..], renumbering.own, edit words) {
      i = words.find_where(word => not renumbering.own.allows(word)) else panic("one isn't allowed")
      fail @refusal(:outside_event(block.start + done + i + 1))
    }

    renumbering.apply(edit words)
    add(Allowed.of(renumbering.joint, words))
  }

  block.share(bytes, @header.heartbeats)
}

// Fills `words`, and returns whether the event allows them all.
simd fn decode_words(bytes: [u8], event: Event, edit words: [Word]) -> Bool {
  require bytes.size >= word_size * words.size
  claim result == every word in words { event.allows(word) }
  claim every i, word in words { word == bytes.load_le64(word_size * i) }

  // The top bit of `room` is set by any second or region that's past the last.
  (last_second, last_region) = (u64(event.seconds - 1), u64(event.regions.size - 1))
  var room = [u64(0); lanes], at = 0
  while at + lanes <= words.size {
    invariant every i in 0..at { words[i] == bytes.load_le64(word_size * i) }
    invariant (every k in 0..lanes { room[k] >> 63 == 0 })
      == every i in 0..at { event.allows(words[i]) }

    var row = [Word(0); lanes]
    for k in 0..lanes { row[k] = bytes.load_le64(word_size * (at + k)) }
    for k in 0..lanes {
      room[k] |= (last_second -% u64(second_of(row[k]))) | (last_region -% u64(region_of(row[k])))
    }

    for k in 0..lanes { words[at + k] = row[k] }
    at += lanes
  }

  for i in at..words.size { words[i] = bytes.load_le64(word_size * i) }
  masks.bitmask_x16(k => room[k] >> 63 != 0) == 0 and words[at..].all(word => event.allows(word))
}
