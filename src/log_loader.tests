import system { FakeDisk }
import ./event { RegionName, Regions }
import ./heartbeat { Heartbeat }
import ./log_format { Malformed, encode_words }
import ./log_writer { match_day, save_encoded, saved, with_checksum, word_at }

with Fs, Disk, FileInfo, FileControl = FakeDisk.new()

fn loaded(bytes: [u8], block_size: Size = 2) -> (Event, List<Word>) {
  io.save("log", bytes)
  log = load(
    ["log"],
    1,
    (_, _) => List<Word>(),
    (edit all, piece) => all.extend(piece.words),
    block_size,
  ) catch BadLog(bad) {
    fail bad.reason
  }

  (log.joint.event, log.parts.flatten())
}

// Returns a log as it was saved before there were checksums.
fn as_old(log: [u8]) -> List<u8> { concat(["AUDLOG1\n", log[8..log.size - 8]]) }

fn with_header(seconds: u32, names: [u8]) -> List<u8> {
  log = with_checksum(concat([
    "audsum2\n",
    u64(0).le_bytes(),
    seconds.le_bytes(),
    u32(names.size).le_bytes(),
    names,
  ]))
  if each(false, true) { as_old(log) } else { log }
}

const late_day = Event { seconds: 200, regions: ["Süd", "East", "West"] }

fn save_words(path: Path, event: Event, words: [Word]) {
  save_encoded(path, event, encode_words(words))
}

fn load_words(paths: [Path], threads: Threads = 1) -> Loaded<List<Word>> {
  load(paths, threads, (_, _) => List<Word>(), (edit all, piece) => all.extend(piece.words), 2)
}

test "what's saved is loaded, in blocks of any size" {
  words = List.filled_by(each(0, 1, 6, 7), i => word_at(99 - i, i % 2))
  log = saved(words)
  expect loaded(each(copy log, as_old(log)), each(1, 3, 100)) == (match_day, words)
}

test "a log that's cut anywhere is refused" {
  log = saved([word_at(1), word_at(2)])
  bytes = each(copy log, as_old(log))
  for size in 0..8 { expect loaded(bytes[..size]) fails Malformed.not_a_log }
  for size in 8..bytes.size { expect loaded(bytes[..size]) fails Malformed.cut_short }
}

test "extra bytes are refused" {
  expect loaded(
    each(saved([]), as_old(saved([]))) + List.filled(each(1, 8), u8(0))
  ) fails Malformed.extra_bytes
}

test "a count that would overflow is refused" {
  var bytes = saved([word_at(1)])
  bytes.store_le64(8, each(u64.max_value(), (1 << 61) + 1))
  expect loaded(bytes) fails Malformed.cut_short
}

test "a heartbeat outside the event is refused, by its position" {
  outside = each(word_at(100), word_at(0, 2))
  expect loaded(saved([word_at(0), word_at(1), word_at(2), outside])) fails Malformed.outside_event(
    4
  )
}

test "a heartbeat outside the event is refused, wherever it is in a long block" {
  var words = List.filled(600, word_at(99, 1))
  expect loaded(saved(words), 1000).1 == words

  position = each(0, 15, 16, 255, 256, 591, 592, 599)
  words[position] = each(word_at(100), word_at(262_143), word_at(0, 2), word_at(0, 255))
  expect loaded(saved(words), 1000) fails Malformed.outside_event(position + 1)
}

test "threads that read together get each heartbeat once, or agree on the first bad one" {
  words = List.filled_by(9, i => word_at(i))
  io.save("good", saved(words))
  io.save("bad", saved(words[..2] + [word_at(100)] + words + [word_at(101)]))
  simulate(() => {
    // A read may fail, but it never changes an answer.
    log = load(
      ["good"],
      3,
      (_, _) => List<Word>(),
      (edit all, more) => all.extend(more.words),
      2,
    ) catch io.Error(_) {
      return
    }

    expect log.parts.flatten().sorted() == words

    _ = load(["bad"], 3, (_, _) => 0, (edit _, _) => {}, 2) catch e {
      expect e is io.Error(_) | BadLog { path: "bad", reason: :outside_event(3) }
      return
    }

    panic("the bad log was accepted")
  })
}

test "an invalid event is refused" {
  expect loaded(with_header(each(0, 262_145), "North")) fails Malformed.bad_header
  too_many = List.filled_by(257, i => "r{i}").join("\n")
  expect loaded(
    with_header(9, each("", "a\n", "a\na", "a\u{1b}[0m", too_many[..]))
  ) fails Malformed.bad_header
  expect loaded(with_header(9, [0xff])) fails Malformed.bad_header
}

test "a damaged old log is refused, or holds only what its event allows" (position: u8, byte: u8) {
  var bytes = as_old(saved([word_at(1), word_at(99, 1)]))
  bytes[Int(position) % bytes.size] = byte
  (event, words) = loaded(bytes) catch Malformed(_) { return }
  expect words.size == 2 and words.all(word => heartbeat.second_of(word) < event.seconds)
  expect words.all(word => heartbeat.region_of(word) < event.regions.size)
}

test "one flipped bit is refused, wherever it is" {
  whole = saved(List.filled_by(each(0, 5), i => word_at(i, i % 2)))
  for bit in 0..8 * whole.size {
    var bytes = copy whole
    bytes[bit / 8] ^= u8(1) << (bit % 8)
    expect loaded(bytes) fails Malformed
  }
}

test "a log can have the names that convert now refuses" {
  expect loaded(with_header(9, "North\nNorth \neverywhere\nSecond")).0.regions
    == ["North", "North ", "everywhere", "Second"]
}

test "threads that read several logs get each heartbeat once, in the region of the same name" {
  save_words("a", match_day, [word_at(0, 0), word_at(1, 1), word_at(2, 0)])
  save_words("empty", match_day, [])
  save_words("b", late_day, [word_at(1, 0), word_at(150, 1), word_at(199, 2)])
  simulate(() => {
    log = load_words(["a", "empty", "b", "a"], 3) catch io.Error(_) { return }
    beats = log.parts.flatten().sorted().map(word => Heartbeat.of(word))
    expect beats.map(beat => "{beat.second} {log.joint.event.regions[beat.region]}").join(", ")
      == "0 North, 0 North, 1 Süd, 1 Süd, 1 Süd, 2 North, 2 North, 150 East, 199 West"
  })
}

test "a heartbeat has to be within its own log's event" {
  save_words("a", match_day, [word_at(0), word_at(1), each(word_at(100), word_at(0, 2))])
  save_words("b", late_day, [word_at(199, 2)])
  expect load_words(["b", "a", "b"]) fails BadLog { path: "a", reason: :outside_event(3) }
}

test "each log has to match its own checksum, even if two have the same damage" {
  var bytes = saved([word_at(1)])
  bytes[bytes.size - 9] ^= 1
  io.save("a", bytes)
  io.save("b", bytes)
  expect load_words(["log", "a", "b"]) fails BadLog { path: "a", reason: :damaged }
  expect load_words(["b", "b"]) fails BadLog { path: "b", reason: :damaged }
}

test "only sound logs are said to have too many regions" {
  full = Event { seconds: 1, regions: Regions(List.filled_by(256, i => RegionName("r{i}"))) }
  save_words("full", full, [])
  save_words("more", match_day, [])
  expect load_words(["full", "more"]) fails TooManyRegions

  var bytes = io.read("full")
  bytes[24] = 's'  // The regions' names begin here.
  io.save("renamed", bytes)
  expect load_words(["full", "renamed"]) fails BadLog { path: "renamed", reason: :damaged }
}

test "each log has its share of the sample" {
  save_words("small", match_day, List.filled(200, word_at(1)))
  save_words("large", match_day, List.filled(19_800, word_at(2)))
  sample = load(["small", "large"], 1, (_, words) => copy words, (edit _, _) => {}).parts[0]
  expect sample.count(word => word == word_at(1)) == 3
  expect sample.count(word => word == word_at(2)) == 8111
}
