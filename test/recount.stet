// Counts millions of heartbeats in a plain way, and compares the built program's figures with that.
// It shares no code with src/, and has no shards, bitmaps, spans or difference arrays.
// slow/billion.sh runs it at full size.
import crc
import exec
import io
import random

const heartbeats_per_pass = 100_000_000  // This keeps a billion within the memory.
const least = 45

data Beat { viewer: Int, device: Int, second: Int, region: Int }

fn Beat.of(word: u64) -> Beat {
  Beat {
    viewer: Int(word >> 32),
    device: Int((word >> 26) % 64),
    second: Int((word >> 8) % 262_144),
    region: Int(word % 256),
  }
}

// One period of the schedule. `reach` and `throughout` have a number for each region.
data Period {
  name: Text,
  rows: List<(Int, Int)>,
  seconds: List<Int>,
  reach: List<Int>,
  throughout: List<Int>,
}

// Returns two halves, every minute, 100 spots, and a campaign of them all.
fn schedule(length: Int, regions: Size) -> List<Period> {
  var by_name = Map<Text, List<(Int, Int)>>()
  by_name["Match"] = [(length / 2, length * 4 / 5), (length / 6, length * 2 / 5)]
  for minute in 0..length / 60 {
    by_name["Minute {minute}"] = [(60 * minute, 60 * minute + 60)]
  }

  for spot in 0..100 {
    from = spot * (length - 30) / 99
    by_name["Spot {spot}"] = [(from, from + 30)]
    by_name.get_or_insert("Campaign", []).push((from, from + 30))
  }

  all = List.filled_by(length, second => second)
  by_name.map((name, rows) => {
    seconds = all.filter(second => rows.any(((from, to)) => from <= second < to))
    Period {
      name,
      rows,
      seconds,
      reach: List.filled(regions, 0),
      throughout: List.filled(regions, 0),
    }
  })
}

// `counted_in` has the viewer's region in each second that they're watching.
fn Period.add_viewer(edit self, counted_in: [Int?]) {
  var times = List.filled(@reach.size, 0)
  for second in @seconds {
    if counted_in[second] is some(region) { times[region] += 1 }
  }

  most = times.max() else panic("there are regions")
  home = times.find(most) else panic("one has the most")
  if times.sum() >= min(least, @seconds.size) { @reach[home] += 1 }
  if times.sum() == @seconds.size { @throughout[home] += 1 }
}

fn Period.csv_row(self, region: Str, reach: Int, throughout: Int, viewers: [Int]) -> Text {
  peak = viewers.max() else panic("a period has seconds")
  at = @seconds[viewers.find(peak) else panic("the peak happened")]
  hundredths = (1000 * viewers.sum() / viewers.size + 5) / 10
  average = "{hundredths / 100}.{(hundredths % 100).zero_pad(2)}"
  "{@name},{region},{viewers.size},{reach},{throughout},{average},{peak},{at},{viewers.sum()}\n"
}

// `audience[second][region]` is a number of viewers.
data Figures {
  regions: List<Text>,
  audience: List<List<Int>>,
  periods: List<Period>,
  heartbeats: Int = 0,
  duplicates: Int = 0,
  viewers: Int = 0,
  sessions: Int = 0,
}

fn recount(log: Path, gap: Int) -> Figures {
  file = io.open(log)
  header = file.read_exact(0, 24) else panic("it has a header")
  (heartbeats, seconds) = (Int(header.load_le64(8)), Int(header.load_le32(16)))
  names = file.read_exact(24, header.load_le32(20)) else panic("it has regions")
  regions = names.utf8_lossy().split('\n').map(name => copy name)
  var figures = Figures {
    regions,
    audience: List.filled(seconds, List.filled(regions.size, 0)),
    periods: schedule(seconds, regions.size),
  }

  passes = heartbeats.ceil_div(heartbeats_per_pass)
  for pass in 0..passes {
    var by_viewer = Map<Int, List<u64>>()
    for done in 0..heartbeats by 100_000 {
      size = min(100_000, heartbeats - done)
      bytes = file.read_exact(24 + names.size + 8 * done, 8 * size) else panic("it's whole")
      for word in bytes.load_le64s(word => word) {
        viewer = Beat.of(word).viewer
        if viewer % passes == pass { by_viewer.get_or_insert(viewer, []).push(word) }
      }
    }

    for _, words in by_viewer { figures.add_viewer(words.map(word => Beat.of(word)), gap) }
  }

  figures
}

fn Figures.add_viewer(edit self, take beats: List<Beat>, gap: Int) {
  beats.sort_by(beat => (beat.second, beat.region, beat.device))
  @viewers += 1
  @heartbeats += beats.size

  // These two lists start at the viewer's first second.
  first = beats[0].second
  var is_watching = List.filled(beats[beats.size - 1].second + 1 - first, false)
  var first_region = List<Int?>.filled(is_watching.size, none)
  var last_heard = List<Int?>.filled(64, none)
  for i, beat in beats {
    if i > 0 and beat == beats[i - 1] { @duplicates += 1 }
    if first_region[beat.second - first] is none { first_region[beat.second - first] = beat.region }
    if last_heard[beat.device] is some(earlier) and beat.second - earlier <= gap {
      is_watching[earlier - first..beat.second - first].fill(true)
    } else {
      @sessions += 1
    }

    is_watching[beat.second - first] = true
    last_heard[beat.device] = beat.second
  }

  var region = 0, counted_in = List<Int?>.filled(@audience.size, none)
  for i in 0..is_watching.size {
    if not is_watching[i] { continue }
    if i == 0 or not is_watching[i - 1] { region = first_region[i] else panic("they were heard") }
    @audience[first + i][region] += 1
    counted_in[first + i] = region
  }

  for edit period in @periods { period.add_viewer(counted_in) }
}

fn Figures.schedule_csv(self) -> Text {
  var text = "period,from,to\n"
  for period in @periods {
    for (from, to) in period.rows { text.add("{period.name},{from},{clock(to)}\n") }
  }

  text
}

fn Figures.ratings_csv(self) -> Text {
  var text = "period,region,seconds,reach,throughout,average,peak,peak_second,watched_seconds\n"
  for period in @periods {
    everywhere = period.seconds.map(second => @audience[second].sum())
    text.add(period.csv_row("everywhere", period.reach.sum(), period.throughout.sum(), everywhere))
    for region, name in @regions {
      viewers = period.seconds.map(second => @audience[second][region])
      text.add(period.csv_row(name, period.reach[region], period.throughout[region], viewers))
    }
  }

  text
}

fn Figures.csv(self) -> Text {
  var text = "second,everywhere,{@regions.join(",")}\n"
  for second, row in @audience {
    text.add("{second},{row.sum()},{row.map(viewers => "{viewers}").join(",")}\n")
  }

  text
}

// Returns lines that the report has to have, with their words one space apart.
fn Figures.lines(self, gap: Int) -> List<Text> {
  var lines: List<Text> = [
    "Viewers {@viewers.with_commas()}",
    "Sessions {@sessions.with_commas()} (allowed gap: {gap} s)",
    "Heartbeats {@heartbeats.with_commas()} (duplicates: {@duplicates.with_commas()})",
  ]
  lines.append(series_lines("Everywhere", @audience.map(row => row.sum())))
  for region, name in @regions {
    lines.append(series_lines(name, @audience.map(row => row[region])))
  }

  lines
}

// Returns the line with a region's peak and time watched, and the one with its sharpest drop-off.
fn series_lines(name: Str, viewers: [Int]) -> List<Text> {
  peak = viewers.max() else panic("an event has seconds")
  at = viewers.find(peak) else panic("the peak happened")
  watched = "{(viewers.sum() / 60).with_commas()} min {(viewers.sum() % 60).zero_pad(2)} s"

  falls = List.filled_by(viewers.size - 60, start => viewers[start] - viewers[start + 60])
  lost = falls.max() else panic("the event is over a minute long")
  start = falls.find(lost) else panic("the fall happened")
  numbers = [viewers[start], viewers[start + 60], lost].map(number => number.with_commas())
  [
    "{name} {peak.with_commas()} {clock(at)} {watched}",
    "{name} {clock(start)} {clock(start + 60)} {numbers.join(" ")}",
  ]
}

fn clock(second: Int) -> Text {
  "{second / 3600}:{(second / 60 % 60).zero_pad(2)}:{(second % 60).zero_pad(2)}"
}

// Saves a log with what the made-up final lacks: devices that change region, silences of every
// length around the gap, and many viewers who are heard just once or twice. A share of the viewers
// are `scattered` over all 32 bits and 64 devices, so their heartbeats can't be kept in fewer bits.
// It's in the old format, with no checksum, so that both formats are counted.
fn save_unruly_log(log: Path, viewers: Int, most_heartbeats: Int, scattered: F64) {
  (seconds, names) = (3000, "East\nNorth\nSouth")
  var rng = random.new(viewers), words = List<u64>()
  for number in 0..viewers {
    is_scattered = rng.chance(scattered)
    viewer = if is_scattered { rng.next() >> 32 } else { u64(number) }
    for _ in 0..1 + rng.below(3) {
      device = u64(rng.below(if is_scattered { 64 } else { 3 }))
      var second = max(rng.below(seconds + 100) - 100, 0), region = rng.below(3)
      for _ in 0..1 + rng.below(most_heartbeats) {
        if rng.chance(0.02) { region = rng.below(3) }
        words.push((viewer << 32) | (device << 26) | (u64(second) << 8) | u64(region))
        second = min(second + rng.below(if rng.chance(0.1) { 140 } else { 5 }), seconds - 1)
      }
    }
  }

  rng.shuffle(edit words)
  var bytes = copy "AUDLOG1\n".bytes
  bytes.put_le64(u64(words.size))
  bytes.put_le32(u32(seconds))
  bytes.put_le32(u32(names.size))
  bytes.extend(names)
  for word in words { bytes.put_le64(word) }
  io.save(log, bytes, durable: false)
}

// Deals a log's heartbeats into log0, log1 and log2, each of which numbers the regions another way.
fn split(log: Path, whole: Figures) {
  file = io.open(log)
  regions = whole.regions.size
  for part in 0..3 {
    (first, end) = (whole.heartbeats * part / 3, whole.heartbeats * (part + 1) / 3)
    names = List.filled_by(regions, i => whole.regions[(i + part) % regions]).join("\n")
    var header = copy "audsum2\n".bytes
    header.put_le64(u64(end - first))
    header.put_le32(u32(whole.audience.size))
    header.put_le32(u32(names.size))
    header.extend(names)
    io.save_with("./log{part}", add => {
      add(header)
      var sum = crc.crc64(0, header)
      for done in first..end by 100_000 {
        size = min(100_000, end - done)
        var bytes = file.read_exact(header.size + 8 * done, 8 * size) else panic("it's whole")
        for at in 0..bytes.size by 8 { bytes[at] = u8((Int(bytes[at]) - part).floor_mod(regions)) }
        add(bytes)
        sum = crc.crc64(sum, bytes)
      }

      add(sum.le_bytes())
    }, durable: false)
  }
}

data Differs { what: Text }

// Tries `count` and `ratings` on the whole log, and on the three that it's dealt into.
fn compare(program: Setting, title: Str, gap: Int) {
  expected = recount("log", gap)
  io.save("schedule.csv", expected.schedule_csv(), durable: false)
  split("log", expected)
  runs: List<(Int, List<Text>)> = [(1, ["log"]), (3, ["log"]), (3, ["log0", "log1", "log2"])]
  for (threads, logs) in runs {
    (log, others) = (exec.any_argument(logs[0]), exec.any_argument(logs[1..]))
    report = exec.output(
      "{program} count {log} --also={others} --gap {gap} --threads {threads} --csv seconds.csv"
    )
    what = "{title} in {logs.join(", ")}, with a gap of {gap} on {threads} threads"
    if io.read_text("seconds.csv") != expected.csv() { fail Differs { what: "{what}: the CSV" } }

    lines = report.lines().map(line => line.words().list().join(" "))
    for line in expected.lines(gap) {
      if not lines.has(line) {
        fail Differs { what: "{what}: expected {line} in\n{report}" }
      }
    }

    _ = exec.output(
      "{program} ratings {log} schedule.csv --also={others} --gap {gap} --least {least} -j {threads} --csv rated.csv"
    )
    if io.read_text("rated.csv") != expected.ratings_csv() {
      fail Differs { what: "{what}: the ratings" }
    }
  }
}

fn main() {
  program = Env.get("PROGRAM") else panic("PROGRAM is the built program")
  heartbeats = Env.get("HEARTBEATS")?.to_int() else 10_000_003
  _ = exec.output("{program} generate log -n {heartbeats}")
  compare(program, "the final", 30)

  save_unruly_log("log", 10_000, 300, scattered: 0.0002)
  for gap in [0, 30, 63, 64, 100] { compare(program, "a few outliers", gap) }

  save_unruly_log("log", 10_000, 300, scattered: 1.0)
  compare(program, "scattered viewers", 30)

  save_unruly_log("log", 500_000, 3, scattered: 0.0002)
  compare(program, "sparse shards", 30)
}
