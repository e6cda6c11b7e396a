import csv
import random
import system { FakeDisk }
import ./csv_input { BadCsv }
import ./event { Event }
import ./heartbeat { Heartbeat, Word, max_devices }
import ./plain_csv
import ./log_loader

with Fs, Disk, FileInfo, FileControl = FakeDisk.new()

const header = "viewer,device,region,second\n"

fn imported(text: [u8], chunk_size: Size = 7, length: Length? = none) -> (Event, List<Heartbeat>) {
  io.save("csv", text)
  convert("csv", "log", length, chunk_size)
  log = log_loader.load(
    ["log"],
    1,
    (_, _) => List<Word>(),
    (edit all, piece) => all.extend(piece.words),
  )
  (log.joint.event, log.parts.flatten().map(word => Heartbeat.of(word)))
}

fn complaint(text: [u8], chunk_size: Size = 7, length: Length? = none) -> Text {
  _ = imported(text, chunk_size, length) catch BadCsv(problem) { return problem.text() }
  "it was accepted"
}

test "regions are numbered by name, and not by where they first appear" {
  (event, beats) = imported("{header}1,2,West,9\n3,4,East,5\n5,6,North,0\n7,8,West,1\n")
  expect event == Event { seconds: 10, regions: ["East", "North", "West"] }
  expect beats.map(beat => beat.region) == [2, 0, 1, 2]
  expect beats[0] == Heartbeat { viewer: 1, device: 2, second: 9, region: 2 }
}

test "columns go by name, and cells may be quoted" {
  text = "\u{feff}second,note,region,device,viewer\r\n262143,x,\"A, B\",63,4294967295\r\n\r\n"
  (event, beats) = imported(text)
  expect event == Event { seconds: 262_144, regions: ["A, B"] }
  expect beats == [Heartbeat { viewer: u32.max_value(), device: 63, second: 262_143, region: 0 }]
}

test "two ignored columns can have the same name" {
  expect imported("id,viewer,device,id,region,second\n7,1,2,8,A,3\n").1
    == [Heartbeat { viewer: 1, device: 2, second: 3, region: 0 }]
}

// Another column, which has this cell in every row. Names are few, so that they often repeat.
data Other { place: u8, name: OtherName, cell: Text }

table OtherName | title: Str {
  id            | "id"
  blank         | ""
  capital       | "Viewer"
  longer        | "seconds"
  with_comma    | "viewer,device"
}

test "other columns never change the log, unless a zero byte stops it" (others: List<Other>) {
  var rows = ["viewer,device,region,second", "1,2,B,3", "4,5,A,6", "7,8,B,9"].map(
    row => row.split(',').map(cell => copy cell)
  )
  expected = imported(as_csv(rows))
  for other in others {
    for i, edit row in rows {
      row.insert(
        Int(other.place) % (row.size + 1),
        if i == 0 { other.name.title } else { other.cell },
      )
    }
  }

  if others.any(other => other.cell.bytes.has(0)) {
    expect complaint(as_csv(rows)) == "line 2: this row has a zero byte, so the file may be damaged"
  } else {
    expect imported(as_csv(rows)) == expected
  }
}

fn as_csv(rows: [List<Text>]) -> Text {
  var writer = csv.Writer.for_programs(',')
  for row in rows { writer.write_row(row) }
  writer.take_text()
}

test "a column that's read can't be there twice" {
  name = each("viewer", "device", "region", "second")
  expect complaint("viewer,device,region,second,{name}\n1,2,3,4,5\n")
    == "line 2: the header has two columns named {name}"
}

test "a number that doesn't fit is refused, with its line" {
  expect complaint("{header}1,0,A,0\n{each("4294967296", "-1", "", "x", "1.0")},0,A,0\n")
    == "line 3: the viewer has to be a whole number from 0 to 4294967295"
  expect complaint("{header}1,64,A,0\n")
    == "line 2: the device has to be a whole number from 0 to 63"
  expect complaint("{header}1,0,A,262144\n")
    == "line 2: the second has to be a whole number from 0 to 262143"
}

test "a region needs a name that can be printed, and there can be 256" {
  expect complaint("{header}1,0,{each("", " ", "\"a\nb\"")},0\n")
    == "line 2: the region is blank or has a control character"

  rows = List.filled_by(256, i => "1,0,r{i},0\n").join("")
  expect imported("{header}{rows}").0.regions.size == 256
  expect complaint("{header}{rows}1,0,more,0\n") == "line 258: there are more than 256 regions"
}

// Converts a row of this region, after one of North, and expects a refusal that shows its name.
fn expect_refused(name: Str) {
  message = complaint(concat([header, "1,0,North,0\n", as_csv([["2", "0", name, "0"]])]))
  expect message.starts_with("line 3: the region \"{name}\" ")
}

fn expect_kept(name: Str) {
  expect imported(concat([header, as_csv([["2", "0", name, "0"]])])).0.regions == [name]
}

test "white space of any kind can be inside a region's name, but not at either end" {
  // These are all of Unicode's, apart from the line breaks and tabs that can't be printed.
  spaces = [0x20, 0xa0, 0x1680, 0x202f, 0x205f, 0x3000] + List.filled_by(11, i => 0x2000 + i)
  for code in spaces {
    space = Char.of(u32(code)) else panic("it's a character")
    expect_refused("{space}North")
    expect_refused("North{space}")
    expect_kept("North{space}East")
  }
}

test "a character of no width can be inside a region's name, but only a joiner at either end" {
  for mark in ["\u{200b}", "\u{2060}", "\u{feff}", "\u{200c}", "\u{200d}"] {
    expect_kept("North{mark}East")
    expect complaint("{header}1,0,{mark},0\n").starts_with("line 2: the region is blank ")
    for name in ["{mark}North", "North{mark}", "North {mark}"] {
      if mark is "\u{200c}" | "\u{200d}" { expect_kept(name) } else { expect_refused(name) }
    }
  }
}

test "a byte-order mark can begin the file, but not a region that begins a chunk" {
  text = "\u{feff}region,viewer,device,second\n{"North,1,0,0\n".repeat(3)}"
  expect imported(text).0.regions == ["North"]
  expect complaint("{text}\u{feff}North,2,0,0\n", each(1..40))
    == "line 5: the region \"\u{feff}North\" begins or ends with the invisible character U+FEFF"
}

test "a region can't be named for a column of --csv, in any mix of capitals" {
  set_time_limit(120s)
  title = each("second", "everywhere")
  for capitals in 0..1 << title.size {
    var name = ""
    for i, letter in title.bytes {
      name.push_char(Char(if (capitals >> i) & 1 == 1 { letter.upper_ascii() } else { letter }))
    }

    expect_refused(name)
  }

  for name in ["{title}s", "a {title}", title.replace("e", "é"), "\u{17f}econd"] {
    expect_kept(name)
  }
}

test "a line break in a quoted cell doesn't start a row, wherever a chunk begins" {
  text =
    "viewer,device,region,second,note\n" + "1,0,A,0,\"\n2,0,B,9,x\n3,0,C,9,\"\"\n\"\n".repeat(3)
  (event, beats) = imported(text, each(1..60))
  expect event == Event { seconds: 1, regions: ["A"] } and beats.size == 3
}

test "a line can be longer than many chunks" {
  text = "viewer,device,region,second,note\n" + "1,0,A,0,\n2,0,B,1,{"x".repeat(5000)}\n".repeat(2)
  expect_as_plain(text[..text.size - each(0, 1)], 100)
}

test "a row can take 1,048,576 bytes with its line ending, and no more" {
  set_time_limit(120s)
  start = "viewer,device,region,second,note\n1,0,A,0,\n"
  (opening, ending) = each(("2,0,A,0,", "\n"), ("2,0,A,0,\"\n", "\"\r\n"))
  note = "x".repeat(1_048_576 - opening.size - ending.size)
  expect imported("{start}{opening}{note}{ending}", 1 << 19).1.size == 2
  expect complaint("{start}{opening}{note}x{ending}", 1 << 19) == "line 3: a row is too long"
}

test "a last line with no ending is cut short up to 1,048,576 bytes, and then too long" {
  set_time_limit(120s)
  text = "viewer,device,region,second,note\n1,0,A,0,\n{"2,0,A,0,".pad_end(1_048_576, 'x')}"
  expect is_cut_short(complaint(text, 1 << 19), 3)
  expect complaint("{text}x", 1 << 19) == "line 3: a row is too long"
}

fn bytes_read() -> Int {
  Disk.read_at.calls.sum(call => if call.result is :ok(size) { size } else { 0 })
    + Disk.read_at_yielding.calls.sum(call => if call.result is :ok(size) { size } else { 0 })
}

test "a file that ends in zeros is refused without being read into memory" {
  set_time_limit(120s)
  expect complaint(concat([header, "1,0,A,0\n", List.filled(12 << 20, u8(0))]), 1 << 16)
    == "line 3: a row is too long"
  expect bytes_read() < 6 << 20
}

test "a row that never ends is refused after a few MiB, whatever it holds and wherever it is" {
  set_time_limit(120s)
  start = each("", "\u{feff}", header, "{header}1,0,A,0\n", "{header}1,0,A,0\n1,0,\"\n")
  filler = each("x", "€", ",", "1,0,A,0\r", "\"\"")
  expect_as_plain(concat([start, filler.repeat((12 << 20) / filler.size)]), 1 << 16)
  expect 1 << 20 < bytes_read() < 6 << 20
}

test "malformed CSV is refused" {
  expect complaint(each("", header)) == "it has no heartbeats"
  expect complaint("viewer,region,second\n1,A,0\n")
    == "line 2: the header has no column named device"
  expect complaint("{header}1,0,A,0\n{each("1,0,A", "1,0,A\n", "1,0,\"A,0\n")}")
    .starts_with("line 3: ")
}

fn is_cut_short(message: Str, line: Int) -> Bool {
  message.starts_with("line {line}: ") and message.contains("cut short")
}

test "CSV that's cut anywhere gives just its whole rows, or is refused" {
  set_time_limit(120s)
  (ending, chunk_size) = (each("\n", "\r\n"), each(1, 40, 5000))
  (titles, row) = each(
    ("viewer,device,region,second", "123,45,Süd,6789"),
    ("second,viewer,device,region", "6789,123,45,Süd"),
    ("\u{feff}region,second,device,viewer", "\"Süd\",6789,45,\"123\""),
    ("viewer,device,region,second,note", "123,45,Süd,6789,\"two\nlines\""),
  )

  (start, whole_row) = ("{titles}{ending}", "{row}{ending}")
  text = concat([start, whole_row.repeat(4)])
  beat = Heartbeat { viewer: 123, device: 45, second: 6789, region: 0 }
  for size in 1..=text.size {
    kept = text[..size]
    if not kept.ends_with("\n") {
      expect is_cut_short(complaint(kept, chunk_size), kept.count(byte => byte == '\n') + 1)
    } else if size > start.size and (size - start.size) % whole_row.size == 0 {
      rows = (size - start.size) / whole_row.size
      expect imported(kept, chunk_size)
        == (Event { seconds: 6790, regions: ["Süd"] }, List.filled(rows, beat))
    } else {
      expect imported(kept, chunk_size) fails BadCsv
    }
  }
}

test "CSV that's zeroed anywhere is refused, at the row where that begins" {
  set_time_limit(120s)
  (size, chunk_size) = (each(1, 18, 36), each(7, 60, 5000))
  (titles, row) = each(
    (header, "1234,5,North,6789\n"),
    ("viewer,device,region,second,browser\n", "1,0,North,0,Opera\n"),
    ("browser,viewer,device,region,second\r\n", "Edge,1,0,North,0\r\n"),
    ("viewer,device,\"note\",region,second\n", "1,0,\"a\nb\",North,0\n"),
  )

  whole = concat([titles, row.repeat(8)])
  for at in 0..whole.size - size {
    var text = copy whole
    text[at..at + size].fill(0)
    line = if at < titles.size { 1 } else { 2 + (at - titles.size) / row.size * row.count("\n") }
    expect complaint(text, chunk_size)
      == "line {line}: this row has a zero byte, so the file may be damaged"
    expect not io.exists("log")
  }
}

test "a bad row is reported before a cut that comes after it" {
  text = "{header}1,0,A,0\n{each("1,64,A,0", "1,0,A", "1,0,a\"b,0")}\n1,0,A,0\n1,0,A,1"
  expect complaint(text, each(1, 5000)) == complaint("{text}\n")
  expect complaint(text).starts_with("line 3: ")
}

const odd_cells: List<Text> = [
  "",
  "0",
  "63",
  "64",
  "007",
  "262143",
  "262144",
  "0000000",
  "99999999",
  "100000000",
  "4294967295",
  "4294967296",
  "0000000000000001",
  "00000000000000001",
  "1 ",
  "+1",
  "/",
  ":",
  "1:",
  "\"5\"",
  "\"",
  "a\"b",
  "\"a\"\"b\"",
  "\"a,b\"",
  "\"a\nb\"",
  "\"\n1,0,A,0\n\"",
  "\r",
  "\n",
  "1\r",
  ",",
  "\u{0}",
  "é",
  "\u{feff}1",
  " A",
  "A\u{a0}",
  "A\u{200b}",
  "A\u{200d}",
  "\"A \"",
  "Second",
  "everywhere",
]

// Some differ only in their middles, or by a quote.
const region_cells: List<Text> = [
  "A",
  "\"A\"",
  "AA",
  "Süd",
  "8 bytes!",
  "nine byte",
  "North America",
  "sixteen bytes...",
  "the same 1 at the ends",
  "the same 2 at the ends",
  "\"the same 2 at the ends\"",
  "\"\"\"A\"\"\"",
  "a name that is so long that no row that has it could ever be a quick one",
]

// Returns mostly valid CSV, with its columns in any order and a few odd cells.
fn any_csv(seed: Int) -> List<u8> {
  var rng = random.new(seed)
  var columns: List<Text> = ["viewer", "device", "region", "second"]
  for extra in 0..rng.below(3) { columns.push("extra {extra}") }
  rng.shuffle(edit columns)

  ending = if rng.chance(0.3) { "\r\n" } else { "\n" }
  var text = concat([columns.join(","), ending])
  for _ in 0..rng.below(60) {
    cells = columns.map(column => {
      if rng.chance(0.004) { return copy odd_cells[rng.below(odd_cells.size)] }
      match column {
        "viewer" => "{u32.wrap(rng.next()) >> rng.below(32)}"
        "device" => "{rng.below(max_devices)}"
        "second" => "{rng.below(1 << rng.below(19))}"
        "region" => copy region_cells[rng.below(1 + rng.below(region_cells.size))]
        else => "x".repeat(rng.below(12))
      }
    })

    text.extend("{cells.join(",")}{ending}")
  }

  if rng.chance(0.2) { text[rng.below(text.size)] = u8.wrap(rng.next()) }
  if rng.chance(0.2) { text.pop() }
  text
}

fn expect_as_plain(text: [u8], chunk_size: Size, length: Length? = none) {
  expected = plain_csv.read(text, length) catch problem {
    expect complaint(text, chunk_size, length) == problem.text()
    return
  }

  expect imported(text, chunk_size, length) == expected
}

test "any CSV is read or refused as the plain version does it" (seed: Int) {
  set_time_limit(120s)
  for i, chunk_size in [1, 30, 100, 300, 5000] { expect_as_plain(any_csv(seed +% i), chunk_size) }
}

test "an odd cell among usual rows is read or refused as the plain version does it" {
  set_time_limit(120s)
  for extra in ["", ",note"] {
    usual = "1,0,A,0{extra}\n".repeat(12)
    for column in 0..4 + Int(not extra.is_empty()) {
      for odd in odd_cells + region_cells {
        var cells = "1,0,A,0{extra}".split(',').map(cell => copy cell)
        cells[column] = odd
        expect_as_plain("viewer,device,region,second{extra}\n{usual}{cells.join(",")}\n{usual}", 50)
      }
    }
  }
}

test "with a length, any CSV is read or refused as the plain version does it" (seed: Int) {
  set_time_limit(120s)
  for length in [1, 60_000, 200_000, 262_144] { expect_as_plain(any_csv(seed), 100, length) }
}

test "a row can be in the event's last second but not after it, wherever the row is" {
  (before, chunk_size) = (each(0, 1, 5, 300), each(7, 100, 5000))
  text = "{header}{"1,0,A,0\n".repeat(before)}2,0,A,59\n{"1,0,A,0\n".repeat(5)}"
  for length in [60, 61] {
    (event, beats) = imported(text, chunk_size, length)
    expect event.seconds == length and beats == imported(text, chunk_size).1
  }

  expect complaint(text, chunk_size, length: 59)
    == "line {before + 2}: the second has to be a whole number from 0 to 58"
}
