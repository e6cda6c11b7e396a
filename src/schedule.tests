import system { FakeDisk }

with Fs, Disk, FileInfo, FileControl = FakeDisk.new()

const header = "period,from,to\n"

// Returns each period's name and intervals, or why there are none. The event lasts two hours.
fn outcome(text: [u8]) -> Text {
  io.save("csv", text)
  periods = read("csv", 7200) catch BadSchedule(bad) { return bad.reason.text() }
  periods.map(each => "{each.name} {each.intervals.map(part => (part.from, part.to))}").join("; ")
}

test "rows with exactly the same name make one period, in order of first mention" {
  expect outcome("{header}Match,60,90\nBreak,40,61\nmatch,0,1\nMatch,0,40\nMatch,80,7200\n")
    == "Match [(0, 40), (60, 7200)]; Break [(40, 61)]; match [(0, 1)]"
}

test "columns go by name, others are ignored, and cells may be quoted" {
  text = "\u{feff}to,note,period,note,from\r\n\r\n\"9\",\"two\nlines\",\"A, B\",x,3\r\n\r\n"
  expect outcome(text) == "A, B [(3, 9)]"
}

test "a time is whole seconds or H:MM:SS" {
  expect outcome("{header}A,{each("3723", "03723", "1:02:03", "01:02:03")},2:00:00\n")
    == "A [(3723, 7200)]"
  expect parse_time("72:49:04") == 262_144 and parse_time("0:59:59") == 3599
}

test "any other time is refused" {
  numbers: List<Text> = ["", "x", "-1", "+1", "1.0", "1e3", " 1", "1 ", "1_0", "٣"]
  clocks: List<Text> = [
    "1:00", "0:0:00", "0:00:0", "0:000:00", "0:60:00", "0:00:60", ":00:00", "0:00:00:00",
    "0:+1:00", "-0:00:01", "0:00:01.5",
  ]
  for time in numbers + clocks {
    expect outcome("{header}A,{time},7200\n") == `line 2: "from" has to be whole seconds or H:MM:SS`
    expect outcome("{header}A,0,{time}\n") == `line 2: "to" has to be whole seconds or H:MM:SS`
  }
}

const huge = "99999999999999999999999999999999999999999"

test "a row has to start before it ends" {
  expect outcome("{header}A,{each("50", "0:00:50", "51", "7201", huge)},50\n")
    == `line 2: "from" has to be before "to"`
}

test "a row can't end after the event, by however much" {
  for to in ["7201", "2:00:01", "{huge}", "{huge}:59:59"] {
    expect outcome("{header}A,{each("0", huge)},{to}\n")
      == `line 2: "to" is too late, since the event ends at 2:00:00`
  }
}

test "a name can't be blank or have a control character" {
  expect outcome(
    "{header}{each("", " ", "\u{a0}", "a\tb", "\"a\nb\"", "a\u{1b}", "a\u{9b}b")},0,1\n"
  ) == "line 2: the period is blank or has a control character"
}

test "a name can't begin or end with white space" {
  name = each(" A", "A ", "\u{a0}A", "A\u{3000}")
  expect outcome("{header}{name},0,1\n")
    == "line 2: the period \"{name}\" begins or ends with white space"
}

test "a character of no width can be inside a name, but only a joiner at either end" {
  mark = each("\u{200b}", "\u{2060}", "\u{feff}", "\u{200c}", "\u{200d}")
  expect outcome("{header}A{mark}B,0,1\n") == "A{mark}B [(0, 1)]"
  expect outcome("{header}{mark},0,1\n") == "line 2: the period is blank or has a control character"
  for name in ["{mark}A", "A{mark}", "A {mark}"] {
    found = outcome("{header}{name},0,1\n")
    if mark is "\u{200c}" | "\u{200d}" {
      expect found == "{name} [(0, 1)]"
    } else {
      expect found.starts_with("line 2: the period \"{name}\" begins or ends with the invisible ")
    }
  }
}

test "the header needs each column once" {
  rows = each("", "A,0,1,1\n")
  expect outcome("period,From,to,x\n{rows}") == "line 1: the header has no column named from"
  expect outcome("\nperiod,from,to,to\n{rows}") == "line 2: the header has two columns named to"
}

test "the first bad line is named, whatever is wrong further on" {
  bad: List<Text> = ["A,0,7201\n", "A,x,1\n", "A,1,1\n", ",0,1\n", "A,0\n", "A,0,1,2\n"]
  for first in bad {
    for later in bad + ["A,0,1"] {
      expect outcome("{header}A,0,1\n\n{first}{later}").starts_with("line 4: ")
    }
  }

  expect outcome("{header}A,0,1\n\"A,0,1\n").starts_with("line 3: ")
  expect outcome(concat([header, [0xff], ",0,1\n"])).starts_with("line 2: ")
}

test "a schedule has 1 to 10,000 rows" {
  set_time_limit(120s)
  expect outcome("") == "it has no rows" and outcome("{header}\n") == "it has no rows"

  most = "{header}\n{"A,0,1\n".repeat(10_000)}"
  expect outcome(most) == "A [(0, 1)]"
  expect outcome("{most}A,0,1\n") == "line 10003: there are more than 10,000 rows"
}

test "a schedule that's cut within a line is refused" {
  reason = "this line has no ending, so the file may be cut short. If it's whole, add a line ending"
  text = "period,from,to,note\r\nSüd,0,120,\"two\nlines\"\nB,5,60,\n".bytes
  for size in 1..text.size {
    kept = text[..size]
    if kept.ends_with("\n") { continue }
    expect outcome(kept) == "line {kept.count(byte => byte == '\n') + 1}: {reason}"
  }
}

test "a schedule that's zeroed anywhere is refused, at the row where that begins" {
  size = each(1, 12, 24)
  (titles, row) = each(
    (header, "Match,10,20\n"),
    ("note,period,from,to\r\n", "spot,A,0,1\r\n"),
    ("period,from,to,\"note\"\n", "A,0,1,\"a\nb\"\n"),
  )

  whole = concat([titles, row.repeat(4)])
  for at in 0..whole.size - size {
    var text = copy whole
    text[at..at + size].fill(0)
    line = if at < titles.size { 1 } else { 2 + (at - titles.size) / row.size * row.count("\n") }
    expect outcome(text) == "line {line}: this row has a zero byte, so the file may be damaged"
  }
}

test "a row can take 1,048,576 bytes with its line ending, and no more" {
  set_time_limit(120s)
  text = "period,from,to,note\n{"A,0,1,".pad_end(1_048_575, 'x')}"
  expect outcome("{text}\n") == "A [(0, 1)]"
  expect outcome("{text}x{each("\n", "x")}") == "line 2: a row is too long"
}
