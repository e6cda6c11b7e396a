expect clock(0) == "0:00:00"
expect clock(3599) == "0:59:59"
expect clock(262_143) == "72:49:03"

expect minutes(TimeWatched.of(59)) == "0 min 59 s"
expect minutes(TimeWatched.of(60_001)) == "1,000 min 01 s"

test "a region's name is quoted in CSV if it needs to be" {
  event = Event { seconds: 1, regions: ["Washington, D.C."] }
  var written = List<u8>()
  write_csv(
    event,
    Audience { counts: tally.Counts {}, by_region: [[5]], everywhere: [5] },
    bytes => written.extend(bytes),
  )
  expect written.utf8() == "second,everywhere,\"Washington, D.C.\"\n0,5,5\n"
}

test "a name in CSV only changes if a spreadsheet would run it, whatever it begins with" {
  for first in u8(' ')..=u8('~') {
    for rest in ["1+1", "A1, \"B\"", "é=-"] {
      name = "{Char(first)}{rest}"
      var written = List<u8>()
      write_csv(
        Event { seconds: 1, regions: ["North", RegionName(name)] },
        Audience { counts: tally.Counts {}, by_region: [[2], [3]], everywhere: [5] },
        bytes => written.extend(bytes),
      )

      var rows = csv.line_reader(',')
      expect rows.add_line(written.cut('\n').0) is :row
      title = if "=+-@".has(first) { "'{name}" } else { name }
      expect rows.row == ["second", "everywhere", "North", title]
    }
  }
}
