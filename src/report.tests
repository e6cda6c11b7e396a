import ./event { RegionName }

fn alone(event: Event) -> Joint { Joint.of([event]) else panic("one event's regions fit") }

expect clock(0) == "0:00:00"
expect clock(3599) == "0:59:59"
expect clock(262_143) == "72:49:03"

expect minutes(TimeWatched.of(59)) == "0 min 59 s"
expect minutes(TimeWatched.of(60_001)) == "1,000 min 01 s"

test "a region's name is quoted in CSV if it needs to be" {
  joint = alone(Event { seconds: 1, regions: ["Washington, D.C."] })
  var written = List<u8>()
  write_seconds_csv(
    joint,
    Audience { counts: tally.Counts {}, by_region: [[5]], everywhere: [5] },
    bytes => written.extend(bytes),
  )
  expect written.utf8() == "second,everywhere,\"Washington, D.C.\"\n0,5,5\n"
}

test "a name in CSV only changes if a spreadsheet would run it, whatever it begins with" {
  for first in u8(' ')..=u8('~') {
    for rest in ["1+1", "A1, \"B\"", "é=-"] {
      name = "{Char(first)}{rest}"
      var written = List<u8>()
      write_seconds_csv(
        alone(Event { seconds: 1, regions: ["North", RegionName(name)] }),
        Audience { counts: tally.Counts {}, by_region: [[2], [3]], everywhere: [5] },
        bytes => written.extend(bytes),
      )

      var rows = csv.line_reader(',')
      expect rows.add_line(written.cut('\n').0) is :row
      title = if "=+-@".has(first) { "'{name}" } else { name }
      expect rows.row == ["second", "everywhere", "North", title]
    }
  }
}

const large_rating = Rating {
  reach: 1_234_567,
  throughout: 2000,
  average: 3000.5,
  peak: figures.Peak { second: 3723, viewers: 4000 },
  watched: 180_030_000,
}

const large_ratings = [Ratings { everywhere: large_rating, by_region: [large_rating] }]
const thousand_minutes = [period.Interval { from: 0, to: 60_000 }]

test "a rating's thousands have commas" {
  event = Event { seconds: 60_000, regions: ["=North"] }
  periods = [Period.new("+1", thousand_minutes)]
  var written = List<u8>()
  write_ratings(alone(event), periods, large_ratings, 1800, 3600, bytes => written.extend(bytes))
  expect written.utf8() == """
    Reach needs 1800 s (allowed gap: 3600 s)

    +1 (1,000 min 00 s)
    Region          Reach  Throughout   Average   Peak       At             Watched
    Everywhere  1,234,567       2,000  3,000.50  4,000  1:02:03  3,000,500 min 00 s
    =North      1,234,567       2,000  3,000.50  4,000  1:02:03  3,000,500 min 00 s

    """
}

test "a rating in CSV has plain numbers, and no name that a spreadsheet would run" {
  first = each("=", "+", "-", "@")
  event = Event { seconds: 60_000, regions: [RegionName("{first}North")] }
  periods = [Period.new("{first}1, Inc.", thousand_minutes)]
  var written = List<u8>()
  write_ratings_csv(alone(event), periods, large_ratings, bytes => written.extend(bytes))
  expect written.utf8() == """
    period,region,seconds,reach,throughout,average,peak,peak_second,watched_seconds
    "'{first}1, Inc.",everywhere,60000,1234567,2000,3000.50,4000,3723,180030000
    "'{first}1, Inc.",'{first}North,60000,1234567,2000,3000.50,4000,3723,180030000

    """
}

test "a region's figures move with its name, when it's listed out of its number's order" {
  joint = Joint { event: Event { seconds: 1, regions: ["A", "B", "C"] }, listed: [1, 2, 0] }
  audience = Audience { counts: tally.Counts {}, by_region: [[1], [2], [3]], everywhere: [6] }
  var written = List<u8>()
  write_seconds_csv(joint, audience, bytes => written.extend(bytes))
  expect written.utf8() == "second,everywhere,B,C,A\n0,6,2,3,1\n"

  rows =
    summary(joint, audience, Choices { gap: 0, window: 1, drops: 0 }).lines().map(line => copy line)
  expect rows.last_items(3).map(row => row.words().list()[..2].join(" ")) == ["B 2", "C 3", "A 1"]
}
