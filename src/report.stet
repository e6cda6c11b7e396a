// Sets out an audience's figures, as a summary for a person or as CSV.
import csv
import parallel
import unicode
import ./chart
import ./event { Event }
import ./figures { TimeWatched, Window }
import ./heartbeat { Word, device_of, second_of }
import ./joint { Joint }
import ./period { Period }
import ./ratings { Rating, Ratings }
import ./reach { Least }
import ./sessions { Gap, Span }
import ./tally { Audience }

const chart_width = 72
const chart_height = 8

// The CSV has these columns before the regions'.
pub const seconds_csv_titles: List<Text> = ["second", "everywhere"]

const formula_starts = ascii_set("=+-@")

pub data Choices { gap: Gap, window: Window, drops: Int }

// The audience of one region, or of all of them.
type NamedAudience { name: Str, viewers: [Int] }

pub fn summary(joint: Joint, audience: Audience, choices: Choices) -> Text {
  var audiences: List<NamedAudience> = [
    NamedAudience { name: "Everywhere", viewers: audience.everywhere },
  ]
  for region in joint.listed {
    audiences.push(NamedAudience { name: joint.name(region), viewers: audience.by_region[region] })
  }

  var sections: List<Text> = [
    headline(audience, choices.gap),
    timeline(audience.everywhere),
    regions(audiences),
  ]
  if choices.drops > 0 {
    sections.push(drop_offs(audiences, choices.window, choices.drops))
  }

  sections.join("\n")
}

fn headline(audience: Audience, gap: Gap) -> Text {
  counts = audience.counts
  peak = figures.peak(audience.everywhere)
  unicode.format_table(
    [
      ["Peak audience", "{peak.viewers.with_commas()} at {clock(peak.second)}"],
      ["Watched", minutes(figures.time_watched(audience.everywhere))],
      ["Viewers", counts.viewers.with_commas()],
      ["Sessions", "{counts.sessions.with_commas()} (allowed gap: {gap} s)"],
      [
        "Heartbeats",
        "{counts.heartbeats.with_commas()} (duplicates: {counts.duplicates.with_commas()})",
      ],
    ],
    [],
  )
}

fn timeline(viewers: [Int]) -> Text {
  var text = ""
  for line in chart.draw(viewers, chart_width, chart_height) { text.add("{line.trim_end()}\n") }
  start = clock(0)
  "{text}{start}{clock(viewers.size - 1).pad_start(chart_width - start.size)}\n"
}

fn regions(audiences: [NamedAudience]) -> Text {
  var rows: List<List<Text>> = [["Region", "Peak", "At", "Watched"]]
  for each in audiences {
    peak = figures.peak(each.viewers)
    rows.push([
      each.name,
      peak.viewers.with_commas(),
      clock(peak.second),
      minutes(figures.time_watched(each.viewers)),
    ])
  }

  unicode.format_table(rows, [:left, :right, :right, :right])
}

fn drop_offs(audiences: [NamedAudience], window: Window, limit: Int) -> Text {
  found = parallel.map(audiences, each => figures.sharpest_drop_offs(each.viewers, window, limit))
  if found.all(falls => falls.is_empty()) { return "No drop-offs over {window} s\n" }

  var rows: List<List<Text>> = [
    ["Drop-offs over {window} s", "From", "To", "Before", "After", "Lost"],
  ]
  for i, falls in found {
    for rank, fall in falls {
      rows.push([
        if rank == 0 { audiences[i].name } else { "" },
        clock(fall.start),
        clock(fall.start + window),
        fall.before.with_commas(),
        fall.after.with_commas(),
        fall.lost().with_commas(),
      ])
    }
  }

  unicode.format_table(rows, [:left, :right, :right, :right, :right, :right])
}

// Shows how one viewer's sorted heartbeats are counted.
pub fn viewer_history(event: Event, words: [Word], gap: Gap) -> Text {
  if words.is_empty() { return "That viewer has no heartbeats\n" }

  "{sessions_by_device(event, words, gap)}\n{counted_stretches(event, words, gap)}"
}

fn sessions_by_device(event: Event, words: [Word], gap: Gap) -> Text {
  var rows: List<List<Text>> = [["Session on", "Region", "First", "Last", "Heartbeats"]]
  var found = List<Span>()
  for device, own in words.group_by(word => device_of(word)) {
    sessions.join(own, gap, edit found)
    for session in found {
      start = own.partition_point(word => second_of(word) < session.first)
      end = own.partition_point(word => second_of(word) <= session.last)
      rows.push([
        "device {device}",
        event.regions[session.region],
        clock(session.first),
        clock(session.last),
        (end - start).with_commas(),
      ])
    }
  }

  unicode.format_table(rows, [:left, :left, :right, :right, :right])
}

fn counted_stretches(event: Event, words: [Word], gap: Gap) -> Text {
  var found = List<Span>(), stretches = List<Span>()
  sessions.follow(words, gap, edit found, edit stretches)

  var rows: List<List<Text>> = [["Counted in", "First", "Last", "Watched"]]
  for stretch in stretches {
    rows.push([
      event.regions[stretch.region],
      clock(stretch.first),
      clock(stretch.last),
      minutes(TimeWatched.of(stretch.last - stretch.first + 1)),
    ])
  }

  unicode.format_table(rows, [:left, :right, :right, :right])
}

// Passes `add` a table for each period.
pub fn write_ratings<E>(
  joint: Joint,
  periods: [Period],
  rated: [Ratings],
  least: Least,
  gap: Gap,
  add: fn([u8]) fails E,
) {
  add("Reach needs {least} s (allowed gap: {gap} s)\n")
  for number, period in periods {
    add("\n{period.name} ({minutes(TimeWatched.of(period.length))})\n")
    add(ratings_table(joint, rated[number]))
  }
}

fn ratings_table(joint: Joint, rated: Ratings) -> Text {
  var rows: List<List<Text>> = [
    ["Region", "Reach", "Throughout", "Average", "Peak", "At", "Watched"],
    rating_row("Everywhere", rated.everywhere),
  ]
  for region in joint.listed {
    rows.push(rating_row(joint.name(region), rated.by_region[region]))
  }

  unicode.format_table(rows, [:left, :right, :right, :right, :right, :right, :right])
}

fn rating_row(region: Str, rating: Rating) -> List<Text> {
  [
    region,
    rating.reach.with_commas(),
    rating.throughout.with_commas(),
    rating.average.text().with_commas(),
    rating.peak.viewers.with_commas(),
    clock(rating.peak.second),
    minutes(TimeWatched.of(rating.watched)),
  ]
}

// Passes `add` a row for each second, with a column for each region.
pub fn write_seconds_csv<E>(joint: Joint, audience: Audience, add: fn([u8]) fails E) {
  var writer = csv.Writer.for_programs(',', line_ending: :lf)
  for title in seconds_csv_titles { writer.write_cell(title) }
  for region in joint.listed { writer.write_cell(csv_name(joint.name(region))) }
  add(writer.take_text())

  for second, viewers in audience.everywhere {
    var row = "{second},{viewers}"
    for region in joint.listed { row.add(",{audience.by_region[region][second]}") }
    row.push('\n')
    add(row)
  }
}

// Passes `add` the rows of each period's table.
pub fn write_ratings_csv<E>(
  joint: Joint,
  periods: [Period],
  rated: [Ratings],
  add: fn([u8]) fails E,
) {
  add("period,region,seconds,reach,throughout,average,peak,peak_second,watched_seconds\n")
  var writer = csv.Writer.for_programs(',', line_ending: :lf)
  for number, period in periods {
    writer.write_row(rating_cells(period, "everywhere", rated[number].everywhere))
    for region in joint.listed {
      writer.write_row(rating_cells(period, joint.name(region), rated[number].by_region[region]))
    }

    add(writer.take_text())
  }
}

fn rating_cells(period: Period, region: Str, rating: Rating) -> List<Text> {
  [
    csv_name(period.name),
    csv_name(region),
    "{period.length}",
    "{rating.reach}",
    "{rating.throughout}",
    rating.average.text(),
    "{rating.peak.viewers}",
    "{rating.peak.second}",
    "{rating.watched}",
  ]
}

// An apostrophe stops a spreadsheet from running a name as a formula.
fn csv_name(name: Str) -> Text {
  if formula_starts.has(name[0]) { "'{name}" } else { name }
}

pub fn clock(second: Size) -> Text {
  "{second / 3600}:{(second / 60 % 60).zero_pad(2)}:{(second % 60).zero_pad(2)}"
}

// The seconds are shown too, so that nothing is rounded.
fn minutes(time: TimeWatched) -> Text {
  "{time.minutes.with_commas()} min {time.seconds.zero_pad(2)} s"
}
