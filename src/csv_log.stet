// Reads heartbeats from CSV that has the columns viewer, device, region and second, in any order.
import csv
import streams
import system
import ./event { Event, RegionName }
import ./heartbeat { Heartbeat, Region, Word, max_devices, max_regions, max_seconds }

pub type BadCsv = bad_line(line: Int, reason: Text) | no_heartbeats

pub BadCsv is Shown {
  fn text(self) -> Text {
    match self {
      :bad_line(line, reason) => "line {line}: {reason}"
      :no_heartbeats => "it has no heartbeats"
    }
  }
}

// `next_chunk` returns the text a piece at a time, and then none.
pub fn read<E>(next_chunk: fn() -> List<u8>? fails E) -> (Event, List<Word>) {
  var importer = Importer { rows: csv.named_line_reader(','), regions: Map(), words: [] }
  var lines = streams.LineReader.new(system.no_limit)
  loop {
    has_line = lines.next(() => next_chunk()) catch streams.LineTooLong(_) {
      panic("there's no limit")
    }

    if not has_line { break }
    importer.handle(importer.rows.add_line(lines.line_with_ending()))
  }

  importer.handle(importer.rows.end())
  importer.finish()
}

// Until the end, the regions are numbered in order of appearance.
type Importer { rows: csv.LineReader, regions: Map<Text, Region>, words: List<Word> }

// The event lasts until its last heartbeat. Its regions are sorted by name, since their order
// settles ties, and the order of the rows mustn't.
fn Importer.finish(take self) -> (Event, List<Word>) {
  if @words.is_empty() { fail BadCsv.no_heartbeats }

  names = @regions.keys().sorted()
  places = @regions.keys().map(name => names.partition_point(other => other < name))
  var words = take @words, seconds = 1
  for edit word in words {
    beat = Heartbeat.of(word)
    word = Heartbeat { ..beat, region: places[beat.region] }.word()
    seconds = max(seconds, beat.second + 1)
  }

  (Event { seconds, regions: names.map(name => RegionName(name)) }, words)
}

fn Importer.handle(edit self, outcome: csv.LineResult) {
  match outcome {
    :row => @add_row()
    :need_input => {}
    :invalid(kind) => fail BadCsv.bad_line(@rows.error_line(), "{kind.message()}")
  }
}

fn Importer.add_row(edit self) {
  beat = Heartbeat {
    viewer: u32(@number("viewer", u32.max_value())),
    device: @number("device", max_devices - 1),
    second: @number("second", max_seconds - 1),
    region: @region(),
  }

  @words.push(beat.word())
}

fn Importer.number(self, column: Str, highest: Int) -> Int {
  @cell(column).parse_digits_max(10, highest)
    else fail @problem("the {column} has to be a whole number from 0 to {highest}")
}

fn Importer.region(edit self) -> Region {
  name = @cell("region")
  if @regions.get(name) is some(known) { return known }

  if RegionName.of(name) is none {
    fail @problem("the region is blank or has a control character")
  }

  next = Region.of(@regions.size) else fail @problem("there are more than {max_regions} regions")
  @regions[copy name] = next
  next
}

fn Importer.cell(self, column: Str) -> Str {
  @rows.get(column) else fail @problem("the header has no column named {column}")
}

fn Importer.problem(self, take reason: Text) -> BadCsv { :bad_line(@rows.line, reason) }
