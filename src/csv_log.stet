// Reads heartbeats from CSV that has the columns viewer, device, region and second, in any order.
import csv
import streams
import system
import ./event { Event, RegionName }
import ./heartbeat { Heartbeat, Region, Word, max_devices, max_regions, max_seconds }
import ./quick_rows { QuickRows, max_block_size }

pub type BadCsv = bad_line(line: Int, reason: Text) | no_heartbeats

pub BadCsv is Shown {
  fn text(self) -> Text {
    match self {
      :bad_line(line, reason) => "line {line}: {reason}"
      :no_heartbeats => "it has no heartbeats"
    }
  }
}

// `next_chunk` returns the text a piece at a time, and then none.
pub fn read<E>(next_chunk: fn() -> List<u8>? fails E) -> (Event, List<Word>) {
  var importer = Importer { rows: csv.named_line_reader(',') }
  var lines = streams.LineReader.new_batching(system.no_limit)
  loop {
    has_lines = lines.next(() => next_chunk()) catch streams.LineTooLong(_) {
      panic("there's no limit")
    }

    if not has_lines { break }
    importer.add_lines(lines.line_with_ending())
  }

  importer.handle(importer.rows.end())
  importer.finish()
}

// Until the end, the regions are numbered in order of appearance. `rows` is the general reader, and
// `quick` takes what rows it can once the header is known.
type Importer {
  rows: csv.LineReader,
  quick: QuickRows? = none,
  lines_unseen: Size = 0,  // These are the lines that `rows` wasn't given.
  regions: Map<Text, Region> = Map(),
  seconds: Size = 0,
  encoded: List<u8> = [],  // These are the heartbeats, as a log holds them.
}

fn Importer.add_lines(edit self, text: [u8]) {
  var rest = text
  while not rest.is_empty() {
    // A block is as many whole lines as fit, or else one line.
    last = rest.first_items(max_block_size).find_last('\n') else rest.find_or_end('\n')
    block = rest.first_items(last + 1)
    rest = rest[block.size..]
    if @add_quickly(block) { continue }
    for line in block.split_inclusive('\n') { @handle(@rows.add_line(line)) }
  }
}

fn Importer.add_quickly(edit self, block: [u8]) -> Bool {
  if @rows.is_mid_row() { return false }
  edit quick = @quick else return false
  done = quick.read(block, edit @encoded) else return false
  @lines_unseen += done.rows
  @seconds = max(@seconds, done.seconds)
  true
}

// The event lasts until its last heartbeat. Its regions are sorted by name, since their order
// settles ties, and the order of the rows mustn't.
fn Importer.finish(take self) -> (Event, List<Word>) {
  if @encoded.is_empty() { fail BadCsv.no_heartbeats }

  names = @regions.keys().sorted()
  places = @regions.keys().map(name => names.partition_point(other => other < name))
  words = @encoded.load_le64s(word => {
    beat = Heartbeat.of(word)
    Heartbeat { ..beat, region: places[beat.region] }.word()
  })

  (Event { seconds: @seconds, regions: names.map(name => RegionName(name)) }, words)
}

fn Importer.handle(edit self, outcome: csv.LineResult) {
  match outcome {
    :row => @add_row()
    :need_input => {}
    :invalid(kind) => fail BadCsv.bad_line(@lines_unseen + @rows.error_line(), "{kind.message()}")
  }
}

fn Importer.add_row(edit self) {
  beat = Heartbeat {
    viewer: u32(@number("viewer", u32.max_value())),
    device: @number("device", max_devices - 1),
    second: @number("second", max_seconds - 1),
    region: @region(),
  }

  @encoded.put_le64(beat.word())
  @seconds = max(@seconds, beat.second + 1)
}

fn Importer.number(self, column: Str, highest: Int) -> Int {
  @cell(column).parse_digits_max(10, highest)
    else fail @problem("the {column} has to be a whole number from 0 to {highest}")
}

fn Importer.region(edit self) -> Region {
  name = copy @cell("region")
  if @regions.get(name) is some(known) { return known }

  if RegionName.of(name) is none {
    fail @problem("the region is blank or has a control character")
  }

  next = Region.of(@regions.size) else fail @problem("there are more than {max_regions} regions")
  if @regions.is_empty() { @quick = QuickRows.of(@rows.names) }
  if edit @quick is some(quick) { quick.add_region(name, next) }
  @regions[name] = next
  next
}

fn Importer.cell(self, column: Str) -> Str {
  @rows.get(column) else fail @problem("the header has no column named {column}")
}

fn Importer.problem(self, take reason: Text) -> BadCsv {
  :bad_line(@lines_unseen + @rows.line, reason)
}
