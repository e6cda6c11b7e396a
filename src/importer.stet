// Reads heartbeats from CSV that has the columns viewer, device, region and second, in any order.
import csv
import ./csv_input { csv_options, cut_short_reason, zeroed_reason }
import ./event { Event, Length, RegionName }
import ./heartbeat { Heartbeat, Region, max_devices, max_regions, max_seconds }
import ./log_file { renumber }
import ./quick_rows { QuickRows, max_block_size }
import ./report

const field_names: List<Text> = ["viewer", "device", "region", "second"]

pub type BadCsv = bad_line(line: Int, reason: Text) | cut_short(line: Int) | no_heartbeats

pub BadCsv is Shown {
  fn text(self) -> Text {
    match self {
      :bad_line(line, reason) => "line {line}: {reason}"
      :cut_short(line) => "line {line}: {cut_short_reason}"
      :no_heartbeats => "it has no heartbeats"
    }
  }
}

// Regions are numbered in order of appearance, until they're sorted. `rows` is the general reader,
// and `quick` takes what rows it can once there's been one.
pub type Importer {
  length: Length?,  // This is the event's, if it was given.
  rows: csv.LineReader = csv.named_line_reader_with(csv_options),
  quick: QuickRows? = none,
  lines: Size = 0,
  lines_unseen: Size = 0,  // These are the lines that `rows` wasn't given.
  regions: Map<Text, Region> = Map(),
  seconds: Size = 0,
  pub encoded: List<u8> = [],  // These are the heartbeats, as a log holds them.
}

pub fn Importer.new(length: Length?) -> Importer { Importer { length } }

pub fn Importer.has_rows(self) -> Bool { not @regions.is_empty() }

fn Importer.most_seconds(self) -> Length { @length else max_seconds }

// Returns as many whole lines as fit in `most` bytes, or else one line.
pub fn first_lines(text: [u8], most: Size) -> [u8] {
  last = text.first_items(most).find_last('\n') else text.find_or_end('\n')
  text.first_items(last + 1)
}

// A line may lack its ending only if it's the last of all, or is already over `max_row_size`.
// Either way it's refused.
pub fn Importer.add_lines(edit self, text: [u8]) {
  var rest = text
  while not rest.is_empty() {
    block = first_lines(rest, max_block_size)
    rest = rest[block.size..]
    if @add_quickly(block) { continue }
    for line in block.split_inclusive('\n') {
      @lines += 1
      if csv_input.is_cut_short(line) { fail BadCsv.cut_short(@lines) }
      outcome = @rows.add_line(line)
      if csv_input.is_zeroed(line) { fail @problem(zeroed_reason) }
      @handle(outcome)
    }
  }
}

fn Importer.add_quickly(edit self, block: [u8]) -> Bool {
  if @rows.is_mid_row() { return false }
  edit quick = @quick else return false
  start = @encoded.size
  done = quick.read(block, edit @encoded) else return false
  if done.seconds > @most_seconds() {
    @encoded.truncate(start)
    return false
  }

  @lines += done.rows
  @lines_unseen += done.rows
  @seconds = max(@seconds, done.seconds)
  true
}

// What another thread needs, to read lines from further on.
pub type Template { header: Text, length: Length?, regions: Map<Text, Region>, quick: QuickRows? }

pub fn Importer.template(self) -> Template {
  require @has_rows()

  // The other columns are only counted, so they can go without names.
  header = @rows.names.map(name => if field_names.has(name) { name[..] } else { "" }).join(",")
  Template { header, length: @length, regions: @regions, quick: @quick }
}

// Some lines that were read apart from the rest. They have their own numbers for any new regions.
pub type Chunk { lines: Size, regions: List<Text>, seconds: Size, encoded: List<u8> }

// Reads lines, supposing that they don't begin inside a quoted cell. Returns none if they end
// inside one, or anything is wrong with them.
pub fn Template.read(self, text: [u8]) -> Chunk? {
  var importer = Importer { length: @length, regions: @regions, quick: @quick }
  if importer.rows.add_line(@header) is not :need_input { return none }
  importer.encoded.reserve(text.size / 2)
  importer.add_lines(text) catch BadCsv(_) { return none }
  if importer.rows.is_mid_row() { return none }

  Chunk {
    lines: importer.lines,
    regions: importer.regions.keys(),
    seconds: importer.seconds,
    encoded: take importer.encoded,
  }
}

// Adds the chunk that comes next. If it returns false it has done nothing, and needs `add_lines`.
pub fn Importer.add_chunk(edit self, take chunk: Chunk) -> Bool {
  new_regions = chunk.regions.count(name => not @regions.has(name))
  if @rows.is_mid_row() or @regions.size + new_regions > max_regions { return false }

  renumber(edit chunk.encoded, chunk.regions.map(name => @regions.get(name) else @add_region(name)))
  if @encoded.is_empty() { @encoded = take chunk.encoded } else { @encoded.extend(chunk.encoded) }
  @lines += chunk.lines
  @lines_unseen += chunk.lines
  @seconds = max(@seconds, chunk.seconds)
  true
}

// Ends the input.
pub fn Importer.finish(edit self) {
  @handle(@rows.end())
  if not @has_rows() { fail BadCsv.no_heartbeats }
}

// The event so far. There has to have been a heartbeat.
pub fn Importer.event(self) -> Event {
  Event { seconds: @length else @seconds, regions: @regions.keys().map(name => RegionName(name)) }
}

// Numbers the regions by name, since their order settles ties, and the order of the rows mustn't.
// Returns the new number of each.
pub fn Importer.sort_regions(edit self) -> List<Region> {
  old_order = @regions.keys()
  @regions.clear()
  for name in old_order.sorted() { _ = @add_region(name) }
  numbers = old_order.map(name => @regions[name])
  renumber(edit @encoded, numbers)
  numbers
}

fn Importer.handle(edit self, outcome: csv.LineResult) {
  match outcome {
    :row => @add_row()
    :need_input => {}
    :invalid(kind) => fail BadCsv.bad_line(@lines_unseen + @rows.error_line(), "{kind.message()}")
  }
}

fn Importer.add_row(edit self) {
  beat = Heartbeat {
    viewer: u32(@number("viewer", u32.max_value())),
    device: @number("device", max_devices - 1),
    second: @number("second", @most_seconds() - 1),
    region: @region(),
  }

  @encoded.put_le64(beat.word())
  @seconds = max(@seconds, beat.second + 1)
}

fn Importer.number(self, column: Str, highest: Int) -> Int {
  @cell(column).parse_digits_max(10, highest)
    else fail @problem("the {column} has to be a whole number from 0 to {highest}")
}

fn Importer.region(edit self) -> Region {
  name = copy @cell("region")
  if @regions.get(name) is some(known) { return known }

  if RegionName.of(name) is none {
    fail @problem("the region is blank or has a control character")
  }

  // These aren't part of RegionName, since an old log may have such names.
  if csv_input.unseen_end(name) is some(unseen) {
    fail @problem("the region \"{name}\" begins or ends with {unseen}")
  }

  if report.csv_titles.has(name.lower_ascii()) {
    fail @problem("the region \"{name}\" has a name that --csv uses for another column")
  }

  if @regions.size == max_regions { fail @problem("there are more than {max_regions} regions") }
  @add_region(name)
}

fn Importer.add_region(edit self, name: Str) -> Region {
  region = Region(@regions.size)
  if region == 0 { @quick = QuickRows.of(@rows.names) }
  if edit @quick is some(quick) { quick.add_region(name, region) }
  @regions[copy name] = region
  region
}

fn Importer.cell(self, column: Str) -> Str {
  if not @has_rows() and @rows.get_all(column).size > 1 {
    fail @problem("the header has two columns named {column}")
  }

  @rows.get(column) else fail @problem("the header has no column named {column}")
}

fn Importer.problem(self, take reason: Text) -> BadCsv {
  :bad_line(@lines_unseen + @rows.line, reason)
}
