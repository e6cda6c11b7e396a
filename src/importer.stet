// Reads heartbeats from CSV that has the columns viewer, device, region and second, in any order.
import ./csv_input { BadCsv, Rows }
import ./event { Event, Length, RegionName }
import ./heartbeat { Heartbeat, Region, max_devices, max_regions, max_seconds }
import ./log_format { renumber }
import ./quick_rows { QuickRows, max_block_size }
import ./report

const field_names: List<Text> = ["viewer", "device", "region", "second"]

// Regions are numbered in order of appearance, until they're sorted. `rows` is the general reader,
// and `quick` takes what rows it can once there's been one.
pub type Importer {
  length: Length?,  // This is the event's, if it was given.
  rows: Rows = Rows.new(),
  quick: QuickRows? = none,
  regions: Map<Text, Region> = Map(),
  seconds: Size = 0,
  pub encoded: List<u8> = [],  // These are the heartbeats, as a log holds them.
}

pub fn Importer.new(length: Length?) -> Importer { Importer { length } }

pub fn Importer.has_rows(self) -> Bool { not @regions.is_empty() }

fn Importer.most_seconds(self) -> Length { @length else max_seconds }

// Returns as many whole lines as fit in `most` bytes, or else one line.
pub fn first_lines(text: [u8], most: Size) -> [u8] {
  last = text.first_items(most).find_last('\n') else text.find_or_end('\n')
  text.first_items(last + 1)
}

pub fn Importer.add_lines(edit self, text: [u8]) {
  var rest = text
  while not rest.is_empty() {
    block = first_lines(rest, max_block_size)
    rest = rest[block.size..]
    if @add_quickly(block) { continue }
    for line in block.split_inclusive('\n') {
      if @rows.add_line(line) { @add_row() }
    }
  }
}

fn Importer.add_quickly(edit self, block: [u8]) -> Bool {
  if @rows.is_mid_row() { return false }
  edit quick = @quick else return false
  start = @encoded.size
  done = quick.read(block, edit @encoded) else return false
  if done.seconds > @most_seconds() {
    @encoded.truncate(start)
    return false
  }

  @rows.skip_lines(done.rows)
  @seconds = max(@seconds, done.seconds)
  true
}

// What another thread needs, to read lines from further on.
pub type Template { header: Text, length: Length?, regions: Map<Text, Region>, quick: QuickRows? }

pub fn Importer.template(self) -> Template {
  require @has_rows()

  // The other columns are only counted, so they can go without names.
  names = @rows.columns().map(name => if field_names.has(name) { name[..] } else { "" })
  Template { header: "{names.join(",")}\n", length: @length, regions: @regions, quick: @quick }
}

// Some lines that were read apart from the rest. They have their own numbers for any new regions.
pub type Chunk { lines: Size, regions: List<Text>, seconds: Size, encoded: List<u8> }

// Reads lines, supposing that they don't begin inside a quoted cell. Returns none if they end
// inside one, or anything is wrong with them.
pub fn Template.read(self, text: [u8]) -> Chunk? {
  var importer = Importer { length: @length, regions: @regions, quick: @quick }
  _ = importer.rows.add_line(@header) catch BadCsv(_) { return none }
  importer.encoded.reserve(text.size / 2)
  importer.add_lines(text) catch BadCsv(_) { return none }
  if importer.rows.is_mid_row() { return none }

  Chunk {
    lines: importer.rows.lines - 1,  // The header isn't one of the chunk's.
    regions: importer.regions.keys(),
    seconds: importer.seconds,
    encoded: take importer.encoded,
  }
}

// Adds the chunk that comes next. If it returns false it has done nothing, and needs `add_lines`.
pub fn Importer.add_chunk(edit self, take chunk: Chunk) -> Bool {
  new_regions = chunk.regions.count(name => not @regions.has(name))
  if @rows.is_mid_row() or @regions.size + new_regions > max_regions { return false }

  renumber(edit chunk.encoded, chunk.regions.map(name => @regions.get(name) else @add_region(name)))
  if @encoded.is_empty() { @encoded = take chunk.encoded } else { @encoded.extend(chunk.encoded) }
  @rows.skip_lines(chunk.lines)
  @seconds = max(@seconds, chunk.seconds)
  true
}

// Ends the input.
pub fn Importer.finish(edit self) {
  if @rows.end() { @add_row() }
  if not @has_rows() { fail BadCsv.has_no("heartbeats") }
}

// The event so far. There has to have been a heartbeat.
pub fn Importer.event(self) -> Event {
  Event { seconds: @length else @seconds, regions: @regions.keys().map(name => RegionName(name)) }
}

// Numbers the regions by name, since their order settles ties, and the order of the rows mustn't.
// Returns the new number of each.
pub fn Importer.sort_regions(edit self) -> List<Region> {
  old_order = @regions.keys()
  @regions.clear()
  for name in old_order.sorted() { _ = @add_region(name) }
  numbers = old_order.map(name => @regions[name])
  renumber(edit @encoded, numbers)
  numbers
}

fn Importer.add_row(edit self) {
  beat = Heartbeat {
    viewer: u32(@number("viewer", u32.max_value())),
    device: @number("device", max_devices - 1),
    second: @number("second", @most_seconds() - 1),
    region: @region(),
  }

  @encoded.put_le64(beat.word())
  @seconds = max(@seconds, beat.second + 1)
}

fn Importer.number(self, column: Str, highest: Int) -> Int {
  @cell(column).parse_digits_max(10, highest)
    else fail @rows.problem("the {column} has to be a whole number from 0 to {highest}")
}

fn Importer.region(edit self) -> Region {
  if @regions.get(@cell("region")) is some(known) { return known }

  name = @rows.name("region")
  if report.seconds_csv_titles.has(name.lower_ascii()) {
    fail @rows.problem("the region \"{name}\" has a name that --csv uses for another column")
  }

  if @regions.size == max_regions {
    fail @rows.problem("there are more than {max_regions} regions")
  }

  @add_region(name)
}

fn Importer.add_region(edit self, name: Str) -> Region {
  region = Region(@regions.size)
  if region == 0 { @quick = QuickRows.of(@rows.columns()) }
  if edit @quick is some(quick) { quick.add_region(name, region) }
  @regions[copy name] = region
  region
}

// The header is checked as the first row is read, so its faults are reported at that row.
fn Importer.cell(self, column: Str) -> Str {
  if not @has_rows() { @rows.check_column(column) }
  @rows.cell(column)
}
