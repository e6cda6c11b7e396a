// Reads periods from CSV that has the columns period, from and to, in any order.
import io
import ./csv_input { BadCsv, Rows }
import ./event { Length }
import ./period { Interval, Period }
import ./report { clock }

const columns: List<Text> = ["period", "from", "to"]
const max_rows = 10_000

pub data BadSchedule { reason: BadCsv }

// Returns the periods in order of first mention, for an event of this many seconds.
pub fn read(path: Path, seconds: Length) -> List<Period> {
  file = io.open(path)
  csv_input.unless_changed(file, () => {
    var input = file.reader(), reader = Reader { seconds }
    while csv_input.fill_line(edit input) {
      line = input.buffered().first_items(input.buffered().find_or_end('\n') + 1)
      reader.add_line(line)
      input.skip(line.size)
    }

    reader.finish()
  }) catch BadCsv(reason) {
    fail BadSchedule { reason }
  }
}

type Reader {
  seconds: Length,
  rows: Rows = Rows.new(),
  row_count: Size = 0,
  by_name: Map<Text, List<Interval>> = Map(),
}

// The header is checked as soon as it's read, so its faults are reported at its own line.
fn Reader.add_line(edit self, line: [u8]) {
  had_header = @has_header()
  if @rows.add_line(line) {
    @add_row()
  } else if @has_header() and not had_header {
    for column in columns { @rows.check_column(column) }
  }
}

fn Reader.has_header(self) -> Bool { not @rows.columns().is_empty() }

fn Reader.finish(edit self) -> List<Period> {
  if @rows.end() { @add_row() }
  if @row_count == 0 { fail BadCsv.has_no("rows") }

  @by_name.map((name, rows) => Period.new(name, rows))
}

fn Reader.add_row(edit self) {
  if @row_count == max_rows {
    fail @rows.problem("there are more than {max_rows.with_commas()} rows")
  }

  (name, from, to) = (@rows.name("period"), @time("from"), @time("to"))
  if to > @seconds {
    fail @rows.problem("\"to\" is too late, since the event ends at {clock(@seconds)}")
  }

  if from >= to { fail @rows.problem("\"from\" has to be before \"to\"") }

  @by_name.get_or_insert(name, []).push(Interval { from: Int(from), to: Int(to) })
  @row_count += 1
}

fn Reader.time(self, column: Str) -> i128 {
  parse_time(@rows.cell(column))
    else fail @rows.problem("\"{column}\" has to be whole seconds or H:MM:SS")
}

// A number that's too large to hold is still a time, and still after the end of any event.
fn parse_time(text: Str) -> i128? {
  match text.split(':').list() {
    [seconds] => i128(try seconds.parse_size_clamped())
    [hours, minutes, seconds] => {
      within_hour = 60 * (try parse_sixtieths(minutes)) + (try parse_sixtieths(seconds))
      3600 * i128(try hours.parse_size_clamped()) + within_hour
    }
    else => none
  }
}

fn parse_sixtieths(text: Str) -> Int? {
  if text.size == 2 { text.parse_digits_max(10, 59) } else { none }
}
