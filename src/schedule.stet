// Reads periods from CSV that has the columns period, from and to, in any order.
import csv
import io
import ./csv_input { csv_options, cut_short_reason, zeroed_reason }
import ./event { Length }
import ./period { Interval, Period }
import ./report { clock }

const columns: List<Text> = ["period", "from", "to"]
const max_rows = 10_000

pub type BadSchedule = bad_line(line: Int, reason: Text) | no_rows

pub BadSchedule is Shown {
  fn text(self) -> Text {
    match self {
      :bad_line(line, reason) => "line {line}: {reason}"
      :no_rows => "it has no rows"
    }
  }
}

// Returns the periods in order of first mention, for an event of this many seconds.
pub fn read(path: Path, seconds: Length) -> List<Period> {
  file = io.open(path)
  csv_input.unless_changed(file, () => {
    var input = file.reader(), reader = Reader { seconds }
    while csv_input.fill_line(edit input) {
      line = input.buffered().first_items(input.buffered().find_or_end('\n') + 1)
      reader.add_line(line)
      input.skip(line.size)
    }

    reader.finish()
  })
}

type Reader {
  seconds: Length,
  rows: csv.LineReader = csv.named_line_reader_with(csv_options),
  line_count: Size = 0,
  row_count: Size = 0,
  by_name: Map<Text, List<Interval>> = Map(),
}

fn Reader.add_line(edit self, line: [u8]) {
  @line_count += 1
  if csv_input.is_cut_short(line) { fail BadSchedule.bad_line(@line_count, cut_short_reason) }

  had_header = not @rows.names.is_empty()
  outcome = @rows.add_line(line)
  if csv_input.is_zeroed(line) { fail @problem(zeroed_reason) }
  @handle(outcome)
  if not had_header and not @rows.names.is_empty() { @check_header() }
}

fn Reader.finish(edit self) -> List<Period> {
  @handle(@rows.end())
  if @row_count == 0 { fail BadSchedule.no_rows }

  @by_name.map((name, rows) => Period.new(name, rows))
}

fn Reader.handle(edit self, outcome: csv.LineResult) {
  match outcome {
    :row => @add_row()
    :need_input => {}
    :invalid(kind) => fail BadSchedule.bad_line(@rows.error_line(), "{kind.message()}")
  }
}

fn Reader.check_header(self) {
  for column in columns {
    match @rows.names.count(name => name == column) {
      0 => fail @problem("the header has no column named {column}")
      1 => {}
      else => fail @problem("the header has two columns named {column}")
    }
  }
}

fn Reader.add_row(edit self) {
  if @row_count == max_rows {
    fail @problem("there are more than {max_rows.with_commas()} rows")
  }

  (name, from, to) = (@name(), @time("from"), @time("to"))
  if to > @seconds {
    fail @problem("\"to\" is too late, since the event ends at {clock(@seconds)}")
  }

  if from >= to { fail @problem("\"from\" has to be before \"to\"") }

  @by_name.get_or_insert(name, []).push(Interval { from: Int(from), to: Int(to) })
  @row_count += 1
}

fn Reader.name(self) -> Text {
  name = @cell("period")
  if name.is_blank() or name.chars.any(c => c.is_unsafe_to_print()) {
    fail @problem("the period is blank or has a control character")
  }

  if csv_input.unseen_end(name) is some(unseen) {
    fail @problem("the period \"{name}\" begins or ends with {unseen}")
  }

  name
}

fn Reader.time(self, column: Str) -> i128 {
  parse_time(@cell(column)) else fail @problem("\"{column}\" has to be whole seconds or H:MM:SS")
}

// A number that's too large to hold is still a time, and still after the end of any event.
fn parse_time(text: Str) -> i128? {
  match text.split(':').list() {
    [seconds] => i128(try seconds.parse_size_clamped())
    [hours, minutes, seconds] => {
      within_hour = 60 * (try parse_sixtieths(minutes)) + (try parse_sixtieths(seconds))
      3600 * i128(try hours.parse_size_clamped()) + within_hour
    }
    else => none
  }
}

fn parse_sixtieths(text: Str) -> Int? {
  if text.size == 2 { text.parse_digits_max(10, 59) } else { none }
}

fn Reader.cell(self, column: Str) -> Str { @rows.get(column) else panic("the header was checked") }

fn Reader.problem(self, take reason: Text) -> BadSchedule { :bad_line(@rows.line, reason) }
