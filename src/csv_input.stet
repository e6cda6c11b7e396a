// Reads CSV a line at a time, by the rules that every CSV input has, whatever its columns.
import csv
import io
import unicode
import ./event { is_printable_name }

// It's in bytes, and includes the line ending.
pub const max_row_size = 1 << 20

// Ignored columns may share a name. `Rows.check_column` refuses that for one that's read.
const csv_options = csv.Options {
  max_row_bytes: max_row_size,
  header_rules: csv.HeaderRules { duplicate_names: :first },
}

pub type BadCsv = bad_line(line: Int, reason: Text) | has_no(what: Text)

pub BadCsv is Shown {
  fn text(self) -> Text {
    match self {
      :bad_line(line, reason) => "line {line}: {reason}"
      :has_no(what) => "it has no {what}"
    }
  }
}

// Turns lines into a header and rows, and holds the latest row.
pub type Rows {
  reader: csv.LineReader = csv.named_line_reader_with(csv_options),
  pub readonly lines: Size = 0,
  lines_skipped: Size = 0,  // These are among `lines`, but `reader` wasn't given them.
}

pub fn Rows.new() -> Rows { Rows {} }

// Returns whether the line completes a row. It may lack its ending only if it's the last of all, or
// is already over `max_row_size`. Either way it's refused.
pub fn Rows.add_line(edit self, line: [u8]) -> Bool {
  @lines += 1

  // A longer line isn't read to its end, and the reader refuses it for its size.
  fits = line.size <= max_row_size
  if fits and not line.ends_with("\n") {
    fail BadCsv.bad_line(
      @lines,
      "this line has no ending, so the file may be cut short. If it's whole, add a line ending",
    )
  }

  // A block of zeros could hide whole rows inside one cell. It's reported where its row begins,
  // which the reader only knows once it has the line, and in place of the reader's own complaint.
  outcome = @reader.add_line(line)
  if fits and line.has(0) {
    fail @problem("this row has a zero byte, so the file may be damaged")
  }

  @is_row(outcome)
}

// Ends the input, and returns whether that completes a row.
pub fn Rows.end(edit self) -> Bool { @is_row(@reader.end()) }

fn Rows.is_row(self, outcome: csv.LineResult) -> Bool {
  match outcome {
    :row => true
    :need_input => false
    :invalid(kind) =>
      fail BadCsv.bad_line(@lines_skipped + @reader.error_line(), "{kind.message()}")
  }
}

// Counts lines that were read some other way, so that later ones get the right numbers.
pub fn Rows.skip_lines(edit self, count: Size) {
  @lines += count
  @lines_skipped += count
}

pub fn Rows.is_mid_row(self) -> Bool { @reader.is_mid_row() }

// There are none until the header has been read.
pub fn Rows.columns(self) -> [Text] { @reader.names }

pub fn Rows.check_column(self, column: Str) {
  match @columns().count(name => name == column) {
    0 => fail @problem("the header has no column named {column}")
    1 => {}
    else => fail @problem("the header has two columns named {column}")
  }
}

pub fn Rows.cell(self, column: Str) -> Str {
  @reader.get(column) else panic("the column was checked")
}

// Returns the name of a region or a period, from the column that's called that.
pub fn Rows.name(self, column: Str) -> Text {
  name = @cell(column)
  if not is_printable_name(name) {
    fail @problem("the {column} is blank or has a control character")
  }

  if unseen_end(name) is some(unseen) {
    fail @problem("the {column} \"{name}\" begins or ends with {unseen}")
  }

  name
}

// Blames the line where the latest row or the header begins.
pub fn Rows.problem(self, take reason: Text) -> BadCsv {
  :bad_line(@lines_skipped + @reader.line, reason)
}

// The joiners U+200C and U+200D aren't here, since some scripts end words with one.
const invisible = [("\u{200b}", "U+200B"), ("\u{2060}", "U+2060"), ("\u{feff}", "U+FEFF")]

// Describes what a name begins or ends with, if nobody could see that it's there.
fn unseen_end(name: Str) -> Text? {
  if unicode.trim(name) != name { return "white space" }
  for (mark, code) in invisible {
    if name.starts_with(mark) or name.ends_with(mark) { return "the invisible character {code}" }
  }

  none
}

// Buffers a whole line, or enough to show that it's too long. Returns false if nothing is left.
pub fn fill_line(edit input: io.Reader) -> Bool {
  var searched = 0
  while searched <= max_row_size and input.fill(searched + 1) > searched {
    if input.buffered()[searched..].has('\n') { return true }
    searched = input.buffered().size
  }

  searched > 0
}

// A file that changes meanwhile is refused, since its rows could be a mix of old and new.
pub fn unless_changed<T: Owned, E>(file: io.File, read: fn() -> T fails E | io.Error) -> T {
  if file.stat().kind is not :file { return read() }

  file.fail_if_changed(read)
}
