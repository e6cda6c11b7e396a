// The rules that every CSV input is read by, whatever its columns.
import csv
import io
import unicode

// It's in bytes, and includes the line ending.
pub const max_row_size = 1 << 20

// Other columns may share a name. Each reader refuses a second column for one of its own fields.
pub const csv_options = csv.Options {
  max_row_bytes: max_row_size,
  header_rules: csv.HeaderRules { duplicate_names: :first },
}

pub const cut_short_reason =
  "this line has no ending, so the file may be cut short. If it's whole, add a line ending"

// A longer line isn't read to its end, and is refused for its size.
pub fn is_cut_short(line: [u8]) -> Bool { not line.ends_with("\n") and line.size <= max_row_size }

pub const zeroed_reason = "this row has a zero byte, so the file may be damaged"

// A block of zeros could hide whole rows inside one cell. A longer line is refused for its size.
pub fn is_zeroed(line: [u8]) -> Bool { line.has(0) and line.size <= max_row_size }

// The joiners U+200C and U+200D aren't here, since some scripts end words with one.
const invisible = [("\u{200b}", "U+200B"), ("\u{2060}", "U+2060"), ("\u{feff}", "U+FEFF")]

// Describes what a name begins or ends with, if nobody could see that it's there.
pub fn unseen_end(name: Str) -> Text? {
  if unicode.trim(name) != name { return "white space" }
  for (mark, code) in invisible {
    if name.starts_with(mark) or name.ends_with(mark) { return "the invisible character {code}" }
  }

  none
}

// Buffers a whole line, or enough to show that it's too long. Returns false if nothing is left.
pub fn fill_line(edit input: io.Reader) -> Bool {
  var searched = 0
  while searched <= max_row_size and input.fill(searched + 1) > searched {
    if input.buffered()[searched..].has('\n') { return true }
    searched = input.buffered().size
  }

  searched > 0
}

// A file that changes meanwhile is refused, since its rows could be a mix of old and new.
pub fn unless_changed<T: Owned, E>(file: io.File, read: fn() -> T fails E | io.Error) -> T {
  if file.stat().kind is not :file { return read() }

  file.fail_if_changed(read)
}
