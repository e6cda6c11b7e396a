// The plain version of reading CSV, which gives every row to the general reader.
import csv
import ./csv_input { BadCsv }
import ./event { Event, RegionName }
import ./heartbeat { Heartbeat }

pub fn read(text: [u8], length: Int?) -> (Event, List<Heartbeat>) {
  options = csv.Options { header_rules: csv.HeaderRules { duplicate_names: :last } }
  var rows = csv.named_line_reader_with(options)
  var found = List<(Heartbeat, Text)>(), names = Set<Text>()
  for i, line in text.split_inclusive('\n').list() {
    if line.last() != '\n' and line.size <= 1_048_576 {
      fail BadCsv.bad_line(
        i + 1,
        "this line has no ending, so the file may be cut short. If it's whole, add a line ending",
      )
    }

    if line.has(0) and line.size <= 1_048_576 {
      first_line = i + 1 - rows.unfinished_lines().count(byte => byte == '\n')
      fail BadCsv.bad_line(first_line, "this row has a zero byte, so the file may be damaged")
    }

    match rows.add_line(line) {
      :row => {
        viewer = u32(number(rows, "viewer", 4_294_967_295))
        device = number(rows, "device", 63)
        second = number(rows, "second", (length else 262_144) - 1)
        name = cell(rows, "region")
        if RegionName.of(name) is none {
          fail BadCsv.bad_line(rows.line, "the region is blank or has a control character")
        }

        if confusion(name) is some(reason) {
          fail BadCsv.bad_line(rows.line, "the region \"{name}\" {reason}")
        }

        names.add(copy name)
        if names.size > 256 {
          fail BadCsv.bad_line(rows.line, "there are more than 256 regions")
        }

        found.push((Heartbeat { viewer, device, second, region: 0 }, name))
      }
      :need_input => {}
      :invalid(kind) => fail BadCsv.bad_line(rows.error_line(), "{kind.message()}")
    }
  }

  if rows.end() is :invalid(kind) { fail BadCsv.bad_line(rows.error_line(), "{kind.message()}") }

  last = found.map(((beat, _)) => beat.second).max() else fail BadCsv.has_no("heartbeats")
  sorted = names.keys().sorted()
  beats =
    found.map(((beat, name)) => Heartbeat { ..beat, region: sorted.count(each => each < name) })
  (Event { seconds: length else (last + 1), regions: sorted.map(name => RegionName(name)) }, beats)
}

fn confusion(name: Str) -> Text? {
  chars = name.char_list()
  if chars[0].is_space() or chars[chars.size - 1].is_space() {
    return "begins or ends with white space"
  }

  for code in [0x200b, 0x2060, 0xfeff] {
    if Int(chars[0]) == code or Int(chars[chars.size - 1]) == code {
      return "begins or ends with the invisible character U+{code.hex(4).upper_ascii()}"
    }
  }

  if name.equals_no_case_ascii("everywhere") or name.equals_no_case_ascii("second") {
    return "has a name that --csv uses for another column"
  }

  none
}

fn number(rows: csv.LineReader, column: Str, highest: Int) -> Int {
  cell(rows, column).parse_digits_max(10, highest) else fail BadCsv.bad_line(
    rows.line,
    "the {column} has to be a whole number from 0 to {highest}",
  )
}

fn cell(rows: csv.LineReader, column: Str) -> Text {
  match rows.get_all(column) {
    [] => fail BadCsv.bad_line(rows.line, "the header has no column named {column}")
    [only] => only
    else => fail BadCsv.bad_line(rows.line, "the header has two columns named {column}")
  }
}
