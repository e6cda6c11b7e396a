// csv_log.tests compares its answers with a plain version's. These check that it takes the rows,
// and isn't fooled by ones that are nearly the same.

import random
import ./heartbeat { Heartbeat }

fn knowing(header: Str, regions: [Text]) -> QuickRows {
  var quick =
    QuickRows.of(header.split(',').map(name => copy name)) else panic("it has the columns")
  for region, name in regions { quick.add_region(name, region) }
  quick
}

fn taken(header: Str, row: Str) -> List<Heartbeat> {
  var quick = knowing(header, ["North", "Süd", "Central African Republic", "N"])
  quick.beats_in(row)
}

fn QuickRows.beats_in(edit self, block: [u8]) -> List<Heartbeat> {
  var encoded = List<u8>()
  _ = @read(block, edit encoded)
  encoded.load_le64s(word => Heartbeat.of(word))
}

const usual = "viewer,device,region,second"

expect taken(usual, "4294967295,63,Süd,262143\n")
  == [Heartbeat { viewer: u32.max_value(), device: 63, second: 262_143, region: 1 }]

expect taken(usual, "1,2,\"Central African Republic\",3\r\n")
  == [Heartbeat { viewer: 1, device: 2, second: 3, region: 2 }]

expect taken("second,note,region,device,viewer", "3,any text,North,2,12345678\n")
  == [Heartbeat { viewer: 12_345_678, device: 2, second: 3, region: 0 }]

expect taken(usual, "1,2,West,3\n").is_empty()
expect taken(usual, "1,2,Central American Republic,3\n").is_empty()
expect taken(usual, "1,2,Central Africxn Republic,3\n").is_empty()
expect QuickRows.of(["viewer", "device", "second"]) is none

expect taken(usual, "1,2,North,3\n4,5,West,6\n").is_empty()

test "rows can make up for each other's cells, and still aren't taken" {
  expect taken(
    usual,
    each(
      "1,2,North\n3,4,5,North,6\n",
      "1,2,North,3,4\n5,North,6\n",
      "1\r2,North,3,\n4,5,North,6\r\n",
    ),
  ).is_empty()
}

test "a block can be full of the shortest rows, or of separators" {
  expect taken(usual, "1,2,N,3\n".repeat(max_block_size / 8)).size == max_block_size / 8
  expect taken(usual, ",,,\n".repeat(max_block_size / 4)).is_empty()
}

test "a number is read as parse_digits reads it, whatever byte is at any place in it" {
  set_time_limit(120s)
  var quick = knowing(usual, ["N"])
  (column, digits) = each((0, "04294967295"), (1, "00000063"), (3, "00262143"))
  for size in 1..=digits.size {
    for place in 0..size {
      for byte in 0..256 {
        var cells = ["1", "2", "N", "3"].map(cell => copy cell.bytes)
        cells[column] = copy digits.bytes.last_items(size)
        cells[column][place] = u8(byte)
        beats = quick.beats_in(concat([cells.join(","), "\n"]))
        if cells[column].ends_with("\r") and column == 3 { cells[column].pop() }
        expect beats == plainly(cells)
      }
    }
  }
}

fn plainly(cells: [List<u8>]) -> List<Heartbeat> {
  viewer = cells[0].parse_digits_max(10, 4_294_967_295) else return []
  device = cells[1].parse_digits_max(10, 63) else return []
  second = cells[3].parse_digits_max(10, 262_143) else return []
  [Heartbeat { viewer: u32(viewer), device, second, region: 0 }]
}

// It's told of the first half of the names, and has to take just those, each as itself.
fn expect_told_apart(names: [Text]) {
  known = names[..names.size / 2]
  var quick = knowing(usual, known)
  for region, name in names {
    for cell in [copy name, "\"{name}\""] {
      found = quick.beats_in("1,2,{cell},3\n").map(beat => beat.region)
      if region < known.size { expect found == [region] } else { expect found.is_empty() }
    }
  }
}

// There are so many of each that some share a place in the hash table, whatever the hash.
test "regions of any size are told apart by a byte or two, wherever those are" {
  set_time_limit(120s)
  size = each(2..=20)
  var rng = random.new(size)
  for place in 0..size - 1 {
    var names = Set<Text>()
    while names.size < 120 {
      pair = "{Char(u8('0' + rng.below(75)))}{Char(u8('0' + rng.below(75)))}"
      names.add("{"x".repeat(place)}{pair}{"x".repeat(size - 2 - place)}")
    }

    expect_told_apart(names.keys())
  }
}

test "regions are told apart by their sizes alone" {
  filler = each("0", "x")
  names = List.filled_by(24, i => "{filler.repeat(i * 7 % 24)}x")
  expect_told_apart(each(copy names, names.reversed()))
}
