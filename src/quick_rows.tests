// csv_log.tests compares its answers with a plain version's. These check that it takes the rows.

import ./heartbeat { Heartbeat }

fn taken(header: Str, row: Str) -> List<Heartbeat> {
  var quick =
    QuickRows.of(header.split(',').map(name => copy name)) else panic("it has the columns")
  for region, name in ["North", "Süd", "Central African Republic", "N"] {
    quick.add_region(name, region)
  }

  var encoded = List<u8>()
  _ = quick.read(row, edit encoded)
  encoded.load_le64s(word => Heartbeat.of(word))
}

const usual = "viewer,device,region,second"

expect taken(usual, "4294967295,63,Süd,262143\n")
  == [Heartbeat { viewer: u32.max_value(), device: 63, second: 262_143, region: 1 }]

expect taken(usual, "1,2,\"Central African Republic\",3\r\n")
  == [Heartbeat { viewer: 1, device: 2, second: 3, region: 2 }]

expect taken("second,note,region,device,viewer", "3,any text,North,2,12345678\n")
  == [Heartbeat { viewer: 12_345_678, device: 2, second: 3, region: 0 }]

expect taken(usual, "1,2,West,3\n").is_empty()
expect taken(usual, "1,2,Central American Republic,3\n").is_empty()
expect taken(usual, "1,2,Central Africxn Republic,3\n").is_empty()
expect QuickRows.of(["viewer", "device", "second"]) is none

expect taken(usual, "1,2,North,3\n4,5,West,6\n").is_empty()

test "rows can make up for each other's cells, and still aren't taken" {
  expect taken(
    usual,
    each(
      "1,2,North\n3,4,5,North,6\n",
      "1,2,North,3,4\n5,North,6\n",
      "1\r2,North,3,\n4,5,North,6\r\n",
    ),
  ).is_empty()
}

test "a block can be full of the shortest rows, or of separators" {
  expect taken(usual, "1,2,N,3\n".repeat(max_block_size / 8)).size == max_block_size / 8
  expect taken(usual, ",,,\n".repeat(max_block_size / 4)).is_empty()
}
