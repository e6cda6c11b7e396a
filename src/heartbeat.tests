expect Heartbeat { viewer: 1, device: 2, second: 3, region: 4 }.word() == 0x0000_0001_0800_0304

expect Heartbeat { viewer: 0xffff_ffff, device: 63, second: 262_143, region: 255 }.word()
  == 0xffff_ffff_ffff_ffff

test "words sort by viewer, then device, then second, then region" (a: Heartbeat, b: Heartbeat) {
  expect (a.word() < b.word())
    == ((a.viewer, a.device, a.second, a.region) < (b.viewer, b.device, b.second, b.region))
}
