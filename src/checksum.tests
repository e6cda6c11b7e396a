expect share("123456789", 0) == 0x995d_c9bb_df19_39fa  // This is the standard's check value.

test "the shares make up the whole's checksum, however it's divided" (parts: List<List<u8>>) {
  whole = parts.flatten()
  var sum: u64 = 0, after = whole.size
  for part in parts {
    after -= part.size
    sum ^= share(part, after)
  }

  expect sum == crc.crc64(0, whole)
}
