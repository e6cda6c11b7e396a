import system { FakeDisk }
import ./heartbeat { Heartbeat }

with Fs, Disk, FileInfo, FileControl = FakeDisk.new()

pub const match_day = Event { seconds: 100, regions: ["North", "Süd"] }

pub fn word_at(second: Int, region: Int = 0) -> Word {
  Heartbeat { viewer: 1, device: 2, second, region }.word()
}

pub fn saved(words: [Word]) -> List<u8> {
  save("log", match_day, words.size, block => copy words[block.start..block.start + block.size])
  io.read("log")
}

pub fn with_checksum(bytes: [u8]) -> List<u8> { concat([bytes, crc.crc64(0, bytes).le_bytes()]) }

test "the bytes are as the format says" {
  expect saved([word_at(3, 1)]) == with_checksum(concat([
    "audsum2\n",
    [1, 0, 0, 0, 0, 0, 0, 0, 100, 0, 0, 0, 10, 0, 0, 0],
    "North\nSüd",
    [1, 3, 0, 8, 1, 0, 0, 0],
  ]))
}

test "a log of several blocks ends with the checksum of all the rest" {
  log = saved(List.filled_by(2 * default_block_size + 1, i => word_at(i % 100)))
  expect log == with_checksum(log[..log.size - 8])
}

test "a growing log moves its heartbeats up if it gains a region" {
  words = List.filled_by(7, i => word_at(i))
  file = io.open_to_write("growing")
  var growing = Growing.new(Event { seconds: 1, regions: ["Süd"] })
  for part in words.chunks(4) { growing.add(file, encode_words(part)) }
  growing.finish(file, match_day, [1], each(1, 3, 100))
  expect io.read("growing") == saved(List.filled_by(7, i => word_at(i, 1)))
}
