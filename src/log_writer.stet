// Saves a log. `generate` uses `save`, which makes the blocks on all cores. `convert` uses
// `Growing` to write as it reads, or `save_encoded` where it has had to hold the heartbeats in
// memory.
import cores
import crc
import io
import ./checksum
import ./event { Event }
import ./heartbeat { Region, Word }
import ./log_format {
  Block, blocks, default_block_size, encode_header, encode_words, renumber, word_size,
}

const blocks_per_write = 1024

// Saves the whole log or none of it. `words_in` supplies each block.
pub fn save(path: Path, event: Event, heartbeats: Size, words_in: pure fn(Block) -> List<Word>) {
  io.save_with(path, add => {
    header = encode_header(event, heartbeats)
    add(header)
    var sum = checksum.share(header, word_size * heartbeats)
    for group in blocks(heartbeats).chunks(blocks_per_write) {
      parts = cores.map(group, block => {
        encoded = encode_words(words_in(block))
        (block.share(encoded, heartbeats), encoded)
      })

      for (share, encoded) in parts {
        add(encoded)
        sum ^= share
      }
    }

    add(sum.le_bytes())
  })
}

// Saves heartbeats that are already as a log holds them.
pub fn save_encoded(path: Path, event: Event, encoded: [u8]) {
  io.save_with(path, add => {
    header = encode_header(event, encoded.size / word_size)
    add(header)
    add(encoded)
    add(crc.crc64(crc.crc64(0, header), encoded).le_bytes())
  })
}

// A log that's written as its heartbeats come, before its header is known. They go after the room
// that the header seems likely to need. `sum` is their checksum so far.
pub type Growing { start: Size, size: Size = 0, sum: u64 = 0 }

pub fn Growing.new(likely: Event) -> Growing { Growing { start: encode_header(likely, 0).size } }

pub fn Growing.add(edit self, file: io.File, encoded: [u8]) {
  file.write_at(@start + @size, encoded)
  @size += encoded.size
  @sum = crc.crc64(@sum, encoded)
}

// Writes the header and the checksum. The event has the likely one's regions, and perhaps more. If
// so, the heartbeats have to move up, and `numbers` has the new number of each region.
pub fn Growing.finish(
  self,
  file: io.File,
  event: Event,
  numbers: [Region],
  block_size: Size = default_block_size,
) {
  heartbeats = @size / word_size
  header = encode_header(event, heartbeats)
  var sum = @sum
  if header.size > @start {
    sum = 0
    for block in reverse blocks(heartbeats, block_size) {
      at = word_size * block.start
      var encoded =
        file.read_exact(@start + at, word_size * block.size) else fail file.error(:changed)
      renumber(edit encoded, numbers)
      file.write_at(header.size + at, encoded)
      sum ^= block.share(encoded, heartbeats)
    }
  }

  file.write_at(0, header)
  file.write_at(header.size + @size, (checksum.share(header, @size) ^ sum).le_bytes())
}
