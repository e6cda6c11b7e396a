// Reads one log's heartbeats, a block at a time, and names that log in any refusal.
import io
import ./event { Allowed }
import ./heartbeat { Word }
import ./joint { Renumbering }
import ./log_format {
  Block, Header, Malformed, checksum_size, decode_words, read_header, word_size,
}

const piece_size = 256  // A piece of a block stays in the nearest cache.

pub data BadLog { path: Text, reason: Malformed }

// A log whose header has been read and checked.
pub type OpenLog { pub readonly file: read io.File, pub readonly header: Header }

pub fn OpenLog.of(file: io.File) -> OpenLog {
  header = read_header(file) catch Malformed(reason) { fail BadLog { path: file.name, reason } }
  OpenLog { file, header }
}

fn OpenLog.refusal(self, reason: Malformed) -> BadLog { BadLog { path: @file.name, reason } }

// Returns where in the file the heartbeat at this position begins.
fn OpenLog.offset_of(self, position: Size) -> Size { @header.size + word_size * position }

// Returns a block's heartbeats as they are in the file, with nothing checked.
pub fn OpenLog.read_unchecked(self, block: Block) -> List<Word> {
  bytes =
    @file.read_exact(@offset_of(block.start), word_size * block.size) else fail @refusal(:cut_short)
  bytes.load_le64s(word => word)
}

pub fn OpenLog.read_checksum(self) -> u64 {
  bytes =
    @file.read_exact(@offset_of(@header.heartbeats), checksum_size) else fail @refusal(:cut_short)
  bytes.load_le64(0)
}

// Checks and renumbers a block's heartbeats, and passes them to `add` a piece at a time. Returns
// the block's share of the checksum.
pub fn OpenLog.read_block(
  self,
  block: Block,
  renumbering: Renumbering,
  edit buffer: [u8],
  add: fn(Allowed),
) -> u64 {
  edit bytes = buffer[..word_size * block.size]
  if @file.read_at(@offset_of(block.start), edit bytes) < bytes.size { fail @refusal(:cut_short) }

  var piece = [Word(0); piece_size]
  for done in 0..block.size by piece_size {
    edit words = piece[..min(piece_size, block.size - done)]
    if not decode_words(bytes[word_size * done..], renumbering.own, edit words) {
      i = words.find_where(word => not renumbering.own.allows(word)) else panic("one isn't allowed")
      fail @refusal(:outside_event(block.start + done + i + 1))
    }

    renumbering.apply(edit words)
    add(Allowed.of(renumbering.joint, words))
  }

  block.share(bytes, @header.heartbeats)
}
