// Brings each viewer's heartbeats together, out of a log that's in any order.
//
// Each thread deals the heartbeats that it reads into its own shards, by a hash of the viewer.
// Later a thread reads one shard from all of them. No thread writes to another's memory.
import ./compact { Format, Record, in_shard }
import ./event { Allowed, Event }
import ./heartbeat { Word }
import ./kept_records { Records }
import ./kept_words { Words }
import ./staging { Shard }

const piece_size = 256

// One thread's part of every shard. A heartbeat is kept as a record if it fits the format, and
// otherwise as a word.
pub type Shards {
  pub readonly event: Event,
  pub readonly records: Records?,
  pub readonly words: Words,

  // These are scratch space for one piece.
  chosen: List<Shard> = List.filled(piece_size, 0),
  encoded: List<Record> = List.filled(piece_size, 0),
  misfits: List<Word> = [],
}
  claim every word in @words.heartbeats { @event.allows(word) }
  claim if @records is some(records) {
    records.format.is_for(@event) and every word in records.heartbeats { @event.allows(word) }
  }

// All that have been added, in no particular order.
pub spec fn Shards.heartbeats(self) -> [Word] {
  if @records is some(records) { @words.heartbeats + records.heartbeats } else { @words.heartbeats }
}

pub spec fn heartbeats_in(parts: [Shards]) -> [Word] { parts.flat_map(part => part.heartbeats()) }

pub fn Shards.format(self) -> Format? { @records?.format }

// The sample only decides how few bits the heartbeats are kept in.
pub fn Shards.new(event: Event, sample: [Word]) -> Shards {
  claim identical(result.event, event), result.heartbeats().size == 0

  records = Format.choose(event, sample).map(format => Records.new(format))
  Shards { event, records, words: Words.new() }
}

pub fn Shards.add(edit self, allowed: Allowed) {
  require allowed.event.seconds == @event.seconds, allowed.event.regions.size == @event.regions.size
  claim is_permutation(@heartbeats(), (old self).heartbeats() + allowed.words)

  words = allowed.words
  var at = 0
  while at < words.size {
    invariant is_permutation(@heartbeats(), (old self).heartbeats() + words[..at])

    end = min(at + piece_size, words.size)
    @add_piece(words[at..end])
    at = end
  }
}

inline fn Shards.add_piece(edit self, words: [Word]) {
  proved require every word in words { @event.allows(word) }
  claim is_permutation(@heartbeats(), (old self).heartbeats() + words)

  edit chosen = @chosen[..words.size]
  edit records = @records else {
    @words.add(words, edit chosen)
    return
  }

  edit encoded = @encoded[..words.size]
  if records.format.encode(words, edit chosen, edit encoded) {
    records.add(chosen, encoded, proof_only(words))
    return
  }

  size = set_misfits_aside(records.format, words, edit chosen, edit encoded, edit @misfits)
  spec format = records.format
  proof permutation_partition(words, word => format.fits(word), word => not format.fits(word))
  records.add(chosen[..size], encoded[..size], proof_only(fitting(format, words)))
  @words.add(@misfits, edit chosen[..@misfits.size])
}

spec fn fitting(format: Format, words: [Word]) -> [Word] { words.filter(word => format.fits(word)) }

// Moves the shards and records of the heartbeats that fit to the front, and returns how many do.
fn set_misfits_aside(
  format: Format,
  words: [Word],
  edit shards: [Shard],
  edit records: [Record],
  edit misfits: List<Word>,
) -> Size {
  require shards.size == words.size, records.size == words.size
  proved require format.encodes(words, shards, records)
  claim result <= words.size
  claim format.encodes(fitting(format, words), shards[..result], records[..result])
  claim misfits == words.filter(word => not format.fits(word))

  var size = 0
  misfits.clear()
  for i, word in words {
    invariant size <= i,
      format.encodes(fitting(format, words[..i]), shards[..size], records[..size])
    invariant every k in i..words.size {
      shards[k] == (old shards)[k] and records[k] == (old records)[k]
    }

    (shards[size], records[size]) = (shards[i], records[i])
    if format.fits(word) { size += 1 } else { misfits.push(word) }
  }

  size
}

pub fn Shards.size(self, shard: Shard) -> Size {
  claim result == in_shard(@heartbeats(), shard).size

  @words.size(shard) + (@records?.size(shard) else 0)
}

// Adds all of the shard's heartbeats to `list`.
pub fn Shards.list(self, shard: Shard, edit list: List<Word>) {
  claim list == old list + in_shard(@heartbeats(), shard)

  @words.list(shard, edit list)
  if @records is some(records) { records.list(shard, edit list) }
}

// These two take every thread's part of a shard.
pub fn size_in(parts: [Shards], shard: Shard) -> Size {
  claim result == in_shard(heartbeats_in(parts), shard).size

  var size = 0
  for done, part in parts {
    invariant size == in_shard(heartbeats_in(parts[..done]), shard).size

    size += part.size(shard)
  }

  size
}

pub fn list_in(parts: [Shards], shard: Shard, edit list: List<Word>) {
  claim list == in_shard(heartbeats_in(parts), shard)

  list.clear()
  for done, part in parts {
    invariant list == in_shard(heartbeats_in(parts[..done]), shard)

    part.list(shard, edit list)
  }
}

pub proof fn all_are_allowed(parts: [Shards], event: Event) {
  require every part in parts { part.event == event }
  claim every word in heartbeats_in(parts) { event.allows(word) }
}
