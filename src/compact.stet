// Fits most of a log's heartbeats into 32 bits or fewer, once their shard is known.
//
// Viewers are numbered in *batches* of one for each shard, so a shard and a batch give the viewer.
// A *record* is a heartbeat's second, below a *key* that numbers its device, batch and region. The
// format only has room for the batches and devices that a sample of the log suggests. That decides
// nothing but speed, since a heartbeat that doesn't fit is kept as a whole word.
import masks
import ./event { Event }
import ./heartbeat {
  Heartbeat, Viewer, Word, device_of, max_devices, max_regions, max_seconds, region_of, second_of,
  source_of, viewer_of,
}
import ./staging { Shard, page_size, shard_bits, shard_count }

part proofs/compact, proofs/packing

const lanes = 16
const max_width = 32
const batch_count = 1 << (32 - shard_bits)

// A table that has a place for every key has to stay small.
const max_key_bits = 18
pub const max_keys = 1 << max_key_bits

pub type Record = u32
pub type Key = u32 where it < max_keys

// The bits in a record. It's even, so that a page packs into whole vectors.
type Width = Int where 2 <= it <= max_width and it % 2 == 0

pub type Format {
  first_batch: u32 where it < batch_count,
  batches: u32 where 1 <= it <= max_keys,
  devices: u32 where 1 <= it <= max_devices,
  regions: u32 where 1 <= it <= max_regions,
  second_bits: Int where 0 <= it <= 18,
  width: Width,
  by_batches: Divisor,
  by_regions: Divisor,
}
  claim @second_bits <= @width
  claim @batches * @devices * @regions <= 1 << min(@width - @second_bits, max_key_bits)
  claim @by_batches.is_for(@batches), @by_regions.is_for(@regions)

pub spec fn Format.is_for(self, event: Event) -> Bool {
  @regions == event.regions.size and event.seconds <= 1 << @second_bits
}

// The heartbeat fits, and the format's event has its second and its region.
pub spec fn Format.can_keep(self, word: Word) -> Bool {
  @fits(word) and second_of(word) < 1 << @second_bits and region_of(word) < @regions
}

pub spec fn Format.record_of(self, word: Word) -> Record {
  opaque
  @record(viewer_of(word), u32.wrap(word))
}

pub spec fn Format.encodes(self, words: [Word], shards: [Shard], records: [Record]) -> Bool {
  are_shards_of(words, shards)
    and records.size == words.size
    and every i, word in words { records[i] == @record_of(word) }
}

pub spec fn Format.stand_for(
  self,
  shard: Shard,
  keys: [Key],
  seconds: [u32],
  words: [Word],
) -> Bool {
  keys.size == seconds.size == words.size and every i, word in words {
    @is_key_of(shard, keys[i], word) and seconds[i] == second_of(word)
  }
}

// In this shard, the key stands for the heartbeat's viewer, device and region.
pub spec fn Format.is_key_of(self, shard: Shard, key: Key, word: Word) -> Bool {
  opaque
  @can_keep(word) and shard_of(viewer_of(word)) == shard and @key(@record_of(word)) == key
}

// A heartbeat that's kept in fewer bits comes back the same.
pub proof fn comes_back_the_same(format: Format, word: Word) {
  require format.can_keep(word)

  spec record = format.record_of(word)
  claim format.is_in_width(record)
  claim format.word(shard_of(viewer_of(word)), format.key(record), format.second(record)) == word

  record_has_fields(format, word)
  (shard, key) = (shard_of(viewer_of(word)), format.key(record))
  key_has_fields(format, shard, key, word)
  back = format.word(shard, key, format.second(record))
  prove second_of(back) == second_of(word)
  prove source_of(back) == source_of(word)
}

pub spec fn Format.is_in_width(self, record: Record) -> Bool { record < 1 << @width }

// Returns a format for all of the sample, or failing that for most of it, if there is one.
pub fn Format.choose(event: Event, sample: [Word]) -> Format? {
  claim if result is some(format) { format.is_for(event) }

  if sample.is_empty() { return none }

  batches = sample.map(word => Int(viewer_of(word) >> shard_bits)).sorted()
  devices = sample.map(word => Int(device_of(word))).sorted()
  for outliers in [0, sample.size / 1000, sample.size / 100, sample.size / 10] {
    last = sample.size - 1 - outliers
    format = Format.covering(event, batches[outliers], batches[last], devices[last] + 1)
    if format is not none { return format }
  }

  none
}

fn Format.covering(event: Event, lowest: Int, highest: Int, devices: Int) -> Format? {
  claim if result is some(format) { format.is_for(event) }

  second_bits = u64(event.seconds - 1).bit_width()
  regions = event.regions.size
  needed = highest - lowest + 1
  key_bits = u64(needed * devices * regions - 1).bit_width()
  width = try Width.of(max(second_bits + key_bits, 1).round_up(2))
  if key_bits > max_key_bits { return none }

  // Any room that's left goes to viewers on both sides of those that were seen.
  batches = (1 << min(width - second_bits, max_key_bits)) / (devices * regions)
  spare = batches - needed
  Format {
    first_batch: u32(max(lowest - spare / 2, 0)),
    batches: u32(batches),
    devices: u32(devices),
    regions: u32(regions),
    second_bits,
    width,
    by_batches: Divisor.of(batches),
    by_regions: Divisor.of(regions),
  }
}

pub inline fn Format.fits(self, word: Word) -> Bool {
  @room(viewer_of(word), u32.wrap(word)) >> 31 == 0
}

// Gives each heartbeat's shard and record, and returns whether they all fit. The record of one that
// doesn't means nothing. The event has to allow them all.
pub simd fn Format.encode(
  self,
  words: [Word],
  edit shards: [Shard],
  edit records: [Record],
) -> Bool {
  require shards.size == words.size, records.size == words.size
  claim result == every word in words { @fits(word) }
  claim @encodes(words, shards, records)

  var room = [u32(0); lanes], at = 0
  while at + lanes <= words.size {
    invariant (every k in 0..lanes { room[k] >> 31 == 0 }) == every i in 0..at { @fits(words[i]) }
    invariant every i in 0..at {
      shards[i] == shard_of(viewer_of(words[i])) and records[i] == @record_of(words[i])
    }

    var viewers = [u32(0); lanes], lows = [u32(0); lanes]
    for k in 0..lanes { viewers[k] = viewer_of(words[at + k]) }
    for k in 0..lanes { lows[k] = u32.wrap(words[at + k]) }
    for k in 0..lanes { shards[at + k] = shard_of(viewers[k]) }
    for k in 0..lanes { records[at + k] = @record(viewers[k], lows[k]) }
    for k in 0..lanes { room[k] |= @room(viewers[k], lows[k]) }
    at += lanes
  }

  for i in at..words.size {
    shards[i] = shard_of(viewer_of(words[i]))
    records[i] = @record(viewer_of(words[i]), u32.wrap(words[i]))
  }

  masks.bitmask_x16(k => room[k] >> 31 != 0) == 0 and words[at..].all(word => @fits(word))
}

// These two take a word as its halves, since a vector holds twice as many of those. They wrap only
// for a heartbeat that doesn't fit, and that's what sets the top bit of `room`.
inline fn Format.room(self, viewer: Viewer, low: u32) -> u32 {
  batch = (viewer >> shard_bits) -% @first_batch
  batch | ((@batches - 1) -% batch) | ((@devices - 1) -% (low >> 26))
}

inline fn Format.record(self, viewer: Viewer, low: u32) -> Record {
  batch = (viewer >> shard_bits) -% @first_batch
  player = (low >> 26) *% @batches +% batch
  key = player *% @regions +% low % max_regions
  (key <<% @second_bits) | ((low >> 8) % max_seconds)
}

// Returns how many u32s a packed page takes.
pub fn Format.packed_size(self) -> Size { page_size * @width / 32 }

// Squeezes the spare bits out of a page of records. Each lane is a stream of bits of its own.
pub simd fn Format.pack(self, records: [Record], edit packed: [u32]) {
  require records.size == page_size, packed.size == @packed_size()
  spec are_in_width = every record in records { @is_in_width(record) }
  claim if are_in_width { @unpacked(packed) == records }

  var pending = [u32(0); lanes]
  for number in 0..page_size / lanes {
    // The words so far hold the start of each lane's stream, and `pending` holds the rest of it.
    invariant if are_in_width {
      (every i in 0..number * @width / 32 * lanes {
        has_stream(packed[i], 32, records, @width, i % lanes, i / lanes)
      })
        and every k in 0..lanes {
          has_stream(pending[k], number * @width % 32, records, @width, k, number * @width / 32)
        }
    }

    proof if are_in_width { next_row(pending, records, @width, number) }
    (at, shift) = (number * @width / 32 * lanes, number * @width % 32)
    var row = [Record(0); lanes]
    for k in 0..lanes { row[k] = records[number * lanes + k] }
    for k in 0..lanes { pending[k] |= row[k] <<% shift }
    if shift + @width >= 32 {
      edit out = packed[at..at + lanes]
      for k in 0..lanes { out[k] = pending[k] }
      for k in 0..lanes { pending[k] = (row[k] >> 1) >> (31 - shift) }
    }
  }

  proof if are_in_width { unpacks(self, packed, records) }
}

// The records that a packed page holds.
pub spec fn Format.unpacked(self, packed: [u32]) -> [Record] {
  opaque

  claim result.size == page_size

  range_list(0, page_size).map(i => record_at(packed, @width, i))
}

// Gives the key and the second of each record in a packed page.
pub simd fn Format.unpack(self, packed: [u32], edit keys: [Key], edit seconds: [u32]) {
  require packed.size == @packed_size(), keys.size == page_size, seconds.size == page_size
  claim every i, record in @unpacked(packed) {
    keys[i] == @key(record) and seconds[i] == @second(record)
  }

  record_mask = u32.max_value() >> (32 - @width)
  for number in 0..page_size / lanes {
    invariant every i in 0..number * lanes {
      keys[i] == @key(record_at(packed, @width, i))
        and seconds[i] == @second(record_at(packed, @width, i))
    }

    // A record has its first bit in `low` and its last in `high`, which may be the same.
    (first, last) = (number * @width, (number + 1) * @width - 1)
    (low, high) = (packed.chunk(first / 32, lanes), packed.chunk(last / 32, lanes))
    var row = [Record(0); lanes]
    for k in 0..lanes {
      row[k] = ((low[k] >> (first % 32)) | ((high[k] <<% 1) <<% (31 - first % 32))) & record_mask
    }

    prove every k in 0..lanes { row[k] == record_at(packed, @width, number * lanes + k) }
    for k in 0..lanes { keys[number * lanes + k] = @key(row[k]) }
    for k in 0..lanes { seconds[number * lanes + k] = @second(row[k]) }
  }
}

// Every key is below `max_keys` already. Saying so spares a guard wherever one is looked up.
pub inline fn Format.key(self, record: Record) -> Key { (record >> @second_bits) % max_keys }

pub inline fn Format.second(self, record: Record) -> u32 { record & ((u32(1) << @second_bits) - 1) }

// Returns the heartbeat that a record was made from.
pub inline fn Format.word(self, shard: Shard, key: Key, second: u32) -> Word {
  claim second_of(result) == second
  claim every original: Word {
    if @is_key_of(shard, key, original) { source_of(result) == source_of(original) }
  }

  player = @by_regions.divide(key)
  device = @by_batches.divide(player)
  batch = player - device * @batches + @first_batch
  viewer = (batch << shard_bits) | ((u32(shard) -% offset(batch)) % shard_count)
  region = key - player * @regions
  word = Heartbeat { viewer, device, second, region }.word()
  prove every original: Word {
    if @is_key_of(shard, key, original) { source_of(word) == source_of(original) }
  } by {
    key_has_fields(self, shard, key, original)
    prove player == @player_of(original), device == device_of(original)
    prove viewer == viewer_of(original), region == region_of(original)
  }

  word
}

// Divides by multiplying, which is several times quicker. It's exact for a key and a divisor that's
// at most `max_keys`, since their product is below 2^36.
data Divisor { factor: u64 where it <= (1 << 36) + 1 }

spec fn Divisor.is_for(self, n: Int) -> Bool { 1 <= n <= max_keys and @factor == (1 << 36) / n + 1 }

fn Divisor.of(n: Int) -> Divisor { Divisor { factor: u64((1 << 36) / n + 1) } }

inline fn Divisor.divide(self, key: Key) -> Key { Key((u64(key) * @factor) >> 36) }

pub inline fn shard_of(viewer: Viewer) -> Shard {
  Shard((viewer +% offset(viewer >> shard_bits)) % shard_count)
}

pub spec fn are_shards_of(words: [Word], shards: [Shard]) -> Bool {
  shards.size == words.size and every i, word in words { shards[i] == shard_of(viewer_of(word)) }
}

pub spec fn in_shard(log: [Word], shard: Int) -> [Word] {
  log.filter(word => shard_of(viewer_of(word)) == shard)
}

// Each batch starts at another shard, so that viewers' numbers can be multiples of anything and
// still be spread. The factor is 2^32 over the golden ratio.
inline fn offset(batch: u32) -> u32 { (batch *% 0x9e37_79b9) >> (32 - shard_bits) }
