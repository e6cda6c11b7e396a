import random

const final = Event { seconds: 10_800, regions: ["A", "B", "C", "D", "E", "F"] }

fn word_of(viewer: Int, device: Int = 0) -> Word {
  Heartbeat { viewer: u32(viewer), device, second: 0, region: 0 }.word()
}

fn chosen(sample: [Word]) -> Format { Format.choose(final, sample) else panic("there's a format") }

test "a format has room for its sample, wherever the viewers' numbers start" {
  first = each(0, 3_000_000_000, u32.max_value() - 1_800_000)
  sample = [word_of(first), word_of(first + 1_800_000, 2)]
  expect sample.all(word => chosen(sample).fits(word))
}

test "a few outliers don't spoil the format" {
  usual = List.filled_by(1000, i => word_of(1_000_000_000 + 1000 * i))
  format = chosen(usual + [word_of(0), word_of(u32.max_value(), 63)])
  expect usual.all(word => format.fits(word))
  expect not format.fits(word_of(0)) and not format.fits(word_of(1_000_000_000, 63))
}

expect Format.choose(final, [word_of(0), word_of(u32.max_value())]) is none
expect Format.choose(final, []) is none

test "a record that fits gives its heartbeat back" (seed: Int) {
  var rng = random.new(seed)
  seconds = 1 + rng.below(1 << rng.below(19))
  event = Event { seconds, regions: List.filled_by(1 + rng.below(1 << rng.below(9)), i => "r{i}") }
  (base, spread) = (u32.wrap(rng.next()) >> rng.below(32), 1 << rng.below(30))
  words = List.filled_by(
    1 + rng.below(50),
    _ => Heartbeat {
      viewer: base +% u32(rng.below(spread)),
      device: rng.below(1 << rng.below(7)),
      second: min(rng.below(2 * seconds), seconds - 1),
      region: rng.below(event.regions.size),
    }.word(),
  )

  format = Format.choose(event, words.first_items(1 + rng.below(50))) else return
  var shards = words.map(_ => Shard(0)), records = words.map(_ => Record(0))
  expect format.encode(words, edit shards, edit records) == words.all(word => format.fits(word))

  for i, word in words {
    if not format.fits(word) { continue }
    expect Int(records[i]) < 1 << format.width
    expect format.word(shards[i], format.key(records[i]), format.second(records[i])) == word
  }
}

test "a final of 1.8 million viewers on three devices takes 28 bits for each heartbeat" {
  expect chosen([word_of(1), word_of(1_800_000, 2)]).width == 28
}

test "a packed page gives its records back, at every width" {
  width = 2 * each(1..17)
  format = Format { ..chosen([0]), width, second_bits: width / 2 }
  var rng = random.new(width)
  most = u32.max_value() >> (32 - width)
  records =
    List.filled_by(page_size, i => if i % 3 == 0 { most } else { u32.wrap(rng.next()) & most })

  var packed = List.filled(format.packed_size(), u32.max_value())
  var keys = [Key(0); page_size], seconds = [u32(0); page_size]
  format.pack(records, edit packed)
  format.unpack(packed, edit keys, edit seconds)
  for i, record in records {
    expect (keys[i] << format.second_bits) + seconds[i] == record
  }
}

test "one heartbeat that doesn't fit is noticed, wherever it is" {
  format = chosen([word_of(1_000_000_000)])
  (first, batches) = (Int(format.first_batch), Int(format.batches))
  var words = List.filled(35, word_of(first * shard_count))
  var shards = words.map(_ => Shard(0)), records = words.map(_ => Record(0))
  words[1] = word_of((first + batches) * shard_count - 1)
  expect format.encode(words, edit shards, edit records)

  words[each(0, 15, 31, 32, 34)] = each(
    word_of(first * shard_count - 1),
    word_of((first + batches) * shard_count),
    word_of(1_000_000_000, format.devices),
  )
  expect not format.encode(words, edit shards, edit records)
}

test "a divisor is exact where it's nearest to being wrong" (n: Key) {
  by = Int(n) + 1
  multiple = max_keys / by * by
  for key in [0, by - 1, multiple - 1, min(multiple, max_keys - 1), max_keys - 1] {
    expect Divisor.of(by).divide(Key(key)) == key / by
  }
}
