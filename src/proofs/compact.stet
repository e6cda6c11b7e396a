part of compact

spec fn Format.batch_of(self, word: Word) -> Int { viewer_of(word) / shard_count - @first_batch }

spec fn Format.player_of(self, word: Word) -> Int { device_of(word) * @batches + @batch_of(word) }

spec fn Format.key_of(self, word: Word) -> Int { @player_of(word) * @regions + region_of(word) }

proof fn fitting_means(format: Format, word: Word) {
  claim format.fits(word)
    == (0 <= format.batch_of(word) < format.batches and device_of(word) < format.devices)
}

proof fn key_is_small(format: Format, word: Word) {
  require format.can_keep(word)
  claim 0 <= format.batch_of(word) < format.batches
  claim 0 <= device_of(word) * format.batches <= format.player_of(word) <= format.key_of(word)
  claim format.key_of(word) < max_keys,
    format.key_of(word) < 1 << (format.width - format.second_bits)
  claim format.key_of(word) / format.regions == format.player_of(word)
  claim format.player_of(word) / format.batches == device_of(word)

  fitting_means(format, word)
}

proof fn key_above_second(key: u32, second: u32, second_bits: Int, width: Int) {
  require 0 <= second_bits <= 18, second_bits <= width <= 32
  require key < 1 << (width - second_bits), second < 1 << second_bits

  spec record = (key <<% second_bits) | second
  claim record < 1 << width, record >> second_bits == key by bits
  claim record & ((u32(1) << second_bits) - 1) == second by bits
}

pub proof fn record_has_fields(format: Format, word: Word) {
  require format.can_keep(word)

  spec record = format.record_of(word)
  claim format.is_in_width(record)
  claim format.key(record) == format.key_of(word), format.second(record) == second_of(word)

  key_is_small(format, word)
  low = u32.wrap(word)
  prove low >> 26 == device_of(word), low % max_regions == region_of(word)
  prove (low >> 8) % max_seconds == second_of(word)
  batch = (viewer_of(word) >> shard_bits) -% format.first_batch
  player = (low >> 26) *% format.batches +% batch
  key = player *% format.regions +% low % max_regions
  key_above_second(key, (low >> 8) % max_seconds, format.second_bits, format.width)
}

proof fn divides_exactly(divisor: Divisor, n: Int, key: Int) {
  require divisor.is_for(n), 0 <= key < max_keys
  claim key * divisor.factor / (1 << 36) == key / n

  (quotient, excess) = (key / n, divisor.factor * n - (1 << 36))
  prove 0 < excess <= n
  prove 0 <= key * excess < 1 << 36
}

proof fn key_has_fields(format: Format, shard: Shard, key: Key, word: Word) {
  require format.is_key_of(shard, key, word)

  spec batch = viewer_of(word) >> shard_bits
  claim key == format.key_of(word)
  claim key * format.by_regions.factor / (1 << 36) == format.player_of(word)
  claim format.player_of(word) * format.by_batches.factor / (1 << 36) == device_of(word)
  claim (batch << shard_bits) | ((u32(shard) -% offset(batch)) % shard_count) == viewer_of(word)

  unfold format.is_key_of(shard, key, word)
  key_is_small(format, word)
  record_has_fields(format, word)
  divides_exactly(format.by_regions, format.regions, key)
  divides_exactly(format.by_batches, format.batches, format.player_of(word))
}
