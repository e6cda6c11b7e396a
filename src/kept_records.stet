// One thread's heartbeats that are kept as records, in packed pages for each shard.
import ./compact { Format, Key, Record, in_shard }
import ./heartbeat { Word }
import ./pages { Pages, are_paged, page_of, pages_before }
import ./staging { Shard, Stage, dealt, page_size }

pub type Records {
  pub readonly format: Format,
  pub readonly heartbeats: ProofOnly<List<Word>> = proof_only([]),
  stage: Stage<Record>,
  pages: Pages<u32>,
}
  // Each shard has just its own viewers' records, in its pages and then on the stage.
  claim every word in @heartbeats { @format.can_keep(word) }
  claim every shard: Shard {
    are_paged(
      records_of(@format, in_shard(@heartbeats, shard)),
      all_unpacked(@format, @pages.by_shard[shard]),
      @stage.waiting(shard),
    )
  }

spec fn records_of(format: Format, words: [Word]) -> [Record] {
  words.map(word => format.record_of(word))
}

spec fn all_unpacked(format: Format, pages: [List<u32>]) -> [List<Record>] {
  pages.map(packed => format.unpacked(packed))
}

pub fn Records.new(format: Format) -> Records {
  claim result.format == format, result.heartbeats.size == 0

  Records { format, stage: Stage.new(0), pages: Pages.new(format.packed_size(), 0) }
}

pub fn Records.add(edit self, shards: [Shard], records: [Record], words: ProofOnly<List<Word>>) {
  proved require @format.encodes(words, shards, records)
  proved require every word in words { @format.can_keep(word) }
  claim @heartbeats == old @heartbeats + words

  @stage.prepare(shards)
  var at = 0
  while at < records.size {
    at += @fill_page(shards[at..], records[at..], proof_only(words[at..]))
  }
}

// Adds records until one fills a page, and returns how many it added.
inline fn Records.fill_page(
  edit self,
  shards: [Shard],
  records: [Record],
  words: ProofOnly<List<Word>>,
) -> Size {
  proved require @format.encodes(words, shards, records)
  proved require every word in words { @format.can_keep(word) }
  claim result <= words.size, @heartbeats == old @heartbeats + words[..result]

  var size = records.size
  if @stage.deal(shards, records) is some(last) {
    shard = shards[last]
    size = last + 1
    proof are_dealt(@format, shard, shards, records, words, size)
    proof are_in_width(@format, in_shard(@heartbeats, shard))
    proof are_in_width(@format, in_shard(words[..size], shard))
    prove every record in @stage.full_page(shard) { @format.is_in_width(record) }
    @pages.add(shard, (edit packed) => @format.pack(@stage.full_page(shard), edit packed))
    prove all_unpacked(@format, @pages.by_shard[shard])
      == all_unpacked(@format, (old @pages).by_shard[shard]) + [@stage.full_page(shard)]
  }

  spec all = @heartbeats + words[..size]
  prove every shard: Shard {
    are_paged(
      records_of(@format, in_shard(all, shard)),
      all_unpacked(@format, @pages.by_shard[shard]),
      @stage.waiting(shard),
    )
  } by {
    are_dealt(@format, shard, shards, records, words, size)
    before = records_of(@format, in_shard(old @heartbeats, shard))
    more = records_of(@format, in_shard(words[..size], shard))
    prove records_of(@format, in_shard(all, shard)) == before + more
    full = all_unpacked(@format, (old @pages).by_shard[shard])
    pages.more_paged(before, full, (old @stage).waiting(shard), more)
  }

  @heartbeats = proof_only(all)
  size
}

pub fn Records.size(self, shard: Shard) -> Size {
  claim result == in_shard(@heartbeats, shard).size

  @pages.count_in(shard) * page_size + @stage.waiting(shard).size
}

// A shard's last page is the one that hasn't filled, and may be empty.
pub inline fn Records.page_count(self, shard: Shard) -> Size {
  claim result == in_shard(@heartbeats, shard).size / page_size + 1

  @pages.count_in(shard) + 1
}

// Gives the key and the second of each record in a page, and returns how many it has.
pub fn Records.read(
  self,
  shard: Shard,
  number: Size,
  edit keys: [Key],
  edit seconds: [u32],
) -> Size {
  spec words = page_of(in_shard(@heartbeats, shard), number)
  claim result == words.size, result <= keys.size, result <= seconds.size
  claim @format.stand_for(shard, keys[..result], seconds[..result], words)

  var size = page_size
  if number == @pages.count_in(shard) {
    waiting = @stage.waiting(shard)
    for i, record in waiting {
      (keys[i], seconds[i]) = (@format.key(record), @format.second(record))
    }

    size = waiting.size
    prove waiting == records_of(@format, words)
  } else {
    packed = @pages.page(shard, number)
    @format.unpack(packed, edit keys, edit seconds)
    prove @format.unpacked(packed) == all_unpacked(@format, @pages.by_shard[shard])[number]
    prove @format.unpacked(packed) == records_of(@format, words)
  }

  prove every i in 0..words.size {
    @format.is_key_of(shard, keys[i], words[i]) and seconds[i] == heartbeat.second_of(words[i])
  } by {
    prove in_shard(@heartbeats, shard).has(words[i])
    compact.record_has_fields(@format, words[i])
  }

  size
}

// Returns memory to start fetching while this page is read.
pub inline fn Records.upcoming(self, shard: Shard, number: Size) -> [u32] {
  if number + 1 < @pages.count_in(shard) { @pages.page(shard, number + 1) } else { [] }
}

pub fn Records.list(self, shard: Shard, edit list: List<Word>) {
  claim list == old list + in_shard(@heartbeats, shard)

  var keys = [Key(0); page_size], seconds = [u32(0); page_size]
  for number in 0..@page_count(shard) {
    invariant list == old list + pages_before(in_shard(@heartbeats, shard), number)

    size = @read(shard, number, edit keys, edit seconds)
    spec words = page_of(in_shard(@heartbeats, shard), number)
    upcoming = @upcoming(shard, number)
    restore(@format, shard, keys[..size], seconds[..size], proof_only(words), upcoming, edit list)
  }
}

// Adds the heartbeats that a page was made from to `list`. `simd` keeps it from being inlined, so
// that its loop keeps to registers.
simd fn restore(
  format: Format,
  shard: Shard,
  keys: [Key],
  seconds: [u32],
  words: ProofOnly<List<Word>>,
  upcoming: [u32],
  edit list: List<Word>,
) {
  require keys.size == seconds.size
  proved require format.stand_for(shard, keys, seconds, words)
  claim list == old list + words

  for i, key in keys {
    upcoming.prefetch(i)
    word = format.word(shard, key, seconds[i])
    proof heartbeat.sources_and_seconds(word, words[i])
    list.push(word)
  }
}

proof fn are_dealt(
  format: Format,
  shard: Shard,
  shards: [Shard],
  records: [Record],
  words: [Word],
  size: Int,
) {
  require format.encodes(words, shards, records), 0 <= size <= words.size
  claim dealt(shard, shards, records, size) == records_of(format, in_shard(words[..size], shard))

  if size > 0 { are_dealt(format, shard, shards, records, words, size - 1) }
}

proof fn are_in_width(format: Format, words: [Word]) {
  require every word in words { format.can_keep(word) }
  claim every i in 0..words.size { format.is_in_width(records_of(format, words)[i]) } by {
    compact.record_has_fields(format, words[i])
  }
}
