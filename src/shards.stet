// Brings each viewer's heartbeats together, out of a log that's in any order.
//
// Each thread deals the heartbeats that it reads into its own shards, by a hash of the viewer.
// Later a thread reads one shard from all of them. No thread writes to another's memory.
import ./compact { Format, Key, Record, shard_of }
import ./heartbeat { Word, viewer_of }
import ./pages { Pages }
import ./staging { Shard, Stage, page_size }

const piece_size = 256

// One thread's part of every shard. A heartbeat is kept as a record if it fits the format, and
// otherwise as a word.
pub type Shards {
  pub readonly format: Format?,
  record_stage: Stage<Record> = Stage.new(0),
  record_pages: Pages<u32>,  // These are packed.
  word_stage: Stage<Word> = Stage.new(0),
  word_pages: Pages<Word> = Pages.new(page_size, 0),

  // These are scratch space for one piece.
  chosen: List<Shard> = List.filled(piece_size, 0),
  records: List<Record> = List.filled(piece_size, 0),
  misfits: List<Word> = [],
}

pub fn Shards.new(format: Format?) -> Shards {
  Shards { format, record_pages: Pages.new(format?.packed_size() else 0, 0) }
}

// The format's event has to allow every heartbeat.
pub fn Shards.add(edit self, words: [Word]) {
  for piece in words.chunks(piece_size) {
    if @format is some(format) { @add_records(format, piece) } else { @add_words(piece) }
  }
}

fn Shards.add_records(edit self, format: Format, words: [Word]) {
  var size = words.size
  @misfits.clear()
  if not format.encode(words, edit @chosen[..size], edit @records[..size]) {
    size = 0
    for i, word in words {
      (@chosen[size], @records[size]) = (@chosen[i], @records[i])
      if format.fits(word) { size += 1 } else { @misfits.push(word) }
    }
  }

  @record_stage.add(@chosen[..size], @records[..size], (shard, page) => {
    @record_pages.add(shard, (edit packed) => format.pack(page, edit packed))
  })

  if not @misfits.is_empty() { @add_words(@misfits) }
}

fn Shards.add_words(edit self, words: [Word]) {
  edit chosen = @chosen[..words.size]
  choose_shards(words, edit chosen)
  @word_stage.add(chosen, words, (shard, page) => {
    @word_pages.add(shard, (edit stored) => stored.copy_from(page))
  })
}

simd fn choose_shards(words: [Word], edit shards: [Shard]) {
  require shards.size == words.size

  for i, word in words { shards[i] = shard_of(viewer_of(word)) }
}

pub fn Shards.size(self, shard: Shard) -> Size {
  pages = @record_pages.numbers_in(shard).size + @word_pages.numbers_in(shard).size
  pages * page_size + @record_stage.waiting(shard).size + @word_stage.waiting(shard).size
}

// These two pass `visit` a page of the shard at a time, and memory that it should start to fetch.
// Records come as their keys and their seconds.
pub fn Shards.each_record_page<E>(self, shard: Shard, visit: fn([Key], [u32], [u32]) fails E)
    fails E {
  format = @format else return
  var keys = [Key(0); page_size], seconds = [u32(0); page_size]
  @record_pages.each(shard, (packed, upcoming) => {
    format.unpack(packed, edit keys, edit seconds)
    visit(keys, seconds, upcoming)
  })

  waiting = @record_stage.waiting(shard)
  for i, record in waiting {
    (keys[i], seconds[i]) = (format.key(record), format.second(record))
  }

  visit(keys[..waiting.size], seconds[..waiting.size], [])
}

pub fn Shards.each_word_page<E>(self, shard: Shard, visit: fn([Word], [Word]) fails E) fails E {
  @word_pages.each(shard, visit)
  visit(@word_stage.waiting(shard), [])
}

// Adds all of the shard's heartbeats to `words`.
pub fn Shards.list(self, shard: Shard, edit words: List<Word>) {
  @each_word_page(shard, (page, upcoming) => {
    for at in 0..upcoming.size by 8 { upcoming.prefetch(at) }
    words.extend(page)
  })

  format = @format else return
  @each_record_page(shard, (keys, seconds, upcoming) => {
    for i, key in keys {
      upcoming.prefetch(i)
      words.push(format.word(shard, key, seconds[i]))
    }
  })
}
