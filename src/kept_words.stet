// One thread's heartbeats that are kept as whole words, in pages for each shard.
import ./compact { are_shards_of, in_shard, shard_of }
import ./heartbeat { Word, viewer_of }
import ./pages { Pages, are_paged, page_of, pages_before }
import ./staging { Shard, Stage, dealt, page_size }

pub type Words {
  pub readonly heartbeats: ProofOnly<List<Word>> = proof_only([]),
  stage: Stage<Word>,
  pages: Pages<Word>,
}
  // Each shard has just its own viewers' heartbeats, in its pages and then on the stage.
  claim every shard: Shard {
    are_paged(in_shard(@heartbeats, shard), @pages.by_shard[shard], @stage.waiting(shard))
  }

pub fn Words.new() -> Words {
  claim result.heartbeats.size == 0

  Words { stage: Stage.new(0), pages: Pages.new(page_size, 0) }
}

// `shards` is scratch space.
pub fn Words.add(edit self, words: [Word], edit shards: [Shard]) {
  claim @heartbeats == old @heartbeats + words

  choose_shards(words, edit shards)
  @stage.prepare(shards)
  var at = 0
  while at < words.size { at += @fill_page(shards[at..], words[at..]) }
}

// Adds heartbeats until one fills a page, and returns how many it added.
inline fn Words.fill_page(edit self, shards: [Shard], words: [Word]) -> Size {
  proved require are_shards_of(words, shards)
  claim result <= words.size, @heartbeats == old @heartbeats + words[..result]

  var size = words.size
  if @stage.deal(shards, words) is some(last) {
    @pages.add(shards[last], (edit page) => page.copy_from(@stage.full_page(shards[last])))
    size = last + 1
  }

  spec all = @heartbeats + words[..size]
  prove every shard: Shard {
    are_paged(in_shard(all, shard), @pages.by_shard[shard], @stage.waiting(shard))
  } by {
    are_dealt(shard, shards, words, size)
    (before, more) = (in_shard(old @heartbeats, shard), in_shard(words[..size], shard))
    pages.more_paged(before, (old @pages).by_shard[shard], (old @stage).waiting(shard), more)
  }

  @heartbeats = proof_only(all)
  size
}

proof fn are_dealt(shard: Shard, shards: [Shard], words: [Word], size: Int) {
  require are_shards_of(words, shards), 0 <= size <= words.size
  claim dealt(shard, shards, words, size) == in_shard(words[..size], shard)

  if size > 0 { are_dealt(shard, shards, words, size - 1) }
}

simd fn choose_shards(words: [Word], edit shards: [Shard]) {
  require shards.size == words.size
  claim are_shards_of(words, shards)

  for i, word in words { shards[i] = shard_of(viewer_of(word)) }
}

pub fn Words.size(self, shard: Shard) -> Size {
  claim result == in_shard(@heartbeats, shard).size

  @pages.count_in(shard) * page_size + @stage.waiting(shard).size
}

// A shard's last page is the one that hasn't filled, and may be empty.
pub inline fn Words.page_count(self, shard: Shard) -> Size {
  claim result == in_shard(@heartbeats, shard).size / page_size + 1

  @pages.count_in(shard) + 1
}

pub inline fn Words.page(self, shard: Shard, number: Size) -> [Word] {
  claim result == page_of(in_shard(@heartbeats, shard), number)

  if number == @pages.count_in(shard) { @stage.waiting(shard) } else { @pages.page(shard, number) }
}

// Returns memory to start fetching while this page is read.
pub inline fn Words.upcoming(self, shard: Shard, number: Size) -> [Word] {
  if number + 1 < @pages.count_in(shard) { @pages.page(shard, number + 1) } else { [] }
}

pub fn Words.list(self, shard: Shard, edit list: List<Word>) {
  claim list == old list + in_shard(@heartbeats, shard)

  for number in 0..@page_count(shard) {
    invariant list == old list + pages_before(in_shard(@heartbeats, shard), number)

    upcoming = @upcoming(shard, number)
    for at in 0..upcoming.size by 8 { upcoming.prefetch(at) }
    list.extend(@page(shard, number))
  }
}
