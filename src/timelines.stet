// Puts a shard's heartbeats in order of time without sorting them, and finds their sessions.
//
// A *source* is one device of one viewer, in one region. Each source gets a *timeline*, which has a
// bit for every second of the event. A heartbeat sets its bit, so a duplicate changes nothing, and
// a session is a run of bits with no long silence in it.
import ./bit_runs { Silence, cell_bits, group_size }
import ./compact { Format, Key, max_keys }
import ./event { Length }
import ./heartbeat { Word, player_of, region_of, second_of, source_of, viewer_of }
import ./rules { different_in }
import ./sessions { Span, are_all_sessions, are_sessions, are_unbroken, is_one_device }
import ./staging { Shard }
import ./tally { Tally, adds }

part proofs/timelines

// Past either of these, the timelines would cost more than a sort.
const max_cells_per_heartbeat = 2
const max_cells = 1 << 23

// The failure when a shard has too few heartbeats for each source to be worth a timeline.
pub type TooSparse {}

// A timeline's first bit, counting through all the cells.
type Start = u32

const no_start: Start = max_cells * cell_bits  // It's past the end of the cells.

// A thread's scratch space, which it keeps from one shard to the next. `starts` has every source
// that has a timeline, and two quicker tables stand in front of it: `by_key` for records, and
// `recent` for words.
pub type Timelines {
  pub readonly seconds: Length,
  pub readonly shard: Shard = 0,
  pub readonly format: Format? = none,
  pub readonly marked: ProofOnly<List<Word>> = proof_only([]),
  length: Size,  // It's in cells, and leaves the last one empty.
  cells: List<u64> = List.filled(group_size, 0),
  used: Size = group_size,  // The first timeline needs an empty cell before it too.
  limit: Size = 0,
  starts: Map<Word, Start> = Map(),
  by_key: List<Start> = [],
  keys_in_use: List<Key> = [],
  recent: List<Recent> = [],
}
  claim @length % group_size == 0, @seconds <= (@length - 1) * cell_bits
  claim group_size <= @used <= @cells.size <= max_cells, @limit <= max_cells
  claim are_laid_out(@starts, @length, @used), are_sources_of(@starts, @marked)
  claim every word in @marked { second_of(word) < @seconds }
  // Each heartbeat's bit is set in its source's timeline, and no other bit is.
  claim show(@cells, @used, @starts, @marked)
  // Neither table is ever stale.
  claim are_keys_right(@by_key, @keys_in_use, @starts, @format, @shard)
  claim are_recent_right(@recent, @starts)

// Each source has one place in `recent`, which others may share.
data Recent { source: Word, start: Start }

const recent_bits = 14
const nothing_recent = Recent { source: u64.max_value(), start: no_start }

inline fn recent_place(source: Word) -> Int {
  Int(((source ^ (source >> 29)) *% 0xbf58_476d_1ce4_e5b9) >> (64 - recent_bits))
}

pub fn Timelines.new(seconds: Length) -> Timelines {
  claim result.seconds == seconds

  Timelines { seconds, length: (seconds.ceil_div(cell_bits) + 1).round_up(group_size) }
}

// Drops all the timelines, and gets ready for a shard of this many heartbeats.
pub fn Timelines.reset(edit self, shard: Shard, format: Format?, heartbeats: Size) {
  claim @marked.size == 0, @shard == shard, @format == format

  forget_recent(edit @recent, @starts)
  forget_keys(edit @by_key, @keys_in_use)
  @keys_in_use.clear()
  @starts.clear()
  @cells[..group_size].fill(0)
  (@shard, @format, @used, @marked) = (shard, format, group_size, proof_only([]))
  @limit = min(max_cells_per_heartbeat * heartbeats, max_cells)
}

fn forget_recent(edit recent: [Recent], starts: Map<Word, Start>) {
  proved require are_recent_right(recent, starts)
  claim every each in recent { each == nothing_recent }

  if recent.is_empty() { return }
  for source, _ in starts {
    invariant every place, each in recent {
      each == nothing_recent or (_rest.has(each.source) and recent_place(each.source) == place)
    }

    recent[recent_place(source)] = nothing_recent
  }
}

fn forget_keys(edit by_key: [Start], keys: [Key]) {
  claim every key, start in by_key {
    start == no_start or (start == (old by_key)[key] and not keys.any(each => each == key))
  }

  for key in keys { by_key[key] = no_start }
}

// Marks a heartbeat that the tables don't know, and returns its timeline, which may be new.
fn Timelines.add_one(edit self, word: Word) -> Start {
  proved require second_of(word) < @seconds
  claim if succeeds {
    @marked == old @marked + [word] and @starts.get(source_of(word)) == result
  }

  source = source_of(word)
  start = @starts.get(source) else {
    if @used + @length > @limit { fail TooSparse {} }
    fresh = Start(@used * cell_bits)
    @cells.grow_to(@used + @length, 0)
    @cells[@used..@used + @length].fill(0)
    @used += @length
    @starts[source] = fresh
    proof show_another(
      old @cells,
      @cells,
      old @used,
      @length,
      old @starts,
      @starts,
      @marked,
      source,
    )
    fresh
  }

  spec before = @cells
  _ = mark(edit @cells, start + second_of(word))
  proof show_more(before, @cells, @used, @starts, @marked, [word])
  @marked = proof_only(@marked + [word])
  start
}

// Marks some of the shard's records, and meanwhile fetches `upcoming` into the cache.
pub fn Timelines.add_records(
  edit self,
  keys: [Key],
  seconds: [u32],
  words: ProofOnly<List<Word>>,
  upcoming: [u32] = [],
) {
  proved require @format is some(format) and format.stand_for(@shard, keys, seconds, words)
  proved require every word in words { second_of(word) < @seconds }
  claim if succeeds { @marked == old @marked + words }

  if keys.is_empty() { return }
  @by_key.grow_to(max_keys, no_start)
  var at = 0
  loop {
    invariant 0 <= at <= words.size, @marked == old @marked + words[..at], @by_key.size == max_keys

    spec (before, from) = (@cells, at)
    at = mark_records(edit @cells, @by_key, keys, seconds, at, upcoming)
    prove every i in from..at { place_of(@starts, words[i]) == @by_key[keys[i]] + seconds[i] }
    proof show_more(before, @cells, @used, @starts, @marked, words[from..at])
    @marked = proof_only(@marked + words[from..at])

    key = keys.get(at) else return
    format = @format else panic("records have a format")
    word = format.word(@shard, key, seconds[at])
    proof heartbeat.sources_and_seconds(word, words[at])
    @by_key[key] = @add_one(word)
    @keys_in_use.push(key)
    at += 1
  }
}

// Marks records from `from` up to the first that has no timeline, and returns its position.
simd fn mark_records(
  edit cells: [u64],
  by_key: [Start],
  keys: [Key],
  seconds: [u32],
  from: Size,
  upcoming: [u32],
) -> Size {
  require by_key.size == max_keys, from <= keys.size <= seconds.size
  claim from <= result <= keys.size
  claim every i in from..result { by_key[keys[i]] + seconds[i] < cells.size * cell_bits }
  claim every bit in 0..cells.size * cell_bits {
    is_marked(cells, bit)
      == (is_marked(old cells, bit)
        or any i in from..result { by_key[keys[i]] + seconds[i] == bit })
  }

  find_unrolled(
    from,
    keys.size,
    at => upcoming.prefetch(at),
    next => {
      invariant every bit in 0..cells.size * cell_bits {
        is_marked(cells, bit)
          == (is_marked(old cells, bit)
            or any i in from..next { by_key[keys[i]] + seconds[i] == bit })
      }

      not mark(edit cells, Int(by_key[keys[next]]) + seconds[next])
    },
  )
}

// Marks some of the shard's words, and meanwhile fetches `upcoming` into the cache.
pub fn Timelines.add_words(edit self, words: [Word], upcoming: [Word] = []) {
  proved require every word in words { second_of(word) < @seconds }
  claim if succeeds { @marked == old @marked + words }

  if words.is_empty() { return }
  @recent.grow_to(1 << recent_bits, nothing_recent)
  var at = 0
  loop {
    invariant 0 <= at <= words.size, @marked == old @marked + words[..at]

    spec (before, from) = (@cells, at)
    at = mark_words(edit @cells, @recent, words, at, upcoming)
    prove every i in from..at { place_of(@starts, words[i]) == recent_bit(@recent, words[i]) }
    @marked = proof_only(@marked + words[from..at])

    word = words.get(at) else return
    source = source_of(word)
    @recent[recent_place(source)] = Recent { source, start: @add_one(word) }
    at += 1
  }
}

// Marks words from `from` up to the first whose source isn't recent, and returns its position.
simd fn mark_words(
  edit cells: [u64],
  recent: [Recent],
  words: [Word],
  from: Size,
  upcoming: [Word],
) -> Size {
  require recent.size == 1 << recent_bits, from <= words.size
  claim from <= result <= words.size
  claim every i in from..result { 0 <= recent_bit(recent, words[i]) < cells.size * cell_bits }
  claim every bit in 0..cells.size * cell_bits {
    is_marked(cells, bit)
      == (is_marked(old cells, bit)
        or any i in from..result { recent_bit(recent, words[i]) == bit })
  }

  find_unrolled(
    from,
    words.size,
    at => upcoming.prefetch(at),
    next => {
      invariant every i in from..next { 0 <= recent_bit(recent, words[i]) < cells.size * cell_bits }
      invariant every bit in 0..cells.size * cell_bits {
        is_marked(cells, bit)
          == (is_marked(old cells, bit)
            or any i in from..next { recent_bit(recent, words[i]) == bit })
      }

      word = words[next]
      found = recent[recent_place(source_of(word))]
      found.source != source_of(word) or not mark(edit cells, found.start + second_of(word))
    },
  )
}

// Sets the bit, or returns false if it's past the end.
inline fn mark(edit cells: [u64], bit: Size) -> Bool {
  claim result == (bit < cells.size * cell_bits)
  claim every other in 0..cells.size * cell_bits {
    is_marked(cells, other) == (is_marked(old cells, other) or other == bit)
  }

  if bit / cell_bits >= cells.size { return false }
  cells[bit / cell_bits] |= u64(1) << (bit % cell_bits)
  true
}

// Returns the first position in `from..end` that `stops`, or else `end`. It takes eight at a time,
// and calls `before_eight` for each eight.
inline fn find_unrolled(
  from: Size,
  end: Size,
  before_eight: fn(Size),
  stops: fn(Int) -> Bool,
) -> Size {
  var at = from
  while at + 8 <= end {
    before_eight(at)
    for k in 0..8 {
      if stops(at + k) { return at + k }
    }

    at += 8
  }

  while at < end and not stops(at) { at += 1 }
  at
}

type Source = MapEntry<Word, Start>

// Counts each viewer once, with the sessions of all their devices. Returns the number of different
// heartbeats.
pub fn Timelines.add_to(self, edit tally: Tally) -> Size {
  proved require tally.can_count(@marked)
  claim adds(tally.counted, old tally.counted, @marked)
  claim result == different_in(@marked)

  sources = @sources()
  silence = Silence.of(tally.gap)
  var found = List<Span>(), different = 0, at = 0
  while at < sources.size {
    invariant at == 0
      or at == sources.size
      or viewer_of(sources[at - 1].key) < viewer_of(sources[at].key)
    invariant tally.counted == old tally.counted + from_sources(@marked, sources[..at])
    invariant different == different_from(@marked, sources[..at])

    end = viewer_end(sources, at)
    different += @find_viewer(sources[at..end], silence, edit found)
    proof next_viewer(@marked, @starts, sources, at, end)
    tally.add_sessions(edit found, proof_only(from_sources(@marked, sources[at..end])))
    at = end
  }

  proof all_sources(@marked, @starts, sources)
  proof all_different(@marked, sources)
  proof rules.same_different(from_sources(@marked, sources), @marked)
  different
}

// Lists the sources, with each viewer's together, and within those each device's.
fn Timelines.sources(self) -> List<Source> {
  claim are_in_order(result, @starts), result.all_distinct(source => source.key)
  claim every key, _ in @starts {
    any source in result { source.key == key }
  }

  var sources = @starts.entry_list()
  sources.sort_by_int(source => player_of(source.key))
  sources
}

// These two return the position just after the sources that go with the one at `start`.
fn viewer_end(sources: [Source], start: Size) -> Size {
  require start < sources.size
  claim start < result <= sources.size
  claim every i in start..result { viewer_of(sources[i].key) == viewer_of(sources[start].key) }
  claim result == sources.size or viewer_of(sources[result].key) != viewer_of(sources[start].key)

  var end = start + 1
  while end < sources.size and viewer_of(sources[end].key) == viewer_of(sources[start].key) {
    end += 1
  }

  end
}

fn device_end(sources: [Source], start: Size) -> Size {
  require start < sources.size
  claim start < result <= sources.size
  claim every i in start..result { player_of(sources[i].key) == player_of(sources[start].key) }
  claim result == sources.size or player_of(sources[result].key) != player_of(sources[start].key)

  var end = start + 1
  while end < sources.size and player_of(sources[end].key) == player_of(sources[start].key) {
    end += 1
  }

  end
}

// Fills `found` with one viewer's sessions. This and the next two return how many different
// heartbeats there were.
fn Timelines.find_viewer(
  self,
  sources: [Source],
  silence: Silence,
  edit found: List<Span>,
) -> Size {
  proved require are_in_order(sources, @starts)
  proved require every source in sources { viewer_of(source.key) == viewer_of(sources[0].key) }
  claim are_all_sessions(found, from_sources(@marked, sources), silence.gap)
  claim result == different_from(@marked, sources)

  found.clear()
  proof sessions.no_devices(silence.gap)
  var different = 0, at = 0
  while at < sources.size {
    invariant at == 0
      or at == sources.size
      or player_of(sources[at - 1].key) < player_of(sources[at].key)

    // `found` has the sessions of the devices so far.
    invariant are_all_sessions(found, from_sources(@marked, sources[..at]), silence.gap)

    spec before = found
    end = device_end(sources, at)
    different += @find_device(sources[at..end], silence, edit found)
    proof {
      next_device(@marked, @starts, sources, at, end)
      (own, more) = (from_sources(@marked, sources[..at]), from_sources(@marked, sources[at..end]))
      sessions.another_device(before, own, found[before.size..], more, silence.gap)
    }

    at = end
  }

  different
}

// Adds one device's sessions to `found`.
inline fn Timelines.find_device(
  self,
  sources: [Source],
  silence: Silence,
  edit found: List<Span>,
) -> Size {
  proved require sources.size > 0,
    every source in sources { @starts.get(source.key) == source.value }
  claim (old found).is_prefix_of(found)
  claim are_sessions(found[(old found).size..], from_sources(@marked, sources), silence.gap)
  claim result == different_from(@marked, sources)

  first = found.size
  if sources.size == 1 { return @find_source(sources[0], silence, edit found) }

  var different = 0
  for i, source in sources {
    // Each region's sessions are unbroken, but another region's heartbeats may link them.
    invariant are_unbroken(found[first..], from_sources(@marked, sources[..i]), silence.gap)

    spec before = found
    different += @find_source(source, silence, edit found)
    proof {
      (own, more) = (from_sources(@marked, sources[..i]), from_source(@marked, source.key))
      sessions.another_region(before[first..], own, found[before.size..], more, silence.gap)
    }
  }

  spec own = from_sources(@marked, sources)
  count = sessions.join_regions(edit found[first..], silence.gap, proof_only(own))
  found.truncate(first + count)
  different
}

// Adds the sessions that one source would have by itself to `found`.
inline fn Timelines.find_source(
  self,
  source: Source,
  silence: Silence,
  edit found: List<Span>,
) -> Size {
  proved require @starts.get(source.key) == source.value
  claim (old found).is_prefix_of(found)
  claim are_sessions(found[(old found).size..], from_source(@marked, source.key), silence.gap)
  claim result == different_in(from_source(@marked, source.key))

  timeline = @cells[source.value / cell_bits - 1..][..@length + 1]
  different = bit_runs.find(timeline, silence, region_of(source.key), edit found)
  proof {
    shows_source(self, source.key, source.value, timeline)
    own = from_source(@marked, source.key)
    runs_are_sessions(found[(old found).size..], timeline, own, silence.gap, region_of(source.key))
    bits_are_different(timeline, own, source.key, @length * cell_bits)
  }

  different
}
