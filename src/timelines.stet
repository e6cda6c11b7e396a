// Puts a shard's heartbeats in order of time without sorting them, and finds their sessions.
//
// A *source* is one device of one viewer, in one region. Each source gets a *timeline*, which has a
// bit for every second of the event. A heartbeat sets its bit, so a duplicate changes nothing, and
// a session is a run of bits with no long silence in it.
import ./bit_runs { Silence, cell_bits, group_size }
import ./compact { Format, Key, max_keys }
import ./event { Length }
import ./heartbeat { Word, is_same_player, player_of, region_of, second_of, source_of, viewer_of }
import ./sessions { Gap, Span }
import ./staging { Shard }

// Past either of these, the timelines would cost more than a sort.
const max_cells_per_heartbeat = 2
const max_cells = 1 << 23

// The failure when a shard has too few heartbeats for each source to be worth a timeline.
pub type TooSparse {}

// A timeline's first bit, counting through all the cells.
type Start = u32

const no_start: Start = max_cells * cell_bits  // It's past the end of the cells.

// A thread's scratch space, which it keeps from one shard to the next. `starts` has every source
// that has a timeline, and two quicker tables stand in front of it: `by_key` for records, and
// `recent` for words.
pub type Timelines {
  length: Size,  // It's in cells, and leaves the last one empty.
  cells: List<u64> = [],
  used: Size = group_size,  // The first timeline needs an empty cell before it too.
  limit: Size = 0,
  starts: Map<Word, Start> = Map(),
  by_key: List<Start> = [],
  keys_in_use: List<Key> = [],
  recent: List<Recent> = [],
}

// Each source has one place in `recent`, which others may share.
data Recent { source: Word, start: Start }

const recent_bits = 14
const nothing_recent = Recent { source: u64.max_value(), start: no_start }

inline fn recent_place(source: Word) -> Int {
  Int(((source ^ (source >> 29)) *% 0xbf58_476d_1ce4_e5b9) >> (64 - recent_bits))
}

pub fn Timelines.new(seconds: Length) -> Timelines {
  Timelines { length: (seconds.ceil_div(cell_bits) + 1).round_up(group_size) }
}

// Drops all the timelines, and gets ready for a shard of this many heartbeats.
pub fn Timelines.reset(edit self, heartbeats: Size) {
  for _, start in @starts { @cells[start / cell_bits..][..@length].fill(0) }
  @forget_sources()
  @used = group_size
  @limit = min(max_cells_per_heartbeat * heartbeats, max_cells)
}

fn Timelines.forget_sources(edit self) {
  if not @recent.is_empty() {
    for source, _ in @starts { @recent[recent_place(source)] = nothing_recent }
  }

  for key in @keys_in_use { @by_key[key] = no_start }
  @starts.clear()
  @keys_in_use.clear()
}

fn Timelines.start_of(edit self, source: Word) -> Start {
  if @starts.get(source) is some(known) { return known }
  if @used + @length > @limit { fail TooSparse {} }
  start = Start(@used * cell_bits)
  @used += @length
  @cells.grow_to(@used, 0)
  @starts[source] = start
  start
}

// Marks some of a shard's records, and meanwhile fetches `upcoming` into the cache. All of a
// shard's records have to be in one format.
pub fn Timelines.add_records(
  edit self,
  format: Format,
  shard: Shard,
  keys: [Key],
  seconds: [u32],
  upcoming: [u32] = [],
) {
  if keys.is_empty() { return }
  @by_key.grow_to(max_keys, no_start)
  var at = 0
  loop {
    at = mark_records(edit @cells, @by_key, keys, seconds, at, upcoming)
    key = keys.get(at) else return
    @by_key[key] = @start_of(format.word(shard, key, second: 0))
    @keys_in_use.push(key)
  }
}

// Marks records from `from` up to the first that has no timeline, and returns its position.
simd fn mark_records(
  edit cells: [u64],
  by_key: [Start],
  keys: [Key],
  seconds: [u32],
  from: Size,
  upcoming: [u32],
) -> Size {
  require by_key.size == max_keys, from <= keys.size <= seconds.size

  find_unrolled(
    from,
    keys.size,
    at => upcoming.prefetch(at),
    i => { not mark(edit cells, Int(by_key[keys[i]]) + seconds[i]) },
  )
}

// Marks heartbeats that the event allows, and meanwhile fetches `upcoming` into the cache.
pub fn Timelines.add_words(edit self, words: [Word], upcoming: [Word] = []) {
  if words.is_empty() { return }
  @recent.grow_to(1 << recent_bits, nothing_recent)
  var at = 0
  loop {
    at = mark_words(edit @cells, @recent, words, at, upcoming)
    source = source_of(words.get(at) else return)
    @recent[recent_place(source)] = Recent { source, start: @start_of(source) }
  }
}

// Marks words from `from` up to the first whose source isn't recent, and returns its position.
simd fn mark_words(
  edit cells: [u64],
  recent: [Recent],
  words: [Word],
  from: Size,
  upcoming: [Word],
) -> Size {
  require recent.size == 1 << recent_bits, from <= words.size

  find_unrolled(
    from,
    words.size,
    at => upcoming.prefetch(at),
    i => {
      found = recent[recent_place(source_of(words[i]))]
      found.source != source_of(words[i]) or not mark(edit cells, found.start + second_of(words[i]))
    },
  )
}

// Sets the bit, or returns false if it's past the end.
inline fn mark(edit cells: [u64], bit: Size) -> Bool {
  if bit / cell_bits >= cells.size { return false }
  cells[bit / cell_bits] |= u64(1) << (bit % cell_bits)
  true
}

// Returns the first position in `from..end` that `stops`, or else `end`. It takes eight at a time,
// and calls `before_eight` for each eight.
inline fn find_unrolled(
  from: Size,
  end: Size,
  before_eight: fn(Size),
  stops: fn(Size) -> Bool,
) -> Size {
  var at = from
  while at + 8 <= end {
    before_eight(at)
    for k in 0..8 {
      if stops(at + k) { return at + k }
    }

    at += 8
  }

  while at < end and not stops(at) { at += 1 }
  at
}

// Calls `visit` once for each viewer, with the sessions of all their devices. Returns the number of
// different heartbeats. It leaves no timelines.
pub fn Timelines.each_viewer(edit self, gap: Gap, visit: fn(edit [Span])) -> Size {
  var sources = @starts.entry_list()
  sources.sort_by_int(source => player_of(source.key))
  @forget_sources()

  silence = Silence.of(gap)
  var found = List<Span>(), different = 0, player_start = 0, player_sessions = 0
  for i, source in sources {
    edit timeline = @cells[source.value / cell_bits - 1..][..@length + 1]
    different += bit_runs.find(timeline, silence, region_of(source.key), edit found)
    timeline.fill(0)

    next = sources.get(i + 1)?.key
    if next is some(other) and is_same_player(other, source.key) { continue }
    if i > player_start { sessions.join_regions(edit found, player_sessions, gap) }
    if next.map(other => viewer_of(other)) != viewer_of(source.key) {
      visit(edit found)
      found.clear()
    }

    (player_start, player_sessions) = (i + 1, found.size)
  }

  different
}
