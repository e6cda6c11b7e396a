// Puts a shard's heartbeats in order of time without sorting them, and finds their sessions.
//
// A *source* is one device of one viewer, in one region. Each source gets a *timeline*, which has a
// bit for every second of the event. A heartbeat sets its bit, so a duplicate changes nothing, and
// a session is a run of bits with no long silence in it.
import masks
import ./compact { Format, Key, max_keys }
import ./event { Length }
import ./heartbeat {
  Region, Word, is_same_player, player_of, region_of, second_of, source_of, viewer_of,
}
import ./sessions { Gap, Span }
import ./staging { Shard }

const cell_bits = 64   // A cell is one u64 of a timeline.
const group_size = 16  // A timeline is searched this many cells at a time.

// Past either of these, the timelines would cost more than a sort.
const max_cells_per_heartbeat = 2
const max_cells = 1 << 23

// The failure when a shard has too few heartbeats for each source to be worth a timeline.
pub type TooSparse {}

// A timeline's first bit, counting through all the cells.
type Start = u32

const no_start: Start = max_cells * cell_bits  // It's past the end of the cells.

// A thread's scratch space, which it keeps from one shard to the next. `starts` has every source
// that has a timeline, and two quicker tables stand in front of it: `by_key` for records, and
// `recent` for words.
pub type Timelines {
  length: Size,  // It's in cells, and leaves the last one empty.
  cells: List<u64> = [],
  used: Size = group_size,  // The first timeline needs an empty cell before it too.
  limit: Size = 0,
  starts: Map<Word, Start> = Map(),
  by_key: List<Start> = [],
  keys_in_use: List<Key> = [],
  recent: List<Recent> = [],
}

// Each source has one place in `recent`, which others may share.
data Recent { source: Word, start: Start }

const recent_bits = 14
const nothing_recent = Recent { source: u64.max_value(), start: no_start }

inline fn recent_place(source: Word) -> Int {
  Int(((source ^ (source >> 29)) *% 0xbf58_476d_1ce4_e5b9) >> (64 - recent_bits))
}

pub fn Timelines.new(seconds: Length) -> Timelines {
  Timelines { length: (seconds.ceil_div(cell_bits) + 1).round_up(group_size) }
}

// Drops all the timelines, and gets ready for a shard of this many heartbeats.
pub fn Timelines.reset(edit self, heartbeats: Size) {
  for _, start in @starts { @cells[start / cell_bits..][..@length].fill(0) }
  @forget_sources()
  @used = group_size
  @limit = min(max_cells_per_heartbeat * heartbeats, max_cells)
}

fn Timelines.forget_sources(edit self) {
  if not @recent.is_empty() {
    for source, _ in @starts { @recent[recent_place(source)] = nothing_recent }
  }

  for key in @keys_in_use { @by_key[key] = no_start }
  @starts.clear()
  @keys_in_use.clear()
}

fn Timelines.start_of(edit self, source: Word) -> Start {
  if @starts.get(source) is some(known) { return known }
  if @used + @length > @limit { fail TooSparse {} }
  start = Start(@used * cell_bits)
  @used += @length
  @cells.grow_to(@used, 0)
  @starts[source] = start
  start
}

// Marks some of a shard's records, and meanwhile fetches `upcoming` into the cache. All of a
// shard's records have to be in one format.
pub fn Timelines.add_records(
  edit self,
  format: Format,
  shard: Shard,
  keys: [Key],
  seconds: [u32],
  upcoming: [u32] = [],
) {
  if keys.is_empty() { return }
  @by_key.grow_to(max_keys, no_start)
  var at = 0
  loop {
    at = mark_records(edit @cells, @by_key, keys, seconds, at, upcoming)
    key = keys.get(at) else return
    @by_key[key] = @start_of(format.word(shard, key, second: 0))
    @keys_in_use.push(key)
  }
}

// Marks records from `from` up to the first that has no timeline, and returns its position.
simd fn mark_records(
  edit cells: [u64],
  by_key: [Start],
  keys: [Key],
  seconds: [u32],
  from: Size,
  upcoming: [u32],
) -> Size {
  require by_key.size == max_keys, from <= keys.size <= seconds.size

  find_unrolled(
    from,
    keys.size,
    at => upcoming.prefetch(at),
    i => { not mark(edit cells, Int(by_key[keys[i]]) + seconds[i]) },
  )
}

// Marks heartbeats that the event allows, and meanwhile fetches `upcoming` into the cache.
pub fn Timelines.add_words(edit self, words: [Word], upcoming: [Word] = []) {
  if words.is_empty() { return }
  @recent.grow_to(1 << recent_bits, nothing_recent)
  var at = 0
  loop {
    at = mark_words(edit @cells, @recent, words, at, upcoming)
    source = source_of(words.get(at) else return)
    @recent[recent_place(source)] = Recent { source, start: @start_of(source) }
  }
}

// Marks words from `from` up to the first whose source isn't recent, and returns its position.
simd fn mark_words(
  edit cells: [u64],
  recent: [Recent],
  words: [Word],
  from: Size,
  upcoming: [Word],
) -> Size {
  require recent.size == 1 << recent_bits, from <= words.size

  find_unrolled(
    from,
    words.size,
    at => upcoming.prefetch(at),
    i => {
      found = recent[recent_place(source_of(words[i]))]
      found.source != source_of(words[i]) or not mark(edit cells, found.start + second_of(words[i]))
    },
  )
}

// Sets the bit, or returns false if it's past the end.
inline fn mark(edit cells: [u64], bit: Size) -> Bool {
  if bit / cell_bits >= cells.size { return false }
  cells[bit / cell_bits] |= u64(1) << (bit % cell_bits)
  true
}

// Returns the first position in `from..end` that `stops`, or else `end`. It takes eight at a time,
// and calls `before_eight` for each eight.
inline fn find_unrolled(
  from: Size,
  end: Size,
  before_eight: fn(Size),
  stops: fn(Size) -> Bool,
) -> Size {
  var at = from
  while at + 8 <= end {
    before_eight(at)
    for k in 0..8 {
      if stops(at + k) { return at + k }
    }

    at += 8
  }

  while at < end and not stops(at) { at += 1 }
  at
}

// Calls `visit` once for each viewer, with the sessions of all their devices. Returns the number of
// different heartbeats. It leaves no timelines.
pub fn Timelines.each_viewer(edit self, gap: Gap, visit: fn(edit [Span])) -> Size {
  var sources = @starts.entry_list()
  sources.sort_by_int(source => player_of(source.key))
  @forget_sources()

  silence = Silence.of(gap)
  var found = List<Span>(), different = 0, player_start = 0, player_sessions = 0
  for i, source in sources {
    edit timeline = @cells[source.value / cell_bits - 1..][..@length + 1]
    different += drain(edit timeline, silence, region_of(source.key), edit found)

    next = sources.get(i + 1)?.key
    if next is some(other) and is_same_player(other, source.key) { continue }
    if i > player_start { sessions.join_regions(edit found, player_sessions, gap) }
    if next.map(other => viewer_of(other)) != viewer_of(source.key) {
      visit(edit found)
      found.clear()
    }

    (player_start, player_sessions) = (i + 1, found.size)
  }

  different
}

type Shift = Int where 0 <= it < cell_bits

// What it takes to see, within two cells, that a heartbeat follows another by no more than the gap.
// `reach` is the gap, or as much of it as fits. Smearing a bit by each of `steps` in turn covers
// that many seconds.
data Silence { gap: Gap, reach: Shift, steps: [Shift; 6] }

fn Silence.of(gap: Gap) -> Silence {
  reach = min(gap, cell_bits - 1)
  var steps: [Shift; 6] = [0; 6], covered = 1
  for edit step in steps {
    step = (reach - covered).clamp(0, covered)
    covered += step
  }

  Silence { gap, reach, steps }
}

// Returns the bits of `cell` that have no other within reach before them. `before` is the cell that
// comes before it.
inline fn Silence.firsts(self, before: u64, cell: u64) -> u64 {
  var carried_on = if @reach > 0 { cell <<% 1 } else { 0 }
  for k in 0..6 { carried_on |= carried_on <<% @steps[k] }

  // The earlier cell can only matter to this one's lowest bit.
  lowest = cell & (0 -% cell)
  reached = (before >> 1) >> (cell_bits - 1 - @reach)
  cell & ~carried_on & ~(if reached >= lowest { lowest } else { 0 })
}

// Adds a timeline's sessions to `found`, clears it, and returns how many of its bits were set.
// `cells` is an empty cell and then the timeline.
simd fn drain(edit cells: [u64], silence: Silence, region: Region, edit found: List<Span>) -> Size {
  var ones = [u64(0); group_size], first = -1, latest = 0, at = 0
  while at + group_size < cells.size {
    group = cells[at..at + group_size + 1]
    var firsts = [u64(0); group_size]
    for k in 0..group_size {
      firsts[k] = silence.firsts(group[k], group[k + 1])
      ones[k] +%= u64(group[k + 1].count_ones())
    }

    filled = u64(masks.bitmask_x16(k => group[k + 1] != 0))
    var pending = u64(masks.bitmask_x16(k => firsts[k] != 0))
    while pending != 0 {
      k = masks.first_set_bit(pending)
      pending = masks.clear_first_set_bit(pending)
      var bits = silence.firsts(group[k], group[k + 1])
      while bits != 0 {
        bit = masks.first_set_bit(bits)
        bits = masks.clear_first_set_bit(bits)
        second = (at + k) * cell_bits + bit
        if first < 0 {
          first = second
          continue
        }

        earlier = group[k + 1] & ((u64(1) << bit) - 1)
        earlier_cells = filled & ((u64(1) << k) - 1)
        last = if earlier != 0 {
          last_second(at + k + 1, earlier)
        } else {
          position = if earlier_cells != 0 { at + earlier_cells.bit_width() } else { latest }
          last_second(position, cells[position])
        }

        if second - last > silence.gap {
          found.push(Span { first, last, region })
          first = second
        }
      }
    }

    latest = if filled != 0 { at + filled.bit_width() } else { latest }
    at += group_size
  }

  if first >= 0 {
    found.push(Span { first, last: last_second(latest, cells[latest]), region })
  }

  cells[1..].fill(0)
  Int(ones.sum())
}

inline fn last_second(position: Int, cell: u64) -> Int {
  (position - 1) * cell_bits + cell.bit_width() - 1
}
