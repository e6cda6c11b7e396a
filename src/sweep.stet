// Sweeps the shards on several threads, and gives the audience in every second.
//
// Each thread records its viewers' stretches in its own difference arrays, as +1 where one starts
// and -1 just after it stops. A viewer is in only one shard, and the threads' arrays are combined
// by adding integers, so it makes no difference which thread had which shard.
import sorted/numbers
import ./compact { Key, in_shard }
import ./event { Event }
import ./heartbeat { Word, second_of, viewer_of }
import ./kept_records { Records }
import ./kept_words { Words }
import ./pages { page_of, pages_before }
import ./prefix_sum
import ./sessions { Gap, Span }
import ./shards { Shards, heartbeats_in }
import ./staging { Shard, page_size, shard_count }
import ./timelines { Timelines, TooSparse }
import ./turns { Threads }

// A duplicate is a heartbeat that's the same as an earlier one in every field.
pub data Counts { heartbeats: Int = 0, duplicates: Int = 0, viewers: Int = 0, sessions: Int = 0 }

// `by_region[region][second]` and `everywhere[second]` are numbers of viewers.
pub data Audience { counts: Counts, by_region: List<List<Int>>, everywhere: List<Int> }

// The parts have to share one format, and the event has to allow all their heartbeats.
pub fn measure(event: Event, parts: [Shards], gap: Gap, threads: Threads) -> Audience {
  var sweepers = turns.share(
    shard_count,
    threads,
    () => Sweeper { gap, tally: Tally.new(event), timelines: Timelines.new(event.seconds) },
    (edit sweeper, shard) => sweeper.sweep(parts, Shard(shard)),
  )

  Sweeper { tally, .. } = sweepers.pop() else panic("there's at least one thread")
  var whole = take tally
  for sweeper in take sweepers { whole.add(sweeper.tally) }
  whole.into_audience()
}

// One thread's tally, and the scratch space that it keeps from one shard to the next.
type Sweeper { gap: Gap, tally: Tally, timelines: Timelines, words: List<Word> = [] }

fn Sweeper.sweep(edit self, parts: [Shards], shard: Shard) {
  size = parts.sum(part => part.size(shard))
  if size == 0 { return }

  different = @sweep_timelines(parts, shard, size) catch TooSparse(_) {
    @sweep_sorted(parts, shard)
  }

  @tally.counts.add(Counts { heartbeats: size, duplicates: size - different })
}

// This and `sweep_sorted` return the number of different heartbeats.
fn Sweeper.sweep_timelines(edit self, parts: [Shards], shard: Shard, size: Size) -> Size {
  mark_shard(edit @timelines, parts, shard, size)
  @timelines.each_viewer(@gap, (edit found) => @tally.add_sessions(edit found))
}

fn mark_shard(edit timelines: Timelines, parts: [Shards], shard: Shard, size: Size) {
  require parts.all(part => part.event.seconds == timelines.seconds)
  claim if succeeds { timelines.marked == in_shard(heartbeats_in(parts), shard) }

  timelines.reset(shard, parts[0].format(), size)
  for done, part in parts {
    invariant timelines.marked == in_shard(heartbeats_in(parts[..done]), shard)

    mark_words(edit timelines, part.words)
    if part.records is some(records) { mark_records(edit timelines, records) }
    prove heartbeats_in(parts[..done + 1]) == heartbeats_in(parts[..done]) + part.heartbeats()
  }
}

fn mark_words(edit timelines: Timelines, words: Words) {
  proved require every word in words.heartbeats { second_of(word) < timelines.seconds }
  spec own = in_shard(words.heartbeats, old timelines.shard)
  claim if succeeds { timelines.marked == old timelines.marked + own }

  shard = timelines.shard
  for number in 0..words.page_count(shard) {
    invariant timelines.marked == old timelines.marked + pages_before(own, number)

    timelines.add_words(words.page(shard, number), words.upcoming(shard, number))
  }
}

fn mark_records(edit timelines: Timelines, records: Records) {
  require timelines.format == records.format
  proved require every word in records.heartbeats { second_of(word) < timelines.seconds }
  spec own = in_shard(records.heartbeats, old timelines.shard)
  claim if succeeds { timelines.marked == old timelines.marked + own }

  shard = timelines.shard
  var keys = [Key(0); page_size], seconds = [u32(0); page_size]
  for number in 0..records.page_count(shard) {
    invariant timelines.marked == old timelines.marked + pages_before(own, number)

    size = records.read(shard, number, edit keys, edit seconds)
    upcoming = records.upcoming(shard, number)
    timelines.add_records(keys[..size], seconds[..size], proof_only(page_of(own, number)), upcoming)
  }
}

fn Sweeper.sweep_sorted(edit self, parts: [Shards], shard: Shard) -> Size {
  @words.clear()
  for part in parts { part.list(shard, edit @words) }
  numbers.sort_u64s(edit @words)

  var rest = @words[..]
  while rest.first() is some(first) {
    size = rest.find_where(word => viewer_of(word) != viewer_of(first)) else rest.size
    @tally.add_heartbeats(rest[..size], @gap)
    rest = rest[size..]
  }

  @words.size - count_repeats(@words)
}

// `changes` has a row for each region. A row has a slot for each second, and one more for those who
// watch to the end. So every row adds up to 0, and one prefix sum can run through them all.
type Tally {
  row_size: Size,
  changes: List<Int>,
  counts: Counts = Counts {},
  sessions: List<Span> = [],  // These two are scratch space for one viewer.
  stretches: List<Span> = [],
} where row_size > 1

fn Tally.new(event: Event) -> Tally {
  row_size = event.seconds + 1
  Tally { row_size, changes: List.filled(event.regions.size * row_size, 0) }
}

// Counts a viewer from their sorted heartbeats.
fn Tally.add_heartbeats(edit self, words: [Word], gap: Gap) {
  sessions.follow(words, gap, edit @sessions, edit @stretches)
  @add_viewer(@sessions.size)
}

// Counts a viewer from their sessions.
fn Tally.add_sessions(edit self, edit found: [Span]) {
  sessions.merge(edit found, edit @stretches)
  @add_viewer(found.size)
}

fn Tally.add_viewer(edit self, session_count: Size) {
  for stretch in @stretches {
    row = stretch.region * @row_size
    record(edit @changes[row..row + @row_size], stretch)
  }

  @counts.add(Counts { viewers: 1, sessions: session_count })
}

fn record(edit row: [Int], stretch: Span) {
  require stretch.last + 1 < row.size

  // Once it's summed, the row has one more viewer in each second of the stretch, and in no other.
  claim every second in 0..row.size {
    row[..second + 1].sum()
      == (old row)[..second + 1].sum() + Int(stretch.first <= second <= stretch.last)
  }

  row[stretch.first] += 1
  row[stretch.last + 1] -= 1
}

simd fn count_repeats(words: [Word]) -> Int {
  var repeats = 0
  for i in 1..words.size { repeats += Int(words[i] == words[i - 1]) }
  repeats
}

fn Tally.add(edit self, other: Tally) {
  add_each(edit @changes, other.changes)
  @counts.add(other.counts)
}

fn Tally.into_audience(take self) -> Audience {
  var sums = take @changes
  prefix_sum.accumulate(edit sums)

  seconds = @row_size - 1
  by_region = sums.chunks(@row_size).map(row => copy row[..seconds])
  var everywhere = List.filled(seconds, 0)
  for row in by_region { add_each(edit everywhere, row) }
  Audience { counts: @counts, by_region, everywhere }
}

fn Counts.add(edit self, other: Counts) {
  @heartbeats += other.heartbeats
  @duplicates += other.duplicates
  @viewers += other.viewers
  @sessions += other.sessions
}

fn add_each(edit totals: [Int], more: [Int]) {
  require totals.size == more.size

  for i, edit total in totals { total += more[i] }
}
