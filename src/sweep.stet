// Sweeps the shards on several threads, and gives the audience in every second.
//
// Each thread records its viewers' stretches in its own difference arrays, as +1 where one starts
// and -1 just after it stops. A viewer is in only one shard, and the threads' arrays are combined
// by adding integers, so it makes no difference which thread had which shard.
import parallel
import ./event { Event }
import ./heartbeat { Word }
import ./prefix_sum
import ./sessions { Gap, Span }
import ./shards { Batch, Collector, shard_count }

pub type Threads = Int where it >= 1

// A duplicate is a heartbeat that's the same as an earlier one in every field.
pub data Counts { heartbeats: Int = 0, duplicates: Int = 0, viewers: Int = 0, sessions: Int = 0 }

// `by_region[region][second]` and `everywhere[second]` are numbers of viewers.
pub data Audience { counts: Counts, by_region: List<List<Int>>, everywhere: List<Int> }

// The event has to allow every heartbeat in the batches.
pub fn measure(event: Event, batches: [Batch], gap: Gap, threads: Threads) -> Audience {
  lanes = min(threads, shard_count)
  var tallies = parallel.filled_by(lanes, lane => {
    var tally = Tally.new(event), collector = Collector.new()
    for shard in lane..shard_count by lanes {
      collector.each_viewer(batches, shard, words => tally.add_viewer(words, gap))
    }

    tally
  })

  var whole = tallies.pop() else panic("there's at least one lane")
  for tally in take tallies { whole.add(tally) }
  whole.into_audience()
}

// `changes` has a row for each region. A row has a slot for each second, and one more for those who
// watch to the end. So every row adds up to 0, and one prefix sum can run through them all.
type Tally {
  row_size: Size,
  changes: List<Int>,
  counts: Counts = Counts {},
  sessions: List<Span> = [],  // These two are scratch space for one viewer.
  stretches: List<Span> = [],
} where row_size > 1

fn Tally.new(event: Event) -> Tally {
  row_size = event.seconds + 1
  Tally { row_size, changes: List.filled(event.regions.size * row_size, 0) }
}

fn Tally.add_viewer(edit self, words: [Word], gap: Gap) {
  sessions.follow(words, gap, edit @sessions, edit @stretches)
  for stretch in @stretches {
    row = stretch.region * @row_size
    record(edit @changes[row..row + @row_size], stretch)
  }

  @counts.add(Counts {
    heartbeats: words.size,
    duplicates: count_repeats(words),
    viewers: 1,
    sessions: @sessions.size,
  })
}

fn record(edit row: [Int], stretch: Span) {
  require stretch.last + 1 < row.size

  // Once it's summed, the row has one more viewer in each second of the stretch, and in no other.
  claim every second in 0..row.size {
    row[..second + 1].sum()
      == (old row)[..second + 1].sum() + Int(stretch.first <= second <= stretch.last)
  }

  row[stretch.first] += 1
  row[stretch.last + 1] -= 1
}

simd fn count_repeats(words: [Word]) -> Int {
  var repeats = 0
  for i in 1..words.size { repeats += Int(words[i] == words[i - 1]) }
  repeats
}

fn Tally.add(edit self, other: Tally) {
  add_each(edit @changes, other.changes)
  @counts.add(other.counts)
}

fn Tally.into_audience(take self) -> Audience {
  var sums = take @changes
  prefix_sum.accumulate(edit sums)

  seconds = @row_size - 1
  by_region = sums.chunks(@row_size).map(row => copy row[..seconds])
  var everywhere = List.filled(seconds, 0)
  for row in by_region { add_each(edit everywhere, row) }
  Audience { counts: @counts, by_region, everywhere }
}

fn Counts.add(edit self, other: Counts) {
  @heartbeats += other.heartbeats
  @duplicates += other.duplicates
  @viewers += other.viewers
  @sessions += other.sessions
}

fn add_each(edit totals: [Int], more: [Int]) {
  require totals.size == more.size

  for i, edit total in totals { total += more[i] }
}
