// Sweeps the shards on several threads, and gives the audience in every second. For `ratings`, the
// same sweep also counts each period's Reach and Throughout.
//
// Each thread keeps its own tally. A viewer is in only one shard, and the tallies are combined by
// adding integers, so it makes no difference which thread had which shard.
import cores
import sorted/numbers
import ./compact { Key, in_shard, shard_of }
import ./event { Event }
import ./heartbeat { Word, region_of, second_of, viewer_of }
import ./kept_records { Records }
import ./kept_words { Words }
import ./pages { page_of, pages_before }
import ./reach { Plan }
import ./rules { different_in }
import ./sessions { Gap }
import ./shards { Shards, heartbeats_in }
import ./staging { Shard, page_size, shard_count }
import ./tally { Audience, Tally, adds }
import ./timelines { Timelines, TooSparse }
import ./turns { Jobs, Queue, Threads }

// The parts have to be for this event, and share one format.
pub fn measure(
  event: Event,
  parts: [Shards],
  gap: Gap,
  threads: Threads,
  plan: Plan = Plan.empty(),
) -> Audience {
  require parts.all(part => part.event == event)

  spec log = heartbeats_in(parts)

  // Every figure is what src/rules.stet says. So none depends on the heartbeats' order, on which
  // part has which, or on the threads.
  claim result.has_size(event.regions.size, event.seconds)
  claim result.is_exact(log, gap)
  claim result.regions_add_up()
  claim plan.is_answered(result.by_period, event.regions.size, log, gap)
  claim result.counts.heartbeats == log.size
  claim result.counts.duplicates == log.size - different_in(log)

  common = Frozen.of(plan)
  var sweepers = List<Sweeper>()
  with Queue = Jobs.new(shard_count) {
    sweepers = cores.map(
      turns.thread_numbers(shard_count, threads),
      _ => sweep_some(event, parts, gap, common),
    )
  }

  prove every sweeper in sweepers {
    sweeper.log == heartbeats_in(parts) and sweeper.tally.is_for(event, gap, plan)
  }

  var whole = sweepers.pop() else panic("there's at least one thread")
  for sweeper in take sweepers { whole.add(sweeper) }

  // allow(slow-guard): it checks once, at the end, that no shard was missed.
  whole.into_audience()
}

// Sweeps shards for as long as the queue has any.
fn sweep_some(event: Event, parts: [Shards], gap: Gap, plan: Frozen<Plan>) -> Sweeper {
  claim result.log == heartbeats_in(parts), result.tally.is_for(event, gap, plan.value)

  var sweeper = Sweeper.new(event, parts, gap, plan)
  while Queue.next() is some(shard) { sweeper.sweep(parts, Shard(shard)) }

  sweeper
}

// One thread's tally, and the scratch space that it keeps from one shard to the next.
//
// The proofs don't follow how threads take turns. So `is_swept` is there to check, on every run,
// that each shard is swept exactly once.
type Sweeper {
  tally: Tally,
  log: ProofOnly<List<Word>>,
  is_swept: List<Bool> = List.filled(shard_count, false),
  heartbeats: Int = 0,
  different: Int = 0,
  timelines: Timelines,
  words: List<Word> = [],
}
  claim @is_swept.size == shard_count
  claim every word in @log { region_of(word) < @tally.regions }
  claim every word: Word {
    @tally.counted.has(word) == (@log.has(word) and is_in(@is_swept, word))
  }
  claim @heartbeats == @log.count(word => is_in(@is_swept, word))
  claim @different == different_in(@tally.counted)

spec fn is_in(shards: [Bool], word: Word) -> Bool { shards.get(shard_of(viewer_of(word))) == true }

fn Sweeper.new(event: Event, parts: [Shards], gap: Gap, plan: Frozen<Plan>) -> Sweeper {
  require parts.all(part => part.event == event)
  claim result.log == heartbeats_in(parts), result.tally.is_for(event, gap, plan.value)

  proof shards.all_are_allowed(parts, event)
  proof rules.none_different([])
  Sweeper {
    tally: Tally.new(event, gap, plan),
    log: proof_only(heartbeats_in(parts)),
    timelines: Timelines.new(event.seconds),
  }
}

fn Sweeper.sweep(edit self, parts: [Shards], shard: Shard) {
  require not @is_swept[shard]
  proved require @log == heartbeats_in(parts)

  spec own = in_shard(@log, shard)
  size = shards.size_in(parts, shard)
  if size > 0 {
    prove @tally.can_count(own)
    @different += sweep_shard(edit @tally, edit @timelines, edit @words, parts, shard, size)
    @heartbeats += size
    proof rules.different_add_up(old @tally.counted, own, @tally.counted)
  }

  @is_swept[shard] = true
  proof counts_add_up(@log, old @is_swept, @is_swept, word => shard_of(viewer_of(word)) == shard)
}

// Takes in what another thread has swept.
fn Sweeper.add(edit self, other: Sweeper) {
  require every shard in 0..shard_count { not (@is_swept[shard] and other.is_swept[shard]) }
  proved require other.log == @log, other.tally.corrections.plan == @tally.corrections.plan

  @tally.add(other.tally)
  @heartbeats += other.heartbeats
  @different += other.different
  proof rules.different_add_up(old @tally.counted, other.tally.counted, @tally.counted)
  for shard in 0..shard_count { @is_swept[shard] = @is_swept[shard] or other.is_swept[shard] }
  proof counts_add_up(@log, old @is_swept, @is_swept, word => is_in(other.is_swept, word))
}

proof fn counts_add_up(log: [Word], before: [Bool], after: [Bool], is_new: fn(Word) -> Bool) {
  require every word in log {
    Int(is_in(after, word)) == Int(is_in(before, word)) + Int(is_new(word))
  }

  claim log.count(word => is_in(after, word))
    == log.count(word => is_in(before, word)) + log.count(is_new)
}

fn Sweeper.into_audience(take self) -> Audience {
  require @is_swept.all(is_swept => is_swept)
  claim result.has_size(@tally.regions, @tally.row_size - 1), result.regions_add_up()
  claim result.is_exact(@log, @tally.gap), result.counts.heartbeats == @log.size
  claim result.counts.duplicates == @log.size - different_in(@log)
  claim @tally.corrections.plan.is_answered(result.by_period, @tally.regions, @log, @tally.gap)

  spec (counted, log, gap) = (@tally.counted, @log, @tally.gap)
  spec (plan, regions) = (@tally.corrections.plan.value, @tally.regions)
  proof rules.same_different(counted, log)
  Sweeper { tally, heartbeats, different, .. } = take self
  audience = tally.into_audience(heartbeats, duplicates: heartbeats - different)
  proof audience.stays_exact(counted, log, gap)
  proof plan.stays_answered(audience.by_period, regions, counted, log, gap)
  audience
}

// Counts the shard's viewers, and returns the number of different heartbeats.
fn sweep_shard(
  edit tally: Tally,
  edit timelines: Timelines,
  edit words: List<Word>,
  parts: [Shards],
  shard: Shard,
  size: Size,
) -> Size {
  spec own = in_shard(heartbeats_in(parts), shard)
  proved require tally.can_count(own)
  claim adds(tally.counted, old tally.counted, own)
  claim result == different_in(own)

  mark_shard(edit timelines, parts, shard, size) catch TooSparse(_) {
    shards.list_in(parts, shard, edit words)
    numbers.sort_u64s(edit words)
    proof rules.same_different(words, own)
    add_sorted(edit tally, words)
    return words.size - count_repeats(words)
  }

  timelines.add_to(edit tally)
}

fn mark_shard(edit timelines: Timelines, parts: [Shards], shard: Shard, size: Size) {
  require parts.all(part => part.event.seconds == timelines.seconds)
  claim if succeeds { timelines.marked == in_shard(heartbeats_in(parts), shard) }

  timelines.reset(shard, parts[0].format(), size)
  for done, part in parts {
    invariant timelines.marked == in_shard(heartbeats_in(parts[..done]), shard)

    mark_words(edit timelines, part.words)
    if part.records is some(records) { mark_records(edit timelines, records) }
    prove heartbeats_in(parts[..done + 1]) == heartbeats_in(parts[..done]) + part.heartbeats()
  }
}

fn mark_words(edit timelines: Timelines, words: Words) {
  proved require every word in words.heartbeats { second_of(word) < timelines.seconds }
  spec own = in_shard(words.heartbeats, old timelines.shard)
  claim if succeeds { timelines.marked == old timelines.marked + own }

  shard = timelines.shard
  for number in 0..words.page_count(shard) {
    invariant timelines.marked == old timelines.marked + pages_before(own, number)

    timelines.add_words(words.page(shard, number), words.upcoming(shard, number))
  }
}

fn mark_records(edit timelines: Timelines, records: Records) {
  require timelines.format == records.format
  proved require every word in records.heartbeats { second_of(word) < timelines.seconds }
  spec own = in_shard(records.heartbeats, old timelines.shard)
  claim if succeeds { timelines.marked == old timelines.marked + own }

  shard = timelines.shard
  var keys = [Key(0); page_size], seconds = [u32(0); page_size]
  for number in 0..records.page_count(shard) {
    invariant timelines.marked == old timelines.marked + pages_before(own, number)

    size = records.read(shard, number, edit keys, edit seconds)
    upcoming = records.upcoming(shard, number)
    timelines.add_records(keys[..size], seconds[..size], proof_only(page_of(own, number)), upcoming)
  }
}

fn add_sorted(edit tally: Tally, words: [Word]) {
  proved require words.is_sorted(), tally.can_count(words)
  claim tally.counted == old tally.counted + words

  var at = 0
  while at < words.size {
    invariant 0 <= at <= words.size, tally.counted == old tally.counted + words[..at]

    (viewer, rest) = (viewer_of(words[at]), words[at..])
    size = rest.find_where(word => viewer_of(word) != viewer) else rest.size
    prove every i in 0..at { viewer_of(words[i]) < viewer }
    tally.add_heartbeats(rest[..size])
    at += size
  }
}

simd fn count_repeats(words: [Word]) -> Int {
  proved require words.is_sorted()
  claim words.size - result == different_in(words)

  var repeats = 0
  proof if words.size > 0 { rules.one_more_word([], words[0]) }
  proof rules.none_different([])
  for i in 1..words.size {
    invariant words.size == 0 or i - repeats == different_in(words[..i])

    proof rules.one_more_word(words[..i], words[i])
    repeats += Int(words[i] == words[i - 1])
  }

  repeats
}
