import random
import sim
import tasks
import ./compact
import ./event { Allowed }
import ./heartbeat { Heartbeat, max_regions, max_seconds }
import ./model
import ./tally { Counts }

const short_event = Event { seconds: 24, regions: ["North", "South", "West"] }

// There are so few of everything that heartbeats often meet.
type Few = Int where 0 <= it < 3
type Early = Int where 0 <= it < 24

fn beat(viewer: u32, device: Int, second: Int, region: Int = 0) -> Heartbeat {
  Heartbeat { viewer, device, second, region }
}

fn measured(
  event: Event,
  beats: [Heartbeat],
  gap: Gap,
  threads: Threads = 1,
  block_size: Size = 100,
) -> Audience {
  // The sample is so small that some heartbeats usually don't fit its format.
  words = beats.map(each => each.word())
  var parts = List.filled_by(min(threads, 3), _ => Shards.new(event, words.first_items(2)))
  for i, block in words.chunks(block_size).list() {
    parts[i % parts.size].add(Allowed.of(event, block))
  }

  measure(event, parts, gap, threads)
}

fn crowd(seed: Int, viewers: Int, size: Size) -> List<Heartbeat> {
  var rng = random.new(seed)
  List.filled_by(size, _ => {
    beat(u32(rng.below(viewers)), rng.below(3), rng.below(24), rng.below(3))
  })
}

test "matches the plain version" (rows: List<(Bool, Few, Early, Few)>, gap: Early) {
  set_time_limit(120s)
  beats = rows.map(((is_other, device, second, region)) => {
    beat(u32(Int(is_other)), device, second, region)
  })

  expect measured(short_event, beats, gap) == model.audience(short_event, beats, gap)
}

test "the order, the size of a block and the number of threads change nothing" {
  var beats = crowd(1, 300, 3000), rng = random.new(2)
  gap = each(0, 3, 30)
  expected = model.audience(short_event, beats, gap)
  for (threads, block_size) in [(1, 3000), (2, 1000), (3, 999), (7, 250), (64, 3001)] {
    rng.shuffle(edit beats)
    expect measured(short_event, beats, gap, threads, block_size) == expected
  }
}

test "threads that take turns in any order give the plain version's figures" {
  set_time_limit(120s)
  beats = crowd(7, 20, 200)
  expected = model.audience(short_event, beats, 3)
  var part = Shards.new(short_event, [])
  part.add(Allowed.of(short_event, beats.map(each => each.word())))
  simulate(only: [], () => {
    expect measure(short_event, [part], 3, threads: 3) == expected
  })
}

// Returns whether there's still an audience, if each thread sweeps the shards in its range.
fn gives_audience(ranges: [(Int, Int)]) -> Bool {
  _ = tasks.isolated(() => {
    (parts, plan) = ([Shards.new(short_event, [])], Frozen.of(Plan.empty()))
    var whole = Sweeper.new(short_event, parts, 3, plan)
    for (start, end) in ranges {
      var sweeper = Sweeper.new(short_event, parts, 3, plan)
      for shard in start..end { sweeper.sweep(parts, Shard(shard % shard_count)) }
      whole.add(sweeper)
    }

    whole.into_audience()
  }) catch tasks.StopReport(_) {
    return false
  }

  true
}

test "there's no figure if a shard is missed or swept twice" {
  expect gives_audience([(0, 5), (5, shard_count)])

  sim.allow_panics(3)
  expect not gives_audience([(0, 5), (6, shard_count)])
  expect not gives_audience([(0, 5), (4, shard_count)])
  expect not gives_audience([(0, shard_count + 1)])
}

test "viewers who share a shard are kept apart, whether it's sparse or dense" {
  var viewers = List<u32>(), viewer: u32 = 0
  while viewers.size < 3 {
    if compact.shard_of(viewer) == 0 { viewers.push(viewer) }
    viewer += 1
  }

  beats = crowd(5, 3, each(20, 400)).map(each => Heartbeat { ..each, viewer: viewers[each.viewer] })
  gap = each(0, 2)
  expect measured(short_event, beats, gap) == model.audience(short_event, beats, gap)
}

test "full pages of records and of words are counted as the plain version counts them" {
  set_time_limit(120s)
  beats = [beat(0, 0, 0), beat(0, 0, 1)] + crowd(6, 2, 3000).filter(each => each.second % 7 < 4)
  gap = each(0, 3, 4)
  expect measured(short_event, beats, gap) == model.audience(short_event, beats, gap)
}

test "there may be more threads than shards" {
  beats = crowd(3, 50, 200)
  expect measured(short_event, beats, 5, Int.max_value()) == model.audience(short_event, beats, 5)
}

test "one viewer is never two, on any number of devices or in any regions" {
  audience = measured(short_event, crowd(each(0..5), 1, 60), each(0, 2, 30), threads: 3)
  for second, viewers in audience.everywhere {
    expect viewers == 0 or viewers == 1
    expect audience.by_region.sum(row => row[second]) == viewers
  }
}

test "sending everything twice only adds to the heartbeats and duplicates" {
  beats = crowd(4, 20, 200)
  once = measured(short_event, beats, 4)
  counts = Counts { ..once.counts, heartbeats: 400, duplicates: once.counts.duplicates + 200 }
  expect measured(short_event, beats + beats, 4) == Audience { ..once, counts }
}

test "someone who watches to the end doesn't spill into the next region" {
  event = Event { seconds: 3, regions: ["North", "South"] }
  expect measured(event, [beat(1, 0, 1), beat(1, 0, 2)], 5).by_region == [[0, 1, 1], [0, 0, 0]]
}

test "the last second, device and region can be used" {
  long = Event { seconds: max_seconds, regions: ["North"] }
  audience = measured(long, [beat(u32.max_value(), 63, max_seconds - 1)], 30)
  expect audience.everywhere.sum() == 1 and audience.everywhere.last() == 1

  wide = Event { seconds: 1, regions: List.filled_by(max_regions, i => "r{i}") }
  expect measured(wide, [beat(0, 0, 0, max_regions - 1)], 30).by_region.last() == [1]
}
