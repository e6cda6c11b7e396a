import random
import ./event { Allowed, Event, RegionName }
import ./heartbeat { Heartbeat }
import ./model
import ./shards { Shards }
import ./sweep

fn lasting(seconds: Length) -> Event { Event { seconds, regions: ["North", "South", "West"] } }

fn swept(
  event: Event,
  beats: [Heartbeat],
  gap: Int,
  schedule: [List<Interval>],
  least: Least,
  threads: Int = 1,
) -> List<List<Reached>> {
  var part = Shards.new(event, [])
  part.add(Allowed.of(event, beats.map(beat => beat.word())))
  plan = Plan.new(schedule.map(rows => Period.new("A", rows)), least, event.seconds)
  sweep.measure(event, [part], gap, threads, plan).by_period
}

// Rates the seconds from 10 up to 20 and from 30 up to 40, for a viewer who has a session from the
// first second to the last on each device. Returns each region's Reach and Throughout.
fn rated(sessions: [(Int, Int, Int)], least: Least = 1) -> List<(Int, Int)> {
  var beats = List<Heartbeat>()
  for device, (first, last, region) in sessions {
    for second in [first, last] { beats.push(Heartbeat { viewer: 1, device, second, region }) }
  }

  halves: List<Interval> = [Interval { from: 10, to: 20 }, Interval { from: 30, to: 40 }]
  swept(lasting(50), beats, 50, [halves], least)[0].map(each => (each.reach, each.throughout))
}

const nobody = [(0, 0), (0, 0), (0, 0)]

test "seconds just outside a period don't count" {
  expect rated([(0, 9, 1), (20, 29, 1), (40, 49, 1)]) == nobody
  second = each(10, 19, 30, 39)
  expect rated([(second, second, 1)]) == [(0, 0), (1, 0), (0, 0)]
}

test "seconds add up over rows, devices and regions, and each counts once" {
  sessions = [(18, 22, 0), (17, 19, 0), (36, 45, 2)]
  expect rated(sessions, least: 7) == [(0, 0), (0, 0), (1, 0)]
  expect rated(sessions, least: 8) == nobody
}

test "watching all of a short period is enough" {
  least = each(20, 21, Int.max_value())
  expect rated([(10, 39, 1)], least) == [(0, 0), (1, 1), (0, 0)]
  expect rated([(10, 19, 1), (30, 39, 1)], least) == [(0, 0), (1, 1), (0, 0)]
  expect rated([(10, 38, 1)], least) == nobody
}

test "a viewer's region has the most of the period's seconds, or is the first in a tie" {
  expect rated([(0, 12, 0), (14, 15, 2), (30, 31, 2)]) == [(0, 0), (0, 0), (1, 0)]
  (earlier, later) = each((1, 2), (2, 1))
  expect rated([(0, 25, earlier), (30, 39, later)]) == [(0, 0), (1, 1), (0, 0)]
}

fn random_rows(seconds: Int, edit rng: random.Rng) -> List<Interval> {
  List.filled_by(1 + rng.below(4), _ => {
    from = rng.below(seconds)
    Interval { from, to: min(from + 1 + rng.below(1 << rng.below(10)), seconds) }
  })
}

// The plain version rates each period alone, from its rows as they're written.
test "matches the plain version, in slots of any size and on any threads" {
  set_time_limit(120s)
  (seconds, gap) = (each(1, 7, 40, 255, 256, 700), each(0, 3, 30))
  var rng = random.new(seconds + gap)
  for (size, least, threads) in [(30, 1, 1), (100, 20, 2), (600, 4, 3)] {
    beats = List.filled_by(size, _ => Heartbeat {
      viewer: u32(rng.below(6)),
      device: rng.below(2),
      second: rng.below(seconds),
      region: rng.below(3),
    })

    schedule = List.filled_by(12, _ => random_rows(seconds, edit rng))
    expect swept(lasting(seconds), beats, gap, schedule, least, threads)
      == schedule.map(rows => model.reached(lasting(seconds), beats, gap, rows, least))
  }
}

test "the last second of the longest event can be rated" {
  beat = Heartbeat { viewer: 1, device: 0, second: max_seconds - 1, region: 0 }
  schedule = [0, max_seconds - 1].map(from => List.filled(1, Interval { from, to: max_seconds }))
  expect swept(lasting(max_seconds), [beat], 30, schedule, 1).map(regions => regions[0])
    == [Reached { reach: 1, throughout: 0 }, Reached { reach: 1, throughout: 1 }]
}

// Some viewers are heard once or twice, and the rest start and stop all the time.
test "matches the plain version, however many viewers share a meter or are left waiting" {
  set_time_limit(120s)
  (viewers, threads) = each((1, 1), (20, 1), (90, 1), (90, 3))
  (gap, least) = each((0, 1), (2, 5))
  var rng = random.new(viewers + gap), beats = List<Heartbeat>()
  for viewer in 0..viewers {
    region = min(rng.below(5), 2)
    for _ in 0..if viewer % 5 == 4 { 2 } else { 12 } {
      beats.push(Heartbeat { viewer: u32(viewer), device: 0, second: rng.below(40), region })
    }
  }

  schedule = List.filled_by(12, _ => random_rows(40, edit rng))
  expect swept(lasting(40), beats, gap, schedule, least, threads)
    == schedule.map(rows => model.reached(lasting(40), beats, gap, rows, least))
}

test "a viewer who starts and stops often goes through the meter, if it has lanes enough" {
  periods = List.filled_by(1000, i => Period.new("A", [Interval { from: i % 10, to: 200 }]))
  costs = Plan.new(periods, 1, 200).costs
  ways = [1, 2, lanes, lanes + 1].map(regions => costs.quickest_way(List.filled_by(100, i => Span {
    first: 2 * i,
    last: 2 * i,
    region: 7 + i % regions,
  })))

  expect ways[0] == :in_batch(7) and ways[1] == :as_traveler([7, 8])
  expect ways[2] is :as_traveler(_) and ways[3] == :at_changes
}

test "a batch doesn't wait for more viewers once it has its share of the stretches" {
  plan = Plan.new([Period.new("A", [Interval { from: 1, to: 6000 }])], 1, 6000)
  stretches = List.filled_by(3000, i => Span { first: 2 * i, last: 2 * i, region: 7 })
  var corrections = Corrections.new(Frozen.of(plan), max_regions)
  for added in 1..=5 {
    corrections.add_to_batch(stretches, 7)
    expect corrections.waiting[7].tracks.size == added % 2
    expect corrections.by_period[0][7] == Reached { reach: added - added % 2 }
  }
}

test "matches the plain version for travelers, with as many regions as lanes or more" {
  set_time_limit(120s)
  (regions, least) = (each(2, 3, lanes, lanes + 1), each(1, 4))
  event = Event { seconds: 60, regions: List.filled_by(regions, i => RegionName("r{i}")) }
  var rng = random.new(regions), beats = List<Heartbeat>()
  for viewer in 0..4 {
    for turn in 0..20 {
      region = if viewer < 2 { (20 + viewer - turn) % regions } else { rng.below(regions) }
      for second in [3 * turn, 3 * turn + rng.below(2)] {
        beats.push(Heartbeat { viewer: u32(viewer), device: 0, second, region })
      }
    }
  }

  schedule = List.filled_by(20, _ => random_rows(60, edit rng))
  expect swept(event, beats, 0, schedule, least)
    == schedule.map(rows => model.reached(event, beats, 0, rows, least))
}
