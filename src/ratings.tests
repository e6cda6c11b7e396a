import random
import ./event { Allowed }
import ./heartbeat { Heartbeat }
import ./model
import ./period { Interval }

fn rated(
  event: Event,
  beats: [Heartbeat],
  schedule: [List<Interval>],
  least: Least,
  threads: Threads = 1,
) -> List<Ratings> {
  var part = Shards.new(event, [])
  part.add(Allowed.of(event, beats.map(beat => beat.word())))
  measure(event, [part], 30, threads, schedule.map(rows => Period.new("A", rows)), least)
}

// It's over four blocks long, and nobody watches in the West.
const long_event = Event { seconds: 1100, regions: ["North", "South", "West"] }

fn crowd(edit rng: random.Rng) -> List<Heartbeat> {
  List.filled_by(400, _ => Heartbeat {
    viewer: u32(rng.below(6)),
    device: rng.below(2),
    second: rng.below(long_event.seconds),
    region: rng.below(2),
  })
}

test "matches the plain version, wherever rows start and end in a block" {
  set_time_limit(120s)
  var rng = random.new(each(0..4))
  edges = [0, 1, 100, 255, 256, 257, 511, 512, 513, 768, 1023, 1024, 1100]
  schedule = List.filled_by(25, _ => List.filled_by(1 + rng.below(3), _ => {
    end = 1 + rng.below(edges.size - 1)
    Interval { from: edges[rng.below(end)], to: edges[end] }
  }))

  beats = crowd(edit rng)
  expect rated(long_event, beats, schedule, 60)
    == schedule.map(rows => model.rated(long_event, beats, 30, rows, 60))
}

test "splitting rows, other periods, the orders and the threads change nothing" {
  var rng = random.new(each(0..4))
  var beats = crowd(edit rng)
  whole: List<Interval> = [Interval { from: 100, to: 900 }]
  expected = rated(long_event, beats, [whole], 300)[0]

  var split = List.filled_by(80, i => {
    Interval { from: 100 + 10 * i, to: min(110 + 10 * i + rng.below(3), 900) }
  })

  rng.shuffle(edit split)
  rng.shuffle(edit beats)
  others = split.map(row => List.filled(1, row))
  expect rated(long_event, beats, others + [split] + others, 300, threads: 3)[80] == expected
}

test "an average has two decimals, and an exact half is rounded up" {
  (watched, length, expected) = each(
    (1, 8, "0.13"),
    (3, 8, "0.38"),
    (1, 200, "0.01"),
    (1, 201, "0.00"),
    (201, 200, "1.01"),
    (199, 200, "1.00"),
    (1 << 50, 1, "1125899906842624.00"),
  )

  viewers = List.filled_by(length, second => if second == 0 { watched } else { 0 })
  period = Period.new("A", [Interval { from: 0, to: length }])
  expect Rating.of(period, Reached {}, Series.new(viewers)).average.text() == expected
}
