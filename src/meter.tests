import random

fn random_track(seconds: Int, edit rng: random.Rng) -> Track {
  var stretches = List<Span>(), first = rng.below(3)
  while first < seconds {
    last = min(first + rng.below(1 << rng.below(6)), seconds - 1)
    stretches.push(Span { first, last, region: rng.below(2) })
    first = last + 2 + rng.below(1 << rng.below(5))
  }

  Track.new(stretches, rng.below(2))
}

fn Track.has(self, second: Int) -> Bool {
  @stretches.any(span => span.region == @region and span.first <= second <= span.last)
}

test "each lane has what a look at every second gives, whatever it had before" {
  seconds = each(1, 2, 9, 120)
  var rng = random.new(each(0..4)), meter = Meter.new()
  periods = List.filled_by(8, _ => Period.new("A", List.filled_by(1 + rng.below(5), _ => {
    from = rng.below(seconds)
    Interval { from, to: min(from + 1 + rng.below(20), seconds) }
  })))

  (edges, all) = (Edges.new(periods, seconds), List.filled_by(seconds, second => second))
  for size in [lanes, 1, 7] {
    tracks = List.filled_by(size, _ => random_track(seconds, edit rng))
    meter.load(edges, tracks)
    for number, period in periods {
      own = all.filter(second => period.intervals.any(row => row.from <= second < row.to))
      seen = meter.seconds_in(edges, number, proof_only(tracks))
      at_start = meter.at_start(edges, number, proof_only(tracks))
      for lane, track in tracks {
        expect seen[lane] == own.count(second => track.has(second))
        expect at_start[lane] == Int(track.has(own[0]))
      }
    }
  }
}

test "a lane can hold all of the longest event, or just its last second" {
  edges = Edges.new([Period.new("A", [Interval { from: 0, to: max_seconds }])], max_seconds)
  first = each(0, max_seconds - 1)
  tracks: List<Track> = [Track.new([Span { first, last: max_seconds - 1, region: 0 }], 0)]
  var meter = Meter.new()
  meter.load(edges, tracks)
  expect meter.seconds_in(edges, 0, proof_only(tracks))[0] == max_seconds - first
}
