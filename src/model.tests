// The plain version of the count, from the words of SPEC.md and NOTES.md. It looks at one viewer
// and one second at a time, with no sorting, shards, spans or difference arrays.
import ./event { Event }
import ./figures { Peak }
import ./heartbeat { Heartbeat }
import ./period { Interval }
import ./ratings { Average, Rating, Ratings }
import ./reach { Reached }
import ./tally { Audience, Counts }

pub fn audience(event: Event, beats: [Heartbeat], gap: Int) -> Audience {
  var by_region = event.regions.map(_ => List.filled(event.seconds, 0))
  var everywhere = List.filled(event.seconds, 0), sessions = 0
  by_viewer = beats.group_by(beat => beat.viewer)
  for _, own in by_viewer {
    for second, counted in regions_by_second(event, own, gap) {
      region = counted else continue
      by_region[region][second] += 1
      everywhere[second] += 1
    }

    starts = own.filter(beat => not own.any(earlier => {
      earlier.device == beat.device and 0 < beat.second - earlier.second <= gap
    }))

    sessions += Set.of(starts.map(beat => (beat.device, beat.second))).size
  }

  duplicates = beats.size - Set.of(beats).size
  counts = Counts { heartbeats: beats.size, duplicates, viewers: by_viewer.size, sessions }
  Audience { counts, by_region, everywhere }
}

pub fn rated(event: Event, beats: [Heartbeat], gap: Int, rows: [Interval], least: Int) -> Ratings {
  (counted, seconds) = (audience(event, beats, gap), seconds_of(event, rows))
  by_region = reached(event, beats, gap, rows, least)

  // The whole audience is what one region's would be, if it had every heartbeat.
  all = reached(event, beats.map(beat => Heartbeat { ..beat, region: 0 }), gap, rows, least)[0]
  Ratings {
    everywhere: rating(all, counted.everywhere, seconds),
    by_region: List.filled_by(by_region.size, region => {
      rating(by_region[region], counted.by_region[region], seconds)
    }),
  }
}

fn rating(found: Reached, viewers: [Int], seconds: [Int]) -> Rating {
  watched = seconds.sum(second => viewers[second])
  at = seconds.min_by(second => (-viewers[second], second)) else panic("a period has seconds")
  (hundredths, left) = (100 * watched / seconds.size, 100 * watched % seconds.size)
  Rating {
    reach: found.reach,
    throughout: found.throughout,
    average: Average.units(hundredths + Int(2 * left >= seconds.size)),
    peak: Peak { second: at, viewers: viewers[at] },
    watched,
  }
}

// Returns the Reach and Throughout in each region, of the period that has these rows.
pub fn reached(
  event: Event,
  beats: [Heartbeat],
  gap: Int,
  rows: [Interval],
  least: Int,
) -> List<Reached> {
  seconds = seconds_of(event, rows)
  var by_region = event.regions.map(_ => Reached {})
  for _, own in beats.group_by(beat => beat.viewer) {
    counted = regions_by_second(event, own, gap)
    watched = seconds.filter_map(second => counted[second])
    times = List.filled_by(by_region.size, region => watched.count(each => each == region))
    home = times.find_where(time => time == times.max()) else panic("there are regions")
    if watched.size >= least or watched.size == seconds.size { by_region[home].reach += 1 }
    if watched.size == seconds.size { by_region[home].throughout += 1 }
  }

  by_region
}

fn seconds_of(event: Event, rows: [Interval]) -> List<Int> {
  all = List.filled_by(event.seconds, second => second)
  all.filter(second => rows.any(row => row.from <= second < row.to))
}

// Returns where the viewer counts in each second, if they're watching.
fn regions_by_second(event: Event, own: [Heartbeat], gap: Int) -> List<Int?> {
  var regions = List<Int?>(), region: Int? = none
  for second in 0..event.seconds {
    if not is_watching(own, second, gap) {
      region = none
    } else if region is none {
      heard_in = own.filter(beat => beat.second == second).map(beat => beat.region)
      region = heard_in.min() else panic("watching starts with a heartbeat")
    }

    regions.push(region)
  }

  regions
}

// Some device has a heartbeat at or before this second and one at or after it, within the gap.
fn is_watching(own: [Heartbeat], second: Int, gap: Int) -> Bool {
  own.any(
    before => second - gap <= before.second <= second and own.any(after => {
      after.device == before.device and second <= after.second <= before.second + gap
    })
  )
}
