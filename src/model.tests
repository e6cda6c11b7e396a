// The plain version of the count, from the words of SPEC.md and NOTES.md. It looks at one viewer
// and one second at a time, with no sorting, shards, spans or difference arrays.
import ./event { Event }
import ./heartbeat { Heartbeat }
import ./tally { Audience, Counts }

pub fn audience(event: Event, beats: [Heartbeat], gap: Int) -> Audience {
  var by_region = event.regions.map(_ => List.filled(event.seconds, 0))
  var everywhere = List.filled(event.seconds, 0), sessions = 0
  by_viewer = beats.group_by(beat => beat.viewer)
  for _, own in by_viewer {
    var region: Int? = none
    for second in 0..event.seconds {
      if not is_watching(own, second, gap) {
        region = none
        continue
      }

      if region is none {
        region = own.filter(beat => beat.second == second).map(beat => beat.region).min()
      }

      by_region[region else panic("watching starts with a heartbeat")][second] += 1
      everywhere[second] += 1
    }

    starts = own.filter(beat => not own.any(earlier => {
      earlier.device == beat.device and 0 < beat.second - earlier.second <= gap
    }))

    sessions += Set.of(starts.map(beat => (beat.device, beat.second))).size
  }

  duplicates = beats.size - Set.of(beats).size
  counts = Counts { heartbeats: beats.size, duplicates, viewers: by_viewer.size, sessions }
  Audience { counts, by_region, everywhere }
}

// Some device has a heartbeat at or before this second and one at or after it, within the gap.
fn is_watching(own: [Heartbeat], second: Int, gap: Int) -> Bool {
  own.any(
    before => second - gap <= before.second <= second and own.any(after => {
      after.device == before.device and second <= after.second <= before.second + gap
    })
  )
}
