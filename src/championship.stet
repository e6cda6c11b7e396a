// Makes up the heartbeats of a championship final, shuffled.
//
// It lays out every viewer's evening as a few runs of regular heartbeats. That takes far less
// memory than the heartbeats do, and any one of them can be worked out from its position.
import random { Rng }
import ./event { Event }
import ./heartbeat { Device, Heartbeat, Region, Second, Viewer, Word }
import ./log_format { Block }
import ./shuffle { Shuffle }

// A viewer sends some hundreds of heartbeats, so any more could use up the viewers' numbers.
pub type Heartbeats = Int where 0 <= it <= 1_000_000_000_000

const minute = 60
const kickoff = 30 * minute
const half_time = 77 * minute
const second_half = 92 * minute
const outage = 118 * minute
const final_whistle = 142 * minute
const trophy = 162 * minute
const length = 180 * minute

const interval = 10  // A player sends a heartbeat this often, and each is up to 3 seconds late.
const max_delay = 3

table Market    | title: Str      | share: F64 | stays_for_trophy: F64 {
  africa        | "Africa"        | 0.12       | 0.4
  asia          | "Asia"          | 0.20       | 0.3
  europe        | "Europe"        | 0.30       | 0.1
  north_america | "North America" | 0.13       | 0.3
  oceania       | "Oceania"       | 0.03       | 0.3
  south_america | "South America" | 0.22       | 0.9
}

pub const the_final = Event {
  seconds: length,
  regions: Market.all.map(market => copy market.title),
}

const shares: List<F64> = Market.all.map(market => market.share)

// A time from `start` up to `end`.
data TimeRange { start: Int, end: Int }
data Player { viewer: Viewer, device: Device, region: Region }

// The heartbeats from `position` up to the next run's, which are due `interval` seconds apart.
data Run { position: Size, first: Word }

// The viewers who have been made up so far, who send `size` heartbeats in all.
type Crowd { runs: List<Run> = [], size: Size = 0 }

fn Crowd.add_viewer(edit self, viewer: Viewer, edit rng: Rng) {
  market = pick_market(edit rng)
  visit = pick_visit(market, edit rng)
  pauses = pick_pauses(market, edit rng)
  @add_player(Player { viewer, device: 0, region: Int(market) }, visit, pauses, edit rng)

  // Some add a phone or two, which a VPN may put in another region.
  for device in 1..=2 {
    if not rng.chance(0.2) { break }
    region = Int(if rng.chance(0.1) { pick_market(edit rng) } else { market })
    start = rng.between(visit.start, visit.end)
    time = TimeRange { start, end: min(start + wait(15 * minute, edit rng), visit.end + minute) }
    @add_player(Player { viewer, device, region }, time, pauses, edit rng)
  }
}

fn pick_market(edit rng: Rng) -> Market {
  Market.all[rng.weighted(shares) else panic("the shares are positive")]
}

fn pick_visit(market: Market, edit rng: Rng) -> TimeRange {
  start = if rng.chance(0.6) {
    max(kickoff + 3 * minute - wait(8 * minute, edit rng), 0)  // The stream opens at second 0.
  } else {
    rng.below(final_whistle)
  }

  end = if rng.chance(0.2) {
    min(start + wait(20 * minute, edit rng), trophy)
  } else if rng.chance(market.stays_for_trophy) {
    trophy + wait(4 * minute, edit rng)
  } else {
    final_whistle + wait(3 * minute, edit rng)
  }

  TimeRange { start, end }
}

// Returns the times when none of a viewer's players is heard, in order of their starts.
fn pick_pauses(market: Market, edit rng: Rng) -> List<TimeRange> {
  var pauses = List<TimeRange>()
  if rng.chance(0.3) {
    start = half_time + wait(minute, edit rng)
    pauses.push(TimeRange { start, end: second_half + minute - wait(2 * minute, edit rng) })
  }

  if market is :asia and rng.chance(0.7) {
    pauses.push(TimeRange { start: outage, end: outage + minute + wait(3 * minute, edit rng) })
  }

  // A stall leaves a silence that may be just under or just over the usual gap.
  if rng.chance(0.4) {
    start = rng.below(length)
    pauses.push(TimeRange { start, end: start + rng.between(10, 40) })
  }

  pauses.retain(pause => pause.start < pause.end)
  pauses.sort_by(pause => pause.start)
  pauses
}

// Returns a number of seconds that's usually short and sometimes long.
fn wait(mean: Int, edit rng: Rng) -> Int {
  (-F64(mean) * (1.0 - rng.float()).ln()).to_int() else panic("the logarithm is finite")
}

fn Crowd.add_player(
  edit self,
  player: Player,
  time: TimeRange,
  pauses: [TimeRange],
  edit rng: Rng,
) {
  var start = time.start
  for pause in pauses {
    @add_unbroken(player, TimeRange { start, end: min(pause.start, time.end) }, edit rng)
    start = max(start, pause.end)
  }

  @add_unbroken(player, TimeRange { start, end: time.end }, edit rng)
}

fn Crowd.add_unbroken(edit self, player: Player, time: TimeRange, edit rng: Rng) {
  size = (min(time.end, length - max_delay) - time.start).ceil_div(interval)
  if size <= 0 { return }
  @add_run(player, time.start, size)

  // A player that misses its acknowledgments sends some heartbeats again.
  if rng.chance(0.2) {
    skipped = rng.below(size)
    @add_run(player, time.start + skipped * interval, min(size - skipped, rng.between(1, 60)))
  }
}

fn Crowd.add_run(edit self, player: Player, second: Second, size: Size) {
  first = Heartbeat { viewer: player.viewer, device: player.device, second, region: player.region }
  @runs.push(Run { position: @size, first: first.word() })
  @size += size
}

const positions_per_signpost = 128

// `signposts[k]` is the run that holds position `k * positions_per_signpost`. The last run is only
// there to mark the end.
pub type Championship { runs: List<Run>, signposts: List<Size>, shuffle: Shuffle }

// `seed` decides the heartbeats, and `order` only decides how they're shuffled. The last viewer is
// cut off where the number of heartbeats is reached.
pub fn Championship.new(heartbeats: Heartbeats, seed: Int, order: Int) -> Championship {
  var crowd = Crowd {}, rng = random.new(seed), viewer: Viewer = 0
  while crowd.size < heartbeats {
    viewer += 1
    crowd.add_viewer(viewer, edit rng)
  }

  var runs = take crowd.runs, signposts = List<Size>(), at = 0
  runs.push(Run { position: crowd.size, first: 0 })
  for position in 0..heartbeats by positions_per_signpost {
    at = find_run(runs, at, position)
    signposts.push(at)
  }

  Championship { runs, signposts, shuffle: Shuffle.new(heartbeats, order) }
}

inline fn find_run(runs: [Run], from: Size, position: Size) -> Size {
  var at = from
  while runs[at + 1].position <= position { at += 1 }
  at
}

// Returns a block of the shuffled log.
pub fn Championship.words_in(self, block: Block) -> List<Word> {
  // Each lookup misses the cache, so it goes in stages, and the misses of a stage overlap.
  var words = List<Word>(), positions = [0; 256], nearby = [0; 256]
  words.reserve(block.size)
  for done in 0..block.size by positions.size {
    size = min(positions.size, block.size - done)
    for i in 0..size {
      positions[i] = @shuffle.source(block.start + done + i)
      @signposts.prefetch(positions[i] / positions_per_signpost)
    }

    for i in 0..size {
      nearby[i] = @signposts[positions[i] / positions_per_signpost]
      @runs.prefetch(nearby[i] + 1)
    }

    for i in 0..size {
      words.push(@runs[find_run(@runs, nearby[i], positions[i])].word_at(positions[i]))
    }
  }

  words
}

inline fn Run.word_at(self, position: Size) -> Word {
  first = Heartbeat.of(@first)
  due = first.second + (position - @position) * interval

  // The delay depends only on who and when, so a heartbeat that's sent again is an exact duplicate.
  noise = ((u64(first.viewer) << 32) | u64(due)) *% 0x9e37_79b9_7f4a_7c15
  Heartbeat { ..first, second: due + Int((noise >> 32) % (max_delay + 1)) }.word()
}
