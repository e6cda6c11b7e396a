// Finds how much of any period 16 viewers watched, side by side in a vector's lanes.
//
// Each viewer's time so far is read at every edge, which is a second where a row begins or ends. So
// what they saw of a row is the difference of two readings, however many stretches they have.
import ./event { Length }
import ./heartbeat { Region, max_seconds }
import ./period { Interval, Period, includes, seconds_until }
import ./reach { is_in, seen_in }
import ./sessions { Span, are_apart }

part proofs/meter

pub const lanes = 16

pub type Lanes = [i32; lanes]

// What one lane measures, which is those of a viewer's stretches that are in this region.
pub type Track { pub readonly stretches: List<Span>, pub readonly region: Region }
  claim are_apart(@stretches)

pub fn Track.new(stretches: [Span], region: Region) -> Track {
  proved require are_apart(stretches)
  claim result.stretches == stretches, result.region == region

  Track { stretches, region }
}

type EdgeSecond = i32 where 0 <= it <= max_seconds

data Edge { second: EdgeSecond, number: u32 }
data Row { from: Edge, to: Edge }

// A schedule's edges, numbered in order of time. `next` has the number of the first that's at or
// after each second.
pub type Edges {
  pub readonly periods: ProofOnly<List<Period>>,
  pub readonly count: Size,
  next: List<u32>,
  by_period: List<List<Row>>,
}
  claim @by_period.size == @periods.size
  claim every number, rows in @by_period { stand_for(rows, @periods[number].intervals, @next) }

pub fn Edges.new(periods: [Period], seconds: Length) -> Edges {
  claim result.periods == periods

  is_edge = mark_edges(periods, seconds)
  next = number_edges(is_edge)
  by_period = List.filled_by(periods.size, number => rows_of(periods[number].intervals, next))
  Edges { periods: proof_only(periods), count: is_edge.count(each => each), next, by_period }
}

fn mark_edges(periods: [Period], seconds: Length) -> List<Bool> {
  claim every period in periods { are_marked(period.intervals, result) }

  var is_edge = List.filled(seconds + 1, false)
  for period in periods { mark_rows(edit is_edge, period.intervals) }

  is_edge
}

fn mark_rows(edit is_edge: [Bool], rows: [Interval]) {
  claim are_marked(rows, is_edge),
    every second, each in is_edge { each or not (old is_edge)[second] }

  for row in rows {
    is_edge[row.from] = true
    is_edge[row.to] = true
  }
}

fn number_edges(is_edge: [Bool]) -> List<u32> {
  claim every second, each in is_edge { not each or divides(result, second) }

  var next = List<u32>(), count: u32 = 0
  for second, each in is_edge {
    invariant next.size == second, every i in 0..second { next[i] + Int(is_edge[i]) <= count }

    // The numbers never fall, and they rise just after each edge.
    invariant every j in 0..second {
      every i in 0..j { next[i] + Int(is_edge[i]) <= next[j] }
    }

    next.push(count)
    if each { count += 1 }
  }

  next
}

fn rows_of(intervals: [Interval], next: [u32]) -> List<Row> {
  proved require every row in intervals { divides(next, row.from) and divides(next, row.to) }
  claim stand_for(result, intervals, next)

  intervals.map(row => Row {
    from: Edge { second: i32(row.from), number: next[row.from] },
    to: Edge { second: i32(row.to), number: next[row.to] },
  })
}

// `by_edge` has a state for each lane. A stretch takes twice its first second from the state, and
// later adds twice its end, and the lowest bit is set in between. So `readings` can get the time
// watched from a state and its second, and all the states come from one prefix sum.
pub type Meter { by_edge: List<Lanes> = [] }

pub fn Meter.new() -> Meter { Meter {} }

// Gives each track a lane, in place of those that it had.
pub fn Meter.load(edit self, edges: Edges, tracks: [Track]) {
  require tracks.size <= lanes
  claim @shows(edges, tracks)

  // There's one more, for whatever comes after the last edge.
  @by_edge.clear()
  @by_edge.grow_by(edges.count + 1, [0; lanes])
  for lane, track in tracks {
    invariant every number in 0..@by_edge.size {
      every k in 0..lanes {
        summed(@by_edge, number + 1, k)
          == if k < lane {
            recorded(tracks[k].stretches, tracks[k].region, edges.next, number)
          } else {
            0
          }
      }
    }

    record(edit @by_edge, edges.next, lane, track)
  }

  accumulate(edit @by_edge)
}

fn record(edit changes: [Lanes], next: [u32], lane: Size, track: Track) {
  require lane < lanes
  claim gains(
    changes,
    old changes,
    lane,
    number => recorded(track.stretches, track.region, next, number),
  )

  for stretch in track.stretches {
    if stretch.region != track.region { continue }
    end = stretch.last + 1
    change(edit changes, next[stretch.first], lane, i32(1 - 2 * stretch.first))
    change(edit changes, next[end], lane, i32(2 * end - 1))
  }
}

inline fn change(edit changes: [Lanes], at: Size, lane: Size, amount: i32) {
  require lane < lanes
  claim gains(changes, old changes, lane, number => if at <= number { Int(amount) } else { 0 })

  changes[at][lane] += amount
}

simd fn accumulate(edit changes: [Lanes]) {
  claim every number, states in changes {
    every k in 0..lanes { states[k] == summed(old changes, number + 1, k) }
  }

  var states: Lanes = [0; lanes]
  for number in 0..changes.size {
    invariant every k in 0..lanes { states[k] == summed(old changes, number, k) }
    invariant every later in number..changes.size { changes[later] == (old changes)[later] }

    more = changes[number]
    for k in 0..lanes { states[k] += more[k] }
    changes[number] = states
    proof one_more_summed(old changes, number)
  }
}

// Returns how many of this period's seconds are in each track.
pub inline fn Meter.seconds_in(
  self,
  edges: Edges,
  number: Size,
  tracks: ProofOnly<List<Track>>,
) -> Lanes {
  proved require @shows(edges, tracks), number < edges.periods.size

  spec rows = edges.periods[number].intervals
  claim every k, track in tracks { result[k] == seen_in(rows, track.stretches, track.region) }

  var seconds: Lanes = [0; lanes]
  for i, row in edges.by_period[number] {
    invariant every k, track in tracks { seconds[k] == in_rows(track, rows, i) }

    (from, to) = (@readings(edges, row.from, tracks), @readings(edges, row.to, tracks))
    for k in 0..lanes { seconds[k] += to[k] - from[k] }
  }

  prove every track in tracks {
    in_rows(track, rows, rows.size) == seen_in(rows, track.stretches, track.region)
  } by {
    rows_add_up(track, rows)
  }

  seconds
}

// Returns how many seconds each track has before this edge.
inline fn Meter.readings(self, edges: Edges, edge: Edge, tracks: ProofOnly<List<Track>>) -> Lanes {
  proved require @shows(edges, tracks), edge.is_at(edge.second, edges.next)
  claim every k, track in tracks {
    result[k] == watched_before(track.stretches, track.region, edge.second)
  }

  states = @by_edge[edge.number]
  proof @holds_states(edges, tracks, edge)
  var watched: Lanes = [0; lanes]
  for k in 0..lanes {
    watched[k] = (states[k] >> 1) + if states[k] & 1 == 1 { edge.second } else { 0 }
  }

  watched
}

// Returns 1 for each track that has this period's first second, and 0 for each other.
pub inline fn Meter.at_start(
  self,
  edges: Edges,
  number: Size,
  tracks: ProofOnly<List<Track>>,
) -> Lanes {
  proved require @shows(edges, tracks), number < edges.periods.size
  claim every k, track in tracks {
    result[k] == Int(is_in(track.stretches, track.region, edges.periods[number].extent.from))
  }

  edge = edges.by_period[number][0].from
  var states = @by_edge[edge.number]
  proof @holds_states(edges, tracks, edge)
  for k in 0..lanes { states[k] &= 1 }
  states
}
