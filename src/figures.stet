// The figures that come from a list of each second's audience.

pub data Peak { second: Size, viewers: Int }

pub fn peak(audience: [Int]) -> Peak {
  require audience.size > 0

  // The peak really happened, was never beaten, and hadn't been reached before.
  claim result.second < audience.size and result.viewers == audience[result.second]
  claim every viewers in audience { viewers <= result.viewers }
  claim every earlier in 0..result.second { audience[earlier] < result.viewers }

  var best = Peak { second: 0, viewers: audience[0] }
  for second, viewers in audience {
    if viewers > best.viewers { best = Peak { second, viewers } }
  }

  best
}

pub data TimeWatched { minutes: Size, seconds: Int where 0 <= it < 60 }

pub fn TimeWatched.of(seconds: Size) -> TimeWatched {
  TimeWatched { minutes: seconds / 60, seconds: seconds % 60 }
}

pub fn time_watched(audience: [Int]) -> TimeWatched {
  // Each viewer in each second adds one second, and nothing is rounded.
  claim result.minutes * 60 + result.seconds == audience.sum()

  TimeWatched.of(audience.sum())
}

// The number of seconds over which a drop-off is measured.
pub type Window = Int where it >= 1

// The audience was `before` in the second `start`, and `after` one window later.
pub data DropOff { start: Size, before: Size, after: Size } where before > after

pub fn DropOff.lost(self) -> Int { @before - @after }

// Returns up to `limit` drop-offs, sharpest first, and earliest first in a tie. It passes over one
// that overlaps a sharper one, which would be the same fall seen a few seconds later.
pub fn sharpest_drop_offs(audience: [Int], window: Window, limit: Int) -> List<DropOff> {
  // Each really happened, none overlaps another, and they're in order.
  claim result.size <= max(limit, 0), every fall in result { fall.happened(audience, window) }
  claim every j in 0..result.size {
    every i in 0..j {
      result[i].outranks(result[j].before - result[j].after, result[j].start)
        and not result[i].overlaps(result[j].start, window)
    }
  }

  // A fall is only left out if it overlaps one that outranks it, or if the list is full of those.
  claim every start in 0..audience.size - window {
    lost = audience[start] - audience[start + window]
    lost <= 0
      or is_seen(result, lost, start, window)
      or (result.size >= limit and every fall in result { fall.outranks(lost, start) })
  }

  falls = ranked_falls(audience, window)
  var chosen = List<DropOff>(), is_overlapped = List.filled(audience.size, false)
  for done, fall in falls {
    invariant every each in chosen { falls[..done].has(each) }
    invariant every start in 0..audience.size {
      is_overlapped[start] == any each in chosen { each.overlaps(start, window) }
    }

    invariant every i in 0..done {
      is_seen(chosen, falls[i].before - falls[i].after, falls[i].start, window)
    }

    if chosen.size >= limit { break }
    if is_overlapped[fall.start] { continue }
    chosen.push(fall)
    is_overlapped[max(fall.start - window + 1, 0)..fall.start + window].fill(true)
  }

  chosen
}

// Returns every fall, sharpest first, and earliest first in a tie.
fn ranked_falls(audience: [Int], window: Window) -> List<DropOff> {
  claim every fall in result { fall.happened(audience, window) }
  claim every start in 0..audience.size - window {
    audience[start] <= audience[start + window] or any fall in result { fall.start == start }
  }

  claim every j in 0..result.size {
    every i in 0..j {
      result[i].outranks(result[j].before - result[j].after, result[j].start)
    }
  }

  var falls = List<DropOff>()
  for start in 0..audience.size - window {
    invariant every j in 0..falls.size {
      every i in 0..j { falls[i].start < falls[j].start }
    }

    (before, after) = (audience[start], audience[start + window])
    if before > after { falls.push(DropOff { start, before, after }) }
  }

  falls.sort_by_int(fall => -fall.lost())
  falls
}

spec fn DropOff.happened(self, audience: [Int], window: Int) -> Bool {
  audience.get(@start) == @before and audience.get(@start + window) == @after
}

spec fn DropOff.outranks(self, lost: Int, start: Int) -> Bool {
  @before - @after > lost or (@before - @after == lost and @start < start)
}

spec fn DropOff.overlaps(self, start: Int, window: Int) -> Bool {
  @start < start + window and start < @start + window
}

// The fall is listed, or overlaps a listed one that outranks it.
spec fn is_seen(listed: [DropOff], lost: Int, start: Int, window: Int) -> Bool {
  any fall in listed {
    fall.start == start or (fall.outranks(lost, start) and fall.overlaps(start, window))
  }
}
