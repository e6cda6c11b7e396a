// The figures that come from a list of each second's audience.

pub data Peak { second: Size, viewers: Int }

pub fn peak(audience: [Int]) -> Peak {
  require audience.size > 0

  // The peak really happened, was never beaten, and hadn't been reached before.
  claim result.second < audience.size and result.viewers == audience[result.second]
  claim every viewers in audience { viewers <= result.viewers }
  claim every earlier in 0..result.second { audience[earlier] < result.viewers }

  var best = Peak { second: 0, viewers: audience[0] }
  for second, viewers in audience {
    if viewers > best.viewers { best = Peak { second, viewers } }
  }

  best
}

// The number of seconds over which a drop-off is measured.
pub type Window = Int where it >= 1

// The audience was `before` in the second `start`, and `after` one window later.
pub data DropOff { start: Size, before: Int, after: Int } where before > after

pub fn DropOff.lost(self) -> Int { @before - @after }

// Returns up to `limit` drop-offs, sharpest first, and earliest first in a tie. It passes over one
// that overlaps a sharper one, which would be the same fall seen a few seconds later.
pub fn sharpest_drop_offs(audience: [Int], window: Window, limit: Int) -> List<DropOff> {
  var falls = List<DropOff>()
  for start in 0..audience.size - window {
    (before, after) = (audience[start], audience[start + window])
    if before > after { falls.push(DropOff { start, before, after }) }
  }

  falls.sort_by_int(fall => -fall.lost())

  var chosen = List<DropOff>(), overlaps = List.filled(audience.size, false)
  for fall in falls {
    if chosen.size >= limit { break }
    if overlaps[fall.start] { continue }
    chosen.push(fall)
    overlaps[max(fall.start - window + 1, 0)..fall.start + window].fill(true)
  }

  chosen
}
