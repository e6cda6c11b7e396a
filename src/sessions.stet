// Turns one viewer's heartbeats into sessions, and their sessions into stretches of watching.
import ./heartbeat { Region, Second, Word, is_same_player, region_of, second_of }

// The most seconds that may pass from one of a session's heartbeats to the next.
pub type Gap = Int where it >= 0

// The seconds from `first` to `last`, including both, and the region where they began. A session is
// one device's span, and a stretch is a span in which a viewer has at least one session.
pub data Span { first: Second, last: Second, region: Region } where first <= last

// Calls `visit` with each session in these sorted heartbeats, and the heartbeats that make it up.
pub inline fn each_session(words: [Word], gap: Gap, visit: fn(Span, [Word])) {
  var start = 0
  while start < words.size {
    end = session_end(words, start, gap)
    visit(span_of(words[start], words[end - 1]), words[start..end])
    start = end
  }
}

// Returns the position just after the session that starts at `start`.
fn session_end(words: [Word], start: Size, gap: Gap) -> Size {
  require start < words.size
  claim start < result <= words.size

  // The session goes on through every silence that's allowed, and ends at the first that isn't.
  claim every i in start + 1..result { carries_on(words[i - 1], words[i], gap) }
  claim result == words.size or not carries_on(words[result - 1], words[result], gap)

  for i in start + 1..words.size {
    if not is_same_player(words[i - 1], words[i]) { return i }
    if second_of(words[i]) - second_of(words[i - 1]) > gap { return i }
  }

  words.size
}

spec fn carries_on(earlier: Word, later: Word, gap: Int) -> Bool {
  heartbeat.viewer_of(earlier) == heartbeat.viewer_of(later)
    and heartbeat.device_of(earlier) == heartbeat.device_of(later)
    and second_of(later) <= second_of(earlier) + gap
}

fn span_of(first: Word, last: Word) -> Span {
  Span { first: second_of(first), last: second_of(last), region: region_of(first) }
}

// Fills `stretches` with a viewer's stretches, in order of time. Sessions that overlap or touch
// become one, in the region of the first to start. It reorders `sessions`.
pub fn merge(edit sessions: [Span], edit stretches: List<Span>) {
  sessions.sort_by(session => (session.first, session.region))
  stretches.clear()
  for session in sessions { add_session(edit stretches, session) }
}

fn add_session(edit stretches: List<Span>, session: Span) {
  if edit stretches.last() is some(latest) and session.first <= latest.last + 1 {
    latest.last = max(latest.last, session.last)
  } else {
    stretches.push(session)
  }
}
