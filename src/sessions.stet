// Turns one viewer's heartbeats into sessions, and their sessions into stretches of watching.
import ./heartbeat {
  Region, Second, Word, device_of, is_same_player, max_devices, region_of, second_of, viewer_of,
}
import ./rules { carries_on, is_watching }

// The most seconds that may pass from one of a session's heartbeats to the next.
pub type Gap = Int where it >= 0

// The seconds from `first` to `last`, including both, and the region where they began. A session is
// one device's span, and a stretch is a span in which a viewer has at least one session.
pub data Span { first: Second, last: Second, region: Region } where first <= last

// Fills both lists from one viewer's heartbeats, which have to be sorted.
pub fn follow(words: [Word], gap: Gap, edit sessions: List<Span>, edit stretches: List<Span>) {
  // The viewer counts once in each second that they're watching, and never twice.
  claim if words.is_sorted() {
    every second: Int { covers(stretches, second) == is_watching(words, gap, second) }
  }

  claim every second: Int {
    stretches.count(span => span.first <= second <= span.last) <= 1
  }

  proof sorting_lines_up(words)
  join(words, gap, edit sessions)
  merge(edit sessions, edit stretches)
}

// Fills `sessions` from sorted heartbeats.
pub fn join(words: [Word], gap: Gap, edit sessions: List<Span>) {
  claim if is_lined_up(words) {
    every second: Int { covers(sessions, second) == is_watching(words, gap, second) }
  }

  sessions.clear()
  var start = 0
  while start < words.size {
    invariant start == 0
      or start == words.size
      or not carries_on(words[start - 1], words[start], gap)

    // The sessions so far cover just what the heartbeats so far do.
    invariant if is_lined_up(words) {
      every second: Int {
        covers(sessions, second) == is_watching(words[..start], gap, second)
      }
    }

    end = session_end(words, start, gap)
    session = span_of(words[start], words[end - 1])
    prove every second: Int {
      if is_lined_up(words) {
        is_watching(words[..end], gap, second)
          == (is_watching(words[..start], gap, second) or session.first <= second <= session.last)
      }
    } by {
      one_more_session(words, gap, start, end, second)
    }

    sessions.push(session)
    start = end
  }
}

// Returns the position just after the session that starts at `start`.
fn session_end(words: [Word], start: Size, gap: Gap) -> Size {
  require start < words.size
  claim start < result <= words.size

  // The session goes on through every silence that's allowed, and ends at the first that isn't.
  claim every i in start + 1..result { carries_on(words[i - 1], words[i], gap) }
  claim result == words.size or not carries_on(words[result - 1], words[result], gap)

  for i in start + 1..words.size {
    if not is_same_player(words[i - 1], words[i]) { return i }
    if second_of(words[i]) - second_of(words[i - 1]) > gap { return i }
  }

  words.size
}

fn span_of(first: Word, last: Word) -> Span {
  Span { first: second_of(first), last: second_of(last), region: region_of(first) }
}

// `sessions[from..]` are one device's, found for each of its regions apart. This joins those that
// are really one session, in the region of its first heartbeat.
pub fn join_regions(edit sessions: List<Span>, from: Size, gap: Gap) {
  require from < sessions.size

  sessions[from..].sort_by(session => (session.first, session.region))
  var latest = from
  for i in from + 1..sessions.size {
    session = sessions[i]
    if session.first - sessions[latest].last <= gap {
      sessions[latest].last = max(sessions[latest].last, session.last)
    } else {
      latest += 1
      sessions[latest] = session
    }
  }

  sessions.truncate(latest + 1)
}

// Fills `stretches` with a viewer's stretches, in order of time. Sessions that overlap or touch
// become one, in the region of the first to start. It reorders `sessions`.
pub fn merge(edit sessions: [Span], edit stretches: List<Span>) {
  // No second is in two stretches, and none is gained or lost.
  claim are_apart(stretches)
  claim every second: Int { covers(stretches, second) == covers(old sessions, second) }

  sessions.sort_by(session => (session.first, session.region))
  stretches.clear()
  for i, session in sessions {
    invariant every second: Int { covers(stretches, second) == covers(sessions[..i], second) }

    add_session(edit stretches, session)
  }
}

fn add_session(edit stretches: List<Span>, session: Span) {
  proved require are_apart(stretches), every stretch in stretches { stretch.first <= session.first }
  claim are_apart(stretches), every stretch in stretches { stretch.first <= session.first }
  claim every second: Int {
    covers(stretches, second)
      == (covers(old stretches, second) or session.first <= second <= session.last)
  }

  if edit stretches.last() is some(latest) and session.first <= latest.last + 1 {
    latest.last = max(latest.last, session.last)
  } else {
    stretches.push(session)
  }
}

// The terms that the claims use.

spec fn covers(spans: [Span], second: Int) -> Bool {
  any span in spans { span.first <= second <= span.last }
}

// They're in order, with at least one second between any two.
spec fn are_apart(spans: [Span]) -> Bool {
  every j in 0..spans.size {
    every i in 0..j { spans[i].last + 1 < spans[j].first }
  }
}

// Each player's heartbeats are together, and in order of time.
spec fn is_lined_up(words: [Word]) -> Bool {
  every j in 0..words.size {
    every i in 0..j { comes_before(words[i], words[j]) }
  }
}

spec fn comes_before(a: Word, b: Word) -> Bool {
  player(a) < player(b) or (player(a) == player(b) and second_of(a) <= second_of(b))
}

spec fn player(word: Word) -> Int { viewer_of(word) * max_devices + device_of(word) }

// Taking in the session `words[start..end]` adds just the seconds from its first to its last.
proof fn one_more_session(words: [Word], gap: Int, start: Int, end: Int, second: Int) {
  require is_lined_up(words), gap >= 0, 0 <= start < end <= words.size
  require start == 0 or not carries_on(words[start - 1], words[start], gap)
  require every i in start + 1..end { carries_on(words[i - 1], words[i], gap) }
  claim player(words[start]) == player(words[end - 1])
  claim is_watching(words[..end], gap, second)
    == (is_watching(words[..start], gap, second)
      or second_of(words[start]) <= second <= second_of(words[end - 1]))

  one_more_heartbeat(words, gap, end - 1, second)
  if end > start + 1 { one_more_session(words, gap, start, end - 1, second) }
}

// Of the earlier heartbeats, only the one just before can add anything to a new one's own second.
proof fn one_more_heartbeat(words: [Word], gap: Int, at: Int, second: Int) {
  require is_lined_up(words), gap >= 0, 0 <= at < words.size
  claim is_watching(words[..at + 1], gap, second)
    == (is_watching(words[..at], gap, second)
      or second == second_of(words[at])
      or (at > 0
        and carries_on(words[at - 1], words[at], gap)
        and second_of(words[at - 1]) <= second <= second_of(words[at])))
}

proof fn sorting_lines_up(words: [Word]) {
  claim if words.is_sorted() { is_lined_up(words) }

  prove every a: Word, b: Word {
    if a <= b { comes_before(a, b) }
  }
}
