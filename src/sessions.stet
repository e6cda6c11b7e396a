// Turns one viewer's heartbeats into sessions, and their sessions into stretches of watching.
import ./heartbeat {
  Region, Second, Word, device_of, is_same_player, max_devices, max_seconds, region_of, second_of,
  viewer_of,
}
import ./rules {
  carries_on, is_heard, is_one_viewer, is_watching, is_watching_in, session_count, sessions_on,
  starts_session, tunes_in, was_heard_before, watches_through,
}

part proofs/sessions, proofs/devices

// The most seconds that may pass from one of a session's heartbeats to the next.
pub type Gap = Int where it >= 0

// The seconds from `first` to `last`, including both, and the region where they began. A session is
// one device's span, and a stretch is a span in which a viewer has at least one session.
pub data Span { first: Second, last: Second, region: Region } where first <= last

// Fills both lists from one viewer's heartbeats, which have to be sorted.
pub fn follow(words: [Word], gap: Gap, edit sessions: List<Span>, edit stretches: List<Span>) {
  // The viewer counts once in each second that they're watching, and never twice.
  claim if words.is_sorted() {
    every second: Int { covers(stretches, second) == is_watching(words, gap, second) }
  }

  claim every second: Int {
    stretches.count(span => span.first <= second <= span.last) <= 1
  }

  claim are_apart(stretches), if words.is_sorted() { account_for(stretches, words, gap) }
  claim if words.is_sorted() and is_one_viewer(words) { sessions.size == session_count(words, gap) }

  proof sorting_lines_up(words)
  join(words, gap, edit sessions)
  merge(edit sessions, edit stretches)
}

// Fills `sessions` from sorted heartbeats.
pub fn join(words: [Word], gap: Gap, edit sessions: List<Span>) {
  claim if is_lined_up(words) {
    every second: Int { covers(sessions, second) == is_watching(words, gap, second) }
  }

  claim if words.is_sorted() { account_for(sessions, words, gap) }
  claim if words.is_sorted() and is_one_viewer(words) { sessions.size == session_count(words, gap) }

  proof sorting_lines_up(words)
  proof rules.no_sessions(words[..0], gap)
  sessions.clear()
  var start = 0
  while start < words.size {
    invariant start == 0
      or start == words.size
      or not carries_on(words[start - 1], words[start], gap)

    // The sessions so far cover just what the heartbeats so far do.
    invariant if is_lined_up(words) {
      every second: Int {
        covers(sessions, second) == is_watching(words[..start], gap, second)
      }
    }

    invariant every span in sessions { begins_with_heartbeat(span, words) }
    invariant if words.is_sorted() {
      every i in 0..start { is_held(sessions, second_of(words[i]), region_of(words[i])) }
    }

    end = session_end(words, start, gap)
    proof if is_lined_up(words) and is_one_viewer(words) { counts_once(words, gap, start, end) }
    session = span_of(words[start], words[end - 1])
    prove every second: Int {
      if is_lined_up(words) {
        is_watching(words[..end], gap, second)
          == (is_watching(words[..start], gap, second) or session.first <= second <= session.last)
      }
    } by {
      one_more_session(words, gap, start, end, second)
    }

    prove every i in start..end {
      if words.is_sorted() { holds(session, second_of(words[i]), region_of(words[i])) }
    } by {
      session_holds(words, gap, start, end, i)
    }

    sessions.push(session)
    start = end
  }
}

// Returns the position just after the session that starts at `start`.
fn session_end(words: [Word], start: Size, gap: Gap) -> Size {
  require start < words.size
  claim start < result <= words.size

  // The session goes on through every silence that's allowed, and ends at the first that isn't.
  claim every i in start + 1..result { carries_on(words[i - 1], words[i], gap) }
  claim result == words.size or not carries_on(words[result - 1], words[result], gap)

  for i in start + 1..words.size {
    if not is_same_player(words[i - 1], words[i]) { return i }
    if second_of(words[i]) - second_of(words[i - 1]) > gap { return i }
  }

  words.size
}

fn span_of(first: Word, last: Word) -> Span {
  Span { first: second_of(first), last: second_of(last), region: region_of(first) }
}

// Takes one device's sessions, found for each of its regions apart, and joins those that are really
// one, in the region of its first heartbeat. Returns how many that leaves, at the front.
pub fn join_regions(edit sessions: [Span], gap: Gap, own: ProofOnly<List<Word>>) -> Size {
  require sessions.size > 0
  proved require are_unbroken(sessions, own, gap)
  claim result <= sessions.size and are_sessions(sessions[..result], own, gap)

  sessions.sort_by(session => (session.first, session.region))
  spec sorted = sessions
  prove are_unbroken(sorted, own, gap)
  var latest = 0
  for i in 1..sessions.size {
    invariant 0 <= latest < i, every k in i..sessions.size { sessions[k] == sorted[k] }
    invariant are_joined(sessions[..latest + 1], sorted, i, own, gap)

    session = sessions[i]
    if session.first - sessions[latest].last <= gap {
      sessions[latest].last = max(sessions[latest].last, session.last)
    } else {
      latest += 1
      sessions[latest] = session
    }
  }

  latest + 1
}

// Fills `stretches` with a viewer's stretches, in order of time. Sessions that overlap or touch
// become one, in the region of the first to start. It reorders `sessions`.
pub fn merge(edit sessions: [Span], edit stretches: List<Span>) {
  // No second is in two stretches, and none is gained or lost.
  claim are_apart(stretches)
  claim every second: Int { covers(stretches, second) == covers(old sessions, second) }

  // A stretch begins as one of the sessions does, and has the lowest region of any that tie.
  claim every stretch in stretches { begins_as_one_of(stretch, old sessions) }
  claim every session in old sessions { is_enclosed(session, stretches) }

  sessions.sort_by(session => (session.first, session.region))
  stretches.clear()
  for i, session in sessions {
    // The stretches so far cover just what the sessions so far do.
    invariant every second: Int { covers(stretches, second) == covers(sessions[..i], second) }
    invariant every k in 0..i { is_enclosed(sessions[k], stretches) }

    add_session(edit stretches, session)
  }
}

fn add_session(edit stretches: List<Span>, session: Span) {
  proved require are_apart(stretches), every stretch in stretches { is_no_later(stretch, session) }
  claim are_apart(stretches), every stretch in stretches { is_no_later(stretch, session) }
  claim every second: Int {
    covers(stretches, second)
      == (covers(old stretches, second) or session.first <= second <= session.last)
  }

  claim every stretch in stretches {
    begins_as_one_of(stretch, old stretches) or stretch == session
  }

  claim every stretch in old stretches { is_enclosed(stretch, stretches) }
  claim is_enclosed(session, stretches)

  if edit stretches.last() is some(latest) and session.first <= latest.last + 1 {
    latest.last = max(latest.last, session.last)
  } else {
    stretches.push(session)
  }
}

// The terms that the claims use.

// The spans are exactly the sessions of one device's heartbeats. No silence within one exceeds the
// gap, and every silence between two does.
pub spec fn are_sessions(spans: [Span], own: [Word], gap: Int) -> Bool {
  are_unbroken(spans, own, gap) and are_separate(spans, gap)
}

pub spec fn are_unbroken(spans: [Span], own: [Word], gap: Int) -> Bool {
  (every span in spans { is_unbroken(span, own, gap) })
    and every word in own { is_held(spans, second_of(word), region_of(word)) }
}

// The span goes from a heartbeat to a heartbeat, and the gap never passes without one.
pub spec fn is_unbroken(span: Span, own: [Word], gap: Int) -> Bool {
  opaque
  begins_with_heartbeat(span, own)
    and (any word in own { second_of(word) == span.last })
    and every second in span.first + 1..span.last + 1 { follows_heartbeat(own, gap, second) }
}

pub spec fn follows_heartbeat(own: [Word], gap: Int, second: Int) -> Bool {
  any word in own { second - gap <= second_of(word) < second }
}

// The spans cover just the seconds that the viewer is watching, and each has the region of a
// heartbeat in its first second. No heartbeat is left out, or passed over for a later region.
pub spec fn account_for(spans: [Span], own: [Word], gap: Int) -> Bool {
  (every second: Int { covers(spans, second) == is_watching(own, gap, second) })
    and (every span in spans { begins_with_heartbeat(span, own) })
    and every word in own { is_held(spans, second_of(word), region_of(word)) }
}

pub spec fn begins_with_heartbeat(span: Span, own: [Word]) -> Bool {
  any word in own {
    second_of(word) == span.first and region_of(word) == span.region
  }
}

pub spec fn is_held(spans: [Span], second: Int, region: Int) -> Bool {
  any span in spans { holds(span, second, region) }
}

pub spec fn holds(span: Span, second: Int, region: Int) -> Bool {
  span.first < second <= span.last or (second == span.first and span.region <= region)
}

pub spec fn begins_as_one_of(span: Span, others: [Span]) -> Bool {
  any other in others { other.first == span.first and other.region == span.region }
}

pub spec fn is_enclosed(span: Span, others: [Span]) -> Bool {
  any other in others {
    holds(other, span.first, span.region) and span.last <= other.last
  }
}

spec fn is_no_later(a: Span, b: Span) -> Bool {
  a.first < b.first or (a.first == b.first and a.region <= b.region)
}

pub spec fn covers(spans: [Span], second: Int) -> Bool {
  any span in spans { span.first <= second <= span.last }
}

// They're in order, with at least one second between any two.
pub spec fn are_apart(spans: [Span]) -> Bool {
  every j in 0..spans.size {
    every i in 0..j { spans[i].last + 1 < spans[j].first }
  }
}

// They're in order, and the silence between any two exceeds the gap.
pub spec fn are_separate(spans: [Span], gap: Int) -> Bool {
  every j in 0..spans.size {
    every i in 0..j { spans[i].last + gap < spans[j].first }
  }
}

// Each player's heartbeats are together, and in order of time.
spec fn is_lined_up(words: [Word]) -> Bool {
  every j in 0..words.size {
    every i in 0..j { comes_before(words[i], words[j]) }
  }
}

spec fn comes_before(a: Word, b: Word) -> Bool {
  player(a) < player(b) or (player(a) == player(b) and second_of(a) <= second_of(b))
}

spec fn player(word: Word) -> Int { viewer_of(word) * max_devices + device_of(word) }
