part of sessions

// Taking in the session `words[start..end]` adds just the seconds from its first to its last.
proof fn one_more_session(words: [Word], gap: Int, start: Int, end: Int, second: Int) {
  require is_lined_up(words), gap >= 0, 0 <= start < end <= words.size
  require start == 0 or not carries_on(words[start - 1], words[start], gap)
  require every i in start + 1..end { carries_on(words[i - 1], words[i], gap) }
  claim player(words[start]) == player(words[end - 1])
  claim is_watching(words[..end], gap, second)
    == (is_watching(words[..start], gap, second)
      or second_of(words[start]) <= second <= second_of(words[end - 1]))

  one_more_heartbeat(words, gap, end - 1, second)
  if end > start + 1 { one_more_session(words, gap, start, end - 1, second) }
}

// Of the earlier heartbeats, only the one just before can add anything to a new one's own second.
proof fn one_more_heartbeat(words: [Word], gap: Int, at: Int, second: Int) {
  require is_lined_up(words), gap >= 0, 0 <= at < words.size
  claim is_watching(words[..at + 1], gap, second)
    == (is_watching(words[..at], gap, second)
      or second == second_of(words[at])
      or (at > 0
        and carries_on(words[at - 1], words[at], gap)
        and second_of(words[at - 1]) <= second <= second_of(words[at])))
}

proof fn sorting_lines_up(words: [Word]) {
  claim if words.is_sorted() { is_lined_up(words) }

  prove every a: Word, b: Word {
    if a <= b { comes_before(a, b) }
  }
}

proof fn session_holds(words: [Word], gap: Int, start: Int, end: Int, at: Int) {
  require words.is_sorted(), is_lined_up(words), 0 <= start <= at < end <= words.size
  require every i in start + 1..end { carries_on(words[i - 1], words[i], gap) }
  claim second_of(words[start]) <= second_of(words[at]) <= second_of(words[end - 1])
  claim if second_of(words[start]) == second_of(words[at]) {
    region_of(words[start]) <= region_of(words[at])
  }

  prove every i in start..end { player(words[i]) == player(words[start]) }
  prove words[start] <= words[at]
}

// Stretches that account for a viewer have them in the right region in every second.
pub proof fn region_is_right(stretches: [Span], own: [Word], gap: Int, region: Int, second: Int) {
  require are_apart(stretches), account_for(stretches, own, gap)
  claim is_watching_in(own, gap, region, second)
    == any span in stretches { span.region == region and span.first <= second <= span.last }

  prove every i in 0..stretches.size {
    if stretches[i].first <= second <= stretches[i].last {
      is_watching_in(own, gap, stretches[i].region, second)
    }
  }

  if is_watching_in(own, gap, region, second) {
    prove is_watching(own, gap, second) and covers(stretches, second)
  }
}

// Merging a viewer's sessions loses nothing that they accounted for.
pub proof fn merged_account(sessions: [Span], stretches: [Span], own: [Word], gap: Int) {
  require account_for(sessions, own, gap)
  require every second: Int { covers(stretches, second) == covers(sessions, second) }
  require every stretch in stretches { begins_as_one_of(stretch, sessions) }
  require every session in sessions { is_enclosed(session, stretches) }
  claim account_for(stretches, own, gap)
}

// Of the heartbeats in `words[start..end]`, only the first starts a session.
proof fn counts_once(words: [Word], gap: Int, start: Int, end: Int) {
  require is_lined_up(words), is_one_viewer(words), gap >= 0, 0 <= start < end <= words.size
  require start == 0 or not carries_on(words[start - 1], words[start], gap)
  require every i in start + 1..end { carries_on(words[i - 1], words[i], gap) }
  claim session_count(words[..end], gap) == session_count(words[..start], gap) + 1

  count_heartbeat(words, gap, end - 1)
  if end > start + 1 { counts_once(words, gap, start, end - 1) }
}

proof fn count_heartbeat(words: [Word], gap: Int, at: Int) {
  require is_lined_up(words), is_one_viewer(words), gap >= 0, 0 <= at < words.size
  claim session_count(words[..at + 1], gap)
    == session_count(words[..at], gap)
      + Int(at == 0 or not carries_on(words[at - 1], words[at], gap))

  (before, after) = (words[..at], words[..at + 1])
  (device, second) = (device_of(words[at]), second_of(words[at]))

  prove Int(starts_session(after, gap, device, second))
    == Int(starts_session(before, gap, device, second))
      + Int(at == 0 or not carries_on(words[at - 1], words[at], gap))
  one_start_differs(before, after, gap, device, second)
}

proof fn one_start_differs(a: [Word], b: [Word], gap: Int, device: Int, second: Int) {
  require 0 <= device < max_devices, 0 <= second < max_seconds
  require every d in 0..max_devices {
    every s in 0..max_seconds {
      (d == device and s == second) or starts_session(b, gap, d, s) == starts_session(a, gap, d, s)
    }
  }

  claim session_count(b, gap) - Int(starts_session(b, gap, device, second))
    == session_count(a, gap) - Int(starts_session(a, gap, device, second))

  sum_differs_at(
    range_list(0, max_seconds),
    second,
    s => Int(starts_session(a, gap, device, s)),
    s => Int(starts_session(b, gap, device, s)),
  )
  sum_differs_at(
    range_list(0, max_devices),
    device,
    d => sessions_on(a, gap, d),
    d => sessions_on(b, gap, d),
  )
}
