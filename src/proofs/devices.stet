// From the sessions of each of a device's regions, to the device's, and then to a viewer's.
part of sessions

// `joined` are the sessions that `sorted[..done]` make.
spec fn are_joined(joined: [Span], sorted: [Span], done: Int, own: [Word], gap: Int) -> Bool {
  0 < done <= sorted.size
    and are_separate(joined, gap)
    and (every span in joined {
      is_unbroken(span, own, gap) and is_no_later(span, sorted[done - 1])
    })
    and every i in 0..done { is_enclosed(sorted[i], joined) }
}

pub proof fn another_region(
  spans: [Span],
  own: [Word],
  more_spans: [Span],
  more: [Word],
  gap: Int,
) {
  require are_unbroken(spans, own, gap), are_unbroken(more_spans, more, gap)
  claim are_unbroken(spans + more_spans, own + more, gap)
}

pub spec fn is_one_device(own: [Word]) -> Bool {
  is_one_viewer(own) and every word in own { device_of(word) == device_of(own[0]) }
}

// Looks ahead to the next heartbeat, which has one within the gap before it.
proof fn watches_until(own: [Word], gap: Int, second: Int, next: Int, last: Int) {
  require is_one_device(own), gap >= 0, second <= next <= last
  require any word in own { second_of(word) == last }
  require every word in own { not (second <= second_of(word) < next) }
  require every later in second..last + 1 { follows_heartbeat(own, gap, later) }
  decreases last - next
  claim is_watching(own, gap, second)

  if not own.any(word => second_of(word) == next) {
    watches_until(own, gap, second, next + 1, last)
  }
}

proof fn cover_watching(spans: [Span], own: [Word], gap: Int, second: Int) {
  require is_one_device(own), gap >= 0, are_sessions(spans, own, gap)
  claim covers(spans, second) == is_watching(own, gap, second)

  prove every span in spans {
    if span.first <= second <= span.last { is_watching(own, gap, second) }
  } by {
    if span.first < second { watches_until(own, gap, second, second, span.last) }
  }
}

proof fn starts_are_firsts(spans: [Span], own: [Word], gap: Int, second: Int) {
  require is_one_device(own), gap >= 0, are_sessions(spans, own, gap)
  claim starts_session(own, gap, device_of(own[0]), second) == is_a_first(spans, second)

  prove was_heard_before(own, gap, device_of(own[0]), second) == follows_heartbeat(own, gap, second)
}

spec fn is_a_first(spans: [Span], second: Int) -> Bool {
  any span in spans { span.first == second }
}

proof fn count_firsts(spans: [Span], gap: Int) {
  require gap >= 0, are_separate(spans, gap)
  claim range_list(0, max_seconds).sum(second => Int(is_a_first(spans, second))) == spans.size

  if spans.last() is some(last) {
    earlier = spans[..spans.size - 1]
    count_firsts(earlier, gap)
    sum_differs_at(
      range_list(0, max_seconds),
      last.first,
      second => Int(is_a_first(spans, second)),
      second => Int(is_a_first(earlier, second)),
    )
  }
}

// One device's sessions give the figures that the rules do.
proof fn one_device(spans: [Span], own: [Word], gap: Int) {
  require is_one_device(own), gap >= 0, are_sessions(spans, own, gap)
  claim account_for(spans, own, gap), spans.size == session_count(own, gap)

  prove every second: Int { covers(spans, second) == is_watching(own, gap, second) } by {
    cover_watching(spans, own, gap, second)
  }

  device = device_of(own[0])
  prove every second in 0..max_seconds {
    starts_session(own, gap, device, second) == is_a_first(spans, second)
  } by {
    starts_are_firsts(spans, own, gap, second)
  }

  count_firsts(spans, gap)
  prove sessions_on(own, gap, device) == spans.size
  rules.sum_of_one(max_devices, device, other => sessions_on(own, gap, other))
}

spec fn have_no_device_in_common(a: [Word], b: [Word]) -> Bool {
  every x in a {
    every y in b { device_of(x) != device_of(y) }
  }
}

proof fn devices_start_apart(a: [Word], b: [Word], gap: Int, device: Int) {
  require have_no_device_in_common(a, b)
  claim sessions_on(a + b, gap, device) == sessions_on(a, gap, device) + sessions_on(b, gap, device)

  prove every second in 0..max_seconds {
    Int(starts_session(a + b, gap, device, second))
      == Int(starts_session(a, gap, device, second)) + Int(starts_session(b, gap, device, second))
  }
}

// The spans account for a viewer's heartbeats, and there's one for each session.
pub spec fn are_all_sessions(spans: [Span], own: [Word], gap: Int) -> Bool {
  opaque
  account_for(spans, own, gap) and spans.size == session_count(own, gap)
}

pub proof fn no_devices(gap: Int) {
  claim are_all_sessions([], [], gap)

  rules.no_sessions([], gap)
}

pub proof fn another_device(
  spans: [Span],
  own: [Word],
  more_spans: [Span],
  more: [Word],
  gap: Int,
) {
  require gap >= 0, are_all_sessions(spans, own, gap)
  require is_one_device(more), are_sessions(more_spans, more, gap)
  require every word in own { device_of(word) != device_of(more[0]) }
  claim are_all_sessions(spans + more_spans, own + more, gap)

  unfold are_all_sessions(spans, own, gap)
  one_device(more_spans, more, gap)
  both_account(spans, own, more_spans, more, gap)
  prove every device in 0..max_devices {
    sessions_on(own + more, gap, device)
      == sessions_on(own, gap, device) + sessions_on(more, gap, device)
  } by {
    devices_start_apart(own, more, gap, device)
  }
}

proof fn both_account(spans: [Span], own: [Word], more_spans: [Span], more: [Word], gap: Int) {
  require account_for(spans, own, gap), account_for(more_spans, more, gap)
  require have_no_device_in_common(own, more)
  claim account_for(spans + more_spans, own + more, gap)
}
