import ./heartbeat { Device, Heartbeat }

fn span(first: Second, last: Second, region: Region = 0) -> Span { Span { first, last, region } }

// Each heartbeat is a device and a second.
fn sessions_of(beats: [(Device, Second)], gap: Gap) -> List<Span> {
  words = beats.map(((device, second)) => Heartbeat { viewer: 7, device, second, region: 0 }.word())
  var found = List<Span>()
  join(words.sorted(), gap, edit found)
  found
}

fn merged(sessions: [Span]) -> List<Span> {
  var reordered = copy sessions, stretches = List<Span>()
  merge(edit reordered, edit stretches)
  stretches
}

test "a silence as long as the gap keeps a session, and one second more ends it" {
  expect sessions_of([(0, 5), (0, 35)], 30) == [span(5, 35)]
  expect sessions_of([(0, 5), (0, 36)], 30) == [span(5, 5), span(36, 36)]
}

test "with no gap, only duplicates share a session" {
  expect sessions_of([(0, 5), (0, 5), (0, 6)], 0) == [span(5, 5), span(6, 6)]
}

test "the largest gap joins the first second to the last" {
  expect sessions_of([(0, 0), (0, 262_143)], Int.max_value()) == [span(0, 262_143)]
}

test "one device's heartbeats don't keep another's session alive" {
  expect sessions_of([(0, 0), (1, 20), (0, 40)], 30) == [span(0, 0), span(40, 40), span(20, 20)]
}

expect sessions_of([], 30).is_empty()

test "sessions that overlap, nest or touch are merged" {
  expect merged([span(5, 20), span(0, 10)]) == [span(0, 20)]
  expect merged([span(0, 30), span(5, 10), span(20, 25)]) == [span(0, 30)]
  expect merged([span(0, 10), span(11, 20)]) == [span(0, 20)]
  expect merged([span(12, 20), span(0, 10)]) == [span(0, 10), span(12, 20)]
}

test "a stretch keeps the region where it began, and a tie goes to the first region" {
  expect merged([span(5, 20, 1), span(0, 10, 2)]) == [span(0, 20, 2)]
  expect merged([span(0, 20, 2), span(0, 10, 1)]) == [span(0, 20, 1)]
}

test "a second is in one stretch if it's in any session, and otherwise in none" (
  ends: List<(u8, u8)>,
) {
  sessions = ends.map(((a, b)) => span(min(a, b), max(a, b)))
  stretches = merged(sessions)
  for second in 0..256 {
    expect stretches.count(each => each.first <= second <= each.last)
      == Int(sessions.any(each => each.first <= second <= each.last))
  }
}
