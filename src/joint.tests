import ./heartbeat { Heartbeat }

fn event_of(seconds: Length, names: Str) -> Event {
  Event { seconds, regions: Regions(names.words().map(name => RegionName(name))) }
}

fn joined(events: [Event]) -> Joint { Joint.of(events) else panic("there are few regions") }

fn Joint.listed_names(self) -> Text { @listed.map(region => @name(region)).join(" ") }

test "the event is as long as the longest log's" {
  for (first, second) in [(5, 9), (9, 5), (9, 9)] {
    expect joined([event_of(first, "A"), event_of(second, "A")]).event.seconds == 9
  }
}

test "regions are listed as they're met, and numbered by name" {
  joint = joined([event_of(1, "North South"), event_of(1, "West South East"), event_of(1, "Alps")])
  expect joint.listed_names() == "North South West East Alps"
  expect joint.event == event_of(1, "Alps East North South West")
}

test "only names that are exactly the same are one region" {
  other = Event { seconds: 1, regions: ["north", "North ", "Su\u{308}d", "Süd"] }
  expect joined([event_of(1, "North Süd"), other]).event.regions.size == 5
}

test "logs that all have one list of regions keep its numbers" {
  own = event_of(7, "South North West")
  expect joined(List.filled(each(1, 2, 3), own)) == Joint { event: own, listed: [0, 1, 2] }
}

test "the order of the logs never changes the event" {
  lists = ["A", "B A", "A B", "C A", "B C A"]
  (a, b, c) = (event_of(1, each(lists)), event_of(3, each(lists)), event_of(2, each(lists)))
  expect joined([a, b, c]).event == joined([b, a, c]).event
  expect joined([a, b, c]).event == joined([c, a, b]).event
}

test "there can be 256 regions in all, and no more" {
  most = event_of(1, List.filled_by(255, i => "r{i}").join(" "))
  expect joined([most, event_of(1, "r7 x"), most]).listed.size == 256
  expect Joint.of([most, event_of(1, "r7 x"), event_of(1, "y")]) is none
}

test "a heartbeat keeps all but its region's number" (beat: Heartbeat) {
  own = event_of(262_144, "North South West")
  joint = event_of(262_144, each("North South West Z", "East North South West", "North West South"))
  var words = [Heartbeat { ..beat, region: beat.region % 3 }.word()]
  Renumbering.new(own, joint).apply(edit words)
  after = Heartbeat.of(words[0])
  expect after == Heartbeat { ..beat, region: after.region }
  expect joint.regions[after.region] == own.regions[beat.region % 3]
}
