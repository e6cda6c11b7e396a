import random
import ./event { Event }
import ./heartbeat { Heartbeat, max_seconds }
import ./sessions { Gap }

// Each viewer's sessions, and the number of different heartbeats.
data Found { sessions: List<List<(Int, Int, Int)>>, different: Size }

fn in_order(spans: [Span]) -> List<(Int, Int, Int)> {
  spans.map(span => (Int(span.first), Int(span.last), Int(span.region))).sorted()
}

fn Timelines.found(edit self, words: [Word], gap: Gap) -> Found {
  // Every other heartbeat goes in as a record, if it can.
  event = Event { seconds: max_seconds, regions: ["A", "B", "C"] }
  format = Format.choose(event, [word_at(0, device: 1)]) else panic("one heartbeat has a format")
  @reset(1, format, max_cells)
  for i, word in words {
    var shards = [Shard(0)], records = [u32(0)]
    if format.encode([word], edit shards, edit records) and i % 2 == 0 and shards[0] == 1 {
      @add_records([format.key(records[0])], [format.second(records[0])], proof_only([word]))
    } else {
      @add_words([word])
    }
  }

  var all = List<List<(Int, Int, Int)>>(), spans = List<Span>(), different = 0
  for _, sources in @sources().group_by(source => viewer_of(source.key)) {
    different += @find_viewer(sources, Silence.of(gap), edit spans)
    all.push(in_order(spans))
  }

  Found { sessions: all, different }
}

fn found_by_sorting(words: [Word], gap: Gap) -> Found {
  var all = List<List<(Int, Int, Int)>>(), spans = List<Span>()
  for _, own in words.sorted().group_by(word => viewer_of(word)) {
    sessions.join(own, gap, edit spans)
    all.push(in_order(spans))
  }

  Found { sessions: all, different: Set.of(words).size }
}

fn word_at(second: Int, viewer: u32 = 1, device: Int = 0, region: Int = 0) -> Word {
  Heartbeat { viewer, device, second, region }.word()
}

test "a silence as long as the gap keeps a session, and one second more ends it, wherever it is" {
  set_time_limit(120s)
  gap = each(0, 1, 2, 3, 30, 32, 33, 62, 63, 64, 65, 128, 1100)
  var timelines = Timelines.new(2200)
  for first in 960..1090 {
    expect timelines.found([word_at(first), word_at(first + gap)], gap).sessions
      == [[(first, first + gap, 0)]]
    expect timelines.found([word_at(first), word_at(first + gap + 1)], gap).sessions
      == [[(first, first, 0), (first + gap + 1, first + gap + 1, 0)]]
  }
}

test "the first and last seconds of an event can be used, and don't spill into the next timeline" {
  seconds = each(1, 63, 64, 65, 960, 961, 1024, max_seconds)
  words = [word_at(0), word_at(seconds - 1), word_at(0, 2), word_at(seconds - 1, 2)]
  gap = each(0, 30, Int.max_value())
  var timelines = Timelines.new(seconds)
  expect timelines.found(words, gap) == found_by_sorting(words, gap)
}

test "a device's session carries on through a change of region" {
  var timelines = Timelines.new(100)
  words = [word_at(0, region: 2), word_at(30, region: 1), word_at(60, region: 2)]
  expect timelines.found(words, 30).sessions == [[(0, 60, 2)]]
  expect timelines.found(words, 29).sessions == [[(0, 0, 2), (30, 30, 1), (60, 60, 2)]]
}

test "timelines find what sorting finds, however dense they are" (seed: Int, gap: u8) {
  set_time_limit(120s)
  var rng = random.new(seed)
  seconds = 1 + rng.below(1 << rng.below(13))
  var timelines = Timelines.new(seconds)
  for _ in 0..3 {
    words = List.filled_by(rng.below(1 << rng.below(10)), _ => {
      word_at(rng.below(seconds), u32(rng.below(2)), rng.below(2), rng.below(1 + rng.below(3)))
    })

    expect timelines.found(words, gap) == found_by_sorting(words, gap)
  }
}

test "a sparse shard is refused, and leaves nothing behind" {
  var timelines = Timelines.new(100)
  timelines.reset(0, none, 30)
  expect timelines.add_words(List.filled_by(30, i => word_at(i, u32(i)))) fails TooSparse {}
  expect timelines.found([word_at(50)], 30) == Found { sessions: [[(50, 50, 0)]], different: 1 }
}
