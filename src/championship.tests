import ./model
import ./event { Allowed }
import ./shards { Shards }
import ./sweep

fn made_up(heartbeats: Heartbeats, seed: Int, order: Int, block_size: Size = 1000) -> List<Word> {
  final = Championship.new(heartbeats, seed, order)
  log_format.blocks(heartbeats, block_size).flat_map(block => final.words_in(block))
}

test "there are exactly as many heartbeats as were asked for, all within the event" {
  heartbeats = each(0, 1, 128, 129, 20_000)
  words = made_up(heartbeats, each(0..4), 1)
  expect words.size == heartbeats and words.all(word => the_final.allows(word))
}

test "the seed decides the heartbeats, and the order only shuffles them" {
  words = made_up(5000, 1, 1)
  expect made_up(5000, 1, 1, block_size: 77) == words
  expect made_up(5000, 1, 2) != words
  expect made_up(5000, 1, 2).sorted() == words.sorted()
  expect made_up(5000, 2, 1).sorted() != words.sorted()
}

test "a made-up final has the hard cases, and is counted as the plain version counts it" {
  set_time_limit(120s)
  words = made_up(6000, 3, 1)
  beats = words.map(word => Heartbeat.of(word))
  var shards = Shards.new(the_final, words)
  shards.add(Allowed.of(the_final, words))
  audience = sweep.measure(the_final, [shards], 30, 4)
  expect audience == model.audience(the_final, beats, 30)
  expect audience.counts.duplicates > 0 and beats.any(beat => beat.device > 0)
  expect audience.counts.sessions > Set.of(beats.map(beat => (beat.viewer, beat.device))).size
}
