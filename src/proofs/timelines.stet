part of timelines

// What the cells hold.

spec fn is_marked(cells: [u64], bit: Int) -> Bool {
  opaque
  bit >= 0 and has_bit(cells.get(bit / cell_bits) else 0, bit % cell_bits)
}

spec fn place_of(starts: Map<Word, Start>, word: Word) -> Int {
  if starts.get(source_of(word)) is some(start) { start + second_of(word) } else { -1 }
}

spec fn show(cells: [u64], used: Int, starts: Map<Word, Start>, marked: [Word]) -> Bool {
  opaque
  every bit in 0..used * cell_bits {
    is_marked(cells, bit) == any word in marked { place_of(starts, word) == bit }
  }
}

// The timelines are within the cells that are used, and don't overlap.
spec fn are_laid_out(starts: Map<Word, Start>, length: Int, used: Int) -> Bool {
  every source, start in starts {
    start % cell_bits == 0
      and group_size * cell_bits <= start <= (used - length) * cell_bits
      and every other, other_start in starts {
        other == source or (Int(start) - other_start).abs() >= length * cell_bits
      }
  }
}

spec fn are_sources_of(starts: Map<Word, Start>, marked: [Word]) -> Bool {
  (every word in marked { starts.has(source_of(word)) }) and every source, _ in starts {
    any word in marked { source_of(word) == source }
  }
}

proof fn show_more(
  before: [u64],
  after: [u64],
  used: Int,
  starts: Map<Word, Start>,
  marked: [Word],
  more: [Word],
) {
  require show(before, used, starts, marked)
  require every bit in 0..used * cell_bits {
    is_marked(after, bit)
      == (is_marked(before, bit) or any word in more { place_of(starts, word) == bit })
  }

  claim show(after, used, starts, marked + more)
}

proof fn show_another(
  before: [u64],
  after: [u64],
  used: Int,
  length: Int,
  old_starts: Map<Word, Start>,
  starts: Map<Word, Start>,
  marked: [Word],
  source: Word,
) {
  require show(before, used, old_starts, marked),
    0 <= used <= before.size,
    0 <= length,
    used + length <= after.size
  require every at in 0..used { after[at] == before[at] }
  require every at in used..used + length { after[at] == 0 }
  require every word in marked {
    source_of(word) != source
      and place_of(starts, word) == place_of(old_starts, word) < used * cell_bits
  }

  claim show(after, used + length, starts, marked)
}

// The two tables.

spec fn are_keys_right(
  by_key: [Start],
  keys_in_use: [Key],
  starts: Map<Word, Start>,
  format: Format?,
  shard: Shard,
) -> Bool {
  (by_key.size == 0 or by_key.size == max_keys) and every key, start in by_key {
    start == no_start
      or (keys_in_use.any(each => each == key) and every word: Word {
        if format is some(chosen) and chosen.is_key_of(shard, Key(key), word) {
          starts.get(source_of(word)) == start
        }
      })
  }
}

spec fn are_recent_right(recent: [Recent], starts: Map<Word, Start>) -> Bool {
  (recent.size == 0 or recent.size == 1 << recent_bits) and every place, each in recent {
    each == nothing_recent
      or (starts.get(each.source) == each.start and recent_place(each.source) == place)
  }
}

// The bit that `recent` gives a heartbeat, or -1.
spec fn recent_bit(recent: [Recent], word: Word) -> Int {
  found = recent.get(recent_place(source_of(word))) else return -1
  if found.source == source_of(word) { found.start + second_of(word) } else { -1 }
}

// Reading the timelines.

spec fn from_source(marked: [Word], source: Word) -> [Word] {
  marked.filter(word => source_of(word) == source)
}

spec fn from_sources(marked: [Word], sources: [Source]) -> [Word] {
  sources.flat_map(source => from_source(marked, source.key))
}

spec fn are_in_order(sources: [Source], starts: Map<Word, Start>) -> Bool {
  (every source in sources { starts.get(source.key) == source.value })
    and every j in 0..sources.size {
      every i in 0..j { player_of(sources[i].key) <= player_of(sources[j].key) }
    }
}

proof fn members(marked: [Word], sources: [Source], word: Word) {
  claim from_sources(marked, sources).has(word)
    == (marked.has(word) and any source in sources { source.key == source_of(word) })

  if sources.last() is some(last) {
    earlier = sources[..sources.size - 1]
    members(marked, earlier, word)
  }
}

proof fn has_heartbeats(marked: [Word], starts: Map<Word, Start>, sources: [Source]) {
  require are_sources_of(starts, marked), sources.size > 0, starts.has(sources[0].key)
  claim from_sources(marked, sources).size > 0
}

// The heartbeats are from the players from the first source's to the last's.
proof fn players_between(marked: [Word], starts: Map<Word, Start>, sources: [Source]) {
  require are_in_order(sources, starts)
  claim every word in from_sources(marked, sources) {
    marked.has(word)
      and sources.size > 0
      and player_of(sources[0].key) <= player_of(word) <= player_of(sources[sources.size - 1].key)
  } by {
    members(marked, sources, word)
  }
}

proof fn next_device(
  marked: [Word],
  starts: Map<Word, Start>,
  sources: [Source],
  at: Int,
  end: Int,
) {
  require are_sources_of(starts, marked),
    are_in_order(sources, starts),
    0 <= at < end <= sources.size
  require viewer_of(sources[at].key) == viewer_of(sources[0].key)
  require at == 0 or player_of(sources[at - 1].key) < player_of(sources[at].key)
  require player_of(sources[end - 1].key) == player_of(sources[at].key)

  spec (own, more) = (from_sources(marked, sources[..at]), from_sources(marked, sources[at..end]))
  claim from_sources(marked, sources[..end]) == own + more, is_one_device(more)
  claim every word in own { heartbeat.device_of(word) != heartbeat.device_of(more[0]) }

  players_between(marked, starts, sources[..at])
  players_between(marked, starts, sources[at..end])
}

proof fn next_viewer(
  marked: [Word],
  starts: Map<Word, Start>,
  sources: [Source],
  at: Int,
  end: Int,
) {
  require are_sources_of(starts, marked),
    are_in_order(sources, starts),
    0 <= at < end <= sources.size
  require at == 0 or viewer_of(sources[at - 1].key) < viewer_of(sources[at].key)
  require viewer_of(sources[end - 1].key) == viewer_of(sources[at].key)

  spec (done, own) = (from_sources(marked, sources[..at]), from_sources(marked, sources[at..end]))
  claim from_sources(marked, sources[..end]) == done + own, rules.is_one_viewer(own)
  claim rules.have_no_viewer_in_common(done, own), every word in own { marked.has(word) }

  has_heartbeats(marked, starts, sources[at..end])
  players_between(marked, starts, sources[..at])
  players_between(marked, starts, sources[at..end])
}

proof fn all_sources(marked: [Word], starts: Map<Word, Start>, sources: [Source]) {
  require are_sources_of(starts, marked)
  require every key, _ in starts {
    any source in sources { source.key == key }
  }

  claim every word: Word { from_sources(marked, sources).has(word) == marked.has(word) } by {
    members(marked, sources, word)
  }
}

proof fn shows_second(
  timelines: Timelines,
  source: Word,
  start: Start,
  timeline: [u64],
  second: Int,
) {
  require timelines.starts.get(source) == start
  require timeline == timelines.cells[start / cell_bits - 1..][..timelines.length + 1]
  claim bit_runs.is_set(timeline, second)
    == any word in timelines.marked { source_of(word) == source and second_of(word) == second }

  if 0 <= second < timelines.length * cell_bits {
    unfold is_marked(timelines.cells, start + second)
    prove every word in timelines.marked {
      (place_of(timelines.starts, word) == start + second)
        == (source_of(word) == source and second_of(word) == second)
    }
  }
}

proof fn shows_source(timelines: Timelines, source: Word, start: Start, timeline: [u64]) {
  require timelines.starts.get(source) == start
  require timeline == timelines.cells[start / cell_bits - 1..][..timelines.length + 1]

  spec own = from_source(timelines.marked, source)
  claim every word in own { region_of(word) == region_of(source) }
  claim every second: Int {
    bit_runs.is_set(timeline, second) == any word in own { second_of(word) == second }
  } by {
    shows_second(timelines, source, start, timeline, second)
  }
}

proof fn runs_are_sessions(spans: [Span], timeline: [u64], own: [Word], gap: Int, region: Int) {
  require bit_runs.are_runs(spans, timeline, gap, region),
    every word in own { region_of(word) == region }
  require every second: Int {
    bit_runs.is_set(timeline, second) == any word in own { second_of(word) == second }
  }

  claim are_sessions(spans, own, gap)

  prove every word in own { sessions.covers(spans, second_of(word)) } by {
    prove bit_runs.is_set(timeline, second_of(word))
  }
}

// Counting the different heartbeats.

spec fn different_from(marked: [Word], sources: [Source]) -> Int {
  sources.sum(source => different_in(from_source(marked, source.key)))
}

spec fn has_second(own: [Word], second: Int) -> Bool {
  any word in own { second_of(word) == second }
}

proof fn seconds_are_different(own: [Word], source: Word, end: Int) {
  require every word in own { source_of(word) == source and second_of(word) < end }
  claim range_list(0, end).sum(second => Int(has_second(own, second))) == different_in(own)

  if own.last() is some(last) {
    earlier = own[..own.size - 1]
    seconds_are_different(earlier, source, end)
    rules.one_more_word(earlier, last)
    prove own == earlier + [last], has_second(own, second_of(last))

    sum_differs_at(
      range_list(0, end),
      second_of(last),
      second => Int(has_second(own, second)),
      second => Int(has_second(earlier, second)),
    )
  }
}

proof fn bits_are_different(timeline: [u64], own: [Word], source: Word, end: Int) {
  require every word in own { source_of(word) == source and second_of(word) < end }
  require every second in 0..end { bit_runs.is_set(timeline, second) == has_second(own, second) }
  claim bit_runs.bits_before(timeline, end) == different_in(own)

  seconds_are_different(own, source, end)
}

proof fn all_different(marked: [Word], sources: [Source]) {
  require sources.all_distinct(source => source.key)
  claim different_from(marked, sources) == different_in(from_sources(marked, sources))

  if sources.last() is some(last) {
    earlier = sources[..sources.size - 1]
    all_different(marked, earlier)
    (before, more) = (from_sources(marked, earlier), from_source(marked, last.key))
    prove from_sources(marked, sources) == before + more
    prove every word in before { not more.has(word) }
    rules.different_add_up(before, more, before + more)
  }
}
