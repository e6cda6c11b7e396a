part of rules

pub proof fn same_different(a: [Word], b: [Word]) {
  require same_heartbeats(a, b)
  claim different_in(a) == different_in(b)
}

pub proof fn none_different(log: [Word]) {
  require log.size == 0
  claim different_in(log) == 0
}

pub proof fn one_more_word(log: [Word], word: Word) {
  claim different_in(log + [word]) == different_in(log) + Int(not log.has(word))

  sum_differs_at(
    range_list(0, 1 << 64),
    word,
    number => Int(has_word(log + [word], number)),
    number => Int(has_word(log, number)),
  )
}

// `both` has the words of two lists that have none in common.
pub proof fn different_add_up(a: [Word], b: [Word], both: [Word]) {
  require same_heartbeats(both, a + b), every word in a { not b.has(word) }
  claim different_in(both) == different_in(a) + different_in(b)

  same_different(both, a + b)
  prove every number in 0..1 << 64 {
    Int(has_word(a + b, number)) == Int(has_word(a, number)) + Int(has_word(b, number))
  }
}
