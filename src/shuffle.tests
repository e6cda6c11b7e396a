fn sources(size: Size, seed: Int) -> List<Int> {
  shuffle = Shuffle.new(size, seed)
  List.filled_by(size, position => shuffle.source(position))
}

test "every position is used once" (size: u8, seed: Int) {
  expect sources(size, seed).sorted() == List.filled_by(size, i => i)
}

test "neighbors are scattered, and each seed has its own order" {
  (first, second) = (sources(10_000, 1), sources(10_000, 2))
  expect first.sorted() == second.sorted()
  expect first.chunks(2).list().count(pair => (pair[0] - pair[1]).abs() < 100) < 150
  expect List.filled_by(10_000, i => first[i] == second[i]).count(is_same => is_same) < 10
}
