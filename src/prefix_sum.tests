type BlockSize = Int where 1 <= it <= 9

test "each number becomes the sum so far, whatever the size of a block" (
  changes: List<i32>,
  block_size: BlockSize,
) {
  numbers = changes.map(change => Int(change))
  var sums = copy numbers
  accumulate(edit sums, block_size)
  expect sums == List.filled_by(numbers.size, i => numbers[..i + 1].sum())
}

test "a sum is carried across blocks of the usual size" {
  size = 2 * default_block_size + each(-1, 0, 1)
  var sums = List.filled(size, 1)
  accumulate(edit sums)
  expect sums == List.filled_by(size, i => i + 1)
}
