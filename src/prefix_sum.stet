// A prefix sum on all cores. Each block is added up by itself, those few totals tell each block
// what came before it, and then the blocks are swept side by side.
import parallel

const default_block_size = 1 << 14

// Replaces each number with the sum of itself and all those before it.
pub fn accumulate(edit numbers: [Int], block_size: Size = default_block_size) {
  require block_size > 0

  var totals = parallel.map(numbers.chunks(block_size).list(), block => block.sum())
  sweep(edit totals, 0)
  numbers.parallel_chunks(block_size, (start, edit block) => {
    sweep(edit block, if start == 0 { 0 } else { totals[start / block_size - 1] })
  })
}

fn sweep(edit numbers: [Int], carried: Int) {
  var total = carried
  for edit number in numbers {
    total += number
    number = total
  }
}
