// A prefix sum on all cores. Each block is added up by itself, those few totals tell each block
// what came before it, and then the blocks are swept side by side.
import parallel

const default_block_size = 1 << 14

// Replaces each number with the sum of itself and all those before it.
pub fn accumulate(edit numbers: [Int], block_size: Size = default_block_size) {
  require block_size > 0
  claim every i in 0..numbers.size { numbers[i] == (old numbers)[..i + 1].sum() }

  var totals = parallel.filled_by(numbers.size.ceil_div(block_size), k => {
    numbers[k * block_size..min((k + 1) * block_size, numbers.size)].sum()
  })

  spec original = numbers
  spec block_totals = totals
  sweep(edit totals, 0)
  numbers.parallel_chunks(block_size, (start, edit block) => {
    // The blocks before this one are finished, and the rest are untouched.
    invariant every i in 0..min(start, numbers.size) { numbers[i] == original[..i + 1].sum() }
    invariant every i in start..numbers.size { numbers[i] == original[i] }

    k = start / block_size
    carried = if k == 0 { 0 } else { totals[k - 1] }
    proof blocks_add_up(original, block_totals, block_size, k)
    sweep(edit block, carried)
    prove every i in 0..block.size { block[i] == original[..start + i + 1].sum() } by {
      sum_splits(original, start, start + i + 1)
    }
  })
}

proof fn blocks_add_up(numbers: [Int], totals: [Int], size: Int, count: Int) {
  require size > 0, 0 <= count <= totals.size, count * size <= numbers.size
  require every k in 0..count {
    totals[k] == numbers[k * size..min((k + 1) * size, numbers.size)].sum()
  }

  claim totals[..count].sum() == numbers[..count * size].sum()

  if count > 0 { blocks_add_up(numbers, totals, size, count - 1) }
}

proof fn sum_splits(numbers: [Int], middle: Int, end: Int) {
  require 0 <= middle <= end <= numbers.size
  claim numbers[..end].sum() == numbers[..middle].sum() + numbers[middle..end].sum()
}

fn sweep(edit numbers: [Int], carried: Int) {
  claim every i in 0..numbers.size { numbers[i] == carried + (old numbers)[..i + 1].sum() }

  var total = carried
  for edit number in numbers {
    total += number
    number = total
  }
}
