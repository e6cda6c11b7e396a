part of quick_rows

// Finding cells.

spec fn Cells.has_tails(self, count: Int) -> Bool {
  count < max_cells and every i in 0..count {
    @ends[i + 1] >= 8 and @tails[i] == @text.load_le64(@ends[i + 1] - 8)
  }
}

// The mask has the separators among the 64 bytes at `at`, apart from those before `from`.
spec fn are_left(mask: u64, text: [u8], at: Int, from: Int) -> Bool {
  0 <= at <= from <= at + 64 <= text.size and every k in 0..64 {
    has_bit(mask, k) == (at + k >= from and is_separator(text[at + k]))
  }
}

proof fn one_bit_fewer(mask: u64) {
  claim (mask.count_ones() == 0) == (mask == 0) by bits
  claim mask == 0 or masks.clear_first_set_bit(mask).count_ones() == mask.count_ones() - 1 by bits
}

proof fn takes_first(mask: u64, text: [u8], at: Int, from: Int) {
  require are_left(mask, text, at, from)

  spec end = at + masks.first_set_bit(mask)
  spec rest = masks.clear_first_set_bit(mask)
  claim from <= end, has_no_separator(text, from, end)
  claim if mask != 0 {
    is_separator(text[end]) and are_left(rest, text, at, end + 1)
  }

  claim rest.count_ones() == mask.count_ones() - Int(mask != 0)

  one_bit_fewer(mask)
}

// Reading numbers.

// This is `zero_padded` of the cell's last eight bytes.
spec fn is_tail_of(tail: u64, cell: [u8]) -> Bool {
  cell.size == 0 or every k in 0..8 {
    byte_of(tail, k) == if cell.size + k >= 8 { cell[cell.size + k - 8] ^ '0' } else { 0 }
  }
}

spec fn short_number(cell: [u8]) -> Int {
  opaque
  if cell.size <= 8 and cell.parse_digits(10) is some(number) { number } else { not_a_number }
}

spec fn Cells.are_read(self, count: Int) -> Bool {
  count <= max_block_size and every i in 0..count {
    @ends[i] < @ends[i + 1]
      and is_tail_of(@tails[i], @cell(i))
      and @numbers[i] == short_number(@cell(i))
  }
}

proof fn pads_cell(text: [u8], start: Int, end: Int) {
  require 0 <= start <= end <= text.size <= text_size, end >= 8
  claim is_tail_of(zero_padded(text.load_le64(end - 8), u32(end - start)), text[start..end])
}

spec fn digit_at(values: u64, k: Int) -> Int {
  require 0 <= k < 8

  Int(byte_of(values, k))
}

proof fn checks_digits(values: u64) {
  claim (non_digits(u32.wrap(values)) | non_digits(u32.wrap(values >> 32)) == 0)
    == every k in 0..8 { byte_of(values, k) < 10 } by bits
}

proof fn joins_digits(values: u64) {
  require every k in 0..8 { byte_of(values, k) < 10 }
  claim number_of(u32.wrap(values))
    == 1000 * digit_at(values, 0)
      + 100 * digit_at(values, 1)
      + 10 * digit_at(values, 2)
      + digit_at(values, 3) by bits
  claim number_of(u32.wrap(values >> 32))
    == 1000 * digit_at(values, 4)
      + 100 * digit_at(values, 5)
      + 10 * digit_at(values, 6)
      + digit_at(values, 7) by bits
}

proof fn digit_values(byte: u8) {
  claim (byte ^ '0' < 10) == (digit_of(byte) < 10)
  claim if digit_of(byte) < 10 { byte ^ '0' == digit_of(byte) }
}

// The number that the first `count` bytes make.
spec fn value_before(values: u64, count: Int) -> Int {
  require 0 <= count <= 8

  if count == 0 {
    0
  } else {
    10 * value_before(values, count - 1) + digit_at(values, count - 1)
  }
}

proof fn same_value(tail: u64, cell: [u8], count: Int) {
  require is_tail_of(tail, cell), 1 <= cell.size <= 8, 0 <= count <= 8
  require every byte in cell { digit_of(byte) < 10 }
  claim value_before(tail, count) == value_of_digits(cell[..max(cell.size + count - 8, 0)], 10)

  if count > 0 { same_value(tail, cell, count - 1) }
}

proof fn reads_digits(tail: u64, cell: [u8]) {
  require is_tail_of(tail, cell)

  spec high = u32.wrap(tail)
  spec low = u32.wrap(tail >> 32)
  claim short_number(cell)
    == if 1 <= cell.size <= 8 and non_digits(high) | non_digits(low) == 0 {
      number_of(high) * 10_000 + number_of(low)
    } else {
      not_a_number
    }

  if not 1 <= cell.size <= 8 { return }
  checks_digits(tail)
  prove every i, byte in cell {
    (byte_of(tail, i + 8 - cell.size) < 10) == (digit_of(byte) < 10)
  } by {
    digit_values(byte)
  }

  if every byte in cell { digit_of(byte) < 10 } {
    joins_digits(tail)
    same_value(tail, cell, 8)
    prove value_before(tail, 8) == number_of(high) * 10_000 + number_of(low)
  }
}

// Putting words together.

// The row that begins at cell `first` has the word's numbers.
spec fn Cells.has_numbers(self, columns: Columns, first: Int, word: Word) -> Bool {
  @number(first + columns.viewer) == Int(viewer_of(word))
    and @number(first + columns.device) == device_of(word)
    and @number(first + columns.second) == second_of(word)
}

// Only the regions differ, which are the first byte of each word.
spec fn has_same_numbers(words: [u8], before: [u8]) -> Bool {
  words.size == before.size and every at, byte in words { at % 8 == 0 or byte == before[at] }
}

// The word has these numbers, if they're small enough.
spec fn is_packed(word: Word, viewer: u32, device: u32, second: u32) -> Bool {
  viewer_of(word) == viewer
    and if device < max_devices and second < max_seconds {
      device_of(word) == device and second_of(word) == second
    }
}

// Looking up regions.

spec fn Spelling.is_of(self, cell: [u8]) -> Bool {
  @size == cell.size and is_tail_of(@tail, cell) and (cell.size <= 8 or @head == cell.load_le64(0))
}

spec fn are_spellings(spellings: [Spelling], texts: [Text], regions: [Named]) -> Bool {
  every spelling in spellings {
    spelling == no_spelling
      or (spelling.text < texts.size
        and spelling.is_of(texts[spelling.text].bytes)
        and is_name(texts[spelling.text].bytes, spelling.region, regions))
  }
}

proof fn pads_name(text: [u8]) {
  require text.size <= u32.max_value()
  claim is_tail_of(zero_padded(([u8(0); 8] + text).load_le64(text.size), u32(text.size)), text)
}

spec fn is_short_match(cell: [u8], region: Int, spellings: [Spelling]) -> Bool {
  cell.size <= 16
    and any spelling in spellings { spelling.region == region and spelling.is_of(cell) }
}

proof fn one_short_spelling(spelling: Spelling, a: [u8], b: [u8]) {
  require spelling.is_of(a), spelling.is_of(b), a.size <= 16
  claim a == b

  if a.size > 8 { loads_same(a, 0, b, 0) }
  prove every at in max(a.size - 8, 0)..a.size { a[at] == b[at] } by {
    prove byte_of(spelling.tail, at + 8 - a.size) == a[at] ^ '0'
    prove byte_of(spelling.tail, at + 8 - a.size) == b[at] ^ '0'
  }
}

proof fn match_is_name(
  cell: [u8],
  region: Int,
  spellings: [Spelling],
  texts: [Text],
  regions: [Named],
) {
  about is_short_match(cell, region, spellings), are_spellings(spellings, texts, regions)
  claim if is_short_match(cell, region, spellings) and are_spellings(spellings, texts, regions) {
    is_name(cell, region, regions)
  }

  if not (is_short_match(cell, region, spellings) and are_spellings(spellings, texts, regions)) {
    return
  }

  if spellings.first_where(each => each.region == region and each.is_of(cell)) is some(spelling) {
    one_short_spelling(spelling, cell, texts[spelling.text].bytes)
  }
}
