part of quick_rows

// Finding cells.

// The mask has the separators among the 64 bytes at `at`, apart from those before `from`.
spec fn are_left(mask: u64, text: [u8], at: Int, from: Int) -> Bool {
  0 <= at <= from <= at + 64 <= text.size and every k in 0..64 {
    has_bit(mask, k) == (at + k >= from and is_separator(text[at + k]))
  }
}

proof fn one_bit_fewer(mask: u64) {
  claim (mask.count_ones() == 0) == (mask == 0) by bits
  claim mask == 0 or masks.clear_first_set_bit(mask).count_ones() == mask.count_ones() - 1 by bits
}

proof fn takes_first(mask: u64, text: [u8], at: Int, from: Int) {
  require are_left(mask, text, at, from)

  spec end = at + masks.first_set_bit(mask)
  spec rest = masks.clear_first_set_bit(mask)
  claim from <= end, has_no_separator(text, from, end)
  claim if mask != 0 {
    is_separator(text[end]) and are_left(rest, text, at, end + 1)
  }

  claim rest.count_ones() == mask.count_ones() - Int(mask != 0)

  one_bit_fewer(mask)
}
