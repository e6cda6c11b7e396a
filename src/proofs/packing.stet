part of compact

spec fn record_at(packed: [u32], width: Int, i: Int) -> Record {
  opaque
  if not (1 <= width <= 32) { return 0 }
  (first, last) = (i / lanes * width, (i / lanes + 1) * width - 1)
  low = packed.get(first / 32 * lanes + i % lanes) else 0
  high = packed.get(last / 32 * lanes + i % lanes) else 0
  extract(low, high, first.floor_mod(32), width)
}

spec fn extract(low: u32, high: u32, shift: Int, width: Int) -> Record {
  require 0 <= shift < 32, 1 <= width <= 32

  ((low >> shift) | ((high <<% 1) <<% (31 - shift))) & (u32.max_value() >> (32 - width))
}

// A lane's stream is its records' bits, one record after another.
spec fn stream_bit(records: [Record], width: Int, lane: Int, at: Int) -> Bool {
  opaque
  width > 0 and has_bit32(records.get(at / width * lanes + lane) else 0, at % width)
}

// `word` is the first `size` bits of the lane's 32-bit word at `index`, and then zeros.
spec fn has_stream(
  word: u32,
  size: Int,
  records: [Record],
  width: Int,
  lane: Int,
  index: Int,
) -> Bool {
  opaque
  every bit in 0..32 {
    has_bit32(word, bit) == (bit < size and stream_bit(records, width, lane, 32 * index + bit))
  }
}

proof fn stream_has_record(records: [Record], width: Int, lane: Int, number: Int, at: Int) {
  require 0 <= lane < lanes, 0 <= number < page_size / lanes, records.size == page_size
  require 0 <= at - number * width < width
  claim stream_bit(records, width, lane, at)
    == has_bit32(records[number * lanes + lane], at - number * width)
}

proof fn no_bits_past(record: Record, width: Int, bit: Int) {
  require 1 <= width <= 32, record < 1 << width, width <= bit < 64
  claim not has_bit32(record, bit) by bits
}

proof fn next_record(pending: u32, records: [Record], width: Int, lane: Int, number: Int) {
  require 0 <= lane < lanes, 0 <= number < page_size / lanes, records.size == page_size
  require 1 <= width <= 32, records[number * lanes + lane] < 1 << width

  spec (index, shift) = (number * width / 32, number * width % 32)
  spec record = records[number * lanes + lane]

  require has_stream(pending, shift, records, width, lane, index)

  claim has_stream(
    pending | (record <<% shift),
    min(shift + width, 32),
    records,
    width,
    lane,
    index,
  )
  claim has_stream(
    (record >> 1) >> (31 - shift),
    shift + width - 32,
    records,
    width,
    lane,
    index + 1,
  )

  prove every bit in 0..32 {
    has_bit32(pending | (record <<% shift), bit)
      == (bit < shift + width and stream_bit(records, width, lane, 32 * index + bit))
  } by {
    if bit >= shift + width { no_bits_past(record, width, bit - shift) }
  }

  prove every bit in 0..32 {
    has_bit32((record >> 1) >> (31 - shift), bit)
      == (bit < shift + width - 32 and stream_bit(records, width, lane, 32 * (index + 1) + bit))
  } by {
    if bit >= shift + width - 32 { no_bits_past(record, width, bit + 32 - shift) }
  }
}

proof fn next_row(pending: [u32], records: [Record], width: Int, number: Int) {
  require pending.size == lanes, 0 <= number < page_size / lanes, records.size == page_size
  require 1 <= width <= 32, every record in records { record < 1 << width }

  spec (index, shift) = (number * width / 32, number * width % 32)

  require every k in 0..lanes { has_stream(pending[k], shift, records, width, k, index) }

  claim every k in 0..lanes {
    record = records[number * lanes + k]
    has_stream(pending[k] | (record <<% shift), min(shift + width, 32), records, width, k, index)
      and has_stream(
        (record >> 1) >> (31 - shift),
        shift + width - 32,
        records,
        width,
        k,
        index + 1,
      )
  } by {
    next_record(pending[k], records, width, k, number)
  }
}

proof fn extracted_bit(low: u32, high: u32, shift: Int, width: Int, bit: Int) {
  require 0 <= shift < 32, 1 <= width <= 32, 0 <= bit < 32
  claim has_bit32(extract(low, high, shift, width), bit)
    == (bit < width and (has_bit32(low, shift + bit) or has_bit32(high, shift + bit - 32))) by bits
}

proof fn same_bits(a: u32, b: u32) {
  require every bit in 0..32 { has_bit32(a, bit) == has_bit32(b, bit) }
  claim a == b by bits
}

proof fn unpacks_one(packed: [u32], records: [Record], width: Int, i: Int) {
  require records.size == page_size, 0 <= i < page_size
  require 1 <= width <= 32, width % 2 == 0, records[i] < 1 << width
  require packed.size == page_size * width / 32
  require every j in 0..packed.size {
    has_stream(packed[j], 32, records, width, j % lanes, j / lanes)
  }

  claim record_at(packed, width, i) == records[i]

  (number, lane) = (i / lanes, i % lanes)
  (first, last) = (number * width, (number + 1) * width - 1)
  prove 0 <= first, last == first + width - 1, last < lanes * width
  (low, high) = (packed[first / 32 * lanes + lane], packed[last / 32 * lanes + lane])
  prove has_stream(low, 32, records, width, lane, first / 32)
  prove has_stream(high, 32, records, width, lane, last / 32)
  prove every bit in 0..32 {
    has_bit32(extract(low, high, first % 32, width), bit) == has_bit32(records[i], bit)
  } by {
    extracted_bit(low, high, first % 32, width, bit)
    if bit < width {
      stream_has_record(records, width, lane, number, first + bit)
    } else {
      no_bits_past(records[i], width, bit)
    }
  }

  same_bits(extract(low, high, first % 32, width), records[i])
}

proof fn unpacks(format: Format, packed: [u32], records: [Record]) {
  require records.size == page_size, every record in records { format.is_in_width(record) }
  require packed.size == page_size * format.width / 32
  require every j in 0..packed.size {
    has_stream(packed[j], 32, records, format.width, j % lanes, j / lanes)
  }

  claim format.unpacked(packed) == records

  prove every i in 0..page_size { record_at(packed, format.width, i) == records[i] } by {
    unpacks_one(packed, records, format.width, i)
  }
}
