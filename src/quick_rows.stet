// Reads blocks of CSV rows that have the usual shape, many times faster than a general reader does.
//
// It finds where every cell ends, reads them all as numbers with vector code, and then puts each
// row together. It never refuses anything. It leaves a block to the general reader if one of its
// rows is bad or only unusual: if it's blank, has quotes anywhere but around a region, or has a
// region that this hasn't been told of.
import masks
import ./heartbeat {
  Heartbeat, Region, Word, device_of, max_devices, max_seconds, second_of, viewer_of,
}

part proofs/quick_rows

pub const max_block_size = 2048
const margin = 8  // A cell is loaded by its last eight bytes, which may begin before the block.
const text_size = margin + max_block_size + 128
const max_cells = max_block_size + 32
const lanes = 16
const cells_per_step = 13

// A block, and what's been found in it. Cell `i` lies between `ends[i]` and `ends[i + 1]`.
type Cells {
  text: [u8; text_size] = [0; text_size],
  ends: [End; max_cells] = [margin - 1; max_cells],
  tails: [u64; max_cells] = [0; max_cells],  // These are the cells' last eight bytes.
  numbers: [u32; 2 * max_block_size] = [0; 2 * max_block_size],
}

type End = u16 where margin - 1 <= it < text_size - 16

spec fn is_separator(byte: u8) -> Bool { byte is ',' | '\r' | '\n' }

spec fn has_no_separator(text: [u8], from: Int, to: Int) -> Bool {
  every at in max(from, 0)..min(to, text.size) { not is_separator(text[at]) }
}

// The first `count` cells are all those that end before `to`. Each goes to the next separator.
spec fn Cells.is_split(self, count: Int, to: Int) -> Bool {
  0 <= count < max_cells
    and @ends[0] == margin - 1
    and (every i in 0..count {
      @ends[i] < @ends[i + 1]
        and is_separator(@text[@ends[i + 1]])
        and has_no_separator(@text, @ends[i] + 1, @ends[i + 1])
    })
    and @ends[count] < to
    and has_no_separator(@text, @ends[count] + 1, to)
}

// It has this block, split into `count` cells.
spec fn Cells.holds(self, block: [u8], count: Int) -> Bool {
  block.size <= max_block_size
    and @text[margin..margin + block.size] == block
    and @is_split(count, margin + block.size)
}

// This is `cell`, for any index.
spec fn Cells.written(self, i: Int) -> [u8] {
  if 0 <= i < max_cells - 1 and @ends[i] < @ends[i + 1] {
    @text[@ends[i] + 1..@ends[i + 1]]
  } else {
    []
  }
}

spec fn Cells.number(self, i: Int) -> Int? { @written(i).parse_digits(10) }

const not_a_number = u32.max_value()

// Where each field is in a row, and how many cells it has.
data Columns { viewer: Size, device: Size, region: Size, second: Size, count: Size }
  where viewer < count and device < count and region < count and second < count

// A region's cell, as it's written. Its first and last eight bytes are all of a short one.
data Spelling { head: u64, tail: u64, size: Int, region: u8 = 0, text: u16 = 0 }

const spelling_bits = 10
const no_spelling = Spelling { head: 0, tail: 0, size: -1 }

data Named { name: Text, region: Region }

// The cell is the name of this region, with or without quotes around it.
spec fn is_name(cell: [u8], region: Int, regions: [Named]) -> Bool {
  any named in regions {
    named.region == region
      and not named.name.has('"')
      and (cell == named.name.bytes or cell == ['"'] + named.name.bytes + ['"'])
  }
}

// `spellings` is a hash table, which is at most half full.
pub type QuickRows {
  columns: Columns,
  spellings: List<Spelling> = List.filled(1 << spelling_bits, no_spelling),
  texts: List<Text> = [],
  cells: Box<Cells> = Box.of(Cells {}),
  regions: ProofOnly<List<Named>> = proof_only([]),  // These are the ones that it's been told of.
}
  claim are_spellings(@spellings, @texts, @regions)
  claim @cells.ends[0] == margin - 1

// Returns none if the header lacks a column.
pub fn QuickRows.of(header: [Text]) -> QuickRows? {
  QuickRows {
    columns: Columns {
      viewer: try header.find_where(name => name == "viewer"),
      device: try header.find_where(name => name == "device"),
      region: try header.find_where(name => name == "region"),
      second: try header.find_where(name => name == "second"),
      count: header.size,
    },
  }
}

// Tells it of a new region.
pub fn QuickRows.add_region(edit self, name: Str, region: Region) {
  claim @regions == old @regions + [Named { name, region }]

  @regions = proof_only(@regions + [Named { name, region }])
  if name.has('"') { return }
  for text in [copy name, "\"{name}\""] {
    invariant are_spellings(@spellings, @texts, @regions)

    head = if text.size > 8 { text.bytes.load_le64(0) } else { 0 }
    tail = zero_padded(concat([[u8(0); 8], text]).load_le64(text.size), u32(text.size))
    proof pads_name(text.bytes)
    var place = first_place(head, tail)
    while @spellings[place] != no_spelling { place = (place + 1) % @spellings.size }
    @spellings[place] = Spelling {
      head,
      tail,
      size: text.size,
      region: u8(region),
      text: u16(@texts.size),
    }

    @texts.push(text)
  }
}

inline fn first_place(head: u64, tail: u64) -> Int {
  Int(((tail.swap_bytes() +% head) *% 0xbf58_476d_1ce4_e5b9) >> (64 - spelling_bits))
}

pub data Progress { rows: Size, seconds: Size }

// This is how many cells each of the block's rows takes up.
spec fn QuickRows.stride_of(self, block: [u8]) -> Int {
  @columns.count + Int(block.ends_with("\r\n"))
}

// The word is just what's written in the row that begins at cell `first`, and is within `seconds`.
spec fn QuickRows.is_row(self, first: Int, word: Word, seconds: Int) -> Bool {
  beat = Heartbeat.of(word)
  word == beat.word()
    and @cells.number(first + @columns.viewer) == Int(beat.viewer)
    and @cells.number(first + @columns.device) == beat.device
    and @cells.number(first + @columns.second) == beat.second
    and is_name(@cells.written(first + @columns.region), beat.region, @regions)
    and beat.second < seconds
}

// Reads a block of whole lines, and adds their words to `encoded`. Or else it adds nothing.
pub fn QuickRows.read(edit self, block: [u8], edit encoded: List<u8>) -> Progress? {
  // Each word is exactly what its row says. That each row is one line is only tested.
  claim if result is some(done) {
    (old encoded).is_prefix_of(encoded)
      and encoded.size == (old encoded).size + 8 * done.rows
      and @cells.holds(block, done.rows * @stride_of(block))
      and every row in 0..done.rows {
        @is_row(
          row * @stride_of(block),
          encoded.load_le64((old encoded).size + 8 * row),
          done.seconds,
        )
      }
  } else {
    encoded == old encoded
  }

  if block.size > max_block_size or not block.ends_with("\n") { return none }

  // A carriage return counts as one more cell's end. Every line has to end as the last one does.
  returns = Int(block.ends_with("\r\n"))
  stride = @columns.count + returns
  found = @cells.find(block)
  if found.cells != found.lines * stride or found.returns != found.lines * returns { return none }

  // Nothing else looks at what's in any other columns.
  if @columns.count > 4 and (block.has('"') or block.has(0) or block.utf8() is none) { return none }

  if not @cells.end_rows(found.lines, stride, returns == 1) { return none }
  @cells.read_numbers(found.cells)

  start = encoded.size
  encoded.grow_by(8 * found.lines, 0)
  edit words = encoded[start..]
  if @put_numbers(stride, edit words) is some(seconds) and @put_regions(stride, edit words) {
    return Progress { rows: found.lines, seconds }
  }

  encoded.truncate(start)
  none
}

data Found { cells: Size = 0, lines: Size = 0, returns: Size = 0 }

// Takes in a block, and fills `ends` and `tails`.
simd fn Cells.find(edit self, block: [u8]) -> Found {
  require block.size <= max_block_size
  proved require @ends[0] == margin - 1
  claim @holds(block, result.cells) and @has_tails(result.cells)

  @text[margin..][..block.size].copy_from(block)
  @text[margin + block.size..][..64].fill(0)

  var found = Found {}
  for at in margin..margin + block.size by 64 {
    invariant @is_split(found.cells, min(at, margin + block.size)) and @has_tails(found.cells)

    var row = [u8(0); 64]
    for k in 0..64 { row[k] = @text[at + k] }
    newlines = masks.bitmask_x64(k => row[k] == '\n')
    returns = masks.bitmask_x64(k => row[k] == '\r')
    var left = newlines | returns | masks.bitmask_x64(k => row[k] == ','), next = found.cells
    found = Found {
      cells: found.cells + left.count_ones(),
      lines: found.lines + newlines.count_ones(),
      returns: found.returns + returns.count_ones(),
    }

    // It may list more than there are, which is quicker than stopping at the last.
    spec var listed = next, from = at
    while left != 0 {
      invariant left == 0 or listed == next,
        listed <= next,
        listed + left.count_ones() == found.cells
      invariant from <= margin + block.size, are_left(left, @text, at, from)
      invariant @is_split(listed, from) and @has_tails(listed)

      edit ends = @ends[next + 1..][..cells_per_step]
      edit tails = @tails[next..][..cells_per_step]
      for k in 0..cells_per_step {
        invariant left == 0 or listed == next + k,
          listed <= next + k,
          listed + left.count_ones() == found.cells
        invariant @is_split(listed, from) and @has_tails(listed)

        end = at + masks.first_set_bit(left)
        (ends[k], tails[k]) = (End(end), @text.load_le64(end - 8))
        proof takes_first(left, @text, at, from)
        spec listed += Int(left != 0)
        spec from = if left != 0 { end + 1 } else { from }
        left = masks.clear_first_set_bit(left)
      }

      next += cells_per_step
    }
  }

  found
}

const each_byte: u32 = 0x0101_0101

// Clears what's before each cell from its tail. Each cell of one to eight digits gets its number.
simd fn Cells.read_numbers(edit self, count: Size) {
  require count <= max_block_size
  proved require @has_tails(count), every i in 0..count { @ends[i] < @ends[i + 1] }
  claim @are_read(count)

  for at in 0..count by lanes {
    invariant every i in at..count { @tails[i] == (old @tails)[i] }

    var sizes = [u32(0); lanes], tails = [u64(0); lanes]
    for k in 0..lanes { sizes[k] = u32(@ends[at + k + 1]) -% u32(@ends[at + k]) -% 1 }
    for k in 0..lanes { tails[k] = zero_padded(@tails[at + k], sizes[k]) }
    for k in 0..lanes { @tails[at + k] = tails[k] }
    prove every k in 0..min(lanes, count - at) { sizes[k] == @cell(at + k).size }
    prove every k in 0..min(lanes, count - at) { is_tail_of(tails[k], @cell(at + k)) } by {
      pads_cell(@text, @ends[at + k] + 1, @ends[at + k + 1])
    }

    // A vector multiplies halves several times as quickly.
    var highs = [u32(0); lanes], lows = [u32(0); lanes]
    for k in 0..lanes { highs[k] = u32.wrap(tails[k]) }
    for k in 0..lanes { lows[k] = u32.wrap(tails[k] >> 32) }
    for k in 0..lanes {
      invariant every i in 0..min(at + k, count) { @numbers[i] == short_number(@cell(i)) }

      is_number = (non_digits(highs[k]) | non_digits(lows[k]) == 0) & (sizes[k] -% 1 < 8)
      number = number_of(highs[k]) *% 10_000 +% number_of(lows[k])
      @numbers[at + k] = if is_number { number } else { not_a_number }
      prove if at + k < count { @numbers[at + k] == short_number(@cell(at + k)) } by {
        reads_digits(tails[k], @cell(at + k))
      }
    }
  }
}

// Turns each digit of a cell's tail into its value, and each byte before the cell into 0. An empty
// cell's tail means nothing.
inline fn zero_padded(tail: u64, size: u32) -> u64 {
  (tail ^ 0x3030_3030_3030_3030) & (u64.max_value() <<% Int((64 -% 8 *% min(size, 8)) & 63))
}

inline fn non_digits(values: u32) -> u32 {
  (values | (values +% each_byte * 0x76)) & (each_byte * 0x80)
}

// Each byte is a digit's value, with the first in the lowest. Each step joins neighbors.
inline fn number_of(values: u32) -> u32 {
  twos = ((values *% (1 + (10 << 8))) >> 8) & 0x00ff_00ff
  (twos *% (1 + (100 << 16))) >> 16
}

// Returns whether each row's cells end with a line ending.
fn Cells.end_rows(self, rows: Size, stride: Size, has_returns: Bool) -> Bool {
  var wrong: u16 = 0, last = 0
  for _ in 0..rows {
    last += stride
    wrong |= @text.load_le16(@ends[last] - 1) ^ 0x0a0d
  }

  if has_returns { wrong == 0 } else { wrong >> 8 == 0 }
}

// Writes each row's word, but for its region, and returns how many seconds they need. Returns none
// if a number is missing or too large.
simd fn QuickRows.put_numbers(self, stride: Size, edit words: [u8]) -> Size? {
  proved require @columns.count <= stride, @cells.are_read(words.size / 8 * stride)
  claim if result is some(length) {
    every row in 0..words.size / 8 {
      @cells.has_numbers(@columns, row * stride, words.load_le64(8 * row))
        and second_of(words.load_le64(8 * row)) < length
    }
  }

  viewers = @cells.numbers[@columns.viewer..][..max_block_size]
  devices = @cells.numbers[@columns.device..][..max_block_size]
  seconds = @cells.numbers[@columns.second..][..max_block_size]
  var all_viewers: u32 = 0, all_devices: u32 = 0, last_second: u32 = 0, first: Size = 0
  for row in 0..words.size / 8 {
    invariant first == row * stride
    invariant every done in 0..row {
      is_packed(
        words.load_le64(8 * done),
        viewers[done * stride],
        devices[done * stride],
        seconds[done * stride],
      )
        and devices[done * stride] <= all_devices
        and seconds[done * stride] <= last_second
        and (viewers[done * stride] != not_a_number or all_viewers == not_a_number)
    }

    (viewer, device, second) = (viewers[first], devices[first], seconds[first])
    words.store_le64(8 * row, (u64(viewer) << 32) | u64((device <<% 26) | (second <<% 8)))
    all_viewers |= viewer
    all_devices |= device
    last_second = max(last_second, second)
    first += stride
  }

  if all_devices >= max_devices or last_second >= max_seconds { return none }
  if all_viewers == not_a_number and not @put_long_viewers(stride, edit words) { return none }
  Int(last_second) + 1
}

// A viewer may have more than eight digits.
fn QuickRows.put_long_viewers(self, stride: Size, edit words: [u8]) -> Bool {
  claim if result {
    every row in 0..words.size / 8 {
      @cells.number(row * stride + @columns.viewer) == Int(viewer_of(words.load_le64(8 * row)))
        and u32.wrap(words.load_le64(8 * row)) == u32.wrap((old words).load_le64(8 * row))
    }
  }

  for row in 0..words.size / 8 {
    invariant every at in 8 * row..words.size { words[at] == (old words)[at] }
    invariant every done in 0..row {
      @cells.number(done * stride + @columns.viewer) == Int(viewer_of(words.load_le64(8 * done)))
        and u32.wrap(words.load_le64(8 * done)) == u32.wrap((old words).load_le64(8 * done))
    }

    cell = @cells.cell(row * stride + @columns.viewer)
    viewer = cell.parse_digits_max(10, u32.max_value()) else return false
    words.store_le32(8 * row + 4, u32(viewer))
  }

  true
}

// Adds each row's region to its word, and returns whether they were all known.
fn QuickRows.put_regions(self, stride: Size, edit words: [u8]) -> Bool {
  proved require @columns.count <= stride, @cells.are_read(words.size / 8 * stride)
  claim has_same_numbers(words, old words)
  claim if result {
    every row in 0..words.size / 8 {
      is_name(@cells.written(row * stride + @columns.region), words[8 * row], @regions)
    }
  }

  var row = 0
  loop {
    invariant has_same_numbers(words, old words), 0 <= row <= words.size / 8
    invariant every done in 0..row {
      is_name(@cells.written(done * stride + @columns.region), words[8 * done], @regions)
    }

    row = put_likely_regions(@cells, @spellings, @columns.region, stride, row, edit words)
    if row >= words.size / 8 { return true }
    words[8 * row] = @find_region(row * stride + @columns.region) else return false
    row += 1
  }
}

// Goes from the row `from` to the first whose region is long or isn't in its first place.
simd fn put_likely_regions(
  cells: Cells,
  spellings: [Spelling],
  column: Size,
  stride: Size,
  from: Size,
  edit words: [u8],
) -> Size {
  require spellings.size == 1 << spelling_bits
  proved require column < stride, from <= words.size / 8, cells.are_read(words.size / 8 * stride)
  claim has_same_numbers(words, old words), from <= result <= words.size / 8
  claim every row in 0..from { words[8 * row] == (old words)[8 * row] }
  claim every row in from..result {
    is_short_match(cells.written(row * stride + column), words[8 * row], spellings)
  }

  var cell: Size = from * stride + column
  for row in from..words.size / 8 {
    invariant has_same_numbers(words, old words), cell == row * stride + column

    wanted = cells.spelling(cell)
    known = spellings[first_place(wanted.head, wanted.tail)]
    if not known.looks_like(wanted) or wanted.size > 16 { return row }
    words[8 * row] = known.region
    cell += stride
  }

  words.size / 8
}

fn QuickRows.find_region(self, cell: Size) -> u8? {
  claim if result is some(region) { is_name(@cells.written(cell), region, @regions) }

  wanted = @cells.spelling(cell)
  var place = first_place(wanted.head, wanted.tail)
  while @spellings[place] != no_spelling {
    known = @spellings[place]
    if known.looks_like(wanted) and @texts[known.text].bytes == @cells.cell(cell) {
      return known.region
    }

    place = (place + 1) % @spellings.size
  }

  none
}

inline fn Spelling.looks_like(self, other: Spelling) -> Bool {
  @head == other.head and @tail == other.tail and @size == other.size
}

inline fn Cells.cell(self, i: Size) -> [u8] { @text[@ends[i] + 1..@ends[i + 1]] }

inline fn Cells.spelling(self, i: Size) -> Spelling {
  require i < max_block_size

  size = Int(@ends[i + 1]) - @ends[i] - 1
  head = @text.load_le64(@ends[i] + 1) & (0 -% u64(Int(size > 8)))
  Spelling { head, tail: @tails[i], size }
}
