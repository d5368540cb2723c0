// What one lane's stream holds for a block, as PROTOCOL.md defines it. blocks.stet proves that it
// writes this, and that it reads the same numbers back from it.
import cursor/low_bits
import ../bit_codes { from_code, to_code }
import ../fields { has_field }
import ./pairs { books }
import ./rows { Lane, Row, lanes }
import ./stream { gamma_at, gamma_end }

pub const all_zeros = 0
pub const few_spikes = 1
pub const few_ones = 2
pub const first_paired = 3  // From here on, each mode is for numbers about 1.4 times as large.

// From here on, the last two books take turns, as low bits are split off.
pub const first_shifted = 8
pub const max_mode = first_shifted + 2 * 30 - 1

pub const gap_bits = 3

// ## Modes

pub spec fn book_of(mode: u32) -> Int {
  claim 0 <= result < pairs.book_count

  if mode < first_shifted { max(mode - first_paired, 0) } else { 5 + mode % 2 }
}

pub spec fn shift_of(mode: u32) -> Int {
  claim 0 <= result < 30

  if first_shifted <= mode <= max_mode { (mode - first_shifted) / 2 } else { 0 }
}

// A mode for few numbers marks those that aren't 0, just as a paired one marks those at its cap.
pub spec fn cap_of(mode: u32) -> u32 {
  opaque

  claim 1 <= result <= 15 by { pairs.caps_are_small(book_of(mode)) }
  claim result == if mode < first_paired { 1 } else { books.caps[book_of(mode)] }

  if mode < first_paired { 1 } else { books.caps[book_of(mode)] }
}

// ## One lane of a block

pub spec data Column { rows: List<Row>, lane: Lane, mode: u32 }

// Past the end there are zeros.
pub spec fn Column.number(self, row: Int) -> u32 {
  if 0 <= row < @rows.size { @rows[row][@lane] } else { 0 }
}

pub spec fn Column.is_paired(self) -> Bool { @mode >= first_paired }

// What's left of a number after the shift, up to the cap.
pub spec fn Column.high(self, row: Int) -> u32 {
  min(@number(row) >> shift_of(@mode), cap_of(@mode))
}

pub spec fn Column.is_capped(self, row: Int) -> Bool { @high(row) == cap_of(@mode) }

pub spec fn Column.pair(self, index: Int) -> Int {
  claim 0 <= result < 256

  16 * Int(@high(2 * index + 1)) + @high(2 * index)
}

pub spec fn Column.pair_codes(self) -> [u64] {
  opaque

  claim result.size == (@rows.size + 1) / 2
  claim every index in 0..result.size {
    result[index] == books.codes[256 * book_of(@mode) + @pair(index)]
  }

  range_list(0, (@rows.size + 1) / 2).map(index => books.codes[256 * book_of(@mode) + @pair(index)])
}

// The first number from this row on that isn't 0, or the end.
pub spec fn Column.next_nonzero(self, first: Int) -> Int {
  require first <= @rows.size
  decreases @rows.size - first
  claim first <= result <= @rows.size and (result == @rows.size or @number(result) != 0)
  claim every row in first..result { @number(row) == 0 }

  if first == @rows.size or @number(first) != 0 { first } else { @next_nonzero(first + 1) }
}

// Whether the mode can write these numbers.
pub spec fn Column.suits_mode(self) -> Bool {
  @mode <= max_mode and every row in 0..@rows.size {
    (@mode != all_zeros or @number(row) == 0) and (@mode != few_ones or @number(row) <= 1)
  }
}

// ## Its parts

// They come in this order, and a part that the mode has no use for is empty.
pub spec type Part = change(from: u32) | pairs | planes(count: Int) | extras | few

// Each of these says where something ends that begins at `at`, or is none if that isn't there.
pub spec fn Column.part_end(self, data: [u8], at: Int, part: Part) -> Int? {
  match part {
    :change(from) => gamma_end(data, at, to_code(i32.wrap(@mode -% from)))
    :pairs => if @is_paired() { @pairs_end(data, at) } else { at }
    :planes(count) => @planes_end(data, at, min(count, shift_of(@mode)))
    :extras => if @is_paired() { @extras_end(data, at, 0) } else { at }
    :few => if all_zeros < @mode < first_paired { @few_end(data, at, 0, 0) } else { at }
  }
}

pub spec fn Column.pairs_end(self, data: [u8], at: Int) -> Int? {
  codes = @pair_codes()
  if stream.has_codes(data, at, codes, 0, codes.size) {
    at + stream.code_start(codes, codes.size)
  } else {
    none
  }
}

pub spec fn Column.has_plane(self, data: [u8], at: Int, place: Int) -> Bool {
  opaque
  low_bits.has_bits_at(data, at, @rows.size) and every row in 0..@rows.size {
    low_bits.bit_at(data, at + row) == Int(has_bit32(@number(row), place))
  }
}

pub spec fn Column.planes_end(self, data: [u8], at: Int, count: Int) -> Int? {
  if every place in 0..count { @has_plane(data, at + place * @rows.size, place) } {
    at + max(count, 0) * @rows.size
  } else {
    none
  }
}

pub spec fn Column.extra(self, row: Int) -> u32 {
  (@number(row) >> shift_of(@mode)) -% cap_of(@mode)
}

pub spec fn Column.extras_end(self, data: [u8], at: Int, row: Int) -> Int? {
  decreases max(@rows.size - row, 0)

  if row >= @rows.size { return at }
  if not @is_capped(row) { return @extras_end(data, at, row + 1) }
  @extras_end(data, try gamma_end(data, at, @extra(row)), row + 1)
}

// The rows from `next` to `row` are zeros that haven't been written yet.
pub spec fn Column.few_end(self, data: [u8], at: Int, next: Int, row: Int) -> Int? {
  decreases max(@rows.size - row, 0)

  if row >= @rows.size { return zeros_end(data, at, (@rows.size - next + 7) / 8) }
  if @number(row) == 0 { return @few_end(data, at, next, row + 1) }
  @few_end(data, try @spike_end(data, try gap_end(data, at, row - next), row), row + 1, row + 1)
}

pub spec fn Column.spike_end(self, data: [u8], at: Int, row: Int) -> Int? {
  if @mode == few_spikes { gamma_end(data, at, @number(row) -% 1) } else { at }
}

pub spec fn zeros_end(data: [u8], at: Int, count: Int) -> Int? {
  if count == 0 or has_field(data, at, count, 0) { at + count } else { none }
}

pub spec fn gap_end(data: [u8], at: Int, gap: Int) -> Int? {
  opaque
  if not (0 <= gap < 64 and has_field(data, at, gap / 8 + 1, u64(1) << (gap / 8))) { return none }
  if has_field(data, at + gap / 8 + 1, gap_bits, u64(gap % 8)) {
    at + gap / 8 + 1 + gap_bits
  } else {
    none
  }
}

// ## A whole block

// Where a lane's stream has got to, and the mode of its last block.
pub spec data Mark { at: Int, mode: u32 }

pub spec fn mode_at(data: [u8], mark: Mark) -> u32 {
  mark.mode +% u32.wrap(from_code(gamma_at(data, mark.at)))
}

pub spec fn Column.end(self, data: [u8], mark: Mark) -> Int? {
  if not @suits_mode() { return none }
  @rest_end(data, try @part_end(data, mark.at, :change(mark.mode)))
}

// Of all that follows the change of mode.
pub spec fn Column.rest_end(self, data: [u8], at: Int) -> Int? {
  after_pairs = try @part_end(data, at, :pairs)
  after_planes = try @part_end(data, after_pairs, :planes(32))
  @part_end(data, try @part_end(data, after_planes, :extras), :few)
}

pub spec fn mark_after(data: [u8], mark: Mark, rows: [Row], lane: Lane) -> Mark? {
  opaque
  mode = mode_at(data, mark)
  Mark { at: try Column { rows, lane, mode }.end(data, mark), mode }
}

// Whether every lane has its numbers at its mark.
pub spec fn has_block(data: [u8], marks: [Mark], rows: [Row]) -> Bool {
  marks.size == lanes
    and every lane in 0..lanes { mark_after(data, marks[lane], rows, lane) is not none }
}

pub spec fn marks_after(data: [u8], marks: [Mark], rows: [Row]) -> [Mark] {
  opaque

  require has_block(data, marks, rows)
  claim result.size == lanes
    and every lane in 0..lanes { mark_after(data, marks[lane], rows, lane) == result[lane] }

  range_list(0, lanes).map(lane => mark_after(data, marks[lane], rows, lane) else marks[lane])
}

// ## Lemmas

pub proof fn mode_is_read(data: [u8], mark: Mark, column: Column) {
  require column.part_end(data, mark.at, :change(mark.mode)) is not none
  claim mode_at(data, mark) == column.mode

  stream.gamma_is_unique(data, mark.at, to_code(i32.wrap(column.mode -% mark.mode)))
}

pub proof fn pair_has_code(column: Column, index: Int, bits: u64) {
  spec code = column.pair_codes()[index]

  require column.is_paired(), 0 <= index < column.pair_codes().size

  claim stream.is_short(code) and stream.length_of(code) <= pairs.max_length
  claim if bits & low_bits.low_mask(stream.length_of(code))
      == stream.top(code, stream.length_of(code)) & low_bits.low_mask(stream.length_of(code)) {
    books.pairs[book_of(column.mode)][Int(bits & 2047)]
      == 256 * column.pair(index) + stream.length_of(code)
  }

  pairs.pair_is_found(book_of(column.mode), column.pair(index), bits)
}

pub proof fn uncapped_rows_have_no_extras(
  column: Column,
  data: [u8],
  at: Int,
  first: Int,
  end: Int,
) {
  require first <= end, every row in first..end { not column.is_capped(row) }
  decreases end - first
  claim column.extras_end(data, at, first) == column.extras_end(data, at, end)

  if first < end {
    uncapped_rows_have_no_extras(column, data, at, first + 1, end)
  }
}

pub proof fn zeros_make_a_gap(
  column: Column,
  data: [u8],
  at: Int,
  next: Int,
  first: Int,
  end: Int,
) {
  require first <= end, every row in first..end { column.number(row) == 0 }
  decreases end - first
  claim column.few_end(data, at, next, first) == column.few_end(data, at, next, end)

  if first < end { zeros_make_a_gap(column, data, at, next, first + 1, end) }
}

pub proof fn block_begins_with_change(data: [u8], mark: Mark, rows: [Row], lane: Lane) {
  spec column = Column { rows, lane, mode: mode_at(data, mark) }

  require mark_after(data, mark, rows, lane) is not none

  claim column.suits_mode()
    and gamma_end(data, mark.at, gamma_at(data, mark.at)) is some(at)
    and column.rest_end(data, at) is some(end)
    and mark_after(data, mark, rows, lane) == Mark { at: end, mode: column.mode }

  stream.gamma_is_unique(data, mark.at, to_code(i32.wrap(column.mode -% mark.mode)))
}
