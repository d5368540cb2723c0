// Reads a block, one part at a time for all lanes.
part of blocks

pub data Reader { positions: Row, modes: Row = zeros }

pub spec fn Reader.marks(self) -> [Mark] {
  opaque

  claim result.size == lanes
  claim every lane in 0..lanes {
    result[lane] == Mark { at: @positions[lane], mode: @modes[lane] }
  }

  range_list(0, lanes).map(lane => Mark { at: @positions[lane], mode: @modes[lane] })
}

// Whether these rows come next, in a payload that's short enough for a piece.
pub spec fn Reader.is_at(self, payload: [u8], rows: [Row], count: Int) -> Bool {
  payload.size <= max_piece_size and rows.size == count and has_block(payload, @marks(), rows)
}

// Whether every lane has one part of its column at its position.
spec fn are_next(
  payload: [u8],
  positions: Row,
  settings: Settings,
  rows: [Row],
  count: Int,
  part: Part,
) -> Bool {
  payload.size <= max_piece_size and rows.size == count and every lane in 0..lanes {
    column = settings.column(rows, lane)
    column.suits_mode() and column.part_end(payload, positions[lane], part) is not none
  }
}

spec fn have_passed(
  payload: [u8],
  before: Row,
  after: Row,
  settings: Settings,
  rows: [Row],
  part: Part,
) -> Bool {
  every lane in 0..lanes {
    settings.column(rows, lane).part_end(payload, before[lane], part) == Int(after[lane])
  }
}

// What's known of a number once its pair and its first few planes have been read.
spec fn partial(column: Column, row: Int, planes: Int) -> u32 {
  if not column.is_paired() { return 0 }
  (column.high(row) <<% shift_of(column.mode))
    | below(column.number(row), min(planes, shift_of(column.mode)))
}

spec fn are_partial(block: Block, settings: Settings, rows: [Row], planes: Int) -> Bool {
  rows.size <= block_size and every row in 0..rows.size {
    every lane in 0..lanes {
      block[row][lane] == partial(settings.column(rows, lane), row, planes)
    }
  }
}

// Whether the paired lanes are whole, and the others are still zeros.
spec fn are_paired_whole(block: Block, settings: Settings, rows: [Row]) -> Bool {
  rows.size <= block_size and every row in 0..rows.size {
    every lane in 0..lanes {
      block[row][lane] == if settings.modes[lane] >= first_paired { rows[row][lane] } else { 0 }
    }
  }
}

spec fn are_paired_capped(capped: Plane, settings: Settings, rows: [Row]) -> Bool {
  every lane in 0..lanes {
    settings.modes[lane] < first_paired or every row in 0..block_size {
      is_set(capped, lane, row) == settings.column(rows, lane).is_capped(row)
    }
  }
}

// If `count` is odd, the row after the last is overwritten too.
pub simd fn Reader.read(edit self, payload: [u8], edit block: Block, count: Count) fails Damaged {
  claim every rows: [Row] {
    if (old self).is_at(payload, rows, count) {
      succeeds
        and block[..count] == rows
        and @marks() == marks_after(payload, (old self).marks(), rows)
    }
  }

  simd512.enable()
  settings = @read_modes(payload, proof_only(count))
  var entries: Entries = [[0; lanes]; block_size / 2]
  prove every rows: [Row] {
    if (old self).is_at(payload, rows, count) {
      are_next(payload, @positions, settings, rows, count, :pairs)
    }
  }

  read_pairs(payload, edit @positions, edit entries, count, settings)
  capped: Plane = [
    join_half(entries, count, settings, 0, edit block),
    join_half(entries, count, settings, 1, edit block),
  ]
  prove every rows: [Row] {
    if (old self).is_at(payload, rows, count) {
      are_next(payload, @positions, settings, rows, count, :planes(32))
        and are_partial(block, settings, rows, 0)
        and are_paired_capped(capped, settings, rows)
        and (count % 2 == 0 or block[count] == zeros)
    }
  } by {
    entries_give_highs(entries, block, capped, settings, rows)
  }

  // The number that fills out an odd count has to be 0.
  if count % 2 == 1 and largest_of(block[count]) > 0 { fail Damaged {} }
  read_planes(payload, edit @positions, edit block, count, settings)
  prove every rows: [Row] {
    if (old self).is_at(payload, rows, count) {
      are_next(payload, @positions, settings, rows, count, :extras)
    }
  }

  read_extras(payload, edit @positions, edit block, count, settings, capped)

  read_few(payload, edit @positions, edit block, count, settings)
}

// Whether the rest of a lane's block is at `at`, once its mode is known.
spec fn is_rest(payload: [u8], at: u32, mark: Mark, column: Column) -> Bool {
  column.suits_mode()
    and column.rest_end(payload, at) is some(end)
    and block_format.mark_after(payload, mark, column.rows, column.lane)
      == Mark { at: end, mode: column.mode }
}

inline fn Reader.read_modes(edit self, payload: [u8], count: ProofOnly<Int>) -> Settings
    fails Damaged {
  claim every rows: [Row] {
    if (old self).is_at(payload, rows, count) {
      succeeds and @modes == result.modes and every lane in 0..lanes {
        is_rest(payload, @positions[lane], (old self).marks()[lane], result.column(rows, lane))
      }
    }
  }

  spec marks = @marks()
  var changes = zeros, modes = @modes
  for lane in 0..lanes {
    invariant @modes == old @modes
      and every k in lane..lanes { @positions[k] == (old @positions)[k] }
    invariant every rows: [Row] {
      if (old self).is_at(payload, rows, count) {
        every k in 0..lane {
          is_rest(payload, @positions[k], marks[k], Column {
            rows,
            lane: k,
            mode: @modes[k] +% u32.wrap(bit_codes.from_code(changes[k])),
          })
        }
      }
    }

    prove every rows: [Row] {
      if (old self).is_at(payload, rows, count) {
        stream.gamma_end(payload, @positions[lane], stream.gamma_at(payload, @positions[lane]))
            is some(end)
          and end <= 8 * payload.size
          and is_rest(payload, u32(end), marks[lane], Column {
            rows,
            lane,
            mode: block_format.mode_at(payload, marks[lane]),
          })
      }
    } by {
      block_format.block_begins_with_change(payload, marks[lane], rows, lane)
    }

    changes[lane] = read_gamma(payload, edit @positions[lane])
  }

  for k in 0..lanes { modes[k] +%= u32.wrap(bit_codes.from_code(changes[k])) }

  if largest_of(modes) > max_mode { fail Damaged {} }
  @modes = modes
  settings_of(modes)
}

// ## Pairs

// Whether a lane's first few pairs have been read, if it has any.
spec fn has_pairs(entries: Entries, position: u32, start: u32, column: Column, count: Int) -> Bool {
  count <= block_size / 2
    and if column.is_paired() {
      position == start + code_start(column.pair_codes(), count)
        and every pair in 0..count { entries[pair][column.lane] >> 8 == column.pair(pair) }
    } else {
      position == start and every pair in 0..block_size / 2 { entries[pair][column.lane] == 0 }
    }
}

spec fn have_pairs(
  entries: Entries,
  positions: Row,
  starts: Row,
  settings: Settings,
  rows: [Row],
  count: Int,
) -> Bool {
  every lane in 0..lanes {
    has_pairs(entries, positions[lane], starts[lane], settings.column(rows, lane), count)
  }
}

// Each code waits for the one before it. So the lanes take short turns, and their waits overlap.
inline fn read_pairs(
  payload: [u8],
  edit positions: Row,
  edit entries: Entries,
  count: Count,
  settings: Settings,
) {
  proved require every pair in 0..block_size / 2 {
    every lane in 0..lanes { entries[pair][lane] == 0 }
  }

  claim every rows: [Row] {
    if are_next(payload, old positions, settings, rows, count, :pairs) {
      have_passed(payload, old positions, positions, settings, rows, :pairs)
        and are_entries(entries, settings, rows)
    }
  }

  spec starts = positions
  pair_count = (count + 1) / 2
  paired = lanes_where(k => settings.modes[k] >= first_paired)
  for group in 0..pair_count / 4 {
    invariant every rows: [Row] {
      if are_next(payload, starts, settings, rows, count, :pairs) {
        have_pairs(entries, positions, starts, settings, rows, 4 * group)
      }
    }

    take_turns(
      payload,
      edit positions,
      edit entries,
      settings,
      paired,
      4 * group,
      4,
      proof_only(starts),
      proof_only(count),
    )
  }

  for pair in pair_count - pair_count % 4..pair_count {
    invariant every rows: [Row] {
      if are_next(payload, starts, settings, rows, count, :pairs) {
        have_pairs(entries, positions, starts, settings, rows, pair)
      }
    }

    take_turns(
      payload,
      edit positions,
      edit entries,
      settings,
      paired,
      pair,
      1,
      proof_only(starts),
      proof_only(count),
    )
  }
}

inline fn take_turns(
  payload: [u8],
  edit positions: Row,
  edit entries: Entries,
  settings: Settings,
  paired: u64,
  first: Int,
  turn: Int,
  starts: ProofOnly<Row>,
  count: ProofOnly<Int>,
) {
  require 0 <= first, 1 <= turn <= 4, first <= block_size / 2 - turn
  proved require first + turn <= (count + 1) / 2 and every k in 0..64 {
    has_bit(paired, k) == (k < lanes and settings.modes[k] >= first_paired)
  }

  claim every rows: [Row] {
    if are_next(payload, starts, settings, rows, count, :pairs)
        and have_pairs(old entries, old positions, starts, settings, rows, first) {
      have_pairs(entries, positions, starts, settings, rows, first + turn)
    }
  }

  var left = paired
  while left != 0 {
    invariant every k in 0..64 { not has_bit(left, k) or has_bit(paired, k) }
    invariant every rows: [Row] {
      if are_next(payload, starts, settings, rows, count, :pairs)
          and have_pairs(old entries, old positions, starts, settings, rows, first) {
        every k in 0..lanes {
          has_pairs(
            entries,
            positions[k],
            starts[k],
            settings.column(rows, k),
            if has_bit(left, k) { first } else { first + turn },
          )
        }
      }
    }

    lane = take_lane(edit left)
    prove every rows: [Row] {
      if are_next(payload, starts, settings, rows, count, :pairs)
          and have_pairs(old entries, old positions, starts, settings, rows, first) {
        is_turn(
          payload,
          positions[lane],
          settings.column(rows, lane),
          settings.book[lane],
          first,
          turn,
        )
      }
    }

    positions[lane] =
      take_turn(payload, positions[lane], edit entries, settings.book[lane], lane, first, turn)
  }
}

spec fn is_turn(
  payload: [u8],
  position: u32,
  column: Column,
  book: u32,
  first: Int,
  count: Int,
) -> Bool {
  payload.size <= max_piece_size
    and column.is_paired()
    and book == book_of(column.mode)
    and stream.has_codes(payload, position, column.pair_codes(), first, first + count)
}

// Returns the lane's new position.
inline fn take_turn(
  payload: [u8],
  position: u32,
  edit entries: Entries,
  book: u32,
  lane: Lane,
  first: Int,
  count: Int,
) -> u32 {
  require 0 <= first, 1 <= count <= 4, first <= block_size / 2 - count
  claim every pair in 0..block_size / 2 {
    every k in 0..lanes {
      (k == lane and first <= pair < first + count) or entries[pair][k] == (old entries)[pair][k]
    }
  }

  claim every column: Column {
    if is_turn(payload, position, column, book, first, count) {
      result
          == position
            + code_start(column.pair_codes(), first + count)
            - code_start(column.pair_codes(), first)
        and every pair in first..first + count { entries[pair][lane] >> 8 == column.pair(pair) }
    }
  }

  // How far the top bit moves is the length of the codes.
  ahead = peek(payload, position)
  var bits = ahead | (1 << 63)
  for i in 0..count {
    invariant every column: Column {
      if is_turn(payload, position, column, book, first, count) {
        used = code_start(column.pair_codes(), first + i) - code_start(column.pair_codes(), first)
        0 <= used <= pairs.max_length * i
          and is_shifted(bits, ahead, used)
          and (i == 0 or position + used <= 8 * payload.size)
          and every pair in first..first + i { entries[pair][lane] >> 8 == column.pair(pair) }
      }
    }

    entry = books.pairs[book & 7][Int(bits & ((1 << pairs.max_length) - 1))]
    prove every column: Column {
      if is_turn(payload, position, column, book, first, count) {
        used =
          code_start(column.pair_codes(), first + i + 1) - code_start(column.pair_codes(), first)
        entry >> 8 == column.pair(first + i)
          and 0 <= used <= pairs.max_length * (i + 1)
          and is_shifted(bits >> Int(entry & 63), ahead, used)
          and position + used <= 8 * payload.size
      }
    } by {
      entry_is_next(
        payload,
        position,
        ahead,
        bits,
        code_start(column.pair_codes(), first + i) - code_start(column.pair_codes(), first),
        column,
        first + i,
      )
    }

    entries[first + i][lane] = entry
    bits >>= Int(entry & 63)
  }

  position +% u32(bits.leading_zeros())
}

spec fn is_shifted(bits: u64, ahead: u64, used: Int) -> Bool {
  opaque

  claim if result { bits.leading_zeros() == used } by {
    if result { cases used }
  }

  0 <= used < 64 and bits == (ahead | (1 << 63)) >> used
}

proof fn entry_is_next(
  payload: [u8],
  position: Int,
  ahead: u64,
  bits: u64,
  used: Int,
  column: Column,
  pair: Int,
) {
  spec entry = books.pairs[book_of(column.mode)][Int(bits & 2047)]
  spec length = stream.length_of(column.pair_codes()[pair])

  require column.is_paired(), 0 <= pair < column.pair_codes().size, 0 <= used <= 33
  require fields.is_ahead(ahead, payload, position),
    is_shifted(bits, ahead, used),
    stream.has_code(payload, position + used, column.pair_codes()[pair])

  claim entry >> 8 == column.pair(pair) and entry & 63 == length and 1 <= length <= pairs.max_length
  claim is_shifted(bits >> length, ahead, used + length)

  block_format.pair_has_code(column, pair, bits)
  fields.field_is_ahead(ahead, payload, position, used, length)
  top_bit_is_apart(ahead, used, length)
}

proof fn top_bit_is_apart(ahead: u64, used: Int, length: Int) {
  spec bits = (ahead | (1 << 63)) >> used

  require 0 <= used <= 33, 0 <= length <= 11

  claim bits & low_mask(length) == (ahead >> used) & low_mask(length)
  claim bits >> length == (ahead | (1 << 63)) >> (used + length)
}

spec fn high_in(entries: Entries, row: Int, lane: Lane) -> u32 {
  if not (0 <= row < block_size) { return 0 }
  if row % 2 == 0 {
    u32(entries[row / 2][lane] >> 8) & 15
  } else {
    u32(entries[row / 2][lane] >> 12)
  }
}

spec fn are_entries(entries: Entries, settings: Settings, rows: [Row]) -> Bool {
  rows.size <= block_size and every pair in 0..(rows.size + 1) / 2 {
    every lane in 0..lanes {
      entries[pair][lane] >> 8
        == if settings.modes[lane] >= first_paired {
          settings.column(rows, lane).pair(pair)
        } else {
          0
        }
    }
  }
}

spec fn are_joined(
  block: Block,
  entries: Entries,
  settings: Settings,
  first: Int,
  end: Int,
) -> Bool {
  every row in max(first, 0)..min(end, block_size) {
    every lane in 0..lanes {
      block[row][lane] == high_in(entries, row, lane) <<% shift_of(settings.modes[lane])
    }
  }
}

spec fn are_marked(marks: Row, entries: Entries, settings: Settings, first: Int, end: Int) -> Bool {
  every lane in 0..lanes {
    every j in 0..half_size {
      has_bit32(marks[lane], j)
        == (first + j < end and high_in(entries, first + j, lane) == settings.cap[lane])
    }
  }
}

// Puts the high parts of half a block in place, and returns which of them are at the cap.
inline fn join_half(
  entries: Entries,
  count: Count,
  settings: Settings,
  half: Int,
  edit block: Block,
) -> Row {
  spec end = 2 * ((count + 1) / 2)
  require 0 <= half < 2
  claim are_joined(block, entries, settings, half * half_size, min((half + 1) * half_size, end))
  claim every row in 0..half * half_size { block[row] == (old block)[row] }
  claim are_marked(result, entries, settings, half * half_size, end)

  var capped = Capped {}
  first = half * half_size / 2
  for pair in first..max(first, min(first + half_size / 2, (count + 1) / 2)) {
    invariant are_joined(block, entries, settings, 2 * first, 2 * pair)
      and capped.has_seen(2 * (pair - first))

    var even = zeros, odd = zeros
    for k in 0..lanes { odd[k] = entries[pair][k] }
    for k in 0..lanes { (even[k], odd[k]) = ((odd[k] >> 8) & 15, odd[k] >> 12) }

    prove every k in 0..lanes {
      even[k] == high_in(entries, 2 * pair, k) and odd[k] == high_in(entries, 2 * pair + 1, k)
    }

    block[2 * pair] = shifted(even, settings)
    block[2 * pair + 1] = shifted(odd, settings)
    capped.add(even, settings.cap, proof_only(2 * (pair - first)))
    capped.add(odd, settings.cap, proof_only(2 * (pair - first) + 1))
  }

  capped.marks
}

inline fn shifted(highs: Row, settings: Settings) -> Row {
  claim every k in 0..lanes { result[k] == highs[k] <<% shift_of(settings.modes[k]) }

  var row = zeros
  for k in 0..lanes { row[k] = highs[k] <<% Int(settings.shift[k] & 31) }
  row
}

proof fn entries_give_highs(
  entries: Entries,
  block: Block,
  capped: Plane,
  settings: Settings,
  rows: [Row],
) {
  spec end = 2 * ((rows.size + 1) / 2)

  require are_entries(entries, settings, rows), are_joined(block, entries, settings, 0, end)
  require are_marked(capped[0], entries, settings, 0, end),
    are_marked(capped[1], entries, settings, half_size, end)

  claim are_partial(block, settings, rows, 0)
  claim are_paired_capped(capped, settings, rows)
  claim rows.size % 2 == 0 or block[rows.size] == zeros

  prove every row in 0..end {
    every lane in 0..lanes {
      high_in(entries, row, lane)
        == if settings.modes[lane] >= first_paired {
          settings.column(rows, lane).high(row)
        } else {
          0
        }
    }
  }
}

// ## Low bits

inline fn read_planes(
  payload: [u8],
  edit positions: Row,
  edit block: Block,
  count: Count,
  settings: Settings,
) {
  claim every numbers: [Row] {
    if are_next(payload, old positions, settings, numbers, count, :planes(32))
        and are_partial(old block, settings, numbers, 0) {
      have_passed(payload, old positions, positions, settings, numbers, :planes(32))
        and are_partial(block, settings, numbers, 32)
    }
  }

  for place in 0..Int(largest_of(settings.shift) & 31) {
    invariant every numbers: [Row] {
      if are_next(payload, old positions, settings, numbers, count, :planes(32))
          and are_partial(old block, settings, numbers, 0) {
        are_partial(block, settings, numbers, place) and every k in 0..lanes {
          positions[k] == (old positions)[k] + min(place, settings.shift[k]) * count
        }
      }
    }

    prove every numbers: [Row] {
      if are_next(payload, old positions, settings, numbers, count, :planes(32))
          and are_partial(old block, settings, numbers, 0) {
        are_planes_next(payload, positions, settings, numbers, count, place)
      }
    }

    plane = read_plane(payload, edit positions, count, settings, place)
    spec before = block
    rows.add_plane(edit block, count, place, plane)
    prove every numbers: [Row] {
      if are_next(payload, old positions, settings, numbers, count, :planes(32))
          and are_partial(old block, settings, numbers, 0) {
        are_partial(block, settings, numbers, place + 1)
      }
    } by {
      plane_is_added(before, block, plane, settings, numbers, place)
    }
  }
}

spec fn are_planes_next(
  payload: [u8],
  positions: Row,
  settings: Settings,
  rows: [Row],
  count: Int,
  place: Int,
) -> Bool {
  payload.size <= max_piece_size and rows.size == count and every lane in 0..lanes {
    settings.shift[lane] <= place
      or settings.column(rows, lane).has_plane(payload, positions[lane], place)
  }
}

spec fn is_plane(plane: Plane, settings: Settings, rows: [Row], place: Int, lane: Lane) -> Bool {
  every row in 0..rows.size {
    is_set(plane, lane, row) == (settings.shift[lane] > place and has_bit32(rows[row][lane], place))
  }
}

inline fn read_plane(
  payload: [u8],
  edit positions: Row,
  count: Count,
  settings: Settings,
  place: masks.Lane32,
) -> Plane {
  claim every rows: [Row] {
    if are_planes_next(payload, old positions, settings, rows, count, place) {
      every k in 0..lanes {
        is_plane(result, settings, rows, place, k)
          and positions[k] == (old positions)[k] + if settings.shift[k] > place { count } else { 0 }
      }
    }
  }

  var plane: Plane = [zeros; 2], left = lanes_where(k => settings.shift[k] > u32(place))
  while left != 0 {
    invariant every k in 0..64 {
      not has_bit(left, k) or (k < lanes and settings.shift[k] > place)
    }

    invariant every k in 0..lanes {
      at = (old positions)[k]
      if has_bit(left, k) or settings.shift[k] <= place {
        positions[k] == at and plane[0][k] == 0 and plane[1][k] == 0
      } else {
        positions[k] == at +% u32(count)
          and is_half(plane[0][k], payload, at)
          and is_half(plane[1][k], payload, at +% half_size)
      }
    }

    lane = take_lane(edit left)
    position = positions[lane]
    plane[0][lane] = peek_half(payload, position)
    plane[1][lane] = peek_half(payload, position +% half_size)
    positions[lane] = position +% u32(count)
  }

  prove every rows: [Row] {
    if are_planes_next(payload, old positions, settings, rows, count, place) {
      every k in 0..lanes {
        is_plane(plane, settings, rows, place, k)
          and positions[k] == (old positions)[k] + if settings.shift[k] > place { count } else { 0 }
      }
    }
  } by {
    prove every k in 0..lanes {
      is_plane(plane, settings, rows, place, k)
        and positions[k] == (old positions)[k] + if settings.shift[k] > place { count } else { 0 }
    } by {
      if settings.shift[k] > place {
        halves_make_a_plane(payload, (old positions)[k], plane, settings.column(rows, k), place)
      }
    }
  }

  plane
}

spec fn is_half(half: u32, payload: [u8], at: u32) -> Bool {
  opaque
  every bit in Int(at)..at + half_size {
    low_bits.bit_at(payload, bit) == Int(has_bit32(half, bit - at))
  }
}

inline fn peek_half(payload: [u8], position: u32) -> u32 {
  claim is_half(result, payload, position)

  ahead = peek(payload, position)
  prove every bit in Int(position)..position + half_size {
    low_bits.bit_at(payload, bit) == Int(has_bit32(u32.wrap(ahead), bit - position))
  } by {
    fields.bit_is_ahead(ahead, payload, position, bit - position)
  }

  u32.wrap(ahead)
}

proof fn halves_make_a_plane(payload: [u8], at: u32, plane: Plane, column: Column, place: Int) {
  require payload.size <= max_piece_size,
    column.rows.size <= block_size,
    column.has_plane(payload, at, place)
  require is_half(plane[0][column.lane], payload, at),
    is_half(plane[1][column.lane], payload, at +% half_size)
  claim at + column.rows.size <= 8 * max_piece_size
  claim every row in 0..column.rows.size {
    is_set(plane, column.lane, row) == has_bit32(column.rows[row][column.lane], place)
  }
}

proof fn plane_is_added(
  before: Block,
  block: Block,
  plane: Plane,
  settings: Settings,
  numbers: [Row],
  place: masks.Lane32,
) {
  require are_partial(before, settings, numbers, place),
    every lane in 0..lanes { is_plane(plane, settings, numbers, place, lane) }
  require every row in 0..numbers.size {
    every lane in 0..lanes {
      block[row][lane] == rows.with_bit(before[row][lane], place, is_set(plane, lane, row))
    }
  }

  claim are_partial(block, settings, numbers, place + 1)

  prove every row in 0..numbers.size {
    every lane in 0..lanes {
      block[row][lane] == partial(settings.column(numbers, lane), row, place + 1)
    }
  } by {
    column = settings.column(numbers, lane)
    rows.next_bit_is_added(column.high(row) <<% shift_of(column.mode), column.number(row), place)
  }
}

// ## Numbers at the cap

inline fn read_extras(
  payload: [u8],
  edit positions: Row,
  edit block: Block,
  count: Count,
  settings: Settings,
  capped: Plane,
) fails Damaged {
  claim every rows: [Row] {
    if are_next(payload, old positions, settings, rows, count, :extras)
        and are_partial(old block, settings, rows, 32)
        and are_paired_capped(capped, settings, rows) {
      succeeds
        and have_passed(payload, old positions, positions, settings, rows, :extras)
        and are_paired_whole(block, settings, rows)
    }
  }

  var left = lanes_with_extras(settings, capped)
  prove every rows: [Row] {
    if are_next(payload, positions, settings, rows, count, :extras)
        and are_partial(block, settings, rows, 32)
        and are_paired_capped(capped, settings, rows) {
      every k in 0..lanes {
        has_bit(left, k)
          or has_extras(payload, positions[k], positions[k], block, settings.column(rows, k))
      }
    }
  } by {
    prove every k in 0..lanes {
      has_bit(left, k)
        or has_extras(payload, positions[k], positions[k], block, settings.column(rows, k))
    } by {
      if not has_bit(left, k) {
        no_extras_are_needed(payload, positions[k], block, settings.column(rows, k))
      }
    }
  }

  while left != 0 {
    invariant every k in 0..64 {
      not has_bit(left, k) or (k < lanes and settings.modes[k] >= first_paired)
    }

    invariant every k in 0..lanes {
      not has_bit(left, k)
        or (positions[k] == (old positions)[k] and is_same_lane(block, old block, k))
    }

    invariant every rows: [Row] {
      if are_next(payload, old positions, settings, rows, count, :extras)
          and are_partial(old block, settings, rows, 32)
          and are_paired_capped(capped, settings, rows) {
        every k in 0..lanes {
          has_bit(left, k)
            or has_extras(
              payload,
              (old positions)[k],
              positions[k],
              block,
              settings.column(rows, k),
            )
        }
      }
    }

    lane = take_lane(edit left)
    marks = bits_of(capped, lane)
    prove every rows: [Row] {
      if are_next(payload, old positions, settings, rows, count, :extras)
          and are_partial(old block, settings, rows, 32)
          and are_paired_capped(capped, settings, rows) {
        needs_extras(
          payload,
          positions[lane],
          block,
          settings.column(rows, lane),
          lane,
          settings.shift[lane],
          marks,
        )
      }
    }

    add_extras(payload, edit positions[lane], edit block, lane, settings.shift[lane], marks)
  }
}

spec fn is_same_lane(block: Block, before: Block, lane: Lane) -> Bool {
  every row in 0..block_size { block[row][lane] == before[row][lane] }
}

spec fn needs_extras(
  payload: [u8],
  at: u32,
  block: Block,
  column: Column,
  lane: Lane,
  shift: u32,
  capped: u64,
) -> Bool {
  payload.size <= max_piece_size
    and column.rows.size <= block_size
    and column.is_paired()
    and column.lane == lane
    and shift == shift_of(column.mode)
    and column.extras_end(payload, at, 0) is not none
    and (every row in 0..block_size { has_bit(capped, row) == column.is_capped(row) })
    and every row in 0..column.rows.size { block[row][lane] == partial(column, row, 32) }
}

spec fn has_extras(payload: [u8], start: u32, end: u32, block: Block, column: Column) -> Bool {
  column.rows.size <= block_size
    and column.part_end(payload, start, :extras) == Int(end)
    and every row in 0..column.rows.size {
      block[row][column.lane] == if column.is_paired() { column.number(row) } else { 0 }
    }
}

inline fn add_extras(
  payload: [u8],
  edit position: u32,
  edit block: Block,
  lane: Lane,
  shift: u32,
  capped: u64,
) fails Damaged {
  claim every k in 0..lanes { k == lane or is_same_lane(block, old block, k) }
  claim every column: Column {
    if needs_extras(payload, old position, old block, column, lane, shift, capped) {
      succeeds and has_extras(payload, old position, position, block, column)
    }
  }

  var left = capped
  spec var next = 0
  while left != 0 {
    invariant 0 <= next <= block_size and every row in 0..block_size {
      has_bit(left, row) == (row >= next and has_bit(capped, row))
    }

    invariant every column: Column {
      if needs_extras(payload, old position, old block, column, lane, shift, capped) {
        column.extras_end(payload, position, next) == column.extras_end(payload, old position, 0)
          and every row in 0..column.rows.size {
            block[row][lane]
              == if row < next and column.is_capped(row) {
                column.number(row)
              } else {
                partial(column, row, 32)
              }
          }
      }
    }

    row = take_bit(edit left)
    prove every column: Column {
      if needs_extras(payload, old position, old block, column, lane, shift, capped) {
        row < column.rows.size
          and stream.gamma_end(payload, position, column.extra(row)) is some(end)
          and column.extras_end(payload, end, row + 1)
            == column.extras_end(payload, old position, 0)
          and block[row][lane] +% (column.extra(row) <<% Int(shift & 31)) == column.number(row)
      }
    } by {
      block_format.uncapped_rows_have_no_extras(column, payload, position, next, row)
      extra_makes_it_whole(column, row)
    }

    block[row][lane] +%= read_gamma(payload, edit position) <<% Int(shift & 31)
    spec next = row + 1
  }

  prove every column: Column {
    if needs_extras(payload, old position, old block, column, lane, shift, capped) {
      has_extras(payload, old position, position, block, column)
    }
  } by {
    block_format.uncapped_rows_have_no_extras(column, payload, position, next, block_size)
    prove every row in 0..column.rows.size { block[row][lane] == column.number(row) } by {
      extra_makes_it_whole(column, row)
    }
  }
}

proof fn no_extras_are_needed(payload: [u8], at: u32, block: Block, column: Column) {
  require column.rows.size <= block_size,
    every row in 0..column.rows.size { block[row][column.lane] == partial(column, row, 32) }
  require not column.is_paired() or every row in 0..block_size { not column.is_capped(row) }
  claim has_extras(payload, at, at, block, column)

  if column.is_paired() {
    block_format.uncapped_rows_have_no_extras(column, payload, at, 0, block_size)
    prove every row in 0..column.rows.size { block[row][column.lane] == column.number(row) } by {
      extra_makes_it_whole(column, row)
    }
  }
}

proof fn extra_makes_it_whole(column: Column, row: Int) {
  require column.is_paired()
  claim column.number(row)
    == if column.is_capped(row) {
      partial(column, row, 32) +% (column.extra(row) <<% shift_of(column.mode))
    } else {
      partial(column, row, 32)
    }

  parts_add_up(column.number(row), column.high(row), shift_of(column.mode))
}

proof fn parts_add_up(number: u32, high: u32, shift: masks.Lane32) {
  claim ((high <<% shift) | below(number, shift)) +% (((number >> shift) -% high) <<% shift)
      == number by {
    cases shift
  }
}

// ## Lanes with few numbers

inline fn read_few(
  payload: [u8],
  edit positions: Row,
  edit block: Block,
  count: Count,
  settings: Settings,
) fails Damaged {
  claim every rows: [Row] {
    if are_next(payload, old positions, settings, rows, count, :few)
        and are_paired_whole(old block, settings, rows) {
      succeeds
        and have_passed(payload, old positions, positions, settings, rows, :few)
        and block[..count] == rows
    }
  }

  var left = lanes_with_few(settings)
  while left != 0 {
    invariant every k in 0..64 {
      not has_bit(left, k) or (k < lanes and all_zeros < settings.modes[k] < first_paired)
    }

    invariant every k in 0..lanes {
      not has_bit(left, k)
        or (positions[k] == (old positions)[k] and is_same_lane(block, old block, k))
    }

    invariant every rows: [Row] {
      if are_next(payload, old positions, settings, rows, count, :few)
          and are_paired_whole(old block, settings, rows) {
        every k in 0..lanes {
          has_bit(left, k)
            or has_few(payload, (old positions)[k], positions[k], block, settings.column(rows, k))
        }
      }
    }

    lane = take_lane(edit left)
    prove every rows: [Row] {
      if are_next(payload, old positions, settings, rows, count, :few)
          and are_paired_whole(old block, settings, rows) {
        needs_few(
          payload,
          positions[lane],
          block,
          settings.column(rows, lane),
          count,
          lane,
          settings.modes[lane],
        )
      }
    }

    positions[lane] =
      add_few(payload, positions[lane], edit block, count, lane, settings.modes[lane])
  }
}

spec fn needs_few(
  payload: [u8],
  at: u32,
  block: Block,
  column: Column,
  count: Count,
  lane: Lane,
  mode: u32,
) -> Bool {
  payload.size <= max_piece_size
    and column.rows.size == count
    and column.lane == lane
    and column.mode == mode
    and all_zeros < mode < first_paired
    and column.suits_mode()
    and column.few_end(payload, at, 0, 0) is not none
    and every row in 0..count { block[row][lane] == 0 }
}

spec fn has_few(payload: [u8], start: u32, end: u32, block: Block, column: Column) -> Bool {
  column.rows.size <= block_size
    and column.part_end(payload, start, :few) == Int(end)
    and every row in 0..column.rows.size { block[row][column.lane] == column.number(row) }
}

// Returns the lane's new position.
inline fn add_few(
  payload: [u8],
  start: u32,
  edit block: Block,
  count: Count,
  lane: Lane,
  mode: u32,
) -> u32 fails Damaged {
  claim every k in 0..lanes { k == lane or is_same_lane(block, old block, k) }
  claim every column: Column {
    if needs_few(payload, start, old block, column, count, lane, mode) {
      succeeds and has_few(payload, start, result, block, column)
    }
  }

  var position = start, next = 0
  loop {
    invariant 0 <= next <= count
      and every k in 0..lanes { k == lane or is_same_lane(block, old block, k) }
    invariant every column: Column {
      if needs_few(payload, start, old block, column, count, lane, mode) {
        column.few_end(payload, position, next, next) == column.few_end(payload, start, 0, 0)
          and every row in 0..count {
            block[row][lane] == if row < next { column.number(row) } else { 0 }
          }
      }
    }

    bits = peek(payload, position)
    prove every column: Column {
      if needs_few(payload, start, old block, column, count, lane, mode) {
        is_gap_next(payload, position, bits, column, next)
      }
    } by {
      gap_is_next(payload, position, bits, column, next)
    }

    eights = bits.trailing_zeros()
    if eights << gap_bits >= count - next { return position +% u32((count - next + 7) >> gap_bits) }
    row = next + (eights << gap_bits) + Int((bits >> (eights + 1)) & 7)
    position +%= u32(eights + 1 + gap_bits)
    if row >= count { fail Damaged {} }
    block[row][lane] = if mode == few_spikes { read_gamma(payload, edit position) +% 1 } else { 1 }
    next = row + 1
  }
}

// What the bits ahead say of the next number that isn't 0, or that there's none.
spec fn is_gap_next(payload: [u8], at: Int, bits: u64, column: Column, next: Int) -> Bool {
  (count, eights) = (column.rows.size, bits.trailing_zeros())
  if 8 * eights >= count - next {
    return (every row in next..count { column.number(row) == 0 })
      and column.few_end(payload, at, next, next) == at + (count - next + 7) / 8
      and (next == count or at <= 8 * payload.size)
  }

  if eights >= 8 { return false }
  found = next + 8 * eights + Int((bits >> (eights + 1)) & 7)
  found < count
    and column.number(found) != 0
    and (every row in next..found { column.number(row) == 0 })
    and at <= 8 * payload.size
    and column.spike_end(payload, at + eights + 1 + gap_bits, found) is some(end)
    and column.few_end(payload, at, next, next)
      == column.few_end(payload, end, found + 1, found + 1)
}

proof fn gap_is_next(payload: [u8], at: Int, bits: u64, column: Column, next: Int) {
  spec count = column.rows.size

  require 0 <= next <= count <= block_size,
    fields.is_ahead(bits, payload, at),
    column.few_end(payload, at, next, next) is not none

  claim is_gap_next(payload, at, bits, column, next)

  found = column.next_nonzero(next)
  block_format.zeros_make_a_gap(column, payload, at, next, next, found)
  if found < count {
    gap = found - next
    prove block_format.gap_end(payload, at, gap) == at + gap / 8 + 1 + gap_bits
    fields.unary_is_ahead(bits, payload, at, gap / 8)
    fields.field_is_ahead(bits, payload, at, gap / 8 + 1, gap_bits)
    prove (bits >> (gap / 8 + 1)) & 7 == gap % 8
  } else if next < count {
    fields.field_is_ahead(bits, payload, at, 0, (count - next + 7) / 8)
    prove bits.trailing_zeros() >= (count - next + 7) / 8
  }
}
