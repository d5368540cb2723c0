// Writes a block of rows of small numbers, each lane's to its own stream. Each lane of a block has
// a mode that suits the size of its numbers (PROTOCOL.md).
must not panic

import masks
import ../bit_codes { Damaged }
import ./pairs { books }
import ./rows {
  Block, Count, Lane, Plane, Row, bits_of, block_size, each_bit, each_lane, half_size, lanes,
  lanes_where, largest_of, zeros,
}
import ./stream { Stream, peek, read_bits, read_gamma }

const all_zeros = 0
const few_spikes = 1
const few_ones = 2
const first_paired = 3   // From here on, each mode is for numbers about 1.4 times as large.
const first_shifted = 8  // From here on, the last two books take turns, as low bits are split off.
const max_mode = first_shifted + 2 * 30 - 1

// If no more of a block's numbers than this aren't 0, it only says where those are.
const max_few = 8
const gap_bits = 3

// An entry of a book for each two rows of a block.
type Entries = [[u16; lanes]; block_size / 2]

// What each lane's mode stands for. A number's high part is what's left after the shift.
data Settings { book: Row, shift: Row, cap: Row }

inline fn settings_of(modes: Row) -> Settings {
  var book = zeros, shift = zeros, cap = zeros
  caps = books.caps
  for k in 0..lanes {
    beyond = max(modes[k], first_shifted) - first_shifted
    book[k] = min(max(modes[k], first_paired), first_shifted) - first_paired + (beyond & 1)
    shift[k] = beyond >> 1
  }

  for k in 0..lanes { cap[k] = caps[Int(book[k] & 7)] }
  for k in 0..lanes {
    cap[k] = if modes[k] < first_paired { 1 } else { cap[k] }
  }

  Settings { book, shift, cap }
}

// Marks the high parts that are at their lane's cap. `highs_of` gives those of a pair of rows.
inline fn mark_capped(count: Count, cap: Row, highs_of: fn(masks.Lane32) -> [Row; 2]) -> Plane {
  var capped: Plane = [zeros; 2]
  for half in 0..2 {
    var marks = zeros, bit: Row = [1; lanes]
    for pair in half * half_size / 2..min((half + 1) * half_size / 2, (count + 1) / 2) {
      highs = highs_of(pair)
      for i in 0..2 {
        for k in 0..lanes {
          marks[k] = if highs[i][k] == cap[k] { marks[k] | bit[k] } else { marks[k] }
          bit[k] +%= bit[k]
        }
      }
    }

    capped[half] = marks
  }

  capped
}

// ## Writing

pub type Writer { pub streams: List<Stream>, modes: Row = zeros } where streams.size == lanes

pub fn Writer.new() -> Writer { Writer { streams: List.filled(lanes, Stream.new()) } }

pub fn Writer.clear(edit self) {
  for edit out in @streams { out.clear() }

  @modes = zeros
}

// If `count` is odd, the row after the last has to be zeros.
pub simd fn Writer.write(edit self, block: Block, count: Count) {
  modes = choose_modes(block, count)
  Settings { book, shift, cap } = settings_of(modes)
  var changes = zeros, entries: Entries = [[0; lanes]; block_size / 2]
  for k in 0..lanes {
    changes[k] = bit_codes.to_code(i32.wrap(modes[k] -% @modes[k]))
  }

  @modes = modes
  capped = mark_capped(count, cap, pair => {
    var highs = [block[2 * pair], block[2 * pair + 1]], wide = zeros, entry = [u16(0); lanes]
    for i in 0..2 {
      for k in 0..lanes { highs[i][k] = min(highs[i][k] >> Int(shift[k] & 31), cap[k]) }
    }

    for k in 0..lanes {
      wide[k] = (book[k] <<% 8) | (highs[1][k] <<% 4) | highs[0][k]
    }

    for k in 0..lanes { entry[k] = u16.wrap(wide[k]) }

    entries[pair] = entry
    highs
  })

  for lane in 0..lanes {
    edit out = @streams[lane]
    out.put_gamma(changes[lane])
    if modes[lane] >= first_paired {
      out.put_short_codes((count + 1) / 2, pair => books.codes[entries[pair][lane] & 0x7ff])
    }
  }

  @write_low_bits(block, count, shift)
  paired = lanes_where(k => modes[k] >= first_paired)
  each_lane(paired & lanes_where(k => (capped[0][k] | capped[1][k]) != 0), lane => {
    each_bit(bits_of(capped, lane), row => {
      @streams[lane].put_gamma((block[row][lane] >> Int(shift[lane] & 31)) -% cap[lane])
    })
  })

  each_lane(~paired & lanes_where(k => modes[k] != all_zeros), lane => {
    edit out = @streams[lane]
    var next = 0
    each_bit(bits_of(capped, lane), row => {
      gap = (row - next) & (block_size - 1)
      out.put(u64(2 * gap + 1) <<% (gap >> gap_bits), (gap >> gap_bits) + 1 + gap_bits)
      if modes[lane] == few_spikes { out.put_gamma(block[row][lane] -% 1) }
      next = row + 1
    })

    if next < count { out.put(0, (count - next + 7) >> gap_bits) }
  })
}

// Writes every number's lowest bit, then every number's next, and so on up to the shift.
inline fn Writer.write_low_bits(edit self, block: Block, count: Count, shift: Row) {
  for place in 0..Int(largest_of(shift) & 31) {
    plane = rows.plane_of(block, count, place)
    each_lane(lanes_where(k => shift[k] > u32(place)), lane => {
      edit out = @streams[lane]
      out.put(plane[0][lane], min(count, half_size))
      if count > half_size { out.put(plane[1][lane], count - half_size) }
    })
  }
}

// A mode only has to be roughly right, since any that's paired can write any numbers.
inline fn choose_modes(block: Block, count: Count) -> Row {
  var sum = zeros, largest = zeros, nonzero = zeros
  for row in block[..count] {
    for k in 0..lanes {
      sum[k] +%= row[k]
      largest[k] = max(largest[k], row[k])
      nonzero[k] +%= min(row[k], 1)
    }
  }

  var modes = zeros
  scale = F32(block_size) / F32(count)
  few = u32.wrap(max_few * count / block_size)
  for k in 0..lanes {
    // One click shouldn't set the mode, and a sum of very large numbers has wrapped.
    usual =
      min(sum[k], (sum[k] -% largest[k]) +% ((sum[k] -% largest[k]) >> 2) +% (largest[k] >> 4))
    total = if largest[k] >= 1 << 25 {
      F32(i32(largest[k] >> 1)) * 32.0
    } else {
      F32(i32.wrap(usual)) * scale
    }

    // A float's top bits are twice its logarithm, plus 254.
    level = (if total < 64.0 { max(total, 12.0) } else { total + 32.0 }).bits() >> 22
    paired = level -% if total < 64.0 { 261 - first_paired } else { 267 - first_shifted }
    sparse: u32 = if largest[k] > 1 {
      few_spikes
    } else if largest[k] == 1 {
      few_ones
    } else {
      all_zeros
    }

    modes[k] = if nonzero[k] <= few { sparse } else { paired }
  }

  modes
}

// ## Reading

pub data Reader { positions: Row, modes: Row = zeros }

// If `count` is odd, the row after the last is overwritten too.
pub simd fn Reader.read(edit self, payload: [u8], edit block: Block, count: Count) fails Damaged {
  var changes = zeros, modes = @modes
  for lane in 0..lanes { changes[lane] = read_gamma(payload, edit @positions[lane]) }
  for k in 0..lanes { modes[k] +%= u32.wrap(bit_codes.from_code(changes[k])) }

  if largest_of(modes) > max_mode { fail Damaged {} }
  @modes = modes
  Settings { book, shift, cap } = settings_of(modes)
  paired = lanes_where(k => modes[k] >= first_paired)
  var entries: Entries = [[0; lanes]; block_size / 2]
  pair_count = (count + 1) / 2
  for group in 0..pair_count / 4 {
    each_lane(paired, lane => @read_pairs(payload, edit entries, book, lane, 4 * group, 4))
  }

  for pair in pair_count - pair_count % 4..pair_count {
    each_lane(paired, lane => @read_pairs(payload, edit entries, book, lane, pair, 1))
  }

  capped = mark_capped(count, cap, pair => {
    var highs = [zeros; 2]
    for k in 0..lanes { highs[1][k] = entries[pair][k] }
    for k in 0..lanes {
      (highs[0][k], highs[1][k]) = ((highs[1][k] >> 8) & 15, highs[1][k] >> 12)
    }

    for i in 0..2 {
      var row = zeros
      for k in 0..lanes { row[k] = highs[i][k] <<% Int(shift[k] & 31) }

      block[2 * pair + i] = row
    }

    highs
  })

  // The number that fills out an odd count has to be 0.
  if count % 2 == 1 and largest_of(block[count]) > 0 { fail Damaged {} }
  @read_low_bits(payload, edit block, count, shift)
  each_lane(paired & lanes_where(k => (capped[0][k] | capped[1][k]) != 0), lane => {
    each_bit(bits_of(capped, lane), row => {
      block[row][lane] +%= read_gamma(payload, edit @positions[lane]) <<% Int(shift[lane] & 31)
    })
  })

  each_lane(~paired & lanes_where(k => modes[k] != all_zeros), lane => {
    @read_few(payload, edit block, count, lane)
  })
}

// Each code waits for the one before it. So the lanes take short turns, and their waits overlap.
inline fn Reader.read_pairs(
  edit self,
  payload: [u8],
  edit entries: Entries,
  book: Row,
  lane: Lane,
  first: Int,
  count: Int,
) {
  require 0 <= first, 0 <= count <= 4, first <= block_size / 2 - count

  // How far the top bit moves is the length of the codes.
  position = @positions[lane]
  var bits = peek(payload, position) | (1 << 63)
  for i in 0..count {
    entry = books.pairs[book[lane] & 7][Int(bits & ((1 << pairs.max_length) - 1))]
    entries[first + i][lane] = entry
    bits >>= Int(entry & 63)
  }

  @positions[lane] = position +% u32(bits.leading_zeros())
}

inline fn Reader.read_low_bits(
  edit self,
  payload: [u8],
  edit block: Block,
  count: Count,
  shift: Row,
) {
  for place in 0..Int(largest_of(shift) & 31) {
    var plane: Plane = [zeros; 2]
    each_lane(lanes_where(k => shift[k] > u32(place)), lane => {
      edit position = @positions[lane]
      for half in 0..2 {
        plane[half][lane] = u32.wrap(peek(payload, position +% u32(half * half_size)))
      }

      position +%= u32(count)
    })

    rows.add_plane(edit block, count, place, plane)
  }
}

inline fn Reader.read_few(edit self, payload: [u8], edit block: Block, count: Count, lane: Lane)
    fails Damaged {
  var position = @positions[lane], row = 0
  loop {
    bits = peek(payload, position)
    eights = bits.trailing_zeros()
    if eights << gap_bits >= count - row { break }
    row += (eights << gap_bits) + Int((bits >> (eights + 1)) & 7)
    position +%= u32(eights + 1 + gap_bits)
    if row >= count { fail Damaged {} }
    block[row][lane] = if @modes[lane] == few_spikes {
      read_gamma(payload, edit position) +% 1
    } else {
      1
    }

    row += 1
  }

  @positions[lane] = position +% u32((count - row + 7) >> gap_bits)
}
