// Writes a block of rows of small numbers, each lane's to its own stream. Each lane of a block has
// a mode that suits the size of its numbers (PROTOCOL.md).
must not panic

import masks
import ../bit_codes { Damaged }
import ./grid { Row, lanes, zeros }
import ./pairs { books }
import ./stream { Stream, peek, read_bits, read_gamma }

pub const block_size = 64

const all_zeros = 0
const few_spikes = 1
const few_ones = 2
const first_paired = 3   // From here on, each mode is for numbers about 1.4 times as large.
const first_shifted = 8  // From here on, the last two books take turns, as low bits are split off.
const max_mode = first_shifted + 2 * 30 - 1

// If no more of a block's numbers than this aren't 0, it only says where those are.
const max_few = 12
const gap_bits = 3

// A bit for each row of a block, in two halves.
type Marks = [Row; 2]
const half_size = 32

inline fn marks_of(marks: Marks, lane: Int) -> u64 {
  u64(marks[0][lane]) | (u64(marks[1][lane]) << half_size)
}

// What each lane's mode stands for. A number's high part is what's left after the shift.
data Settings { book: Row, shift: Row, cap: Row }

inline fn settings_of(modes: Row) -> Settings {
  var book = zeros, shift = zeros, cap = zeros
  caps = books.caps
  for k in 0..lanes {
    beyond = max(modes[k], first_shifted) - first_shifted
    book[k] = min(max(modes[k], first_paired), first_shifted) - first_paired + (beyond & 1)
    shift[k] = beyond >> 1
  }

  for k in 0..lanes { cap[k] = caps[Int(book[k] & 7)] }
  for k in 0..lanes {
    cap[k] = if modes[k] < first_paired { 1 } else { cap[k] }
  }

  Settings { book, shift, cap }
}

inline fn lanes_where(test: fn(masks.Lane16) -> Bool) -> u16 { masks.bitmask_x16(test) }

inline fn each_lane<E>(chosen: u16, visit: fn(masks.Lane16) fails E) {
  var left = chosen
  while left != 0 {
    visit(left.trailing_zeros())
    left &= left - 1
  }
}

inline fn largest_of(row: Row) -> u32 {
  var largest = u32(0)
  for k in 0..lanes { largest = max(largest, row[k]) }
  largest
}

// ## Writing

pub type Writer { pub streams: List<Stream>, modes: Row = zeros } where streams.size == lanes

pub fn Writer.new(expected_size: Size) -> Writer {
  Writer { streams: List.filled_by(lanes, _ => Stream.new(expected_size / lanes)) }
}

// If `count` is odd, the row after the last has to be zeros.
pub simd fn Writer.write(edit self, block: [Row; block_size], count: Int) {
  require 1 <= count <= block_size

  modes = choose_modes(block[..count])
  Settings { book, shift, cap } = settings_of(modes)
  var changes = zeros
  for k in 0..lanes {
    changes[k] = bit_codes.to_code(i32.wrap(modes[k] -% @modes[k]))
  }

  @modes = modes
  var entries = [[u16(0); lanes]; block_size / 2], capped: Marks = [zeros; 2]
  pair_count = (count + 1) / 2
  for half in 0..2 {
    var marks = zeros, bit: Row = [1; lanes]
    for pair in half * half_size / 2..min((half + 1) * half_size / 2, pair_count) {
      var first = block[2 * pair], second = block[2 * pair + 1], entry = [u16(0); lanes]
      for k in 0..lanes {
        first[k] = min(first[k] >> Int(shift[k] & 31), cap[k])
        second[k] = min(second[k] >> Int(shift[k] & 31), cap[k])
        marks[k] = if first[k] == cap[k] { marks[k] | bit[k] } else { marks[k] }
        bit[k] +%= bit[k]
        marks[k] = if second[k] == cap[k] { marks[k] | bit[k] } else { marks[k] }
        bit[k] +%= bit[k]
      }

      for k in 0..lanes {
        entry[k] = u16.wrap((book[k] <<% 8) | (second[k] <<% 4) | first[k])
      }

      entries[pair] = entry
    }

    capped[half] = marks
  }

  paired = lanes_where(k => modes[k] >= first_paired)
  for lane in 0..lanes { @streams[lane].put_gamma(changes[lane]) }

  each_lane(paired, lane => {
    edit out = @streams[lane]
    for group in 0..pair_count / 4 {
      var bits = u64(0), length = u64(0)
      for i in reverse 0..4 {
        code = u64(books.codes[entries[4 * group + i][lane]])
        bits = (bits <<% Int(code & 63)) | (code >> 8)
        length +%= code
      }

      out.put(bits, Int(length & 63))
    }

    for pair in pair_count / 4 * 4..pair_count {
      code = books.codes[entries[pair][lane]]
      out.put(code >> 8, code & 15)
    }
  })

  for plane in 0..largest_of(shift) {
    for start in 0..count by half_size {
      rows = block[start..min(start + half_size, count)]
      var bits = zeros
      for _, row in reverse rows {
        for k in 0..lanes {
          bits[k] = (bits[k] +% bits[k]) | ((row[k] >> Int(plane & 31)) & 1)
        }
      }

      each_lane(
        lanes_where(k => shift[k] > plane),
        lane => @streams[lane].put(bits[lane], rows.size),
      )
    }
  }

  each_lane(paired & lanes_where(k => (capped[0][k] | capped[1][k]) != 0), lane => {
    var left = marks_of(capped, lane)
    while left != 0 {
      @streams[lane].put_gamma(
        (block[left.trailing_zeros()][lane] >> Int(shift[lane] & 31)) -% cap[lane]
      )
      left &= left - 1
    }
  })

  each_lane(~paired & lanes_where(k => modes[k] != all_zeros), lane => {
    edit out = @streams[lane]
    var left = marks_of(capped, lane), next = 0
    while left != 0 {
      row = left.trailing_zeros()
      gap = (row - next) & 63
      out.put(u64(2 * (gap & 7) + 1) << (gap >> gap_bits), (gap >> gap_bits) + 1 + gap_bits)
      if modes[lane] == few_spikes { out.put_gamma(block[row][lane] -% 1) }
      next = row + 1
      left &= left - 1
    }

    out.put(0, (count - next + 7) >> gap_bits)
  })
}

// A mode only has to be roughly right, since any that's paired can write any numbers.
inline fn choose_modes(rows: [Row]) -> Row {
  var sum = zeros, largest = zeros, nonzero = zeros
  for row in rows {
    for k in 0..lanes {
      sum[k] +%= row[k]
      largest[k] = max(largest[k], row[k])
      nonzero[k] +%= min(row[k], 1)
    }
  }

  var modes = zeros
  scale = F32(block_size) / F32(rows.size)
  few = u32.wrap(max_few * rows.size / block_size)
  for k in 0..lanes {
    // One click shouldn't set the mode, and a sum of very large numbers has wrapped.
    usual =
      min(sum[k], (sum[k] -% largest[k]) +% ((sum[k] -% largest[k]) >> 2) +% (largest[k] >> 4))
    total = if largest[k] >= 1 << 25 {
      F32(i32(largest[k] >> 1)) * 32.0
    } else {
      F32(i32.wrap(usual)) * scale
    }

    // A float's top bits are twice its logarithm, plus 254.
    level = (if total < 64.0 { max(total, 12.0) } else { total + 32.0 }).bits() >> 22
    paired = level -% if total < 64.0 { 261 - first_paired } else { 267 - first_shifted }
    sparse: u32 = if largest[k] > 1 {
      few_spikes
    } else if largest[k] == 1 {
      few_ones
    } else {
      all_zeros
    }

    modes[k] = if nonzero[k] <= few { sparse } else { paired }
  }

  modes
}

// ## Reading

pub data Reader { positions: Row, modes: Row = zeros }

// If `count` is odd, the row after the last is overwritten too.
pub simd fn Reader.read(edit self, payload: [u8], edit block: [Row; block_size], count: Int)
    fails Damaged {
  require 1 <= count <= block_size

  var changes = zeros
  for lane in 0..lanes { changes[lane] = read_gamma(payload, edit @positions[lane]) }

  var modes = @modes
  for k in 0..lanes { modes[k] +%= u32.wrap(bit_codes.from_code(changes[k])) }

  if largest_of(modes) > max_mode { fail Damaged {} }
  @modes = modes
  Settings { book, shift, cap } = settings_of(modes)

  // Each code waits for the one before it, so the lanes take turns, and their waits overlap.
  paired = lanes_where(k => modes[k] >= first_paired)
  pair_count = (count + 1) / 2
  var entries = [[u16(0); lanes]; block_size / 2]
  for group in 0..pair_count / 4 {
    each_lane(paired, lane => {
      var bits = peek(payload, @positions[lane]), length = u32(0)
      own = Int(book[lane])
      for i in 0..4 {
        entry = books.pairs[own][Int(bits & ((1 << pairs.max_length) - 1))]
        entries[4 * group + i][lane] = entry
        bits >>= Int(entry & 63)
        length +%= u32(entry)
      }

      @positions[lane] +%= length & 255
    })
  }

  for pair in pair_count / 4 * 4..pair_count {
    each_lane(paired, lane => {
      bits = peek(payload, @positions[lane])
      entry = books.pairs[book[lane]][Int(bits & ((1 << pairs.max_length) - 1))]
      entries[pair][lane] = entry
      @positions[lane] +%= u32(entry & 255)
    })
  }

  var capped: Marks = [zeros; 2]
  for half in 0..2 {
    var marks = zeros, bit: Row = [1; lanes]
    for pair in half * half_size / 2..min((half + 1) * half_size / 2, pair_count) {
      var first = zeros, second = zeros
      for k in 0..lanes { second[k] = entries[pair][k] }
      for k in 0..lanes {
        first[k] = (second[k] >> 8) & 15
        second[k] >>= 12
        marks[k] = if first[k] == cap[k] { marks[k] | bit[k] } else { marks[k] }
        bit[k] +%= bit[k]
        marks[k] = if second[k] == cap[k] { marks[k] | bit[k] } else { marks[k] }
        bit[k] +%= bit[k]
        first[k] <<%= Int(shift[k] & 31)
        second[k] <<%= Int(shift[k] & 31)
      }

      block[2 * pair] = first
      block[2 * pair + 1] = second
    }

    capped[half] = marks
  }

  for plane in 0..largest_of(shift) {
    for start in 0..count by half_size {
      size = min(half_size, count - start)
      var read = zeros
      each_lane(lanes_where(k => shift[k] > plane), lane => {
        read[lane] = read_bits(payload, edit @positions[lane], size)
      })

      var bits = zeros
      for k in 0..lanes { bits[k] = read[k].rotate_left(Int(plane & 31)) }

      mask = u32(1) << Int(plane & 31)
      for i in start..start + size {
        var row = block[i]
        for k in 0..lanes {
          row[k] |= bits[k] & mask
          bits[k] = bits[k].rotate_right(1)
        }

        block[i] = row
      }
    }
  }

  each_lane(paired & lanes_where(k => (capped[0][k] | capped[1][k]) != 0), lane => {
    var left = marks_of(capped, lane)
    while left != 0 {
      block[left.trailing_zeros()][lane] +%= read_gamma(payload, edit @positions[lane])
        <<% Int(shift[lane] & 31)
      left &= left - 1
    }
  })

  each_lane(~paired & lanes_where(k => modes[k] != all_zeros), lane => {
    var position = @positions[lane], row = 0
    loop {
      bits = peek(payload, position)
      eights = bits.trailing_zeros()
      if eights << gap_bits >= count - row { break }
      row += (eights << gap_bits) + Int((bits >> (eights + 1)) & 7)
      position +%= u32(eights + 1 + gap_bits)
      if row >= count { fail Damaged {} }
      block[row][lane] = if modes[lane] == few_spikes {
        read_gamma(payload, edit position) +% 1
      } else {
        1
      }

      row += 1
    }

    @positions[lane] = position +% u32((count - row + 7) >> gap_bits)
  })
}
