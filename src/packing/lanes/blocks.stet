// Writes a block of rows of small numbers, each lane's to its own stream. Each lane of a block has
// a mode that suits the size of its numbers (block_format.stet).
must not panic

part block_writing, block_reading

import masks
import cpu/simd512
import cursor/low_bits { low_mask }
import ../bit_codes { Damaged }
import ../fields { has_field }
import ../layout { max_piece_size }
import ./block_format {
  Column, Mark, Part, all_zeros, book_of, cap_of, few_ones, few_spikes, first_paired, first_shifted,
  gap_bits, has_block, marks_after, max_mode, shift_of,
}
import ./pairs { books }
import ./rows {
  Block, Count, Lane, Plane, Row, below, bits_of, block_size, half_size, is_set, lanes, lanes_where,
  largest_of, take_bit, take_lane, zeros,
}
import ./stream { Site, Stream, code_start, peek, read_gamma }

// An entry of a book for each two rows of a block.
type Entries = [[u16; lanes]; block_size / 2]

// What each lane's mode stands for. A number's high part is what's left after the shift.
type Settings { modes: Row, book: Row, shift: Row, cap: Row }
  claim every k in 0..lanes {
    @modes[k] <= max_mode
      and @book[k] == book_of(@modes[k])
      and @shift[k] == shift_of(@modes[k])
      and @cap[k] == cap_of(@modes[k])
  }

inline fn settings_of(modes: Row) -> Settings {
  proved require every k in 0..lanes { modes[k] <= max_mode }
  claim result.modes == modes

  var book = zeros, shift = zeros, cap = zeros
  caps = books.caps
  for k in 0..lanes {
    beyond = max(modes[k], first_shifted) - first_shifted
    book[k] = min(max(modes[k], first_paired), first_shifted) - first_paired + (beyond & 1)
    shift[k] = beyond >> 1
  }

  for k in 0..lanes { cap[k] = caps[Int(book[k] & 7)] }
  for k in 0..lanes {
    cap[k] = if modes[k] < first_paired { 1 } else { cap[k] }
  }

  Settings { modes, book, shift, cap }
}

spec fn Settings.column(self, rows: [Row], lane: Lane) -> Column {
  Column { rows, lane, mode: @modes[lane] }
}

// Marks the high parts that are at their lane's cap, in up to half a block.
type Capped { marks: Row = zeros, bit: Row = [1; lanes] }

spec fn Capped.has_seen(self, count: Int) -> Bool {
  0 <= count <= half_size and every k in 0..lanes {
    @bit[k] == u32.wrap(u64(1) << count)
      and every j in count..half_size { not has_bit32(@marks[k], j) }
  }
}

inline fn Capped.add(edit self, highs: Row, cap: Row, seen: ProofOnly<Int>) {
  proved require seen < half_size and @has_seen(seen)
  claim @has_seen(seen + 1)
  claim every k in 0..lanes {
    every j in 0..seen + 1 {
      has_bit32(@marks[k], j)
        == if j == seen { highs[k] == cap[k] } else { has_bit32((old @marks)[k], j) }
    }
  }

  for k in 0..lanes {
    @marks[k] = if highs[k] == cap[k] { @marks[k] | @bit[k] } else { @marks[k] }
    @bit[k] +%= @bit[k]
  }
}

inline fn lanes_with_extras(settings: Settings, capped: Plane) -> u64 {
  claim every k in 0..64 {
    not has_bit(result, k) or (k < lanes and settings.modes[k] >= first_paired)
  }

  claim every k in 0..lanes {
    has_bit(result, k)
      or settings.modes[k] < first_paired
      or every row in 0..block_size { not is_set(capped, k, row) }
  }

  lanes_where(k => settings.modes[k] >= first_paired)
    & lanes_where(k => (capped[0][k] | capped[1][k]) != 0)
}

inline fn lanes_with_few(settings: Settings) -> u64 {
  claim every k in 0..64 {
    has_bit(result, k) == (k < lanes and all_zeros < settings.modes[k] < first_paired)
  }

  lanes_where(k => settings.modes[k] -% 1 < first_paired - 1)
}
