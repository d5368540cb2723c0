// Writes small signed numbers in few bits. They go in blocks, and each block picks its own size of
// code, so that a quiet stretch stays cheap beside a loud one.
must not panic

import cursor
import cursor/low_bits { Reader, Writer }
import ./layout { PieceSize }

const block_size = 64

// Each block begins with a number of this many bits, which says how the rest of it is coded.
const mode_bits = 6

pub data Damaged {}

// The numbers 0, -1, 1, -2, 2… have the codes 0, 1, 2, 3, 4…
inline fn to_code(number: i32) -> u32 {
  claim from_code(result) == number by bits

  (u32.wrap(number) <<% 1) ^ u32.wrap(number >> 31)
}

inline fn from_code(code: u32) -> i32 { i32.wrap((code >> 1) ^ (u32(0) -% (code & 1))) }

// ## Fixed widths, which are quick

// A block's mode is the width of its largest code, and every code in it takes that many bits.
pub fn write_fixed(edit writer: Writer, numbers: [i32]) {
  for block in numbers.chunks(block_size) {
    var all_bits = u32(0)
    for number in block { all_bits |= to_code(number) }

    width = all_bits.bit_width()
    writer.put(width, mode_bits)
    if width == 0 { continue }
    for number in block { writer.put(to_code(number), width) }
  }
}

pub fn read_fixed(edit reader: Reader, count: PieceSize) -> List<i32> fails Damaged | cursor.Error {
  claim if succeeds { result.size == count }

  var numbers = List.filled(count, i32(0))
  for start in 0..count by block_size {
    width = reader.unsigned(mode_bits)
    if width > 32 { fail Damaged {} }
    if width == 0 { continue }
    for edit number in numbers[start..min(start + block_size, count)] {
      number = from_code(u32(reader.unsigned(width)))
    }
  }

  numbers
}
