// Writes small signed numbers in few bits. They go in blocks, and each block picks its own size of
// code, so that a quiet stretch stays cheap beside a loud one.
must not panic

import cursor
import cursor/low_bits { Reader, Writer }
import ./layout { PieceSize }

const block_size = 64

// Each block begins with a number of this many bits, which says how the rest of it is coded.
const mode_bits = 6

pub data Damaged {}

// The numbers 0, -1, 1, -2, 2… have the codes 0, 1, 2, 3, 4…
pub inline fn to_code(number: i32) -> u32 {
  claim from_code(result) == number by bits

  (u32.wrap(number) <<% 1) ^ u32.wrap(number >> 31)
}

pub inline fn from_code(code: u32) -> i32 { i32.wrap((code >> 1) ^ (u32(0) -% (code & 1))) }

// ## Fixed widths, which are quick

// A block's mode is the width of its largest code, and every code in it takes that many bits.
pub fn write_fixed(edit writer: Writer, numbers: [i32]) {
  for block in numbers.chunks(block_size) {
    var all_bits = u32(0)
    for number in block { all_bits |= to_code(number) }

    width = all_bits.bit_width()
    writer.put(width, mode_bits)
    if width == 0 { continue }
    for number in block { writer.put(to_code(number), width) }
  }
}

pub fn read_fixed(edit reader: Reader, count: PieceSize) -> List<i32> fails Damaged | cursor.Error {
  claim if succeeds { result.size == count }

  var numbers = List.filled(count, i32(0))
  for start in 0..count by block_size {
    width = reader.unsigned(mode_bits)
    if width > 32 { fail Damaged {} }
    if width == 0 { continue }
    for edit number in numbers[start..min(start + block_size, count)] {
      number = from_code(u32(reader.unsigned(width)))
    }
  }

  numbers
}

// ## Rice codes, which are tight

// A code whose high part is this large is written whole, so that a click can't take millions of
// bits.
const escape = 24

// A block's mode is 0 if all its numbers are 0, and otherwise one more than its shift. Each code is
// split at the shift: its high part is written in unary, and its low bits as they are.
pub fn write_rice(edit writer: Writer, numbers: [i32]) {
  for block in numbers.chunks(block_size) {
    var total = 0
    for number in block { total += to_code(number) }

    if total == 0 {
      writer.put(0, mode_bits)
      continue
    }

    // The best shift is close to the logarithm of the mean code.
    shift = max((total / block.size).bit_width() - 1, 0)
    writer.put(shift + 1, mode_bits)
    for number in block { put_rice(edit writer, to_code(number), shift) }
  }
}

inline fn put_rice(edit writer: Writer, code: u32, shift: Int) {
  require 0 <= shift < 32

  high = Int(code >> shift)
  if high < escape {
    writer.put(1 << high, high + 1)
    writer.put(code, shift)
  } else {
    writer.put(0, escape)
    writer.put(code, 32)
  }
}

pub fn read_rice(edit reader: Reader, count: PieceSize) -> List<i32> fails Damaged | cursor.Error {
  claim if succeeds { result.size == count }

  var numbers = List.filled(count, i32(0))
  for start in 0..count by block_size {
    mode = reader.unsigned(mode_bits)
    if mode > 32 { fail Damaged {} }
    if mode == 0 { continue }
    for edit number in numbers[start..min(start + block_size, count)] {
      number = from_code(next_rice(edit reader, mode - 1))
    }
  }

  numbers
}

inline fn next_rice(edit reader: Reader, shift: Int) -> u32 fails Damaged | cursor.Error {
  require 0 <= shift < 32

  bits = reader.peek()
  high = bits.trailing_zeros()
  if high >= escape {
    reader.skip(escape)
    return u32(reader.unsigned(32))
  }

  reader.skip(high + 1 + shift)
  low = (bits >> (high + 1)) & ((u64(1) << shift) - 1)
  u32.of((u64(high) << shift) | low) else fail Damaged {}
}
