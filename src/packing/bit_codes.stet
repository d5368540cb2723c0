// Writes small signed numbers in few bits. They go in blocks, and each block picks its own size of
// code, so that a quiet stretch stays cheap beside a loud one.
must not panic

import cursor
import cursor/low_bits { Reader, Writer }
import ./fields { field, has_field }
import ./layout { PieceSize }
import ./serial { leads_to, payload_of }

const block_size = 64

// Each block begins with a number of this many bits, which says how the rest of it is coded.
const mode_bits = 6

pub data Damaged {}

// The numbers 0, -1, 1, -2, 2… have the codes 0, 1, 2, 3, 4…
pub inline fn to_code(number: i32) -> u32 {
  claim from_code(result) == number by bits

  (u32.wrap(number) <<% 1) ^ u32.wrap(number >> 31)
}

pub inline fn from_code(code: u32) -> i32 { i32.wrap((code >> 1) ^ (u32(0) -% (code & 1))) }

// ## What a payload holds

pub type Coding = fixed | rice

// The bits that one code takes.
spec fn code_size(coding: Coding, mode: Int, code: u32) -> Int {
  claim result >= 0

  if not (0 < mode <= 32) { return 0 }
  if coding is :fixed { return mode }
  high = Int(code >> (mode - 1))
  if high < escape { high + mode } else { escape + 32 }
}

spec fn has_code(data: [u8], at: Int, coding: Coding, mode: Int, code: u32) -> Bool {
  opaque
  if not (0 < mode <= 32) { return mode == 0 and code == 0 }
  if coding is :fixed {
    return has_field(data, at, mode, code) and u64(code) >> mode == 0
  }

  high = Int(code >> (mode - 1))
  if high < escape {
    has_field(data, at, high + 1, u64(1) << high) and has_field(data, at + high + 1, mode - 1, code)
  } else {
    has_field(data, at, escape, 0) and has_field(data, at + escape, 32, code)
  }
}

// Where a number's code begins, in a block that begins at `at`.
spec fn code_start(data: [u8], at: Int, coding: Coding, block: [i32], i: Int) -> Int {
  decreases max(i, 0)
  claim result >= at + mode_bits
  claim if field(data, at, mode_bits) == 0 { result == at + mode_bits }

  if not (0 < i <= block.size) { return at + mode_bits }
  code_start(data, at, coding, block, i - 1)
    + code_size(coding, field(data, at, mode_bits), to_code(block[i - 1]))
}

spec fn has_block(data: [u8], at: Int, coding: Coding, block: [i32]) -> Bool {
  mode = field(data, at, mode_bits)
  low_bits.has_bits_at(data, at, mode_bits) and mode <= 32 and every i in 0..block.size {
    has_code(data, code_start(data, at, coding, block, i), coding, mode, to_code(block[i]))
  }
}

spec fn block_of(numbers: [i32], index: Int) -> [i32] {
  numbers[
    (index * block_size).clamp(0, numbers.size)..((index + 1) * block_size).clamp(0, numbers.size)
  ]
}

spec fn block_start(data: [u8], at: Int, coding: Coding, numbers: [i32], index: Int) -> Int {
  decreases max(index, 0)

  if index <= 0 { return at }
  block = block_of(numbers, index - 1)
  code_start(data, block_start(data, at, coding, numbers, index - 1), coding, block, block.size)
}

spec fn has_blocks(data: [u8], at: Int, coding: Coding, numbers: [i32], count: Int) -> Bool {
  every index in 0..count {
    has_block(data, block_start(data, at, coding, numbers, index), coding, block_of(numbers, index))
  }
}

// Whether the bits from `at` on are a way to write these numbers.
pub spec fn has_numbers(data: [u8], at: Int, coding: Coding, numbers: [i32]) -> Bool {
  has_blocks(data, at, coding, numbers, numbers.size.ceil_div(block_size))
}

pub spec fn numbers_end(data: [u8], at: Int, coding: Coding, numbers: [i32]) -> Int {
  block_start(data, at, coding, numbers, numbers.size.ceil_div(block_size))
}

// ## Writing and reading

pub inline fn write(edit writer: Writer, coding: Coding, numbers: [i32]) {
  spec at = (old writer).position()
  claim every data: [u8] {
    if leads_to(writer, data) {
      leads_to(old writer, data)
        and has_numbers(data, at, coding, numbers)
        and writer.position() == numbers_end(data, at, coding, numbers)
    }
  }

  for index in 0..numbers.size.ceil_div(block_size) {
    invariant every data: [u8] {
      if leads_to(writer, data) {
        leads_to(old writer, data)
          and has_blocks(data, at, coding, numbers, index)
          and writer.position() == block_start(data, at, coding, numbers, index)
      }
    }

    block = numbers[index * block_size..min((index + 1) * block_size, numbers.size)]
    write_block(edit writer, coding, block)
  }
}

inline fn write_block(edit writer: Writer, coding: Coding, block: [i32]) {
  spec at = (old writer).position()
  require 0 < block.size <= block_size
  claim every data: [u8] {
    if leads_to(writer, data) {
      leads_to(old writer, data)
        and has_block(data, at, coding, block)
        and writer.position() == code_start(data, at, coding, block, block.size)
    }
  }

  mode = if coding is :fixed { fixed_mode(block) } else { rice_mode(block) }
  serial.put(edit writer, mode, mode_bits)
  if mode == 0 { return }
  for i, number in block {
    invariant every data: [u8] {
      if leads_to(writer, data) {
        leads_to(old writer, data)
          and low_bits.has_bits_at(data, at, mode_bits)
          and field(data, at, mode_bits) == mode
          and writer.position() == code_start(data, at, coding, block, i)
          and every done in 0..i {
            has_code(
              data,
              code_start(data, at, coding, block, done),
              coding,
              mode,
              to_code(block[done]),
            )
          }
      }
    }

    put_code(edit writer, coding, mode, to_code(number))
  }
}

inline fn put_code(edit writer: Writer, coding: Coding, mode: Int, code: u32) {
  require 0 < mode <= 32
  proved require coding is :rice or u64(code) >> mode == 0
  claim writer.position() == (old writer).position() + code_size(coding, mode, code)
  claim every data: [u8] {
    if leads_to(writer, data) {
      leads_to(old writer, data) and has_code(data, (old writer).position(), coding, mode, code)
    }
  }

  if coding is :fixed {
    serial.put(edit writer, code, mode)
  } else {
    put_rice(edit writer, code, mode - 1)
  }
}

pub inline fn read(edit reader: Reader, coding: Coding, count: PieceSize) -> List<i32>
    fails Damaged | cursor.Error {
  spec data = payload_of(old reader)
  spec at = old reader.position
  claim payload_of(reader) == data
  claim if succeeds { result.size == count }
  claim every original: [i32] {
    if original.size == count and has_numbers(data, at, coding, original) {
      succeeds and result == original and reader.position == numbers_end(data, at, coding, original)
    }
  }

  var numbers = List.filled(count, i32(0))
  for index in 0..count.ceil_div(block_size) {
    invariant every i in index * block_size..count { numbers[i] == 0 }
    invariant every original: [i32] {
      if original.size == count and has_numbers(data, at, coding, original) {
        reader.position == block_start(data, at, coding, original, index)
          and every i in 0..min(index * block_size, count) { numbers[i] == original[i] }
      }
    }

    read_block(
      edit reader,
      coding,
      edit numbers[index * block_size..min((index + 1) * block_size, count)],
    )
  }

  numbers
}

inline fn read_block(edit reader: Reader, coding: Coding, edit block: [i32])
    fails Damaged | cursor.Error {
  spec data = payload_of(old reader)
  spec at = old reader.position
  proved require every number in block { number == 0 }
  claim payload_of(reader) == data
  claim every original: [i32] {
    if original.size == block.size and has_block(data, at, coding, original) {
      succeeds
        and block == original
        and reader.position == code_start(data, at, coding, original, original.size)
    }
  }

  mode = Int(serial.next(edit reader, mode_bits))
  if mode > 32 { fail Damaged {} }
  if mode == 0 { return }
  for i in 0..block.size {
    invariant every original: [i32] {
      if original.size == block.size and has_block(data, at, coding, original) {
        block[..i] == original[..i] and reader.position == code_start(data, at, coding, original, i)
      }
    }

    block[i] = from_code(next_code(edit reader, coding, mode))
  }
}

inline fn next_code(edit reader: Reader, coding: Coding, mode: Int) -> u32
    fails Damaged | cursor.Error {
  require 0 < mode <= 32
  claim payload_of(reader) == payload_of(old reader)
  claim every code: u32 {
    if has_code(payload_of(old reader), old reader.position, coding, mode, code) {
      succeeds
        and result == code
        and reader.position == old reader.position + code_size(coding, mode, code)
    }
  }

  if coding is :fixed { serial.next(edit reader, mode) } else { next_rice(edit reader, mode - 1) }
}

// ## Fixed widths, which are quick

// A block's mode is the width of its largest code, and every code in it takes that many bits.
inline fn fixed_mode(block: [i32]) -> Int {
  claim 0 <= result <= 32 and every number in block { u64(to_code(number)) >> result == 0 }

  var all_bits = u32(0)
  for number in block { all_bits |= to_code(number) }

  all_bits.bit_width()
}

// ## Rice codes, which are tight

// A code whose high part is this large is written whole, so that a click can't take millions of
// bits.
const escape = 24

// A block's mode is 0 if all its numbers are 0, and otherwise one more than its shift. Each code is
// split at the shift: its high part is written in unary, and its low bits as they are.
inline fn rice_mode(block: [i32]) -> Int {
  require 0 < block.size <= block_size
  claim 0 <= result <= 32 and (result > 0 or every number in block { to_code(number) == 0 })

  var total = 0
  for number in block { total += to_code(number) }

  // The best shift is close to the logarithm of the mean code.
  if total == 0 { 0 } else { max((total / block.size).bit_width(), 1) }
}

inline fn put_rice(edit writer: Writer, code: u32, shift: Int) {
  require 0 <= shift < 32

  high = Int(code >> shift)
  if high < escape {
    serial.put(edit writer, 1 << high, high + 1)
    serial.put(edit writer, code, shift)
  } else {
    serial.put(edit writer, 0, escape)
    serial.put(edit writer, code, 32)
  }
}

inline fn next_rice(edit reader: Reader, shift: Int) -> u32 fails Damaged | cursor.Error {
  require 0 <= shift < 32
  claim payload_of(reader) == payload_of(old reader)
  claim every code: u32 {
    if has_code(payload_of(old reader), old reader.position, :rice, shift + 1, code) {
      succeeds
        and result == code
        and reader.position == old reader.position + code_size(:rice, shift + 1, code)
    }
  }

  bits = serial.peek(reader)
  prove every code: u32 {
    if has_code(payload_of(reader), reader.position, :rice, shift + 1, code) {
      begins_with_rice(bits, shift, code)
    }
  } by {
    rice_is_in_word(payload_of(reader), reader.position, bits, shift, code)
  }

  high = bits.trailing_zeros()
  if high >= escape {
    serial.skip(edit reader, escape)
    return serial.next(edit reader, 32)
  }

  serial.skip(edit reader, high + 1 + shift)
  low = (bits >> (high + 1)) & ((u64(1) << shift) - 1)
  u32.of((u64(high) << shift) | low) else fail Damaged {}
}

spec fn begins_with_rice(bits: u64, shift: Int, code: u32) -> Bool {
  require 0 <= shift < 32

  high = Int(code >> shift)
  if high >= escape { return bits.trailing_zeros() >= escape }
  bits.trailing_zeros() == high
    and (u64(high) <<% shift) | ((bits >> (high + 1)) & ((u64(1) <<% shift) -% 1)) == code
}

proof fn rice_is_in_word(data: [u8], at: Int, bits: u64, shift: Int, code: u32) {
  require 0 <= shift < 32,
    fields.is_ahead(bits, data, at),
    has_code(data, at, :rice, shift + 1, code)
  claim begins_with_rice(bits, shift, code)

  high = Int(code >> shift)
  if high < escape {
    fields.unary_is_ahead(bits, data, at, high)
    fields.field_is_ahead(bits, data, at, high + 1, shift)
    parts_make_code(code, shift, bits >> (high + 1))
  } else {
    fields.field_is_ahead(bits, data, at, 0, escape)
  }
}

proof fn parts_make_code(code: u32, shift: Int, low: u64) {
  require 0 <= shift < 32, low & low_bits.low_mask(shift) == u64(code) & low_bits.low_mask(shift)
  claim (u64(code >> shift) <<% shift) | (low & ((u64(1) <<% shift) -% 1)) == code by {
    cases shift
  }
}
