// A lane's stream of bits, lowest first.
must not panic

import cursor/low_bits
import ../bit_codes { Damaged }

// A stream makes room for this many bytes at a time.
const growth = 1024

// The last `pending` bits are at the top of `word`, and in the byte after the first `size`.
pub type Stream { bytes: List<u8>, size: Size = 0, word: u64 = 0, pending: Pending = 0 }
  where size < bytes.size

type Pending = Int where 0 <= it < 8

pub fn Stream.new() -> Stream { Stream { bytes: [0] } }

pub fn Stream.clear(edit self) { (@size, @pending) = (0, 0) }

// Padded with zeros to a whole byte.
pub fn Stream.written(self) -> [u8] { @bytes[..@size + Int(@pending > 0)] }

// Writes the lowest `count` of `bits`.
pub inline fn Stream.put(edit self, bits: u64, count: Int) {
  require 1 <= count <= 56

  if @size + 8 > @bytes.size { @grow() }
  word = (@word >> count) | (bits <<% (64 - count))
  total = @pending + count
  @bytes.store_le64(@size, word >> (64 - total))
  @size += total >> 3
  @word = word
  @pending = total & 7
}

// A code of 1 to 13 bits, which are at the top of a word whose low bits are its length. One load
// then serves for shifting, merging and counting.
pub fn short_code(bits: u16, length: Int) -> u64 {
  require 1 <= length <= 13

  (u64(bits) <<% (64 - length)) | u64(length)
}

// Writes up to 32 short codes, four with each store.
pub inline fn Stream.put_short_codes(edit self, count: Int, code_at: fn(Int) -> u64) {
  require 0 <= count <= 32

  if @size + 80 > @bytes.size { @grow() }
  var word = @word, total = u64(@pending), at = 0
  edit out = @bytes[@size..@size + 80]
  for group in 0..count / 4 {
    for i in 0..4 { merge(edit word, edit total, code_at(4 * group + i)) }

    flush(edit out, edit at, word, edit total)
  }

  if count % 4 > 0 {
    for i in count - count % 4..count { merge(edit word, edit total, code_at(i)) }

    flush(edit out, edit at, word, edit total)
  }

  @size += at
  @word = word
  @pending = Int(total & 7)
}

// Only the low six bits of `total` count.
inline fn merge(edit word: u64, edit total: u64, code: u64) {
  word = (word >> Int(code & 63)) | code
  total +%= code
}

inline fn flush(edit out: [u8], edit at: Int, word: u64, edit total: u64) {
  require 0 <= at <= out.size - 8

  out.store_le64(at, word >> Int((0 -% total) & 63))
  at += Int(total & 63) >> 3
  total &= 7
}

fn Stream.grow(edit self) {
  claim @size + growth <= @bytes.size

  @bytes.grow_by(growth, 0)
}

// Elias's gamma code of `number + 1`: a zero for each bit below its highest, a one, and those bits.
pub inline fn Stream.put_gamma(edit self, number: u32) {
  value = u64(number) + 1
  width = value.bit_width() - 1
  top = u64(1) << width
  if width < 28 { return @put(top | (value <<% (width + 1)), 2 * width + 1) }

  @put(top, width + 1)
  @put(value, width)
}

// A reader is only its position in the payload, in bits. Past the end it reads zeros, and whoever
// reads a stream checks where it ended.
pub inline fn peek(payload: [u8], position: u32) -> u64 { low_bits.peek_at(payload, position) }

pub inline fn read_bits(payload: [u8], edit position: u32, count: Int) -> u32 {
  require 0 <= count <= 32

  bits = peek(payload, position) & ((u64(1) << count) - 1)
  position +%= u32(count)
  u32.wrap(bits)
}

pub inline fn read_gamma(payload: [u8], edit position: u32) -> u32 fails Damaged {
  width = peek(payload, position).trailing_zeros()
  if width > 32 { fail Damaged {} }
  position +%= u32(width + 1)
  u32.of((1 << width) - 1 + Int(read_bits(payload, edit position, width))) else fail Damaged {}
}
