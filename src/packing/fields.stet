// What proofs say about a stream of bits, lowest first. Nothing here runs.
import cursor/low_bits { low_mask, word_at }

// The number in `count` bits, from bit `at` on. Past the end there are zeros.
pub spec fn field(data: [u8], at: Int, count: Int) -> u64 {
  opaque
  word_at(data, at) & low_mask(count)
}

// Whether the data has `count` bits from `at` on, and they're the lowest of `value`.
pub spec fn has_field(data: [u8], at: Int, count: Int, value: u64) -> Bool {
  low_bits.has_bits_at(data, at, count) and field(data, at, count) == value & low_mask(count)
}

pub proof fn field_is_number(data: [u8], at: Int, count: Int) {
  require 0 <= count < 64
  claim field(data, at, count) == low_bits.number_at(data, at, count)
  claim field(data, at, count) >> count == 0

  low_bits.number_is_in_word(data, at, 0, count)
}

pub proof fn field_splits(data: [u8], at: Int, low: Int, high: Int) {
  require 0 <= low, 0 <= high, low + high < 64
  claim field(data, at, low) == field(data, at, low + high) & low_mask(low)
  claim field(data, at + low, high) == field(data, at, low + high) >> low

  low_bits.number_is_in_word(data, at, low, high)
  field_is_number(data, at + low, high)
  masks_nest(word_at(data, at), low, high)
}

proof fn masks_nest(word: u64, low: Int, high: Int) {
  require 0 <= low, 0 <= high, low + high < 64
  claim (word >> low) & low_mask(high) == (word & low_mask(low + high)) >> low
  claim word & low_mask(low) == (word & low_mask(low + high)) & low_mask(low)
}

pub proof fn peek_has_field(data: [u8], at: Int, count: Int) {
  require 0 <= at < 1 << 60, 0 <= count <= 57
  claim low_bits.peek_at(data, at) & low_mask(count) == field(data, at, count)

  low_bits.buffer_has_number(low_bits.peek_at(data, at), data, at, 64 - (at & 7), count)
}

// Whether a word begins with the 57 bits from `at` on, as one that's peeked does.
pub spec fn is_ahead(bits: u64, data: [u8], at: Int) -> Bool {
  opaque
  bits & low_mask(57) == field(data, at, 57)
}

pub proof fn field_is_ahead(bits: u64, data: [u8], at: Int, offset: Int, count: Int) {
  require is_ahead(bits, data, at), 0 <= offset, 0 <= count, offset + count <= 57
  claim field(data, at + offset, count) == (bits >> offset) & low_mask(count)

  field_splits(data, at, offset, count)
  field_splits(data, at, offset + count, 57 - offset - count)
  masks_nest(bits, offset, count)
  masks_nest(bits, offset + count, 57 - offset - count)
}

// A one after some zeros.
pub proof fn unary_is_ahead(bits: u64, data: [u8], at: Int, zeros: Int) {
  require is_ahead(bits, data, at), 0 <= zeros < 57, has_field(data, at, zeros + 1, u64(1) << zeros)
  claim bits.trailing_zeros() == zeros

  field_is_ahead(bits, data, at, 0, zeros + 1)
}

// A field is the same as its bits, one by one.
pub proof fn field_is_bits(data: [u8], at: Int, count: Int, value: u64) {
  require 0 <= count < 64, low_bits.has_bits_at(data, at, count)
  claim has_field(data, at, count, value) == low_bits.word_matches(value, data, at, 0, count)

  field_is_number(data, at, count)
  if has_field(data, at, count, value) {
    low_bits.word_at_matches(data, at)
    prove every i in 0..count { has_bit(value, i) == has_bit(word_at(data, at), i) } by {
      mask_keeps_bit(word_at(data, at), count, i)
    }
  } else if low_bits.word_matches(value, data, at, 0, count) {
    low_bits.field_is_number(value, data, at, 0, count)
  }
}

proof fn mask_keeps_bit(word: u64, count: Int, i: Int) {
  require 0 <= i < count < 64
  claim has_bit(word & low_mask(count), i) == has_bit(word, i)
}

pub proof fn value_splits(data: [u8], at: Int, low: Int, high: Int, value: u64) {
  require 0 <= low, 0 <= high, low + high < 64, has_field(data, at, low + high, value)
  claim has_field(data, at, low, value) and has_field(data, at + low, high, value >> low)

  field_splits(data, at, low, high)
  masks_nest(value, low, high)
}

pub proof fn peek_is_ahead(data: [u8], at: Int) {
  require 0 <= at < 1 << 60
  claim is_ahead(low_bits.peek_at(data, at), data, at)

  peek_has_field(data, at, 57)
}

pub proof fn bit_is_ahead(bits: u64, data: [u8], at: Int, i: Int) {
  require is_ahead(bits, data, at), 0 <= i < 57
  claim low_bits.bit_at(data, at + i) == Int(has_bit(bits, i))

  low_bits.word_at_matches(data, at)
  mask_keeps_bit(bits, 57, i)
  mask_keeps_bit(word_at(data, at), 57, i)
}
