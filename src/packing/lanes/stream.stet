// A lane's stream of bits, lowest first.
must not panic

import cursor/low_bits { low_mask }
import ../bit_codes { Damaged }
import ../fields { field, has_field }
import ../layout { max_piece_size }

// A stream makes room for this many bytes at a time.
const growth = 1024

// The last `pending` bits are at the top of `word`, and in the byte after the first `size`.
pub type Stream { bytes: List<u8>, size: Size = 0, word: u64 = 0, pending: Pending = 0 }
  where size < bytes.size
  claim @pending == 0 or @bytes[@size] == top(@word, @pending)

type Pending = Int where 0 <= it < 8

pub fn Stream.new() -> Stream { Stream { bytes: [0] } }

pub fn Stream.clear(edit self) {
  claim @length() == 0

  (@size, @pending) = (0, 0)
}

// Padded with zeros to a whole byte.
pub fn Stream.written(self) -> [u8] {
  claim result.size == (@length() + 7) / 8
  claim every site: Site {
    if appears_at(site.data, result, site.start) { @is_in(site) }
  } by {
    if @pending > 0 { byte_has_field(site.data, site.start + @size, @pending) }
  }

  @bytes[..@size + Int(@pending > 0)]
}

// Writes the lowest `count` of `bits`.
pub inline fn Stream.put(edit self, bits: u64, count: Int) {
  require 1 <= count <= 56
  claim @length() == (old self).length() + count
  claim every site: Site {
    if @is_in(site) {
      (old self).is_in(site) and has_field(site.data, (old self).end(site), count, bits)
    }
  } by {
    total = old @pending + count
    flush_is_undone(site, old @bytes, @bytes, old @size, @word, total)
    bits_are_merged(old @word, @word, old @pending, bits, count)
    fields.value_splits(
      site.data,
      8 * (site.start + old @size),
      old @pending,
      count,
      top(@word, total),
    )
  }

  if @size + 8 > @bytes.size { @grow() }
  word = (@word >> count) | (bits <<% (64 - count))
  total = @pending + count
  @bytes.store_le64(@size, word >> (64 - total))
  proof last_byte_is_pending(@bytes, @size, word, total)
  @size += total >> 3
  @word = word
  @pending = total & 7
}

// A code of 1 to 13 bits, which are at the top of a word whose low bits are its length. One load
// then serves for shifting, merging and counting.
pub fn short_code(bits: u16, length: Int) -> u64 {
  require 1 <= length <= 13

  (u64(bits) <<% (64 - length)) | u64(length)
}

// Writes up to 32 short codes, four with each store.
pub inline fn Stream.put_short_codes(
  edit self,
  count: Int,
  codes: ProofOnly<List<u64>>,
  code_at: fn(Int) -> u64,
) {
  require 0 <= count <= 32
  proved require codes.size == count
    and every i in 0..count { codes[i] == code_at(i) and is_short(codes[i]) }
  claim @length() == (old self).length() + code_start(codes, count)
  claim every site: Site {
    if @is_in(site) {
      (old self).is_in(site) and has_codes(site.data, (old self).end(site), codes, 0, count)
    }
  }

  if @size + 80 > @bytes.size { @grow() }
  spec before = self
  var word = @word, total = u64(@pending), at = 0
  edit out = @bytes[@size..@size + 80]
  spec first = Tail { bytes: out, size: 0, word, total }
  for group in 0..count / 4 {
    spec tail = Tail { bytes: out, size: at, word, total }
    put_group(edit out, edit at, edit word, edit total, 4 * group, 4, codes, code_at)
    proof tails_join(
      first,
      tail,
      Tail { bytes: out, size: at, word, total },
      codes,
      4 * group,
      4 * group + 4,
    )
  }

  if count % 4 > 0 {
    spec tail = Tail { bytes: out, size: at, word, total }
    put_group(
      edit out,
      edit at,
      edit word,
      edit total,
      count - count % 4,
      count % 4,
      codes,
      code_at,
    )
    proof tails_join(
      first,
      tail,
      Tail { bytes: out, size: at, word, total },
      codes,
      count - count % 4,
      count,
    )
  }

  spec last = Tail { bytes: out, size: at, word, total }
  @size += at
  @word = word
  @pending = Int(total & 7)
  proof tail_is_attached(before, self, first, last, codes)
}

// Writes `count` codes with one store. Until then, only the low six bits of `total` count.
inline fn put_group(
  edit out: [u8],
  edit at: Int,
  edit word: u64,
  edit total: u64,
  first: Int,
  count: Int,
  codes: ProofOnly<List<u64>>,
  code_at: fn(Int) -> u64,
) {
  spec before = Tail { bytes: old out, size: old at, word: old word, total: old total }
  require 0 <= at <= out.size - 8, 0 <= first <= 32, 1 <= count <= 4
  proved require total < 8 and first + count <= codes.size
  proved require every i in first..first + count { codes[i] == code_at(i) and is_short(codes[i]) }
  claim old at <= at <= old at + 7
  claim Tail { bytes: out, size: at, word, total }.follows(before, codes, first, first + count)

  for i in first..first + count {
    invariant total & 63 == old total + code_start(codes, i) - code_start(codes, first)
    invariant i - first <= total & 63 <= 7 + 13 * (i - first)
    invariant every site: Site {
      (data, bit) = (site.data, 8 * (site.start + at))
      if has_field(data, bit, total & 63, top(word, total & 63)) {
        has_field(data, bit, old total, top(old word, old total))
          and has_codes(data, bit + old total, codes, first, i)
      }
    }

    spec (earlier, pending_bits) = (word, Int(total & 63))
    code = code_at(i)
    word = (word >> Int(code & 63)) | code
    total +%= code
    prove total & 63 == pending_bits + length_of(code)
    prove every site: Site {
      (data, bit) = (site.data, 8 * (site.start + at))
      if has_field(data, bit, total & 63, top(word, total & 63)) {
        has_field(data, bit, pending_bits, top(earlier, pending_bits))
          and has_code(data, bit + pending_bits, code)
      }
    } by {
      code_is_merged(earlier, pending_bits, code)
      fields.value_splits(
        site.data,
        8 * (site.start + at),
        pending_bits,
        length_of(code),
        top(word, total & 63),
      )
    }
  }

  spec pending_bits = Int(total & 63)
  out.store_le64(at, word >> Int((0 -% total) & 63))
  proof last_byte_is_pending(out, at, word, pending_bits)
  at += Int(total & 63) >> 3
  total &= 7
  prove every site: Site {
    if Tail { bytes: out, size: at, word, total }.is_in(site) {
      is_at(site, old out, old at, word, pending_bits)
    }
  } by {
    flush_is_undone(site, old out, out, old at, word, pending_bits)
  }
}

fn Stream.grow(edit self) {
  claim @size + growth <= @bytes.size and (old @bytes).is_prefix_of(@bytes)
  claim @size == old @size and @word == old @word and @pending == old @pending

  @bytes.grow_by(growth, 0)
}

// Elias's gamma code of `number + 1`: a zero for each bit below its highest, a one, and those bits.
pub inline fn Stream.put_gamma(edit self, number: u32) {
  claim every site: Site {
    if @is_in(site) {
      (old self).is_in(site) and gamma_end(site.data, (old self).end(site), number) == @end(site)
    }
  } by {
    if gamma_width(number) < 28 { gamma_splits(site.data, (old self).end(site), number) }
  }

  value = u64(number) + 1
  width = value.bit_width() - 1
  one = u64(1) << width
  if width < 28 { return @put(one | (value <<% (width + 1)), 2 * width + 1) }

  @put(one, width + 1)
  @put(value, width)
}

// A reader is only its position in the payload, in bits. Past the end it reads zeros, and whoever
// reads a stream checks where it ended.
pub inline fn peek(payload: [u8], position: u32) -> u64 {
  claim fields.is_ahead(result, payload, position) by { fields.peek_is_ahead(payload, position) }

  low_bits.peek_at(payload, position)
}

pub inline fn read_bits(payload: [u8], edit position: u32, count: Int) -> u32 {
  require 0 <= count <= 32
  claim result == field(payload, old position, count) and position == old position +% u32(count)

  ahead = peek(payload, position)
  proof fields.field_is_ahead(ahead, payload, position, 0, count)
  bits = ahead & ((u64(1) << count) - 1)
  position +%= u32(count)
  u32.wrap(bits)
}

pub inline fn read_gamma(payload: [u8], edit position: u32) -> u32 fails Damaged {
  claim every number: u32 {
    if payload.size <= max_piece_size and gamma_end(payload, old position, number) is some(end) {
      succeeds and result == number and position == end
    }
  } by {
    gamma_adds_up(number)
  }

  ahead = peek(payload, position)
  prove every number: u32 {
    if gamma_end(payload, position, number) is not none {
      ahead.trailing_zeros() == gamma_width(number)
    }
  } by {
    fields.unary_is_ahead(ahead, payload, position, gamma_width(number))
  }

  width = ahead.trailing_zeros()
  if width > 32 { fail Damaged {} }
  position +%= u32(width + 1)
  u32.of((1 << width) - 1 + Int(read_bits(payload, edit position, width))) else fail Damaged {}
}

// ## What a payload holds

// A payload, and the byte at which a stream begins in it.
pub spec data Site { data: List<u8>, start: Int }

// The bits that have been written.
pub spec fn Stream.length(self) -> Int { 8 * @size + @pending }

// Whether the site begins with all that has been written so far.
pub spec fn Stream.is_in(self, site: Site) -> Bool {
  opaque
  is_at(site, @bytes, @size, @word, @pending)
}

// Where the next bit will be.
pub spec fn Stream.end(self, site: Site) -> Int { 8 * site.start + @length() }

spec fn is_at(site: Site, bytes: [u8], size: Int, word: u64, pending: Int) -> Bool {
  0 <= site.start
    and 0 <= size <= bytes.size
    and site.start + size <= site.data.size
    and (every i in 0..size { site.data[site.start + i] == bytes[i] })
    and has_field(site.data, 8 * (site.start + size), pending, top(word, pending))
}

pub spec fn top(word: u64, count: Int) -> u64 {
  if 0 < count <= 64 { word >> (64 - count) } else { 0 }
}

spec fn gamma_width(number: u32) -> Int {
  claim 0 <= result <= 32

  (u64(number) + 1).bit_width() - 1
}

// Where the gamma code of this number ends, if that's what begins at `at`.
pub spec fn gamma_end(data: [u8], at: Int, number: u32) -> Int? {
  opaque

  claim if result is some(end) { 0 <= at < end <= 8 * data.size }

  width = gamma_width(number)
  if not has_field(data, at, width + 1, u64(1) << width) { return none }
  if has_field(data, at + width + 1, width, u64(number) + 1) { at + 2 * width + 1 } else { none }
}

// The number whose gamma code begins at `at`.
pub spec fn gamma_at(data: [u8], at: Int) -> u32 {
  opaque
  width = min(field(data, at, 33).trailing_zeros(), 32)
  u32.wrap((u64(1) <<% width) -% 1 +% field(data, at + width + 1, width))
}

pub proof fn gamma_is_unique(data: [u8], at: Int, number: u32) {
  require gamma_end(data, at, number) is not none
  claim gamma_at(data, at) == number

  width = gamma_width(number)
  fields.field_splits(data, at, width + 1, 32 - width)
  prove field(data, at, 33).trailing_zeros() == width
  gamma_adds_up(number)
}

pub spec fn length_of(code: u64) -> Int { code & 63 }

// Whether a word is as `short_code` makes them.
pub inline fn is_short(code: u64) -> Bool {
  length = Int(code & 63)
  1 <= length <= 13 and (code <<% length) >> length == code & 63
}

pub spec fn has_code(data: [u8], at: Int, code: u64) -> Bool {
  has_field(data, at, length_of(code), top(code, length_of(code)))
}

// The bits that the first few codes take.
pub spec fn code_start(codes: [u64], count: Int) -> Int {
  decreases max(count, 0)
  claim result >= 0

  if 0 < count <= codes.size {
    code_start(codes, count - 1) + length_of(codes[count - 1])
  } else {
    0
  }
}

// Whether the codes from `first` to `end` begin at `at`.
pub spec fn has_codes(data: [u8], at: Int, codes: [u64], first: Int, end: Int) -> Bool {
  every i in first..end {
    0 <= i < codes.size
      and has_code(data, at + code_start(codes, i) - code_start(codes, first), codes[i])
  }
}

// ## For proofs

// The end of a stream, while short codes are added to it.
spec data Tail { bytes: List<u8>, size: Int, word: u64, total: u64 }

spec fn Tail.is_in(self, site: Site) -> Bool { is_at(site, @bytes, @size, @word, @total) }

// Whether it's `before`, and then the codes from `first` to `end`.
spec fn Tail.follows(self, before: Tail, codes: [u64], first: Int, end: Int) -> Bool {
  @total < 8
    and 0 <= @size < @bytes.size
    and (@total == 0 or @bytes[@size] == top(@word, @total))
    and 8 * @size + @total
      == 8 * before.size + before.total + code_start(codes, end) - code_start(codes, first)
    and every site: Site {
      if @is_in(site) {
        before.is_in(site)
          and has_codes(site.data, 8 * (site.start + before.size) + before.total, codes, first, end)
      }
    }
}

proof fn tails_join(first: Tail, middle: Tail, last: Tail, codes: [u64], count: Int, end: Int) {
  require middle.follows(first, codes, 0, count), last.follows(middle, codes, count, end)
  claim last.follows(first, codes, 0, end)
}

proof fn bits_are_merged(word: u64, merged: u64, pending: Int, bits: u64, count: Int) {
  spec both = top(merged, pending + count)

  require 0 <= pending,
    1 <= count <= 56,
    pending + count < 64,
    merged == (word >> count) | (bits <<% (64 - count))

  claim both & low_mask(pending) == top(word, pending) & low_mask(pending)
  claim (both >> pending) & low_mask(count) == bits & low_mask(count)
}

proof fn code_is_merged(word: u64, pending_bits: Int, code: u64) {
  spec length = length_of(code)
  spec both = top((word >> length) | code, pending_bits + length)

  require 0 <= pending_bits <= 46, is_short(code)

  claim both & low_mask(pending_bits) == top(word, pending_bits) & low_mask(pending_bits)
  claim (both >> pending_bits) & low_mask(length) == top(code, length) & low_mask(length)

  clean = (word >> length) | (top(code, length) <<% (64 - length))
  prove ((word >> length) | code) >> 5 == clean >> 5 by { cases length }
  low_bits_are_not_top((word >> length) | code, clean, pending_bits + length)
  bits_are_merged(word, clean, pending_bits, top(code, length), length)
}

proof fn low_bits_are_not_top(a: u64, b: u64, count: Int) {
  require a >> 5 == b >> 5, count <= 59
  claim top(a, count) == top(b, count)
}

proof fn tail_is_attached(before: Stream, after: Stream, first: Tail, last: Tail, codes: [u64]) {
  spec size = before.size

  require last.follows(first, codes, 0, codes.size),
    first.size == 0,
    first.word == before.word,
    first.total == before.pending
  require after.size == size + last.size, after.word == last.word, after.pending == last.total
  require after.bytes[..size] == before.bytes[..size], appears_at(after.bytes, last.bytes, size)

  claim every site: Site {
    if after.is_in(site) {
      before.is_in(site) and has_codes(site.data, before.end(site), codes, 0, codes.size)
    }
  } by {
    rest = Site { data: site.data, start: site.start + size }
    prove every i in 0..last.size { site.data[site.start + (size + i)] == after.bytes[size + i] }
    prove last.is_in(rest)
    prove first.is_in(rest)
  }
}

proof fn last_byte_is_pending(bytes: [u8], size: Int, word: u64, total: Int) {
  require 0 < total < 64, has_le64(bytes, size, top(word, total))
  claim total & 7 == 0 or bytes[size + (total >> 3)] == top(word, total & 7) by { cases total }
}

// Moving a word's whole bytes to the list doesn't change which bits the stream has.
proof fn flush_is_undone(site: Site, before: [u8], bytes: [u8], size: Int, word: u64, total: Int) {
  require 0 < total < 64,
    has_le64(bytes, size, top(word, total)),
    size <= before.size,
    bytes[..size] == before[..size]
  require is_at(site, bytes, size + (total >> 3), word, total & 7)
  claim is_at(site, before, size, word, total)

  at = 8 * (site.start + size)
  whole = 8 * (total >> 3)
  low_bits.stored_word_matches(top(word, total), bytes, size)
  fields.field_is_bits(site.data, at + whole, total & 7, top(word, total & 7))
  prove every i in 0..whole {
    low_bits.bit_at(site.data, at + i) == low_bits.bit_at(bytes, 8 * size + i)
  }

  fields.field_is_bits(site.data, at, total, top(word, total))
}

proof fn byte_has_field(data: [u8], at: Int, count: Pending) {
  require 0 <= at < data.size
  claim has_field(data, 8 * at, count, data[at])

  low_bits.byte_is_number(data, at)
  fields.field_splits(data, 8 * at, count, 8 - count)
}

proof fn gamma_splits(data: [u8], at: Int, number: u32) {
  spec width = gamma_width(number)
  spec bits = (u64(1) <<% width) | ((u64(number) + 1) <<% (width + 1))

  require width < 28, has_field(data, at, 2 * width + 1, bits)

  claim gamma_end(data, at, number) == at + 2 * width + 1

  fields.value_splits(data, at, width + 1, width, bits)
  prove bits & low_mask(width + 1) == (u64(1) << width) & low_mask(width + 1)
  prove (bits >> (width + 1)) & low_mask(width) == (u64(number) + 1) & low_mask(width)
}

proof fn gamma_adds_up(number: u32) {
  spec width = gamma_width(number)
  claim (1 << width) - 1 + ((u64(number) + 1) & low_mask(width)) == number
}
