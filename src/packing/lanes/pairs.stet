// Fixed prefix codes for pairs of small numbers. Coding two at once halves the work, and lets a
// number take less than a bit.

import cursor/low_bits { low_mask }
import ./stream

pub const max_length = 11
pub const book_count = 7

// How often each number comes up, in a thousand, from the quietest book to the loudest. Each is
// half a bell curve. A book's last number is its cap, which stands for all from there on.
const frequencies: List<List<u16>> = [
  [797, 188, 14, 1],
  [731, 236, 29, 3],
  [649, 283, 59, 8, 1],
  [552, 314, 105, 23, 4, 1],
  [459, 316, 152, 53, 15, 4, 2],
  [366, 291, 184, 95, 40, 15, 5, 2, 1],
  [262, 233, 186, 132, 85, 50, 27, 13, 6, 3, 3],
]

// A pair is a byte, with its first number in the low four bits. There's room for eight books.
pub data Books {
  caps: [u32; 8] = [0; 8],

  // By 256 times the book, plus the pair: its code, as `stream.short_code` gives it.
  codes: [u64; 8 << 8] = [0; 8 << 8],

  // By book and the next 11 bits: 256 times the pair that they begin with, plus its code's length.
  pairs: [[u16; 1 << max_length]; 8] = [[0; 1 << max_length]; 8],
}

pub const books: Books = make_books() else panic("a book doesn't fit its tables")

// The build works this out, so a proof can rely on it.
const are_books_sound: Bool = books.are_sound()

fn Books.are_sound(self) -> Bool {
  every book in 0..book_count { @is_sound(book) }
}

// Whether the book has a code for every pair up to its cap, which any bits that begin with it find.
fn Books.is_sound(self, book: Int) -> Bool {
  cap = Int(@caps.get(book) else 0)
  1 <= cap <= 15
    and every pair in 0..256 { pair % 16 > cap or pair / 16 > cap or @is_found(book, pair) }
}

fn Books.is_found(self, book: Int, pair: Int) -> Bool {
  if not (0 <= book < 8 and 0 <= pair < 256) { return false }
  code = @codes[256 * book + pair]
  length = Int(code & 63)
  if not stream.is_short(code) or length > max_length { return false }
  every rest in 0..1 << (max_length - length) {
    @pairs[book].get((rest << length) + Int(code >> (64 - length))) == u16(256 * pair + length)
  }
}

pub proof fn caps_are_small(book: Int) {
  require 0 <= book < book_count
  claim 1 <= books.caps[book] <= 15

  prove are_books_sound and books.are_sound()
  prove books.is_sound(book)
}

// A pair's code leads back to that pair, whatever bits follow it.
pub proof fn pair_is_found(book: Int, pair: Int, bits: u64) {
  spec code = books.codes[256 * book + pair]
  spec length = stream.length_of(code)

  require 0 <= book < book_count,
    0 <= pair < 256,
    pair % 16 <= books.caps[book],
    pair / 16 <= books.caps[book]

  claim stream.is_short(code) and length <= max_length
  claim if bits & low_mask(length) == stream.top(code, length) & low_mask(length) {
    books.pairs[book][Int(bits & ((1 << max_length) - 1))] == 256 * pair + length
  } by {
    rest = Int(bits & 2047) >> length
    prove 0 <= rest < 1 << (max_length - length)
        and (rest << length) + Int(code >> (64 - length)) == bits & 2047 by {
      cases length
    }
  }

  prove are_books_sound and books.are_sound()
  prove books.is_sound(book)
  prove books.is_found(book, pair)
}

type Length = Int where 1 <= it <= max_length

data Entry { pair: u8, weight: u32, length: Length = max_length }

// The codes are canonical: they count up, in order of length and then of pair.
fn make_books() -> Books? {
  var made = Books {}
  for book, counts in frequencies {
    made.caps[book] = try u32.of(counts.size - 1)
    var used = 0
    for entry in (try fitted_entries(counts)).sorted_by(entry => entry.length) {
      code = Int((try u16.of(used)).reverse_bits()) >> (16 - max_length)
      made.codes[256 * book + entry.pair] = stream.short_code(u16(code), entry.length)
      for bits in code..1 << max_length by 1 << entry.length {
        made.pairs[book][bits] = u16(256 * Int(entry.pair) + entry.length)
      }

      used += entry.room()
    }
  }

  made
}

// How many of the patterns of 11 bits begin with this entry's code.
fn Entry.room(self) -> Int { 1 << (max_length - @length) }

// Every code starts at the longest length. Then the one that gains most for the room that it takes
// is shortened, until no room is left.
fn fitted_entries(counts: [u16]) -> List<Entry>? {
  var entries = List<Entry>()
  for second, second_count in counts {
    for first, first_count in counts {
      entries.push(Entry {
        pair: try u8.of(16 * second + first),
        weight: u32(first_count) * second_count,
      })
    }
  }

  var spare = (1 << max_length) - entries.size
  while spare > 0 {
    best = entries.find_max_by(entry => {
      if entry.room() <= spare { Int(entry.weight) << entry.length } else { 0 }
    }) else break

    spare -= entries[best].room()
    entries[best].length = try Length.of(entries[best].length - 1)
  }

  entries
}
