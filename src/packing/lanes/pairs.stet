// Fixed prefix codes for pairs of small numbers. Coding two at once halves the work, and lets a
// number take less than a bit.

import ./stream

pub const max_length = 11

// How often each number comes up, in a thousand, from the quietest book to the loudest. Each is
// half a bell curve. A book's last number is its cap, which stands for all from there on.
const frequencies: List<List<u16>> = [
  [797, 188, 14, 1],
  [731, 236, 29, 3],
  [649, 283, 59, 8, 1],
  [552, 314, 105, 23, 4, 1],
  [459, 316, 152, 53, 15, 4, 2],
  [366, 291, 184, 95, 40, 15, 5, 2, 1],
  [262, 233, 186, 132, 85, 50, 27, 13, 6, 3, 3],
]

// A pair is a byte, with its first number in the low four bits. There's room for eight books.
pub data Books {
  caps: [u32; 8] = [0; 8],

  // By 256 times the book, plus the pair: its code, as `stream.short_code` gives it.
  codes: [u64; 8 << 8] = [0; 8 << 8],

  // By book and the next 11 bits: 256 times the pair that they begin with, plus its code's length.
  pairs: [[u16; 1 << max_length]; 8] = [[0; 1 << max_length]; 8],
}

pub const books: Books = make_books() else panic("a book doesn't fit its tables")

type Length = Int where 1 <= it <= max_length

data Entry { pair: u8, weight: u32, length: Length = max_length }

// The codes are canonical: they count up, in order of length and then of pair.
fn make_books() -> Books? {
  var made = Books {}
  for book, counts in frequencies {
    made.caps[book] = try u32.of(counts.size - 1)
    var used = 0
    for entry in (try fitted_entries(counts)).sorted_by(entry => entry.length) {
      code = Int((try u16.of(used)).reverse_bits()) >> (16 - max_length)
      made.codes[256 * book + entry.pair] = stream.short_code(u16(code), entry.length)
      for bits in code..1 << max_length by 1 << entry.length {
        made.pairs[book][bits] = u16(256 * Int(entry.pair) + entry.length)
      }

      used += entry.room()
    }
  }

  made
}

// How many of the patterns of 11 bits begin with this entry's code.
fn Entry.room(self) -> Int { 1 << (max_length - @length) }

// Every code starts at the longest length. Then the one that gains most for the room that it takes
// is shortened, until no room is left.
fn fitted_entries(counts: [u16]) -> List<Entry>? {
  var entries = List<Entry>()
  for second, second_count in counts {
    for first, first_count in counts {
      entries.push(Entry {
        pair: try u8.of(16 * second + first),
        weight: u32(first_count) * second_count,
      })
    }
  }

  var spare = (1 << max_length) - entries.size
  while spare > 0 {
    best = entries.find_max_by(entry => {
      if entry.room() <= spare { Int(entry.weight) << entry.length } else { 0 }
    }) else break

    spare -= entries[best].room()
    entries[best].length = try Length.of(entries[best].length - 1)
  }

  entries
}
