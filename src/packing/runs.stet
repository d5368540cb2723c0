// Packs frames that repeat, as in digital silence or a sensor that holds its reading.
//
// The output is a series of steps. Each has two 16-bit counts, of new bytes and of repeated bytes,
// and then the new bytes. A repeated byte is the same as the one a frame before it.
must not panic

import ./layout { FrameSize, PieceSize }

const max_count = 0xffff
const counts_size = 4

// A shorter run would hardly pay for its counts.
const min_run = 8

pub fn pack(plain: [u8], frame_size: FrameSize) -> List<u8> {
  require plain.size <= layout.max_piece_size

  var packed = List<u8>(), at = 0
  while at < plain.size {
    start = run_start(plain, frame_size, at, min(at + max_count, plain.size))
    end = run_end(plain, frame_size, start, min(start + max_count, plain.size))
    packed.put_le16(u16(start - at))
    packed.put_le16(u16(end - start))
    packed.extend(plain[at..start])
    at = end
  }

  packed
}

// Returns where the first run from `from` on begins, or `limit` if none does before that.
fn run_start(plain: [u8], frame_size: FrameSize, from: Int, limit: Int) -> Int {
  require 0 <= from <= limit <= plain.size
  claim from <= result <= limit

  for at in max(from, frame_size)..min(limit, plain.size - min_run + 1) {
    if plain.load_le64(at) == plain.load_le64(at - frame_size) { return at }
  }

  limit
}

// Returns the first position from `start` on whose byte isn't repeated, or else `limit`.
fn run_end(plain: [u8], frame_size: FrameSize, start: Int, limit: Int) -> Int {
  require 0 <= start <= limit <= plain.size
  claim start <= result <= limit

  if start < frame_size { return start }
  var at = start
  while at + 8 <= limit and plain.load_le64(at) == plain.load_le64(at - frame_size) { at += 8 }
  while at < limit and plain[at] == plain[at - frame_size] { at += 1 }
  at
}

// Returns none unless the steps make exactly `size` bytes.
pub fn unpack(packed: [u8], frame_size: FrameSize, size: PieceSize) -> List<u8>? {
  claim if result is some(plain) { plain.size == size }

  var plain = List.filled(size, u8(0)), at = 0, rest = packed
  while not rest.is_empty() {
    new_count = Int(try rest.le16(0))
    start = at + new_count
    end = start + Int(try rest.le16(2))
    if end > size or counts_size + new_count > rest.size { return none }
    plain[at..start].copy_from(rest[counts_size..counts_size + new_count])
    if end > start {
      if start < frame_size { return none }
      repeat_frame(edit plain[start - frame_size..end], frame_size)
    }

    rest = rest[counts_size + new_count..]
    at = end
  }

  if at == size { plain } else { none }
}

// Fills `run` with copies of its first frame, doubling the filled part each time.
fn repeat_frame(edit run: [u8], frame_size: FrameSize) {
  var filled: Int = frame_size
  while filled < run.size {
    count = min(filled, run.size - filled)
    run.copy_items(0, filled, count)
    filled += count
  }
}
