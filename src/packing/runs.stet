// Packs frames that repeat, as in digital silence or a sensor that holds its reading.
//
// The output is a series of steps. Each has two 16-bit counts, of new bytes and of repeated bytes,
// and then the new bytes. A repeated byte is the same as the one a frame before it.
must not panic

import masks
import ./layout { FrameSize, PieceSize }

const max_count = 0xffff
const counts_size = 4

// A shorter run would hardly pay for its counts.
const min_run = 8

// Whether each byte from `start` to `end` is the same as the one a frame before it.
spec fn repeats(plain: [u8], frame_size: Int, start: Int, end: Int) -> Bool {
  every i in start..end {
    0 < frame_size <= i < plain.size and plain[i] == plain[i - frame_size]
  }
}

// Whether `steps` are a way to write `plain` from `at` to `to`.
pub spec fn describes(steps: [u8], plain: [u8], frame_size: Int, at: Int, to: Int) -> Bool {
  decreases steps.size

  if steps.size < counts_size { return steps.size == 0 and at == to }
  new_count = Int(steps[0]) + 256 * Int(steps[1])
  start = at + new_count
  end = start + Int(steps[2]) + 256 * Int(steps[3])
  0 <= at
    and end <= plain.size
    and counts_size + new_count <= steps.size
    and steps[counts_size..counts_size + new_count] == plain[at..start]
    and repeats(plain, frame_size, start, end)
    and describes(steps[counts_size + new_count..], plain, frame_size, end, to)
}

pub fn pack(plain: [u8], frame_size: FrameSize) -> List<u8> {
  require plain.size <= layout.max_piece_size
  claim describes(result, plain, frame_size, 0, plain.size)

  var packed = List<u8>(), at = 0
  while at < plain.size {
    // The steps so far describe the bytes so far, and each pass joins one more to them.
    invariant describes(packed, plain, frame_size, 0, at)

    spec before = packed
    start = run_start(plain, frame_size, at, min(at + max_count, plain.size))
    end = run_end(plain, frame_size, start, min(start + max_count, plain.size))
    packed.put_le16(u16(start - at))
    packed.put_le16(u16(end - start))
    packed.extend(plain[at..start])
    spec step = packed[before.size..]
    proof steps_join(before, step, plain, frame_size, 0, at, end)
    at = end
  }

  packed
}

// Returns where the first run from `from` on begins, or `limit` if none does before that.
simd fn run_start(plain: [u8], frame_size: FrameSize, from: Int, limit: Int) -> Int {
  require 0 <= from <= limit <= plain.size
  claim from <= result <= limit

  // Skip 64 bytes at a time while no 8 in a row are repeated. A run may begin in their last 7.
  var first = max(from, frame_size)
  while first < limit and first + 64 <= plain.size {
    var same = masks.bitmask_x64(k => plain[first + k] == plain[first - frame_size + k])
    same &= same >> 1
    same &= same >> 2
    same &= same >> 4
    first += min(same.trailing_zeros(), 64 - 7)
    if same != 0 { break }
  }

  for at in first..min(limit, plain.size - min_run + 1) {
    if plain.load_le64(at) == plain.load_le64(at - frame_size) { return at }
  }

  limit
}

// Returns the first position from `start` on whose byte isn't repeated, or else `limit`.
fn run_end(plain: [u8], frame_size: FrameSize, start: Int, limit: Int) -> Int {
  require 0 <= start <= limit <= plain.size
  claim start <= result <= limit
  claim repeats(plain, frame_size, start, result)

  if start < frame_size { return start }
  var at = start
  while at + 8 <= limit and plain.load_le64(at) == plain.load_le64(at - frame_size) { at += 8 }
  while at < limit and plain[at] == plain[at - frame_size] { at += 1 }
  at
}

// Returns none unless the steps make exactly `size` bytes.
pub fn unpack(packed: [u8], frame_size: FrameSize, size: PieceSize) -> List<u8>? {
  claim if result is some(plain) { plain.size == size }
  claim every original: [u8] {
    if original.size == size and describes(packed, original, frame_size, 0, size) {
      result is some(plain) and plain == original
    }
  }

  var plain = List.filled(size, u8(0)), at = 0, rest = packed
  while not rest.is_empty() {
    invariant every original: [u8] {
      if original.size == size and describes(packed, original, frame_size, 0, size) {
        describes(rest, original, frame_size, at, size) and plain[..at] == original[..at]
      }
    }

    new_count = Int(try rest.le16(0))
    start = at + new_count
    end = start + Int(try rest.le16(2))
    if end > size or counts_size + new_count > rest.size { return none }
    plain[at..start].copy_from(rest[counts_size..counts_size + new_count])
    if end > start {
      if start < frame_size { return none }
      repeat_frame(edit plain[start - frame_size..end], frame_size)
    }

    prove every original: [u8] {
      if original.size == size and describes(packed, original, frame_size, 0, size) {
        plain[..end] == original[..end]
      }
    } by {
      runs_agree(plain, original, frame_size, start, end)
    }

    rest = rest[counts_size + new_count..]
    at = end
  }

  if at == size { plain } else { none }
}

// Fills `run` with copies of its first frame, doubling the filled part each time.
fn repeat_frame(edit run: [u8], frame_size: FrameSize) {
  require frame_size <= run.size
  claim run[..frame_size] == (old run)[..frame_size]
    and repeats(run, frame_size, frame_size, run.size)

  var filled: Int = frame_size
  while filled < run.size {
    invariant frame_size <= filled <= run.size and (filled % frame_size == 0 or filled == run.size)
    invariant every i in 0..filled { run[i] == (old run)[i % frame_size] }

    count = min(filled, run.size - filled)
    run.copy_items(0, filled, count)
    filled += count
  }
}

pub proof fn every_piece_is_restored(plain: [u8], frame_size: FrameSize) {
  require plain.size <= layout.max_piece_size
  claim unpack(pack(plain, frame_size), frame_size, plain.size) is some(restored)
    and restored == plain
}

proof fn steps_join(
  first: [u8],
  second: [u8],
  plain: [u8],
  frame_size: Int,
  at: Int,
  middle: Int,
  to: Int,
) {
  require describes(first, plain, frame_size, at, middle),
    describes(second, plain, frame_size, middle, to)
  decreases first.size
  claim describes(first + second, plain, frame_size, at, to)

  if first.size >= counts_size {
    step_size = counts_size + Int(first[0]) + 256 * Int(first[1])
    end = at + step_size - counts_size + Int(first[2]) + 256 * Int(first[3])
    steps_join(first[step_size..], second, plain, frame_size, end, middle, to)
  }
}

// A run is fixed by what comes before it.
proof fn runs_agree(a: [u8], b: [u8], frame_size: Int, start: Int, end: Int) {
  require 0 <= start <= end <= a.size, a.size == b.size, a[..start] == b[..start]
  require repeats(a, frame_size, start, end), repeats(b, frame_size, start, end)
  claim a[..end] == b[..end]

  prove every i in start..end + 1 { a[..i] == b[..i] }
}
