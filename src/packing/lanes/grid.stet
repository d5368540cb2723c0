// Cuts a piece into 16 equal stretches, called lanes, and lays them side by side, so that one
// vector instruction takes a step in all of them.
must not panic

import ../layout { Layout, PieceSize, Width, max_piece_size, single_bytes }
import ./rows { Row, lanes, zeros }

// Bytes move in and out of a grid in squares of 32-bit words, with one line from each lane.
type Tile = [Row; lanes]
const line_size = 4 * lanes

// Row i of `words` has the ith 32-bit word of each lane's bytes. So a sample is at the same place
// in every lane, whatever the layout.
pub type Grid { pub readonly layout: Layout, pub readonly frames: PieceSize, words: List<Row> }
  claim @frames == 0 or @words.size >= rows_for(@frames * @layout.frame_size())

// Whole tiles, the last of which is only partly used.
inline fn rows_for(lane_size: Size) -> Size { (lane_size / line_size + 1) * lanes }

// The frames in each lane of a piece. If they don't divide evenly, the last lanes overlap.
pub fn frames_in_lane(size: PieceSize, layout: Layout) -> PieceSize {
  (size / layout.frame_size()).ceil_div(lanes)
}

fn lane_starts(size: PieceSize, layout: Layout) -> [Int; lanes] {
  lane_size = frames_in_lane(size, layout) * layout.frame_size()
  var starts = [0; lanes]
  for lane in 0..lanes { starts[lane] = min(lane * lane_size, size - lane_size) }
  starts
}

pub fn Grid.new() -> Grid { Grid { layout: single_bytes, frames: 0, words: [] } }

// Takes the first `frames` frames of each lane.
pub fn Grid.of(plain: [u8], layout: Layout, frames: PieceSize) -> Grid {
  require plain.size <= max_piece_size, frames <= frames_in_lane(plain.size, layout)
  claim result.layout == layout and result.frames == frames

  var grid = Grid.new()
  grid.load(plain, layout, frames)
  grid
}

// Does the same, in the memory that this grid already has.
pub simd fn Grid.load(edit self, plain: [u8], layout: Layout, frames: PieceSize) {
  require plain.size <= max_piece_size, frames <= frames_in_lane(plain.size, layout)
  claim @layout == layout and @frames == frames

  starts = lane_starts(plain.size, layout)
  lane_size = frames * layout.frame_size()
  var words = @words.take(), tile = [zeros; lanes]
  words.clear()
  words.reserve_exact(rows_for(lane_size))
  for line in 0..lane_size / line_size {
    invariant words.size == line * lanes

    for lane in 0..lanes {
      tile[lane] = load_line(plain, starts[lane] + line * line_size)
    }

    words.extend(transposed(tile))
  }

  rest = lane_size % line_size
  var last = [zeros; lanes]
  for lane, start in starts {
    var padded = [u8(0); line_size]
    padded[..rest].copy_from(plain[start + lane_size - rest..start + lane_size])
    last[lane] = load_line(padded, 0)
  }

  words.extend(transposed(last))
  self = Grid { layout, frames, words }
}

// Makes room for samples. Until they're set, they're whatever was there before.
pub fn Grid.reshape(edit self, layout: Layout, frames: PieceSize) {
  claim @layout == layout and @frames == frames

  size = rows_for(frames * layout.frame_size())
  var words = @words.take()
  words.reserve_exact(size - words.size)
  words.grow_to(size, zeros)
  self = Grid { layout, frames, words }
}

// Puts each lane back in its place in the piece. It goes from their ends, so that where two
// overlap, the later lane is written last.
pub simd fn Grid.restore(self, edit plain: [u8]) {
  require plain.size <= max_piece_size, @frames > 0, @frames == frames_in_lane(plain.size, @layout)

  starts = lane_starts(plain.size, @layout)
  lane_size = @frames * @layout.frame_size()
  rest = lane_size % line_size
  last = transposed(@tile(lane_size / line_size))
  for lane, start in starts {
    var padded = [u8(0); line_size]
    store_line(edit padded, 0, last[lane])
    plain[start + lane_size - rest..start + lane_size].copy_from(padded[..rest])
  }

  for line in reverse 0..lane_size / line_size {
    tile = transposed(@tile(line))
    for lane in 0..lanes {
      store_line(edit plain, starts[lane] + line * line_size, tile[lane])
    }
  }
}

// ## Samples and steps

// Where a sample begins in each lane's bytes.
inline fn Grid.place_of(self, channel: Int, frame: Int) -> Size {
  require 0 <= channel < @layout.channels, 0 <= frame < @frames
  claim result + @layout.width <= 4 * @words.size

  frame * @layout.frame_size() + channel * @layout.width
}

// Each lane's sample is in its low bits, and the bits above those mean nothing.
pub inline fn Grid.samples(self, channel: Int, frame: Int) -> Row {
  require 0 <= channel < @layout.channels, 0 <= frame < @frames

  load_samples(@words, @place_of(channel, frame), @layout.width)
}

pub inline fn Grid.set_samples(edit self, channel: Int, frame: Int, samples: Row) {
  require 0 <= channel < @layout.channels, 0 <= frame < @frames

  at = @place_of(channel, frame)
  store_samples(edit @words, at, @layout.width, samples)
}

// Finds the steps from each sample to the next, from frame `first` on. A step wraps at the samples'
// width, and is signed.
pub simd fn Grid.read_steps(self, channel: Int, first: Int, edit steps: [Row]) {
  require 0 <= channel < @layout.channels, 0 <= first < @frames - steps.size

  spare_bits = 32 - 8 * @layout.width
  var before = @samples(channel, first)
  for i in 0..steps.size {
    after = @samples(channel, first + i + 1)
    var step = zeros
    for k in 0..lanes {
      step[k] = u32.wrap(i32.wrap((after[k] -% before[k]) <<% spare_bits) >> spare_bits)
    }

    steps[i] = step
    before = after
  }
}

// Sets the samples that follow frame `first`.
pub simd fn Grid.write_steps(edit self, channel: Int, first: Int, steps: [Row]) {
  require 0 <= channel < @layout.channels, 0 <= first < @frames - steps.size

  var samples = @samples(channel, first)
  for i, step in steps {
    for k in 0..lanes { samples[k] +%= step[k] }

    @set_samples(channel, first + i + 1, samples)
  }
}

// Only a sample of three bytes can lie across two words.
inline fn load_samples(words: [Row], at: Size, width: Width) -> Row {
  shift = 8 * (at % 4)
  var row = words[at / 4]
  for k in 0..lanes { row[k] >>= shift }

  if at % 4 + width > 4 {
    next = words[at / 4 + 1]
    for k in 0..lanes { row[k] |= next[k] <<% (32 - shift) }
  }

  row
}

inline fn store_samples(edit words: [Row], at: Size, width: Width, samples: Row) {
  shift = 8 * (at % 4)
  mask = u32.max_value() >> (32 - 8 * width)
  var row = words[at / 4]
  for k in 0..lanes { row[k] = blend(row[k], samples[k] <<% shift, mask <<% shift) }

  words[at / 4] = row
  if at % 4 + width > 4 {
    var next = words[at / 4 + 1]
    for k in 0..lanes {
      next[k] = blend(next[k], samples[k] >> (32 - shift), mask >> (32 - shift))
    }

    words[at / 4 + 1] = next
  }
}

inline fn blend(word: u32, bits: u32, mask: u32) -> u32 { (word & ~mask) | (bits & mask) }

// ## Tiles

inline fn Grid.tile(self, line: Int) -> Tile {
  words = @words[line * lanes..(line + 1) * lanes]
  var tile = [zeros; lanes]
  for i in 0..lanes { tile[i] = words[i] }
  tile
}

inline fn load_line(bytes: [u8], at: Int) -> Row {
  require 0 <= at <= bytes.size - line_size

  var line = zeros
  for k in 0..lanes { line[k] = bytes.load_le32(at + 4 * k) }
  line
}

inline fn store_line(edit bytes: [u8], at: Int, line: Row) {
  require 0 <= at <= bytes.size - line_size

  for k in 0..lanes { bytes.store_le32(at + 4 * k, line[k]) }
}

inline fn transposed(tile: Tile) -> Tile { riffled(riffled(riffled(riffled(tile)))) }

// Interleaves the words of the tile's two halves, like a perfect shuffle of cards.
inline fn riffled(tile: Tile) -> Tile {
  var mixed = [zeros; lanes]
  for i in 0..8 {
    for k in 0..lanes {
      mixed[2 * i][k] = if k % 2 == 0 { tile[i][k / 2] } else { tile[i + 8][k / 2] }
    }

    for k in 0..lanes {
      mixed[2 * i + 1][k] = if k % 2 == 0 { tile[i][8 + k / 2] } else { tile[i + 8][8 + k / 2] }
    }
  }

  mixed
}
