// Cuts a piece into 16 equal stretches, called lanes, and lays them side by side, so that one
// vector instruction takes a step in all of them.
must not panic

import ../layout {
  Layout, PieceSize, Width, max_piece_size, place_of, samples_cover_frames, single_bytes,
}
import ./rows { Row, lanes, zeros }
import ./stretches { Source, byte_of_word, low_bytes }

// Bytes move in and out of a grid in squares of 32-bit words, with one line from each lane.
type Tile = [Row; lanes]
const line_size = 4 * lanes

// Row i of `words` has the ith 32-bit word of each lane's bytes. So a sample is at the same place
// in every lane, whatever the layout.
pub type Grid { pub readonly layout: Layout, pub readonly frames: PieceSize, words: List<Row> }
  claim @frames == 0 or @words.size >= rows_for(@frames * @layout.frame_size())

spec fn byte_in(words: [Row], lane: Int, at: Int) -> u8 {
  if 0 <= lane < lanes and 0 <= at < 4 * words.size {
    byte_of_word(words[at / 4][lane], at % 4)
  } else {
    0
  }
}

// Whether each lane has the source's bytes from `start` to `end`.
spec fn has_bytes(words: [Row], source: Source, start: Int, end: Int) -> Bool {
  every lane in 0..lanes {
    every at in start..end { byte_in(words, lane, at) == source.byte(lane, at) }
  }
}

// Whether the grid is the source's, in all of its frames.
pub spec fn Grid.has(self, source: Source) -> Bool {
  opaque
  @layout == source.layout and has_bytes(@words, source, 0, @frames * @layout.frame_size())
}

spec fn Grid.has_sample(self, source: Source, channel: Int, frame: Int) -> Bool {
  at = place_of(@layout, channel, frame)
  has_bytes(@words, source, at, at + @layout.width)
}

// Whether the grid has the source's channels before `channel`, and that one's first few frames.
pub spec fn Grid.has_up_to(self, source: Source, channel: Int, frames: Int) -> Bool {
  opaque
  @layout == source.layout and every done in 0..channel + 1 {
    every frame in 0..if done < channel { @frames } else { frames } {
      @has_sample(source, done, frame)
    }
  }
}

// Whether these are the source's samples, in their low bits.
pub spec fn are_samples(samples: Row, source: Source, channel: Int, frame: Int) -> Bool {
  every lane in 0..lanes {
    low_bytes(samples[lane], source.layout.width) == source.sample(channel, lane, frame)
  }
}

// Whether the first `count` rows are the source's steps, from frame `first` on.
pub spec fn are_steps(rows: [Row], count: Int, source: Source, channel: Int, first: Int) -> Bool {
  count <= rows.size and every i in 0..count {
    every lane in 0..lanes { rows[i][lane] == source.step(channel, lane, first + i) }
  }
}

// Whole tiles, the last of which is only partly used.
inline fn rows_for(lane_size: Size) -> Size { (lane_size / line_size + 1) * lanes }

// The frames in each lane of a piece. If they don't divide evenly, the last lanes overlap.
pub fn frames_in_lane(size: PieceSize, layout: Layout) -> PieceSize {
  (size / layout.frame_size()).ceil_div(lanes)
}

fn lane_starts(size: PieceSize, layout: Layout) -> [Int; lanes] {
  lane_size = frames_in_lane(size, layout) * layout.frame_size()
  var starts = [0; lanes]
  for lane in 0..lanes { starts[lane] = min(lane * lane_size, size - lane_size) }
  starts
}

pub fn Grid.new() -> Grid { Grid { layout: single_bytes, frames: 0, words: [] } }

// Takes the first `frames` frames of each lane.
pub fn Grid.of(plain: [u8], layout: Layout, frames: PieceSize) -> Grid {
  require plain.size <= max_piece_size, frames <= frames_in_lane(plain.size, layout)
  claim result.layout == layout and result.frames == frames

  var grid = Grid.new()
  grid.load(plain, layout, frames)
  grid
}

// Does the same, in the memory that this grid already has.
pub simd fn Grid.load(edit self, plain: [u8], layout: Layout, frames: PieceSize) {
  require plain.size <= max_piece_size, frames <= frames_in_lane(plain.size, layout)
  claim @layout == layout and @frames == frames
  claim @has(Source { plain, layout })

  spec source = Source { plain, layout }
  starts = lane_starts(plain.size, layout)
  prove every lane in 0..lanes { starts[lane] == source.start(lane) }
  lane_size = frames * layout.frame_size()
  var words = @words.take(), tile = [zeros; lanes]
  words.clear()
  words.reserve_exact(rows_for(lane_size))
  for line in 0..lane_size / line_size {
    invariant words.size == line * lanes

    for lane in 0..lanes {
      tile[lane] = load_line(plain, starts[lane] + line * line_size)
    }

    spec before = words
    words.extend(transposed(tile))
    proof tile_adds_bytes(before, words, tile, source, line, line_size)
  }

  rest = lane_size % line_size
  var last = [zeros; lanes]
  for lane, start in starts {
    invariant every done in 0..lane {
      is_line(last[done], source, done, lane_size / line_size, rest)
    }

    var padded = [u8(0); line_size]
    padded[..rest].copy_from(plain[start + lane_size - rest..start + lane_size])
    last[lane] = load_line(padded, 0)
  }

  spec whole_tiles = words
  words.extend(transposed(last))
  proof tile_adds_bytes(whole_tiles, words, last, source, lane_size / line_size, rest)
  self = Grid { layout, frames, words }
}

// Makes room for samples. Until they're set, they're whatever was there before.
pub fn Grid.reshape(edit self, layout: Layout, frames: PieceSize) {
  claim @layout == layout and @frames == frames
  claim every source: Source { source.layout != layout or @has_up_to(source, 0, 0) }

  size = rows_for(frames * layout.frame_size())
  var words = @words.take()
  words.reserve_exact(size - words.size)
  words.grow_to(size, zeros)
  self = Grid { layout, frames, words }
}

// Puts each lane back in its place in the piece. It goes from their ends, so that where two
// overlap, the later lane is written last.
pub simd fn Grid.restore(self, edit plain: [u8]) {
  require plain.size <= max_piece_size, @frames > 0, @frames == frames_in_lane(plain.size, @layout)
  claim every source: Source {
    if @is_all_of(source, plain.size) { plain == source.plain }
  }

  starts = lane_starts(plain.size, @layout)
  lane_size = @frames * @layout.frame_size()
  rest = lane_size % line_size
  prove every source: Source {
    if @is_all_of(source, plain.size) {
      lane_size == source.lane_size()
        and has_bytes(@words, source, 0, lane_size)
        and every lane in 0..lanes { starts[lane] == source.start(lane) }
    }
  } by {
    all_samples_are_all_bytes(self, source)
  }

  last = @lines(lane_size / line_size)
  for lane, start in starts {
    invariant every source: Source {
      if @is_all_of(source, plain.size) { is_restored(plain, source, lane, lane_size - rest) }
    }

    var padded = [u8(0); line_size]
    store_line(edit padded, 0, last[lane])
    plain[start + lane_size - rest..start + lane_size].copy_from(padded[..rest])
  }

  for line in reverse 0..lane_size / line_size {
    tile = @lines(line)
    for lane in 0..lanes {
      invariant every source: Source {
        if @is_all_of(source, plain.size) {
          is_restored(plain, source, lanes, (line + 1) * line_size)
            and is_restored(plain, source, lane, line * line_size)
        }
      }

      spec before = plain
      store_line(edit plain, starts[lane] + line * line_size, tile[lane])
      prove every source: Source {
        if @is_all_of(source, plain.size) {
          has_gained(plain, before, source, lane, line * line_size, line_size)
        }
      }
    }
  }

  prove every source: Source {
    if @is_all_of(source, plain.size) { plain == source.plain }
  } by {
    all_lanes_are_everything(plain, source)
  }
}

// ## Samples and steps

// Where a sample begins in each lane's bytes.
inline fn Grid.place_of(self, channel: Int, frame: Int) -> Size {
  require 0 <= channel < @layout.channels, 0 <= frame < @frames
  claim result + @layout.width <= 4 * @words.size

  frame * @layout.frame_size() + channel * @layout.width
}

// Each lane's sample is in its low bits, and the bits above those mean nothing.
pub inline fn Grid.samples(self, channel: Int, frame: Int) -> Row {
  require 0 <= channel < @layout.channels, 0 <= frame < @frames
  claim every source: Source {
    if @has(source) or @has_up_to(source, channel, frame + 1) {
      are_samples(result, source, channel, frame)
    }
  } by {
    bytes_are_samples(self, source, channel, frame, result)
  }

  load_samples(@words, @place_of(channel, frame), @layout.width)
}

pub inline fn Grid.set_samples(edit self, channel: Int, frame: Int, samples: Row) {
  require 0 <= channel < @layout.channels, 0 <= frame < @frames
  claim @layout == old @layout and @frames == old @frames
  claim every source: Source {
    if (old self).has_up_to(source, channel, frame)
        and are_samples(samples, source, channel, frame) {
      @has_up_to(source, channel, frame + 1)
    }
  } by {
    bytes_are_samples(self, source, channel, frame, samples)
  }

  at = @place_of(channel, frame)
  store_samples(edit @words, at, @layout.width, samples)
}

// Finds the steps from each sample to the next, from frame `first` on. A step wraps at the samples'
// width, and is signed.
pub simd fn Grid.read_steps(self, channel: Int, first: Int, edit steps: [Row]) {
  require 0 <= channel < @layout.channels, 0 <= first < @frames - steps.size
  claim every source: Source {
    if @has(source) { steps == source.steps(channel, first, steps.size) }
  }

  spare_bits = 32 - 8 * @layout.width
  var before = @samples(channel, first)
  for i in 0..steps.size {
    invariant every source: Source {
      if @has(source) {
        are_samples(before, source, channel, first + i)
          and are_steps(steps, i, source, channel, first)
      }
    }

    after = @samples(channel, first + i + 1)
    var step = zeros
    for k in 0..lanes {
      step[k] = u32.wrap(i32.wrap((after[k] -% before[k]) <<% spare_bits) >> spare_bits)
    }

    prove every lane in 0..lanes {
      step[lane] == stretches.step_between(
        low_bytes(before[lane], @layout.width),
        low_bytes(after[lane], @layout.width),
        @layout.width,
      )
    } by {
      // The bytes above a sample belong to its neighbors, and the shifts drop them.
      stretches.step_ignores_high_bytes(before[lane], after[lane], @layout.width)
    }

    steps[i] = step
    before = after
  }
}

// Sets the samples that follow frame `first`.
pub simd fn Grid.write_steps(edit self, channel: Int, first: Int, steps: [Row]) {
  require 0 <= channel < @layout.channels, 0 <= first < @frames - steps.size
  claim @layout == old @layout and @frames == old @frames
  claim every source: Source {
    if (old self).has_up_to(source, channel, first + 1)
        and are_steps(steps, steps.size, source, channel, first) {
      @has_up_to(source, channel, first + steps.size + 1)
    }
  }

  var samples = @samples(channel, first)
  for i, step in steps {
    invariant every source: Source {
      if (old self).has_up_to(source, channel, first + 1)
          and are_steps(steps, steps.size, source, channel, first) {
        @has_up_to(source, channel, first + i + 1)
          and are_samples(samples, source, channel, first + i)
      }
    }

    spec before = samples
    for k in 0..lanes { samples[k] +%= step[k] }

    prove every source: Source {
      if (old self).has_up_to(source, channel, first + 1)
          and are_steps(steps, steps.size, source, channel, first) {
        are_samples(samples, source, channel, first + i + 1)
      }
    } by {
      steps_lead_on(source, channel, first + i, before, samples)
    }

    @set_samples(channel, first + i + 1, samples)
  }
}

// Only a sample of three bytes can lie across two words.
inline fn load_samples(words: [Row], at: Size, width: Width) -> Row {
  proved require at + width <= 4 * words.size
  claim is_at(result, words, at, width)

  shift = 8 * (at % 4)
  var row = words[at / 4]
  for k in 0..lanes { row[k] >>= shift }

  if at % 4 + width > 4 {
    next = words[at / 4 + 1]
    for k in 0..lanes { row[k] |= next[k] <<% (32 - shift) }
  }

  prove every lane in 0..lanes {
    every i in 0..width { byte_of_word(row[lane], i) == byte_in(words, lane, at + i) }
  } by {
    shifts_move_bytes(words[at / 4][lane], (words.get(at / 4 + 1) else zeros)[lane], at % 4, i)
  }

  row
}

inline fn store_samples(edit words: [Row], at: Size, width: Width, samples: Row) {
  proved require at + width <= 4 * words.size
  claim is_at(samples, words, at, width)
  claim every lane in 0..lanes {
    every i in 0..4 * words.size {
      at <= i < at + width or byte_in(words, lane, i) == byte_in(old words, lane, i)
    }
  }

  shift = 8 * (at % 4)
  mask = u32.max_value() >> (32 - 8 * width)
  var row = words[at / 4]
  for k in 0..lanes { row[k] = blend(row[k], samples[k] <<% shift, mask <<% shift) }

  prove every lane in 0..lanes {
    every i in 0..4 {
      byte_of_word(row[lane], i)
        == blended_byte(words[at / 4][lane], samples[lane], at % 4, width, i)
    }
  } by {
    blends_replace_bytes(words[at / 4][lane], samples[lane], at % 4, width, i)
  }

  words[at / 4] = row
  if at % 4 + width > 4 {
    var next = words[at / 4 + 1]
    for k in 0..lanes {
      next[k] = blend(next[k], samples[k] >> (32 - shift), mask >> (32 - shift))
    }

    prove every lane in 0..lanes {
      every i in 0..4 {
        byte_of_word(next[lane], i)
          == blended_byte(words[at / 4 + 1][lane], samples[lane], at % 4 - 4, width, i)
      }
    } by {
      blends_replace_bytes(words[at / 4 + 1][lane], samples[lane], at % 4, width, i)
    }

    words[at / 4 + 1] = next
  }
}

inline fn blend(word: u32, bits: u32, mask: u32) -> u32 { (word & ~mask) | (bits & mask) }

// ## Tiles

// The line of each lane that's in one tile.
inline fn Grid.lines(self, line: Int) -> Tile {
  proved require 0 <= line < @words.size / lanes
  claim every lane in 0..lanes {
    every i in 0..line_size {
      line_byte(result[lane], i) == byte_in(@words, lane, line * line_size + i)
    }
  }

  words = @words[line * lanes..(line + 1) * lanes]
  var tile = [zeros; lanes]
  for i in 0..lanes { tile[i] = words[i] }
  transposed(tile)
}

inline fn load_line(bytes: [u8], at: Int) -> Row {
  require 0 <= at <= bytes.size - line_size
  claim every i in 0..line_size { line_byte(result, i) == bytes[at + i] }

  var line = zeros
  for k in 0..lanes { line[k] = bytes.load_le32(at + 4 * k) }
  line
}

inline fn store_line(edit bytes: [u8], at: Int, line: Row) {
  require 0 <= at <= bytes.size - line_size
  claim every i in 0..bytes.size {
    bytes[i] == if at <= i < at + line_size { line_byte(line, i - at) } else { (old bytes)[i] }
  }

  for k in 0..lanes { bytes.store_le32(at + 4 * k, line[k]) }
}

inline fn transposed(tile: Tile) -> Tile {
  claim every i in 0..lanes {
    every k in 0..lanes { result[i][k] == tile[k][i] }
  }

  riffled(riffled(riffled(riffled(tile))))
}

// Interleaves the words of the tile's two halves, like a perfect shuffle of cards.
inline fn riffled(tile: Tile) -> Tile {
  claim every i in 0..lanes {
    every k in 0..lanes {
      result[i][k] == tile[i / 2 + 8 * (k % 2)][8 * (i % 2) + k / 2]
    }
  }

  var mixed = [zeros; lanes]
  for i in 0..8 {
    for k in 0..lanes {
      mixed[2 * i][k] = if k % 2 == 0 { tile[i][k / 2] } else { tile[i + 8][k / 2] }
    }

    for k in 0..lanes {
      mixed[2 * i + 1][k] = if k % 2 == 0 { tile[i][8 + k / 2] } else { tile[i + 8][8 + k / 2] }
    }
  }

  mixed
}

// ## For prooframe_size

// Whether the grid has every sample of a source of `size` bytes.
pub spec fn Grid.is_all_of(self, source: Source, size: Int) -> Bool {
  opaque
  source.plain.size == size
    and size % source.layout.frame_size() == 0
    and @has_up_to(source, @layout.channels, 0)
}

// Whether the grid has the source's shape, and its channels before this one.
pub spec fn Grid.is_ready_for(self, source: Source, channel: Int) -> Bool {
  @layout == source.layout and @frames == source.frames() and @has_up_to(source, channel, 0)
}

spec fn line_byte(line: Row, i: Int) -> u8 {
  if 0 <= i < line_size { byte_of_word(line[i / 4], i % 4) } else { 0 }
}

spec fn is_line(row: Row, source: Source, lane: Int, line: Int, size: Int) -> Bool {
  every i in 0..size { line_byte(row, i) == source.byte(lane, line * line_size + i) }
}

spec fn is_at(samples: Row, words: [Row], at: Int, width: Width) -> Bool {
  every lane in 0..lanes {
    every i in 0..width {
      byte_of_word(samples[lane], i) == byte_in(words, lane, at + i)
    }
  }
}

// Whether the first `count` lanes are restored, from their byte `first` on.
spec fn is_restored(plain: [u8], source: Source, count: Int, first: Int) -> Bool {
  every lane in 0..count {
    every at in source.start(lane) + first..source.start(lane) + source.lane_size() {
      plain.get(at) == source.plain.get(at)
    }
  }
}

// Whether some of a lane's bytes are now restored, and no other byte has changed.
spec fn has_gained(
  plain: [u8],
  before: [u8],
  source: Source,
  lane: Int,
  first: Int,
  count: Int,
) -> Bool {
  start = source.start(lane) + first
  plain.size == before.size == source.plain.size and every at in 0..plain.size {
    plain[at] == if start <= at < start + count { source.plain[at] } else { before[at] }
  }
}

proof fn tile_adds_bytes(
  before: [Row],
  words: [Row],
  tile: Tile,
  source: Source,
  line: Int,
  size: Int,
) {
  require 0 <= line,
    0 <= size <= line_size,
    before.size == line * lanes,
    words.size == before.size + lanes
  require words[..before.size] == before, has_bytes(before, source, 0, line * line_size)
  require every i in 0..lanes {
    every lane in 0..lanes { words[before.size + i][lane] == tile[lane][i] }
  }

  require every lane in 0..lanes { is_line(tile[lane], source, lane, line, size) }
  claim has_bytes(words, source, 0, line * line_size + size)
}

proof fn bytes_are_samples(grid: Grid, source: Source, channel: Int, frame: Int, samples: Row) {
  require grid.layout == source.layout
  require is_at(samples, grid.words, place_of(grid.layout, channel, frame), grid.layout.width)
  claim grid.has_sample(source, channel, frame) == are_samples(samples, source, channel, frame)

  at = place_of(grid.layout, channel, frame)
  prove every lane in 0..lanes {
    (low_bytes(samples[lane], grid.layout.width) == source.sample(channel, lane, frame))
      == every i in 0..grid.layout.width {
        byte_in(grid.words, lane, at + i) == source.byte(lane, at + i)
      }
  } by {
    stretches.sample_is_its_bytes(source, channel, lane, frame, samples[lane])
  }
}

proof fn steps_lead_on(source: Source, channel: Int, frame: Int, before: Row, after: Row) {
  require are_samples(before, source, channel, frame)
  require every lane in 0..lanes {
    after[lane] == before[lane] +% source.step(channel, lane, frame)
  }

  claim are_samples(after, source, channel, frame + 1)

  prove every lane in 0..lanes {
    low_bytes(after[lane], source.layout.width) == source.sample(channel, lane, frame + 1)
  } by {
    stretches.step_leads_on(
      before[lane],
      source.sample(channel, lane, frame + 1),
      source.layout.width,
    )
  }
}

proof fn all_samples_are_all_bytes(grid: Grid, source: Source) {
  spec frame_size = grid.layout.frame_size()

  require grid.has_up_to(source, grid.layout.channels, 0)

  claim has_bytes(grid.words, source, 0, grid.frames * frame_size)

  prove every at in 0..grid.frames * frame_size { has_bytes(grid.words, source, at, at + 1) } by {
    samples_cover_frames(grid.layout, grid.frames, at)
  }
}

proof fn all_lanes_are_everything(plain: [u8], source: Source) {
  require plain.size == source.plain.size, plain.size % source.layout.frame_size() == 0
  require is_restored(plain, source, lanes, 0)
  claim plain == source.plain

  prove every at in 0..plain.size { plain.get(at) == source.plain.get(at) } by {
    stretches.lanes_cover_the_piece(source, at)
  }
}

proof fn shifts_move_bytes(word: u32, next: u32, offset: Int, i: Int) {
  spec shift = 8 * offset

  require 0 <= offset < 4, 0 <= i < 4

  claim if offset + i < 4 {
    byte_of_word(word >> shift, i) == byte_of_word(word, offset + i)
  }

  claim if offset > 0 {
    byte_of_word((word >> shift) | (next <<% (32 - shift)), i)
      == if offset + i < 4 {
        byte_of_word(word, offset + i)
      } else {
        byte_of_word(next, offset + i - 4)
      }
  }
}

// A byte of a word, once a sample has been put there from byte `offset` on.
spec fn blended_byte(word: u32, sample: u32, offset: Int, width: Width, i: Int) -> u8 {
  if offset <= i < offset + width {
    byte_of_word(sample, i - offset)
  } else {
    byte_of_word(word, i)
  }
}

proof fn blends_replace_bytes(word: u32, sample: u32, offset: Int, width: Width, i: Int) {
  spec shift = 8 * offset
  spec mask = u32.max_value() >> (32 - 8 * width)

  require 0 <= offset < 4, 0 <= i < 4

  claim byte_of_word(blend(word, sample <<% shift, mask <<% shift), i)
    == blended_byte(word, sample, offset, width, i)

  claim if offset > 0 {
    byte_of_word(blend(word, sample >> (32 - shift), mask >> (32 - shift)), i)
      == blended_byte(word, sample, offset - 4, width, i)
  }
}
