// What each lane of a piece has, as PROTOCOL.md defines it. This is only for proofs.
import ../layout { Layout, Width, place_of }
import ./rows { Row, lanes, zeros }

// A piece's plain form.
pub spec data Source { plain: List<u8>, layout: Layout }

// The frames in each lane.
pub spec fn Source.frames(self) -> Int { (@plain.size / @layout.frame_size()).ceil_div(lanes) }

// Whether it's `size` bytes of whole frames of this layout.
pub spec fn Source.is_shaped(self, size: Int, layout: Layout) -> Bool {
  @plain.size == size and @layout == layout and size % layout.frame_size() == 0
}

// The bytes in each lane.
pub spec fn Source.lane_size(self) -> Int { @frames() * @layout.frame_size() }

pub spec fn Source.start(self, lane: Int) -> Int {
  opaque
  min(lane * @lane_size(), @plain.size - @lane_size())
}

pub spec fn Source.byte(self, lane: Int, at: Int) -> u8 { @plain.get(@start(lane) + at) else 0 }

// The bits above a sample's width are 0.
pub spec fn Source.sample(self, channel: Int, lane: Int, frame: Int) -> u32 {
  opaque

  claim low_bytes(result, @layout.width) == result

  at = place_of(@layout, channel, frame)
  low_bytes(
    word_of(@byte(lane, at), @byte(lane, at + 1), @byte(lane, at + 2), @byte(lane, at + 3)),
    @layout.width,
  )
}

// The step from this frame to the next.
pub spec fn Source.step(self, channel: Int, lane: Int, frame: Int) -> u32 {
  opaque
  step_between(@sample(channel, lane, frame), @sample(channel, lane, frame + 1), @layout.width)
}

// The steps of every lane, from frame `first` on.
pub spec fn Source.steps(self, channel: Int, first: Int, count: Int) -> [Row] {
  opaque

  claim result.size == max(count, 0)
  claim every i in 0..count {
    every lane in 0..lanes { result[i][lane] == @step(channel, lane, first + i) }
  }

  range_list(0, max(count, 0)).map(i => @step_row(channel, first + i))
}

spec fn Source.step_row(self, channel: Int, frame: Int) -> Row {
  claim every lane in 0..lanes { result[lane] == @step(channel, lane, frame) }

  var row = zeros
  for lane in 0..lanes { row[lane] = @step(channel, lane, frame) }
  row
}

pub spec fn word_of(a: u8, b: u8, c: u8, d: u8) -> u32 {
  u32(a) | (u32(b) <<% 8) | (u32(c) <<% 16) | (u32(d) <<% 24)
}

pub spec fn byte_of_word(word: u32, i: Int) -> u8 {
  if i == 0 {
    u8.wrap(word)
  } else if i == 1 {
    u8.wrap(word >> 8)
  } else if i == 2 {
    u8.wrap(word >> 16)
  } else {
    u8.wrap(word >> 24)
  }
}

pub spec fn low_bytes(word: u32, width: Width) -> u32 {
  word & (u32.max_value() >> (32 - 8 * width))
}

pub spec fn step_between(before: u32, after: u32, width: Width) -> u32 {
  u32.wrap(i32.wrap((after -% before) <<% (32 - 8 * width)) >> (32 - 8 * width))
}

pub proof fn sample_is_its_bytes(source: Source, channel: Int, lane: Int, frame: Int, word: u32) {
  spec at = place_of(source.layout, channel, frame)
  spec width = source.layout.width
  claim (low_bytes(word, width) == source.sample(channel, lane, frame))
    == every i in 0..width { byte_of_word(word, i) == source.byte(lane, at + i) }

  word_is_its_bytes(
    word,
    width,
    source.byte(lane, at),
    source.byte(lane, at + 1),
    source.byte(lane, at + 2),
    source.byte(lane, at + 3),
  )
}

proof fn word_is_its_bytes(word: u32, width: Width, a: u8, b: u8, c: u8, d: u8) {
  claim (low_bytes(word, width) == low_bytes(word_of(a, b, c, d), width))
    == (byte_of_word(word, 0) == a
      and (width < 2 or byte_of_word(word, 1) == b)
      and (width < 3 or byte_of_word(word, 2) == c)
      and (width < 4 or byte_of_word(word, 3) == d))
}

pub proof fn step_ignores_high_bytes(before: u32, after: u32, width: Width) {
  claim step_between(before, after, width)
    == step_between(low_bytes(before, width), low_bytes(after, width), width)
}

pub proof fn step_leads_on(before: u32, after: u32, width: Width) {
  claim low_bytes(before +% step_between(low_bytes(before, width), after, width), width)
    == low_bytes(after, width)
}

pub proof fn lanes_cover_the_piece(source: Source, at: Int) {
  spec lane = at / max(source.lane_size(), 1)

  require 0 <= at < source.plain.size, source.plain.size % source.layout.frame_size() == 0

  claim 0 <= lane < lanes and source.start(lane) <= at < source.start(lane) + source.lane_size()
}
