// What a payload in lanes holds, as PROTOCOL.md defines it. lanes.stet proves that it writes this,
// and that it restores the piece from it.
import cursor/low_bits { has_bits_at }
import ../bit_codes { from_code }
import ../fields { field, has_field }
import ../layout { max_piece_size }
import ./block_format { Mark, has_block, marks_after }
import ./guesser { Guesser }
import ./resonance { Dials, Resonance, dial_bits, order }
import ./rows { Lane, block_size, lanes }
import ./stretches { Source }
import ./trend { Places, Trend, max_places }

// The first lane says how a track is guessed: by a trend with this many places, or 0 by resonance.
pub const predictor_bits = 5
pub const stage_count_bits = 5

// A resonance is fitted anew after this many steps.
pub const section_size = 22 * block_size

pub const header_size = 4 * lanes

pub fn new_guesser(places: Int) -> Guesser {
  if Places.of(places) is some(valid) {
    :by_trend(Trend.new(valid))
  } else {
    :by_resonance(Resonance.new())
  }
}

// Whether dials come before the step from this frame.
pub inline fn has_dials_before(guesser: Guesser, frame: Int) -> Bool {
  guesser is :by_resonance(_) and frame % section_size == 0
}

// ## Dials

pub spec fn stages_at(data: [u8], at: Int) -> Int { field(data, at, stage_count_bits) }

// How many of a lane's bits come before this dial.
pub spec fn dial_offset(stage: Int) -> Int {
  stage_count_bits + 5 * stage + min(stage, 4) + min(stage, 8)
}

pub spec fn dial_at(data: [u8], at: Int, stage: Int) -> i32 {
  if 0 <= stage < min(stages_at(data, at), order) {
    from_code(u32.wrap(field(data, at + dial_offset(stage), dial_bits(stage))))
  } else {
    0
  }
}

pub spec fn has_lane_dials(data: [u8], at: Int) -> Bool {
  stages_at(data, at) <= order and has_bits_at(data, at, dial_offset(stages_at(data, at)))
}

pub spec fn has_dials(data: [u8], marks: [Mark]) -> Bool {
  marks.size == lanes and every lane in 0..lanes { has_lane_dials(data, marks[lane].at) }
}

pub spec fn dials_at(data: [u8], marks: [Mark]) -> Dials {
  opaque

  require marks.size == lanes
  claim every stage in 0..order {
    every lane in 0..lanes { result[stage][lane] == dial_at(data, marks[lane].at, stage) }
  }

  var dials: Dials = [[0; lanes]; order]
  for stage in 0..order { dials[stage] = dial_row(data, marks, stage) }
  dials
}

spec fn dial_row(data: [u8], marks: [Mark], stage: Int) -> [i32; lanes] {
  opaque

  require marks.size == lanes
  claim every lane in 0..lanes { result[lane] == dial_at(data, marks[lane].at, stage) }

  var row = [i32(0); lanes]
  for lane in 0..lanes { row[lane] = dial_at(data, marks[lane].at, stage) }
  row
}

pub spec fn marks_after_dials(data: [u8], marks: [Mark]) -> [Mark] {
  opaque

  claim result.size == marks.size
  claim every lane, mark in marks {
    result[lane] == Mark { at: mark.at + dial_offset(stages_at(data, mark.at)), mode: mark.mode }
  }

  marks.map(mark => Mark { at: mark.at + dial_offset(stages_at(data, mark.at)), mode: mark.mode })
}

// ## Tracks

// Each of these says where the lanes' streams get to, or is none if they don't have the source.
pub spec fn steps_end(
  data: [u8],
  marks: [Mark],
  guesser: Guesser,
  source: Source,
  channel: Int,
  first: Int,
) -> [Mark]? {
  decreases (max(source.frames() - first, 0), 1)

  if not (0 <= first < min(source.frames() - 1, max_piece_size)) { return marks }
  if not has_dials_before(guesser, first) {
    return tuned_steps_end(data, marks, guesser, source, channel, first)
  }

  if not has_dials(data, marks) { return none }
  tuned_steps_end(
    data,
    marks_after_dials(data, marks),
    guesser.tuned(dials_at(data, marks)),
    source,
    channel,
    first,
  )
}

pub spec fn tuned_steps_end(
  data: [u8],
  marks: [Mark],
  guesser: Guesser,
  source: Source,
  channel: Int,
  first: Int,
) -> [Mark]? {
  decreases (max(source.frames() - first, 0), 0)

  if first >= source.frames() - 1 { return none }
  steps = source.steps(channel, first, min(block_size, source.frames() - 1 - first))
  if not has_block(data, marks, guesser.codes(steps)) { return none }
  steps_end(
    data,
    marks_after(data, marks, guesser.codes(steps)),
    guesser.after(steps),
    source,
    channel,
    first + block_size,
  )
}

pub spec fn places_at(data: [u8], marks: [Mark], source: Source) -> Int {
  require marks.size == lanes

  field(data, marks[0].at + 8 * source.layout.width, predictor_bits)
}

// A track begins with each lane's first sample, and the predictor.
pub spec fn has_opening(data: [u8], marks: [Mark], source: Source, channel: Int) -> Bool {
  marks.size == lanes
    and (every lane in 0..lanes {
      has_field(data, marks[lane].at, 8 * source.layout.width, source.sample(channel, lane, 0))
    })
    and has_bits_at(data, marks[0].at + 8 * source.layout.width, predictor_bits)
    and places_at(data, marks, source) <= max_places
}

pub spec fn marks_after_opening(marks: [Mark], width: Int) -> [Mark] {
  opaque

  require marks.size == lanes
  claim result.size == lanes
  claim every lane in 0..lanes {
    result[lane] == Mark {
      at: marks[lane].at + 8 * width + if lane == 0 { predictor_bits } else { 0 },
      mode: marks[lane].mode,
    }
  }

  range_list(0, lanes).map(lane => Mark {
    at: marks[lane].at + 8 * width + if lane == 0 { predictor_bits } else { 0 },
    mode: marks[lane].mode,
  })
}

pub spec fn track_end(data: [u8], marks: [Mark], source: Source, channel: Int) -> [Mark]? {
  opaque
  if not has_opening(data, marks, source, channel) { return none }
  steps_end(
    data,
    marks_after_opening(marks, source.layout.width),
    new_guesser(places_at(data, marks, source)),
    source,
    channel,
    0,
  )
}

pub spec fn tracks_end(data: [u8], marks: [Mark], source: Source, channel: Int) -> [Mark]? {
  decreases max(source.layout.channels - channel, 0)

  if channel >= source.layout.channels { return marks }
  tracks_end(data, try track_end(data, marks, source, channel), source, channel + 1)
}

// ## The payload

// The byte at which a lane's stream begins, by the sizes in the header.
pub spec fn stream_start(header: [u8], lane: Int) -> Int {
  decreases max(lane, 0)
  claim header_size <= result <= header_size + (max(lane, 0) << 32)

  if lane <= 0 or header.size != header_size or lane > lanes { return header_size }
  stream_start(header, lane - 1) + header.load_le32(4 * (lane - 1))
}

pub spec fn first_marks(header: [u8]) -> [Mark] {
  opaque

  claim result.size == lanes and every lane in 0..lanes {
    result[lane] == Mark { at: 8 * stream_start(header, lane), mode: 0 }
  }

  range_list(0, lanes).map(lane => Mark { at: 8 * stream_start(header, lane), mode: 0 })
}

pub spec fn are_last_marks(header: [u8], marks: [Mark]) -> Bool {
  marks.size == lanes
    and every lane in 0..lanes { (marks[lane].at + 7) / 8 == stream_start(header, lane + 1) }
}

// Whether the payload is a way to write the source.
pub spec fn describes(payload: [u8], source: Source) -> Bool {
  if not (header_size <= payload.size <= max_piece_size) { return false }
  header = payload[..header_size]
  stream_start(header, lanes) == payload.size
    and tracks_end(payload, first_marks(header), source, 0) is some(marks)
    and are_last_marks(header, marks)
}

pub proof fn streams_are_in_order(header: [u8], lane: Lane) {
  require header.size == header_size
  decreases lanes - lane
  claim stream_start(header, lane) <= stream_start(header, lanes)

  if lane + 1 < lanes { streams_are_in_order(header, lane + 1) }
}
