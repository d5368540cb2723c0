// Differences in lanes. A block's steps are written a bit plane at a time, up to the width of the
// largest. PROTOCOL.md has the format.
must not panic

import masks
import ../bit_codes { Damaged, from_code, to_code }
import ../layout { Layout, Width, max_piece_size }
import ./grid { Grid, are_samples, frames_in_lane }
import ./rows {
  Block, Count, Lane, Plane, Row, below, block_size, is_set, lanes, lanes_where, largest_of, zeros,
}
import ./stretches { Source, byte_of_word }

// A block has a width for each lane, and then up to 32 planes of 8 bytes for each.
const max_block_size = lanes * (1 + 32 * 8)

type Scratch = [u8; max_block_size + 8]

// ## What a payload holds

spec fn code_in(steps: [Row], row: Int, lane: Lane) -> u32 {
  to_code(i32.wrap((steps.get(row) else zeros)[lane]))
}

spec fn widths_in(bytes: [u8]) -> Row {
  claim every lane in 0..lanes { result[lane] == (bytes.get(lane) else 0) }

  var widths = zeros
  for lane in 0..lanes { widths[lane] = bytes.get(lane) else 0 }
  widths
}

// A block's slots go lane by lane, and place by place. One that's beyond its lane's width is empty.
spec fn slot_start(widths: Row, count: Int, slot: Int) -> Int {
  decreases max(slot, 0)

  if slot <= 0 { return lanes }
  slot_start(widths, count, slot - 1)
    + if widths[(slot - 1) % lanes] > (slot - 1) / lanes { (count + 7) / 8 } else { 0 }
}

spec fn has_plane(bytes: [u8], at: Int, steps: [Row], lane: Lane, place: Int) -> Bool {
  opaque
  0 <= at <= bytes.size - (steps.size + 7) / 8 and every row in 0..steps.size {
    has_bit(bytes[at + row / 8], row % 8) == has_bit32(code_in(steps, row, lane), place)
  }
}

spec fn has_slots(bytes: [u8], widths: Row, steps: [Row], count: Int) -> Bool {
  every slot in 0..count {
    if widths[slot % lanes] > slot / lanes {
      has_plane(bytes, slot_start(widths, steps.size, slot), steps, slot % lanes, slot / lanes)
    }
  }
}

spec fn are_wide_enough(widths: Row, steps: [Row]) -> Bool {
  every lane in 0..lanes {
    widths[lane] <= 32 and every row in 0..steps.size {
      below(code_in(steps, row, lane), widths[lane]) == code_in(steps, row, lane)
    }
  }
}

// Whether the bytes begin with a block of these steps.
spec fn has_block(bytes: [u8], steps: [Row]) -> Bool {
  widths = widths_in(bytes)
  bytes.size >= lanes
    and are_wide_enough(widths, steps)
    and has_slots(bytes, widths, steps, lanes * Int(largest_of(widths)))
}

spec fn block_end(bytes: [u8], count: Int) -> Int {
  slot_start(widths_in(bytes), count, lanes * Int(largest_of(widths_in(bytes))))
}

// Each of these says where something ends that begins at `at`, or is none if that isn't there.
spec fn steps_end(data: [u8], at: Int, source: Source, channel: Int, first: Int) -> Int? {
  decreases max(source.frames() - first, 0)

  count = min(block_size, source.frames() - 1 - first)
  if count <= 0 { return at }
  if not (0 <= at <= data.size and has_block(data[at..], source.steps(channel, first, count))) {
    return none
  }

  steps_end(data, at + block_end(data[at..], count), source, channel, first + block_size)
}

spec fn has_sample(data: [u8], at: Int, source: Source, channel: Int, lane: Int) -> Bool {
  every i in 0..source.layout.width {
    data.get(at + lane * source.layout.width + i)
      == source.byte(lane, channel * source.layout.width + i)
  }
}

spec fn track_end(data: [u8], at: Int, source: Source, channel: Int) -> Int? {
  opaque
  end = at + lanes * source.layout.width
  if not (end <= data.size
      and every lane in 0..lanes { has_sample(data, at, source, channel, lane) }) {
    return none
  }

  steps_end(data, end, source, channel, 0)
}

spec fn tracks_end(data: [u8], at: Int, source: Source, channel: Int) -> Int? {
  decreases max(source.layout.channels - channel, 0)

  if channel >= source.layout.channels { return at }
  tracks_end(data, try track_end(data, at, source, channel), source, channel + 1)
}

// Whether the payload is a way to write the source.
pub spec fn describes(payload: [u8], source: Source) -> Bool {
  tracks_end(payload, 0, source, 0) == payload.size
}

// ## Packing

// `grid` is only scratch space.
pub fn pack(plain: [u8], layout: Layout, edit grid: Grid, edit payload: List<u8>) {
  spec source = Source { plain, layout }
  require layout.frame_size() <= plain.size <= max_piece_size
  claim describes(payload, source)

  grid.load(plain, layout, frames_in_lane(plain.size, layout))
  var block = [zeros; block_size], packed: Scratch = [0; max_block_size + 8]
  payload.clear()
  for channel in 0..layout.channels {
    invariant every data: [u8] {
      if payload.is_prefix_of(data) {
        tracks_end(data, 0, source, 0) == tracks_end(data, payload.size, source, channel)
      }
    }

    write_track(grid, channel, edit block, edit packed, edit payload, proof_only(source))
  }
}

inline fn write_track(
  grid: Grid,
  channel: Int,
  edit block: Block,
  edit packed: Scratch,
  edit payload: List<u8>,
  source: ProofOnly<Source>,
) {
  require 0 <= channel < grid.layout.channels, grid.frames >= 1
  proved require grid.has(source)
    and grid.frames == source.frames()
    and grid.layout == source.layout
  claim (old payload).is_prefix_of(payload)
  claim every data: [u8] {
    if payload.is_prefix_of(data) {
      track_end(data, old payload.size, source, channel) == payload.size
    }
  }

  spec at = payload.size
  samples = grid.samples(channel, 0)
  for lane, sample in samples {
    invariant (old payload).is_prefix_of(payload) and payload.size == at + lane * grid.layout.width
    invariant every done in 0..lane { has_sample(payload, at, source, channel, done) }

    proof stretches.sample_is_its_bytes(source, channel, lane, 0, sample)
    payload.extend(sample.le_bytes()[..grid.layout.width])
  }

  spec with_samples = payload
  for index in 0..(grid.frames - 1).ceil_div(block_size) {
    invariant every data: [u8] {
      if payload.is_prefix_of(data) {
        steps_end(data, with_samples.size, source, channel, 0)
          == steps_end(data, payload.size, source, channel, index * block_size)
      }
    }

    first = index * block_size
    count = min(block_size, grid.frames - 1 - first)
    grid.read_steps(channel, first, edit block[..count])
    size = write_block(edit block, count, edit packed)
    spec before = payload
    payload.extend(packed[..size])
    prove every data: [u8] {
      if payload.is_prefix_of(data) {
        before.is_prefix_of(data) and packed[..size].is_prefix_of(data[before.size..])
      }
    }
  }
}

// Returns the size of what it wrote.
simd fn write_block(edit block: Block, count: Count, edit out: Scratch) -> Int {
  spec steps = (old block)[..count]
  claim 0 <= result <= max_block_size
  claim every bytes: [u8] {
    if out[..result].is_prefix_of(bytes) {
      has_block(bytes, steps) and block_end(bytes, count) == result
    }
  } by {
    prove widths_in(bytes) == widths_in(out)
  }

  widths = encode_steps(edit block, count)
  var at = lanes
  for k in 0..lanes { out[k] = u8.wrap(widths[k]) }

  for place in 0..min(Int(largest_of(widths)), 32) {
    invariant lanes <= at <= lanes * (1 + 8 * place)
    invariant at == slot_start(widths, count, lanes * place)
      and every k in 0..lanes { out[k] == widths[k] }

    plane = rows.plane_of(block, count, place)
    for lane in 0..lanes {
      invariant at == slot_start(widths, count, lanes * place + lane)
        and every k in 0..lanes { out[k] == widths[k] }
      invariant every bytes: [u8] {
        if out[..at].is_prefix_of(bytes) { has_slots(bytes, widths, steps, lanes * place + lane) }
      }

      // If the lane is too narrow for this plane, the next one writes over its bits.
      spec before = out[..at]
      bits = rows.bits_of(plane, lane)
      out.store_le64(at, bits)
      prove out[..at] == before and has_le64(out, at, bits)
      prove every row in 0..count {
        has_bit(bits, row) == has_bit32(code_in(steps, row, lane), place)
      }

      prove every bytes: [u8] {
        if out[..at + (count + 7) / 8].is_prefix_of(bytes) {
          before.is_prefix_of(bytes) and has_plane(bytes, at, steps, lane, place)
        }
      } by {
        stored_plane_stays(out, bytes, at, bits, steps, lane, place)
      }

      at += Int(widths[lane] > u32(place)) * ((count + 7) / 8)
    }
  }

  prove widths_in(out) == widths
  at
}

// Replaces steps with their codes, and returns the width of each lane's largest.
inline fn encode_steps(edit block: Block, count: Count) -> Row {
  spec steps = (old block)[..count]
  claim are_wide_enough(result, steps)
  claim every row in 0..count {
    every lane in 0..lanes { block[row][lane] == code_in(steps, row, lane) }
  }

  var all_bits = zeros, widths = zeros
  for i in 0..count {
    invariant every row in 0..i {
      every lane in 0..lanes {
        block[row][lane] == code_in(steps, row, lane) <= all_bits[lane]
      }
    }

    var codes = block[i]
    for k in 0..lanes { codes[k] = to_code(i32.wrap(codes[k])) }
    for k in 0..lanes { all_bits[k] |= codes[k] }

    block[i] = codes
  }

  for k in 0..lanes { widths[k] = u32(all_bits[k].bit_width()) }
  prove every lane in 0..lanes {
    every row in 0..count { below(block[row][lane], widths[lane]) == block[row][lane] }
  } by {
    smaller_is_no_wider(block[row][lane], all_bits[lane])
  }

  widths
}

// ## Unpacking

pub fn unpack(payload: [u8], layout: Layout, edit grid: Grid, edit plain: [u8]) fails Damaged {
  spec size = old plain.size
  require layout.frame_size() <= plain.size <= max_piece_size
  claim every source: Source {
    if source.is_shaped(size, layout) and describes(payload, source) {
      succeeds and plain == source.plain
    }
  }

  grid.reshape(layout, frames_in_lane(plain.size, layout))
  var at: Size = 0, block = [zeros; block_size]
  for channel in 0..layout.channels {
    invariant every source: Source {
      if source.is_shaped(size, layout) and describes(payload, source) {
        grid.has_up_to(source, channel, 0)
          and tracks_end(payload, at, source, channel) == payload.size
      }
    }

    at = read_track(payload, at, edit grid, channel, edit block)
  }

  if at != payload.size { fail Damaged {} }

  grid.restore(edit plain)
}

// Returns where the track ends.
inline fn read_track(
  payload: [u8],
  start: Size,
  edit grid: Grid,
  channel: Int,
  edit block: Block,
) -> Size fails Damaged {
  require start <= payload.size, 0 <= channel < grid.layout.channels, grid.frames >= 1
  claim grid.layout == old grid.layout and grid.frames == old grid.frames
  claim if succeeds { result <= payload.size }
  claim every source: Source {
    if (old grid).is_ready_for(source, channel)
        and track_end(payload, start, source, channel) is some(end) {
      succeeds and result == end and grid.has_up_to(source, channel + 1, 0)
    }
  }

  width = grid.layout.width
  if payload.size - start < lanes * width { fail Damaged {} }
  var samples = zeros, at: Size = start + lanes * width
  for lane in 0..lanes {
    invariant every done in 0..lane {
      every i in 0..width {
        byte_of_word(samples[done], i) == payload[start + done * width + i]
      }
    }

    samples[lane] = first_word(payload[start + lane * width..])
  }

  prove every source: Source {
    if grid.is_ready_for(source, channel)
        and track_end(payload, start, source, channel) is not none {
      every lane in 0..lanes {
        stretches.low_bytes(samples[lane], width) == source.sample(channel, lane, 0)
      }
    }
  } by {
    prove every lane in 0..lanes {
      stretches.low_bytes(samples[lane], width) == source.sample(channel, lane, 0)
    } by {
      stretches.sample_is_its_bytes(source, channel, lane, 0, samples[lane])
    }
  }

  grid.set_samples(channel, 0, samples)
  for index in 0..(grid.frames - 1).ceil_div(block_size) {
    invariant every source: Source {
      if (old grid).is_ready_for(source, channel)
          and track_end(payload, start, source, channel) is some(end) {
        grid.has_up_to(source, channel, min(index * block_size + 1, grid.frames))
          and steps_end(payload, at, source, channel, index * block_size) == end
      }
    }

    first = index * block_size
    count = min(block_size, grid.frames - 1 - first)
    prove every source: Source {
      if (old grid).is_ready_for(source, channel)
          and track_end(payload, start, source, channel) is not none {
        has_block(payload[at..], source.steps(channel, first, count))
      }
    }

    at += read_block(payload[at..], edit block, count)
    grid.write_steps(channel, first, block[..count])
  }

  at
}

inline fn first_word(bytes: [u8]) -> u32 {
  claim every i in 0..min(bytes.size, 4) { byte_of_word(result, i) == bytes[i] }

  u32.wrap(bytes.load_le64_padded())
}

// Returns the size of what it read.
simd fn read_block(bytes: [u8], edit block: Block, count: Count) -> Int fails Damaged {
  claim if succeeds { 0 <= result <= bytes.size }
  claim every steps: [Row] {
    if steps.size == count and has_block(bytes, steps) {
      succeeds and block[..count] == steps and result == block_end(bytes, count)
    }
  }

  if bytes.size < lanes { fail Damaged {} }
  var widths = zeros, at: Size = lanes
  for k in 0..lanes { widths[k] = bytes[k] }

  prove widths == widths_in(bytes)
  widest = largest_of(widths)
  if widest > 32 { fail Damaged {} }
  block = [zeros; block_size]
  for place in 0..Int(widest) {
    invariant every steps: [Row] {
      if steps.size == count and has_block(bytes, steps) { has_low_bits(block, steps, place) }
    }

    prove every steps: [Row] {
      if steps.size == count and has_block(bytes, steps) {
        has_slots(bytes, widths, steps, lanes * (place + 1))
      }
    }

    plane = read_plane(bytes, edit at, widths, count, place)
    spec before = block
    rows.add_plane(edit block, count, place, plane)
    prove every steps: [Row] {
      if steps.size == count and has_block(bytes, steps) { has_low_bits(block, steps, place + 1) }
    } by {
      plane_is_added(before, block, plane, widths, steps, place)
    }
  }

  spec codes = block
  for i in 0..count {
    invariant every row in 0..count {
      every lane in 0..lanes {
        block[row][lane]
          == if row < i { u32.wrap(from_code(codes[row][lane])) } else { codes[row][lane] }
      }
    }

    var steps = block[i]
    for k in 0..lanes { steps[k] = u32.wrap(from_code(steps[k])) }

    block[i] = steps
  }

  prove every original: [Row] {
    if original.size == count and has_block(bytes, original) { block[..count] == original }
  } by {
    prove every row in 0..count {
      every lane in 0..lanes { block[row][lane] == original[row][lane] }
    } by {
      wider_loses_nothing(code_in(original, row, lane), widths[lane], widest)
    }
  }

  at
}

inline fn read_plane(
  bytes: [u8],
  edit at: Size,
  widths: Row,
  count: Count,
  place: masks.Lane32,
) -> Plane fails Damaged {
  require at <= bytes.size
  proved require at == slot_start(widths, count, lanes * place)
  claim if succeeds {
    at <= bytes.size and at == slot_start(widths, count, lanes * (place + 1))
  }

  claim every steps: [Row] {
    if steps.size == count and has_slots(bytes, widths, steps, lanes * (place + 1)) {
      succeeds and is_plane(result, widths, steps, place, lanes)
    }
  }

  var plane: Plane = [zeros; 2], left = lanes_where(k => widths[k] > u32(place))
  spec var next = 0
  while left != 0 {
    invariant 0 <= next <= lanes
      and at <= bytes.size
      and at == slot_start(widths, count, lanes * place + next)
    invariant every k in 0..64 {
      has_bit(left, k) == (next <= k < lanes and widths[k] > place)
    }

    invariant every k in next..lanes { plane[0][k] == 0 and plane[1][k] == 0 }
    invariant every steps: [Row] {
      if steps.size == count and has_slots(bytes, widths, steps, lanes * (place + 1)) {
        is_plane(plane, widths, steps, place, next)
      }
    }

    lane = rows.take_lane(edit left)
    proof narrow_lanes_are_empty(widths, count, place, next, lane)
    prove every steps: [Row] {
      if steps.size == count and has_slots(bytes, widths, steps, lanes * (place + 1)) {
        has_plane(bytes, at, steps, lane, place)
      }
    }

    end = at + (count + 7) / 8
    if end > bytes.size { fail Damaged {} }
    bits = word_at(bytes, at)
    plane[0][lane] = u32.wrap(bits)
    plane[1][lane] = u32(bits >> 32)
    prove every row in 0..count { is_set(plane, lane, row) == has_bit(bits, row) }
    at = end
    spec next = lane + 1
  }

  proof narrow_lanes_are_empty(widths, count, place, next, lanes)
  plane
}

inline fn word_at(bytes: [u8], at: Size) -> u64 {
  require at <= bytes.size
  claim every row in 0..min(64, 8 * (bytes.size - at)) {
    has_bit(result, row) == has_bit(bytes[at + row / 8], row % 8)
  } by {
    prove u8.wrap(result >> (8 * (row / 8))) == bytes[at + row / 8] by { cases row / 8 }
  }

  bytes.le64(at) else bytes[at..].load_le64_padded()
}

// ## For proofs

spec fn has_low_bits(block: Block, steps: [Row], places: Int) -> Bool {
  steps.size <= block_size and every row in 0..steps.size {
    every lane in 0..lanes { block[row][lane] == below(code_in(steps, row, lane), places) }
  }
}

// Whether the first `count` lanes of a plane have the codes' bits at one place.
spec fn is_plane(plane: Plane, widths: Row, steps: [Row], place: Int, count: Int) -> Bool {
  every lane in 0..min(count, lanes) {
    every row in 0..steps.size {
      is_set(plane, lane, row)
        == (widths[lane] > place and has_bit32(code_in(steps, row, lane), place))
    }
  }
}

proof fn narrow_lanes_are_empty(widths: Row, count: Int, place: Int, first: Int, end: Int) {
  require 0 <= place, 0 <= first <= end <= lanes, every lane in first..end { widths[lane] <= place }
  decreases end
  claim slot_start(widths, count, lanes * place + end)
    == slot_start(widths, count, lanes * place + first)

  if first < end { narrow_lanes_are_empty(widths, count, place, first, end - 1) }
}

proof fn plane_is_added(
  before: Block,
  block: Block,
  plane: Plane,
  widths: Row,
  steps: [Row],
  place: masks.Lane32,
) {
  require has_low_bits(before, steps, place),
    are_wide_enough(widths, steps),
    is_plane(plane, widths, steps, place, lanes)
  require every row in 0..steps.size {
    every lane in 0..lanes {
      block[row][lane] == rows.with_bit(before[row][lane], place, is_set(plane, lane, row))
    }
  }

  claim has_low_bits(block, steps, place + 1)

  prove every row in 0..steps.size {
    every lane in 0..lanes {
      block[row][lane] == below(code_in(steps, row, lane), place + 1)
    }
  } by {
    rows.next_bit_is_added(0, code_in(steps, row, lane), place)
    if widths[lane] <= place {
      wider_loses_nothing(code_in(steps, row, lane), widths[lane], u32(place))
    }
  }
}

proof fn wider_loses_nothing(code: u32, width: u32, wider: u32) {
  require width <= wider <= 32, below(code, width) == code
  claim below(code, wider) == code and not has_bit32(code, wider)
}

proof fn smaller_is_no_wider(code: u32, larger: u32) {
  require code <= larger
  claim below(code, larger.bit_width()) == code
}

proof fn stored_plane_stays(
  out: [u8],
  bytes: [u8],
  at: Int,
  bits: u64,
  steps: [Row],
  lane: Lane,
  place: Int,
) {
  require steps.size <= block_size,
    has_le64(out, at, bits),
    out[..at + (steps.size + 7) / 8].is_prefix_of(bytes)
  require every row in 0..steps.size {
    has_bit(bits, row) == has_bit32(code_in(steps, row, lane), place)
  }

  claim has_plane(bytes, at, steps, lane, place)
}
