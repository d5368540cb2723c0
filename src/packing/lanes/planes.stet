// Differences in lanes. A block's steps are written a bit plane at a time, up to the width of the
// largest. PROTOCOL.md has the format.
must not panic

import ../bit_codes { Damaged, from_code, to_code }
import ../layout { Layout, max_piece_size }
import ./grid { Grid, frames_in_lane }
import ./rows { Block, Count, Plane, block_size, each_lane, lanes, lanes_where, largest_of, zeros }

// A block has a width for each lane, and then up to 32 planes of 8 bytes for each.
const max_block_size = lanes * (1 + 32 * 8)

// `grid` is only scratch space.
pub fn pack(plain: [u8], layout: Layout, edit grid: Grid, edit payload: List<u8>) {
  require layout.frame_size() <= plain.size <= max_piece_size

  grid.load(plain, layout, frames_in_lane(plain.size, layout))
  var block = [zeros; block_size], packed = [u8(0); max_block_size + 8]
  payload.clear()
  for channel in 0..layout.channels {
    for sample in grid.samples(channel, 0) { payload.extend(sample.le_bytes()[..layout.width]) }

    for first in 0..grid.frames - 1 by block_size {
      count = min(block_size, grid.frames - 1 - first)
      grid.read_steps(channel, first, edit block[..count])
      size = write_block(edit block, count, edit packed)
      payload.extend(packed[..size])
    }
  }
}

// Returns the size of what it wrote.
simd fn write_block(edit block: Block, count: Count, edit out: [u8; max_block_size + 8]) -> Int {
  claim 0 <= result <= max_block_size

  var all_bits = zeros, widths = zeros, at = lanes
  for i in 0..count {
    var codes = block[i]
    for k in 0..lanes { codes[k] = to_code(i32.wrap(codes[k])) }
    for k in 0..lanes { all_bits[k] |= codes[k] }

    block[i] = codes
  }

  for k in 0..lanes { widths[k] = u32(all_bits[k].bit_width()) }
  for k in 0..lanes { out[k] = u8.wrap(widths[k]) }

  for place in 0..min(Int(largest_of(widths)), 32) {
    invariant 0 <= at <= lanes * (1 + 8 * place)

    plane = rows.plane_of(block, count, place)
    for lane in 0..lanes {
      // If the lane is too narrow for this plane, the next one writes over its bits.
      out.store_le64(at, rows.bits_of(plane, lane))
      at += Int(widths[lane] > u32(place)) * ((count + 7) / 8)
    }
  }

  at
}

pub fn unpack(payload: [u8], layout: Layout, edit grid: Grid, edit plain: [u8]) fails Damaged {
  require layout.frame_size() <= plain.size <= max_piece_size

  grid.reshape(layout, frames_in_lane(plain.size, layout))
  var rest = payload, block = [zeros; block_size]
  for channel in 0..layout.channels {
    if rest.size < lanes * layout.width { fail Damaged {} }
    var samples = zeros
    for lane in 0..lanes {
      samples[lane] = u32.wrap(rest[lane * layout.width..].load_le64_padded())
    }

    grid.set_samples(channel, 0, samples)
    rest = rest[lanes * layout.width..]
    for first in 0..grid.frames - 1 by block_size {
      count = min(block_size, grid.frames - 1 - first)
      rest = rest[read_block(rest, edit block, count)..]
      grid.write_steps(channel, first, block[..count])
    }
  }

  if not rest.is_empty() { fail Damaged {} }
  grid.restore(edit plain)
}

// Returns the size of what it read.
simd fn read_block(bytes: [u8], edit block: Block, count: Count) -> Int fails Damaged {
  claim if succeeds { 0 <= result <= bytes.size }

  if bytes.size < lanes { fail Damaged {} }
  var widths = zeros, at: Size = lanes
  for k in 0..lanes { widths[k] = bytes[k] }

  widest = largest_of(widths)
  if widest > 32 { fail Damaged {} }
  block = [zeros; block_size]
  for place in 0..Int(widest) {
    var plane: Plane = [zeros; 2]
    each_lane(lanes_where(k => widths[k] > u32(place)), lane => {
      end = at + (count + 7) / 8
      if end > bytes.size { fail Damaged {} }
      bits = bytes.le64(at) else bytes[at..].load_le64_padded()
      plane[0][lane] = u32.wrap(bits)
      plane[1][lane] = u32(bits >> 32)
      at = end
    })

    rows.add_plane(edit block, count, place, plane)
  }

  for i in 0..count {
    var steps = block[i]
    for k in 0..lanes { steps[k] = u32.wrap(from_code(steps[k])) }

    block[i] = steps
  }

  at
}
