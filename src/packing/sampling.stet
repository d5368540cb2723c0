// Estimates how large a piece would be by each method, from a few short snippets of it.
must not panic

import ./bit_codes
import ./lanes/grid { Grid }
import ./lanes/rows { block_size, lanes, zeros }
import ./lanes/trials { trial_steps }
import ./layout { Layout, PieceSize }
import ./piece { Method }

// A snippet has to be long enough that prediction's first, unguessed steps hardly count.
const snippet_steps = 320
const snippet_frames = snippet_steps + 1

// The snippets make up about a 32nd of a piece. One with many channels has few frames, and gives
// more.
const frames_per_snippet = 32 * snippet_frames
const min_snippets = 3

// Each lane pays to start each track, which only long tracks make up for.
const min_frames_for_lanes = 4096

pub fn suits_lanes(plain: [u8], layout: Layout) -> Bool {
  plain.size / layout.frame_size() >= min_frames_for_lanes
}

pub fn estimate_size(plain: [u8], layout: Layout, method: Method) -> PieceSize {
  require piece.fits(plain, layout)

  // What would grow is sent plain.
  claim result <= plain.size
  claim if method is :plain { result == plain.size }

  if method is :plain { return plain.size }
  if suits_lanes(plain, layout) {
    if method is :lanes {
      return estimate_from_lanes(
        plain,
        layout,
        (snippets, channel) => bits_in_lanes(snippets, channel),
      )
    }

    if method is :planes {
      return estimate_from_lanes(
        plain,
        layout,
        (snippets, channel) => bits_in_planes(snippets, channel),
      )
    }
  }

  frame_size = layout.frame_size()
  frames = plain.size / frame_size
  snippet_count = max(frames / frames_per_snippet, min_snippets)
  if method is :planes | :lanes or frames <= snippet_count * snippet_frames {
    return piece.pack(plain, layout, method).payload.size
  }

  // Each snippet pays to start its tracks, which the whole piece only does once.
  start_size = piece.encode(plain[..frame_size], layout, method).size
  var sampled_size = 0
  for i in 0..snippet_count {
    first = (frames - snippet_frames) * (2 * i + 1) / (2 * snippet_count)
    snippet = plain[first * frame_size..(first + snippet_frames) * frame_size]
    sampled_size += max(piece.encode(snippet, layout, method).size - start_size, 0)
  }

  sampled_steps = snippet_count * snippet_steps
  if sampled_size >= sampled_steps * frame_size { return plain.size }
  min(start_size + sampled_size * (frames - 1) / sampled_steps, plain.size)
}

// The snippets are the starts of the lanes. `step_bits` gives the cost of a step in one channel.
inline fn estimate_from_lanes(
  plain: [u8],
  layout: Layout,
  step_bits: fn(Grid, Int) -> F32,
) -> PieceSize {
  require piece.fits(plain, layout), suits_lanes(plain, layout)
  claim result <= plain.size

  snippets = Grid.of(plain, layout, trial_steps + 1)
  var frame_bits = F32(0)
  for channel in 0..layout.channels { frame_bits += step_bits(snippets, channel) }

  (frame_bits * F32(plain.size / layout.frame_size()) / 8.0).to_int_clamped(0, plain.size)
}

// Modes, dials and the start of each lane add about a tenth of a bit.
inline fn bits_in_lanes(snippets: Grid, channel: Int) -> F32 {
  trials.step_bits(snippets, channel) + 0.1
}

simd fn bits_in_planes(snippets: Grid, channel: Int) -> F32 {
  require 0 <= channel < snippets.layout.channels, snippets.frames > trial_steps

  var steps = [zeros; block_size], all_bits = zeros, total = 0
  snippets.read_steps(channel, trial_steps - block_size, edit steps)
  for row in steps {
    for k in 0..lanes { all_bits[k] |= bit_codes.to_code(i32.wrap(row[k])) }
  }

  for bits in all_bits { total += bits.bit_width() }

  F32(total) / F32(lanes) + 8.0 / F32(block_size)
}
