// Estimates how large a piece would be by each method, from a few short excerpts of it.
must not panic

import ./layout { Layout, PieceSize }
import ./piece { Method }

// An excerpt has to be long enough that prediction's first, unguessed steps hardly count.
const excerpt_steps = 320
const excerpt_frames = excerpt_steps + 1

// The excerpts make up about a 32nd of a piece. One with many channels has few frames, and gives
// more.
const frames_per_excerpt = 32 * excerpt_frames
const min_excerpts = 3

pub fn estimate_size(plain: [u8], layout: Layout, method: Method) -> PieceSize {
  require piece.fits(plain, layout)

  // What would grow is sent plain.
  claim result <= plain.size

  if method is :plain { return plain.size }
  frame_size = layout.frame_size()
  frames = plain.size / frame_size
  excerpt_count = max(frames / frames_per_excerpt, min_excerpts)
  if frames <= excerpt_count * excerpt_frames {
    return piece.pack(plain, layout, method).payload.size
  }

  // Each excerpt pays to start its tracks, which the whole piece only does once.
  start_size = piece.encode(plain[..frame_size], layout, method).size
  var sampled_size = 0
  for i in 0..excerpt_count {
    first = (frames - excerpt_frames) * (2 * i + 1) / (2 * excerpt_count)
    excerpt = plain[first * frame_size..(first + excerpt_frames) * frame_size]
    sampled_size += max(piece.encode(excerpt, layout, method).size - start_size, 0)
  }

  sampled_steps = excerpt_count * excerpt_steps
  if sampled_size >= sampled_steps * frame_size { return plain.size }
  min(start_size + sampled_size * (frames - 1) / sampled_steps, plain.size)
}
