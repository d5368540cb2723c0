// Finds where a file's samples are, and cuts the file into pieces.
//
// A mistake about a file's format can only cost time, since any layout restores any bytes.
must not panic

import ./packing/layout { Channels, Layout, Width, max_piece_size, single_bytes }

// The samples lie from `start` to `end`. What's around them, such as a header, is sent as bytes.
// No piece has more than `max_frames` of them.
pub type Outline {
  pub readonly size: Size,
  start: Size,
  end: Size,
  layout: Layout,
  max_frames: Size = max_piece_size,
} where start <= end <= size and max_frames > 0

// The part of a file that makes one piece.
pub data Span { start: Size, size: Size, layout: Layout }

// `head` is the beginning of a file of `size` bytes.
pub fn Outline.of(head: [u8], size: Size) -> Outline {
  claim result.size == size

  wav_outline(head, size) else Outline { size, start: 0, end: size, layout: single_bytes }
}

// For a file whose samples are known to lie from `start` to `end`.
pub fn Outline.around(
  start: Size,
  end: Size,
  size: Size,
  layout: Layout,
  max_frames: Size,
) -> Outline {
  require start <= end <= size, max_frames > 0

  Outline { size, start, end, layout, max_frames }
}

fn wav_outline(head: [u8], size: Size) -> Outline? {
  if not (head.starts_with("RIFF") or head.starts_with("RF64")) { return none }
  if try head.slice(8, 12) != "WAVE" { return none }

  var at = 12, layout: Layout? = none
  while at < head.size {
    chunk_size = Int(try head.le32(at + 4))
    start = at + 8
    if head[at..].starts_with("fmt ") { layout = layout_of(head[start..]) }
    if head[at..].starts_with("data") and start <= size {
      // A recorder that was interrupted, or that wrote over 4 GB, leaves one of these for a size.
      end = if chunk_size is 0 | 0xffff_ffff { size } else { min(start + chunk_size, size) }
      return Outline { size, start, end, layout: try layout }
    }

    at = start + chunk_size + chunk_size % 2
  }

  none
}

fn layout_of(format: [u8]) -> Layout? {
  channels = try Channels.of(try format.le16(2))
  frame_size = Int(try format.le16(12))
  if frame_size % channels != 0 { return none }
  Layout { width: try Width.of(frame_size / channels), channels }
}

// Returns the piece that begins at `at`. That may be anywhere, even inside a frame, since a resumed
// download goes on from whatever its client has.
pub fn Outline.span_at(self, at: Size) -> Span {
  require at < @size

  // Going from span to span covers the rest of the file, with no gap and no overlap.
  claim result.start == at and 0 < result.size <= max_piece_size and at + result.size <= @size
  claim result.size % result.layout.frame_size() == 0

  if at < @start { return bytes_between(at, @start) }
  frame_size = @layout.frame_size()
  if @end - at < frame_size { return bytes_between(at, @size) }
  into_frame = (at - @start) % frame_size
  if into_frame > 0 { return bytes_between(at, at + frame_size - into_frame) }
  frames = min(min(@end - at, max_piece_size) / frame_size, @max_frames)
  Span { start: at, size: frames * frame_size, layout: @layout }
}

fn bytes_between(start: Size, end: Size) -> Span {
  require start < end

  Span { start, size: min(end - start, max_piece_size), layout: single_bytes }
}
