// How a piece's bytes hold its samples: a frame has one little-endian sample for each channel.
must not panic

pub const max_piece_size = 256 << 10

pub type PieceSize = Int where 0 <= it <= max_piece_size
pub type Width = Int where 1 <= it <= 4          // the bytes in a sample
pub type Channels = Int where 1 <= it <= 65_535  // as many as a WAV file can declare
pub type FrameSize = Int where 1 <= it <= max_piece_size

pub data Layout { width: Width, channels: Channels }

// The layout of anything that isn't known to be samples, such as a file's header.
pub const single_bytes: Layout = Layout { width: 1, channels: 1 }

pub fn Layout.frame_size(self) -> FrameSize { @width * @channels }

// ## For proofs that bytes are restored

// Where a sample begins.
pub spec fn place_of(layout: Layout, channel: Int, frame: Int) -> Int {
  frame * layout.frame_size() + channel * layout.width
}

pub spec fn agree_at(bytes: [u8], original: [u8], at: Int, size: Int) -> Bool {
  every i in at..at + size {
    0 <= i < bytes.size == original.size and bytes[i] == original[i]
  }
}

// Whether the first few channels are the original's.
pub spec fn agree(bytes: [u8], original: [u8], layout: Layout, channels: Int) -> Bool {
  bytes.size == original.size and every channel in 0..channels {
    every frame in 0..bytes.size / layout.frame_size() {
      agree_at(bytes, original, place_of(layout, channel, frame), layout.width)
    }
  }
}

// Whether each byte that has changed is now the original's.
pub spec fn is_no_worse(bytes: [u8], before: [u8], original: [u8]) -> Bool {
  bytes.size == before.size == original.size
    and every i in 0..bytes.size { bytes[i] == before[i] or bytes[i] == original[i] }
}

pub proof fn samples_cover_frames(layout: Layout, frames: Int, at: Int) {
  spec (channel, frame) = (at % layout.frame_size() / layout.width, at / layout.frame_size())

  require 0 <= at < frames * layout.frame_size()

  claim 0 <= channel < layout.channels and 0 <= frame < frames
  claim place_of(layout, channel, frame) <= at < place_of(layout, channel, frame) + layout.width
}

pub proof fn all_channels_are_everything(bytes: [u8], original: [u8], layout: Layout) {
  require agree(bytes, original, layout, layout.channels), bytes.size % layout.frame_size() == 0
  claim bytes == original

  prove every at in 0..bytes.size { bytes[at] == original[at] } by {
    samples_cover_frames(layout, bytes.size / layout.frame_size(), at)
  }
}
