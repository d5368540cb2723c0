// How a piece's bytes hold its samples: a frame has one little-endian sample for each channel.
must not panic

pub const max_piece_size = 256 << 10

pub type PieceSize = Int where 0 <= it <= max_piece_size
pub type Width = Int where 1 <= it <= 4          // the bytes in a sample
pub type Channels = Int where 1 <= it <= 65_535  // as many as a WAV file can declare
pub type FrameSize = Int where 1 <= it <= max_piece_size

pub data Layout { width: Width, channels: Channels }

// The layout of anything that isn't known to be samples, such as a file's header.
pub const single_bytes: Layout = Layout { width: 1, channels: 1 }

pub fn Layout.frame_size(self) -> FrameSize { @width * @channels }
