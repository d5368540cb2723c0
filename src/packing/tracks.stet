// Takes one channel's samples out of a piece's frames, and puts them back.
must not panic

import ./layout { Layout, Width }

pub fn read(plain: [u8], layout: Layout, channel: Int) -> List<i32> {
  require 0 <= channel < layout.channels
  claim result.size == plain.size / layout.frame_size()

  frame_size = layout.frame_size()
  first = channel * layout.width
  List.filled_by(plain.size / frame_size, i => load(plain, first + i * frame_size, layout.width))
}

pub fn write(edit plain: [u8], layout: Layout, channel: Int, track: [i32]) {
  require 0 <= channel < layout.channels, track.size == plain.size / layout.frame_size()

  frame_size = layout.frame_size()
  first = channel * layout.width
  for i, sample in track {
    store(edit plain, first + i * frame_size, layout.width, sample)
  }
}

// As in a WAV file, a sample of one byte is unsigned, and a wider one is signed.
inline fn load(bytes: [u8], at: Int, width: Width) -> i32 {
  require 0 <= at <= bytes.size - width

  match width {
    1 => bytes[at]
    2 => i16.wrap(bytes.load_le16(at))
    3 => i32(i8.wrap(bytes[at + 2])) * 0x1_0000 + bytes.load_le16(at)
    else => i32.wrap(bytes.load_le32(at))
  }
}

inline fn store(edit bytes: [u8], at: Int, width: Width, sample: i32) {
  require 0 <= at <= bytes.size - width

  match width {
    1 => bytes[at] = u8.wrap(sample)
    2 => bytes.store_le16(at, u16.wrap(sample))
    3 => {
      bytes.store_le16(at, u16.wrap(sample))
      bytes[at + 2] = u8.wrap(sample >> 16)
    }
    else => bytes.store_le32(at, u32.wrap(sample))
  }
}
