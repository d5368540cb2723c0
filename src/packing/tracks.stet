// Takes one channel's samples out of a piece's frames, and puts them back.
must not panic

import ./layout { Layout, Width, agree, agree_at, is_no_worse, max_piece_size, place_of }

// One channel's samples.
pub spec fn track_in(plain: [u8], layout: Layout, channel: Int) -> [i32] {
  opaque

  require 0 <= channel < layout.channels, plain.size <= max_piece_size
  claim result.size == plain.size / layout.frame_size() and is_track(result, plain, layout, channel)

  range_list(0, plain.size / layout.frame_size())
    .map(frame => load(plain, place_of(layout, channel, frame), layout.width))
}

pub spec fn is_track(track: [i32], plain: [u8], layout: Layout, channel: Int) -> Bool {
  track.size == plain.size / layout.frame_size() and every frame in 0..track.size {
    is_sample(track[frame], plain, place_of(layout, channel, frame), layout.width)
  }
}

spec fn is_sample(sample: i32, plain: [u8], at: Int, width: Width) -> Bool {
  0 <= at <= plain.size - width
    and every i in 0..width { plain[at + i] == u8.wrap(sample >> (8 * i)) }
}

pub fn read(plain: [u8], layout: Layout, channel: Int) -> List<i32> {
  require 0 <= channel < layout.channels
  claim result.size == plain.size / layout.frame_size()
  claim if plain.size <= max_piece_size { result == track_in(plain, layout, channel) }

  frame_size = layout.frame_size()
  first = channel * layout.width
  List.filled_by(plain.size / frame_size, i => load(plain, first + i * frame_size, layout.width))
}

pub fn write(edit plain: [u8], layout: Layout, channel: Int, track: [i32]) {
  require 0 <= channel < layout.channels, track.size == plain.size / layout.frame_size()
  claim every original: [u8] {
    if is_track(track, original, layout, channel) and agree(old plain, original, layout, channel) {
      agree(plain, original, layout, channel + 1)
    }
  }

  frame_size = layout.frame_size()
  first = channel * layout.width
  for i, sample in track {
    invariant every original: [u8] {
      if is_track(track, original, layout, channel) and original.size == plain.size {
        is_no_worse(plain, old plain, original) and every frame in 0..i {
          agree_at(plain, original, place_of(layout, channel, frame), layout.width)
        }
      }
    }

    store(edit plain, first + i * frame_size, layout.width, sample)
  }
}

// As in a WAV file, a sample of one byte is unsigned, and a wider one is signed.
inline fn load(bytes: [u8], at: Int, width: Width) -> i32 {
  require 0 <= at <= bytes.size - width
  claim is_sample(result, bytes, at, width)

  match width {
    1 => bytes[at]
    2 => i16.wrap(bytes.load_le16(at))
    3 => i32(i8.wrap(bytes[at + 2])) * 0x1_0000 + bytes.load_le16(at)
    else => i32.wrap(bytes.load_le32(at))
  }
}

inline fn store(edit bytes: [u8], at: Int, width: Width, sample: i32) {
  require 0 <= at <= bytes.size - width
  claim is_sample(sample, bytes, at, width)
  claim every i in 0..bytes.size { at <= i < at + width or bytes[i] == (old bytes)[i] }

  match width {
    1 => bytes[at] = u8.wrap(sample)
    2 => bytes.store_le16(at, u16.wrap(sample))
    3 => {
      bytes.store_le16(at, u16.wrap(sample))
      bytes[at + 2] = u8.wrap(sample >> 16)
    }
    else => bytes.store_le32(at, u32.wrap(sample))
  }
}
