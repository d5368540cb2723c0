// The serial forms of differences and prediction, which have fixed and Rice codes. Each channel in
// turn has its first sample, and then the steps from there.
must not panic

import cursor
import cursor/low_bits { Reader, Writer }
import ./bit_codes { Coding, Damaged }
import ./differences { steps_in }
import ./fields { has_field }
import ./layout { Layout, PieceSize, agree, all_channels_are_everything, max_piece_size }
import ./prediction
import ./serial { leads_to, payload_of }
import ./tracks { track_in }

const first_sample_bits = 32

spec fn has_track(data: [u8], at: Int, coding: Coding, track: [i32]) -> Bool {
  opaque
  track.size > 0 and has_field(data, at, first_sample_bits, u64.wrap(track[0])) and match coding {
    :fixed => bit_codes.has_numbers(data, at + first_sample_bits, :fixed, steps_in(track))
    :rice => prediction.has_steps(data, at + first_sample_bits, steps_in(track))
  }
}

spec fn track_end(data: [u8], at: Int, coding: Coding, track: [i32]) -> Int {
  opaque
  match coding {
    :fixed => bit_codes.numbers_end(data, at + first_sample_bits, :fixed, steps_in(track))
    :rice => prediction.steps_end(data, at + first_sample_bits, steps_in(track))
  }
}

spec fn track_start(data: [u8], coding: Coding, plain: [u8], layout: Layout, channel: Int) -> Int {
  require 0 <= channel <= layout.channels, plain.size <= max_piece_size
  decreases channel

  if channel == 0 { return 0 }
  track_end(
    data,
    track_start(data, coding, plain, layout, channel - 1),
    coding,
    track_in(plain, layout, channel - 1),
  )
}

spec fn has_tracks(data: [u8], coding: Coding, plain: [u8], layout: Layout, count: Int) -> Bool {
  require count <= layout.channels, plain.size <= max_piece_size

  every channel in 0..count {
    has_track(
      data,
      track_start(data, coding, plain, layout, channel),
      coding,
      track_in(plain, layout, channel),
    )
  }
}

// Whether the payload is a way to write `plain`.
pub spec fn describes(payload: [u8], coding: Coding, plain: [u8], layout: Layout) -> Bool {
  plain.size <= max_piece_size
    and has_tracks(payload, coding, plain, layout, layout.channels)
    and (track_start(payload, coding, plain, layout, layout.channels) + 7) / 8 == payload.size
}

pub fn pack(plain: [u8], layout: Layout, coding: Coding) -> List<u8> {
  require layout.frame_size() <= plain.size <= max_piece_size
  claim describes(result, coding, plain, layout)

  var writer = Writer.new()
  for channel in 0..layout.channels {
    invariant every data: [u8] {
      if leads_to(writer, data) {
        has_tracks(data, coding, plain, layout, channel)
          and writer.position() == track_start(data, coding, plain, layout, channel)
      }
    }

    write_track(edit writer, coding, tracks.read(plain, layout, channel))
  }

  serial.finish(writer)
}

fn write_track(edit writer: Writer, coding: Coding, track: [i32]) {
  spec at = (old writer).position()
  require track.size > 0
  claim every data: [u8] {
    if leads_to(writer, data) {
      leads_to(old writer, data)
        and has_track(data, at, coding, track)
        and writer.position() == track_end(data, at, coding, track)
    }
  }

  serial.put(edit writer, track[0], first_sample_bits)
  steps = differences.steps_of(track)
  match coding {
    :fixed => bit_codes.write(edit writer, :fixed, steps)
    :rice => prediction.write(edit writer, steps)
  }
}

pub fn unpack(payload: [u8], layout: Layout, size: PieceSize, coding: Coding) -> List<u8>
    fails Damaged | cursor.Error {
  claim every original: [u8] {
    if 0 < original.size == size
        and size % layout.frame_size() == 0
        and describes(payload, coding, original, layout) {
      succeeds and result == original
    }
  }

  var plain = List.filled(size, u8(0)), reader = serial.start(payload)
  if size == 0 or size % layout.frame_size() != 0 { fail Damaged {} }
  frames = size / layout.frame_size()
  for channel in 0..layout.channels {
    invariant every original: [u8] {
      if original.size == size and describes(payload, coding, original, layout) {
        agree(plain, original, layout, channel)
          and reader.position == track_start(payload, coding, original, layout, channel)
      }
    }

    tracks.write(edit plain, layout, channel, read_track(edit reader, coding, frames))
  }

  prove every original: [u8] {
    if original.size == size and describes(payload, coding, original, layout) { plain == original }
  } by {
    all_channels_are_everything(plain, original, layout)
  }

  if not serial.is_at_end(reader) { fail Damaged {} }
  plain
}

fn read_track(edit reader: Reader, coding: Coding, size: PieceSize) -> List<i32>
    fails Damaged | cursor.Error {
  spec data = payload_of(old reader)
  spec at = old reader.position
  require size > 0
  claim payload_of(reader) == data
  claim if succeeds { result.size == size }
  claim every original: [i32] {
    if original.size == size and has_track(data, at, coding, original) {
      succeeds and result == original and reader.position == track_end(data, at, coding, original)
    }
  }

  first = i32.wrap(serial.next(edit reader, first_sample_bits))
  steps = match coding {
    :fixed => bit_codes.read(edit reader, :fixed, size - 1)
    :rice => prediction.read(edit reader, size - 1)
  }

  differences.track_of(first, steps)
}
