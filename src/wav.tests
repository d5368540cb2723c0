import /test/wav_files { Fmt, chunk, cues, rf64, riff }

fn samples_of(file: [u8]) -> Samples? {
  find_samples(file.size, (at, edit bytes) => bytes.copy_from(file[at..at + bytes.size]))
}

fn extent_of(file: [u8]) -> (Int, Int)? {
  samples_of(file).map(found => (found.start, found.frames))
}

fn coding_of(format: [u8]) -> Coding? {
  samples_of(riff(concat([format, chunk("data", "abcd")])))?.format.coding
}

const stereo = Fmt { channels: 2 }
const ten_frames: [u8; 40] = [7; 40]

test "the usual header gives the format, and where the frames are" {
  format = Format { rate: 10, layout: Layout { width: 2, channels: 2 }, coding: :integers(16) }
  expect samples_of(stereo.file(ten_frames)) == Samples { format, start: 44, frames: 10 }
}

test "other chunks are no samples, wherever they are and however long" {
  padding = chunk("JUNK", List.filled(each(each(0..3), each(4000..4100), 300_001), u8(0)))
  file = riff(concat([padding, stereo.chunk(), padding, chunk("data", ten_frames), cues()]))
  expect extent_of(file) == (44 + 2 * padding.size, 10)
}

test "an RF64 file's size is in its ds64 chunk" {
  samples = chunk("data", ten_frames, size: each(0xffff_ffff, 0, 8))
  expect extent_of(rf64(40, concat([stereo.chunk(), samples, cues()]))) == (80, 10)

  head = rf64(20 << 30, stereo.chunk() + samples)
  found = find_samples(21 << 30, (_, edit bytes) => bytes[..head.size].copy_from(head))
  expect found?.frames == 5 << 30
}

test "all that follows a size that has wrapped at 4 GiB is surplus" {
  head = riff(Fmt { channels: 3 }.chunk() + chunk("data", [], size: 705_032_708))
  found = find_samples(5_000_000_048, (_, edit bytes) => bytes[..head.size].copy_from(head))
  expect found?.frames == 117_505_451 and found?.surplus == 4_294_967_298
}

test "a recording that was cut off has the whole frames up to its end" {
  chunks =
    concat([stereo.chunk(), chunk("data", ten_frames, size: each(0, 400, 0xffff_ffff)), "abc"])
  file = concat(["RIFF", u32(each(0, 36, 76, 79, 0xffff_ffff)).le_bytes(), "WAVE", chunks])
  expect extent_of(file) == (44, 10)
  expect extent_of(rf64(each(0, 400, 0xffff_ffff_ffff_ffff), chunks)) == (80, 10)
}

test "a header's size is believed if it fits in the file" {
  (size, frames) = each((40, 10), (8, 2), (0, 10), (41, 10), (0xffff_ffff, 10))
  for file in [
    riff(stereo.chunk() + chunk("data", ten_frames, size: u32(size))),
    rf64(u64(size), stereo.chunk() + chunk("data", ten_frames, size: 0xffff_ffff)),
  ] {
    expect samples_of(file)?.frames == frames
  }
}

test "a finished recording of nothing has no frames, though a chunk follows" {
  chunks = concat([stereo.chunk(), chunk("data", []), each([], cues())])
  expect extent_of(riff(chunks)) == (44, 0) and extent_of(rf64(0, chunks)) == (80, 0)
}

test "samples are integers of 8 to 32 bits, or 32-bit floats" {
  width = u16(each(1..=4))
  for format in [Fmt { width }.chunk(), Fmt { width }.extensible_chunk()] {
    expect coding_of(format) == Coding.integers(8 * width)
  }

  floats = Fmt { tag: 3, width: 4 }
  for format in [floats.chunk(), floats.extensible_chunk()] {
    expect coding_of(format) is some(:floats)
  }

  expect coding_of(Fmt { bits: 12 }.chunk()) == Coding.integers(12)
  expect coding_of(Fmt { width: 4, bits: 24 }.extensible_chunk()) == Coding.padded(24)
  expect coding_of(Fmt { bits: 0 }.extensible_chunk()) == Coding.integers(16)
}

test "no other kind of sample is taken for one of those" {
  format = each(
    Fmt { tag: 2 },
    Fmt { tag: 7, width: 1 },
    Fmt { tag: 3 },
    Fmt { tag: 3, width: 8 },
    Fmt { width: 8 },
    Fmt { width: 1, bits: 4 },
    Fmt { bits: 24 },
    Fmt { channels: 0 },
    Fmt { rate: 0 },
  )
  expect coding_of(format.chunk()) is none and coding_of(format.extensible_chunk()) is none

  var other_guid = stereo.extensible_chunk()
  other_guid[47] ^= 1
  expect coding_of(other_guid) is none and coding_of(Fmt { tag: 0xfffe }.chunk()) is none
}

test "nor is any other file a recording" {
  expect samples_of(
    each(
      [],
      copy "notes\n".bytes,
      stereo.file([])[..43],
      riff(stereo.chunk()),
      riff(chunk("data", ten_frames) + stereo.chunk()),
      riff(concat([stereo.chunk(), [u8(0); 8], chunk("data", ten_frames)])),
      concat(["RIFX", stereo.file(ten_frames)[4..]]),
    )
  ) is none
}

fn format_in(format: [u8]) -> Format {
  samples_of(riff(concat([format, chunk("data", [])])))?.format else panic("that's no format")
}

test "a header is the usual one, unless the samples are floats or padded" {
  plain = each(Fmt { width: 1 }, Fmt { channels: 7, width: 3 }, Fmt { rate: 96_000, width: 4 })
  expect format_in(each(plain.chunk(), plain.extensible_chunk())).header(21)
    == plain.file([0; 21])[..44]
  expect format_in(Fmt { bits: 12 }.chunk()).header(0) == Fmt { bits: 12 }.file([])
}

test "floats are marked as floats, and padded integers keep their bits" {
  (floats, padded) = (Fmt { tag: 3, width: 4 }, Fmt { width: 4, bits: 24 })
  expect format_in(floats.extensible_chunk()).header(0)
    == riff(floats.chunk([0, 0]) + chunk("data", []))
  expect format_in(padded.extensible_chunk()).header(0)
    == riff(padded.extensible_chunk(speakers: 0) + chunk("data", []))
}

test "a header is RF64 just when the file's size wouldn't fit in a WAV's" {
  bytes = Fmt { width: 1 }.chunk()
  largest = 0xffff_fffe - 36
  expect format_in(bytes).header(largest).le32(4) == 0xffff_fffe

  var expected = rf64(u64(largest + 1), bytes + chunk("data", [], size: 0xffff_ffff))
  expected.store_le64(20, u64(80 + largest + 2 - 8))
  expected.store_le64(36, u64(largest + 1))
  expect format_in(bytes).header(largest + 1) == expected
}

test "a header reads back, at any size" (
  width: layout.Width,
  channels: u8,
  rate: Rate,
  frames: u32,
) {
  format =
    format_in(Fmt { width: u16(width), channels: u16(channels) + 1, rate: u32(rate) }.chunk())
  data_size = frames * format.layout.frame_size()
  header = format.header(data_size)
  found = find_samples(
    header.size + data_size + data_size % 2,
    (_, edit bytes) => bytes[..header.size].copy_from(header),
  )
  expect found == Samples { format, start: header.size, frames, surplus: data_size % 2 }
}

test "seconds have three places, and halves go up" {
  for (frames, rate, seconds) in [
    (88_200, 44_100, "2.000"),
    (0, 1, "0.000"),
    (1, 2000, "0.001"),
    (1, 2001, "0.000"),
    (5, 2000, "0.003"),
    (1999, 2000, "1.000"),
    (1 << 56, 1, "72057594037927936.000"),
  ] {
    expect Length { frames, rate }.seconds() == seconds
  }
}
