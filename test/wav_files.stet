// WAV and RF64 files for tests, put together chunk by chunk. Nothing here comes from
// src/wav.stet, which these files are to check.

// With its padding. `size` is what it says of itself, if that isn't the truth.
pub fn chunk(name: Str, body: [u8], size: u32? = none) -> List<u8> {
  concat([name, (size else u32(body.size)).le_bytes(), body, List.filled(body.size % 2, u8(0))])
}

pub fn riff(chunks: [u8]) -> List<u8> { chunk("RIFF", concat(["WAVE", chunks])) }

// The ds64 chunk gives `data_size`.
pub fn rf64(data_size: u64, chunks: [u8]) -> List<u8> {
  sizes = concat([u64(40 + chunks.size).le_bytes(), data_size.le_bytes(), [u8(0); 12]])
  concat(["RF64", [u8(0xff); 4], "WAVE", chunk("ds64", sizes), chunks])
}

pub data Fmt { tag: u16 = 1, channels: u16 = 1, rate: u32 = 10, width: u16 = 2, bits: u16? = none }

pub fn Fmt.chunk(self, extension: [u8] = []) -> List<u8> {
  var body = List<u8>()
  body.put_le16(@tag)
  body.put_le16(@channels)
  body.put_le32(@rate)
  body.put_le32(@rate *% u32(@width * @channels))
  body.put_le16(@width * @channels)
  body.put_le16(@bits else (8 * @width))
  chunk("fmt ", concat([body, extension]))
}

pub fn Fmt.extensible_chunk(self, speakers: u32 = 3) -> List<u8> {
  guid: [u8; 14] = [0, 0, 0, 0, 16, 0, 128, 0, 0, 170, 0, 56, 155, 113]
  Fmt { ..self, tag: 0xfffe, bits: none }.chunk(concat([
    u16(22).le_bytes(),
    (@bits else (8 * @width)).le_bytes(),
    speakers.le_bytes(),
    @tag.le_bytes(),
    guid,
  ]))
}

// The usual 44 bytes that come before `data_size` bytes of samples. `tail_size` more follow those.
pub fn Fmt.header(self, data_size: Size, tail_size: Size = 0) -> List<u8> {
  chunks = concat(["WAVE", @chunk(), chunk("data", [], size: u32(data_size))])
  chunk("RIFF", chunks, size: u32(chunks.size + data_size + tail_size))
}

// The same for an RF64 file, in 80 bytes.
pub fn Fmt.rf64_header(self, data_size: Size, tail_size: Size = 0) -> List<u8> {
  var header = rf64(u64(data_size), @chunk() + chunk("data", [], size: 0xffff_ffff))
  header.store_le64(20, u64(header.size - 8 + data_size + tail_size))
  header.store_le64(36, u64(data_size / (@width * @channels)))
  header
}

// With the usual header, and any padding.
pub fn Fmt.file(self, samples: [u8]) -> List<u8> {
  padding = List.filled(samples.size % 2, u8(0))
  concat([@header(samples.size, padding.size), samples, padding])
}

pub fn cues() -> List<u8> { chunk("cue ", List.filled(28, u8(1))) }

pub const steps_fmt = Fmt { channels: 3, rate: 44_100 }

// Some frames and channels of two seconds in `steps_fmt`. Each channel counts the frames up to
// 10,000 and again, in a range of its own, so a sample shows where it came from.
pub fn steps(first: Int = 0, end: Int = 88_200, channels: [Int] = [1, 2, 3]) -> List<u8> {
  var samples = List<u8>()
  for frame in first..end {
    for channel in channels {
      samples.put_le16(u16(frame % 10_000 + 10_000 * (channel - 1)))
    }
  }

  samples
}
