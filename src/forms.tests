// WAV and RF64 files for tests, put together chunk by chunk.

// With its padding. `size` is what it says of itself, if that isn't the truth.
pub fn chunk(name: Str, body: [u8], size: u32? = none) -> List<u8> {
  concat([name, (size else u32(body.size)).le_bytes(), body, List.filled(body.size % 2, u8(0))])
}

pub fn riff(chunks: [u8]) -> List<u8> { chunk("RIFF", concat(["WAVE", chunks])) }

// The ds64 chunk gives `data_size`.
pub fn rf64(data_size: u64, chunks: [u8]) -> List<u8> {
  sizes = concat([u64(40 + chunks.size).le_bytes(), data_size.le_bytes(), [u8(0); 12]])
  concat(["RF64", [u8(0xff); 4], "WAVE", chunk("ds64", sizes), chunks])
}

pub data Fmt { tag: u16 = 1, channels: u16 = 1, rate: u32 = 10, width: u16 = 2, bits: u16? = none }

pub fn Fmt.chunk(self, extension: [u8] = []) -> List<u8> {
  var body = List<u8>()
  body.put_le16(@tag)
  body.put_le16(@channels)
  body.put_le32(@rate)
  body.put_le32(@rate *% u32(@width * @channels))
  body.put_le16(@width * @channels)
  body.put_le16(@bits else (8 * @width))
  chunk("fmt ", concat([body, extension]))
}

pub fn Fmt.extensible_chunk(self, speakers: u32 = 3) -> List<u8> {
  guid: [u8; 14] = [0, 0, 0, 0, 16, 0, 128, 0, 0, 170, 0, 56, 155, 113]
  Fmt { ..self, tag: 0xfffe, bits: none }.chunk(concat([
    u16(22).le_bytes(),
    (@bits else (8 * @width)).le_bytes(),
    speakers.le_bytes(),
    @tag.le_bytes(),
    guid,
  ]))
}

// With the usual header of 44 bytes.
pub fn Fmt.file(self, samples: [u8]) -> List<u8> { riff(@chunk() + chunk("data", samples)) }

pub fn cues() -> List<u8> { chunk("cue ", List.filled(28, u8(1))) }

pub const steps_fmt = Fmt { channels: 3, rate: 44_100 }

// The samples of the ticket's steps.wav, in these frames and channels.
pub fn steps(first: Int = 0, end: Int = 88_200, channels: [Int] = [1, 2, 3]) -> List<u8> {
  var samples = List<u8>()
  for frame in first..end {
    for channel in channels {
      samples.put_le16(u16(frame % 10_000 + 10_000 * (channel - 1)))
    }
  }

  samples
}
