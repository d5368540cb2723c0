// The headers of WAV and RF64 recordings.
//
// Unlike an outline, which may guess, this decides what counts as a sample. So it refuses any file
// that it isn't sure of.
must not panic

import ./packing/layout { Channels, Layout, Width }

pub type Rate = Int where 1 <= it <= 0xffff_ffff  // frames a second

// `padded` is integers that an extensible header says don't fill their bytes.
pub type Coding = integers(bits: u16) | padded(bits: u16) | floats

pub data Format { rate: Rate, layout: Layout, coding: Coding } where layout.frame_size() <= 0xffff

// A recording's whole frames, which begin at byte `start` of its file. `surplus` counts the bytes
// that follow them.
pub data Samples { format: Format, start: Size, frames: Size, surplus: Size = 0 }
  where start + frames * format.layout.frame_size() <= 1 << 56

pub data Length { frames: Size, rate: Rate }

const integer_tag = 1
const float_tag = 3
const extensible_tag = 0xfffe

// In an extensible header, this follows one of the first two tags.
const guid_tail: [u8; 14] = [0, 0, 0, 0, 0x10, 0, 0x80, 0, 0, 0xaa, 0, 0x38, 0x9b, 0x71]

// What a 32-bit size holds if the true one is unknown, or doesn't fit.
const unknown_size = 0xffff_ffff

// One read is enough for most headers. No chunk matters beyond its first `max_peek` bytes.
const read_size = 4096
const max_peek = 48

// Returns none unless the file, of `size` bytes, is a recording of integers of 8 to 32 bits or of
// 32-bit floats. `read` fills a buffer from a position in it.
pub fn find_samples<E>(size: Size, read: fn(Size, edit [u8]) fails E) -> Samples? {
  // Only whole frames count, and all of them are in the file. The surplus is all the rest of it.
  claim if succeeds and result is some(found) {
    found.start + found.frames * found.format.layout.frame_size() + found.surplus == size
  }

  var buffer = List.filled(min(size, read_size), u8(0)), buffered_at: Size = 0
  read(0, edit buffer)
  is_rf64 = buffer.starts_with("RF64")
  if not (is_rf64 or buffer.starts_with("RIFF")) or try buffer.slice(8, 12) != "WAVE" {
    return none
  }

  var riff_size = u64(try buffer.le32(4)), long_data_size = u64(0), format: Format? = none
  var at: Size = 12
  while size - at >= 8 {
    if min(at + max_peek, size) > buffered_at + buffer.size {
      buffer.truncate(size - at)
      buffered_at = at
      read(at, edit buffer)
    }

    chunk = try buffer.slice(at - buffered_at, buffer.size)
    (chunk_size, rest, start) = (try size_of_chunk(chunk), try chunk.slice(8, chunk.size), at + 8)
    body = rest.first_items(chunk_size)
    if chunk.starts_with("fmt ") { format = format_of(body) }
    if chunk.starts_with("ds64") and is_rf64 {
      (riff_size, long_data_size) = (try body.le64(0), try body.le64(8))
    }

    if chunk.starts_with("data") {
      known = try format
      room = size - start
      is_empty = riff_size == size - 8 and size_of_chunk(rest) is some(next) and next <= room - 8
      data_size = if long_data_size > 0 {
        Int(min(long_data_size, u64(room)))
      } else if chunk_size is 0 | wav.unknown_size {
        // That's what a recorder leaves if it's cut off, but also if it had nothing to record.
        if is_empty { 0 } else { room }
      } else {
        min(chunk_size, room)
      }

      frames = data_size / known.layout.frame_size()
      surplus = room - frames * known.layout.frame_size()
      return Samples { format: known, start, frames, surplus }
    }

    at = try Size.of(start + chunk_size + chunk_size % 2)
  }

  none
}

// Returns none unless the bytes begin as a chunk does.
fn size_of_chunk(bytes: [u8]) -> Int? {
  claim if result is some(size) { 0 <= size <= unknown_size }

  if (try bytes.slice(0, 4)).all(byte => byte is ' '..='~') { Int(try bytes.le32(4)) } else { none }
}

fn format_of(body: [u8]) -> Format? {
  (channels, frame_size) = (try Channels.of(try body.le16(2)), Int(try body.le16(12)))
  if frame_size % channels != 0 { return none }
  layout = Layout { width: try Width.of(frame_size / channels), channels }
  var tag = try body.le16(0), bits = try body.le16(14)
  is_extensible = tag == extensible_tag
  if is_extensible {
    if try body.slice(26, 40) != guid_tail { return none }
    tag = try body.le16(24)

    // Some programs leave this as 0.
    valid_bits = try body.le16(18)
    if valid_bits > 0 { bits = valid_bits }
  }

  if not (8 <= bits <= 8 * layout.width) { return none }
  coding: Coding = match tag {
    wav.integer_tag if is_extensible and bits < 8 * layout.width => :padded(bits)
    wav.integer_tag => :integers(bits)
    wav.float_tag if bits == 32 => :floats
    else => return none
  }

  Format { rate: try Rate.of(try body.le32(4)), layout, coding }
}

// All that comes before `data_size` bytes of samples. If that's odd, a zero has to follow them.
pub fn Format.header(self, data_size: Size) -> List<u8> {
  format = @chunk()
  riff_size = 12 + format.size + data_size + data_size % 2
  if u32.of(riff_size) is some(size) {
    return concat(["RIFF", size.le_bytes(), "WAVE", format, "data", u32(data_size).le_bytes()])
  }

  var sizes = copy "ds64".bytes
  sizes.put_le32(28)
  for size in [riff_size + 36, data_size, data_size / @layout.frame_size()] {
    sizes.put_le64(u64(size))
  }

  sizes.put_le32(0)  // No other chunk is too large.
  unknown = u32(unknown_size).le_bytes()
  concat(["RF64", unknown, "WAVE", sizes, format, "data", unknown])
}

// Not every program reads an extensible header, so it's only used where no other would do.
fn Format.chunk(self) -> List<u8> {
  claim result.size <= 48

  (tag, size, bits): (u16, u32, u16) = match @coding {
    :integers(bits) => (integer_tag, 16, bits)
    :floats => (float_tag, 18, 32)
    :padded(_) => (extensible_tag, 40, u16(8 * @layout.width))
  }

  var chunk = copy "fmt ".bytes
  chunk.put_le32(size)
  chunk.put_le16(tag)
  chunk.put_le16(u16(@layout.channels))
  chunk.put_le32(u32(@rate))

  // Bytes a second are only a hint, and the recording's own header had no room for more.
  chunk.put_le32(u32.of(@rate * @layout.frame_size()) else unknown_size)
  chunk.put_le16(u16(@layout.frame_size()))
  chunk.put_le16(bits)
  if size >= 18 { chunk.put_le16(u16(size - 18)) }
  if @coding is :padded(valid_bits) {
    chunk.put_le16(valid_bits)
    chunk.put_le32(0)  // The speakers' positions wouldn't suit other channels.
    chunk.put_le16(integer_tag)
    chunk.extend(guid_tail)
  }

  chunk
}

pub fn Samples.length(self) -> Length { Length { frames: @frames, rate: @format.rate } }

// To three places, with halves rounded up.
pub fn Length.seconds(self) -> Text {
  thousandths = (2000 * (@frames % @rate) + @rate) / (2 * @rate)
  "{@frames / @rate + thousandths / 1000}.{(thousandths % 1000).zero_pad(3)}"
}
