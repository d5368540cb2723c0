// A recorder that writes straight into the shared folder, for tests of growing recordings.
import io
import random
import ./wav_files { Fmt }

// Three 16-bit channels.
pub const rate = 44_100
pub const frame_size = 6

// What a recorder does about its header's sizes while it runs.
pub type Style = leaves_sizes | updates_wav | updates_rf64

// Any part of one endless run of noise, whose period isn't a whole number of frames.
pub fn noise(start: Size, end: Size) -> List<u8> {
  var bytes = List<u8>()
  while start + bytes.size < end {
    at = (start + bytes.size) % period.size
    bytes.extend(period[at..].first_items(end - start - bytes.size))
  }

  bytes
}

const period: List<u8> = random_bytes(65_537)

fn random_bytes(count: Size) -> List<u8> {
  var rng = random.new(1)
  List.filled_by(count, _ => u8(rng.below(256)))
}

// What an excerpt of a recorder's file should save.
pub fn excerpt(first: Size, end: Size, channels: [Int] = [1, 2, 3]) -> List<u8> {
  var file = Fmt { rate, channels: u16(channels.size) }.header(2 * channels.size * (end - first))
  for frame in noise(first * frame_size, end * frame_size).chunks(frame_size) {
    for channel in channels { file.extend(frame[2 * channel - 2..2 * channel]) }
  }

  file
}

// It has written `data_size` bytes of noise to lab/`name`, and `tail_size` after those.
pub data Recorder { name: Text, style: Style, data_size: Size, tail_size: Size = 0 }

pub fn Recorder.contents(self) -> List<u8> {
  var head = @true_header()
  if @style is :leaves_sizes {
    for at in [4, 40] { head.store_le32(at, 0) }
  }

  head + noise(0, @data_size)
}

fn Recorder.true_header(self) -> List<u8> {
  format = Fmt { rate, channels: 3 }
  if @style is :updates_rf64 { return format.rf64_header(@data_size, @tail_size) }
  format.header(@data_size, @tail_size)
}

pub fn Recorder.file_size(self) -> Size { @true_header().size + @data_size + @tail_size }

pub fn Recorder.write_at(self, at: Size, bytes: [u8]) {
  io.Folder.open_to_edit("lab").open_to_write(@name).write_at(at, bytes)
}

pub fn Recorder.add(edit self, frames: Size) {
  end = @data_size + frames * frame_size
  @write_at(@file_size(), noise(@data_size, end))
  @data_size = end
  if @style is not :leaves_sizes { @write_sizes() }
}

pub fn Recorder.add_cues(edit self) {
  cues = wav_files.cues()
  @write_at(@file_size(), cues)
  @tail_size += cues.size
}

pub fn Recorder.cut_to(self, size: Size) {
  io.Folder.open_to_edit("lab").open_to_write(@name).resize(size)
}

pub fn Recorder.write_sizes(self) { @write_at(0, @true_header()) }
