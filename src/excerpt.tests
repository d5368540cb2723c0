import /test/wav_files { Fmt, chunk, cues, riff, steps, steps_fmt }
import ./packing/signals { noise }

fn excerpt_of(file: [u8], start: Str?, end: Str?, channels: Str? = none) -> Excerpt {
  source =
    wav.find_samples(file.size, (at, edit bytes) => bytes.copy_from(file[at..at + bytes.size]))
  asked = Selection.of(start, end, channels) catch e { panic("{e}") }
  Excerpt.of(source else panic("that's no recording"), asked)
}

// Checks that nothing outside the stretch is read, and returns the bytes and the number of reads.
fn Excerpt.part(self, file: [u8], at: Size, size: Size) -> (List<u8>, Int) {
  var bytes = List.filled(size, u8(0xee)), reads = 0
  frame_size = @source.format.layout.frame_size()
  @read(at, edit bytes, (from, edit into) => {
    expect @source.start + @first * frame_size <= from and into.size <= max_read_size
    expect from + into.size <= @source.start + @end * frame_size
    into.copy_from(file[from..from + into.size])
    reads += 1
  })

  (bytes, reads)
}

// Piece by piece, as a download reads it.
fn Excerpt.whole(self, file: [u8]) -> List<u8> {
  var saved = List<u8>()
  while saved.size < @outline().size {
    (bytes, reads) = @part(file, saved.size, @outline().span_at(saved.size).size)
    expect reads <= max_reads_per_piece
    saved.extend(bytes)
  }

  saved
}

test "an excerpt has the frames and channels that were asked for" {
  file = steps_fmt.file(steps())
  expect excerpt_of(file, "0.5", "0.75", "3,1").whole(file)
    == Fmt { ..steps_fmt, channels: 2 }.file(steps(22_050, 33_075, [3, 1]))
  expect excerpt_of(file, none, none, each(none, "1,2,3")).whole(file) == file
}

test "an odd number of bytes is padded" {
  file = Fmt { width: 1 }.file([10, 20, 30, 40, 50])
  saved = excerpt_of(file, "0.1", "0.4", each(none, "1")).whole(file)
  expect saved.size == 48 and saved[40..] == [3, 0, 0, 0, 20, 30, 40, 0]
}

test "there has to be a frame, and every channel" {
  file = Fmt { channels: 2 }.file(noise(20))
  (start, end) = each(("1", "2"), ("0.95", "2"), ("0.5", "0.54"), ("9".repeat(30), "9".repeat(31)))
  expect excerpt_of(file, start, end) fails :no_frames(Length { frames: 10, rate: 10 })
  expect excerpt_of(file, none, none, each("3", "1,3", "70000")) fails :no_channel(2)
}

test "one channel of very many comes in short pieces, of a few reads each" {
  channels = each(9, 300, 65_535)
  samples = noise(3 << 20)
  file = Fmt { channels: u16(channels), width: 1 }.file(samples)
  expect excerpt_of(file, none, none, "{channels}").whole(file) == Fmt { width: 1 }.file(
    List.filled_by(samples.size / channels, i => samples[(i + 1) * channels - 1])
  )
}

type Few = Int where 1 <= it <= 5
type Tenths = Int where 0 <= it <= 30

test "any part of an excerpt is that of a plain version, which cuts the samples one by one" (
  width: layout.Width,
  count: Few,
  choices: List<Few>,
  times: (Tenths, Tenths),
  places: (u16, u16),
) {
  (format, frames) = (Fmt { width: u16(width), channels: u16(count) }, 25)
  samples = noise(500).first_items(frames * count * width).map(byte => byte)
  file = riff(concat([cues(), format.chunk(), chunk("data", samples), cues()]))
  (start, end) = (times.0 % frames, times.0 % frames + 1 + times.1)
  listed = Set.of(choices.map(choice => 1 + choice % count)).keys()
  channels = if listed.is_empty() { List.filled_by(count, i => i + 1) } else { copy listed }
  var cut = List<u8>()
  for frame in samples.chunks(count * width).list()[start..min(end, frames)] {
    for channel in channels { cut.extend(frame.chunks(width).list()[channel - 1]) }
  }

  expected = Fmt { ..format, channels: u16(channels.size) }.file(cut)
  list: Text? = if listed.is_empty() { none } else { listed.map(channel => "{channel}").join(",") }
  excerpt = excerpt_of(file, "{start / 10}.{start % 10}", "{end / 10}.{end % 10}", list)
  expect excerpt.whole(file) == expected

  at = places.0 % expected.size
  size = places.1 % (expected.size - at + 1)
  expect excerpt.part(file, at, size).0 == expected[at..at + size]
}
