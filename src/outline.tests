import ./packing/signals { silence, wav }

const stereo: Layout = Layout { width: 3, channels: 2 }

// The size and layout of each piece from `from` on.
fn cuts(file: [u8], from: Size = 0) -> List<(Int, Layout)> {
  outline = Outline.of(file.first_items(max_piece_size), file.size)
  var found = List<(Int, Layout)>(), at = from
  while at < file.size {
    span = outline.span_at(at)
    found.push((span.size, span.layout))
    at += span.size
  }

  found
}

test "a WAV file is its header, pieces of whole frames, and whatever follows" {
  expect cuts(wav(silence(150_000), 3, 2) + "notes".bytes)
    == [(44, single_bytes), (262_140, stereo), (37_860, stereo), (5, single_bytes)]
}

test "a cut inside a frame catches up with the frames" {
  expect cuts(wav(silence(30), 3, 2), from: 51) == [(5, single_bytes), (48, stereo)]
}

test "other chunks are stepped over, with their padding" {
  file = wav(silence(30), 3, 2)
  expect cuts(concat([file[..36], "LIST\u{3}\0\0\0abc\0", file[36..]]))
    == [(56, single_bytes), (60, stereo)]
}

test "samples whose size is missing or too large run to the end of the file" {
  var file = wav(silence(31), 3, 2)
  file.store_le32(40, each(0, 1000, 0xffff_ffff))
  expect cuts(file) == [(44, single_bytes), (60, stereo), (2, single_bytes)]
}

test "any other file is bytes" {
  expect cuts([]) == []
  expect cuts(silence(150_000)) == [(262_144, single_bytes), (37_856, single_bytes)]
  expect cuts(wav(silence(8), width: 8)) == [(60, single_bytes)]
  expect cuts(wav(silence(8), channels: 0)) == [(60, single_bytes)]
}

test "a damaged header still leaves the file covered" (at: u8, byte: u8, size: u8) {
  var file = wav(silence(106), 3, 2)
  file[at % 44] = byte
  expect cuts(file[..size]).sum(cut => cut.0) == size
}
