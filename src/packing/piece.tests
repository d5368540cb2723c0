import ./layout { Width }
import ./signals

const mono: Layout = Layout { width: 2, channels: 1 }

type Few = Int where 1 <= it <= 5

fn decode(payload: [u8], label: Label) -> List<u8>? {
  var workspace = Workspace.new()
  workspace.decode(payload, label)
}

// This leaves out `pack`, whose plain form would stand in for most generated inputs.
test "every method restores any bytes" (
  bytes: List<u8>,
  width: Width,
  channels: Few,
  method: Method,
) {
  layout = Layout { width, channels }
  plain = bytes + List.filled(layout.frame_size() - bytes.size % layout.frame_size(), u8(0x80))
  label = Label { method, layout, size: plain.size, checksum: 0 }
  expect decode(encode(plain, layout, method), label) == plain
}

test "silence shrinks" {
  plain = signals.silence(4000)
  piece = pack(plain, mono, each(Method.all.filter(method => method is not :plain)))
  expect piece.payload.size < plain.size / 50
  expect piece.unpack() == plain
}

test "a piece that would grow is sent plain" {
  plain = signals.noise(4000)
  piece = pack(plain, mono, each(Method.all))
  expect piece.label.method is :plain and piece.payload == plain
  expect piece.unpack() == plain
}

test "a flipped bit never gives wrong samples" {
  plain = signals.silence(200) + signals.noise(20)
  piece = pack(plain, mono, each(Method.all))
  for bit in 0..8 * piece.payload.size {
    var damaged = copy piece
    damaged.payload[bit / 8] ^= u8(1) << (bit % 8)
    unpacked = damaged.unpack()
    expect unpacked is none or unpacked == plain
  }
}

test "differences shrink a slow track, which runs can't" {
  plain = signals.tongue(4000)
  piece = pack(plain, mono, :differences)
  expect piece.payload.size < plain.size / 3
  expect piece.unpack() == plain
  expect pack(plain, mono, :runs).label.method is :plain
}

test "a payload that's cut short or too long is refused" {
  piece = pack(signals.silence(200) + signals.noise(20), mono, each(Method.all))
  expect Piece { ..piece, payload: piece.payload + [0] }.unpack() is none
  for size in 0..piece.payload.size {
    expect Piece { ..piece, payload: piece.payload[..size] }.unpack() is none
  }
}

test "prediction packs speech tighter than differences do" {
  plain = signals.speech(4000)
  piece = pack(plain, mono, :prediction)
  expect piece.payload.size < pack(plain, mono, :differences).payload.size * 3 / 4
  expect piece.unpack() == plain
}

test "samples that swing between the ends of their range are restored" {
  layout = Layout { width: each(1..=4), channels: 2 }
  lowest = List.filled(layout.width - 1, u8(0)) + [0x80]
  highest = lowest.map(byte => ~byte)
  plain =
    List.filled_by(300, i => if i % 3 == 0 { lowest } else { highest }).flat_map(sample => sample)
  method = each(Method.all)
  label = Label { method, layout, size: plain.size, checksum: 0 }
  expect decode(encode(plain, layout, method), label) == plain
}

test "the widest frame is restored" {
  set_time_limit(120s)
  layout = Layout { width: 1, channels: 65_535 }
  plain = signals.silence(2 * 65_535)
  method = each(Method.all)
  label = Label { method, layout, size: plain.size, checksum: 0 }
  expect decode(encode(plain, layout, method), label) == plain
}

test "a piece doesn't depend on what its workspace was used for before" (
  pieces: [(u8, Width, Few, Method); 3],
) {
  var packer = Workspace.new(), unpacker = Workspace.new()
  for (count, width, channels, method) in pieces {
    layout = Layout { width, channels }
    plain = List.filled_by((600 + Int(count)) * layout.frame_size(), i => {
      if i % width == 0 { count +% u8.wrap(i / 50) } else { count }
    })

    piece = packer.pack(plain, layout, method)
    expect piece == pack(plain, layout, method)
    expect unpacker.unpack(piece) and unpacker.plain_form(piece) == plain
    packer.reuse(piece)
  }
}
