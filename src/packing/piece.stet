// A piece of a recording as it's sent. It holds all that's needed to unpack it.
must not panic

import crc
import ./layout { Layout, PieceSize }
import ./runs

pub type Method = plain | runs

// What a piece says about itself. The size and the checksum are those of its plain form.
pub data Label { method: Method, layout: Layout, size: PieceSize, checksum: u32 }

pub data Piece { label: Label, payload: List<u8> }

// Whether these bytes can be a piece: they're whole frames, and not too many.
pub fn fits(plain: [u8], layout: Layout) -> Bool {
  PieceSize.of(plain.size) is not none and plain.size % layout.frame_size() == 0
}

// Packs by `method`, but returns the plain form unless that makes the piece smaller.
pub fn pack(plain: [u8], layout: Layout, method: Method) -> Piece {
  require fits(plain, layout)

  // No piece is sent larger than its plain form.
  claim result.payload.size <= plain.size
  claim if result.label.method is :plain {
    result.payload == plain
  } else {
    result.label.method == method and result.payload.size < plain.size
  }

  label = Label { method, layout, size: plain.size, checksum: crc.crc32(0, plain) }
  payload = encode(plain, layout, method)
  if method is not :plain and payload.size < plain.size { return Piece { label, payload } }
  Piece { label: Label { ..label, method: :plain }, payload: plain }
}

// Returns the plain form, or none if the piece is damaged.
pub fn Piece.unpack(self) -> List<u8>? {
  claim if result is some(plain) {
    plain.size == @label.size and crc.crc32(0, plain) == @label.checksum
  }

  plain = try decode(@payload, @label)
  if plain.size == @label.size and crc.crc32(0, plain) == @label.checksum { plain } else { none }
}

fn encode(plain: [u8], layout: Layout, method: Method) -> List<u8> {
  require fits(plain, layout)

  match method {
    :plain => plain
    :runs => runs.pack(plain, layout.frame_size())
  }
}

fn decode(payload: [u8], label: Label) -> List<u8>? {
  match label.method {
    :plain => payload
    :runs => runs.unpack(payload, label.layout.frame_size(), label.size)
  }
}
