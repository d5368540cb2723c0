// A piece of a recording as it's sent. It holds all that's needed to unpack it.
must not panic

import crc
import cursor
import cursor/low_bits { Reader, Writer }
import ./bit_codes { Damaged }
import ./differences
import ./lanes/blocks
import ./lanes/grid { Grid }
import ./lanes/lanes
import ./lanes/planes
import ./layout { Layout, PieceSize, max_piece_size }
import ./prediction
import ./runs
import ./tracks

const first_sample_bits = 32

// `planes` and `lanes` are far quicker forms of differences and prediction, for long tracks and for
// clients that know them.
pub type Method = plain | runs | differences | prediction | planes | lanes

// What a user is told that a method is.
pub table kind_of(method: Method) -> Method {
  :planes => :differences
  :lanes  => :prediction
  else    => method
}

// What a piece says about itself. The size and the checksum are those of its plain form.
pub data Label { method: Method, layout: Layout, size: PieceSize, checksum: u32 }

pub data Piece { label: Label, payload: List<u8> }

// Whether a payload is either the plain form that the label describes, or smaller than that.
pub spec fn Label.admits(self, payload: [u8]) -> Bool {
  if @method is :plain { payload.size == @size } else { payload.size < @size }
}

// Memory that's used again for piece after piece, so that it stays in the cache and doesn't
// fragment the heap. `spare` becomes the next payload or plain form.
pub type Workspace { grid: Grid, writer: blocks.Writer, spare: List<u8> = [] }

pub fn Workspace.new() -> Workspace { Workspace { grid: Grid.new(), writer: blocks.Writer.new() } }

// Takes back the memory that `pack` put in a piece.
pub fn Workspace.reuse(edit self, take piece: Piece) {
  if piece.label.method is :planes | :lanes { @spare = piece.payload }
}

// Whether these bytes can be a piece: they're one or more whole frames, and not too many.
pub fn fits(plain: [u8], layout: Layout) -> Bool {
  0 < plain.size <= max_piece_size and plain.size % layout.frame_size() == 0
}

pub fn Label.of(plain: [u8], layout: Layout, method: Method) -> Label {
  require fits(plain, layout)
  claim result.method == method and result.layout == layout and result.size == plain.size

  Label { method, layout, size: plain.size, checksum: crc.crc32(0, plain) }
}

// Packs by `method`, but returns the plain form unless that makes the piece smaller.
pub fn pack(plain: [u8], layout: Layout, method: Method) -> Piece {
  require fits(plain, layout)
  claim result.payload.size <= plain.size

  var workspace = Workspace.new()
  workspace.pack(plain, layout, method)
}

pub fn Workspace.pack(edit self, plain: [u8], layout: Layout, method: Method) -> Piece {
  require fits(plain, layout)

  // No piece is sent larger than its plain form.
  claim result.label.size == plain.size and result.payload.size <= plain.size
  claim if result.label.method is :plain {
    result.payload == plain
  } else {
    result.label.method == method and result.payload.size < plain.size
  }

  // Runs, differences and prediction each have a proof. The tracks, the bit codes, planes and lanes
  // don't.
  tested claim result.unpack() == plain

  label = Label.of(plain, layout, method)
  payload = @encode(plain, layout, method)
  if method is not :plain and payload.size < plain.size { return Piece { label, payload } }
  Piece { label: Label { ..label, method: :plain }, payload: plain }
}

// Returns the plain form, or none if the piece is damaged.
pub fn Piece.unpack(self) -> List<u8>? {
  claim if result is some(plain) { @label.describes(plain) }

  var workspace = Workspace.new()
  if workspace.unpack(self) { workspace.plain_form(self) } else { none }
}

// Returns false if the piece is damaged. Otherwise `plain_form` has it, until the workspace's next
// use.
pub fn Workspace.unpack(edit self, piece: Piece) -> Bool {
  claim if result {
    @plain_form(piece).size == piece.label.size
      and crc.crc32(0, @plain_form(piece)) == piece.label.checksum
  }

  if piece.label.method is not :plain {
    @spare = @decode(piece.payload, piece.label) else return false
  }

  piece.label.describes(@plain_form(piece))
}

pub fn Workspace.plain_form(self, piece: Piece) -> [u8] {
  if piece.label.method is :plain { piece.payload } else { @spare }
}

pub fn Label.describes(self, plain: [u8]) -> Bool {
  plain.size == @size and crc.crc32(0, plain) == @checksum
}

// Packs by `method`, whatever size that comes to.
pub fn encode(plain: [u8], layout: Layout, method: Method) -> List<u8> {
  require fits(plain, layout)

  var workspace = Workspace.new()
  workspace.encode(plain, layout, method)
}

fn Workspace.encode(edit self, plain: [u8], layout: Layout, method: Method) -> List<u8> {
  require fits(plain, layout)

  match method {
    :plain => return plain
    :runs => return runs.pack(plain, layout.frame_size())
    :differences => return encode_tracks(plain, layout, bit_codes.write_fixed)
    :prediction => return encode_tracks(plain, layout, prediction.write)
    :planes => planes.pack(plain, layout, edit @grid, edit @spare)
    :lanes => lanes.pack(plain, layout, edit @grid, edit @writer, edit @spare)
  }

  @spare.take()
}

fn Workspace.decode(edit self, payload: [u8], label: Label) -> List<u8>? {
  match label.method {
    :plain => payload
    :runs => runs.unpack(payload, label.layout.frame_size(), label.size)
    :differences => decode_tracks(payload, label, bit_codes.read_fixed) catch _ { none }
    :prediction => decode_tracks(payload, label, prediction.read) catch _ { none }
    :planes | :lanes => {
      var plain = @spare.take()
      plain.truncate(label.size)
      plain.grow_to(label.size, 0)
      if not fits(plain, label.layout) { return none }
      if label.method is :planes {
        planes.unpack(payload, label.layout, edit @grid, edit plain) catch _ { return none }
      } else {
        lanes.unpack(payload, label.layout, edit @grid, edit plain) catch _ { return none }
      }

      plain
    }
  }
}

// Writes each channel in turn: its first sample, and then the steps from there.
fn encode_tracks(plain: [u8], layout: Layout, write_steps: fn(edit Writer, [i32])) -> List<u8> {
  require fits(plain, layout)

  var writer = Writer.new()
  for channel in 0..layout.channels {
    track = tracks.read(plain, layout, channel)
    writer.put(track[0], first_sample_bits)
    write_steps(edit writer, differences.steps_of(track))
  }

  writer.finish()
}

fn decode_tracks(
  payload: [u8],
  label: Label,
  read_steps: fn(edit Reader, PieceSize) -> List<i32> fails Damaged | cursor.Error,
) -> List<u8> {
  var plain = List.filled(label.size, u8(0)), reader = low_bits.reader(payload)
  if not fits(plain, label.layout) { fail Damaged {} }
  frame_count = label.size / label.layout.frame_size()
  for channel in 0..label.layout.channels {
    first = i32(reader.signed(first_sample_bits))
    track = differences.track_of(first, read_steps(edit reader, frame_count - 1))
    tracks.write(edit plain, label.layout, channel, track)
  }

  if reader.remaining() >= 8 { fail Damaged {} }
  plain
}
