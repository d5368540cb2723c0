// A piece of a recording as it's sent. It holds all that's needed to unpack it.
must not panic

import crc
import ./channels
import ./lanes/blocks
import ./lanes/grid { Grid }
import ./lanes/lane_format
import ./lanes/lanes
import ./lanes/planes
import ./lanes/stretches { Source }
import ./layout { Layout, PieceSize, max_piece_size }
import ./runs

// `planes` and `lanes` are far quicker forms of differences and prediction, for long tracks and for
// clients that know them.
pub type Method = plain | runs | differences | prediction | planes | lanes

// What a user is told that a method is.
pub table kind_of(method: Method) -> Method {
  :planes => :differences
  :lanes  => :prediction
  else    => method
}

// What a piece says about itself. The size and the checksum are those of its plain form.
pub data Label { method: Method, layout: Layout, size: PieceSize, checksum: u32 }

pub data Piece { label: Label, payload: List<u8> }

// Whether a payload is either the plain form that the label describes, or smaller than that.
pub spec fn Label.admits(self, payload: [u8]) -> Bool {
  if @method is :plain { payload.size == @size } else { payload.size < @size }
}

// Whether a payload is a way to write `plain` by this method. Each method's module says what that
// means, and proves that its packer makes such a payload and that its unpacker restores `plain`.
spec fn is_packing(payload: [u8], method: Method, plain: [u8], layout: Layout) -> Bool {
  opaque
  match method {
    :plain => payload == plain
    :runs => runs.describes(payload, plain, layout.frame_size(), 0, plain.size)
    :differences => channels.describes(payload, :fixed, plain, layout)
    :prediction => channels.describes(payload, :rice, plain, layout)
    :planes => planes.describes(payload, Source { plain, layout })
    :lanes => lane_format.describes(payload, Source { plain, layout })
  }
}

// Whether this label and payload stand for `plain`.
pub spec fn Label.stands_for(self, payload: [u8], plain: [u8]) -> Bool {
  plain.size <= max_piece_size
    and fits(plain, @layout)
    and @describes(plain)
    and is_packing(payload, @method, plain, @layout)
}

// Memory that's used again for piece after piece, so that it stays in the cache and doesn't
// fragment the heap. `spare` becomes the next payload or plain form.
pub type Workspace { grid: Grid, writer: blocks.Writer, spare: List<u8> = [] }

pub fn Workspace.new() -> Workspace { Workspace { grid: Grid.new(), writer: blocks.Writer.new() } }

// Takes back the memory that `pack` put in a piece.
pub fn Workspace.reuse(edit self, take piece: Piece) {
  if piece.label.method is :planes | :lanes { @spare = piece.payload }
}

// Whether these bytes can be a piece: they're one or more whole frames, and not too many.
pub fn fits(plain: [u8], layout: Layout) -> Bool {
  0 < plain.size <= max_piece_size and plain.size % layout.frame_size() == 0
}

pub fn Label.of(plain: [u8], layout: Layout, method: Method) -> Label {
  require fits(plain, layout)
  claim result.method == method and result.layout == layout and result.describes(plain)

  Label { method, layout, size: plain.size, checksum: crc.crc32(0, plain) }
}

// Packs by `method`, but returns the plain form unless that makes the piece smaller.
pub fn pack(plain: [u8], layout: Layout, method: Method) -> Piece {
  require fits(plain, layout)
  claim result.payload.size <= plain.size

  var workspace = Workspace.new()
  workspace.pack(plain, layout, method)
}

pub fn Workspace.pack(edit self, plain: [u8], layout: Layout, method: Method) -> Piece {
  require fits(plain, layout)

  // No piece is sent larger than its plain form.
  claim result.label.size == plain.size and result.payload.size <= plain.size
  claim if result.label.method is :plain {
    result.payload == plain
  } else {
    result.label.method == method and result.payload.size < plain.size
  }

  // By any method, and whatever the workspace was used for before, every byte can be restored.
  claim result.label.stands_for(result.payload, plain)
  claim result.unpack() == plain

  label = Label.of(plain, layout, method)
  payload = @encode(plain, layout, method)
  if method is not :plain and payload.size < plain.size { return Piece { label, payload } }
  Piece { label: Label { ..label, method: :plain }, payload: plain }
}

// Returns the plain form, or none if the piece is damaged.
pub fn Piece.unpack(self) -> List<u8>? {
  claim if result is some(plain) { @label.describes(plain) }
  claim every original: [u8] {
    if @label.stands_for(@payload, original) { result == original }
  }

  var workspace = Workspace.new()
  if workspace.unpack(self) { workspace.plain_form(self) } else { none }
}

// Returns false if the piece is damaged. Otherwise `plain_form` has it, until the workspace's next
// use.
pub fn Workspace.unpack(edit self, piece: Piece) -> Bool {
  claim if result {
    @plain_form(piece).size == piece.label.size
      and crc.crc32(0, @plain_form(piece)) == piece.label.checksum
  }

  // A piece needs no other, and is restored whatever the workspace was used for before.
  claim every original: [u8] {
    if piece.label.stands_for(piece.payload, original) { result and @plain_form(piece) == original }
  }

  if piece.label.method is not :plain {
    @spare = @decode(piece.payload, piece.label) else return false
  }

  piece.label.describes(@plain_form(piece))
}

pub fn Workspace.plain_form(self, piece: Piece) -> [u8] {
  if piece.label.method is :plain { piece.payload } else { @spare }
}

pub fn Label.describes(self, plain: [u8]) -> Bool {
  plain.size == @size and crc.crc32(0, plain) == @checksum
}

// Packs by `method`, whatever size that comes to.
pub fn encode(plain: [u8], layout: Layout, method: Method) -> List<u8> {
  require fits(plain, layout)

  var workspace = Workspace.new()
  workspace.encode(plain, layout, method)
}

fn Workspace.encode(edit self, plain: [u8], layout: Layout, method: Method) -> List<u8> {
  require fits(plain, layout)
  claim result.size > max_piece_size or is_packing(result, method, plain, layout)

  match method {
    :plain => return plain
    :runs => return runs.pack(plain, layout.frame_size())
    :differences => return channels.pack(plain, layout, :fixed)
    :prediction => return channels.pack(plain, layout, :rice)
    :planes => planes.pack(plain, layout, edit @grid, edit @spare)
    :lanes => lanes.pack(plain, layout, edit @grid, edit @writer, edit @spare)
  }

  @spare.take()
}

fn Workspace.decode(edit self, payload: [u8], label: Label) -> List<u8>? {
  claim every original: [u8] {
    if label.stands_for(payload, original) { result == original }
  }

  match label.method {
    :plain => payload
    :runs => runs.unpack(payload, label.layout.frame_size(), label.size)
    :differences => channels.unpack(payload, label.layout, label.size, :fixed) catch _ { none }
    :prediction => channels.unpack(payload, label.layout, label.size, :rice) catch _ { none }
    :planes | :lanes => {
      var plain = @spare.take()
      plain.truncate(label.size)
      plain.grow_to(label.size, 0)
      if not fits(plain, label.layout) { return none }
      if label.method is :planes {
        planes.unpack(payload, label.layout, edit @grid, edit plain) catch _ { return none }
      } else {
        lanes.unpack(payload, label.layout, edit @grid, edit plain) catch _ { return none }
      }

      plain
    }
  }
}
