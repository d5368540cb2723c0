// The server's packing stage, which takes a piece from the disk to the link.
import tasks
import ./dialect { Dialect }
import ./outline { Span }
import ./packing/piece { Label, Method, Piece, Workspace }
import ./planning
import ./protocol { Refusal }
import ./recording { Recording }
import ./speeds { Speeds }

// Another method has to save this part of a payload, or the first choice stays.
const min_gain = 16

// A piece that's ready for the link, the method that was tried on it first, and how long that all
// took. `comparing` is the time that then went on other methods.
pub data Prepared { piece: Piece, tried: Method, time: Duration, comparing: Duration }

// A piece that has all of its payload with it, and so can be handed to another core.
pub type Parcel { pub readonly prepared: Prepared }
  claim @prepared.piece.label.size > 0 and @prepared.piece.label.admits(@prepared.piece.payload)

// What's sent for the piece. `plain` is where it was read.
pub fn Prepared.payload(self, plain: [u8]) -> [u8] {
  if @piece.label.method is :plain and @piece.payload.is_empty() { plain } else { @piece.payload }
}

pub fn Parcel.of(prepared: Prepared, plain: [u8]) -> Parcel {
  proved require plain.size > 0 and prepared.piece.label.size == plain.size
  proved require prepared.piece.label.admits(prepared.payload(plain))
  claim result.prepared.piece.label == prepared.piece.label
  claim result.prepared.piece.payload == prepared.payload(plain)

  whole = Piece { label: prepared.piece.label, payload: prepared.payload(plain) }
  Parcel {
    prepared: Prepared {
      piece: whole,
      tried: prepared.tried,
      time: prepared.time,
      comparing: prepared.comparing,
    },
  }
}

// Reads the piece into `plain`. If it goes plain, it's sent from there, and its payload is left
// empty.
pub fn prepare(
  recording: Recording,
  span: Span,
  speeds: Speeds,
  dialect: Dialect,
  edit plain: List<u8>,
  edit workspace: Workspace,
) -> Prepared fails Refusal {
  // The best method for the bytes that were read is tried first. The piece goes by that, or plain,
  // or else by a rival that the client knows.
  claim if succeeds {
    method = result.piece.label.method
    result.tried == planning.best_method(plain, span.layout, speeds, dialect)
      and (method == result.tried
        or method is :plain
        or planning.rivals(plain, span.layout, dialect).has(method))
  }

  // Unless that's plain, the piece is packed by it. What's sent is the piece that came of that, or
  // else a smaller one.
  claim if succeeds and result.tried is not :plain {
    any Workspace.pack(_, bytes, layout, method) returned first {
      bytes == plain
        and layout == span.layout
        and method == result.tried
        and (result.piece == first or result.piece.payload.size < first.payload.size)
    }
  }

  // If it's plain, nothing else is sent.
  claim if succeeds and result.tried is :plain { result.piece.label.method is :plain }

  // What's sent is the span's own bytes, or a packing that's smaller.
  claim if succeeds {
    0 < plain.size == span.size
      and result.piece.label.size == span.size
      and result.piece.label.admits(result.payload(plain))
      and (result.piece.label.method is not :plain or result.payload(plain) == plain)
  }

  // However it goes, it unpacks to those bytes.
  claim if succeeds { result.piece.label.stands_for(result.payload(plain), plain) }

  // The time includes any wait for the core, so a busy server packs more lightly.
  began = Clock.monotonic()
  if not tasks.yield_now() { fail Refusal.stopping }
  recording.read(span, edit plain)
  tried = planning.best_method(plain, span.layout, speeds, dialect)
  if tried is :plain {
    unpacked = Piece { label: Label.of(plain, span.layout, :plain), payload: [] }
    return Prepared { piece: unpacked, tried, time: Clock.monotonic() - began, comparing: 0s }
  }

  var packed = workspace.pack(plain, span.layout, tried)
  time = Clock.monotonic() - began

  // A sample can be far off for a track that only jumps now and then, as a held sensor or a pulse
  // does. So while the link leaves time for it, other methods are judged by what they really make.
  var comparing = 0s
  for method in planning.rivals(plain, span.layout, dialect) {
    size = packed.payload.size
    if method == tried or not speeds.has_time_for(method, plain.size, size, time + comparing) {
      continue
    }

    var rival = workspace.pack(plain, span.layout, method)
    if rival.payload.size < size - size / min_gain { swap(edit packed, edit rival) }
    workspace.reuse(rival)
    comparing = Clock.monotonic() - began - time
  }

  Prepared { piece: packed, tried, time, comparing }
}
