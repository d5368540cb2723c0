// The server's packing stage, which takes a piece from the disk to the link.
import tasks
import ./outline { Span }
import ./packing/piece { Label, Method, Piece, Workspace }
import ./planning
import ./protocol { Refusal }
import ./recording { Recording }
import ./speeds { Speeds }

// A piece that's ready for the link, the method that was tried on it, and how long that all took.
pub data Prepared { piece: Piece, tried: Method, time: Duration }

// Reads the piece into `plain`. If it goes plain, it's sent from there, and its payload is left
// empty.
pub fn prepare(
  recording: Recording,
  span: Span,
  speeds: Speeds,
  knows_lanes: Bool,
  edit plain: List<u8>,
  edit workspace: Workspace,
) -> Prepared fails Refusal {
  // The piece goes by the best method for the bytes that were read, or plain if that didn't shrink
  // it.
  claim if succeeds {
    result.tried == planning.best_method(plain, span.layout, speeds, knows_lanes)
      and (result.piece.label.method == result.tried or result.piece.label.method is :plain)
  }

  // The time includes any wait for the core, so a busy server packs more lightly.
  began = Clock.monotonic()
  if not tasks.yield_now() { fail Refusal.stopping }
  recording.read(span, edit plain)
  tried = planning.best_method(plain, span.layout, speeds, knows_lanes)
  packed = if tried is :plain {
    Piece { label: Label.of(plain, span.layout, :plain), payload: [] }
  } else {
    workspace.pack(plain, span.layout, tried)
  }

  Prepared { piece: packed, tried, time: Clock.monotonic() - began }
}
