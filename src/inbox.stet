// What a fetch's threads share. One receives the pieces, and others unpack them and save them in
// order.
import error
import tasks
import ./backlog { Backlog, Savers }
import ./fingerprint { Fingerprint }
import ./packing/layout { PieceSize, max_piece_size }
import ./packing/piece { Piece }
import ./protocol { Receipt }

// A piece that has arrived, and how long its payload took to.
pub data Arrival { start: Size, piece: Piece, receiving: Duration }

// Receiving pauses while the payloads that wait have this many bytes, or are this many. The link
// can't be timed during a pause, so there's room for the server's fixed lead, if it's packed to a
// sixth or so.
const max_waiting_size = 3 << 20
const max_waiting_count = protocol.min_in_flight

// Payloads' buffers are used again, and come in two sizes.
const small_buffer_size = 96 << 10

pub const arrived = tasks.Notify.new()
pub const arrived_all = tasks.Notify.new()
pub const made_room = tasks.Notify.new()
pub const progressed = tasks.Notify.new()

pub locked port Inbox = Contents {
  open,
  has_room,
  add,
  take_buffer,
  give_back,
  take_next,
  close,
  is_closed,
  mark_done,
  has_news,
  saved_size,
  mark_saved,
  add_fingerprint,
  give_up,
  take_news,
}

// Whether what was kept from an earlier run is the start of the server's file.
pub type Kept = unchecked | half_checked(Fingerprint) | good | stale

// The file has been saved up to `saved`.
pub type Contents {
  saved: Size = 0,
  kept: Kept = :unchecked,
  waiting: Deque<Arrival> = Deque(),
  waiting_size: Int = 0,
  backlog: Backlog,
  small_buffers: List<List<u8>> = [],
  large_buffers: List<List<u8>> = [],
  closed: Bool = false,
  is_done: Bool = false,
  changed: Bool = false,
  receipts: List<Receipt> = [],
  failure: error.Error? = none,
}
  // Nothing but a fingerprint changes the verdict on what was kept, once a download has begun.
  claim every method except [open, add_fingerprint] { @kept == old @kept }

  // Nothing counts as saved until it's marked so.
  claim every method except [open, mark_saved] { @saved == old @saved }

// What the other threads have done since the receiver last asked.
pub data News {
  saved: Size,
  kept: Kept,
  is_done: Bool,
  receipts: List<Receipt>,
  failure: error.Error?,
}

pub fn Contents.new() -> Contents { Contents { backlog: Backlog.new(1, Clock.monotonic()) } }

// ## For the receiver

fn Contents.open(edit self, from: Size, kept: Kept, savers: Savers) {
  claim @saved == from and @kept == kept

  self = Contents { saved: from, kept, backlog: Backlog.new(savers, Clock.monotonic()) }
}

fn Contents.has_room(self) -> Bool { has_room_after(@waiting.size, @waiting_size) }

// Whether receiving goes on, with `count` payloads waiting that have `size` bytes in all.
pub fn has_room_after(count: Int, size: Int) -> Bool {
  size < max_waiting_size and count < max_waiting_count
}

// Returns an empty list with room for `size` bytes.
fn Contents.take_buffer(edit self, size: PieceSize) -> List<u8> {
  is_small = size <= small_buffer_size
  var buffer = (if is_small { @small_buffers.pop() } else { @large_buffers.pop() }) else []
  buffer.clear()
  buffer.reserve_exact(if is_small { small_buffer_size } else { max_piece_size })
  buffer
}

fn Contents.add(edit self, take arrival: Arrival) {
  @waiting_size += arrival.piece.payload.size
  @backlog.add(Clock.monotonic())
  @waiting.push_back(arrival)
  arrived.wake_all()
}

// No more pieces will come.
fn Contents.close(edit self) {
  @closed = true
  arrived.wake_all()
  arrived_all.wake_all()
}

fn Contents.is_closed(self) -> Bool { @closed }

// The server has said `done`.
fn Contents.mark_done(edit self) {
  @is_done = true
  @announce()
}

fn Contents.has_news(self) -> Bool { @changed }

fn Contents.take_news(edit self) -> News {
  claim result.kept == @kept and result.saved == @saved

  @changed = false
  News {
    saved: @saved,
    kept: @kept,
    is_done: @is_done,
    receipts: @receipts.take(),
    failure: @failure.take(),
  }
}

// ## For the savers

fn Contents.take_next(edit self) -> tasks.Next<Arrival> {
  arrival = @waiting.pop_front() else return if @closed { :done } else { :not_yet }
  @waiting_size -= arrival.piece.payload.size
  made_room.wake_all()
  :ok(arrival)
}

fn Contents.give_back(edit self, take buffer: List<u8>) {
  if buffer.size <= small_buffer_size {
    @small_buffers.push(buffer)
  } else {
    @large_buffers.push(buffer)
  }
}

fn Contents.saved_size(self) -> Size {
  claim result == @saved

  @saved
}

fn Contents.mark_saved(edit self, end: Size, receiving: Duration, writing: Duration) {
  claim @saved == end

  @saved = end

  // The savers decode side by side, but write one at a time.
  unpacking = max(@backlog.remove(Clock.monotonic()), writing)
  @receipts.push(Receipt { receiving, unpacking })
  @announce()
}

fn Contents.give_up(edit self, take failure: error.Error) {
  if @failure is none { @failure = failure }
  @announce()
}

// ## For both

// Takes the client's fingerprint and the server's, in either order.
fn Contents.add_fingerprint(edit self, digest: Fingerprint) {
  // It takes two that are the same to make it good.
  claim (@kept is :good) == (old @kept == Kept.half_checked(digest))
  claim (@kept == Kept.half_checked(digest)) == (old @kept is :unchecked)
  claim if @kept is :half_checked(first) { first == digest }

  @kept = match @kept {
    :unchecked => :half_checked(digest)
    :half_checked(other) if other == digest => :good
    else => :stale
  }

  @announce()
}

fn Contents.announce(edit self) {
  @changed = true
  progressed.wake_all()
}
