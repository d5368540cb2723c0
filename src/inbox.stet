// What a fetch's threads share. One receives the pieces, and others unpack them and save them in
// order.
import error
import tasks
import ./packing/piece { Piece }
import ./protocol { Receipt }

// A piece that has arrived, and how long its payload took to.
pub data Arrival { start: Size, piece: Piece, receiving: Duration }

// Receiving pauses while the payloads that wait have this many bytes.
const max_waiting_size = 768 << 10

pub const arrived = tasks.Notify.new()
pub const arrived_all = tasks.Notify.new()
pub const made_room = tasks.Notify.new()
pub const saved_more = tasks.Notify.new()

pub locked port Inbox = Contents {
  open,
  has_room,
  add,
  take_next,
  close,
  is_closed,
  has_news,
  saved_size,
  mark_saved,
  give_up,
  take_news,
}

// The file has been saved up to `saved`.
pub type Contents {
  saved: Size = 0,
  waiting: Deque<Arrival> = Deque(),
  waiting_size: Int = 0,
  closed: Bool = false,
  receipts: List<Receipt> = [],
  failure: error.Error? = none,
}

// What the savers have done since the receiver last asked.
pub data News { saved: Size, receipts: List<Receipt>, failure: error.Error? }

pub fn Contents.new() -> Contents { Contents {} }

// ## For the receiver

fn Contents.open(edit self, from: Size) { self = Contents { saved: from } }

fn Contents.has_room(self) -> Bool {
  @waiting_size < max_waiting_size and @waiting.size < protocol.max_in_flight
}

fn Contents.add(edit self, take arrival: Arrival) {
  @waiting_size += arrival.piece.payload.size
  @waiting.push_back(arrival)
  arrived.wake_all()
}

// No more pieces will come.
fn Contents.close(edit self) {
  @closed = true
  arrived.wake_all()
  arrived_all.wake_all()
}

fn Contents.is_closed(self) -> Bool { @closed }

fn Contents.has_news(self) -> Bool { not @receipts.is_empty() or @failure is not none }

fn Contents.take_news(edit self) -> News {
  News { saved: @saved, receipts: @receipts.take(), failure: @failure.take() }
}

// ## For the savers

fn Contents.take_next(edit self) -> tasks.Next<Arrival> {
  arrival = @waiting.pop_front() else return if @closed { :done } else { :not_yet }
  @waiting_size -= arrival.piece.payload.size
  made_room.wake_all()
  :ok(arrival)
}

fn Contents.saved_size(self) -> Size { @saved }

fn Contents.mark_saved(edit self, end: Size, receipt: Receipt) {
  @saved = end
  @receipts.push(receipt)
  saved_more.wake_all()
}

fn Contents.give_up(edit self, take failure: error.Error) {
  if @failure is none { @failure = failure }
  saved_more.wake_all()
}
