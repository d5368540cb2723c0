// The pieces that the server has sent ahead of the client's receipts, and how many there may be.
//
// With too few, a distant link sits idle. With too many, they only queue up: their methods are
// chosen on old news, and a client that's behind can't watch the link. So there's a fixed lead,
// which is widened by whatever the link and the client can get through in a round trip, and in
// the time that bursts or jitter add to that.
import ./dialect { Dialect }
import ./paces { WindowPace }
import ./protocol { Receipt, max_in_flight, min_in_flight }
import ./speeds { Delivery, Lag }

// The fixed lead is enough for a round trip that holds this many pieces, so a near link has no
// more.
const near_count = 16

// A rough link can add 10 ms each way to the quickest round trip.
const max_allowance = 20ms

// The paces are those of about this many bytes on the link, and at least this many pieces at the
// client.
const bytes_remembered = 1 << 20
const pieces_remembered = 128

data Sent { delivery: Delivery, at: MonotonicTime }

pub type Window {
  dialect: Dialect,
  pieces: Deque<Sent> = Deque(),
  size: Int = 0,  // of their payloads

  // The quickest and the slowest that a piece has been answered, apart from its own time in each
  // stage.
  round_trip: Duration? = none,
  slowest_trip: Duration = 0s,
  link: WindowPace = WindowPace.new(),    // by the byte
  client: WindowPace = WindowPace.new(),  // by the piece
}

// Only a client that times the link truly should be sent more than the fixed lead.
pub fn Window.new(dialect: Dialect) -> Window { Window { dialect } }

pub fn Window.count(self) -> Size { @pieces.size }

pub fn Window.lag(self) -> Lag {
  Lag { time: @round_trip else 0s, pieces: max(@count() - min_in_flight, 0) }
}

pub fn Window.is_full(self) -> Bool {
  // A client that stops answering costs only so much memory, whatever it said before.
  claim if @count() >= max_in_flight { result }

  // No link is kept waiting by less than the fixed lead.
  claim if @count() < min_in_flight { not result }

  if @count() < min_in_flight { return false }
  if @count() >= max_in_flight { return true }
  round_trip = @round_trip else return true

  if @dialect.has(:flow) and not @covers_roughness(round_trip) { return false }
  in_round_trip = @count() - min_in_flight + near_count

  // The link gets a quarter more, since few round trips are as quick as the quickest.
  @link.time_for(@size / @count() * in_round_trip) >= round_trip * 5 / 4
    or @client.time_for(in_round_trip) >= round_trip
}

// Whether there's enough on the way for a round trip that varies as this one has. The link gets
// twice the allowance, so that a full one has a queue that roughness can't explain.
fn Window.covers_roughness(self, round_trip: Duration) -> Bool {
  allowance = min((@slowest_trip - round_trip) * 2, max_allowance)
  @link.time_for(@size) >= round_trip + allowance * 2
    or @client.time_for(@count()) >= round_trip + allowance
}

pub fn Window.add(edit self, delivery: Delivery, sent_at: MonotonicTime) {
  @size += delivery.sent_size
  @pieces.push_back(Sent { delivery, at: sent_at })
}

// Takes the receipt for the oldest piece, and returns how that piece went.
pub fn Window.confirm(edit self, receipt: Receipt, now: MonotonicTime) -> Delivery {
  sent = @pieces.pop_front() else panic("a receipt is only read for a piece in flight")
  var delivery = sent.delivery
  delivery.times.sending = receipt.receiving
  delivery.times.unpacking = receipt.unpacking
  @size -= delivery.sent_size
  if not @dialect.has(:times) { return delivery }
  delay = max(now - sent.at - receipt.receiving - receipt.unpacking, 0s)
  @round_trip = min(@round_trip else delay, delay)
  @slowest_trip = max(@slowest_trip, delay)
  @link.add(receipt.receiving, delivery.sent_size, bytes_remembered)
  @client.add(receipt.unpacking, 1, max(pieces_remembered, @count()))
  delivery
}
