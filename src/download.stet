// Sends one recording. While a piece is on the link, the next is being packed, and the client is
// unpacking an earlier one. Its receipts say how long that took, which steers the pieces to come.
import cores
import net
import queue { Queue }
import tasks
import server/listener { Connection, EndReason }
import ./fingerprint { Seed }
import ./outline { Span }
import ./packing/piece { Label, Piece }
import ./planning
import ./protocol { Name, Receipt, Refusal, Reply }
import ./recording { Recording }
import ./speeds { Delivery, Speeds }
import ./stages { Times }

// The most pieces that are packed at once, each on a core of its own.
const max_batch_size = 3

// A place to prepare a piece, whose memory is used again for later ones.
data Slot { span: Span, plain: List<u8> = [], packed: Packed? = none }

// A piece that's ready for the link. If it goes plain, its payload is left in the slot. Its
// delivery has only the time for packing so far.
data Packed { label: Label, payload: List<u8>, delivery: Delivery }

// Where a download begins. With a seed, the client is also sent the fingerprint of what's before
// that.
pub data Terms { from: Size = 0, seed: Seed? = none, knows_lanes: Bool = false }

// Holds the `kept` or `error` line that comes of taking a fingerprint, until it's sent.
type Verdicts = concurrent fn(take queue.Request<Reply>) -> queue.Response<Reply>

type Download {
  recording: read Recording,
  position: Size,
  knows_lanes: Bool,
  speeds: Speeds = Speeds.new(),
  in_flight: Deque<Delivery> = Deque(),

  // These count the pieces that the client has confirmed.
  totals: Times = Times {},
  plain_size: Int = 0,
  sent_size: Int = 0,
}

pub fn send(edit connection: Connection, name: Name, recording: Recording, terms: Terms) {
  connection.idle_timeout = protocol.patience
  connection.send(Reply.start(terms.from, recording.size()).line())
  connection.flush()
  var download = Download { recording, position: terms.from, knows_lanes: terms.knows_lanes }
  _ = Queue.new<Reply>(1).with_handle(verdicts => {
    tasks.all(
      () => download.send_pieces(edit connection, verdicts),
      () => take_fingerprint(recording, terms, verdicts),
    )
  }) catch e {
    download.log(name, "interrupted")
    fail e
  }

  download.log(name, "finished")
  connection.send(Reply.done(download.totals.limit(), download.totals).line())
}

fn take_fingerprint(recording: Recording, terms: Terms, verdicts: Verdicts) {
  if terms.seed is some(seed) {
    _ = queue.put(verdicts, Reply.kept(recording.fingerprint(terms.from, seed)) catch e {
      Reply.error(e)
    })
  }

  queue.close(verdicts)
}

fn send_verdict(edit connection: Connection, next: tasks.Next<Reply>) {
  :ok(verdict) = next else return
  if verdict is :error(refusal) { fail refusal }
  connection.send(verdict.line())
  connection.flush()
}

// The system holds what's written until the link takes it, so a batch is packed while the one
// before it is still being sent.
fn Download.send_pieces(edit self, edit connection: Connection, verdicts: Verdicts) {
  var slots = List<Slot>()
  loop {
    while @in_flight.size >= protocol.max_in_flight
        or (@in_flight.size > 0 and has_input(connection)) {
      @read_receipt(edit connection)
    }

    if @position >= @recording.size() { break }
    var count = 0
    while count < min(min(max_batch_size, cores.count()), protocol.max_in_flight - @in_flight.size)
        and @position < @recording.size() {
      span = @recording.outline.span_at(@position)
      if count < slots.size { slots[count].span = span } else { slots.push(Slot { span }) }
      @position += span.size
      count += 1
    }

    @send_batch(edit connection, edit slots[..count])
    send_verdict(edit connection, queue.try_pop(verdicts))
  }

  send_verdict(edit connection, queue.pop(verdicts))
  while @in_flight.size > 0 { @read_receipt(edit connection) }
}

fn Download.send_batch(edit self, edit connection: Connection, edit batch: [Slot]) {
  began = Clock.monotonic()
  last = batch.size - 1
  tasks.each(edit batch, (i, edit slot) => @prepare(edit slot, on_helper: i < last))
  elapsed = Clock.monotonic() - began
  var total = 1us
  for slot in batch { total += slot.packed?.delivery.times.packing else 0s }

  for edit slot in batch {
    Packed { label, payload, delivery } = slot.packed.take() else panic("each slot was prepared")
    line = Reply.piece(slot.span.start, label, delivery.sent_size).line()
    bytes = if label.method is :plain { slot.plain[..] } else { payload[..] }
    if tasks.idle_write_timeout(protocol.patience, () => Net.write_pieces(connection.socket, [
      line.bytes,
      bytes,
    ])) is not :sent {
      fail EndReason.aborted
    }

    packing = elapsed * delivery.times.packing.micros() / total.micros()
    @in_flight.push_back(Delivery { ..delivery, times: Times { packing } })
  }
}

// The time includes any wait for a free core, so a busy server packs more lightly.
fn Download.prepare(self, edit slot: Slot, on_helper: Bool) {
  began = Clock.monotonic()
  @recording.read(slot.span, edit slot.plain)
  (plain, layout) = (slot.plain[..], slot.span.layout)
  tried = planning.best_method(plain, layout, @speeds, @knows_lanes)
  Piece { label, payload } = if tried is :plain {
    Piece { label: Label.of(plain, layout, :plain), payload: [] }
  } else if on_helper {
    cores.compute(() => piece.pack(plain, layout, tried)) else fail EndReason.aborted
  } else {
    piece.pack(plain, layout, tried)
  }

  delivery = Delivery {
    tried,
    sent: label.method,
    plain_size: plain.size,
    sent_size: if label.method is :plain { plain.size } else { payload.size },
    times: Times { packing: Clock.monotonic() - began },
  }

  slot.packed = Packed { label, payload, delivery }
}

fn has_input(connection: Connection) -> Bool {
  connection.buffered_size() > 0 or not net.read_would_block(connection.socket)
}

fn Download.read_receipt(edit self, edit connection: Connection) {
  // A shutdown needn't wait for the rest of a download, since it can be resumed.
  connection.mark_idle()
  receipt =
    Receipt.parse(connection.read_line(protocol.max_line_size)) else fail Refusal.bad_request
  var delivery = @in_flight.pop_front() else panic("a receipt is only read for a piece in flight")
  delivery.times.sending = receipt.receiving
  delivery.times.unpacking = receipt.unpacking
  @speeds.learn(delivery)
  @totals.add(delivery.times)
  @plain_size += delivery.plain_size
  @sent_size += delivery.sent_size
}

fn Download.log(self, name: Name, outcome: Literal) {
  Times { packing, sending, unpacking } = @totals
  limit = if @plain_size > 0 { @totals.limit().name } else { "none" }
  Log.line(
    "download {outcome}: name={name} bytes={@plain_size} sent={@sent_size} limit={limit} packing={packing} sending={sending} unpacking={unpacking}"
  )
}
