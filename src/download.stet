// Sends one recording. While a piece is on the link, the next is being packed, and the client is
// unpacking an earlier one. Its receipts say how long that took, which steers the pieces to come.
import cores
import net
import tasks
import server/listener { Connection, EndReason }
import ./outline { Span }
import ./packing/piece
import ./planning
import ./protocol { Name, Receipt, Refusal, Reply }
import ./recording { Recording }
import ./speeds { Delivery, Speeds }
import ./stages { Times }

// A piece that's been read from the disk.
data Loaded { span: Span, plain: List<u8>, time: Duration }

// A piece that's ready for the link. Its delivery has only the time for packing so far.
data Packed { message: List<u8>, delivery: Delivery }

type Download {
  recording: Recording,
  position: Size,
  knows_lanes: Bool,
  speeds: Speeds = Speeds.new(),
  in_flight: Deque<Delivery> = Deque(),

  // These count the pieces that the client has confirmed.
  totals: Times = Times {},
  plain_size: Int = 0,
  sent_size: Int = 0,
}

pub fn send(
  edit connection: Connection,
  name: Name,
  take recording: Recording,
  from: Size,
  knows_lanes: Bool = false,
) {
  connection.idle_timeout = protocol.patience
  connection.send(Reply.start(from, recording.size()).line())
  var download = Download { recording, position: from, knows_lanes }
  download.send_pieces(edit connection) catch e {
    download.log(name, "interrupted")
    fail e
  }

  download.log(name, "finished")
  connection.send(Reply.done(download.totals.limit(), download.totals).line())
}

fn Download.send_pieces(edit self, edit connection: Connection) {
  var ready = pack(@load_next(), @speeds, @knows_lanes)
  while ready is some(packed) {
    while @in_flight.size >= protocol.max_in_flight
        or (@in_flight.size > 0 and has_input(connection)) {
      @read_receipt(edit connection)
    }

    @in_flight.push_back(packed.delivery)
    loaded = @load_next()
    (_, next) = tasks.all(
      () => send_now(edit connection, packed.message),
      () => pack(loaded, @speeds, @knows_lanes),
    )
    ready = next
  }

  while @in_flight.size > 0 { @read_receipt(edit connection) }
}

fn has_input(connection: Connection) -> Bool {
  connection.buffered_size() > 0 or not net.read_would_block(connection.socket)
}

fn send_now(edit connection: Connection, message: [u8]) {
  connection.send(message)
  connection.flush()
}

fn Download.load_next(edit self) -> Loaded? {
  if @position >= @recording.size() { return none }
  began = Clock.monotonic()
  span = @recording.outline.span_at(@position)
  plain = @recording.read(span)
  @position += span.size
  Loaded { span, plain, time: Clock.monotonic() - began }
}

// The time includes any wait for a free core, so a busy server packs more lightly.
fn pack(next: Loaded?, speeds: Speeds, knows_lanes: Bool) -> Packed? {
  Loaded { span, plain, time } = try next
  began = Clock.monotonic()
  (tried, packed) = cores.compute(() => {
    method = planning.best_method(plain, span.layout, speeds, knows_lanes)
    (method, piece.pack(plain, span.layout, method))
  }) else fail EndReason.aborted

  message =
    concat([Reply.piece(span.start, packed.label, packed.payload.size).line(), packed.payload])
  delivery = Delivery {
    tried,
    sent: packed.label.method,
    plain_size: plain.size,
    sent_size: packed.payload.size,
    times: Times { packing: time + (Clock.monotonic() - began) },
  }

  Packed { message, delivery }
}

fn Download.read_receipt(edit self, edit connection: Connection) {
  // A shutdown needn't wait for the rest of a download, since it can be resumed.
  connection.mark_idle()
  receipt =
    Receipt.parse(connection.read_line(protocol.max_line_size)) else fail Refusal.bad_request
  var delivery = @in_flight.pop_front() else panic("a receipt is only read for a piece in flight")
  delivery.times.sending = receipt.receiving
  delivery.times.unpacking = receipt.unpacking
  @speeds.learn(delivery)
  @totals.add(delivery.times)
  @plain_size += delivery.plain_size
  @sent_size += delivery.sent_size
}

fn Download.log(self, name: Name, outcome: Literal) {
  Times { packing, sending, unpacking } = @totals
  limit = if @plain_size > 0 { @totals.limit().name } else { "none" }
  Log.line(
    "download {outcome}: name={name} bytes={@plain_size} sent={@sent_size} limit={limit} packing={packing} sending={sending} unpacking={unpacking}"
  )
}
