// Sends one recording. While a piece is on the link, the next is being packed, and the client is
// unpacking an earlier one. Its receipts say how long that took, which steers the pieces to come.
import net
import tasks
import server/listener { Connection, EndReason }
import ./dialect { Dialect }
import ./fingerprint { Fingerprint }
import ./helping { Job, Jobs, Ticket }
import ./outline { Span }
import ./packing/piece { Workspace }
import ./preparing { Prepared }
import ./protocol { Dispatch, Flow, Name, Receipt, Refusal, Reply, Resumption }
import ./recording { Reading, Recording }
import ./roughness { max_roughness }
import ./speeds { Delivery, Speeds }
import ./stages { Times }
import ./window { Window }

// If the link takes longer than this over a piece, one core can keep up with it.
const max_time_for_help = 600us

// With help, every other piece goes to the helper, which then always has its next one waiting.
const lookahead = 4

// A write has waited for the link if it takes longer than this, and the system then still has more
// than this to deliver. Otherwise it has only waited for the core.
const max_free_write_time = 500us
const min_queued_size = 32 << 10

// A piece that's soon to be sent, with a ticket if the helper has been offered it.
type Upcoming { span: Span, ticket: Ticket? }

// What comes of a check of the file, which runs in a task of its own. It may be a `kept` or an
// `error` line, which waits here until it's sent.
shared port Verdict = Finding { give, is_given, take_line }
type Finding { is_final: Bool = false, line: Reply? = none }

const verdict_given = tasks.Notify.new()

fn Finding.give(edit self, take line: Reply?) {
  self = Finding { is_final: true, line }
  verdict_given.wake_all()
}

fn Finding.is_given(self) -> Bool { @is_final }

fn Finding.take_line(edit self) -> Reply? { @line.take() }

type Download {
  recording: read Recording,
  position: Size,
  dialect: Dialect,
  started_at: MonotonicTime,
  held_up_at: MonotonicTime = MonotonicTime.distant_past(),  // when a write last waited
  helper: Int,
  presence: helping.Presence,
  wants_help: Bool = false,
  was_helped: Bool = false,
  upcoming: Deque<Upcoming> = Deque(),
  plain: List<u8> = [],
  workspace: Workspace = Workspace.new(),
  speeds: Speeds,
  in_flight: Window,
  has_asked: Bool = false,  // whether the client has said that it's waiting
  reading: Reading,

  // These count the pieces that the client has confirmed.
  totals: Times = Times {},
  plain_size: Int = 0,
  sent_size: Int = 0,
}

// `helper` is the core that may pack some of the pieces.
pub fn send(
  edit connection: Connection,
  name: Name,
  recording: Recording,
  dialect: Dialect,
  resumption: Resumption,
  helper: Int,
) {
  // Anything else that's written is a line, which goes through the connection.
  claim never uses Net.write_pieces except [Download.send_piece]

  connection.idle_timeout = protocol.patience
  started_at = Clock.monotonic()
  connection.send(Reply.start(resumption.kept_size(), recording.size()).line())
  connection.flush()
  var download = Download {
    recording,
    position: resumption.kept_size(),
    dialect,
    started_at,
    helper,
    presence: Jobs.enter(),
    speeds: if dialect.has(:times) { Speeds.for_timed_client() } else { Speeds.new() },
    in_flight: Window.new(dialect),
    reading: Reading.new(resumption),
  }

  download.run(edit connection, resumption) catch e {
    download.log(name, "interrupted")
    fail e
  }

  download.log(name, "finished")
  connection.send(Reply.done(download.totals.limit(), download.totals).line())
}

fn Download.run(edit self, edit connection: Connection, resumption: Resumption) {
  recording = @recording
  (_, kept) = with Verdict = Finding {} {
    tasks.all(() => @send_pieces(edit connection), () => take_fingerprint(recording, resumption))
  }

  if kept is some(digest) { @reading.add_fingerprint(digest) }
  if recording.may_have_changed() {
    first = @reading
    with Verdict = Finding {} {
      _ = tasks.all(
        () => @wait_for_verdict(edit connection),
        () => Verdict.give(recording.read_again(first).map(Reply.error)),
      )
    }
  }

  while @in_flight.count() > 0 { @read_receipt(edit connection) }
}

fn take_fingerprint(recording: Recording, resumption: Resumption) -> Fingerprint? {
  claim before Recording.fingerprint(_, size, seed) {
    resumption == Resumption.by_fingerprint(size, seed)
  }

  var verdict: Reply? = none
  if resumption is :by_fingerprint(size, seed) {
    verdict = Reply.kept(recording.fingerprint(size, seed)) catch e { Reply.error(e) }
  }

  Verdict.give(verdict)
  if verdict is some(:kept(digest)) { digest } else { none }
}

// Goes on listening meanwhile, since a check can take longer than the client's patience.
fn Download.wait_for_verdict(edit self, edit connection: Connection) {
  while not Verdict.is_given() {
    // An older client has nothing to say after its last receipt.
    connection.idle_timeout = if @in_flight.count() > 0 or @has_asked {
      protocol.patience
    } else {
      forever
    }

    connection.mark_idle()
    line = connection.read_line_or(protocol.max_line_size, verdict_given, () => Verdict.is_given())
      else continue
    if @in_flight.count() > 0 {
      @take_receipt(line)
    } else if line == protocol.waiting.bytes {
      @has_asked = true
      connection.send(Reply.checking.line())
    }
  }

  connection.idle_timeout = protocol.patience
  send_verdict(edit connection)
}

fn send_verdict(edit connection: Connection) {
  verdict = Verdict.take_line() else return
  if verdict is :error(refusal) { fail refusal }
  connection.send(verdict.line())
  connection.flush()
}

// The system holds what's written until the link takes it, so a piece is packed while the one
// before it is still being sent.
fn Download.send_pieces(edit self, edit connection: Connection) {
  loop {
    while @in_flight.is_full() or (@in_flight.count() > 0 and has_input(connection)) {
      @read_receipt(edit connection)
    }

    @look_ahead()
    Upcoming { span, ticket } = @upcoming.pop_front() else break
    @send_next(connection, span, ticket)
    send_verdict(edit connection)
  }

  @wait_for_verdict(edit connection)
}

fn Download.look_ahead(edit self) {
  while @position < @recording.size() and @upcoming.size < if @wants_help { lookahead } else { 1 } {
    span = @recording.span_at(@position)
    @position += span.size
    var ticket: Ticket? = none
    if @upcoming.last() is some(before) and before.ticket is none {
      job = Job { version: @recording.version, span, speeds: @speeds, dialect: @dialect }
      ticket = Jobs.offer(@helper, job)
    }

    @upcoming.push_back(Upcoming { span, ticket })
  }
}

// While two cores pack side by side, each piece holds up the stage for half of its time.
fn Download.send_next(edit self, connection: Connection, span: Span, take ticket: Ticket?) {
  began = Clock.monotonic()
  if take ticket is some(offer) and offer.collect() is some(parcel) {
    @was_helped = true
    time = parcel.prepared.time + (Clock.monotonic() - began)
    return @send_piece(connection, span.start, parcel.prepared, time / 2)
  }

  own = preparing.prepare(@recording, span, @speeds, @dialect, edit @plain, edit @workspace)
  @send_piece(connection, span.start, own, if @was_helped { own.time / 2 } else { own.time })
  @workspace.reuse(own.piece)
  @was_helped = false
}

fn Download.send_piece(
  edit self,
  connection: Connection,
  start: Size,
  prepared: Prepared,
  packing: Duration,
) {
  proved require prepared.piece.label.admits(prepared.payload(@plain))

  // It writes one line and one payload, which is the plain form or is smaller than the line says
  // that is.
  claim before Net.write_pieces(_, parts) {
    parts.size == 2
      and parts[1] == prepared.payload(old @plain)
      and prepared.piece.label.admits(parts[1])
      and last Reply.line(reply) returned line
      and parts[0] == line.bytes
      and reply is :piece(at, label, size, _)
      and at == start
      and label == prepared.piece.label
      and size == parts[1].size
  }

  claim Net.write_pieces.calls.size <= 1 and not Net.write called

  label = prepared.piece.label
  payload = prepared.payload(@plain)

  // If other tasks are due a turn, the write would give them one first, and that would pass for
  // time on the link. So they have it now, and it counts as packing, like any other wait for the
  // core.
  ready_at = Clock.monotonic()
  if not tasks.yield_now() { fail Refusal.stopping }
  now = Clock.monotonic()
  line = Reply.piece(start, label, payload.size, @dispatch(now)).line()
  written = tasks.idle_write_timeout(protocol.patience, () => Net.write_pieces(connection.socket, [
    line.bytes,
    payload,
  ]))
  if written is not :sent { fail EndReason.aborted }
  written_at = Clock.monotonic()
  if written_at - now > max_free_write_time
      and Net.unacked_bytes(connection.socket) > min_queued_size {
    @held_up_at = written_at
  }

  delivery = Delivery {
    tried: prepared.tried,
    sent: label.method,
    plain_size: label.size,
    sent_size: payload.size,
    times: Times { packing: packing + (now - ready_at) },
    comparing: prepared.comparing,
  }

  @in_flight.add(delivery, now)
  @reading.add_piece(label)
  if label.method is not :runs {
    sending = @speeds.choice_pace.measured_time(delivery.sent_size)
    @wants_help =
      label.method is not :plain and sending < max_time_for_help and helping.has_idle_cores()
  }
}

fn Download.dispatch(self, now: MonotonicTime) -> Dispatch? {
  if not @dialect.has(:times) { return none }
  flow: Flow = if now - @held_up_at < max_roughness { :held_up } else { :free }
  Dispatch { after: now - @started_at, flow: if @dialect.has(:flow) { flow } else { :untold } }
}

fn has_input(connection: Connection) -> Bool {
  connection.buffered_size() > 0 or not net.read_would_block(connection.socket)
}

fn Download.read_receipt(edit self, edit connection: Connection) {
  // A shutdown needn't wait for the rest of a download, since it can be resumed.
  connection.mark_idle()
  @take_receipt(connection.read_line(protocol.max_line_size))
}

fn Download.take_receipt(edit self, line: [u8]) {
  receipt = Receipt.parse(line) else fail Refusal.bad_request
  delivery = @in_flight.confirm(receipt, Clock.monotonic())
  @speeds.learn(delivery, @in_flight.lag())
  @totals.add(delivery.times)
  @totals.packing += delivery.comparing
  @plain_size += delivery.plain_size
  @sent_size += delivery.sent_size
}

fn Download.log(self, name: Name, outcome: Literal) {
  Times { packing, sending, unpacking } = @totals
  limit = if @plain_size > 0 { @totals.limit().name } else { "none" }
  Log.line(
    "download {outcome}: name={name} bytes={@plain_size} sent={@sent_size} limit={limit} packing={packing} sending={sending} unpacking={unpacking}"
  )
}
