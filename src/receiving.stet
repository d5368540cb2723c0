// The client's side of one connection. It asks for a download, and passes the pieces to the savers.
import cores
import error
import io
import net
import settings
import tasks
import server/listener { Connection, EndReason }
import ./fingerprint { Seed }
import ./inbox { Arrival, Inbox }
import ./meter { Meter }
import ./packing/layout
import ./packing/piece { Piece }
import ./protocol { Order, Reply, Resumption, Stretch }
import ./replies { disconnected, out_of_turn, read_reply }
import ./report { Refused, Report, Tally }
import ./saving
import ./stages { Times }

// More threads than this would only wait for their turn at the file.
const max_savers = 2

type Job = save | check(kept: Size, seed: Seed)

locked port Threads = cores.Crew<Job>

pub fn download(server: settings.Peer, order: Order, partial: io.File) -> Report {
  claim if succeeds { converse returned _ }

  with Inbox = inbox.Contents.new(), Threads = cores.Crew<Job>.new() {
    cores.with_threads(
      Threads,
      () => converse(server, order, partial),
      job => {
        match job {
          :save => saving.save_pieces(partial)
          :check(kept, seed) => saving.check_kept(partial, kept, seed)
        }
      },
    )
  }
}

fn start_thread(job: Job) {
  if not Threads.start(job) { fail error.other("a thread couldn't be started") }
}

fn converse(server: settings.Peer, order: Order, partial: io.File) -> Report {
  // Whatever is kept begins as unchecked, unless the server was sent its hash and chose to go on
  // from there.
  claim before Inbox.open(from, kept, _) {
    (kept is :unchecked
        or (kept is :good
          and (from == 0 or (order.resumption is :by_hash(sent) and from == sent.size))))
      and any io.File.resize(_, size) returned _ { size == from }
  }

  claim Inbox.open.calls.size <= 1

  // All that's kept is checked, with the seed that the server was sent.
  claim before start_thread(job) {
    if job is :check(size, seed) {
      order.resumption == Resumption.by_fingerprint(size, seed) and not start_thread called
    }
  }

  // It succeeds only once all of the file is saved, and what was kept has proved good.
  claim if succeeds {
    any saving.send_receipts(_, size) returned _ { size == result.size }
  }

  socket = net.connect(server.host, server.port)
  var connection = listener.wrap_outgoing(socket.id(), protocol.patience)
  socket.add(order.line())
  opening = order.selection.map(_ => read_opening(edit connection))
  :start(from, size) = read_reply(edit connection) else fail out_of_turn()
  var link = Meter.new(Clock.monotonic())
  if from > size or (from != 0 and from != order.resumption.kept_size()) { fail out_of_turn() }
  partial.resize(from)
  savers = if size - from > layout.max_piece_size { min(cores.count(), max_savers) } else { 1 }

  // What's kept is checked while the rest arrives.
  needs_check = from > 0 and order.resumption is :by_fingerprint(_, _)
  Inbox.open(from, if needs_check { :unchecked } else { :good }, savers)
  if needs_check and order.resumption is :by_fingerprint(_, seed) {
    start_thread(:check(from, seed))
  }

  // This thread only receives the pieces, so that unpacking doesn't look like a slow link.
  for _ in 0..savers { start_thread(:save) }

  (received, _, _) = tasks.all(
    () => receive(edit connection, edit link, from, size, needs_check),
    () => saving.send_receipts(socket.id(), size),
    () => saving.keep_syncing(partial),
  )

  Received { tally, totals, counted_to } = received
  Report {
    stretch: opening?.stretch,
    surplus: opening?.surplus,
    size,
    kept: from,
    tally,
    totals,
    counted_to,
  }
}

// What the server says of an excerpt before it begins.
data Opening { stretch: Stretch, surplus: Size? }

fn read_opening(edit connection: Connection) -> Opening {
  var reply = read_reply(edit connection), surplus: Size? = none
  if reply is :surplus(size) {
    surplus = size
    reply = read_reply(edit connection)
  }

  match reply {
    :excerpt(stretch) => Opening { stretch, surplus }
    :misfit(misfit) => fail Refused { misfit, surplus }
    else => fail out_of_turn()
  }
}

// The server's `totals` came at `counted_to`.
data Received { tally: Tally, totals: Times, counted_to: MonotonicTime }

fn receive(
  edit connection: Connection,
  edit link: Meter,
  from: Size,
  size: Size,
  needs_check: Bool,
) -> Received {
  tally = receive_pieces(edit connection, edit link, from, size, needs_check)
  totals = receive_totals(edit connection, edit link, size)
  Received { tally, totals, counted_to: Clock.monotonic() }
}

fn receive_totals(edit connection: Connection, edit link: Meter, size: Size) -> Times {
  // The server says no more until it has the last receipt.
  if not inbox.progressed.wait_until(forever, () => Inbox.saved_size() == size) {
    fail saving.canceled()
  }

  :done(_, totals) = wait_for_reply(edit connection, edit link) else fail out_of_turn()
  Inbox.mark_done()
  totals
}

fn receive_pieces(
  edit connection: Connection,
  edit link: Meter,
  from: Size,
  size: Size,
  needs_check: Bool,
) -> Tally {
  // The server gives only one of the two fingerprints.
  claim Inbox.add_fingerprint.calls.size <= 1

  var position = from, tally = Tally {}, awaits_fingerprint = needs_check
  while position < size or awaits_fingerprint {
    invariant Inbox.add_fingerprint.calls.size <= if awaits_fingerprint { 0 } else { 1 }

    // A server that's still checking can't be asked about that until it has every receipt.
    if position == size {
      _ = connection.wait_for_input_or(
        inbox.progressed,
        forever,
        () => Inbox.saved_size() == size,
      ) catch e {
        fail disconnected(e)
      }
    }

    reply = wait_for_reply(edit connection, edit link)
    if awaits_fingerprint and reply is :kept(digest) {
      Inbox.add_fingerprint(digest)
      awaits_fingerprint = false
      continue
    }

    :piece(start, label, payload_size, dispatch) = reply else fail out_of_turn()
    if start != position or label.size > size - position { fail out_of_turn() }
    began = Clock.monotonic()
    payload = read_payload(edit connection, edit link, payload_size) catch e {
      fail disconnected(e)
    }

    now = Clock.monotonic()

    // Unless the server says when it sent the piece, only the time since its line is known.
    receiving = if dispatch is some(sent) {
      link.arrive(now, sent, payload_size)
    } else {
      now - began
    }

    Inbox.add(Arrival { start, piece: Piece { label, payload }, receiving })
    tally.received += payload_size
    tally.pieces[Int(piece.kind_of(label.method))] += 1
    position += label.size
    if Inbox.has_room() { continue }
    link.look_away()
    if not inbox.made_room.wait_until(forever, () => Inbox.has_room()) { fail saving.canceled() }
  }

  Inbox.close()
  tally
}

// What the connection hasn't buffered is read straight into the payload, which saves copying it.
fn read_payload(edit connection: Connection, edit link: Meter, size: layout.PieceSize) -> List<u8>
    fails EndReason {
  var payload = Inbox.take_buffer(size)
  while payload.size < size {
    wait_for_input(edit connection, edit link)
    wanted = size - payload.size
    buffered_size = min(connection.buffered_size(), wanted)
    if buffered_size > 0 {
      payload.extend(connection.buffered()[..buffered_size])
      connection.skip(buffered_size)
      continue
    }

    match tasks.limit_waits(
      protocol.patience,
      () => Net.read(connection.socket, edit payload, wanted),
    ) {
      :ok(_) => {}
      :closed => fail EndReason.closed
      :timed_out => fail EndReason.idle
      :canceled | :malformed => fail EndReason.aborted
    }
  }

  payload
}

// Each `checking` line begins the wait again.
fn wait_for_reply(edit connection: Connection, edit link: Meter) -> Reply {
  loop {
    wait_for_input(edit connection, edit link) catch e { fail disconnected(e) }
    reply = read_reply(edit connection)
    if reply is not :checking { return reply }
  }
}

const never_woken = tasks.Notify.new()

// This keeps looking while it waits, since only that tells a slow link from a client that woke
// late.
fn wait_for_input(edit connection: Connection, edit link: Meter) fails EndReason {
  began = Clock.monotonic()
  var now = began
  while connection.buffered_size() == 0 and net.read_would_block(connection.socket) {
    if now - began >= protocol.patience { fail EndReason.idle }
    interval = min(link.miss(now, now - began), began + protocol.patience - now)
    _ = connection.wait_for_input_or(never_woken, interval, () => false)
    now = Clock.monotonic()
  }
}
