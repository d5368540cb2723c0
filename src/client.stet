// The client's commands.
import cores
import error
import io
import net
import printf
import settings
import system
import tasks
import server/listener { Connection, EndReason }
import ./fingerprint { Seed }
import ./inbox { Arrival, Inbox }
import ./packing/layout
import ./packing/piece { Method, Piece }
import ./prefix { Prefix }
import ./protocol { Name, Refusal, Reply, Request }
import ./saving { Stale }
import ./stages { Stage, Times }

// What one run of `fetch` did. `kept` is how much it had from an earlier run.
pub data Report { size: Size, kept: Size, tally: Tally, limit: Stage, totals: Times }

// The bytes that came over the link, and the number of pieces that came by each method.
data Tally { received: Int = 0, pieces: [Int; 4] = [0; 4] }

// More threads than this would only wait for their turn at the file.
const max_savers = 2

type Job = save(savers: Int) | check(kept: Size, seed: Seed)

locked port Threads = cores.Crew<Job>

pub fn list(server: settings.Peer) {
  socket = net.connect(server.host, server.port)
  var connection = listener.wrap_outgoing(socket.id(), protocol.patience)
  socket.add(Request.list.line())
  loop {
    match read_reply(edit connection) {
      :file(size, name) => Console.print("{size} {printf.replace_control_chars(name)}")
      :end => return
      else => fail out_of_turn()
    }
  }
}

// Downloads to a hidden file, which gets the recording's name only once all of it is on the disk.
// If an earlier run left that file, this one goes on from there.
pub fn fetch(server: settings.Peer, name: Name, into: Path) -> Report {
  folder = io.Folder.open_or_create(into)
  if folder.exists(name) { fail folder.error(name, :exists) }

  // A name can have 255 bytes. Two that are cut to the same one do no harm, as what's kept is
  // checked.
  partial_name = ".{name.first_bytes(249)}.part"
  partial = open_locked(folder, partial_name)
  report = complete(server, name, partial) catch e {
    if partial.size() == 0 { folder.remove(partial_name) }
    fail e
  }

  partial.sync()
  folder.rename_new(partial_name, name)
  report
}

fn open_locked(folder: io.Folder, name: Str) -> io.File {
  file = folder.open_to_write(name)
  file.lock(wait: 0s)

  // The run that held the lock before may have renamed or removed the file since it was opened.
  named = folder.stat(name) else fail folder.error(name, :busy)
  if not named.is_same_file(file.stat()) { fail folder.error(name, :busy) }
  file
}

fn complete(server: settings.Peer, name: Name, partial: io.File) -> Report {
  held = partial.size()
  var seed: Seed = [0; 32]
  seed.copy_from(Random.bytes(32))
  request: Request = if held == 0 { :fetch(name, false) } else { :rest(name, held, seed, false) }
  (download(server, request, partial) catch Stale(_) {
    download(server, :fetch(name, false), partial)
  }) catch NotUnderstood(_) {
    // It's a server from before those requests.
    download(
      server,
      if held == 0 { :get(name) } else { :resume(name, Prefix.of(partial, held)) },
      partial,
    )
  }
}

fn download(server: settings.Peer, request: Request, partial: io.File) -> Report {
  with Inbox = inbox.Contents.new(), Threads = cores.Crew<Job>.new() {
    cores.with_threads(
      Threads,
      () => converse(server, request, partial),
      job => {
        match job {
          :save(savers) => saving.save_pieces(partial, savers)
          :check(kept, seed) => saving.check_kept(partial, kept, seed)
        }
      },
    )
  }
}

fn start_thread(job: Job) {
  if not Threads.start(job) { fail error.other("a thread couldn't be started") }
}

fn converse(server: settings.Peer, request: Request, partial: io.File) -> Report {
  socket = net.connect(server.host, server.port)
  var connection = listener.wrap_outgoing(socket.id(), protocol.patience)
  socket.add(request.line())
  :start(from, size) = read_reply(edit connection) else fail out_of_turn()
  if from > size or (from != 0 and from != request.held_size()) { fail out_of_turn() }
  partial.resize(from)

  // What's kept is checked while the rest arrives.
  needs_check = from > 0 and request is :rest(_, _, _, _)
  Inbox.open(from, if needs_check { :unchecked } else { :good })
  if needs_check and request is :rest(_, _, seed, _) { start_thread(:check(from, seed)) }

  // This thread only receives the pieces, so that unpacking doesn't look like a slow link.
  savers = min(min(cores.count(), max_savers), (size - from).ceil_div(layout.max_piece_size))
  for _ in 0..savers { start_thread(:save(savers)) }

  (tally, _, _) = tasks.all(
    () => receive_pieces(edit connection, from, size, needs_check),
    () => saving.send_receipts(socket.id(), size),
    () => saving.keep_syncing(partial),
  )

  :done(limit, totals) = read_reply(edit connection) else fail out_of_turn()
  Report { size, kept: from, tally, limit, totals }
}

fn receive_pieces(edit connection: Connection, from: Size, size: Size, needs_check: Bool) -> Tally {
  var position = from, tally = Tally {}, awaits_fingerprint = needs_check
  while position < size or awaits_fingerprint {
    reply = read_reply(edit connection)
    if awaits_fingerprint and reply is :kept(digest) {
      Inbox.add_fingerprint(digest)
      awaits_fingerprint = false
      continue
    }

    :piece(start, label, payload_size, _) = reply else fail out_of_turn()
    if start != position or label.size > size - position { fail out_of_turn() }
    began = Clock.monotonic()
    payload = read_payload(edit connection, payload_size) catch e { fail disconnected(e) }
    arrival = Arrival {
      start,
      piece: Piece { label, payload },
      receiving: Clock.monotonic() - began,
    }

    Inbox.add(arrival)
    tally.received += payload_size
    tally.pieces[Int(piece.kind_of(label.method))] += 1
    position += label.size
    if not inbox.made_room.wait_until(forever, () => Inbox.has_room()) { fail saving.canceled() }
  }

  Inbox.close()
  tally
}

// What the connection hasn't buffered is read straight into the payload, which saves copying it.
fn read_payload(edit connection: Connection, size: layout.PieceSize) -> List<u8> fails EndReason {
  var payload = Inbox.take_buffer(size)
  payload.extend(connection.buffered().first_items(size))
  connection.skip(payload.size)
  while payload.size < size {
    wanted = size - payload.size
    match tasks.limit_waits(
      protocol.patience,
      () => Net.read(connection.socket, edit payload, wanted),
    ) {
      :ok(_) => {}
      :closed => fail EndReason.closed
      :timed_out => fail EndReason.idle
      :canceled | :malformed => fail EndReason.aborted
    }
  }

  payload
}

fn read_reply(edit connection: Connection) -> Reply {
  line = connection.read_line(protocol.max_line_size) catch e { fail disconnected(e) }
  reply = Reply.parse(line) else fail out_of_turn()
  if reply is :error(:bad_request) { fail NotUnderstood {} }
  if reply is :error(refusal) { fail error.other("{system.unquoted_line(refusal.meaning)}") }
  reply
}

pub data NotUnderstood {}

pub NotUnderstood is Shown {
  fn text(self) -> LogLine { system.unquoted_line(Refusal.bad_request.meaning) }
}

fn out_of_turn() -> error.Error { error.other("the server doesn't follow the protocol") }

fn disconnected(reason: EndReason) -> error.Error {
  if reason is :too_long {
    out_of_turn()
  } else {
    error.other("the connection was lost ({reason})")
  }
}

pub fn Report.lines(self) -> List<Text> {
  counts = Method.all
    .filter(method => piece.kind_of(method) == method)
    .map(method => "{@tally.pieces[Int(method)]} {method.name}")
  times = Stage.all.map(stage => "{stage.name} {@totals.of(stage).float_seconds().to_fixed(3)} s")
  [
    "saved {@size} bytes: kept {@kept}, and received the rest as {@tally.received}",
    "pieces: {counts.join(", ")}",
    "limited by {@limit.name}: {times.join(", ")}",
  ]
}
