// The client's commands.
import cores
import error
import io
import net
import printf
import settings
import system
import tasks
import server/listener { Connection, EndReason }
import ./inbox { Arrival, Inbox }
import ./packing/layout
import ./packing/piece { Method, Piece }
import ./prefix { Prefix }
import ./protocol { Name, Reply, Request }
import ./saving
import ./stages { Stage, Times }

// What one run of `fetch` did. `kept` is how much it had from an earlier run.
pub data Report { size: Size, kept: Size, tally: Tally, limit: Stage, totals: Times }

// The bytes that came over the link, and the number of pieces that came by each method.
data Tally { received: Int = 0, pieces: [Int; 4] = [0; 4] }

// More threads than this would only wait for their turn at the file.
const max_savers = 2

// Each item is a saver to start, and says how many there are.
locked port Savers = cores.Crew<Int>

pub fn list(server: settings.Peer) {
  socket = net.connect(server.host, server.port)
  var connection = listener.wrap_outgoing(socket.id(), protocol.patience)
  socket.add(Request.list.line())
  loop {
    match read_reply(edit connection) {
      :file(size, name) => Console.print("{size} {printf.replace_control_chars(name)}")
      :end => return
      else => fail out_of_turn()
    }
  }
}

// Downloads to a hidden file, which gets the recording's name only once all of it is on the disk.
// If an earlier run left that file, this one goes on from there.
pub fn fetch(server: settings.Peer, name: Name, into: Path) -> Report {
  folder = io.Folder.open_or_create(into)
  if folder.exists(name) { fail folder.error(name, :exists) }

  // A name can have 255 bytes. Two that are cut to the same one do no harm, as what's kept is
  // checked.
  partial_name = ".{name.first_bytes(249)}.part"
  partial = open_locked(folder, partial_name)
  report = complete_with_savers(server, name, partial) catch e {
    if partial.size() == 0 { folder.remove(partial_name) }
    fail e
  }

  partial.sync()
  folder.rename_new(partial_name, name)
  report
}

fn open_locked(folder: io.Folder, name: Str) -> io.File {
  file = folder.open_to_write(name)
  file.lock(wait: 0s)

  // The run that held the lock before may have renamed or removed the file since it was opened.
  named = folder.stat(name) else fail folder.error(name, :busy)
  if not named.is_same_file(file.stat()) { fail folder.error(name, :busy) }
  file
}

fn complete_with_savers(server: settings.Peer, name: Name, partial: io.File) -> Report {
  with Inbox = inbox.Contents.new(), Savers = cores.Crew<Int>.new() {
    cores.with_threads(
      Savers,
      () => complete(server, name, partial),
      savers => saving.save_pieces(partial, savers),
    )
  }
}

fn complete(server: settings.Peer, name: Name, partial: io.File) -> Report {
  held = Prefix.of(partial, partial.size())
  request: Request = if held.size == 0 { :fetch(name) } else { :resume(name, held) }
  socket = net.connect(server.host, server.port)
  var connection = listener.wrap_outgoing(socket.id(), protocol.patience)
  socket.add(request.line())
  :start(from, size) = read_reply(edit connection) else fail out_of_turn()
  if from > size or (from != 0 and from != held.size) { fail out_of_turn() }
  partial.resize(from)

  // This thread only receives the pieces, so that unpacking doesn't look like a slow link.
  Inbox.open(from)
  savers = min(min(cores.count(), max_savers), (size - from).ceil_div(layout.max_piece_size))
  for _ in 0..savers {
    if not Savers.start(savers) { fail error.other("a thread couldn't be started") }
  }

  (tally, _, _) = tasks.all(
    () => receive_pieces(edit connection, from, size),
    () => saving.send_receipts(socket.id(), size),
    () => saving.keep_syncing(partial),
  )

  :done(limit, totals) = read_reply(edit connection) else fail out_of_turn()
  Report { size, kept: from, tally, limit, totals }
}

fn receive_pieces(edit connection: Connection, from: Size, size: Size) -> Tally {
  var position = from, tally = Tally {}
  while position < size {
    :piece(start, label, payload_size) = read_reply(edit connection) else fail out_of_turn()
    if start != position or label.size > size - position { fail out_of_turn() }
    began = Clock.monotonic()
    payload = read_payload(edit connection, payload_size) catch e { fail disconnected(e) }
    arrival = Arrival {
      start,
      piece: Piece { label, payload },
      receiving: Clock.monotonic() - began,
    }

    Inbox.add(arrival)
    tally.received += payload_size
    tally.pieces[Int(piece.kind_of(label.method))] += 1
    position += label.size
    if not inbox.made_room.wait_until(forever, () => Inbox.has_room()) { fail saving.canceled() }
  }

  Inbox.close()
  tally
}

// What the connection hasn't buffered is read straight into the payload, which saves copying it.
fn read_payload(edit connection: Connection, size: Size) -> List<u8> fails EndReason {
  var payload = List<u8>()
  payload.reserve_exact(size)
  payload.extend(connection.buffered().first_items(size))
  connection.skip(payload.size)
  while payload.size < size {
    wanted = size - payload.size
    match tasks.limit_waits(
      protocol.patience,
      () => Net.read(connection.socket, edit payload, wanted),
    ) {
      :ok(_) => {}
      :closed => fail EndReason.closed
      :timed_out => fail EndReason.idle
      :canceled | :malformed => fail EndReason.aborted
    }
  }

  payload
}

fn read_reply(edit connection: Connection) -> Reply {
  line = connection.read_line(protocol.max_line_size) catch e { fail disconnected(e) }
  reply = Reply.parse(line) else fail out_of_turn()
  if reply is :error(refusal) { fail error.other("{system.unquoted_line(refusal.meaning)}") }
  reply
}

fn out_of_turn() -> error.Error { error.other("the server doesn't follow the protocol") }

fn disconnected(reason: EndReason) -> error.Error {
  if reason is :too_long {
    out_of_turn()
  } else {
    error.other("the connection was lost ({reason})")
  }
}

pub fn Report.lines(self) -> List<Text> {
  counts = Method.all
    .filter(method => piece.kind_of(method) == method)
    .map(method => "{@tally.pieces[Int(method)]} {method.name}")
  times = Stage.all.map(stage => "{stage.name} {@totals.of(stage).float_seconds().to_fixed(3)} s")
  [
    "saved {@size} bytes: kept {@kept}, and received the rest as {@tally.received}",
    "pieces: {counts.join(", ")}",
    "limited by {@limit.name}: {times.join(", ")}",
  ]
}
