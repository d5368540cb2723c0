// The client's commands.
import cores
import error
import io
import net
import printf
import queue { Queue }
import settings
import system
import tasks
import server/listener { Connection, EndReason }
import ./packing/piece { Method, Piece }
import ./prefix { Prefix }
import ./protocol { Name, Receipt, Reply, Request }
import ./stages { Stage, Times }

// What one run of `fetch` did. `kept` is how much it had from an earlier run.
pub data Report { size: Size, kept: Size, tally: Tally, limit: Stage, totals: Times }

// The bytes that came over the link, and the number of pieces that came by each method.
data Tally { received: Int = 0, pieces: [Int; 4] = [0; 4] }

// A piece that has arrived, and how long its payload took to.
data Arrival { start: Size, piece: Piece, receiving: Duration }

type Arrivals = concurrent fn(take queue.Request<Arrival>) -> queue.Response<Arrival>

pub fn list(server: settings.Peer) {
  socket = net.connect(server.host, server.port)
  var connection = listener.wrap_outgoing(socket.id(), protocol.patience)
  socket.add(Request.list.line())
  loop {
    match read_reply(edit connection) {
      :file(size, name) => Console.print("{size} {printf.replace_control_chars(name)}")
      :end => return
      else => fail out_of_turn()
    }
  }
}

// Downloads to a hidden file, which gets the recording's name only once all of it is on the disk.
// If an earlier run left that file, this one goes on from there.
pub fn fetch(server: settings.Peer, name: Name, into: Path) -> Report {
  folder = io.Folder.open_or_create(into)
  if folder.exists(name) { fail folder.error(name, :exists) }

  // A name can have 255 bytes. Two that are cut to the same one do no harm, as what's kept is
  // checked.
  partial_name = ".{name.first_bytes(249)}.part"
  partial = open_locked(folder, partial_name)
  report = complete(server, name, partial) catch e {
    if partial.size() == 0 { folder.remove(partial_name) }
    fail e
  }

  partial.sync()
  folder.rename_new(partial_name, name)
  report
}

fn open_locked(folder: io.Folder, name: Str) -> io.File {
  file = folder.open_to_write(name)
  file.lock(wait: 0s)

  // The run that held the lock before may have renamed or removed the file since it was opened.
  named = folder.stat(name) else fail folder.error(name, :busy)
  if not named.is_same_file(file.stat()) { fail folder.error(name, :busy) }
  file
}

fn complete(server: settings.Peer, name: Name, partial: io.File) -> Report {
  held = Prefix.of(partial, partial.size())
  request: Request = if held.size == 0 { :fetch(name) } else { :resume(name, held) }
  socket = net.connect(server.host, server.port)
  var connection = listener.wrap_outgoing(socket.id(), protocol.patience)
  socket.add(request.line())
  :start(from, size) = read_reply(edit connection) else fail out_of_turn()
  if from > size or (from != 0 and from != held.size) { fail out_of_turn() }
  partial.resize(from)

  // A task of its own receives the pieces, so that unpacking doesn't look like a slow link.
  (_, tally) = Queue.new<Arrival>(protocol.max_in_flight).with_handle(arrivals => {
    tasks.all(
      () => receive_pieces(edit connection, from, size, arrivals),
      () => save_pieces(socket.id(), partial, arrivals),
    )
  })

  :done(limit, totals) = read_reply(edit connection) else fail out_of_turn()
  Report { size, kept: from, tally, limit, totals }
}

fn receive_pieces(edit connection: Connection, from: Size, size: Size, arrivals: Arrivals) {
  var position = from
  while position < size {
    :piece(start, label, payload_size) = read_reply(edit connection) else fail out_of_turn()
    if start != position or label.size > size - position { fail out_of_turn() }
    began = Clock.monotonic()
    payload = connection.read_exact(payload_size) catch e { fail disconnected(e) }
    arrival = Arrival {
      start,
      piece: Piece { label, payload },
      receiving: Clock.monotonic() - began,
    }

    if not queue.put(arrivals, arrival) { fail canceled() }
    position += label.size
  }

  queue.close(arrivals)
}

fn save_pieces(socket: net.ConnId, partial: io.File, arrivals: Arrivals) -> Tally {
  var tally = Tally {}
  loop {
    Arrival { start, piece: packed, receiving } = match queue.pop(arrivals) {
      :ok(arrival) => arrival
      :done => return tally
      :not_yet => fail canceled()
    }

    began = Clock.monotonic()
    unpacked = cores.compute(() => packed.unpack()) else fail canceled()
    plain = unpacked else fail error.other("the piece at byte {start} is damaged")
    partial.write_at(start, plain)
    tally.received += packed.payload.size
    tally.pieces[Int(reported_as(packed.label.method))] += 1

    // If the connection is gone, the task that reads from it finds out, and knows more about why.
    _ = Net.write(socket, Receipt { receiving, unpacking: Clock.monotonic() - began }.line())
  }
}

fn read_reply(edit connection: Connection) -> Reply {
  line = connection.read_line(protocol.max_line_size) catch e { fail disconnected(e) }
  reply = Reply.parse(line) else fail out_of_turn()
  if reply is :error(refusal) { fail error.other("{system.unquoted_line(refusal.meaning)}") }
  reply
}

fn out_of_turn() -> error.Error { error.other("the server doesn't follow the protocol") }

fn disconnected(reason: EndReason) -> error.Error {
  if reason is :too_long {
    out_of_turn()
  } else {
    error.other("the connection was lost ({reason})")
  }
}

fn canceled() -> error.Error { error.other("the download was canceled") }

fn reported_as(method: Method) -> Method {
  if method is :lanes { :prediction } else { method }
}

pub fn Report.lines(self) -> List<Text> {
  counts = Method.all
    .filter(method => reported_as(method) == method)
    .map(method => "{@tally.pieces[Int(method)]} {method.name}")
  times = Stage.all.map(stage => "{stage.name} {@totals.of(stage).float_seconds().to_fixed(3)} s")
  [
    "saved {@size} bytes: kept {@kept}, and received the rest as {@tally.received}",
    "pieces: {counts.join(", ")}",
    "limited by {@limit.name}: {times.join(", ")}",
  ]
}
