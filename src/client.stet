// The client's commands.
import cores
import error
import io
import net
import printf
import queue { Queue }
import settings
import system
import tasks
import server/listener { Connection, EndReason }
import ./packing/piece { Method, Piece }
import ./protocol { Name, Receipt, Reply, Request }
import ./stages { Stage, Times }

// What one run of `fetch` did.
pub data Report { size: Size, tally: Tally, limit: Stage, totals: Times }

// The bytes that came over the link, and the number of pieces that came by each method.
data Tally { received: Int = 0, pieces: [Int; 4] = [0; 4] }

// A piece that has arrived, and how long its payload took to.
data Arrival { start: Size, piece: Piece, receiving: Duration }

type Arrivals = concurrent fn(take queue.Request<Arrival>) -> queue.Response<Arrival>

pub fn list(server: settings.Peer) {
  socket = net.connect(server.host, server.port)
  var connection = listener.wrap_outgoing(socket.id(), protocol.patience)
  socket.add(Request.list.line())
  loop {
    match read_reply(edit connection) {
      :file(size, name) => Console.print("{size} {printf.replace_control_chars(name)}")
      :end => return
      else => fail out_of_turn()
    }
  }
}

// Downloads to a hidden file, which gets the recording's name only once all of it is on the disk.
pub fn fetch(server: settings.Peer, name: Name, into: Path) -> Report {
  folder = io.Folder.open_or_create(into)
  if folder.exists(name) { fail folder.error(name, :exists) }
  socket = net.connect(server.host, server.port)
  var connection = listener.wrap_outgoing(socket.id(), protocol.patience)
  socket.add(Request.get(name).line())
  :start(0, size) = read_reply(edit connection) else fail out_of_turn()

  partial_name = ".{name}.part"
  partial = folder.open_to_write(partial_name)
  partial.lock(wait: 0s)

  // Another run may have just finished, and then the file that's open here is its result.
  if folder.exists(name) { fail folder.error(name, :exists) }
  partial.resize(0)

  // A task of its own receives the pieces, so that unpacking doesn't look like a slow link.
  (_, tally) = Queue.new<Arrival>(protocol.max_in_flight).with_handle(
    arrivals => tasks.all(
      () => receive_pieces(edit connection, 0, size, arrivals),
      () => save_pieces(socket.id(), partial, arrivals),
    )
  )
  :done(limit, totals) = read_reply(edit connection) else fail out_of_turn()
  partial.sync()
  folder.rename_new(partial_name, name)
  Report { size, tally, limit, totals }
}

fn receive_pieces(edit connection: Connection, from: Size, size: Size, arrivals: Arrivals) {
  var position = from
  while position < size {
    :piece(start, label, payload_size) = read_reply(edit connection) else fail out_of_turn()
    if start != position or label.size > size - position { fail out_of_turn() }
    began = Clock.monotonic()
    payload = connection.read_exact(payload_size) catch e { fail disconnected(e) }
    arrival = Arrival {
      start,
      piece: Piece { label, payload },
      receiving: Clock.monotonic() - began,
    }

    if not queue.put(arrivals, arrival) { fail canceled() }
    position += label.size
  }

  queue.close(arrivals)
}

fn save_pieces(socket: net.ConnId, partial: io.File, arrivals: Arrivals) -> Tally {
  var tally = Tally {}
  loop {
    Arrival { start, piece: packed, receiving } = match queue.pop(arrivals) {
      :ok(arrival) => arrival
      :done => return tally
      :not_yet => fail canceled()
    }

    began = Clock.monotonic()
    unpacked = cores.compute(() => packed.unpack()) else fail canceled()
    plain = unpacked else fail error.other("the piece at byte {start} is damaged")
    partial.write_at(start, plain)
    tally.received += packed.payload.size
    tally.pieces[Int(packed.label.method)] += 1

    // If the connection is gone, the task that reads from it finds out, and knows more about why.
    _ = Net.write(socket, Receipt { receiving, unpacking: Clock.monotonic() - began }.line())
  }
}

fn read_reply(edit connection: Connection) -> Reply {
  line = connection.read_line(protocol.max_line_size) catch e { fail disconnected(e) }
  reply = Reply.parse(line) else fail out_of_turn()
  if reply is :error(refusal) { fail error.other("{system.unquoted_line(refusal.meaning)}") }
  reply
}

fn out_of_turn() -> error.Error { error.other("the server doesn't follow the protocol") }

fn disconnected(reason: EndReason) -> error.Error {
  if reason is :too_long {
    out_of_turn()
  } else {
    error.other("the connection was lost ({reason})")
  }
}

fn canceled() -> error.Error { error.other("the download was canceled") }

pub fn Report.lines(self) -> List<Text> {
  counts = Method.all.map(method => "{@tally.pieces[Int(method)]} {method.name}")
  times = Stage.all.map(stage => "{stage.name} {@totals.of(stage).float_seconds().to_fixed(3)} s")
  [
    "saved {@size} bytes, received {@tally.received}",
    "pieces: {counts.join(", ")}",
    "limited by {@limit.name}: {times.join(", ")}",
  ]
}
