// The client's commands.
import cores
import error
import io
import net
import printf
import settings
import system
import tasks
import server/listener { Connection, EndReason }
import ./dialect { Dialect }
import ./fingerprint { Seed }
import ./inbox { Arrival, Inbox }
import ./meter { Meter }
import ./packing/layout
import ./packing/piece { Method, Piece }
import ./prefix { Prefix }
import ./protocol { Name, Order, Refusal, Reply, Request, Resumption, Stretch }
import ./saving { Stale }
import ./selection { Selection }
import ./stages { Stage, Times }

// What one run of `fetch` did. `kept` is how much it had from an earlier run. The totals run up to
// `counted_to`. `surplus` is what the server warned of.
pub data Report {
  stretch: Stretch?,
  surplus: Size?,
  size: Size,
  kept: Size,
  tally: Tally,
  totals: Times,
  counted_to: MonotonicTime,
}

// The bytes that came over the link, and the number of pieces that came by each method.
data Tally { received: Int = 0, pieces: [Int; 4] = [0; 4] }

// More threads than this would only wait for their turn at the file.
const max_savers = 2

type Job = save | check(kept: Size, seed: Seed)

locked port Threads = cores.Crew<Job>

pub fn list(server: settings.Peer, is_long: Bool) {
  print_list(server, is_long) catch NotUnderstood(e) {
    if is_long { fail too_old("list --long") }
    fail e
  }
}

fn print_list(server: settings.Peer, is_long: Bool) {
  socket = net.connect(server.host, server.port)
  var connection = listener.wrap_outgoing(socket.id(), protocol.patience)
  request: Request = if is_long { :long_list } else { :list }
  socket.add(request.line())
  loop {
    (columns, name) = match read_reply(edit connection) {
      :file(size, name) => (if is_long { "{size} - - -" } else { "{size}" }, name)
      :recording(size, length, channels, name) if is_long =>
        ("{size} {length.seconds()} {length.rate} {channels}", name)
      :end => return
      else => fail out_of_turn()
    }

    Console.print("{columns} {printf.replace_control_chars(name)}")
  }
}

// Downloads to a hidden file, which gets the name `saved_as` only once all of it is on the disk.
// If an earlier run left that file, this one goes on from there.
pub fn fetch(
  server: settings.Peer,
  name: Name,
  asked: Selection?,
  into: Path,
  saved_as: Name,
) -> Report {
  // What gets the name is the file that the latest download succeeded in. Since then it has been
  // synced, and found to have the recording's size.
  claim before io.Folder.rename_new(_, from, to, _, _) {
    to == saved_as and last complete(partial: file) returned report and after complete returned _ {
      io.File.sync(file) returned _
        and still_leads_to(from, file)
        and any io.File.size(sized) returned size { sized == file and size == report.size }
    }
  }

  // The only file that's removed is this run's own.
  claim before io.Folder.remove(_, path, _) {
    complete failed _ and after complete(partial: file) failed _ { still_leads_to(path, file) }
  }

  // Only `save` puts bytes in a file, or counts them as saved, and there's no other way to a name.
  claim never uses Inbox.mark_saved except [saving.save]
  claim never uses files except [
    files.read,
    saving.save,
    io.File.resize,
    io.Folder.open_or_create,
    io.Folder.open_to_write,
    io.Folder.remove,
    io.Folder.rename_new,
    io.File.lock,
    io.File.sync,
  ]

  folder = io.Folder.open_or_create(into)
  if folder.exists(saved_as) { fail folder.error(saved_as, :exists) }

  // A name can have 255 bytes. Two that are cut to the same one do no harm, as what's kept is
  // checked.
  partial_name = ".{saved_as.first_bytes(249)}.part"

  // An excerpt that's refused leaves even an empty file as it found it.
  must_stay = asked is not none and folder.exists(partial_name)
  partial = open_locked(folder, partial_name)
  report = complete(server, name, asked, partial) catch e {
    if not must_stay and partial.size() == 0 and is_at(folder, partial_name, partial) {
      folder.remove(partial_name)
    }

    fail e
  }

  // The lock only keeps other fetches out. Anyone can still move the file, or cut it short.
  partial.sync()
  if partial.size() != report.size or not is_at(folder, partial_name, partial) {
    fail partial.error(:changed)
  }

  folder.rename_new(partial_name, saved_as)

  // Since the server said `done`, there has been nothing to wait for but the disk.
  now = Clock.monotonic()
  var totals = report.totals
  totals.unpacking += now - report.counted_to
  Report { ..report, totals, counted_to: now }
}

// Whether `file` was at `path`, when that was last looked up.
spec fn still_leads_to(path: Str, file: io.File) -> Bool {
  last io.Folder.stat(path: path) returned some(named)
    and last io.File.stat(file) returned own
    and named.is_same_file(own)
}

fn open_locked(folder: io.Folder, name: Str) -> io.File {
  file = folder.open_to_write(name)
  file.lock(wait: 0s)

  // The run that held the lock before may have renamed or removed the file since it was opened.
  if not is_at(folder, name, file) { fail folder.error(name, :busy) }
  file
}

fn is_at(folder: io.Folder, name: Str, file: io.File) -> Bool {
  folder.stat(name) is some(named) and named.is_same_file(file.stat())
}

// Asks in each dialect in turn, until the server understands one.
fn complete(server: settings.Peer, name: Name, asked: Selection?, partial: io.File) -> Report {
  claim if succeeds { last download returned _ }

  for dialect in Dialect.to_try(is_excerpt: asked is not none) {
    order = Order {
      name,
      dialect,
      resumption: resumption_of(partial, dialect),
      selection: copy asked,
    }

    return download_or_restart(server, order, partial) catch NotUnderstood(_) { continue }
  }

  if asked is not none { fail too_old("excerpts") }
  fail NotUnderstood {}
}

fn resumption_of(partial: io.File, dialect: Dialect) -> Resumption {
  size = partial.size()
  if size == 0 { return :afresh }
  if not dialect.has(:fingerprints) { return :by_hash(Prefix.of(partial, size)) }
  var seed: Seed = [0; 32]
  seed.copy_from(Random.bytes(32))
  :by_fingerprint(size, seed)
}

fn download_or_restart(server: settings.Peer, order: Order, partial: io.File) -> Report {
  download(server, order, partial) catch Stale(_) {
    download(server, Order { ..order, resumption: :afresh }, partial)
  }
}

fn download(server: settings.Peer, order: Order, partial: io.File) -> Report {
  claim if succeeds { converse returned _ }

  with Inbox = inbox.Contents.new(), Threads = cores.Crew<Job>.new() {
    cores.with_threads(
      Threads,
      () => converse(server, order, partial),
      job => {
        match job {
          :save => saving.save_pieces(partial)
          :check(kept, seed) => saving.check_kept(partial, kept, seed)
        }
      },
    )
  }
}

fn start_thread(job: Job) {
  if not Threads.start(job) { fail error.other("a thread couldn't be started") }
}

fn converse(server: settings.Peer, order: Order, partial: io.File) -> Report {
  // Whatever is kept begins as unchecked, unless the server was sent its hash and chose to go on
  // from there.
  claim before Inbox.open(from, kept, _) {
    (kept is :unchecked
        or (kept is :good
          and (from == 0 or (order.resumption is :by_hash(sent) and from == sent.size))))
      and any io.File.resize(_, size) returned _ { size == from }
  }

  claim Inbox.open.calls.size <= 1

  // All that's kept is checked, with the seed that the server was sent.
  claim before start_thread(job) {
    if job is :check(size, seed) {
      order.resumption == Resumption.by_fingerprint(size, seed) and not start_thread called
    }
  }

  // It succeeds only once all of the file is saved, and what was kept has proved good.
  claim if succeeds {
    any saving.send_receipts(_, size) returned _ { size == result.size }
  }

  socket = net.connect(server.host, server.port)
  var connection = listener.wrap_outgoing(socket.id(), protocol.patience)
  socket.add(order.line())
  opening = order.selection.map(_ => read_opening(edit connection))
  :start(from, size) = read_reply(edit connection) else fail out_of_turn()
  var link = Meter.new(Clock.monotonic())
  if from > size or (from != 0 and from != order.resumption.kept_size()) { fail out_of_turn() }
  partial.resize(from)
  savers = if size - from > layout.max_piece_size { min(cores.count(), max_savers) } else { 1 }

  // What's kept is checked while the rest arrives.
  needs_check = from > 0 and order.resumption is :by_fingerprint(_, _)
  Inbox.open(from, if needs_check { :unchecked } else { :good }, savers)
  if needs_check and order.resumption is :by_fingerprint(_, seed) {
    start_thread(:check(from, seed))
  }

  // This thread only receives the pieces, so that unpacking doesn't look like a slow link.
  for _ in 0..savers { start_thread(:save) }

  ((tally, totals, counted_to), _, _) = tasks.all(
    () => (
      receive_pieces(edit connection, edit link, from, size, needs_check),
      receive_totals(edit connection, edit link, size),
      Clock.monotonic(),
    ),
    () => saving.send_receipts(socket.id(), size),
    () => saving.keep_syncing(partial),
  )

  Report {
    stretch: opening?.stretch,
    surplus: opening?.surplus,
    size,
    kept: from,
    tally,
    totals,
    counted_to,
  }
}

// What the server says of an excerpt before it begins.
data Opening { stretch: Stretch, surplus: Size? }

// A download may yet start again, so its warning has to wait for the report. A refusal's doesn't.
fn read_opening(edit connection: Connection) -> Opening {
  var reply = read_reply(edit connection), surplus: Size? = none
  if reply is :surplus(size) {
    surplus = size
    reply = read_reply(edit connection)
  }

  match reply {
    :excerpt(stretch) => Opening { stretch, surplus }
    :misfit(:not_recording) => fail error.other(
      "the file isn't a WAV or RF64 recording of 8- to 32-bit integers or 32-bit floats"
    )
    :misfit(:no_channel(count)) =>
      fail error.other("there's no such channel: the recording has {count}")
    :misfit(:no_frames(length)) => {
      if surplus is some(size) { warn_of_surplus(size) }
      fail error.other(
        "the stretch has no frames: the recording lasts {system.unquoted_line(length.seconds())} s"
      )
    }
    else => fail out_of_turn()
  }
}

pub fn warn_of_surplus(size: Size) {
  io.print_error("warning: {size} bytes of the file lie past the samples that its header gives")
}

fn receive_totals(edit connection: Connection, edit link: Meter, size: Size) -> Times {
  // The server says no more until it has the last receipt.
  if not inbox.progressed.wait_until(forever, () => Inbox.saved_size() == size) {
    fail saving.canceled()
  }

  :done(_, totals) = wait_for_reply(edit connection, edit link) else fail out_of_turn()
  Inbox.mark_done()
  totals
}

fn receive_pieces(
  edit connection: Connection,
  edit link: Meter,
  from: Size,
  size: Size,
  needs_check: Bool,
) -> Tally {
  // The server gives only one of the two fingerprints.
  claim Inbox.add_fingerprint.calls.size <= 1

  var position = from, tally = Tally {}, awaits_fingerprint = needs_check
  while position < size or awaits_fingerprint {
    invariant Inbox.add_fingerprint.calls.size <= if awaits_fingerprint { 0 } else { 1 }

    // A server that's still checking can't be asked about that until it has every receipt.
    if position == size {
      _ = connection.wait_for_input_or(
        inbox.progressed,
        forever,
        () => Inbox.saved_size() == size,
      ) catch e {
        fail disconnected(e)
      }
    }

    reply = wait_for_reply(edit connection, edit link)
    if awaits_fingerprint and reply is :kept(digest) {
      Inbox.add_fingerprint(digest)
      awaits_fingerprint = false
      continue
    }

    :piece(start, label, payload_size, dispatch) = reply else fail out_of_turn()
    if start != position or label.size > size - position { fail out_of_turn() }
    began = Clock.monotonic()
    payload = read_payload(edit connection, edit link, payload_size) catch e {
      fail disconnected(e)
    }

    now = Clock.monotonic()

    // Unless the server says when it sent the piece, only the time since its line is known.
    receiving = if dispatch is some(sent) {
      link.arrive(now, sent, payload_size)
    } else {
      now - began
    }

    Inbox.add(Arrival { start, piece: Piece { label, payload }, receiving })
    tally.received += payload_size
    tally.pieces[Int(piece.kind_of(label.method))] += 1
    position += label.size
    if Inbox.has_room() { continue }
    link.look_away()
    if not inbox.made_room.wait_until(forever, () => Inbox.has_room()) { fail saving.canceled() }
  }

  Inbox.close()
  tally
}

// What the connection hasn't buffered is read straight into the payload, which saves copying it.
fn read_payload(edit connection: Connection, edit link: Meter, size: layout.PieceSize) -> List<u8>
    fails EndReason {
  var payload = Inbox.take_buffer(size)
  while payload.size < size {
    wait_for_input(edit connection, edit link)
    wanted = size - payload.size
    buffered_size = min(connection.buffered_size(), wanted)
    if buffered_size > 0 {
      payload.extend(connection.buffered()[..buffered_size])
      connection.skip(buffered_size)
      continue
    }

    match tasks.limit_waits(
      protocol.patience,
      () => Net.read(connection.socket, edit payload, wanted),
    ) {
      :ok(_) => {}
      :closed => fail EndReason.closed
      :timed_out => fail EndReason.idle
      :canceled | :malformed => fail EndReason.aborted
    }
  }

  payload
}

// Each `checking` line begins the wait again.
fn wait_for_reply(edit connection: Connection, edit link: Meter) -> Reply {
  loop {
    wait_for_input(edit connection, edit link) catch e { fail disconnected(e) }
    reply = read_reply(edit connection)
    if reply is not :checking { return reply }
  }
}

const never_woken = tasks.Notify.new()

// This keeps looking while it waits, since only that tells a slow link from a client that woke
// late.
fn wait_for_input(edit connection: Connection, edit link: Meter) fails EndReason {
  began = Clock.monotonic()
  var now = began
  while connection.buffered_size() == 0 and net.read_would_block(connection.socket) {
    if now - began >= protocol.patience { fail EndReason.idle }
    interval = min(link.miss(now, now - began), began + protocol.patience - now)
    _ = connection.wait_for_input_or(never_woken, interval, () => false)
    now = Clock.monotonic()
  }
}

fn read_reply(edit connection: Connection) -> Reply {
  line = connection.read_line(protocol.max_line_size) catch e { fail disconnected(e) }
  reply = Reply.parse(line) else fail out_of_turn()
  if reply is :error(:bad_request) { fail NotUnderstood {} }
  if reply is :error(refusal) { fail error.other("{system.unquoted_line(refusal.meaning)}") }
  reply
}

pub data NotUnderstood {}

pub NotUnderstood is Shown {
  fn text(self) -> LogLine { system.unquoted_line(Refusal.bad_request.meaning) }
}

fn too_old(wish: Literal) -> error.Error { error.other("the server is too old for {wish}") }

fn out_of_turn() -> error.Error { error.other("the server doesn't follow the protocol") }

fn disconnected(reason: EndReason) -> error.Error {
  if reason is :too_long {
    out_of_turn()
  } else {
    error.other("the connection was lost ({reason})")
  }
}

pub fn Report.lines(self, asked: Selection?) -> List<Text> {
  var lines = List<Text>()
  if @stretch is some(Stretch { first, end, rate, channels }) {
    numbers = asked?.channels.map(chosen => selection.list_of(chosen))
      else selection.list_of(List.filled_by(channels, i => i + 1))
    lines.push("excerpt: frames {first} to {end} at {rate} Hz, channels {numbers}")
  }

  counts = Method.all
    .filter(method => piece.kind_of(method) == method)
    .map(method => "{@tally.pieces[Int(method)]} {method.name}")
  times = Stage.all.map(stage => "{stage.name} {@totals.of(stage).float_seconds().to_fixed(3)} s")
  lines + [
    "saved {@size} bytes: kept {@kept}, and received the rest as {@tally.received}",
    "pieces: {counts.join(", ")}",
    "limited by {@totals.limit().name}: {times.join(", ")}",
  ]
}
