// The server's side of a connection: it reads one request, and answers it.
import io
import net
import tasks
import server/listener
import ./download
import ./excerpt { Excerpt }
import ./protocol { Name, Order, Refusal, Reply, Request, Resumption }
import ./recording { Opened, Recording }
import ./selection { Misfit, Selection }

pub const options: listener.Options = listener.Options {
  shutdown_timeout: 4s,
  write_timeout: protocol.patience,
  memory_per_connection: 2 << 20,
  limits: tasks.Limits { cpu: :per_slice(10s), memory: 64 << 20 },
}

// A client that has only closed its sending side looks like one that has gone, and may still want
// the list. So that goes on for this long, which adds up if a busy core takes many in turn.
const list_grace = 40ms

// `helper` is the core that may pack some of this connection's pieces.
pub fn handle_connection(edit connection: listener.Connection, folder: Path, helper: Int) {
  connection.mark_idle()
  line = connection.read_line(protocol.max_line_size)
  answer(edit connection, folder, line, helper) catch e {
    match e {
      Refusal(refusal) => connection.send(Reply.error(refusal).line())
      Misfit(misfit) => connection.send(Reply.misfit(misfit).line())
      listener.EndReason(reason) => fail reason
    }
  }
}

fn answer(edit connection: listener.Connection, folder: Path, line: [u8], helper: Int) {
  request = Request.parse(line) else fail Refusal.bad_request
  match request {
    :list => send_list(edit connection, folder)
    :long_list => send_long_list(edit connection, folder)
    :download(order) => if order.selection is some(asked) {
      send_excerpt(edit connection, folder, order, asked, helper)
    } else {
      send_whole(edit connection, folder, order, helper)
    }
  }
}

fn send_whole(edit connection: listener.Connection, folder: Path, order: Order, helper: Int) {
  recording = Opened.new(folder, order.name).whole()
  resumption = unless_hung_up(connection.socket, 0s, () => granted(order.resumption, recording))
  download.send(edit connection, order.name, recording, order.dialect, resumption, helper)
}

fn send_excerpt(
  edit connection: listener.Connection,
  folder: Path,
  order: Order,
  asked: Selection,
  helper: Int,
) {
  // Even one piece of an excerpt can take several reads.
  socket = connection.socket
  unless_hung_up(socket, 0s, () => {
    opened = Opened.new(folder, order.name)
    source = opened.samples() else fail Misfit.not_recording
    if order.dialect.has(:warnings) and excerpt.needs_warning(source, asked) {
      connection.send(Reply.surplus(source.surplus).line())
    }

    cut = Excerpt.of(source, asked)
    connection.send(Reply.excerpt(cut.stretch()).line())
    recording = opened.cut(cut)
    resumption = granted(order.resumption, recording)
    download.send(edit connection, order.name, recording, order.dialect, resumption, helper)
  })
}

// For reading that can go on for long with no write to show that the client has gone. It's stopped
// `grace` after the client closes.
fn unless_hung_up<R>(
  socket: net.ConnId,
  grace: Duration,
  work: fn() -> R fails Refusal | Misfit | listener.EndReason,
) -> R {
  tasks.cancel_when(work, () => {
    _ = Net.wait_for_close(socket)
    _ = tasks.sleep(grace)
  }) catch Refusal(refusal) {
    if refusal is :stopping and not tasks.is_canceled() { fail listener.EndReason.closed }
    fail refusal
  }
}

// How the download begins, if the client has `asked` to resume it in this way.
fn granted(asked: Resumption, recording: Recording) -> Resumption {
  // A download only skips what the client says that it has. Then either that matched the file's
  // start, or the client will be sent the fingerprint to check it by.
  claim if succeeds and result is not :afresh {
    result == asked and if asked is :by_hash(kept) { Recording.starts_with(_, kept) returned true }
  }

  match asked {
    :by_hash(kept) if recording.starts_with(kept) => asked
    :by_fingerprint(size, _) if size <= recording.size() => asked
    :afresh | :by_hash(_) | :by_fingerprint(_, _) => :afresh
  }
}

fn send_list(edit connection: listener.Connection, folder: Path) {
  for entry in unless_hung_up(connection.socket, list_grace, () => entries_of(folder)) {
    name = shared_name(entry) else continue
    connection.send(Reply.file(entry.stat.size, name).line())
  }

  connection.send(Reply.end.line())
}

// Each line goes as soon as its file has been read, so a large folder doesn't pass for silence.
fn send_long_list(edit connection: listener.Connection, folder: Path) {
  socket = connection.socket
  unless_hung_up(socket, list_grace, () => {
    for entry in entries_of(folder) {
      name = shared_name(entry) else continue
      connection.send(describe(folder, name, entry.stat.size).line())
      connection.flush()
    }
  })

  connection.send(Reply.end.line())
}

fn shared_name(entry: io.Entry) -> Name? {
  name = try Name.of(entry.name)
  if entry.stat.kind is :file and recording.is_utf8(name) { name } else { none }
}

fn describe(folder: Path, name: Name, size: Size) -> Reply fails Refusal {
  found = recording.samples_in(folder, name) catch refusal {
    if refusal is :stopping { fail refusal }
    none
  }

  samples = found else return :file(size, name)
  :recording(size, samples.length(), samples.format.layout.channels, name)
}

fn entries_of(folder: Path) -> List<io.Entry> fails Refusal {
  io.Folder.open_to_read(folder).list() catch e {
    if e.reason is :canceled { fail Refusal.stopping }
    Log.line("couldn't list the recordings: {e}")
    fail Refusal.unreadable
  }
}

// The listener calls this whenever a connection ends, unless handle_connection returned normally.
pub fn send_goodbye(socket: net.Conn, reason: listener.EndReason) {
  match reason {
    :full => _ = Net.write(socket, Reply.error(:full).line())
    :too_long => _ = Net.write(socket, Reply.error(:bad_request).line())
    :draining => _ = Net.write(socket, Reply.error(:stopping).line())
    :idle | :stopped(_) | :closed | :aborted => {}
  }
}
