// The client's unpacking stage, which takes pieces from the inbox to the disk.
import error
import io
import net
import tasks
import ./fingerprint { Seed }
import ./inbox { Arrival, Inbox }
import ./packing/piece { Workspace }
import ./protocol { Receipt }

// Receipts that come closer together than this share a packet.
const receipt_interval = 1ms

// The disk is put to work as pieces are saved, so that the last sync has little left to do.
const sync_interval = 5ms
const min_size_to_sync = 4 << 20

pub fn canceled() -> error.Error { error.other("the download was canceled") }

// Runs on each saver's thread, until the inbox is closed and empty.
pub fn save_pieces(partial: io.File) {
  var workspace = Workspace.new()
  loop {
    var next: tasks.Next<Arrival> = :not_yet
    _ = inbox.arrived.wait_until(forever, () => {
      next = Inbox.take_next()
      next is not :not_yet
    })

    :ok(arrival) = take next else return
    save(partial, arrival, edit workspace) catch e { return Inbox.give_up(e) }
    Inbox.give_back(take arrival.piece.payload)
  }
}

fn save(partial: io.File, arrival: Arrival, edit workspace: Workspace) fails error.Error {
  // A piece is written at its own place, and only if it has passed its check.
  claim before io.File.write_at(_, at, bytes) {
    at == arrival.start
      and arrival.piece.label.describes(bytes)
      and last Inbox.saved_size returned at
  }

  // It's written at the file's end, so it leaves no hole.
  claim before io.File.write_at(file, at, _) { last io.File.size(file) returned at }

  // What's written is exactly what was packed.
  claim before io.File.write_at(_, _, bytes) {
    every original: [u8] {
      if arrival.piece.label.stands_for(arrival.piece.payload, original) { bytes == original }
    }
  }

  // It only counts as saved once that write has succeeded.
  claim before Inbox.mark_saved(end, _, _) {
    end == arrival.start + arrival.piece.label.size and io.File.write_at returned _
  }

  Arrival { start, piece: packed, receiving } = arrival
  if not workspace.unpack(packed) { fail error.other("the piece at byte {start} is damaged") }
  plain = workspace.plain_form(packed)

  // A file with a hole in it couldn't be resumed.
  if not inbox.progressed.wait_until(forever, () => Inbox.saved_size() == start) { fail canceled() }
  began = Clock.monotonic()
  append(partial, start, plain) catch e { fail error.other("{e}") }
  Inbox.mark_saved(start + plain.size, receiving, Clock.monotonic() - began)
}

// If someone else has cut the file short, writing at `end` would fill the gap with silence.
fn append(partial: io.File, end: Size, bytes: [u8]) {
  if partial.size() != end { fail partial.error(:changed) }
  partial.write_at(end, bytes)
}

// Runs on a thread of its own.
pub fn check_kept(partial: io.File, size: Size, seed: Seed) {
  // The client gives only one of the two fingerprints.
  claim Inbox.add_fingerprint.calls.size <= 1

  digest = fingerprint.of(size, seed, (at, edit bytes) => {
    if partial.read_at(at, edit bytes) < bytes.size { fail partial.error(:changed) }
  }) catch e {
    return Inbox.give_up(error.other("{e}"))
  }

  if digest is some(own) { Inbox.add_fingerprint(own) }
}

// What was kept isn't the start of the server's file.
pub data Stale {}

// Returns once `size` bytes are saved, what was kept has proved good and the server is done, or
// fails as a thread did.
pub fn send_receipts(socket: net.ConnId, size: Size) fails error.Error | Stale {
  claim if succeeds {
    last Inbox.take_news returned news and news.saved == size and news.kept is :good
  }

  loop {
    news = Inbox.take_news()
    if news.failure is some(failure) { fail failure }
    if news.kept is :stale { fail Stale {} }

    // If the connection is gone, the task that reads from it finds out, and knows more about why.
    if not news.receipts.is_empty() {
      _ = Net.write(socket, news.receipts.map(Receipt.line).join(""))
    }

    if news.saved == size and news.kept is :good and news.is_done { return }
    _ = inbox.arrived_all.wait_until(receipt_interval, () => Inbox.is_closed())
    while not inbox.progressed.wait_until(protocol.waiting_interval, () => Inbox.has_news()) {
      if tasks.is_canceled() { fail canceled() }
      if news.saved == size and not news.is_done { _ = Net.write(socket, "{protocol.waiting}\n") }
    }
  }
}

// Returns once the last piece has arrived.
pub fn keep_syncing(partial: io.File) {
  var synced = 0
  while not Inbox.is_closed() and not tasks.is_canceled() {
    saved = Inbox.saved_size()
    if saved - synced >= min_size_to_sync {
      partial.sync()
      synced = saved
    } else {
      _ = inbox.arrived_all.wait_until(sync_interval, () => Inbox.is_closed())
    }
  }
}
