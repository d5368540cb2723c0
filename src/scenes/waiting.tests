// These tests run the real main where one end takes minutes to read a file, or the other has gone.
import server/scenarios {
  Checkpoint, HostProcess, checkpoint, close, read_file_bytes, start_command, wait, write_bytes,
  write_file,
}
import ./answers { Verb }
import ./lab { Record, Relay, Setup, change_mode, fetch_command, link_port, with_server }
import ./slow_disk { Counter, Reads, SlowDisk }
import /src/dialect { Dialect }
import /src/packing/signals { silence, wav }
import /src/prefix { Prefix }
import /src/protocol { Order, Request, Resumption }
import /src/selection { Selection }
import /test/timing { Link, bursty }
import /test/wav_files

with scenarios
with Reads = Counter {}, Relay = Record {}

// Each end reads what was kept in 16 parts.
const kept_size = 2 << 20

fn recording() -> List<u8> { wav(silence(kept_size / 2 + 300_000)) }

fn disks(server: SlowDisk, client: SlowDisk = SlowDisk {}) -> Setup {
  Setup { server_disk: server, client_disk: client, link: bursty(1_000_000), has_old_files: true }
}

// Starts a fetch that has `kept` from an earlier one.
fn start_fetch(kept: [u8]) -> HostProcess {
  write_file("home/.a.part", kept)
  start_command(fetch_command("a", link_port))
}

fn expect_finished(client: HostProcess, kept: Size) {
  expect client.wait_for_exit(2h) == 0 and client.stdout().contains("kept {kept},")
  expect read_file_bytes("home/a") == recording()
}

// What was kept then takes six minutes and 40 seconds.
const slow_reader = SlowDisk { read_ms: 25_000 }

test "a resume finishes if either end needs over six minutes to read what was kept" {
  (server, client) =
    each((SlowDisk {}, slow_reader), (slow_reader, SlowDisk {}), (slow_reader, slow_reader))
  with_server([("lab/a", recording())], disks(server, client), () => {
    began = Clock.monotonic()
    expect_finished(start_fetch(recording()[..kept_size]), kept_size)
    expect Clock.monotonic() - began > 6m
  })
}

test "a download finishes if the server needs over six minutes to read a touched file again" {
  with_server([("lab/a", recording())], disks(slow_reader), () => {
    client = start_fetch(each([], recording()[..kept_size]))
    wait(1m)
    change_mode()
    expect client.wait_for_exit(8m) is none
    expect client.wait_for_exit(1h) == 0
    expect read_file_bytes("home/a") == recording()
  })
}

type Seconds = Int where 0 <= it < 30      // A read that takes any longer has failed.
type WriteTime = Int where 0 <= it <= 280  // seconds
type Kept = Int where 0 <= it <= kept_size

test "a download finishes however long either end works, if the link is alive" (
  server_read: Seconds,
  client_read: Seconds,
  client_write: WriteTime,
  kept: Kept,
  is_stale: Bool,
  is_touched: Bool,
) {
  set_time_limit(120s)
  var start = copy recording()[..kept]
  if is_stale and kept > 0 { start[kept / 2] ^= 1 }
  client_disk = SlowDisk { read_ms: 1000 * client_read, write_ms: 1000 * client_write }
  with_server(
    [("lab/a", recording())],
    disks(SlowDisk { read_ms: 1000 * server_read }, client_disk),
    () => {
      client = start_fetch(start)
      wait(1s * server_read + 1s)
      if is_touched { change_mode() }
      expect_finished(client, if is_stale { 0 } else { kept })
    },
  )
}

test "both ends give up five minutes after the link goes dead, whatever the server is reading" {
  // It sends pieces, then only checks what was kept, and then reads the file again.
  alive_for = each(60s, 150s, 10m)
  dying = Link { ..bursty(1_000_000), lifetime: alive_for }
  with_server(
    [("lab/a", recording())],
    Setup { ..disks(SlowDisk { read_ms: 29_000 }), link: dying },
    () => {
      (since, client) = (checkpoint(), start_fetch(recording()[..kept_size]))
      wait(35s)
      change_mode()
      wait(alive_for - 35s)
      expect client.wait_for_exit(285s) is none and not since.was_logged("download interrupted")
      expect client.wait_for_exit(20s) == 1 and client.stderr().contains("the connection was lost")
      part = read_file_bytes("home/.a.part") else panic("what was kept has gone")
      expect part.size >= kept_size and recording().starts_with(part)
      wait(2m)  // The server may have had more pieces to send first.
      expect since.was_logged("download interrupted")
    },
  )
}

test "a server that's still checking says so when it's asked, and an older client needn't ask" {
  asks = each(true, false)
  with_server([("lab/a", recording())], disks(slow_reader), () => {
    size = recording().size
    request = Verb.rest.order(recording(), [0; 32])
    expect write_bytes("a", request.line(), 1m).bytes() == "start {size} {size}\n"
    for _ in 0..2 {
      wait(4m)
      if asks {
        expect write_bytes("a", "waiting\n", 1s).bytes() == "checking\n"
      }
    }

    wait(2m)
    ending = write_bytes("a", "", 1s).bytes().utf8_lossy().lines()
    expect ending[0].starts_with("kept ") and ending[1..] == ["done sending 0 0 0"]
  })
}

// ## Clients that have gone

fn expect_idle_in_a_second(since: Checkpoint) {
  wait(1s)
  reads = Reads.count()
  wait(1m)
  expect Reads.count() == reads and not since.was_logged("couldn't")
}

test "a second after forty clients hang up on a resume, the server is idle, and serves a fetch" {
  size = recording().size
  request = each(
    Order { name: "a", dialect: :original, resumption: :by_hash(Prefix { size, digest: [0; 32] }) },
    Verb.rest.order(recording(), [0; 32], :untimed),
    Verb.rest.order(recording(), [0; 32], :timed),
  )
  with_server([("lab/a", recording())], disks(SlowDisk { read_ms: 200 }), () => {
    since = checkpoint()
    for i in 0..40 {
      _ = write_bytes("{i}", request.line(), 0s)
      close("{i}")
    }

    expect_idle_in_a_second(since)
    expect_finished(start_fetch([]), 0)
  })
}

test "the server stops reading headers for a client that hangs up on a long list" {
  with_server([("lab/a", recording())], disks(SlowDisk { read_ms: 200 }), () => {
    // Each of these takes 20 reads.
    padding = List.filled(20, wav_files.chunk("JUNK", silence(3000))).join([])
    for i in 0..10 { write_file("lab/{i}", wav_files.riff(padding)) }

    since = checkpoint()
    _ = write_bytes("a", Request.long_list.line(), 5s)
    close("a")
    expect_idle_in_a_second(since)
  })
}

type Newer = Dialect where it is not :original
type Stay = Int where 0 <= it <= 10_000
type ReceiptCount = Int where 0 <= it <= 12

// A download has up to 12 pieces, and up to 10 s of reading if the file is touched.
test "the server stops reading for a client that hangs up at any point, whichever request it made" (
  verb: Verb,
  newer: Newer,
  kept: Kept,
  receipts: ReceiptCount,
  is_touched: Bool,
  stay_ms: Stay,
) {
  set_time_limit(120s)
  request = verb.order(recording()[..kept], [0; 32], newer)
  with_server([("lab/a", recording())], disks(SlowDisk { read_ms: 250 }), () => {
    since = checkpoint()
    _ = write_bytes("a", request.line() + "got 1 1\n".repeat(receipts), 300ms)
    if is_touched { change_mode() }
    wait(1ms * stay_ms)
    close("a")
    expect_idle_in_a_second(since)
  })
}

// ## Excerpts, whose pieces take many reads each

// Each piece of one channel takes eight reads, and has 32 KiB.
fn add_wide_recording(pieces: Int) {
  write_file(
    "lab/wide",
    wav_files.Fmt { channels: 64 }.file(List.filled(pieces, signals.tongue(1 << 20)).join([])),
  )
}

test "an excerpt finishes however slowly the server reads, and however few channels it has" {
  set_time_limit(120s)
  with_server([("lab/a", recording())], disks(SlowDisk { read_ms: 29_000 }), () => {
    add_wide_recording(3)
    file = read_file_bytes("lab/wide") else panic("it was just written")
    excerpt = wav_files.Fmt {}.file(file[44..].chunks(128).map(frame => copy frame[..2]).join([]))
    kept = each(0, 90_000)
    write_file("home/.b.part", excerpt[..kept])
    client = start_command(fetch_command("wide --channels 1 --as b", link_port))
    expect client.wait_for_exit(2h) == 0 and client.stdout().contains("kept {kept},")
    expect read_file_bytes("home/b") == excerpt
  })
}

test "the server stops reading an excerpt for a client that hangs up, even inside a piece" {
  set_time_limit(120s)
  request = Order {
    name: "wide",
    dialect: :timed,
    resumption: each(Resumption.afresh, Resumption.by_fingerprint(90_000, [0; 32])),
    selection: Selection.of(none, none, "1"),
  }

  with_server([("lab/a", recording())], disks(SlowDisk { read_ms: 400 }), () => {
    add_wide_recording(3)
    since = checkpoint()
    _ = write_bytes("a", request.line(), 0s)
    wait(each(0s, 500ms, 4s))
    close("a")
    expect_idle_in_a_second(since)
  })
}

test "a second core that's helping with an excerpt's piece stops for a hang-up too" {
  set_time_limit(120s)
  with_server([("lab/a", recording())], disks(SlowDisk { read_ms: 400 }), () => {
    add_wide_recording(12)
    since = checkpoint()

    // These receipts are those of a link that one core can't keep up with.
    request = Order { name: "wide", dialect: :untimed, selection: Selection.of(none, none, "1") }
    _ = write_bytes("a", request.line() + "got 100 1\n".repeat(12), 0s)
    wait(1s * each(14..20))
    close("a")
    expect_idle_in_a_second(since)
  })
}
