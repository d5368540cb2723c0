// These tests run the real main at both ends of a simulated link, and check what it reports. Work
// takes no time here, and the simulated network carries only 64 MB/s, so the choice of methods and
// quicker links are left to scripts.
import server/scenarios { checkpoint, read_file_bytes, wait }
import ./lab { Record, Relay, Setup, link_port, with_server }
import ./slow_disk { Counter, Reads, SlowDisk }
import /src/packing/layout
import /src/packing/signals
import /src/stages { Stage, Times }
import /test/sensors
import /test/timing {
  Change, Link, Report, bursty, distant, even, jittery, ticking, time_allowed, tones,
}
import /test/wav_files

with scenarios
with Reads = Counter {}, Relay = Record {}

// Fetches `file` over the link, with its first `kept` bytes there already. Both ends have such a
// `disk`. Checks that the copy is exact, and that the server's log agrees with the report.
fn fetch(file: [u8], link: Link, disk: SlowDisk = SlowDisk {}, kept: Size = 0) -> Report {
  setup = Setup { server_disk: disk, client_disk: disk, link, is_punctual: true }
  var output = "", logged = "", elapsed = 0s, last_wait = 0s
  with_server([("lab/a", file), ("home/.a.part", file[..kept])], setup, () => {
    (since, began) = (checkpoint(), Clock.monotonic())
    output = lab.fetch("a", link_port).stdout
    exited_at = Clock.monotonic()
    elapsed = exited_at - began
    wait(1s)  // The relay ends once it hears that the client has.
    last_wait = exited_at - Relay.usage().handed_at
    logged = since.log_lines().join(" ")
    expect read_file_bytes("home/a") == file
  })

  report = Report.parse(output, elapsed) else panic("that's no report")
  expect logged.contains(" sent={report.received} ")

  [packing, sending, unpacking] = Stage.all.map(
    stage => time_in(logged, stage) else panic("there's no time")
  ) else panic("there are three stages")
  expect (packing - report.packing).abs() < 1ms and (sending - report.sending).abs() < 1ms

  // The server isn't told how long the client waits for its disk at the end. That's from the link's
  // last byte to the client's exit.
  expect logged.contains(" limit={Times { packing, sending, unpacking }.limit().name} ")
  expect report.limit == "unpacking" or logged.contains(" limit={report.limit} ")
  expect (report.unpacking - unpacking - last_wait).abs() <= 2ms
  report
}

fn time_in(log: Str, stage: Stage) -> Duration? {
  word = try (try log.cut_text(" {stage.name}=").1).words().first()
  seconds = if word.strip_suffix("ms") is some(ms) {
    (try ms.to_float()) / 1000.0
  } else {
    try word.trim_suffix("s").to_float()
  }

  Duration.from_float_seconds(seconds)
}

test "a full link is timed truly, whether it's even or bursty" {
  link = each(even(12_500_000), bursty(12_500_000), bursty(50_000_000))
  report = fetch(tones(30), link)
  expect report.is_true_to(link) and report.limit == "sending"
}

test "a resumed download's sending time is that of the rest" {
  (file, link) = (tones(30), bursty(12_500_000))
  report = fetch(file, link, kept: file.size / 2)
  expect report.is_true_to(link) and report.received < file.size / 2 / 10
}

test "an excerpt's link carries only its own samples, packed, and is timed truly" {
  set_time_limit(120s)
  (link, kept) =
    (each(even(1_000_000), bursty(5_000_000), distant(1_000_000, 300ms)), each(0, 999_999))
  file = tones(60)
  excerpt = wav_files.Fmt { rate: 48_000 }.file(timing.first_channel(file[44..]))
  with_server(
    [("lab/a", file), ("home/.b.part", excerpt[..kept])],
    Setup { link, is_punctual: true },
    () => {
      output = lab.fetch("a --channels 1 --as b", link_port).stdout
      expect read_file_bytes("home/b") == excerpt
      report = Report.parse(output) else panic("that's no report")
      expect report.stretch is not none
      expect report.is_true_to(link) and report.limit == "sending"
      expect 1152 * report.received < 420 * (excerpt.size - kept)
    },
  )
}

test "a link that waits for a slow end isn't sending" {
  set_time_limit(120s)
  (disk, limit) =
    each((SlowDisk { write_ms: 20 }, "unpacking"), (SlowDisk { read_ms: 20 }, "packing"))
  report = fetch(tones(60), bursty(125_000_000), disk)
  expect report.limit == limit and report.sending < 1s
}

test "a link with time to spare isn't named, though it has 10 ms of bursts or jitter" {
  set_time_limit(120s)
  report = fetch(
    sensors.one_sensor(900),
    each(ticking(125_000_000), jittery(125_000_000)),
    SlowDisk { read_ms: 2 },
  )

  expect report.limit == "packing" and report.sending < report.packing / 2
}

test "a full link with 10 ms of bursts or jitter is still named, and timed truly" {
  link = each(ticking(5_000_000), jittery(5_000_000))
  report = fetch(tones(40), link)
  expect report.is_true_to(link) and report.limit == "sending"
}

test "a link that stays full is timed truly when its speed rises or falls" {
  (before, after) = each((500_000, 12_500_000), (12_500_000, 500_000))
  link = Link { ..bursty(before), change: Change { after: 1s * 700_000 / before, speed: after } }
  report = fetch(tones(30), link)
  expect report.is_true_to(link) and report.limit == "sending"
}

// Noise goes plain, so the client soon has no room for more, and can't watch the link.
test "a link that speeds up isn't charged for the time that a slow client then takes" {
  set_time_limit(120s)
  link = Link { ..bursty(2_000_000), change: Change { after: 1s, speed: 50_000_000 } }
  report = fetch(signals.wav(signals.noise(70 << 17)), link, SlowDisk { write_ms: 40 })
  expect report.limit == "unpacking" and report.is_true_to(link)
}

test "a long round trip costs a few round trips, and the link is still timed truly" {
  set_time_limit(120s)
  (file, link) = (tones(180), distant(12_500_000, 300ms))
  report = fetch(file, link)
  expect report.elapsed <= time_allowed(link.time_for(report.received), 300ms)
  expect report.is_true_to(link) and report.limit == "sending"
}

test "a disk that's slow to sync is the limit, unless the link is slower still" {
  set_time_limit(120s)
  (speed, limit) = each((5_000_000, "unpacking"), (200_000, "sending"))
  report = fetch(tones(60), bursty(speed), SlowDisk { sync_ms: 3000 })
  expect report.limit == limit and report.unpacking >= 3s and report.is_true_to(bursty(speed))
}

type Speed = Int where 20_000 <= it <= 25_000_000
type LotSize = Int where 1500 <= it <= 64 << 10
type Milliseconds = Int where 0 <= it <= 40

test "on any link, between any ends, the stage that's named really took longest" (
  speed: Speed,
  lot: LotSize,
  latency: Milliseconds,
  read_ms: Milliseconds,
  write_ms: Milliseconds,
  is_resumed: Bool,
) {
  set_time_limit(120s)
  (file, link) = (tones(15), Link { speed, lot, latency: 1ms * latency })
  kept = if is_resumed { file.size / 4 } else { 0 }
  report = fetch(file, link, SlowDisk { read_ms, write_ms }, kept)
  pieces = (file.size - kept).ceil_div(layout.max_piece_size)

  // Reading takes as little as half the time, depending on how much a second core helps.
  expect 1ms * read_ms * pieces / 2 <= report.packing <= 1ms * read_ms * (pieces + 1)
  real = Times {
    packing: report.packing,
    sending: link.time_for(report.received),
    unpacking: 1ms * write_ms * pieces,
  }

  // A shorter download is one that LIMITS.md says can't be timed.
  if real.slowest() >= 250ms {
    named = Stage.from_name(report.limit) else panic("that's no stage")
    expect real.of(named) >= real.slowest() * 4 / 5
    if real.limit() is :sending { expect report.is_true_to(link) }
  }

  // Whatever the limit is, an idle link isn't sending. The simulated clock moves in whole
  // milliseconds, so this link can really hold a piece for one more than it should.
  expect report.sending <= real.sending * 6 / 5 + 1ms * pieces
}

type SyncTime = Int where 1 <= it <= 5000  // milliseconds
type Latency = Int where 0 <= it <= 300

test "slow syncing counts as unpacking for just as long as it holds a download up" (
  speed: Speed,
  latency: Latency,
  read_ms: Milliseconds,
  sync_ms: SyncTime,
  is_resumed: Bool,
) {
  set_time_limit(120s)
  (file, link) = (tones(10), distant(speed, 2ms * latency))
  kept = if is_resumed { file.size / 4 } else { 0 }
  report = fetch(file, link, SlowDisk { read_ms, sync_ms }, kept)
  expect report.unpacking >= 1ms * sync_ms
  times = Times { packing: report.packing, sending: report.sending, unpacking: report.unpacking }
  expect times.of(Stage.from_name(report.limit) else panic("that's no stage")) == times.slowest()
}
