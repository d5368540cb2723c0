// Runs the built server and client over real sockets: a long recording on a fast link, a short one
// through a relay that slows the link down, an even link and a bursty one, a download that's cut
// off, an excerpt, held sensors, and many clients at once.
import exec
import file_details
import io
import net
import random
import settings
import system { FileTime }
import tasks
import ./recorder
import ./sensors
import ./timing { Report }
import ./wav_files { Fmt }

const rate = 16_000  // samples a second

// Ten seconds in three channels: sound that's speech for five of them and silence for the rest, and
// two tongue sensors, which rest during the silence.
fn ten_seconds() -> List<u8> {
  var bytes = List<u8>(), rng = random.new(1), latest = 0.0, earlier = 0.0
  for i in 0..5 * rate {
    source = F64(rng.below(41) - 20) + if i % 130 == 0 { 1500.0 } else { 0.0 }
    (latest, earlier) = (source + 1.8 * latest - 0.97 * earlier, latest)
    for level in [latest, 3000.0 * (F64(i) / 500.0).sin(), 5000.0 * (F64(i) / 900.0).cos()] {
      bytes.put_le16(u16.wrap(level.to_int() else panic("a level is finite")))
    }
  }

  bytes + List.filled(bytes.size, u8(0))
}

fn save_recording(path: Path, seconds: Int) {
  part = ten_seconds()
  io.save_with(path, durable: false, add => {
    add(Fmt { rate, channels: 3 }.header(seconds * rate * 6))
    for _ in 0..seconds / 10 { add(part) }
  })
}

// Relays one connection to the server. It passes on `speed` bytes a second, and `quota` in all.
fn relay(listener: net.Conn, server_port: net.Port, speed: Int, quota: Int) {
  :ok(client) = Net.accept(listener) else panic("the client didn't connect")
  server = net.connect("127.0.0.1", server_port)
  tasks.cancel_when(
    () => {
      var left = quota
      while left > 0 {
        var bytes = List<u8>()
        :ok(size) = Net.read(server, edit bytes, min(left, speed / 200)) else return
        _ = tasks.sleep(1s * size / speed)
        if Net.write(client, bytes) is not :sent { return }
        left -= size
      }
    },
    () => {
      loop {
        var bytes = List<u8>()
        if Net.read(client, edit bytes, 4096) is not :ok(_) { return }
        _ = Net.write(server, bytes)
      }
    },
  )
}

fn fetch(
  program: Str,
  name: Str,
  port: net.Port,
  into: Str,
  options: [Text] = [],
) -> exec.RunResult {
  arguments: List<Text> = ["fetch", name, "--from", "127.0.0.1:{port.number()}", "--into", into]
  exec.run(exec.any_program(program, arguments + options), timeout: 50s)
}

// Checks that a fetch made an exact copy, and returns what it printed.
fn checked(result: exec.RunResult, name: Str, into: Str) -> Text {
  report = (result.output_if_ok() else panic("the fetch into {into} failed")).utf8_lossy()
  if io.read("./{into}/{name}") != io.read("lab/{name}") { panic("the copy in {into} differs") }
  report
}

fn number_before(report: Str, word: Str) -> Int {
  report.cut_text(word).0.words().last()?.to_int() else panic("there's no count of {word}")
}

// All that a process has read, from files or sockets.
fn bytes_read_by(pid: Int) -> Int {
  io.read_text("/proc/{pid}/io").words().get(1)?.to_int() else panic("that's no count")
}

// Fetches one channel of the last ten seconds of 20 minutes. The rest of the file is a hole.
fn check_excerpt(
  program: Str,
  server_pid: Int,
  listener: net.Conn,
  port: net.Port,
  relay_port: net.Port,
) {
  ending = timing.tones(10)
  data_size = 120 * (ending.size - 44)
  io.save("lab/session.wav", timing.tones_fmt.header(data_size))
  io.open_to_write("lab/session.wav").write_at(44 + data_size - (ending.size - 44), ending[44..])

  // A file that was just written would be read twice.
  file_details.set_times("lab/session.wav", FileTime.from_seconds(0), FileTime.from_seconds(0))
  read_before = bytes_read_by(server_pid)
  (_, result) = tasks.all(
    () => _ = timing.even(1_000_000).relay(listener, port),
    () => fetch(program, "session.wav", relay_port, "excerpt", [
      "--start=1190", "--channels=1", "--as=c.wav",
    ]),
  )
  output = (result.output_if_ok() else panic("the excerpt failed")).utf8_lossy()
  Console.print(output)
  rest = output.strip_prefix("excerpt: frames 57120000 to 57600000 at 48000 Hz, channels 1\n")
    else panic("those are other frames")
  if io.read("excerpt/c.wav")[44..] != timing.first_channel(ending[44..]) {
    panic("the excerpt differs")
  }

  if (Report.parse(rest) else panic("that's no report")).received >= 400_000 {
    panic("the excerpt wasn't squeezed")
  }

  if bytes_read_by(server_pid) - read_before >= 10_000_000 { panic("the server read too much") }
}

// How many methods are compared depends on real times, which a scene doesn't have.
fn check_sensors(program: Str, listener: net.Conn, port: net.Port, relay_port: net.Port) {
  for (file, speed, limit) in [
    (sensors.tone_and_six(60), 1_000_000, 6_480_000),
    (sensors.one_sensor(600), 250_000, 531_000),
    (sensors.pulses(600), 250_000, 720_000),
  ] {
    io.save("lab/held.wav", file)
    into = "held-{limit}"
    (_, result) = tasks.all(
      () => _ = timing.even(speed).relay(listener, port),
      () => fetch(program, "held.wav", relay_port, into),
    )
    output = checked(result, "held.wav", into)
    Console.print(output)
    if (Report.parse(output) else panic("that's no report")).received > limit {
      panic("held sensors went by the wrong method")
    }
  }
}

// Reads the start of a download too slowly for the system's buffers, and answers nothing.
fn check_held_server(port: net.Port) {
  io.save("lab/noise", recorder.noise(0, 16_000_000))
  socket = net.connect("127.0.0.1", port)
  socket.add("detailed fetch noise\n")
  var answer = List<u8>()
  while answer.size < 16_000_000 and socket.next() is some(bytes) {
    answer.extend(bytes)
    _ = tasks.sleep(1s * bytes.size / 50_000_000)
  }

  if not answer.contains(" held\n") { panic("a server that was held up didn't say so") }
}

fn main() {
  program = Env.get("PROGRAM") else panic("PROGRAM isn't set")
  port = settings.port("PORT") else panic("PORT isn't set")
  relay_port = net.Port.of(port.number() + 1) else panic("PORT is too high")
  io.make_folders("lab")
  save_recording("lab/long.wav", 3600)
  save_recording("lab/short.wav", 60)

  command = exec.any_program(program, [
    "serve",
    "--listen",
    "127.0.0.1:{port.number()}",
    "--recordings",
    "lab",
  ])
  :started(server) = exec.start(command, exec.Start { output: :pipe, error: :inherit })
    else panic("the server didn't start")
  if Exec.stream(server, :output)?.next() is none { panic("the server didn't start") }
  listener = net.listen("127.0.0.1", relay_port)

  // An hour of sound is 1,320 pieces. Only the first few, before the link is measured, are
  // squeezed.
  fast = checked(fetch(program, "long.wav", port, "fast"), "long.wav", "fast")
  Console.print(fast)
  if number_before(fast, " prediction") > 330 { panic("a fast link was kept waiting") }

  // Here the vector code and a second core keep up with the link. The file is replaced on the way,
  // which neither core may notice.
  io.save("lab/replaced.wav", io.read("lab/long.wav"))
  (_, _, while_replaced) = tasks.all(
    () => relay(listener, port, 100_000_000, 1 << 30),
    () => {
      while (io.open("quick/.replaced.wav.part").size() catch io.Error { reason: :missing, .. } {
        0
      }) == 0 {
        if io.exists("quick/replaced.wav") { break }
        _ = tasks.sleep(5ms)
      }

      io.save("lab/replaced.wav", "a new version")
    },
    () => fetch(program, "replaced.wav", relay_port, "quick"),
  )
  quick = (while_replaced.output_if_ok() else panic("a rename broke a download")).utf8_lossy()
  Console.print(quick)
  if io.read("quick/replaced.wav") != io.read("lab/long.wav") { panic("the copy in quick differs") }

  (_, through_relay) = tasks.all(
    () => relay(listener, port, 400_000, 1 << 30),
    () => fetch(program, "short.wav", relay_port, "slow"),
  )
  slow = checked(through_relay, "short.wav", "slow")
  Console.print(slow)
  if number_before(slow, " prediction") < 10 { panic("a slow link wasn't spared") }
  if not slow.contains("limited by sending") { panic("a slow link wasn't the limit") }

  // Even an unoptimized build keeps up with this speed. slow/tones.stet tries quicker ones.
  io.save("lab/tones.wav", timing.tones(40))
  [even, bursty] = [timing.even(800_000), timing.bursty(800_000)].map(link => {
    into = "lots-of-{link.lot}"
    (_, result) = tasks.all(
      () => _ = link.relay(listener, port),
      () => fetch(program, "tones.wav", relay_port, into),
    )
    output = checked(result, "tones.wav", into)
    Console.print(output)
    report = Report.parse(output) else panic("that's no report")
    if report.limit != "sending" or not report.is_true_to(link) {
      panic("a full link was mistimed")
    }

    report.received
  }) else panic("there are two links")

  if 5 * bursty > 6 * even { panic("a bursty link was taken for a faster one") }

  (_, cut_off) = tasks.all(
    () => relay(listener, port, 1_000_000, 400_000),
    () => fetch(program, "short.wav", relay_port, "resumed"),
  )
  if cut_off.code() != 1 or io.exists("resumed/short.wav") {
    panic("half a download passed for whole")
  }

  resumed = checked(fetch(program, "short.wav", port, "resumed"), "short.wav", "resumed")
  Console.print(resumed)
  if resumed.contains("kept 0,") { panic("the download started again") }

  var stale = io.read("lab/long.wav")
  stale.truncate(stale.size / 2)
  stale[stale.size / 2] ^= 1
  io.make_folders("stale")
  io.save("stale/.long.wav.part", stale)
  restarted = checked(fetch(program, "long.wav", port, "stale"), "long.wav", "stale")
  if not restarted.contains("kept 0,") { panic("a flipped bit was kept") }

  check_excerpt(program, Exec.pid(server), listener, port, relay_port)
  check_sensors(program, listener, port, relay_port)
  check_held_server(port)

  for i, result in tasks.map_index(20, i => fetch(program, "short.wav", port, "crowd-{i}")) {
    _ = checked(result, "short.wav", "crowd-{i}")
  }

  // That's how `nc -N` asks, and it looks like hanging up.
  asker = net.connect("127.0.0.1", port)
  asker.add("list\n")
  Net.shutdown(asker)
  var listing = List<u8>()
  while asker.next() is some(bytes) { listing.extend(bytes) }

  if not listing.ends_with(" tones.wav\nend\n") { panic("a half-closed client wasn't answered") }

  longest_name = "n".repeat(255)
  io.save("lab/{longest_name}", "a TextGrid")
  _ = checked(fetch(program, longest_name, port, "odd"), longest_name, "odd")

  io.save("secret", "not for sharing")
  file_details.make_symlink("../secret", "lab/link")
  if fetch(program, "link", port, "odd").code() != 1 { panic("a link led out of the folder") }

  if exec.stop(server, :term, 10s) is not :exited(0) { panic("the server didn't stop cleanly") }
}
