// Runs the built server and client over real sockets: a long recording on a fast link, a short one
// through a relay that slows the link down, an even link and a bursty one, a download that's cut
// off, an excerpt, held sensors, and many clients at once.
import file_details
import io
import net
import random
import tasks
import ./built { Lab }
import ./recorder
import ./sensors
import ./timing { Link, Report, bursty, even }
import ./wav_files { Fmt }

const rate = 16_000  // samples a second

// Ten seconds in three channels: sound that's speech for five of them and silence for the rest, and
// two tongue sensors, which rest during the silence.
fn ten_seconds() -> List<u8> {
  var bytes = List<u8>(), rng = random.new(1), latest = 0.0, earlier = 0.0
  for i in 0..5 * rate {
    source = F64(rng.below(41) - 20) + if i % 130 == 0 { 1500.0 } else { 0.0 }
    (latest, earlier) = (source + 1.8 * latest - 0.97 * earlier, latest)
    for level in [latest, 3000.0 * (F64(i) / 500.0).sin(), 5000.0 * (F64(i) / 900.0).cos()] {
      bytes.put_le16(u16.wrap(level.to_int() else panic("a level is finite")))
    }
  }

  bytes + List.filled(bytes.size, u8(0))
}

fn save_recording(path: Path, seconds: Int) {
  part = ten_seconds()
  io.save_with(path, durable: false, add => {
    add(Fmt { rate, channels: 3 }.header(seconds * rate * 6))
    for _ in 0..seconds / 10 { add(part) }
  })
}

// Fetches a whole file into a new folder, and checks that the copy is exact.
fn copy_of(lab: Lab, name: Str, into: Str, link: Link? = none) -> Report {
  report = lab.fetch(name, link, into).report()
  if io.read("./{into}/{name}") != io.read("lab/{name}") { panic("the copy in {into} differs") }
  report
}

// An hour of sound is 1,320 pieces. Only the first few, before the link is measured, are squeezed.
fn check_fast_link(lab: Lab) {
  if copy_of(lab, "long.wav", "fast").predicted > 330 { panic("a fast link was kept waiting") }
}

// Here the vector code and a second core keep up with the link. The file is replaced on the way,
// which neither core may notice.
fn check_replaced_file(lab: Lab) {
  io.save("lab/replaced.wav", io.read("lab/long.wav"))
  (run, _) = tasks.all(
    () => lab.fetch("replaced.wav", bursty(100_000_000), "quick"),
    () => {
      while built.size_so_far("quick/.replaced.wav.part") == 0 {
        if io.exists("quick/replaced.wav") { break }
        _ = tasks.sleep(5ms)
      }

      io.save("lab/replaced.wav", "a new version")
    },
  )

  _ = run.report()
  if io.read("quick/replaced.wav") != io.read("lab/long.wav") { panic("the copy in quick differs") }
}

fn check_slow_link(lab: Lab) {
  report = copy_of(lab, "short.wav", "slow", even(400_000))
  if report.predicted < 10 { panic("a slow link wasn't spared") }
  if report.limit != "sending" { panic("a slow link wasn't the limit") }
}

// Even an unoptimized build keeps up with this speed. slow/tones.stet tries quicker ones.
fn check_bursts(lab: Lab) {
  io.save("lab/tones.wav", timing.tones(40))
  [smooth, in_bursts] = [even(800_000), bursty(800_000)].map(link => {
    report = copy_of(lab, "tones.wav", "lots-of-{link.lot}", link)
    if report.limit != "sending" or not report.is_true_to(link) {
      panic("a full link was mistimed")
    }

    report.received
  }) else panic("there are two links")

  if 5 * in_bursts > 6 * smooth { panic("a bursty link was taken for a faster one") }
}

fn check_broken_link(lab: Lab) {
  cut_off = lab.fetch("short.wav", Link { ..even(1_000_000), quota: 400_000 }, "resumed")
  if cut_off.result.code() != 1 or io.exists("resumed/short.wav") {
    panic("half a download passed for whole")
  }

  if copy_of(lab, "short.wav", "resumed").kept == 0 { panic("the download started again") }
}

fn check_stale_start(lab: Lab) {
  var stale = io.read("lab/long.wav")
  stale.truncate(stale.size / 2)
  stale[stale.size / 2] ^= 1
  io.make_folders("stale")
  io.save("stale/.long.wav.part", stale)
  if copy_of(lab, "long.wav", "stale").kept != 0 { panic("a flipped bit was kept") }
}

// All that a process has read, from files or sockets.
fn bytes_read_by(pid: Int) -> Int {
  io.read_text("/proc/{pid}/io").words().get(1)?.to_int() else panic("that's no count")
}

// Fetches one channel of the last ten seconds of 20 minutes. The rest of the file is a hole.
fn check_excerpt(lab: Lab) {
  ending = timing.tones(10)[44..]
  data_size = 120 * ending.size
  io.save("lab/session.wav", timing.tones_fmt.header(data_size))
  io.open_to_write("lab/session.wav").write_at(44 + data_size - ending.size, ending)
  built.make_old("lab/session.wav")

  read_before = bytes_read_by(lab.server_pid())
  report = lab.fetch("session.wav --start=1190 --channels=1 --as=c.wav", even(1_000_000)).report()
  if report.stretch != "excerpt: frames 57120000 to 57600000 at 48000 Hz, channels 1" {
    panic("those are other frames")
  }

  if io.read("home/c.wav")[44..] != timing.first_channel(ending) { panic("the excerpt differs") }
  if report.received >= 400_000 { panic("the excerpt wasn't squeezed") }
  if bytes_read_by(lab.server_pid()) - read_before >= 10_000_000 {
    panic("the server read too much")
  }
}

// How many methods are compared depends on real times, which a scene doesn't have.
fn check_sensors(lab: Lab) {
  for (file, speed, limit) in [
    (sensors.tone_and_six(60), 1_000_000, 6_480_000),
    (sensors.one_sensor(600), 250_000, 531_000),
    (sensors.pulses(600), 250_000, 720_000),
  ] {
    io.save("lab/sensors.wav", file)
    if copy_of(lab, "sensors.wav", "sensors-{limit}", even(speed)).received > limit {
      panic("sensors that hold their readings went by the wrong method")
    }
  }
}

// Reads the start of a download too slowly for the system's buffers, and answers nothing.
fn check_held_up_server(lab: Lab) {
  io.save("lab/noise", recorder.noise(0, 16_000_000))
  socket = net.connect("127.0.0.1", lab.port)
  socket.add("detailed fetch noise\n")
  var answer = List<u8>()
  while answer.size < 16_000_000 and socket.next() is some(bytes) {
    answer.extend(bytes)
    _ = tasks.sleep(1s * bytes.size / 50_000_000)
  }

  if not answer.contains(" held\n") { panic("a server that was held up didn't say so") }
}

fn check_crowd(lab: Lab) {
  for i, run in tasks.map_index(20, i => lab.fetch("short.wav", into: "crowd-{i}")) {
    _ = run.output()
    if io.read("crowd-{i}/short.wav") != io.read("lab/short.wav") { panic("copy {i} differs") }
  }
}

// That's how `nc -N` asks, and it looks like hanging up.
fn check_half_closed_client(lab: Lab) {
  asker = net.connect("127.0.0.1", lab.port)
  asker.add("list\n")
  Net.shutdown(asker)
  var listing = List<u8>()
  while asker.next() is some(bytes) { listing.extend(bytes) }

  if not listing.ends_with(" tones.wav\nend\n") { panic("a half-closed client wasn't answered") }
}

fn check_odd_files(lab: Lab) {
  longest_name = "n".repeat(255)
  io.save("lab/{longest_name}", "a TextGrid")
  _ = copy_of(lab, longest_name, "odd")

  io.save("secret", "not for sharing")
  file_details.make_symlink("../secret", "lab/link")
  if lab.fetch("link").result.code() != 1 { panic("a link led out of the folder") }
}

fn main() {
  lab = Lab.start(built.given_port())
  save_recording("lab/long.wav", 3600)
  save_recording("lab/short.wav", 60)

  check_fast_link(lab)
  check_replaced_file(lab)
  check_slow_link(lab)
  check_bursts(lab)
  check_broken_link(lab)
  check_stale_start(lab)
  check_excerpt(lab)
  check_sensors(lab)
  check_held_up_server(lab)
  check_crowd(lab)
  check_half_closed_client(lab)
  check_odd_files(lab)
  lab.stop()
}
