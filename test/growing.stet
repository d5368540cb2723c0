// Runs the built server and client on three minutes of noise, while a recorder adds to it or trims
// it.
import exec
import io
import net
import settings
import tasks
import ./recorder { Recorder, Style, excerpt, frame_size, rate }
import ./timing

const first_frames = 180 * rate
const tracks = "--start 10 --end 170 --channels 3,1"

// The program, and the ports of its server and of a link to that.
data Lab { program: Text, port: net.Port, link_port: net.Port, listener: net.Conn }

fn Lab.run(self, command: Str, port: net.Port) -> exec.RunResult {
  arguments = "{command} --from 127.0.0.1:{port.number()}".words().map(word => "{word}")
  exec.run(exec.any_program(@program, arguments), timeout: 50s)
}

// A fetch connects again if what it kept is wrong.
fn Lab.fetch(self, options: Str) -> exec.RunResult {
  tasks.cancel_when(
    () => @run("fetch live.wav {options} --into home", @link_port),
    () => _ = tasks.map_index(3, _ => timing.bursty(10_000_000).relay(@listener, @port)),
  )
}

// Makes a new live.wav, and empties the client's folder.
fn begin(style: Style, spare_bytes: Size = 0) -> Recorder {
  live = Recorder { name: "live.wav", style, data_size: first_frames * frame_size + spare_bytes }
  io.save("lab/live.wav", live.contents(), durable: false)
  for name in io.list_names("home") { io.remove("home/{name}") }

  live
}

// Runs until it's canceled.
fn record(take live: Recorder, frames: Size = 441, interval: Duration = 10ms) {
  while tasks.sleep(interval) is :woke {
    live.add(frames) catch e { panic("{e}") }
  }
}

fn wait_for_first_piece() {
  while tasks.sleep(1ms) is :woke {
    size = io.open("home/.b.wav.part").size() catch io.Error { reason: :missing, .. } { 0 }
    if size > 0 { return }
  }
}

// Returns the report.
fn checked(
  result: exec.RunResult,
  name: Str,
  first: Size,
  end: Size,
  channels: [Int] = [1, 2, 3],
) -> Text {
  report = (result.output_if_ok()
    else panic("the excerpt failed: {result.error.utf8_lossy()}")).utf8_lossy()
  Console.print(report)
  listed = channels.map(channel => "{channel}").join(",")
  if not report.starts_with("excerpt: frames {first} to {end} at 44100 Hz, channels {listed}\n") {
    panic("those are other frames")
  }

  if io.read("home/{name}") != excerpt(first, end, channels) { panic("the excerpt differs") }
  report
}

fn check_changed(result: exec.RunResult) {
  if result.code() != 1 or not result.error.utf8_lossy().contains("the file changed") {
    panic("a change wasn't reported: {result.error.utf8_lossy()}")
  }

  if io.list_names("home").any(name => not name.ends_with(".part")) { panic("a file was finished") }
}

fn Lab.check_running_throughout(self) {
  live = begin(:leaves_sizes)
  tasks.cancel_when(
    () => {
      for options in ["", "--as b.wav"] { check_changed(@fetch(options)) }

      _ = checked(@fetch("{tracks} --as a.wav"), "a.wav", 441_000, 7_497_000, [3, 1])
      on_loopback = @run("fetch live.wav {tracks} --as near.wav --into home", @port)
      _ = checked(on_loopback, "near.wav", 441_000, 7_497_000, [3, 1])

      io.save("home/.rest.wav.part", io.read("home/a.wav")[..1_000_001])
      report = checked(@fetch("{tracks} --as rest.wav"), "rest.wav", 441_000, 7_497_000, [3, 1])
      if not report.contains("kept 1000001,") { panic("the excerpt started again") }

      refused = @fetch("--start 999 --as d.wav")
      if refused.code() != 1 or not refused.error.utf8_lossy().contains("the recording lasts ") {
        panic("the length so far wasn't given")
      }
    },
    () => record(live),
  )
}

fn Lab.check_beginning_on_the_way(self, live: Recorder, options: Str) {
  result = tasks.cancel_when(
    () => @fetch("{options} --as b.wav"),
    () => {
      wait_for_first_piece() catch e { panic("{e}") }
      record(live)
    },
  )

  if io.open("lab/live.wav").size() == live.file_size() { panic("the recorder didn't begin") }
  _ = checked(result, "b.wav", 0, first_frames)
}

// Fetches all of a new recording as an excerpt, and lets the recorder `act` on the way.
fn Lab.fetch_during(self, act: concurrent fn(edit Recorder) fails io.Error) -> exec.RunResult {
  live = begin(:leaves_sizes)
  tasks.all(
    () => @fetch("--start 0 --as b.wav"),
    () => {
      var own = copy live
      wait_for_first_piece()
      act(edit own)
    },
  ).0
}

fn Lab.check_stopping_on_the_way(self) {
  result = @fetch_during((edit live) => {
    live.add(rate)
    live.write_sizes()
    live.add_cues()
  })

  _ = checked(result, "b.wav", 0, first_frames)

  io.save("home/.c.wav.part", io.read("home/b.wav")[..1_000_001])
  report = checked(@fetch("--start 0 --as c.wav"), "c.wav", 0, first_frames + rate)
  if not report.contains("saved 47892644 bytes: kept 0,") { panic("an older end was kept") }
}

// The recorder has reserved 6 MB, and cuts its file to `size` on the way.
fn Lab.fetch_during_cut(self, style: Style, size: Size) -> exec.RunResult {
  live = begin(style)
  live.cut_to(live.file_size() + 6_000_000)
  tasks.all(
    () => @fetch("--start 10 --end 70 --as b.wav"),
    () => {
      wait_for_first_piece()
      live.cut_to(size)
    },
  ).0
}

fn Lab.check_trims(self) {
  for (style, size) in [(Style.leaves_sizes, 47_628_044), (Style.updates_wav, 20_000_044)] {
    _ = checked(@fetch_during_cut(style, size), "b.wav", 441_000, 3_087_000)
  }

  check_changed(@fetch_during_cut(:updates_wav, 10_000_044))
}

fn Lab.check_short_header(self) {
  Recorder { ..begin(:updates_wav), data_size: rate * frame_size }.write_sizes()
  result = @fetch("--start 0 --as b.wav")
  _ = checked(result, "b.wav", 0, rate)
  if result.error
      != "warning: 47363400 bytes of the file lie past the samples that its header gives\n".bytes {
    panic("a short header wasn't warned of")
  }
}

fn Lab.check_lists(self, live: Recorder) {
  tasks.cancel_when(
    () => for _ in 0..300 {
      listed =
        (@run("list --long", @port).output_if_ok() else panic("the list failed")).utf8_lossy()
      [_, seconds, "44100", "3", "live.wav"] = listed.words().list() else panic("it gave {listed}")
      if (seconds.to_float() else panic("that's no length")) < 180.0 { panic("it gave {listed}") }
    },
    () => record(live, 1, 200us),
  )
}

fn main() {
  program = Env.get("PROGRAM") else panic("PROGRAM isn't set")
  port = settings.port("PORT") else panic("PORT isn't set")
  link_port = net.Port.of(port.number() + 1) else panic("PORT is too high")
  io.make_folders("lab")
  io.make_folders("home")

  command = exec.any_program(program, [
    "serve",
    "--listen",
    "127.0.0.1:{port.number()}",
    "--recordings",
    "lab",
  ])
  :started(server) =
    exec.start(command, exec.Start { output: :pipe }) else panic("the server didn't start")
  if Exec.stream(server, :output)?.next() is none { panic("the server didn't start") }
  lab = Lab {
    program: copy Str(program),
    port,
    link_port,
    listener: net.listen("127.0.0.1", link_port),
  }

  lab.check_running_throughout()
  lab.check_beginning_on_the_way(begin(:leaves_sizes, spare_bytes: 3), "--end 999")
  for style in Style.all { lab.check_beginning_on_the_way(begin(style), "--start 0") }

  lab.check_stopping_on_the_way()
  check_changed(lab.fetch_during((edit live) => live.cut_to(264_644)))
  lab.check_trims()
  lab.check_short_header()
  for style in Style.all { lab.check_lists(begin(style)) }

  if exec.stop(server, :term, 10s) is not :exited(0) { panic("the server didn't stop cleanly") }
}
