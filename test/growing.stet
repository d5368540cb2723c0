// Runs the built server and client on three minutes of noise, while a recorder adds to it or trims
// it.
import io
import tasks
import ./built { Lab, Run }
import ./recorder { Recorder, Style, excerpt, frame_size, rate }
import ./timing { Report }

const first_frames = 180 * rate
const tracks = "--start 10 --end 170 --channels 3,1"

fn fetch_live(lab: Lab, options: Str) -> Run {
  lab.fetch("live.wav {options}", timing.bursty(10_000_000))
}

// Makes a new live.wav, and empties the client's folder.
fn begin(style: Style, spare_bytes: Size = 0) -> Recorder {
  live = Recorder { name: "live.wav", style, data_size: first_frames * frame_size + spare_bytes }
  io.save("lab/live.wav", live.contents(), durable: false)
  for name in io.list_names("home") { io.remove("home/{name}") }

  live
}

// Runs until it's canceled.
fn record(take live: Recorder, frames: Size = 441, interval: Duration = 10ms) {
  while tasks.sleep(interval) is :woke {
    live.add(frames) catch e { panic("{e}") }
  }
}

fn wait_for_first_piece() {
  while tasks.sleep(1ms) is :woke and built.size_so_far("home/.b.wav.part") == 0 {}
}

fn checked(run: Run, name: Str, first: Size, end: Size, channels: [Int] = [1, 2, 3]) -> Report {
  report = run.report()
  listed = channels.map(channel => "{channel}").join(",")
  if report.stretch != "excerpt: frames {first} to {end} at 44100 Hz, channels {listed}" {
    panic("those are other frames")
  }

  if io.read("home/{name}") != excerpt(first, end, channels) { panic("the excerpt differs") }
  report
}

fn check_changed(run: Run) {
  if run.result.code() != 1 or not run.errors().contains("the file changed") {
    panic("a change wasn't reported: {run.errors()}")
  }

  if io.list_names("home").any(name => not name.ends_with(".part")) { panic("a file was finished") }
}

fn check_running_throughout(lab: Lab) {
  live = begin(:leaves_sizes)
  tasks.cancel_when(
    () => {
      for options in ["", "--as b.wav"] { check_changed(fetch_live(lab, options)) }

      _ = checked(fetch_live(lab, "{tracks} --as a.wav"), "a.wav", 441_000, 7_497_000, [3, 1])
      on_loopback = lab.fetch("live.wav {tracks} --as near.wav")
      _ = checked(on_loopback, "near.wav", 441_000, 7_497_000, [3, 1])

      io.save("home/.rest.wav.part", io.read("home/a.wav")[..1_000_001])
      report =
        checked(fetch_live(lab, "{tracks} --as rest.wav"), "rest.wav", 441_000, 7_497_000, [3, 1])
      if report.kept != 1_000_001 { panic("the excerpt started again") }

      refused = fetch_live(lab, "--start 999 --as d.wav")
      if refused.result.code() != 1 or not refused.errors().contains("the recording lasts ") {
        panic("the length so far wasn't given")
      }
    },
    () => record(live),
  )
}

fn check_beginning_on_the_way(lab: Lab, live: Recorder, options: Str) {
  run = tasks.cancel_when(
    () => fetch_live(lab, "{options} --as b.wav"),
    () => {
      wait_for_first_piece() catch e { panic("{e}") }
      record(live)
    },
  )

  if io.open("lab/live.wav").size() == live.file_size() { panic("the recorder didn't begin") }
  _ = checked(run, "b.wav", 0, first_frames)
}

// Fetches all of a new recording as an excerpt, and lets the recorder `act` on the way.
fn fetch_during(lab: Lab, act: concurrent fn(edit Recorder) fails io.Error) -> Run {
  live = begin(:leaves_sizes)
  tasks.all(
    () => fetch_live(lab, "--start 0 --as b.wav"),
    () => {
      var own = copy live
      wait_for_first_piece()
      act(edit own)
    },
  ).0
}

fn check_stopping_on_the_way(lab: Lab) {
  run = fetch_during(lab, (edit live) => {
    live.add(rate)
    live.write_sizes()
    live.add_cues()
  })

  _ = checked(run, "b.wav", 0, first_frames)

  io.save("home/.c.wav.part", io.read("home/b.wav")[..1_000_001])
  report = checked(fetch_live(lab, "--start 0 --as c.wav"), "c.wav", 0, first_frames + rate)
  if report.size != 47_892_644 or report.kept != 0 { panic("an older end was kept") }
}

// The recorder has reserved 6 MB, and cuts its file to `size` on the way.
fn fetch_during_cut(lab: Lab, style: Style, size: Size) -> Run {
  live = begin(style)
  live.cut_to(live.file_size() + 6_000_000)
  tasks.all(
    () => fetch_live(lab, "--start 10 --end 70 --as b.wav"),
    () => {
      wait_for_first_piece()
      live.cut_to(size)
    },
  ).0
}

fn check_trims(lab: Lab) {
  for (style, size) in [(Style.leaves_sizes, 47_628_044), (Style.updates_wav, 20_000_044)] {
    _ = checked(fetch_during_cut(lab, style, size), "b.wav", 441_000, 3_087_000)
  }

  check_changed(fetch_during_cut(lab, :updates_wav, 10_000_044))
}

fn check_short_header(lab: Lab) {
  Recorder { ..begin(:updates_wav), data_size: rate * frame_size }.write_sizes()
  run = fetch_live(lab, "--start 0 --as b.wav")
  _ = checked(run, "b.wav", 0, rate)
  if run.errors()
      != "warning: 47363400 bytes of the file lie past the samples that its header gives\n" {
    panic("a short header wasn't warned of")
  }
}

fn check_lists(lab: Lab, live: Recorder) {
  tasks.cancel_when(
    () => for _ in 0..300 {
      listed = lab.run("list --long").output()
      [_, seconds, "44100", "3", "live.wav"] = listed.words().list() else panic("it gave {listed}")
      if (seconds.to_float() else panic("that's no length")) < 180.0 { panic("it gave {listed}") }
    },
    () => record(live, 1, 200us),
  )
}

fn main() {
  lab = Lab.start(built.given_port())
  check_running_throughout(lab)
  check_beginning_on_the_way(lab, begin(:leaves_sizes, spare_bytes: 3), "--end 999")
  for style in Style.all { check_beginning_on_the_way(lab, begin(style), "--start 0") }

  check_stopping_on_the_way(lab)
  check_changed(fetch_during(lab, (edit live) => live.cut_to(264_644)))
  check_trims(lab)
  check_short_header(lab)
  for style in Style.all { check_lists(lab, begin(style)) }

  lab.stop()
}
