// These tests run the real main at both ends, while a recorder writes into the shared folder.
import sim
import server/scenarios { CommandResult, HostProcess, main_host, start_command, wait }
import ./links { Counter, Ends, Reads }
import ./main
import /test/recorder { Recorder, Style, frame_size, rate }

with scenarios
with Reads = Counter {}

// The recording has three seconds at first, and perhaps part of another frame.
const first_frames = 3 * rate

fn recorder_of(style: Style, spare_bytes: Size = 0) -> Recorder {
  Recorder { name: "live.wav", style, data_size: first_frames * frame_size + spare_bytes }
}

// Each read takes the server 10 ms, so the recorder can write during any of them.
fn with_server(take live: Recorder, scenario: fn(edit Recorder)) {
  sim.set_max_delay(0ms)
  contents = live.contents()
  scenarios.run(
    () => with Disk = Ends { read_ms: 10 } { main.main() },
    settings: ["serve", "--listen", "127.0.0.1:8090", "--recordings", "lab"],
    files: [("lab/live.wav", contents)],
    () => scenario(edit live),
  )
}

fn Recorder.run_for(edit self, time: Duration) {
  for _ in 0..time.ms() / 10 {
    main_host().edit_disk(disk => with Fs, Disk, FileInfo, FileControl = edit disk {
      @add(441) catch e { panic("{e}") }
    })

    wait(10ms)
  }
}

// The command has to end within a second, while the recorder is still running.
fn Recorder.run_until_exit(edit self, client: HostProcess) -> CommandResult {
  for _ in 0..100 {
    @run_for(10ms)
    if client.exit_code() is some(exit_code) {
      return CommandResult { exit_code, stdout: client.stdout(), stderr: client.stderr() }
    }
  }

  panic("the command is still running")
}

fn start_fetch(options: Str) -> HostProcess {
  start_command("fetch live.wav {options} --from 127.0.0.1:8090 --into home")
}

// Whether the recording has had this length, from `frames` on.
fn Recorder.has_lasted(self, seconds: Str, frames: Size) -> Bool {
  thousandths = seconds.replace(".", "").to_int() else return false
  1000 * frames <= thousandths * rate <= 1000 * @data_size / frame_size
}

test "a long list gives a growing recording's length so far" {
  with_server(recorder_of(each(Style.all)), (edit live) => {
    for _ in 0..3 {
      frames = live.data_size / frame_size
      listed = live.run_until_exit(start_command("list --long --from 127.0.0.1:8090")).stdout
      [_, seconds, "44100", "3", "live.wav"] = listed.words().list() else panic("{listed}")
      expect live.has_lasted(seconds, frames)
    }
  })
}

test "a start beyond a growing recording is refused at once, with the length so far" {
  with_server(recorder_of(each(Style.all)), (edit live) => {
    result = live.run_until_exit(start_fetch("--start 999 --as d.wav"))
    length = result.stderr.strip_prefix("squeeze: the stretch has no frames: the recording lasts ")
      else panic("{result.stderr}")
    expect result.exit_code == 1 and live.has_lasted(length.trim_suffix(" s\n"), first_frames)
  })
}
