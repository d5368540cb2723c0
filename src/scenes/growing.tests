// These tests run the real main at both ends, while a recorder writes into the shared folder.
import server/scenarios {
  CommandResult, HostProcess, main_host, read_file_bytes, start_command, wait, write_file,
}
import ./lab { Record, Relay, fetch_command, stepwise, with_server }
import ./slow_disk { Counter, Reads }
import /test/recorder { Recorder, Style, excerpt, frame_size, rate }

with scenarios
with Reads = Counter {}, Relay = Record {}

// The recording has three seconds at first, and perhaps part of another frame.
const first_frames = 3 * rate

fn recorder_of(style: Style, spare_bytes: Size = 0) -> Recorder {
  Recorder { name: "live.wav", style, data_size: first_frames * frame_size + spare_bytes }
}

// The recorder can write during any of the server's reads.
fn with_recorder(take live: Recorder, scenario: fn(edit Recorder)) {
  contents = live.contents()
  with_server([("lab/live.wav", contents)], stepwise, () => scenario(edit live))
}

type Action = add(frames: Size) | write_sizes | add_cues | cut_to(size: Size) | overwrite(at: Size)

fn Recorder.act(edit self, action: Action) {
  main_host().edit_disk(disk => with Fs, Disk, FileInfo, FileControl = edit disk {
    {
      match action {
        :add(frames) => @add(frames)
        :write_sizes => @write_sizes()
        :add_cues => @add_cues()
        :cut_to(size) => @cut_to(size)
        :overwrite(at) => @write_at(at, "?")
      }
    } catch e {
      panic("{e}")
    }
  })
}

// The command has to end within a second, while the recorder is still running.
fn Recorder.run_until_exit(edit self, client: HostProcess) -> CommandResult {
  for _ in 0..100 {
    @act(:add(441))
    wait(10ms)
    if client.exit_code() is some(exit_code) {
      return CommandResult { exit_code, stdout: client.stdout(), stderr: client.stderr() }
    }
  }

  panic("the command is still running")
}

fn start_fetch(options: Str) -> HostProcess { start_command(fetch_command("live.wav {options}")) }

// Returns once the first piece has arrived.
fn start_on_the_way(options: Str) -> HostProcess {
  client = start_fetch("{options} --as b.wav")
  while (read_file_bytes("home/.b.wav.part")?.size else 0) == 0 { wait(1ms) }

  client
}

// b.wav has these frames and channels, and the report's first line says so.
fn expect_saved(report: Str, first: Size, end: Size, channels: [Int] = [1, 2, 3]) {
  listed = channels.map(channel => "{channel}").join(",")
  expect report.starts_with("excerpt: frames {first} to {end} at 44100 Hz, channels {listed}\n")
  expect read_file_bytes("home/b.wav") == excerpt(first, end, channels)
}

fn expect_changed(errors: Str) {
  expect errors == "squeeze: the file changed on the server during the download\n"
  expect read_file_bytes("home/b.wav") is none and read_file_bytes("home/live.wav") is none
}

// Whether the recording has had this length, from `frames` on.
fn Recorder.has_lasted(self, seconds: Str, frames: Size) -> Bool {
  thousandths = seconds.replace(".", "").to_int() else return false
  1000 * frames <= thousandths * rate <= 1000 * @data_size / frame_size
}

test "a long list gives a growing recording's length so far" {
  with_recorder(recorder_of(each(Style.all)), (edit live) => {
    for _ in 0..3 {
      frames = live.data_size / frame_size
      listed = live.run_until_exit(start_command("list --long --from 127.0.0.1:8090")).stdout
      [_, seconds, "44100", "3", "live.wav"] = listed.words().list() else panic("{listed}")
      expect live.has_lasted(seconds, frames)
    }
  })
}

test "a start beyond a growing recording is refused at once, with the length so far" {
  with_recorder(recorder_of(each(Style.all)), (edit live) => {
    result = live.run_until_exit(start_fetch("--start 999 --as d.wav"))
    length = result.stderr.strip_prefix("squeeze: the stretch has no frames: the recording lasts ")
      else panic("{result.stderr}")
    expect result.exit_code == 1 and live.has_lasted(length.trim_suffix(" s\n"), first_frames)
  })
}

test "an excerpt finishes though the recorder runs throughout" {
  with_recorder(recorder_of(each(Style.all)), (edit live) => {
    result = live.run_until_exit(start_fetch("--start 0.5 --end 2.5 --channels 3,1 --as b.wav"))
    expect_saved(result.stdout, 22_050, 110_250, [3, 1])
  })
}

test "an excerpt ends with the last whole frame that there was when it began" {
  options = each("--start 0", "--end 999")
  with_recorder(recorder_of(each(Style.all), spare_bytes: each(0, 3)), (edit live) => {
    expect_saved(live.run_until_exit(start_on_the_way(options)).stdout, 0, first_frames)
  })
}

test "an excerpt finishes if the recorder stops on the way, and the next one has the rest" {
  added = each(0, rate)
  ending: List<Action> = each([:write_sizes], [:write_sizes, :add_cues], [:add_cues, :write_sizes])
  with_recorder(recorder_of(each(Style.all)), (edit live) => {
    client = start_on_the_way("--start 0")
    live.act(:add(added))
    for action in ending { live.act(action) }

    expect client.wait_for_exit(1s) == 0
    expect_saved(client.stdout(), 0, first_frames)
    expect start_fetch("--start 0 --as c.wav").wait_for_exit(1s) == 0
    expect read_file_bytes("home/c.wav") == excerpt(0, first_frames + added)
  })
}

test "an excerpt resumes while the recorder runs" {
  with_recorder(recorder_of(each(Style.all)), (edit live) => {
    write_file("home/.b.wav.part", excerpt(22_050, 110_250, [3, 1])[..100_001])
    result = live.run_until_exit(start_fetch("--start 0.5 --end 2.5 --channels 3,1 --as b.wav"))
    expect_saved(result.stdout, 22_050, 110_250, [3, 1])
    expect result.stdout.contains("kept 100001,")
  })
}

// The recording grows between the two tries too, and the report has to be of the second.
test "an excerpt whose end has moved starts again" {
  is_running = each(false, true)
  with_recorder(recorder_of(each(Style.all)), (edit live) => {
    write_file("home/.b.wav.part", excerpt(0, first_frames)[..100_001])
    live.act(:add(rate))
    client = start_fetch("--start 0 --as b.wav")
    if is_running { _ = live.run_until_exit(client) }
    expect client.wait_for_exit(1s) == 0 and client.stdout().contains("kept 0,")

    end = ((read_file_bytes("home/b.wav") else panic("it wasn't saved")).size - 44) / frame_size
    expect_saved(client.stdout(), 0, end)
    expect if is_running { end > first_frames + rate + 441 } else { end == first_frames + rate }
  })
}

test "a whole fetch of a growing file fails" {
  options = each("", "--as b.wav")
  with_recorder(recorder_of(each(Style.all)), (edit live) => {
    result = live.run_until_exit(start_fetch(options))
    expect result.exit_code == 1
    expect_changed(result.stderr)
  })
}

// `end` is the excerpt's.
fn expect_saved_only_if(is_saved: Bool, client: HostProcess, end: Size) {
  expect client.wait_for_exit(1s) == if is_saved { 0 } else { 1 }
  if is_saved { expect_saved(client.stdout(), 0, end) } else { expect_changed(client.stderr()) }
}

test "an excerpt finishes if the recorder gives back reserved space, or half a frame" {
  spare = each(3, 600_000)
  with_recorder(recorder_of(each(Style.all)), (edit live) => {
    live.act(:cut_to(live.file_size() + spare))
    client = start_on_the_way("--end 3")
    live.act(:cut_to(live.file_size()))
    expect_saved_only_if(true, client, first_frames)
  })
}

test "a file that gets shorter stops only an excerpt that has lost some of its frames" {
  (seconds, lost) = (each(2, 3), each(1, rate * frame_size, rate * frame_size + 1))
  with_recorder(recorder_of(each(Style.all)), (edit live) => {
    client = start_on_the_way("--end {seconds}")
    live.act(:cut_to(live.file_size() - lost))
    expect_saved_only_if(seconds == 2 and lost <= rate * frame_size, client, seconds * rate)
  })
}

test "a header's size that gets smaller stops only an excerpt that it no longer covers" {
  (seconds, lost) = (each(2, 3), each(1, rate, rate + 1))
  with_recorder(recorder_of(each(Style.updates_wav, Style.updates_rf64)), (edit live) => {
    client = start_on_the_way("--end {seconds}")
    live.data_size -= lost * frame_size
    live.act(:write_sizes)
    expect_saved_only_if(seconds == 2 and lost <= rate, client, seconds * rate)
  })
}

test "a whole fetch fails if its file is trimmed at all" {
  with_recorder(recorder_of(:updates_wav, spare_bytes: 3), (edit live) => {
    client = start_on_the_way("")
    live.act(:cut_to(live.file_size() - 3))
    expect_saved_only_if(false, client, first_frames)
  })
}

// Editing `files` changes none of a file's times, like a write within one tick of the disk's clock.
test "an excerpt fails if a longer recording is written over its own, though only the size shows it" {
  with_recorder(recorder_of(:leaves_sizes), (edit live) => {
    client = start_on_the_way("--start 0")
    longer = live.contents()[..44] + recorder.noise(1, live.data_size + 601)
    wait(10ms)
    main_host().edit_disk(disk => disk.files["lab/live.wav"] = longer)
    expect client.wait_for_exit(1s) == 1
    expect_changed(client.stderr())
  })
}

test "chunks that passed for samples until the sizes were written stop only an excerpt with them" {
  has_cues = each(false, true)
  with_recorder(recorder_of(:leaves_sizes), (edit live) => {
    live.act(:add_cues)
    client = start_on_the_way(if has_cues { "--start 0" } else { "--end 3" })
    live.act(:write_sizes)
    expect_saved_only_if(not has_cues, client, first_frames)
  })
}

test "several excerpts and a list go on at once while the recorder runs" {
  with_recorder(recorder_of(each(Style.all)), (edit live) => {
    clients = [1, 2, 3].map(channel => start_fetch("--end 3 --channels {channel} --as {channel}"))
    listed = live.run_until_exit(start_command("list --long --from 127.0.0.1:8090")).stdout
    expect listed.ends_with(" 44100 3 live.wav\n")
    for i, client in clients {
      expect live.run_until_exit(client).exit_code == 0
      expect read_file_bytes("home/{i + 1}") == excerpt(0, first_frames, [i + 1])
    }
  })
}

// ## Writes at any moment

type Pause = Int where 0 <= it <= 40  // milliseconds
type Added = Int where 0 <= it <= 1000
type Place = Int where 80 <= it < first_frames * frame_size  // among any style's samples
type Step = record(Added) | write_sizes | change_samples(Place, Place) | change_rate
type Steps = List<(Pause, Step)> where it.size <= 6

fn Step.actions(self, style: Style) -> List<Action> {
  match self {
    :record(frames) => [:add(frames)]
    :write_sizes => [:write_sizes]
    :change_samples(first, second) => [:overwrite(first), :overwrite(second)]
    :change_rate => [:overwrite(if style is :updates_rf64 { 60 } else { 24 })]
  }
}

// What an excerpt keeps of a recorder's file, or of another excerpt.
data Sound { rate: u32, samples: List<u8> }

fn sound_in(path: Str) -> Sound {
  file = read_file_bytes(path) else panic("there's no such file")
  start = if file.starts_with("RF64") { 80 } else { 44 }
  Sound { rate: file.load_le32(start - 20), samples: file[start..] }
}

fn check_steps(style: Style, kept: Size, steps: Steps) {
  with_recorder(recorder_of(style), (edit live) => {
    write_file("home/.b.wav.part", excerpt(0, first_frames)[..kept])
    var versions: List<Sound> = [sound_in("lab/live.wav")]
    client = start_fetch("--start 0 --as b.wav")
    for (pause, step) in steps {
      wait(1ms * pause)
      for action in step.actions(style) { live.act(action) }

      // Once its sizes are written, a recorder that goes on has to keep them up to date.
      if step is :write_sizes and live.style is :leaves_sizes { live.style = :updates_wav }
      versions.push(sound_in("lab/live.wav"))
    }

    if client.wait_for_exit(1s) != 0 {
      expect steps.any(((_, step)) => step is :change_samples(_, _) | :change_rate)
      return expect_changed(client.stderr())
    }

    saved = sound_in("home/b.wav")
    expect versions.any(one => one.samples.size == saved.samples.size)
    expect versions.any(one => one.rate == saved.rate and one.samples.starts_with(saved.samples))
    expect client.stdout()
      .starts_with("excerpt: frames 0 to {saved.samples.size / frame_size} at {saved.rate} Hz")
  })
}

test "an excerpt is of one version of a growing recording, and only an edit can stop it" (
  style: Style,
  kept: Place?,
  steps: Steps,
) {
  set_time_limit(120s)
  check_steps(style, kept else 0, steps)
}

test "that holds for an edit while the recorder runs, at any moment" {
  set_time_limit(120s)
  change = each(Step.change_samples(100, first_frames * frame_size - 1), Step.change_rate)
  pause = 5 * each(0..=8)
  check_steps(:leaves_sizes, each(0, 100_001), [
    (pause, :record(0)),
    (pause, change),
    (1, :record(441)),
  ])
}

// ## Trims at any moment

type Spare = Int where 0 <= it <= 300_000  // bytes after the excerpt
type Delay = Int where 0 <= it <= 100      // milliseconds

// The excerpt is all that the recorder has made. Each trim leaves at most that much after it.
fn check_trims(style: Style, seconds: Str, frames: Size, kept: Size, trims: [(Delay, Spare)]) {
  with_recorder(
    Recorder { name: "live.wav", style, data_size: frames * frame_size },
    (edit live) => {
      var spare = 300_000
      live.act(:cut_to(live.file_size() + spare))
      write_file("home/.b.wav.part", excerpt(0, frames).first_items(kept))
      client = start_fetch("--end {seconds} --as b.wav")
      for (pause, left) in trims {
        wait(1ms * pause)
        spare = min(spare, left)
        live.act(:cut_to(live.file_size() + spare))
      }

      expect_saved_only_if(true, client, frames)
    },
  )
}

type Trims = List<(Delay, Spare)> where it.size <= 3

test "no trim that leaves an excerpt's frames stops it" (
  style: Style,
  is_short: Bool,
  kept: Place?,
  trims: Trims,
) {
  set_time_limit(120s)
  (seconds, frames) = if is_short { ("0.01", 441) } else { ("3", first_frames) }
  check_trims(style, seconds, frames, kept else 0, trims)
}

test "that holds for a recording so short that a trim cuts into the read of its header" {
  check_trims(each(Style.all), "0.01", 441, 0, [(5 * each(0..=10), 0)])
}
