// These tests run the real main at both ends, and fetch excerpts.
import tasks
import server/scenarios {
  CommandResult, listen_at, main_host, read_file_bytes, start, start_command, wait, write_bytes,
}
import ./lab {
  Record, Relay, Setup, fetch, fetch_command, link_port, list, overwrite_quietly, stepwise,
  with_server,
}
import ./slow_disk { Counter, Reads }
import /src/main
import /src/packing/signals { noise, silence }
import /test/timing { Link, even }
import /test/wav_files { Fmt, chunk, cues, rf64, riff, steps, steps_fmt }

with scenarios
with Reads = Counter {}, Relay = Record {}

fn saved(name: Str) -> List<u8> { read_file_bytes("home/{name}") else panic("it wasn't saved") }

fn has_saved_nothing() -> Bool {
  main_host().edit_disk(disk => not disk.files.any((path, _) => path.starts_with("home/")))
}

// The report and the file of an excerpt of `recording`.
fn excerpt_of(recording: [u8], options: Str) -> (Text, List<u8>) {
  var report = "", file = List<u8>()
  with_server([("lab/a", recording)], () => {
    report = fetch("a {options} --as b").stdout
    file = saved("b")
  })

  (report, file)
}

test "an excerpt is saved under its own name, and replaces nothing" {
  with_server([("lab/steps.wav", steps_fmt.file(steps())), ("home/steps.wav", "old")], () => {
    command = "steps.wav --start 0.5 --end 0.75 --channels 3,1 --as a.wav"
    lines = fetch(command).stdout.lines().map(line => "{line}")
    expect lines[0] == "excerpt: frames 22050 to 33075 at 44100 Hz, channels 3,1"
    expect lines[1].starts_with("saved 44144 bytes: kept 0,") and lines.size == 4

    file = saved("a.wav")
    expect file == Fmt { ..steps_fmt, channels: 2 }.file(steps(22_050, 33_075, [3, 1]))
    expect [44, 46, 44_140, 44_142].map(at => file.load_le16(at)) == [22_050, 2050, 23_074, 3074]
    expect fetch(command).exit_code == 1 and saved("a.wav") == file
    expect saved("steps.wav") == "old".bytes
  })
}

test "excerpts that meet at a time have every frame once" {
  with_server([("lab/steps.wav", steps_fmt.file(steps()))], () => {
    expect fetch("steps.wav --end 0.175 --as a").stdout
      .starts_with("excerpt: frames 0 to 7718 at 44100 Hz, channels 1,2,3\nsaved 46352 bytes")
    expect fetch("steps.wav --start 0.175 --end 9 --as b").stdout
      .starts_with("excerpt: frames 7718 to 88200 at 44100 Hz, channels 1,2,3\nsaved 482936 bytes")
    expect saved("a")[44..] + saved("b")[44..] == steps()
    expect fetch("steps.wav --start 0.17499999999999999 --as c").stdout
      .starts_with("excerpt: frames 7717 ")
  })
}

test "an excerpt of three 8-bit samples is padded" {
  bytes = Fmt { width: 1 }
  expect excerpt_of(bytes.file([10, 20, 30, 40, 50]), "--start 0.1 --end 0.4").1
    == bytes.file([20, 30, 40])
}

test "an excerpt of floats is marked so and has the same bits, even for a NaN" {
  (floats, nan) = (Fmt { tag: 3, width: 4 }, u32(0x7fa0_0001).le_bytes())
  expect excerpt_of(Fmt { ..floats, channels: 2 }.file(concat(["abcd", nan])), "--channels 2").1
    == riff(floats.chunk([0, 0]) + chunk("data", nan))
}

test "an excerpt of 24-bit samples with an extensible header is still 24-bit" {
  recording = riff(Fmt { width: 3, channels: 2 }.extensible_chunk() + chunk("data", "abcABCdefDEF"))
  expect excerpt_of(recording, "--channels 2").1 == Fmt { width: 3 }.file("ABCDEF")
}

test "an excerpt of 20 bits in 24 keeps an extensible header, without the speakers" {
  format = Fmt { width: 3, channels: 2, bits: 20 }
  recording = riff(format.extensible_chunk(speakers: 3) + chunk("data", "abcABCdefDEF"))
  (_, file) = excerpt_of(recording, "--channels 2")
  expect file.size == 74 and file[68..] == "ABCDEF".bytes
  expect file
    == riff(Fmt { ..format, channels: 1 }.extensible_chunk(speakers: 0) + chunk("data", "ABCDEF"))
}

test "numbers may have leading zeros, and the folders to save in are made" {
  with_server([("lab/steps.wav", steps_fmt.file(steps()))], () => {
    result = fetch("steps.wav --start 01. --channels 03,1 --as x.wav", into: "home/new/deep")
    expect result.stdout.starts_with("excerpt: frames 44100 to 88200 at 44100 Hz, channels 3,1\n")
    file = saved("new/deep/x.wav")
    expect result.exit_code == 0 and file.size == 176_444
    expect file == Fmt { ..steps_fmt, channels: 2 }.file(steps(44_100, 88_200, [3, 1]))
  })
}

test "an excerpt has all of a recording's whole frames, and none of its other bytes" {
  (format, samples) = (steps_fmt.chunk(), steps())
  recording = each(
    riff(concat([format, chunk("data", samples), cues()])),
    rf64(u64(samples.size), concat([format, chunk("data", samples, size: 0xffff_ffff), cues()])),
    concat([riff(format + chunk("data", samples, size: 0)), "abc"]),
  )
  expect excerpt_of(recording, "--start 0").1 == steps_fmt.file(samples)
}

// ## Refusals

test "the server's refusals each say why, and leave any unfinished file as it was" {
  no_frames = "the stretch has no frames: the recording lasts 2.000 s"
  no_channel = "there's no such channel: the recording has 3"
  other_kind = "the file isn't a WAV or RF64 recording of 8- to 32-bit integers or 32-bit floats"
  files: [(Str, [u8]); 3] = [
    ("lab/steps.wav", steps_fmt.file(steps())),
    ("lab/notes.txt", "notes\n"),
    ("lab/adpcm.wav", Fmt { tag: 2 }.file("abcd")),
  ]
  kept: Str? = each(none, "", "RIFF")
  with_server(files, () => {
    if kept is some(bytes) { scenarios.write_file("home/.a.part", bytes) }
    for (arguments, message) in [
      ("steps.wav --start 2", no_frames),
      ("steps.wav --start 1 --end 1.00001", no_frames),
      ("steps.wav --start 10000000000000000000000 --end 10000000000000000000001", no_frames),
      ("steps.wav --channels 4", no_channel),
      ("steps.wav --start 9 --channels 4", no_channel),
      ("steps.wav --channels 1,70000,70001", no_channel),
      ("notes.txt --start 0", other_kind),
      ("adpcm.wav --start 0", other_kind),
      ("other.wav --start 0", "the server has no such file"),
    ] {
      expect fetch("{arguments} --as a")
        == CommandResult { exit_code: 1, stderr: "squeeze: {message}\n" }
      expect read_file_bytes("home/.a.part") == kept.map(text => copy text.bytes)
      expect read_file_bytes("home/a") is none
    }
  })
}

test "a finished recording of nothing is listed, and has no excerpt" {
  file = riff(concat([Fmt { rate: 8000 }.chunk(), chunk("data", []), cues()]))
  with_server([("lab/none.wav", file)], () => {
    expect list("--long") == CommandResult { stdout: "80 0.000 8000 1 none.wav\n" }
    expect fetch("none.wav --start 0 --as x.wav") == CommandResult {
      exit_code: 1,
      stderr: "squeeze: the stretch has no frames: the recording lasts 0.000 s\n",
    }

    expect has_saved_nothing()
  })
}

test "a mistake in the options is refused before connecting" {
  scenarios.run(main.main, autostart: false, () => {
    for options in [
      "--start 1 --end 1.0",
      "--end 0",
      "--start 1e3",
      "--start .5",
      "--start=",
      "--channels 0",
      "--channels 1,1",
      "--channels 1,",
      "--channels {List.filled_by(200, i => "{i + 1}").join(",")}",
    ] {
      expect fetch("steps.wav {options} --as a.wav").exit_code == 2
    }

    for options in ["--start 1 --as ../a.wav", "--start 1", "--end 1", "--channels 1"] {
      expect fetch("steps.wav {options}").exit_code == 2
    }

    expect fetch(".steps.wav --start 1 --as a.wav").exit_code == 2 and has_saved_nothing()
  })
}

test "a server that's too old for excerpts isn't asked for the whole file" {
  scenarios.run(main.main, autostart: false, files: [("home/.b.part", "ab")], () => {
    listen_at("server", 9000)
    client = start_command("fetch a --start 1 --as b --from 127.0.0.1:9000 --into home")
    expect write_bytes("server", "", 1s).bytes().starts_with("excerpt ")
    listen_at("again", 9000)
    _ = write_bytes("server", "error bad_request\n", 1s)
    expect write_bytes("again", "", 1s).bytes().starts_with("excerpt ")
    _ = write_bytes("again", "error bad_request\n", 1s)
    expect client.wait_for_exit(5s) == 1
    expect client.stderr() == "squeeze: the server is too old for excerpts\n"
    expect saved(".b.part") == "ab".bytes
  })
}

// ## Headers that say too little

// The header gives `frames` of steps.wav, and `surplus` more bytes follow them.
fn understated(frames: Size, surplus: Size) -> List<u8> {
  steps_fmt.file(steps(0, frames)) + List.filled(surplus, u8(1))
}

fn warning_of(surplus: Size) -> Text {
  "warning: {surplus} bytes of the file lie past the samples that its header gives\n"
}

test "an excerpt that ends where a short header does comes with a warning, and is as it was" {
  options = each("--start 0", "--end 1", "--end 9000")
  with_server([("lab/a", understated(44_100, 2_000_000))], () => {
    result = fetch("a {options} --as b")
    expect result.exit_code == 0 and result.stderr == warning_of(2_000_000)
    expect result.stdout.starts_with("excerpt: frames 0 to 44100 at 44100 Hz, channels 1,2,3\n")
    expect result.stdout.lines().size == 4 and saved("b") == steps_fmt.file(steps(0, 44_100))
  })
}

test "a stretch that has no frames by a short header is refused with a warning" {
  with_server([("lab/a", understated(44_100, 2_000_000))], () => {
    refusal = "squeeze: the stretch has no frames: the recording lasts 1.000 s\n"
    expect fetch("a --start 100 --as b")
      == CommandResult { exit_code: 1, stderr: warning_of(2_000_000) + refusal }
    expect has_saved_nothing()
  })
}

test "a fetch that's cut off has no warning, and the one that resumes it has one" {
  excerpt = Fmt { rate: 8000 }.file(noise(1_000_000))
  breaking = Link { ..even(1_000_000), quota: 1_000_000 }
  with_server([("lab/short.wav", excerpt + noise(1_000_000))], Setup { link: breaking }, () => {
    cut_off = fetch("short.wav --start 0 --as x.wav", link_port)
    expect cut_off.exit_code == 1 and cut_off.stderr.lines().size == 1
    expect cut_off.stderr.starts_with("squeeze: the connection was lost")

    scenarios.write_file("home/.x.wav.part", excerpt[..500_000])
    resumed = fetch("short.wav --start 0 --as x.wav")
    expect resumed.exit_code == 0 and resumed.stdout.contains("saved 2000044 bytes: kept 500000,")
    expect resumed.stderr == warning_of(2_000_000) and saved("x.wav") == excerpt
  })
}

test "nothing else about a short header brings a warning" {
  with_server([("lab/a", understated(44_100, 2_000_000))], () => {
    for arguments in ["a --end 0.5 --as b", "a"] {
      expect fetch(arguments) is CommandResult { exit_code: 0, stderr: "", .. }
    }

    expect fetch("a --channels 4 --as c").stderr
      == "squeeze: there's no such channel: the recording has 3\n"
    expect list("--long") == CommandResult { stdout: "2264644 1.000 44100 3 a\n" }
  })
}

test "a warning takes more than 1 MiB past the last whole frame" {
  (surplus, errors) = each((1_048_576, ""), (1_048_577, warning_of(1_048_577)))
  var file = understated(100, surplus)
  file.store_le32(40, u32(each(600, 602)))
  with_server([("lab/a", file)], () => { expect fetch("a --start 0 --as b").stderr == errors })
}

test "an older client isn't sent a warning" {
  with_server([("lab/a", understated(1, 2_000_000))], () => {
    for detail, warning in Map.of_pairs([
      ("", ""),
      ("timed ", ""),
      ("detailed ", "surplus 2000000\n"),
    ]) {
      expect write_bytes("a {detail}", "excerpt 0 9 all {detail}fetch a\n", 1s)
        .bytes()
        .starts_with("{warning}excerpt 0 1 44100 3\n")
      expect write_bytes("b {detail}", "excerpt 8 9 all {detail}fetch a\n", 1s).bytes()
        == "{warning}error no_frames 1 44100\n"
    }
  })
}

test "a server that's too old for warnings is asked for the excerpt without them" {
  scenarios.run(main.main, autostart: false, () => {
    listen_at("server", 9000)
    client = start_command("fetch a --start 1 --as b --from 127.0.0.1:9000 --into home")
    expect write_bytes("server", "", 1s).bytes().ends_with(" all detailed fetch a\n")
    listen_at("again", 9000)
    _ = write_bytes("server", "error bad_request\n", 1s)
    expect write_bytes("again", "", 1s).bytes().ends_with(" all timed fetch a\n")
    _ = write_bytes("again", "error no_frames 10 10\n", 1s)
    expect client.wait_for_exit(5s) == 1
    expect client.stderr() == "squeeze: the stretch has no frames: the recording lasts 1.000 s\n"
  })
}

type Seconds = Int where 0 <= it <= 40

// Each second is 100,000 bytes. What's kept is wrong, so that the fetch starts again.
test "an excerpt has all that was recorded of its stretch, or I'm told, unless it's only 1 MiB" (
  given: Seconds,
  hidden: Seconds,
  start: Seconds,
  length: Seconds,
  is_rf64: Bool,
  is_resumed: Bool,
) {
  set_time_limit(120s)
  (format, second) = (Fmt { rate: 50_000 }, 100_000)
  (size, end) = ((1 + given) * second, start + 1 + length)
  samples = List.filled(size + hidden * second, u8(0))
  file = if is_rf64 {
    rf64(u64(size), format.chunk() + chunk("data", samples, size: 0xffff_ffff))
  } else {
    riff(format.chunk() + chunk("data", samples, size: u32(size)))
  }

  with_server([("lab/a", file)], () => {
    if is_resumed { scenarios.write_file("home/.b.part", "wrong") }
    errors = fetch("a --start {start} --end {end} --as b").stderr
    warnings = errors.lines().filter(line => line.starts_with("warning")).map(line => "{line}\n")
    recorded = max(min(end * second, samples.size) - start * second, 0)
    is_short = (read_file_bytes("home/b")?.size else 44) - 44 < recorded
    if is_short and hidden * second > 1 << 20 { expect warnings == [warning_of(hidden * second)] }
    if hidden * second <= 1 << 20 or end * second < size { expect warnings.is_empty() }
  })
}

// ## Resuming

test "an excerpt resumes only if what's kept is its start as it is now" {
  (options, first, changed_frame, kept) = each(
    ("--start 0.5 --end 1.5", 22_050, none, 100_001),
    ("--start 1 --end 2", 44_100, none, 0),
    ("--start 0.5 --end 1.5", 22_050, some(22_051), 0),
    ("--start 0.5 --end 1.5", 22_050, some(0), 100_001),
  )
  var samples = steps()
  if changed_frame is some(frame) { samples[6 * frame] ^= 1 }
  unfinished = steps_fmt.file(steps(22_050, 66_150))
  with_server([("lab/a", steps_fmt.file(samples)), ("home/.b.part", unfinished[..100_001])], () => {
    expect fetch("a {options} --as b").stdout.contains("saved 264644 bytes: kept {kept},")
    expect saved("b") == steps_fmt.file(samples[6 * first..6 * (first + 44_100)])
  })
}

test "an excerpt of some channels resumes from any byte, but not from another order of them" {
  format = Fmt { channels: 3, width: 3 }
  excerpt = format.file("ghiabcdefGHIABCDEFxyzrstuvw")
  kept = each(1, 44, 45, 47, 52, 53, 70, 71, 72)
  with_server([("lab/a", format.file("abcdefghiABCDEFGHIrstuvwxyz"))], () => {
    for name in ["b", "c"] { scenarios.write_file("home/.{name}.part", excerpt[..kept]) }

    expect fetch("a --channels 3,1,2 --as b").stdout.contains("kept {kept},")
      and saved("b") == excerpt
    expect fetch("a --channels 3,2,1 --as c").exit_code == 0
    expect saved("c") == format.file("ghidefabcGHIDEFABCxyzuvwrst")
  })
}

test "whatever fails, the start of another excerpt never ends up in a finished one" {
  set_time_limit(120s)
  (format, command) = (Fmt { channels: 3 }, "a --start 5 --end 15 --channels 2 --as b")
  files: [(Str, [u8]); 2] = [
    ("lab/a", format.file(steps(0, 200))),
    ("home/.b.part", Fmt {}.file(steps(50, 150, [1]))[..99]),
  ]
  with_server(files, () => {
    result = simulate(() => fetch(command))
    start([])  // A power cut after the command leaves the server down.
    if result.exit_code != 0 and read_file_bytes("home/b") is none {
      expect fetch(command).exit_code == 0
    }

    expect saved("b") == Fmt {}.file(steps(50, 150, [2]))
  })
}

test "of two excerpts that are fetched at once under one name, one is saved whole" {
  with_server([("lab/a", Fmt { channels: 3 }.file(steps(0, 200)))], () => {
    commands = ["a --channels 1 --as b", "a --channels 2 --as b", "a --channels 3 --as c"]
    codes = simulate(only: [], () => tasks.map(commands, command => fetch(command).exit_code))
    expect codes[..2].sorted() == [0, 1] and codes[2] == 0
    expect saved("b") == Fmt {}.file(steps(0, 200, [if codes[0] == 0 { 1 } else { 2 }]))
    expect saved("c") == Fmt {}.file(steps(0, 200, [3]))
  })
}

test "a finished excerpt is of one version of the recording, header and all" {
  set_time_limit(120s)
  versions = [10, 20].map(
    rate => Fmt { channels: 2, width: 1, rate: u32(rate) }.file(List.filled(600_000, u8(rate)))
  )
  excerpts =
    [10, 20].map(rate => Fmt { width: 1, rate: u32(rate) }.file(List.filled(300_000, u8(rate))))
  (kept, is_changed, pause) = (each(0, 100_000), each(true, false), 5ms + 10ms * each(0..7))
  with_server([("lab/a", versions[0]), ("home/.b.part", excerpts[0][..kept])], stepwise, () => {
    client = start_command(fetch_command("a --channels 2 --as b"))
    while Reads.count() == 0 { wait(1ms) }

    wait(pause)
    overwrite_quietly([0], versions[if is_changed { 1 } else { 0 }])
    if client.wait_for_exit(5s) == 0 {
      expect excerpts.has(saved("b"))
    } else {
      expect is_changed and client.stderr().contains("the file changed")
    }
  })
}

test "an excerpt is of the recording that it began with, though another is renamed over that" {
  (format, samples) = (Fmt { rate: 8000 }, noise(1_500_000))
  files: [(Str, [u8]); 2] = [
    ("lab/take.wav", format.file(samples)),
    ("lab/new", format.file(silence(1_500_000))),
  ]
  with_server(files, stepwise, () => {
    client = start_command(fetch_command("take.wav --start 1 --as x.wav"))
    while (read_file_bytes("home/.x.wav.part")?.size else 0) <= 44 { wait(1ms) }

    expect saved(".x.wav.part").size < 1_000_000
    main_host().edit_disk(disk => with Fs, Disk, FileInfo, FileControl = edit disk {
      expect Fs.rename(:path("lab/new"), :path("lab/take.wav")) is :done
    })

    expect client.wait_for_exit(5s) == 0
    expect client.stdout().starts_with("excerpt: frames 8000 to 1500000 ")
    expect saved("x.wav").size == 2_984_044 and saved("x.wav") == format.file(samples[16_000..])
  })
}
