// Times the built program on 20 minutes of tones, over quick links. It needs four idle cores, so
// the gate doesn't run it. After `stet build`, run it in an empty folder, with the full path of
// tmp/main in PROGRAM.
import exec
import io
import net
import random
import tasks
import /test/built { Lab }
import /test/sensors
import /test/timing { Change, Link, Report, Usage, bursty, distant, even, time_allowed }

const max_tries = 30

fn share(file: [u8]) {
  io.save("lab/tones.wav", file)
  built.make_old("lab/tones.wav")
}

// Fetches the file over the link, or else straight from the server, and checks the copy and the
// times. If what's kept `is_stale`, one of its bytes is wrong.
fn fetch(lab: Lab, file: [u8], link: Link?, kept: Size = 0, is_stale: Bool = false) -> Report {
  for _ in 0..max_tries {
    (report, usage) = fetch_once(lab, file, link, kept, is_stale)
    shaped = link else return report
    Console.print(
      "the link needed {usage.busy}, was occupied for {usage.occupied}, and was behind for {usage.behind}"
    )

    // The relay shares this computer. If it couldn't keep to its speed, the run shows nothing.
    // Being a little late for every lot only matters where the time has to be within a fifth.
    if usage.behind > usage.busy / 10 { continue }
    if report.limit == "sending" and usage.occupied > usage.busy * 6 / 5 { continue }
    check_times(report, shaped, usage)
    return report
  }

  panic("the relay fell behind every time")
}

fn fetch_once(lab: Lab, file: [u8], link: Link?, kept: Size, is_stale: Bool) -> (Report, Usage) {
  io.save("home/.tones.wav.part", file[..kept])
  if is_stale {
    io.open_to_write("home/.tones.wav.part").write_at(kept / 2, [~file[kept / 2]])
  }

  run = lab.fetch("tones.wav", link)
  report = run.report()
  if io.read("home/tones.wav") != file { panic("the copy differs") }
  io.remove("home/tones.wav")
  (report, run.usage)
}

fn check_times(report: Report, link: Link, usage: Usage) {
  if report.limit == "sending" and not report.is_true_to(link) { panic("the limit was mistimed") }

  // A link with time to spare is also charged for brief hold-ups, of which the relay has its own.
  if report.sending > max(usage.busy * 6 / 5, usage.occupied) {
    panic("a link was charged too much")
  }

  if usage.busy >= max(report.packing, report.unpacking) and report.sending < usage.busy * 4 / 5 {
    panic("a link was charged too little")
  }
}

// Runs a program that keeps a core busy. It's killed with this script, even if a check panics.
fn start_other_work(program: Str, arguments: [Text]) -> exec.Child {
  :started(other) = exec.start(exec.any_program(program, arguments), exec.Start {
    group: :tree(0s),
  }) else panic("the other work didn't start")

  other
}

fn while_busy<E>(work: fn() fails E) {
  other = start_other_work("timeout", ["60", "cksum", "/dev/zero"])
  work()
  _ = exec.stop(other, :term, 10s)
}

// Gives the client two cores, and makes it share each with four other programs.
fn check_starved_client(lab: Lab) {
  others = ["2", "3"].flat_map(core => List.filled(4, core)).map(core => {
    start_other_work("taskset", ["-c", core, "timeout", "60", "cksum", "/dev/zero"])
  })

  run = lab.run("fetch tones.wav --into home", cores: "2,3")
  for other in others { _ = exec.stop(other, :term, 10s) }

  report = run.report()
  io.remove("home/tones.wav")
  if report.limit != "unpacking" or report.unpacking < run.elapsed * 2 / 3 {
    panic("a starved client's time went missing")
  }
}

// The middle one of five.
fn usual_report(lab: Lab, file: [u8], link: Link) -> Report {
  reports = List.filled_by(5, _ => fetch_once(lab, file, link, 0, false).0)
  reports.sorted_by(report => report.elapsed)[2]
}

// Six held sensors leave a link of 125 MB/s nearly idle, and faint noise in 256 channels fills it.
// Each takes long enough to be timed.
fn check_rough_links(lab: Lab) {
  var rng = random.new(1)
  speed = 125_000_000
  for is_full in [false, true] {
    file = if is_full {
      sensors.recording(1000, 2, 256, 600_000, (_, _) => F64(rng.below(7) - 3))
    } else {
      sensors.recording(48_000, 3, 6, 1200 * 48_000, (frame, channel) => {
        2_000_000.0 * sensors.reading(frame, 48_000, 192, 10 + channel)
      })
    }

    share(file)
    for link in [timing.ticking(speed), timing.jittery(speed)] {
      smooth = usual_report(lab, file, Link { ..link, tick: 0s, jitter: 0s })
      rough = usual_report(lab, file, link)
      if rough.elapsed > smooth.elapsed * 4 / 3 { panic("a rough link slowed a download") }
      if (rough.limit == "sending") != is_full { panic("a rough link was misjudged") }
      if is_full and not rough.is_true_to(link) { panic("a rough link was mistimed") }
    }
  }
}

// The processor time that a process has used, in hundredths of a second.
fn ticks_of(pid: Int) -> Int {
  fields = io.read_text("/proc/{pid}/stat").words().list()
  fields[13..15].sum(field => field.to_int() else panic("that's no time"))
}

fn check_hang_ups(lab: Lab, size: Size) {
  for verb in ["resume", "rest", "timed rest"] {
    for _ in 0..40 {
      net.connect("127.0.0.1", lab.port).add("{verb} {size} {"00".repeat(32)} tones.wav\n")
    }

    _ = tasks.sleep(1s)
    before = ticks_of(lab.server_pid())
    _ = tasks.sleep(1s)
    if ticks_of(lab.server_pid()) > before + 2 {
      panic("the server worked on for clients that had gone")
    }
  }
}

fn main() {
  lab = Lab.start(7410)
  file = timing.tones(1200)
  share(file)

  // Which stage is the limit at this speed depends on the computer.
  for link in [even(125_000_000), bursty(125_000_000)] { _ = fetch(lab, file, link) }

  for speed in [12_500_000, 50_000_000] {
    (smooth, in_bursts) = (fetch(lab, file, even(speed)), fetch(lab, file, bursty(speed)))
    if in_bursts.limit != "sending" { panic("a full link wasn't the limit") }
    if 5 * in_bursts.received > 6 * smooth.received {
      panic("a bursty link was taken for a faster one")
    }
  }

  for (before, after) in [(5_000_000, 1_000_000_000), (60_000_000, 15_000_000)] {
    changing = Link {
      ..bursty(before),
      change: Change { after: 1s * 5_000_000 / before, speed: after },
    }

    if fetch(lab, file, changing).limit != "sending" { panic("a changing link wasn't the limit") }
  }

  while_busy(
    () => for link in [even(60_000_000), bursty(60_000_000)] { _ = fetch(lab, file, link) }
  )

  check_starved_client(lab)

  // The link also has to wait while the server checks what was kept, which isn't sending.
  for link in [bursty(12_500_000), bursty(50_000_000)] {
    resumed = fetch(lab, file, link, kept: file.size / 2)
    if resumed.sending > link.time_for(resumed.received) + 30ms {
      panic("an idle link was counted")
    }
  }

  for (kept, is_stale) in [(0, false), (file.size / 2, false), (file.size / 2, true)] {
    near = fetch(lab, file, distant(12_500_000, 0s), kept, is_stale)
    for round_trip in [100ms, 300ms, 600ms] {
      far = fetch(lab, file, distant(12_500_000, round_trip), kept, is_stale)
      if far.elapsed > time_allowed(near.elapsed, round_trip) { panic("a distant link sat idle") }
      if far.limit != "sending" { panic("a distant link wasn't the limit") }
    }
  }

  check_hang_ups(lab, file.size)
  if fetch(lab, file, none).received < file.size * 9 / 10 { panic("a fast link was kept waiting") }

  check_rough_links(lab)
  lab.stop()
}
