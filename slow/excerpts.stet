// Runs the built program on the largest excerpts: a channel of 20 minutes of tones over a link of
// known speed, and one that's too large for a WAV. It needs idle cores and 6 GB of disk, so the
// gate doesn't run it. Run it as you would slow/tones.stet.
import io
import /test/built { Lab }
import /test/timing { Link, Report }

// Saves the excerpt in home, under the recording's name.
fn fetch_channels(lab: Lab, name: Str, channels: Str, link: Link? = none) -> Report {
  lab.run("fetch {name} --channels {channels} --as {name} --into home", link, timeout: 5m).report()
}

fn check_one_channel(lab: Lab) {
  file = timing.tones(1200)
  io.save("lab/tones.wav", file)
  for link in [timing.even(5_000_000), timing.bursty(5_000_000)] {
    report = fetch_channels(lab, "tones.wav", "1", link)
    if io.read("home/tones.wav")[44..] != timing.first_channel(file[44..]) {
      panic("the excerpt differs")
    }

    if report.received >= 42_000_000 { panic("the excerpt wasn't squeezed") }
    if report.limit != "sending" or not report.is_true_to(link) {
      panic("a full link was mistimed")
    }

    io.remove("home/tones.wav")
  }
}

// The recording's sizes were never written, and all but its last frame is a hole.
fn check_rf64(lab: Lab) {
  frames = 400_000_000
  io.save("lab/long.wav", timing.tones(0))
  io.open_to_write("lab/long.wav").write_at(44 + 14 * (frames - 1), "aabbccddeeffgg")
  _ = fetch_channels(lab, "long.wav", "7,6,5,4,3,2")

  saved = io.open("home/long.wav")
  header = saved.read_exact(0, 80) else panic("there's no header")
  if not header.starts_with("RF64")
      or header.le64(20) != u64(72 + 12 * frames)
      or header.le64(28) != u64(12 * frames) {
    panic("the sizes aren't true")
  }

  if saved.size() != 80 + 12 * frames
      or saved.read_exact(saved.size() - 12, 12) != "ggffeeddccbb".bytes {
    panic("the excerpt differs")
  }

  io.remove("home/long.wav")
}

fn main() {
  lab = Lab.start(7412)
  check_one_channel(lab)
  check_rf64(lab)
  lab.stop()
}
