// Runs the built program on the largest excerpts: a channel of 20 minutes of tones over a link of
// known speed, and one that's too large for a WAV. It needs idle cores and 6 GB of disk, so the
// gate doesn't run it. Run it as you would slow/tones.stet.
import exec
import io
import net
import tasks
import /test/timing { Report }

const server_port: net.Port = 7412
const relay_port: net.Port = 7413

// Saves the excerpt in home, under the recording's name.
fn fetch(program: Str, name: Str, channels: Str, port: net.Port) -> Report {
  command =
    "fetch {name} --channels {channels} --as {name} --from 127.0.0.1:{port.number()} --into home"
  result = exec.run(exec.any_program(program, command.words().map(word => "{word}")), timeout: 5m)
  output = (result.output_if_ok() else panic("the fetch failed")).utf8_lossy()
  Console.print(output)
  Report.parse(output.cut('\n').1 else "") else panic("that's no report")
}

fn check_one_channel(program: Str) {
  file = timing.tones(1200)
  io.save("lab/tones.wav", file)
  listener = net.listen("127.0.0.1", relay_port)
  for link in [timing.even(5_000_000), timing.bursty(5_000_000)] {
    (_, report) = tasks.all(
      () => _ = link.relay(listener, server_port),
      () => fetch(program, "tones.wav", "1", relay_port),
    )
    if io.read("home/tones.wav")[44..] != timing.first_channel(file[44..]) {
      panic("the excerpt differs")
    }

    if report.received >= 42_000_000 { panic("the excerpt wasn't squeezed") }
    if report.limit != "sending" or not report.is_true_to(link) {
      panic("a full link was mistimed")
    }

    io.remove("home/tones.wav")
  }
}

// The recording's sizes were never written, and all but its last frame is a hole.
fn check_rf64(program: Str) {
  frames = 400_000_000
  io.save("lab/long.wav", timing.tones(0))
  io.open_to_write("lab/long.wav").write_at(44 + 14 * (frames - 1), "aabbccddeeffgg")
  _ = fetch(program, "long.wav", "7,6,5,4,3,2", server_port)

  saved = io.open("home/long.wav")
  header = saved.read_exact(0, 80) else panic("there's no header")
  if not header.starts_with("RF64")
      or header.le64(20) != u64(72 + 12 * frames)
      or header.le64(28) != u64(12 * frames) {
    panic("the sizes aren't true")
  }

  if saved.size() != 80 + 12 * frames
      or saved.read_exact(saved.size() - 12, 12) != "ggffeeddccbb".bytes {
    panic("the excerpt differs")
  }

  io.remove("home/long.wav")
}

fn main() {
  program = Env.get("PROGRAM") else panic("PROGRAM isn't set")
  io.make_folders("lab")
  command = exec.any_program(program, [
    "serve",
    "--listen",
    "127.0.0.1:{server_port.number()}",
    "--recordings",
    "lab",
  ])
  :started(server) =
    exec.start(command, exec.Start { output: :pipe }) else panic("the server didn't start")
  if Exec.stream(server, :output)?.next() is none { panic("the server didn't start") }
  check_one_channel(program)
  check_rf64(program)
  if exec.stop(server, :term, 10s) is not :exited(0) { panic("the server didn't stop cleanly") }
}
