// How every script runs the built program, whose path is in PROGRAM.
import exec
import file_details
import io
import net
import settings
import system { FileTime }
import tasks
import ./timing { Link, Report, Usage }

// A running server that shares the folder lab. Links to it begin at the next port.
pub type Lab {
  program: Text,
  server: exec.Child,
  pub readonly port: net.Port,
  link_port: net.Port,
  listener: net.Conn,
}

// A command that has ended, and what its link did for its last connection.
pub data Run { result: exec.RunResult, elapsed: Duration, usage: Usage = Usage {} }

// The port that the gate gives a script.
pub fn given_port() -> net.Port { settings.port("PORT") else panic("PORT isn't set") }

pub fn Lab.start(port: net.Port) -> Lab {
  program = Env.get("PROGRAM") else panic("PROGRAM isn't set")
  link_port = net.Port.of(port.number() + 1) else panic("the port is too high")
  io.make_folders("lab")
  io.make_folders("home")
  command =
    exec.any_program(program, words_of("serve --listen 127.0.0.1:{port.number()} --recordings lab"))
  :started(server) = exec.start(command, exec.Start { output: :pipe, error: :inherit })
    else panic("the server didn't start")
  if Exec.stream(server, :output)?.next() is none { panic("the server didn't start") }
  listener = net.listen("127.0.0.1", link_port)
  Lab { program: copy Str(program), server, port, link_port, listener }
}

pub fn Lab.stop(take self) {
  if exec.stop(@server, :term, 10s) is not :exited(0) { panic("the server didn't stop cleanly") }
}

pub fn Lab.server_pid(self) -> Int { Exec.pid(@server) }

// Otherwise the server would read a file twice, since it was just written.
pub fn make_old(path: Path) {
  file_details.set_times(path, FileTime.from_seconds(0), FileTime.from_seconds(0))
}

// It's 0 until there's such a file.
pub fn size_so_far(path: Path) -> Int {
  io.open(path).size() catch io.Error { reason: :missing, .. } { 0 }
}

// Runs a client's command over the link, or else straight to the server. It's kept to any `cores`
// that are listed.
pub fn Lab.run(
  self,
  command: Str,
  link: Link? = none,
  cores: Str? = none,
  timeout: Duration = 50s,
) -> Run {
  port = if link is none { @port } else { @link_port }
  arguments = words_of("{command} --from 127.0.0.1:{port.number()}")
  client = if cores is some(listed) {
    exec.any_program("taskset", ["-c", listed, @program] + arguments)
  } else {
    exec.any_program(@program, arguments)
  }

  var usage = Usage {}
  began = Clock.monotonic()
  (result, elapsed) = tasks.cancel_when_with(
    edit usage,
    () => (exec.run(client, timeout: timeout), Clock.monotonic() - began),
    (edit latest) => {
      if link is some(shaped) { @keep_relaying(shaped, edit latest) }
      _ = tasks.sleep(forever)
    },
  )
  Run { result, elapsed, usage }
}

// A fetch connects again if what it kept is wrong.
fn Lab.keep_relaying(self, link: Link, edit latest: Usage) {
  while not tasks.is_canceled() {
    usage = link.relay(@listener, @port)
    if usage.has_carried() { latest = usage }
  }
}

pub fn Lab.fetch(self, arguments: Str, link: Link? = none, into: Str = "home") -> Run {
  @run("fetch {arguments} --into {into}", link)
}

fn words_of(command: Str) -> List<Text> { command.words().map(word => "{word}") }

pub fn Run.errors(self) -> Text { @result.error.utf8_lossy() }

// What it printed. It has to have succeeded.
pub fn Run.output(self) -> Text {
  (@result.output_if_ok() else panic("the command failed: {@errors()}")).utf8_lossy()
}

// The same of a fetch, which is also printed for whoever runs the script.
pub fn Run.report(self) -> Report {
  output = @output()
  Console.print("{output}it took {@elapsed}")
  Report.parse(output, @elapsed) else panic("that's no report")
}
