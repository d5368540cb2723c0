// What the scenes share. Each runs the real main on a simulated network, disk and clock.
import file_details
import io
import net
import sim
import tasks
import server/scenarios { CommandResult, main_host, run_command, wait, write_bytes }
import ./slow_disk { SlowDisk }
import /src/main
import /test/timing { Link, Usage }

pub const server_port: net.Port = 8090
pub const link_port: net.Port = 9000

pub const serve = "serve --listen 127.0.0.1:{server_port.number()} --recordings lab"

pub data Setup {
  server_disk: SlowDisk? = none,
  client_disk: SlowDisk? = none,
  link: Link? = none,  // leads from `link_port` to the server

  // Otherwise they've just been written, and so are read twice, whatever then happens to them.
  has_old_files: Bool = false,

  // Whether the only delays are those above. Otherwise each task is resumed a little late.
  is_punctual: Bool = false,
}

// Each read takes 10 ms, so a file can be changed between any two.
pub const stepwise = Setup {
  server_disk: SlowDisk { read_ms: 10 },
  client_disk: SlowDisk { read_ms: 10 },
  has_old_files: true,
  is_punctual: true,
}

// Starts a server that shares the folder lab, and runs `scenario` against it.
pub fn with_server(files: [(Str, [u8])], setup: Setup = Setup {}, scenario: fn()) {
  if setup.is_punctual { sim.set_max_delay(0ms) }
  scenarios.run(
    () => run_main(setup),
    settings: serve.words().list(),
    files: files,
    beside: () => if setup.link is some(link) { keep_relaying(link) },
    () => {
      if setup.has_old_files { wait(2m) }
      scenario()
    },
  )
}

fn run_main(setup: Setup) -> u8 {
  disk = if Env.args()[0] == "serve" { setup.server_disk } else { setup.client_disk }
  if disk is some(slow) {
    with Disk = slow { main.main() }
  } else {
    main.main()
  }
}

// Keeps what the link did for its latest connection.
pub shared port Relay = Record { keep, usage }
pub data Record { latest: Usage = Usage {} }

fn Record.keep(edit self, usage: Usage) { @latest = usage }

fn Record.usage(self) -> Usage { @latest }

fn keep_relaying(link: Link) {
  listener = net.listen("127.0.0.1", link_port) catch e { panic("{e}") }
  while not tasks.is_canceled() { Relay.keep(link.relay(listener, server_port)) }
}

// Sends text on the named connection, and returns what arrives within a second.
pub fn send(connection: Str, text: Str) -> Text {
  write_bytes(connection, text, 1s).bytes().utf8_lossy()
}

pub fn fetch_command(arguments: Str, port: net.Port = server_port, into: Str = "home") -> Text {
  "fetch {arguments} --from 127.0.0.1:{port.number()} --into {into}"
}

pub fn fetch(arguments: Str, port: net.Port = server_port, into: Str = "home") -> CommandResult {
  run_command(fetch_command(arguments, port, into))
}

pub fn list(options: Str = "") -> CommandResult {
  run_command("list {options} --from 127.0.0.1:{server_port.number()}")
}

// Writes over parts of lab/a, and puts its modification time back, as some editors of tags do.
pub fn overwrite_quietly(places: [Int], bytes: [u8]) {
  main_host().edit_disk(disk => with Fs, Disk, FileInfo, FileControl = edit disk {
    {
      file = io.Folder.open_to_edit("lab").open_to_write("a")
      modified = file.stat().modified
      for at in places { file.write_at(at, bytes) }
      file_details.set_metadata(file, modified: modified)
    } catch e {
      panic("{e}")
    }
  })
}

// This touches lab/a, and changes none of its bytes.
pub fn change_mode() {
  main_host().edit_disk(disk => with Fs, Disk, FileInfo, FileControl = edit disk {
    file_details.chmod("lab/a", 0o640) catch e { panic("{e}") }
  })
}
