// These tests run the real main where one end takes minutes to read a file, or the other has gone.
import server/scenarios { HostProcess, host, main_host }
import ./links { Ends }
import ./main
import ./packing/signals { silence, wav }

with scenarios

// Each end reads what was kept in 16 parts.
const kept_size = 2 << 20

fn recording() -> List<u8> { wav(silence(kept_size / 2 + 300_000)) }

// Runs `scenario` against a server that shares lab/a. Each end's disk is as slow as it's given.
fn with_disks(server: Ends, client: Ends, scenario: fn()) {
  scenarios.run(
    () => with Disk = if Env.args()[0] == "serve" { server } else { client } { main.main() },
    settings: ["serve", "--listen", "0.0.0.0:8090", "--recordings", "lab"],
    files: [("lab/a", recording())],
    scenario,
  )
}

// Starts a fetch on a computer of its own, which has `kept` from an earlier one.
fn start_fetch(kept: [u8]) -> HostProcess {
  host("student").write_file("home/.a.part", kept)
  host("student").start_command("fetch a --from {main_host().address()}:8090 --into home")
}

fn expect_finished(client: HostProcess, kept: Size) {
  expect client.wait_for_exit(2h) == 0 and client.stdout().contains("kept {kept},")
  expect host("student").read_file_bytes("home/a") == recording()
}

// What was kept then takes six minutes and 40 seconds.
const slow_reader = Ends { read_ms: 25_000 }

test "a resume finishes if either end needs over six minutes to read what was kept" {
  (server, client) =
    each((Ends {}, slow_reader), (slow_reader, Ends {}), (slow_reader, slow_reader))
  with_disks(server, client, () => {
    began = Clock.monotonic()
    expect_finished(start_fetch(recording()[..kept_size]), kept_size)
    expect Clock.monotonic() - began > 6m
  })
}
