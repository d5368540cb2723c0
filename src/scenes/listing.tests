// These tests run the real main, and list the shared folder.
import server/scenarios { CommandResult, listen_at, read_file_bytes, start_command }
import ./lab { Record, Relay, Setup, fetch, list, send, with_server }
import ./slow_disk { Counter, Reads, SlowDisk }
import /src/main
import /test/wav_files { Fmt, steps, steps_fmt }

with scenarios
with Reads = Counter {}, Relay = Record {}

test "the list has the folder's own visible files" {
  with_server(
    [("lab/b c.wav", "12345"), ("lab/a", ""), ("lab/.key", "x"), ("lab/old/d", "x")],
    () => {
      expect send("a", "list\n") == "file 0 a\nfile 5 b c.wav\nend\n"
    },
  )
}

test "the client lists the files" {
  with_server([("lab/b c.wav", "12345"), ("lab/a", "")], () => {
    expect list() == CommandResult { stdout: "0 a\n5 b c.wav\n" }
  })
}

test "a long list also has each recording's length, rate and channels" {
  files: [(Str, [u8]); 5] = [
    ("lab/steps.wav", steps_fmt.file(steps())),
    ("lab/notes.txt", "notes\n"),
    ("lab/adpcm.wav", Fmt { tag: 2 }.file("abcd")),
    ("lab/.hidden.wav", Fmt {}.file("abcd")),
    ("lab/old/a.wav", Fmt {}.file("abcd")),
  ]
  with_server(files, () => {
    expect list("--long").stdout.lines()
      == ["48 - - - adpcm.wav", "6 - - - notes.txt", "529244 2.000 44100 3 steps.wav"]
    expect list().stdout.lines() == ["48 adpcm.wav", "6 notes.txt", "529244 steps.wav"]
  })
}

test "a file that can't be read is still in the long list" {
  file = Fmt {}.file("abcd")
  with_server(
    [("lab/a", file), ("lab/b", file)],
    Setup { server_disk: SlowDisk { read_ms: 31_000 } },
    () => { expect list("--long").stdout == "48 - - - a\n48 - - - b\n" },
  )
}

test "a long list says if the server is too old for it" {
  scenarios.run(main.main, autostart: false, () => {
    listen_at("server", 9000)
    client = start_command("list --long --from 127.0.0.1:9000")
    expect send("server", "") == "list long\n"
    _ = send("server", "error bad_request\n")
    expect client.wait_for_exit(5s) == 1
    expect client.stderr() == "squeeze: the server is too old for list --long\n"
  })
}

test "a direction mark in a name is shown as �, and only the true name fetches the file" {
  name = "a\u{202e}b.txt"
  with_server([("lab/{name}", "12345")], () => {
    expect list() == CommandResult { stdout: "5 a�b.txt\n" }
    expect list("--long") == CommandResult { stdout: "5 - - - a�b.txt\n" }
    expect fetch(name).exit_code == 0 and read_file_bytes("home/{name}") == "12345".bytes
    expect fetch("a�b.txt")
      == CommandResult { exit_code: 1, stderr: "squeeze: the server has no such file\n" }
  })
}
