// These tests run the real main at both ends, and fetch whole files.
import system
import tasks
import server/scenarios { CommandResult, read_file_bytes }
import ./lab { Record, Relay, fetch, list, with_server }
import ./slow_disk { Counter, Reads }
import /src/main
import /src/packing/signals { session, tongue, wav }

with scenarios
with Reads = Counter {}, Relay = Record {}

test "a fetched file is the same, byte for byte" {
  file =
    each(session(), wav(tongue(9000), 3, 2) + "notes".bytes, wav([]), [], copy "a TextGrid".bytes)
  with_server([("lab/a", file)], () => {
    result = fetch("a")
    expect result.exit_code == 0 and result.stdout.starts_with("saved {file.size} bytes")
    expect read_file_bytes("home/a") == file
    expect read_file_bytes("home/.a.part") is none
  })
}

test "a fetch never replaces a file, and leaves nothing if there's nothing to fetch" {
  with_server([("lab/a", "new"), ("home/a", "old")], () => {
    expect fetch("a").exit_code == 1
    expect read_file_bytes("home/a") == "old".bytes
    expect fetch("b")
      == CommandResult { exit_code: 1, stderr: "squeeze: the server has no such file\n" }
    expect read_file_bytes("home/.b.part") is none
    expect fetch("../a").exit_code == 2
  })
}

test "with no server, a command says so, and leaves any unfinished file as it was" {
  kept: Str? = each(none, "abc")
  scenarios.run(main.main, autostart: false, () => {
    if kept is some(bytes) { scenarios.write_file("home/.a.wav.part", bytes) }
    for result in [list(), fetch("a.wav")] {
      expect result
        == CommandResult { exit_code: 1, stderr: "squeeze: \"127.0.0.1:8090\": refused\n" }
    }

    expect read_file_bytes("home/.a.wav.part") == kept.map(text => copy text.bytes)
  })
}

test "a whole file is saved and resumed under another name, which is never replaced" {
  with_server([("lab/a", "new"), ("home/a", "old"), ("home/.b.part", "ne")], () => {
    expect fetch("a --as b").stdout.starts_with("saved 3 bytes: kept 2,")
    expect read_file_bytes("home/b") == "new".bytes and read_file_bytes("home/a") == "old".bytes
    expect fetch("a --as b").exit_code == 1
  })
}

test "the other name has to be one that a shared file could have" {
  name = each("", "../b", "b/c", ".b", "n".repeat(256), system.decode_file_name([0xe9]))
  with_server([("lab/a", "new")], () => { expect fetch("a --as={name}").exit_code == 2 })
}

test "clients that fetch at once all get the file, and only one of them to a folder" {
  file = wav(tongue(300))
  with_server([("lab/a", file)], () => {
    codes =
      simulate(only: [], () => tasks.map(["x", "x", "y"], into => fetch("a", into: into).exit_code))
    expect codes[..2].sorted() == [0, 1] and codes[2] == 0
    expect read_file_bytes("x/a") == file and read_file_bytes("y/a") == file
  })
}
