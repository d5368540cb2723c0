// These tests run the real main, and resume whole files.
import codec
import sha256
import server/scenarios { read_file_bytes, start }
import ./lab { Record, Relay, fetch, send, with_server }
import ./slow_disk { Counter, Reads }
import /src/packing/signals { speech, tongue, wav }

with scenarios
with Reads = Counter {}, Relay = Record {}

test "a download resumes from any byte" {
  file = wav(tongue(600), 3, 2) + "notes".bytes
  kept = each(1, 43, 44, 45, 50, 700, file.size - 5, file.size - 1, file.size)
  with_server([("lab/a", file), ("home/.a.part", file[..kept])], () => {
    expect fetch("a").stdout.contains("kept {kept},")
    expect read_file_bytes("home/a") == file
  })
}

test "a download starts again if what's kept isn't the start of the server's file" {
  file = wav(tongue(600))
  kept = each(wav(speech(600))[..700], file[..700] + [0, 0], file + [0])
  with_server([("lab/a", file), ("home/.a.part", kept)], () => {
    expect fetch("a").stdout.contains("kept 0,")
    expect read_file_bytes("home/a") == file
  })
}

test "two long names that begin alike share an unfinished file, and each ends up right" {
  stem = "n".repeat(249)
  with_server([("lab/{stem}1", "abcdef"), ("lab/{stem}2", "uvwxyz")], () => {
    for (name, contents, sizes) in [
      ("{stem}1", "abcdef", "kept 3, and received the rest as 3"),
      ("{stem}2", "uvwxyz", "kept 0, and received the rest as 6"),
    ] {
      scenarios.write_file("home/.{stem}.part", "abc")
      expect fetch(name).stdout.starts_with("saved 6 bytes: {sizes}\n")
      expect read_file_bytes("home/{name}") == contents.bytes
    }
  })
}

test "an older client resumes by the hash of what it has" {
  (kept, from) = each(("ab", 2), ("ax", 0))
  with_server([("lab/a", "abc")], () => {
    expect send("a", "resume 2 {codec.hex(sha256.sha256(kept))} a\n")
      .starts_with("start {from} 3\n")
  })
}

test "a fetch that's refused keeps what it had" {
  with_server([("lab/b", ""), ("home/.a.part", "12")], () => {
    expect fetch("a").exit_code == 1
    expect read_file_bytes("home/.a.part") == "12".bytes
  })
}

test "whatever fails, a finished file is right, and another fetch finishes the job" {
  set_time_limit(120s)
  file = wav(tongue(300)) + "notes".bytes
  with_server([("lab/a", file)], () => {
    result = simulate(() => fetch("a"))
    start([])  // A power cut after the command leaves the server down.
    if result.exit_code != 0 and read_file_bytes("home/a") is none {
      expect fetch("a").exit_code == 0
    }

    expect read_file_bytes("home/a") == file
  })
}

test "whatever fails, the start of an older version never ends up in a finished file" {
  set_time_limit(120s)
  file = wav(tongue(300))
  with_server([("lab/a", file), ("home/.a.part", wav(speech(300))[..400])], () => {
    result = simulate(() => fetch("a"))
    start([])
    if result.exit_code != 0 and read_file_bytes("home/a") is none {
      expect fetch("a").exit_code == 0
    }

    expect read_file_bytes("home/a") == file
  })
}
