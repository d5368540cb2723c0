// These tests run the real server, and try to get at what it doesn't share.
import file_details
import system
import server/scenarios { main_host }
import ./lab { Record, Relay, fetch, send, with_server }
import ./slow_disk { Counter, Reads }

with scenarios
with Reads = Counter {}, Relay = Record {}

test "nothing but the folder's own visible files can be fetched" {
  with_server([("lab/.key", "x"), ("lab/old/d", "x"), ("secret", "x")], () => {
    for i, name in ["../secret", "/secret", ".key", "old/d", "..", "old\\d", "a\0", ""] {
      expect send("bad-{i}", "get {name}\n") == "error bad_request\n"
      expect send("part-{i}", "excerpt 0 1 all fetch {name}\n") == "error bad_request\n"
    }

    for name in ["old", "secret"] { expect send(name, "get {name}\n") == "error not_found\n" }
  })
}

test "a name that isn't UTF-8 isn't listed or served" {
  bytes: List<u8> = each([0xe9], [0xc3], [0xc0, 0xaf], [0xed, 0xa0, 0x80])
  name = system.decode_file_name(concat(["caf", bytes]))
  with_server([("lab/café", "1"), ("lab/{name}", "x")], () => {
    expect send("list", "list\n") == "file 1 café\nend\n"
    expect send("get", "get {name}\n") == "error not_found\n"
    expect fetch("café").exit_code == 0
  })
}

test "a symbolic link isn't listed or followed, by any request" {
  target = each("../secret", "/secret", "a", ".key", "..")
  zeros = "00".repeat(32)
  with_server([("lab/a", "1"), ("lab/.key", "x"), ("secret", "x")], () => {
    main_host().edit_disk(disk => with Fs, Disk, FileInfo, FileControl = edit disk {
      file_details.make_symlink(system.any_path(target), "lab/link") catch e { panic("{e}") }
    })

    for verb in ["list", "list long"] { expect send(verb, "{verb}\n") == "file 1 a\nend\n" }

    for verb in [
      "get",
      "fetch",
      "timed fetch",
      "resume 1 {zeros}",
      "rest 1 {zeros}",
      "timed rest 1 {zeros}",
      "excerpt 0 1 all timed fetch",
      "excerpt 0 1 1 rest 1 {zeros}",
    ] {
      expect send(verb, "{verb} link\n") == "error not_found\n"
      expect send("{verb} below", "{verb} link/secret\n") == "error bad_request\n"
    }
  })
}

// The fake disk fails the test if the server reads what a planted link leads to.
test "a file that's swapped for a link or a pipe just as it's looked up is never read" {
  turn = each(0..12)
  with_server([("lab/a", "ours")], () => {
    main_host().edit_disk(disk => disk.simulate_swap_attack("lab", turn))
    for i in 0..2 {
      reply = send("{i}", "fetch a\n")
      expect reply.starts_with("start 0 ") or reply == "error not_found\n"
    }

    expect main_host().edit_disk(disk => disk.was_swapped())
  })
}
