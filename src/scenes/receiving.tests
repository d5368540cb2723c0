// These tests run the real client against a server that they play.
import codec
import sha256
import sim
import server/scenarios {
  HostProcess, close, listen_at, main_host, read_file_bytes, start_command, wait, write_bytes,
}
import ./answers { kept_line }
import ./lab { Record, Relay, send }
import ./slow_disk { Counter, Reads }
import /src/main
import /src/packing/layout { Layout }
import /src/packing/piece { Method }
import /src/packing/signals { silence, tongue }
import /src/protocol { Order, Receipt, Reply, Request }

with scenarios
with Reads = Counter {}, Relay = Record {}

fn piece_message(at: Size, plain: [u8], method: Method) -> List<u8> {
  packed = piece.pack(plain, Layout { width: 2, channels: 1 }, method)
  concat([Reply.piece(at, packed.label, packed.payload.size, none).line(), packed.payload])
}

// Starts a fetch, sends it `bytes`, hangs up, and returns the client once it has exited. If it asks
// for the rest of the file, the fingerprint of `kept` follows the first line.
fn fetch_from_test(bytes: [u8], kept: [u8]? = none) -> HostProcess {
  listen_at("server", 9000)
  client = start_command("fetch a --from 127.0.0.1:9000 --into home")
  request = Request.parse(send("server", "").trim())
  var answer = copy bytes
  if request is some(:download(Order { resumption: :by_fingerprint(_, seed), .. }))
      and kept is some(start) {
    second_line = bytes.find_or_end('\n') + 1
    answer.replace_range(second_line, second_line, kept_line(start, seed).into_bytes())
  }

  _ = write_bytes("server", answer, 1s)
  close("server")
  _ = client.wait_for_exit(5s)
  client
}

test "a download that's cut off goes on by another method" {
  sim.set_max_delay(0ms)  // Syncing and naming the file then add just 6 ms to unpacking.
  file = tongue(600)
  scenarios.run(main.main, autostart: false, () => {
    first = fetch_from_test(concat(["start 0 1200\n", piece_message(0, file[..500], :prediction)]))
    expect first.exit_code() == 1 and first.stderr().contains("the connection was lost")
    expect read_file_bytes("home/a") is none

    rest = piece_message(500, file[500..], :differences)
    second = fetch_from_test(
      concat(["start 500 1200\n", rest, "done sending 10000 30000 20000\n"]),
      file[..500],
    )
    expect second.stdout().lines()[1..] == [
      "pieces: 0 plain, 0 runs, 1 differences, 0 prediction",
      "limited by sending: packing 0.010 s, sending 0.030 s, unpacking 0.026 s",
    ]
    expect read_file_bytes("home/a") == file
  })
}

test "a resumed download isn't finished without the server's fingerprint" {
  scenarios.run(main.main, autostart: false, files: [("home/.a.part", "ab")], () => {
    answer = concat(["start 2 4\n", piece_message(2, "cd", :plain), "done sending 0 0 0\n"])
    expect fetch_from_test(answer).exit_code() == 1
    expect read_file_bytes("home/a") is none
  })
}

test "a resumed download that has all of its pieces still waits for the verdict on what was kept" {
  (start_of_file, is_good) = each(("ab", true), ("xb", false))
  scenarios.run(main.main, autostart: false, files: [("home/.a.part", "ab")], () => {
    listen_at("server", 9000)
    _ = start_command("fetch a --from 127.0.0.1:9000 --into home")
    some(:download(Order { resumption: :by_fingerprint(2, seed), .. })) =
      Request.parse(send("server", "").trim()) else panic("that's no resume")
    _ = write_bytes("server", concat(["start 2 4\n", piece_message(2, "cd", :plain)]), 1s)
    wait(10s)
    expect read_file_bytes("home/.a.part") == "abcd".bytes and read_file_bytes("home/a") is none

    listen_at("again", 9000)
    _ = send("server", "{kept_line(start_of_file, seed)}done sending 0 0 0\n")
    wait(1s)  // The client hangs up before it syncs the file and names it.
    if is_good {
      expect read_file_bytes("home/a") == "abcd".bytes
    } else {
      expect send("again", "") == "detailed fetch a\n" and read_file_bytes("home/a") is none
    }
  })
}

// Moves the unfinished file away, as someone might to listen to it, and puts another in its place.
fn replace_partial(contents: [u8]) {
  main_host().edit_disk(disk => with Fs, Disk, FileInfo, FileControl = edit disk {
    expect Fs.rename(:path("home/.a.part"), :path("home/preview")) is :done
  })

  scenarios.write_file("home/.a.part", contents)
}

test "a fetch fails if its unfinished file is replaced or resized on the way" {
  messages = [
    copy "start 0 4\n".bytes,
    piece_message(0, "ab", :plain),
    piece_message(2, "cd", :plain),
    copy "done sending 0 0 0\n".bytes,
  ]
  (is_replaced, contents) = each((true, ""), (true, "wxyz"), (false, ""), (false, "abcde"))
  turn = each(2, 3)
  scenarios.run(main.main, autostart: false, () => {
    listen_at("server", 9000)
    client = start_command("fetch a --from 127.0.0.1:9000 --into home")
    _ = send("server", "")
    _ = write_bytes("server", messages[..turn].join([]), 1s)
    wait(1s)
    if is_replaced {
      replace_partial(contents)
    } else {
      main_host().edit_disk(disk => disk.files["home/.a.part"] = copy contents.bytes)
    }

    _ = write_bytes("server", messages[turn..].join([]), 1s)
    expect client.wait_for_exit(5s) == 1 and read_file_bytes("home/a") is none
  })
}

test "a fetch that's refused doesn't remove an unfinished file that isn't its own" {
  scenarios.run(main.main, autostart: false, () => {
    listen_at("server", 9000)
    client = start_command("fetch a --from 127.0.0.1:9000 --into home")
    _ = send("server", "")
    replace_partial("ab")
    _ = send("server", "error full\n")
    expect client.wait_for_exit(5s) == 1 and read_file_bytes("home/.a.part") == "ab".bytes
  })
}

test "a server that doesn't know the newer requests is asked in the older way" {
  (kept, untimed, older) = each(
    ("", "fetch a\n", "get a\n"),
    ("ab", "rest 2 ", "resume 2 {codec.hex(sha256.sha256("ab"))} a\n"),
  )
  scenarios.run(main.main, autostart: false, files: [("home/.a.part", kept)], () => {
    listen_at("server", 9000)
    _ = start_command("fetch a --from 127.0.0.1:9000 --into home")
    expect send("server", "").starts_with("detailed {untimed}")
    listen_at("timed", 9000)
    _ = send("server", "error bad_request\n")
    expect send("timed", "").starts_with("timed {untimed}")
    listen_at("again", 9000)
    _ = send("timed", "error bad_request\n")
    expect send("again", "").starts_with(untimed)
    listen_at("once more", 9000)
    _ = send("again", "error bad_request\n")
    expect send("once more", "") == older
  })
}

test "a piece that's damaged or out of place is never saved" {
  plain = tongue(100)
  method = each(Method.all)
  var damaged = piece_message(0, plain, method)

  // In so short a piece the last lane covers the one before it, where a flipped bit does no damage.
  damaged[damaged.size - if method is :lanes { 5 } else { 9 }] ^= 1
  scenarios.run(main.main, autostart: false, () => {
    for bytes in [
      concat(["start 0 200\n", damaged]),
      concat(["start 0 200\n", piece_message(2, plain, :plain)]),
      concat(["start 0 100\n", piece_message(0, plain, :plain)]),
      concat(["start 100 300\n", piece_message(100, plain, :plain)]),
      copy "start 0 200\n".bytes,
    ] {
      expect fetch_from_test(concat([bytes, "done sending 0 0 0\n"])).exit_code() == 1
      expect read_file_bytes("home/a") is none and read_file_bytes("home/.a.part") is none
    }
  })
}

test "nothing is saved after a damaged piece, so the file has no hole" {
  size = 200_000
  good = piece_message(0, silence(size / 2), :runs)
  var damaged = piece_message(size, silence(size / 2), :runs)
  damaged[damaged.size - 1] ^= 1
  scenarios.run(main.main, autostart: false, () => {
    client = fetch_from_test(concat([
      "start 0 {2 * size + 2}\n",
      good,
      damaged,
      piece_message(2 * size, "ab", :plain),
    ]))
    expect client.stderr() == "squeeze: the piece at byte {size} is damaged\n"
    expect read_file_bytes("home/.a.part") == silence(size / 2)
  })
}

test "if a piece doesn't say when it was sent, its receipt says how long its payload took" {
  scenarios.run(main.main, autostart: false, () => {
    listen_at("server", 9000)
    _ = start_command("fetch a --from 127.0.0.1:9000 --into home")
    expect send("server", "") == "detailed fetch a\n"

    // Each of these waits a second for a reply, and only the second wait is inside the piece.
    expect send("server", "start 0 3\n") == ""
    expect send("server", "piece 0 3 1 1 891568578 plain 3\na") == ""
    receipt = Receipt.parse(send("server", "bc").trim()) else panic("that's no receipt")
    expect 1s <= receipt.receiving < 1100ms and receipt.unpacking < 100ms
  })
}

test "if it does say, its receipt counts the wait for all of it, but not for the server" {
  (sent_after, expected) = each((0s, 2s), (1s, 1s), (2s, 0s))
  scenarios.run(main.main, autostart: false, () => {
    listen_at("server", 9000)
    _ = start_command("fetch a --from 127.0.0.1:9000 --into home")
    _ = send("server", "")

    // Each of these waits a second for a reply.
    expect send("server", "start 0 3\n") == "" and send("server", "") == ""
    reply = send("server", "piece 0 3 1 1 891568578 plain 3 {sent_after.micros()}\nabc")
    receipt = Receipt.parse(reply.trim()) else panic("that's no receipt")
    expect (receipt.receiving - expected).abs() < 150ms
  })
}

test "the client gives up after five minutes of silence, between pieces or inside one" {
  scenarios.run(main.main, autostart: false, () => {
    listen_at("server", 9000)
    client = start_command("fetch a --from 127.0.0.1:9000 --into home")
    _ = send("server", "")
    _ = send("server", "start 0 3\n{each("", "piece 0 3 1 1 891568578 plain 3 0\na")}")
    wait(295s)
    expect client.exit_code() is none
    expect client.wait_for_exit(10s) == 1 and client.stderr().contains("the connection was lost")
  })
}
