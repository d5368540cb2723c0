// These tests run the real server, and talk to it line by line.
import sim
import server/scenarios { checkpoint, run_command, send_sigterm, wait, write_bytes }
import ./answers { finished_copy }
import ./lab { Record, Relay, send, with_server }
import ./slow_disk { Counter, Reads }
import /src/main
import /src/packing/signals { silence, wav }
import /src/protocol { Reply }
import /test/wav_files { Fmt }

with scenarios
with Reads = Counter {}, Relay = Record {}

test "a line that isn't a request is refused, and closes the connection" {
  with_server([("lab/a", "")], () => {
    reply = write_bytes("a", "{each("", "lost", "list all", "x".repeat(2000))}\nlist\n", 1s)
    expect reply.bytes() == "error bad_request\n"
    expect reply.is_closed()
  })
}

test "a server doesn't start without its folder" {
  scenarios.run(main.main, autostart: false, () => { expect run_command(lab.serve).exit_code == 2 })
}

test "a shutdown doesn't wait for an idle client" {
  with_server([("lab/a", "")], () => {
    expect send("a", "") == ""
    since = checkpoint()
    send_sigterm()
    expect since.exit_codes() == [0]
    expect checkpoint().at - since.at < 1000
  })
}

test "a download, worked by hand" {
  sim.set_max_delay(0ms)  // Reading the file would count as 2 ms of packing.
  with_server([("lab/a b", "abc")], () => {
    since = checkpoint()
    expect send("a", "get a b\n") == "start 0 3\npiece 0 3 1 1 891568578 plain 3\nabc"
    expect send("a", "got 200 700\n") == "done unpacking 0 200 700\n"
    expect since.was_logged(`download finished: name="a b" bytes=3 sent=3 limit=unpacking`)
  })
}

test "an excerpt's download, worked by hand" {
  with_server(
    [("lab/a", Fmt { channels: 2, width: 1 }.file("aAbBcCdD")), ("lab/b", "notes")],
    () => {
      answer = write_bytes("a", "excerpt 0.1 9 2 fetch a\ngot 1 1\ngot 1 1\ngot 1 1\n", 1s).bytes()
      wait(1s)
      (line, rest) = (answer + write_bytes("a", "", 1s).bytes()).cut('\n')
      expect line == "excerpt 1 4 10 1"
      expect finished_copy([], [0; 32], rest else []) == Fmt { width: 1 }.file("BCD")

      expect send("b", "excerpt 0.4 9 2 fetch a\n") == "error no_frames 4 10\n"
      expect send("c", "excerpt 0 9 3 fetch a\n") == "error no_channel 2\n"
      expect send("d", "excerpt 0 9 all fetch b\n") == "error not_recording\n"
    },
  )
}

test "a timed download says when each piece is sent" {
  sim.set_max_delay(0ms)
  with_server([("lab/a", wav(silence(64 << 17)))], () => {
    early = send("a", "timed fetch a\n")
    expect early.lines()[1].starts_with("piece 0 44 ") and early.lines()[1].ends_with(" plain 44 0")

    // The 65th piece has to wait for a receipt.
    wait(3s)
    :piece(_, _, _, some(protocol.Dispatch { after: sent_after, flow: :untold })) =
      Reply.parse(send("a", "got 1 1\n").cut('\n').0) else panic("that's no timed piece")
    expect 3s < sent_after < 3200ms
  })
}

// test/links.stet has a link that does hold it up, which a simulated one can't show.
test "a detailed download also says whether the link has just held the server up" {
  sim.set_max_delay(0ms)
  with_server([("lab/a", "abc")], () => {
    expect send("a", "detailed fetch a\n")
      == "start 0 3\npiece 0 3 1 1 891568578 plain 3 0 free\nabc"
  })
}

test "a bad receipt ends the download" {
  with_server([("lab/a", "1")], () => {
    since = checkpoint()
    _ = send("a", "get a\n")
    receipt = each("got 1", "got -1 1", "got 1 99999999999999999999", "list")
    expect send("a", "{receipt}\n") == "error bad_request\n"
    expect since.was_logged("download interrupted")
  })
}

test "a shutdown doesn't wait for a download" {
  with_server([("lab/a", "1")], () => {
    _ = send("a", "get a\n")
    since = checkpoint()
    send_sigterm()
    expect since.exit_codes() == [0] and checkpoint().at - since.at < 1000
    expect send("a", "") == "error stopping\n"
  })
}
