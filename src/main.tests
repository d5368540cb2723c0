// These tests run the real main on a simulated network, disk and clock.
import server/scenarios { checkpoint, run_command, send_sigterm, write_bytes }

with scenarios

// Starts a server that shares the folder lab, and runs `scenario` against it.
fn with_server(files: [(Str, [u8])], scenario: fn()) {
  scenarios.run(
    main,
    settings: ["serve", "--listen", "127.0.0.1:8090", "--recordings", "lab"],
    files: files,
    scenario,
  )
}

// Sends text on the named connection, and returns what arrives within a second.
fn send(connection: Str, text: Str) -> Text {
  write_bytes(connection, text, 1s).bytes().utf8_lossy()
}

test "the list has the folder's own visible files" {
  with_server(
    [("lab/b c.wav", "12345"), ("lab/a", ""), ("lab/.key", "x"), ("lab/old/d", "x")],
    () => {
      expect send("a", "list\n") == "file 0 a\nfile 5 b c.wav\nend\n"
    },
  )
}

test "a line that isn't a request is refused, and closes the connection" {
  with_server([("lab/a", "")], () => {
    reply = write_bytes("a", "{each("", "lost", "list all", "x".repeat(2000))}\nlist\n", 1s)
    expect reply.bytes() == "error bad_request\n"
    expect reply.is_closed()
  })
}

test "a server doesn't start without its folder" {
  scenarios.run(main, autostart: false, () => {
    expect run_command("serve --listen 127.0.0.1:8090 --recordings lab").exit_code == 2
  })
}

test "a shutdown doesn't wait for an idle client" {
  with_server([("lab/a", "")], () => {
    expect send("a", "") == ""
    since = checkpoint()
    send_sigterm()
    expect since.exit_codes() == [0]
    expect checkpoint().at - since.at < 1000
  })
}
