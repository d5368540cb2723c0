// These tests run the real main on a simulated network, disk and clock.
import codec
import file_details
import sha256
import sim
import system
import tasks
import server/scenarios {
  CommandResult, HostProcess, checkpoint, close, listen_at, main_host, read_file_bytes, run_command,
  send_sigterm, start, start_command, wait, write_bytes,
}
import ./fingerprint
import /test/wav_files { Fmt, steps, steps_fmt }
import ./scenes/lab {
  Record, Relay, Setup, change_mode, fetch, list, overwrite_quietly, send, stepwise, with_server,
}
import ./scenes/slow_disk { Counter, Reads, SlowDisk }
import ./packing/layout { Layout }
import ./packing/piece { Method, Piece }
import ./prefix
import ./protocol { Receipt, Reply, Request }
import ./packing/signals { noise, silence, speech, tongue, wav }

with scenarios
with Reads = Counter {}, Relay = Record {}

test "the list has the folder's own visible files" {
  with_server(
    [("lab/b c.wav", "12345"), ("lab/a", ""), ("lab/.key", "x"), ("lab/old/d", "x")],
    () => {
      expect send("a", "list\n") == "file 0 a\nfile 5 b c.wav\nend\n"
    },
  )
}

test "a line that isn't a request is refused, and closes the connection" {
  with_server([("lab/a", "")], () => {
    reply = write_bytes("a", "{each("", "lost", "list all", "x".repeat(2000))}\nlist\n", 1s)
    expect reply.bytes() == "error bad_request\n"
    expect reply.is_closed()
  })
}

test "a server doesn't start without its folder" {
  scenarios.run(main, autostart: false, () => { expect run_command(lab.serve).exit_code == 2 })
}

test "a shutdown doesn't wait for an idle client" {
  with_server([("lab/a", "")], () => {
    expect send("a", "") == ""
    since = checkpoint()
    send_sigterm()
    expect since.exit_codes() == [0]
    expect checkpoint().at - since.at < 1000
  })
}

// ## Downloads, line by line

test "a download, worked by hand" {
  sim.set_max_delay(0ms)  // Reading the file would count as 2 ms of packing.
  with_server([("lab/a b", "abc")], () => {
    since = checkpoint()
    expect send("a", "get a b\n") == "start 0 3\npiece 0 3 1 1 891568578 plain 3\nabc"
    expect send("a", "got 200 700\n") == "done unpacking 0 200 700\n"
    expect since.was_logged(`download finished: name="a b" bytes=3 sent=3 limit=unpacking`)
  })
}

test "an excerpt's download, worked by hand" {
  with_server(
    [("lab/a", Fmt { channels: 2, width: 1 }.file("aAbBcCdD")), ("lab/b", "notes")],
    () => {
      answer = write_bytes("a", "excerpt 0.1 9 2 fetch a\ngot 1 1\ngot 1 1\ngot 1 1\n", 1s).bytes()
      wait(1s)
      (line, rest) = (answer + write_bytes("a", "", 1s).bytes()).cut('\n')
      expect line == "excerpt 1 4 10 1"
      expect finished_copy([], [0; 32], rest else []) == Fmt { width: 1 }.file("BCD")

      expect send("b", "excerpt 0.4 9 2 fetch a\n") == "error no_frames 4 10\n"
      expect send("c", "excerpt 0 9 3 fetch a\n") == "error no_channel 2\n"
      expect send("d", "excerpt 0 9 all fetch b\n") == "error not_recording\n"
    },
  )
}

test "a timed download says when each piece is sent" {
  sim.set_max_delay(0ms)
  with_server([("lab/a", wav(silence(64 << 17)))], () => {
    early = send("a", "timed fetch a\n")
    expect early.lines()[1].starts_with("piece 0 44 ") and early.lines()[1].ends_with(" plain 44 0")

    // The 65th piece has to wait for a receipt.
    wait(3s)
    :piece(_, _, _, some(protocol.Dispatch { after: sent_after, was_held: none })) =
      Reply.parse(send("a", "got 1 1\n").cut('\n').0) else panic("that's no timed piece")
    expect 3s < sent_after < 3200ms
  })
}

// test/links.stet has a link that does hold it up, which a simulated one can't show.
test "a detailed download also says whether the link has just held the server up" {
  sim.set_max_delay(0ms)
  with_server([("lab/a", "abc")], () => {
    expect send("a", "detailed fetch a\n")
      == "start 0 3\npiece 0 3 1 1 891568578 plain 3 0 free\nabc"
  })
}

test "nothing but the folder's own visible files can be fetched" {
  with_server([("lab/.key", "x"), ("lab/old/d", "x"), ("secret", "x")], () => {
    for i, name in ["../secret", "/secret", ".key", "old/d", "..", "old\\d", "a\0", ""] {
      expect send("bad-{i}", "get {name}\n") == "error bad_request\n"
      expect send("part-{i}", "excerpt 0 1 all fetch {name}\n") == "error bad_request\n"
    }

    for name in ["old", "secret"] { expect send(name, "get {name}\n") == "error not_found\n" }
  })
}

test "a name that isn't UTF-8 isn't listed or served" {
  bytes: List<u8> = each([0xe9], [0xc3], [0xc0, 0xaf], [0xed, 0xa0, 0x80])
  name = system.decode_file_name(concat(["caf", bytes]))
  with_server([("lab/café", "1"), ("lab/{name}", "x")], () => {
    expect send("list", "list\n") == "file 1 café\nend\n"
    expect send("get", "get {name}\n") == "error not_found\n"
    expect fetch("café").exit_code == 0
  })
}

test "a symbolic link isn't listed or followed, by any request" {
  target = each("../secret", "/secret", "a", ".key", "..")
  zeros = "00".repeat(32)
  with_server([("lab/a", "1"), ("lab/.key", "x"), ("secret", "x")], () => {
    main_host().edit_disk(disk => with Fs, Disk, FileInfo, FileControl = edit disk {
      file_details.make_symlink(system.any_path(target), "lab/link") catch e { panic("{e}") }
    })

    for verb in ["list", "list long"] { expect send(verb, "{verb}\n") == "file 1 a\nend\n" }

    for verb in [
      "get",
      "fetch",
      "timed fetch",
      "resume 1 {zeros}",
      "rest 1 {zeros}",
      "timed rest 1 {zeros}",
      "excerpt 0 1 all timed fetch",
      "excerpt 0 1 1 rest 1 {zeros}",
    ] {
      expect send(verb, "{verb} link\n") == "error not_found\n"
      expect send("{verb} below", "{verb} link/secret\n") == "error bad_request\n"
    }
  })
}

// The fake disk fails the test if the server reads what a planted link leads to.
test "a file that's swapped for a link or a pipe just as it's looked up is never read" {
  turn = each(0..12)
  with_server([("lab/a", "ours")], () => {
    main_host().edit_disk(disk => disk.simulate_swap_attack("lab", turn))
    for i in 0..2 {
      reply = send("{i}", "fetch a\n")
      expect reply.starts_with("start 0 ") or reply == "error not_found\n"
    }

    expect main_host().edit_disk(disk => disk.was_swapped())
  })
}

test "a bad receipt ends the download" {
  with_server([("lab/a", "1")], () => {
    since = checkpoint()
    _ = send("a", "get a\n")
    receipt = each("got 1", "got -1 1", "got 1 99999999999999999999", "list")
    expect send("a", "{receipt}\n") == "error bad_request\n"
    expect since.was_logged("download interrupted")
  })
}

test "the server keeps only so far ahead, and stops if the file is written to" {
  set_time_limit(120s)
  with_server([("lab/a", wav(silence(70 << 17)))], () => {
    expect send("a", "get a\n").count("piece ") == 64
    expect send("a", "got 1 1\n").count("piece ") == 1

    main_host().edit_disk(disk => disk.files["lab/a"].push(0))
    expect send("a", "got 1 1\n") == "error changed\n"
  })
}

test "a download isn't finished if the file is written to and its time is put back" {
  set_time_limit(120s)
  file = wav(silence(66 << 17))
  with_server([("lab/a", file)], Setup { has_old_files: true }, () => {
    expect send("a", "get a\n").count("piece ") == 64
    overwrite_quietly([100, file.size - 1], "?")
    expect send("a", "got 1 1\n".repeat(67)).count("piece ") == 3
    expect send("a", "") == "error changed\n"
  })
}

test "a shutdown doesn't wait for a download" {
  with_server([("lab/a", "1")], () => {
    _ = send("a", "get a\n")
    since = checkpoint()
    send_sigterm()
    expect since.exit_codes() == [0] and checkpoint().at - since.at < 1000
    expect send("a", "") == "error stopping\n"
  })
}

// ## The client

const piece_samples = 1 << 17

// Three whole pieces and a short one, each of which suits a different method.
fn session() -> List<u8> {
  wav(concat([speech(piece_samples), silence(piece_samples), noise(piece_samples), tongue(9000)]))
}

test "the client lists the files" {
  with_server([("lab/b c.wav", "12345"), ("lab/a", "")], () => {
    expect list() == CommandResult { stdout: "0 a\n5 b c.wav\n" }
  })
}

test "a long list also has each recording's length, rate and channels" {
  files: [(Str, [u8]); 5] = [
    ("lab/steps.wav", steps_fmt.file(steps())),
    ("lab/notes.txt", "notes\n"),
    ("lab/adpcm.wav", Fmt { tag: 2 }.file("abcd")),
    ("lab/.hidden.wav", Fmt {}.file("abcd")),
    ("lab/old/a.wav", Fmt {}.file("abcd")),
  ]
  with_server(files, () => {
    expect list("--long").stdout.lines()
      == ["48 - - - adpcm.wav", "6 - - - notes.txt", "529244 2.000 44100 3 steps.wav"]
    expect list().stdout.lines() == ["48 adpcm.wav", "6 notes.txt", "529244 steps.wav"]
  })
}

test "a file that can't be read is still in the long list" {
  file = Fmt {}.file("abcd")
  with_server(
    [("lab/a", file), ("lab/b", file)],
    Setup { server_disk: SlowDisk { read_ms: 31_000 } },
    () => { expect list("--long").stdout == "48 - - - a\n48 - - - b\n" },
  )
}

test "a long list says if the server is too old for it" {
  scenarios.run(main, autostart: false, () => {
    listen_at("server", 9000)
    client = start_command("list --long --from 127.0.0.1:9000")
    expect send("server", "") == "list long\n"
    _ = send("server", "error bad_request\n")
    expect client.wait_for_exit(5s) == 1
    expect client.stderr() == "squeeze: the server is too old for list --long\n"
  })
}

test "a fetched file is the same, byte for byte" {
  file =
    each(session(), wav(tongue(9000), 3, 2) + "notes".bytes, wav([]), [], copy "a TextGrid".bytes)
  with_server([("lab/a", file)], () => {
    result = fetch("a")
    expect result.exit_code == 0 and result.stdout.starts_with("saved {file.size} bytes")
    expect read_file_bytes("home/a") == file
    expect read_file_bytes("home/.a.part") is none
  })
}

test "a fetch never replaces a file, and leaves nothing if there's nothing to fetch" {
  with_server([("lab/a", "new"), ("home/a", "old")], () => {
    expect fetch("a").exit_code == 1
    expect read_file_bytes("home/a") == "old".bytes
    expect fetch("b")
      == CommandResult { exit_code: 1, stderr: "squeeze: the server has no such file\n" }
    expect read_file_bytes("home/.b.part") is none
    expect fetch("../a").exit_code == 2
  })
}

test "a whole file is saved and resumed under another name, which is never replaced" {
  with_server([("lab/a", "new"), ("home/a", "old"), ("home/.b.part", "ne")], () => {
    expect fetch("a --as b").stdout.starts_with("saved 3 bytes: kept 2,")
    expect read_file_bytes("home/b") == "new".bytes and read_file_bytes("home/a") == "old".bytes
    expect fetch("a --as b").exit_code == 1
  })
}

test "the other name has to be one that a shared file could have" {
  name = each("", "../b", "b/c", ".b", "n".repeat(256), system.decode_file_name([0xe9]))
  with_server([("lab/a", "new")], () => { expect fetch("a --as={name}").exit_code == 2 })
}

test "clients that fetch at once all get the file, and only one of them to a folder" {
  file = wav(tongue(300))
  with_server([("lab/a", file)], () => {
    codes =
      simulate(only: [], () => tasks.map(["x", "x", "y"], into => fetch("a", into: into).exit_code))
    expect codes[..2].sorted() == [0, 1] and codes[2] == 0
    expect read_file_bytes("x/a") == file and read_file_bytes("y/a") == file
  })
}

// ## Resuming

test "a download resumes from any byte" {
  file = wav(tongue(600), 3, 2) + "notes".bytes
  kept = each(1, 43, 44, 45, 50, 700, file.size - 5, file.size - 1, file.size)
  with_server([("lab/a", file), ("home/.a.part", file[..kept])], () => {
    expect fetch("a").stdout.contains("kept {kept},")
    expect read_file_bytes("home/a") == file
  })
}

test "a download starts again if what's kept isn't the start of the server's file" {
  file = wav(tongue(600))
  kept = each(wav(speech(600))[..700], file[..700] + [0, 0], file + [0])
  with_server([("lab/a", file), ("home/.a.part", kept)], () => {
    expect fetch("a").stdout.contains("kept 0,")
    expect read_file_bytes("home/a") == file
  })
}

test "an older client resumes by the hash of what it has" {
  (held, from) = each(("ab", 2), ("ax", 0))
  with_server([("lab/a", "abc")], () => {
    expect send("a", "resume 2 {codec.hex(sha256.sha256(held))} a\n")
      .starts_with("start {from} 3\n")
  })
}

test "a fetch that's refused keeps what it had" {
  with_server([("lab/b", ""), ("home/.a.part", "12")], () => {
    expect fetch("a").exit_code == 1
    expect read_file_bytes("home/.a.part") == "12".bytes
  })
}

test "whatever fails, a finished file is right, and another fetch finishes the job" {
  set_time_limit(120s)
  file = wav(tongue(300)) + "notes".bytes
  with_server([("lab/a", file)], () => {
    result = simulate(() => fetch("a"))
    start([])  // A power cut after the command leaves the server down.
    if result.exit_code != 0 and read_file_bytes("home/a") is none {
      expect fetch("a").exit_code == 0
    }

    expect read_file_bytes("home/a") == file
  })
}

test "whatever fails, the start of an older version never ends up in a finished file" {
  set_time_limit(120s)
  file = wav(tongue(300))
  with_server([("lab/a", file), ("home/.a.part", wav(speech(300))[..400])], () => {
    result = simulate(() => fetch("a"))
    start([])
    if result.exit_code != 0 and read_file_bytes("home/a") is none {
      expect fetch("a").exit_code == 0
    }

    expect read_file_bytes("home/a") == file
  })
}

// ## Files that change on the way

const changing_size = 600_000

type Place = Int where 0 <= it < changing_size
type Pause = Int where 1 <= it <= 40  // milliseconds
type Verb = fetch | rest | resume
type Meddling = overwrite(Place, Place) | change_mode | move_away | replace
type Meddlings = List<(Pause, Meddling)> where it.size <= 4

fn Meddling.apply(self) {
  if self is :overwrite(first, second) { return overwrite_quietly([first, second], "?") }
  if self is :change_mode { return change_mode() }
  main_host().edit_disk(disk => with Fs, Disk, FileInfo, FileControl = edit disk {
    if self is :move_away { expect Fs.rename(:path("lab/a"), :path("lab/old")) is :done }
    expect Fs.rename(:path("lab/new"), :path("lab/a")) is :done
  })
}

// Returns the file that a client with `held` would finish, if the server's answer lets it.
fn finished_copy(held: [u8], seed: fingerprint.Seed, answer: [u8]) -> List<u8>? {
  var file = copy held, rest = answer
  loop {
    (line, after) = rest.cut('\n')
    rest = after else panic("the server stopped early")
    match Reply.parse(line) else panic("that's no reply") {
      :start(from, _) => file.truncate(from)
      :piece(_, label, size, _) => {
        file.extend(Piece { label, payload: rest[..size] }.unpack() else panic("it's damaged"))
        rest = rest[size..]
      }
      :kept(digest) => if Reply.kept(digest).line() != kept_line(held, seed) { return none }
      :done(_, _) => return file
      :error(:changed) => return none
      else => panic("that's out of turn")
    }
  }
}

fn check_meddling(verb: Verb, kept: Place, meddlings: Meddlings) {
  var versions: List<List<u8>> = [List.filled(changing_size, u8(0))]
  (held, seed) = (copy versions[0][..kept], [u8(7); 32])
  request: Request = match verb {
    :fetch => :fetch("a", :untimed, none)
    :rest => :rest("a", kept, seed, :untimed, none)
    :resume => :resume("a", prefix.Prefix { size: kept, digest: sha256.sha256(held) })
  }

  var answer = List<u8>()
  with_server([("lab/a", copy versions[0]), ("lab/new", "another recording")], stepwise, () => {
    answer = write_bytes("a", request.line() + "got 1 1\n".repeat(3), 1ms).bytes()
    for (pause, meddling) in meddlings {
      wait(1ms * pause)
      meddling.apply()
      if meddling is :move_away | :replace { break }
      versions.push_unique(read_file_bytes("lab/a") else panic("it's still there"))
    }

    wait(1s)
    answer += write_bytes("a", "", 1s).bytes()
  })

  if finished_copy(held, seed, answer) is some(file) {
    expect versions.has(file)
  } else {
    expect versions.size > 1
  }
}

test "a download ends with one version of the file, and only a change to its bytes can stop it" (
  verb: Verb,
  kept: Place,
  meddlings: Meddlings,
) {
  set_time_limit(120s)
  check_meddling(verb, kept, meddlings)
}

test "that holds for a change to both ends of the file, at any moment" {
  set_time_limit(120s)
  check_meddling(each(Verb.all), 200_000, [
    (1 + 10 * each(0..4), :overwrite(0, changing_size - 1)),
    (1, each(Meddling.change_mode, Meddling.replace)),
  ])
}

// ## The client, against a server that the test plays

fn piece_message(at: Size, plain: [u8], method: Method) -> List<u8> {
  packed = piece.pack(plain, Layout { width: 2, channels: 1 }, method)
  concat([Reply.piece(at, packed.label, packed.payload.size, none).line(), packed.payload])
}

fn kept_line(held: [u8], seed: fingerprint.Seed) -> Text {
  digest =
    fingerprint.of(held.size, seed, (at, edit into) => into.copy_from(held[at..at + into.size]))
  Reply.kept(digest else panic("canceled")).line()
}

// Starts a fetch, sends it `bytes`, hangs up, and returns the client once it has exited. If it asks
// for the rest of the file, the fingerprint of `kept` follows the first line.
fn fetch_from_test(bytes: [u8], kept: [u8]? = none) -> HostProcess {
  listen_at("server", 9000)
  client = start_command("fetch a --from 127.0.0.1:9000 --into home")
  request = Request.parse(send("server", "").trim())
  var answer = copy bytes
  if request is some(:rest(_, _, seed, _, _)) and kept is some(held) {
    second_line = bytes.find_or_end('\n') + 1
    answer.replace_range(second_line, second_line, kept_line(held, seed).into_bytes())
  }

  _ = write_bytes("server", answer, 1s)
  close("server")
  _ = client.wait_for_exit(5s)
  client
}

test "a download that's cut off goes on by another method" {
  sim.set_max_delay(0ms)  // Syncing and naming the file then add just 6 ms to unpacking.
  file = tongue(600)
  scenarios.run(main, autostart: false, () => {
    first = fetch_from_test(concat(["start 0 1200\n", piece_message(0, file[..500], :prediction)]))
    expect first.exit_code() == 1 and first.stderr().contains("the connection was lost")
    expect read_file_bytes("home/a") is none

    rest = piece_message(500, file[500..], :differences)
    second = fetch_from_test(
      concat(["start 500 1200\n", rest, "done sending 10000 30000 20000\n"]),
      file[..500],
    )
    expect second.stdout().lines()[1..] == [
      "pieces: 0 plain, 0 runs, 1 differences, 0 prediction",
      "limited by sending: packing 0.010 s, sending 0.030 s, unpacking 0.026 s",
    ]
    expect read_file_bytes("home/a") == file
  })
}

test "a resumed download isn't finished without the server's fingerprint" {
  scenarios.run(main, autostart: false, files: [("home/.a.part", "ab")], () => {
    answer = concat(["start 2 4\n", piece_message(2, "cd", :plain), "done sending 0 0 0\n"])
    expect fetch_from_test(answer).exit_code() == 1
    expect read_file_bytes("home/a") is none
  })
}

test "a resumed download that has all of its pieces still waits for the verdict on what was kept" {
  (start_of_file, is_good) = each(("ab", true), ("xb", false))
  scenarios.run(main, autostart: false, files: [("home/.a.part", "ab")], () => {
    listen_at("server", 9000)
    _ = start_command("fetch a --from 127.0.0.1:9000 --into home")
    some(:rest(_, 2, seed, _, _)) =
      Request.parse(send("server", "").trim()) else panic("that's no resume")
    _ = write_bytes("server", concat(["start 2 4\n", piece_message(2, "cd", :plain)]), 1s)
    wait(10s)
    expect read_file_bytes("home/.a.part") == "abcd".bytes and read_file_bytes("home/a") is none

    listen_at("again", 9000)
    _ = send("server", "{kept_line(start_of_file, seed)}done sending 0 0 0\n")
    wait(1s)  // The client hangs up before it syncs the file and names it.
    if is_good {
      expect read_file_bytes("home/a") == "abcd".bytes
    } else {
      expect send("again", "") == "detailed fetch a\n" and read_file_bytes("home/a") is none
    }
  })
}

// Moves the unfinished file away, as someone might to listen to it, and puts another in its place.
fn replace_partial(contents: [u8]) {
  main_host().edit_disk(disk => with Fs, Disk, FileInfo, FileControl = edit disk {
    expect Fs.rename(:path("home/.a.part"), :path("home/preview")) is :done
  })

  scenarios.write_file("home/.a.part", contents)
}

test "a fetch fails if its unfinished file is replaced or resized on the way" {
  messages = [
    copy "start 0 4\n".bytes,
    piece_message(0, "ab", :plain),
    piece_message(2, "cd", :plain),
    copy "done sending 0 0 0\n".bytes,
  ]
  (is_replaced, contents) = each((true, ""), (true, "wxyz"), (false, ""), (false, "abcde"))
  turn = each(2, 3)
  scenarios.run(main, autostart: false, () => {
    listen_at("server", 9000)
    client = start_command("fetch a --from 127.0.0.1:9000 --into home")
    _ = send("server", "")
    _ = write_bytes("server", messages[..turn].join([]), 1s)
    wait(1s)
    if is_replaced {
      replace_partial(contents)
    } else {
      main_host().edit_disk(disk => disk.files["home/.a.part"] = copy contents.bytes)
    }

    _ = write_bytes("server", messages[turn..].join([]), 1s)
    expect client.wait_for_exit(5s) == 1 and read_file_bytes("home/a") is none
  })
}

test "a fetch that's refused doesn't remove an unfinished file that isn't its own" {
  scenarios.run(main, autostart: false, () => {
    listen_at("server", 9000)
    client = start_command("fetch a --from 127.0.0.1:9000 --into home")
    _ = send("server", "")
    replace_partial("ab")
    _ = send("server", "error full\n")
    expect client.wait_for_exit(5s) == 1 and read_file_bytes("home/.a.part") == "ab".bytes
  })
}

test "a server that doesn't know the newer requests is asked in the older way" {
  (held, untimed, older) = each(
    ("", "fetch a\n", "get a\n"),
    ("ab", "rest 2 ", "resume 2 {codec.hex(sha256.sha256("ab"))} a\n"),
  )
  scenarios.run(main, autostart: false, files: [("home/.a.part", held)], () => {
    listen_at("server", 9000)
    _ = start_command("fetch a --from 127.0.0.1:9000 --into home")
    expect send("server", "").starts_with("detailed {untimed}")
    listen_at("timed", 9000)
    _ = send("server", "error bad_request\n")
    expect send("timed", "").starts_with("timed {untimed}")
    listen_at("again", 9000)
    _ = send("timed", "error bad_request\n")
    expect send("again", "").starts_with(untimed)
    listen_at("once more", 9000)
    _ = send("again", "error bad_request\n")
    expect send("once more", "") == older
  })
}

test "a piece that's damaged or out of place is never saved" {
  plain = tongue(100)
  method = each(Method.all)
  var damaged = piece_message(0, plain, method)

  // In so short a piece the last lane covers the one before it, where a flipped bit does no damage.
  damaged[damaged.size - if method is :lanes { 5 } else { 9 }] ^= 1
  scenarios.run(main, autostart: false, () => {
    for bytes in [
      concat(["start 0 200\n", damaged]),
      concat(["start 0 200\n", piece_message(2, plain, :plain)]),
      concat(["start 0 100\n", piece_message(0, plain, :plain)]),
      concat(["start 100 300\n", piece_message(100, plain, :plain)]),
      copy "start 0 200\n".bytes,
    ] {
      expect fetch_from_test(concat([bytes, "done sending 0 0 0\n"])).exit_code() == 1
      expect read_file_bytes("home/a") is none and read_file_bytes("home/.a.part") is none
    }
  })
}

test "nothing is saved after a damaged piece, so the file has no hole" {
  size = 200_000
  good = piece_message(0, silence(size / 2), :runs)
  var damaged = piece_message(size, silence(size / 2), :runs)
  damaged[damaged.size - 1] ^= 1
  scenarios.run(main, autostart: false, () => {
    client = fetch_from_test(concat([
      "start 0 {2 * size + 2}\n",
      good,
      damaged,
      piece_message(2 * size, "ab", :plain),
    ]))
    expect client.stderr() == "squeeze: the piece at byte {size} is damaged\n"
    expect read_file_bytes("home/.a.part") == silence(size / 2)
  })
}

test "if a piece doesn't say when it was sent, its receipt says how long its payload took" {
  scenarios.run(main, autostart: false, () => {
    listen_at("server", 9000)
    _ = start_command("fetch a --from 127.0.0.1:9000 --into home")
    expect send("server", "") == "detailed fetch a\n"

    // Each of these waits a second for a reply, and only the second wait is inside the piece.
    expect send("server", "start 0 3\n") == ""
    expect send("server", "piece 0 3 1 1 891568578 plain 3\na") == ""
    receipt = Receipt.parse(send("server", "bc").trim()) else panic("that's no receipt")
    expect 1s <= receipt.receiving < 1100ms and receipt.unpacking < 100ms
  })
}

test "if it does say, its receipt counts the wait for all of it, but not for the server" {
  (sent_after, expected) = each((0s, 2s), (1s, 1s), (2s, 0s))
  scenarios.run(main, autostart: false, () => {
    listen_at("server", 9000)
    _ = start_command("fetch a --from 127.0.0.1:9000 --into home")
    _ = send("server", "")

    // Each of these waits a second for a reply.
    expect send("server", "start 0 3\n") == "" and send("server", "") == ""
    reply = send("server", "piece 0 3 1 1 891568578 plain 3 {sent_after.micros()}\nabc")
    receipt = Receipt.parse(reply.trim()) else panic("that's no receipt")
    expect (receipt.receiving - expected).abs() < 150ms
  })
}

test "the client gives up after five minutes of silence, between pieces or inside one" {
  scenarios.run(main, autostart: false, () => {
    listen_at("server", 9000)
    client = start_command("fetch a --from 127.0.0.1:9000 --into home")
    _ = send("server", "")
    _ = send("server", "start 0 3\n{each("", "piece 0 3 1 1 891568578 plain 3 0\na")}")
    wait(295s)
    expect client.exit_code() is none
    expect client.wait_for_exit(10s) == 1 and client.stderr().contains("the connection was lost")
  })
}

// ## The choice of method, with a client that the test plays

// Downloads lab/a. Each receipt is that of a link of this many bytes a second, and of a client that
// takes `prediction_time` over a predicted piece. Returns the methods, and the limit.
fn play_client(
  link_speed: Int,
  prediction_time: Duration,
  request: Str = "get",
) -> (List<Method>, Text) {
  var input = write_bytes("a", "{request} a\n", 1s).bytes(), methods = List<Method>()
  var restored = List<u8>()
  loop {
    end = input.find('\n') else panic("the server stopped early")
    var used = end + 1, receipt = ""
    match Reply.parse(input[..end]) else panic("that's no reply") {
      :piece(_, label, size, _) => {
        restored.extend(
          Piece { label, payload: input[used..used + size] }.unpack() else panic("it's damaged")
        )
        expect size < label.size or (size == label.size and label.method is :plain)
        used += size
        methods.push(label.method)
        unpacking = if label.method is :prediction | :lanes { prediction_time } else { 100us }
        receipt = Receipt { receiving: 1s * size / link_speed, unpacking }.line()
      }
      :done(limit, _) => {
        expect read_file_bytes("lab/a") == restored
        return (methods, limit.name)
      }
      else => {}
    }

    input = input[used..] + write_bytes("a", receipt, 1s).bytes()
  }
}

test "on a slow link, each piece goes by the method that suits it" {
  (request, prediction) = each(("get", Method.prediction), ("fetch", Method.lanes))
  with_server([("lab/a", session())], () => {
    (methods, limit) = play_client(100_000, 2ms, request)
    expect methods[1..] == [prediction, :runs, :plain, prediction] and limit == "sending"
  })
}

test "the same speech is squeezed for a slow link, and not for a fast link or a slow client" {
  set_time_limit(120s)
  sim.set_max_delay(0ms)  // Reading the file would count as 2 ms of packing.
  (link_speed, prediction_time, method, expected_limit) = each(
    (1_000_000, 2ms, Method.prediction, "sending"),
    (1_000_000, 10s, Method.differences, "unpacking"),
    (10_000_000_000, 2ms, Method.plain, "unpacking"),
  )

  // The server can't get past the silence until it has the receipts for the pieces before it.
  lead = noise(piece_samples) + speech(2 * piece_samples) + silence(64 * piece_samples)
  with_server([("lab/a", wav(lead + speech(piece_samples)))], () => {
    (methods, limit) = play_client(link_speed, prediction_time)
    expect methods.last() == method and limit == expected_limit
  })
}

test "on a quick link, pieces that a second core prepares arrive in order, packed or plain" {
  set_time_limit(120s)
  lead = noise(piece_samples) + silence(64 * piece_samples)
  rest = concat([tongue(4 * piece_samples), noise(2 * piece_samples)])
  with_server([("lab/a", wav(lead + rest))], () => {
    (methods, _) = play_client(80_000_000, 100us, "fetch")
    expect methods.last_items(6).map(method => method is :plain)
      == [false, false, false, false, true, true]
  })
}
