// These tests run the real server, while a whole file changes on its way.
import server/scenarios { main_host, read_file_bytes, wait, write_bytes }
import ./answers { Verb, finished_copy }
import ./lab { Record, Relay, Setup, change_mode, overwrite_quietly, send, stepwise, with_server }
import ./slow_disk { Counter, Reads }
import /src/packing/signals { silence, wav }

with scenarios
with Reads = Counter {}, Relay = Record {}

test "the server keeps only so far ahead, and stops if the file is written to" {
  set_time_limit(120s)
  with_server([("lab/a", wav(silence(70 << 17)))], () => {
    expect send("a", "get a\n").count("piece ") == 64
    expect send("a", "got 1 1\n").count("piece ") == 1

    main_host().edit_disk(disk => disk.files["lab/a"].push(0))
    expect send("a", "got 1 1\n") == "error changed\n"
  })
}

test "a download isn't finished if the file is written to and its time is put back" {
  set_time_limit(120s)
  file = wav(silence(66 << 17))
  with_server([("lab/a", file)], Setup { has_old_files: true }, () => {
    expect send("a", "get a\n").count("piece ") == 64
    overwrite_quietly([100, file.size - 1], "?")
    expect send("a", "got 1 1\n".repeat(67)).count("piece ") == 3
    expect send("a", "") == "error changed\n"
  })
}

const changing_size = 600_000

type Place = Int where 0 <= it < changing_size
type Pause = Int where 1 <= it <= 40  // milliseconds
type Meddling = overwrite(Place, Place) | change_mode | move_away | replace
type Meddlings = List<(Pause, Meddling)> where it.size <= 4

fn Meddling.apply(self) {
  if self is :overwrite(first, second) { return overwrite_quietly([first, second], "?") }
  if self is :change_mode { return change_mode() }
  main_host().edit_disk(disk => with Fs, Disk, FileInfo, FileControl = edit disk {
    if self is :move_away { expect Fs.rename(:path("lab/a"), :path("lab/old")) is :done }
    expect Fs.rename(:path("lab/new"), :path("lab/a")) is :done
  })
}

fn check_meddling(verb: Verb, kept: Place, meddlings: Meddlings) {
  var versions: List<List<u8>> = [List.filled(changing_size, u8(0))]
  (start, seed) = (copy versions[0][..kept], [u8(7); 32])
  request = verb.order(start, seed)
  var answer = List<u8>()
  with_server([("lab/a", copy versions[0]), ("lab/new", "another recording")], stepwise, () => {
    answer = write_bytes("a", request.line() + "got 1 1\n".repeat(3), 1ms).bytes()
    for (pause, meddling) in meddlings {
      wait(1ms * pause)
      meddling.apply()
      if meddling is :move_away | :replace { break }
      versions.push_unique(read_file_bytes("lab/a") else panic("it's still there"))
    }

    wait(1s)
    answer += write_bytes("a", "", 1s).bytes()
  })

  if finished_copy(start, seed, answer) is some(file) {
    expect versions.has(file)
  } else {
    expect versions.size > 1
  }
}

test "a download ends with one version of the file, and only a change to its bytes can stop it" (
  verb: Verb,
  kept: Place,
  meddlings: Meddlings,
) {
  set_time_limit(120s)
  check_meddling(verb, kept, meddlings)
}

test "that holds for a change to both ends of the file, at any moment" {
  set_time_limit(120s)
  check_meddling(each(Verb.fetch, Verb.rest, Verb.resume), 200_000, [
    (1 + 10 * each(0..4), :overwrite(0, changing_size - 1)),
    (1, each(Meddling.change_mode, Meddling.replace)),
  ])
}
