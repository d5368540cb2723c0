// These tests run the real main at both ends, while another program saves a recording in place.
import file_details
import io
import system { FileTime }
import server/scenarios { main_host, read_file_bytes, start_command, wait, write_file }
import ./lab { Record, Relay, fetch_command, stepwise, with_server }
import ./slow_disk { Counter, Reads }
import /test/recorder { noise }
import /test/wav_files { steps_fmt }

with scenarios
with Reads = Counter {}, Relay = Record {}

// Four pieces, after the header.
const data_size = 900_000

fn take_of(number: Int) -> List<u8> { steps_fmt.file(noise(number, number + data_size)) }

// A write sets the file's times as it begins, and not again.
fn begin_write() {
  main_host().edit_disk(disk => with Fs, Disk, FileInfo, FileControl = edit disk {
    io.Folder.open_to_edit("lab").open_to_write("a").write_at(0, "RIFF") catch e { panic("{e}") }
  })
}

// The write has got as far as `contents` shows. Editing `files` changes none of a file's times.
fn continue_write(contents: [u8]) {
  main_host().edit_disk(disk => disk.files["lab/a"] = copy contents)
}

test "a download that begins during a save isn't a mix of the two takes" {
  (options, kept) = (each("", "--start 0"), each(0, 300_000))
  (before, after) = (take_of(0), take_of(0)[..max(kept, 44)] + take_of(1)[max(kept, 44)..])
  with_server([("lab/a", take_of(0))], stepwise, () => {
    write_file("home/.b.part", before[..kept])
    begin_write()
    wait(10ms)
    client = start_command(fetch_command("a {options} --as b"))
    while (read_file_bytes("home/.b.part")?.size else 0) <= max(kept, 44) { wait(1ms) }

    continue_write(after)
    expect client.wait_for_exit(1s) == 1 and read_file_bytes("home/b") is none
    expect client.stderr() == "squeeze: the file changed on the server during the download\n"

    // Once the write has ended, there's nothing to refuse.
    again = start_command(fetch_command("a {options} --as b"))
    expect again.wait_for_exit(1s) == 0 and read_file_bytes("home/b") == after
  })
}

type Deed = nothing | write_long_ago | write | write_with_old_time | change_mode

test "only a file that was written in the last minute is read twice" {
  deed = each(Deed.all)
  with_server([("lab/a", take_of(0))], stepwise, () => {
    if deed is :write_long_ago | :write | :write_with_old_time { begin_write() }
    if deed is :write_long_ago { wait(61s) }
    main_host().edit_disk(disk => with Fs, Disk, FileInfo, FileControl = edit disk {
      {
        if deed is :change_mode { file_details.chmod("lab/a", 0o640) }
        if deed is :write_with_old_time {
          file_details.set_times("lab/a", FileTime.from_seconds(0), FileTime.from_seconds(0))
        }
      } catch e {
        panic("{e}")
      }
    })

    expect start_command(fetch_command("a")).wait_for_exit(1s) == 0

    // The outline takes a read, and so does each of the five pieces.
    expect Reads.count() == if deed is :write { 11 } else { 6 }
  })
}

// ## Writes that last

type Place = Int where 44 <= it <= 44 + data_size
type Age = Int where 0 <= it < 59_000  // milliseconds
type Pause = Int where 0 <= it <= 40   // milliseconds
type Strides = List<(Pause, Place)> where it.size <= 4

// The save begins `age` before the fetch. Once the server is reading, it gets to each place after
// its pause.
fn check_save(is_excerpt: Bool, kept: Size, age: Age, strides: [(Pause, Place)]) {
  (before, after) = (take_of(0), take_of(1))
  options = if is_excerpt { "--start 0" } else { "" }
  with_server([("lab/a", take_of(0))], stepwise, () => {
    write_file("home/.b.part", before[..kept])
    begin_write()
    wait(1ms * age)
    client = start_command(fetch_command("a {options} --as b"))
    while Reads.count() < 2 { wait(1ms) }

    var versions: List<List<u8>> = [copy before], reached = 0
    for (pause, place) in strides {
      wait(1ms * pause)
      reached = max(reached, place)
      version = after[..reached] + before[reached..]
      continue_write(version)
      versions.push_unique(version)
    }

    if client.wait_for_exit(1s) == 0 {
      expect versions.has(read_file_bytes("home/b") else panic("it wasn't saved"))
    } else {
      expect versions.size > 1 and client.stderr().contains("the file changed")
      expect read_file_bytes("home/b") is none
    }
  })
}

test "a download is what the file held at one moment, however a save that's under way goes on" (
  is_excerpt: Bool,
  kept: Place?,
  age: Age,
  strides: Strides,
  last: Pause,
) {
  set_time_limit(120s)
  check_save(is_excerpt, kept else 0, age, strides + [(last, 44 + data_size)])
}

test "that holds for a save that overtakes the download at any moment, up to a minute on" {
  set_time_limit(120s)
  check_save(each(false, true), 0, each(0, 58_999), [(5 * each(0..=8), 44 + data_size)])
}
