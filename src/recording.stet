// A shared file that's open for one download. If that's of an excerpt, then all sizes, positions
// and bytes here are the excerpt's. one_version.stet sees to it that they're never a mix.
part one_version

import crc
import file_details
import io
import system { FileTime }
import tasks
import unix { Metadata }
import ./excerpt { Excerpt }
import ./fingerprint { Fingerprint, Seed }
import ./outline { Outline, Span }
import ./packing/layout { max_piece_size }
import ./packing/piece { Label }
import ./prefix { Prefix }
import ./protocol { Name, Refusal, Resumption }
import ./wav { Samples }

// A task whose reads block the core uses so little processor time that it can keep its turn for a
// hundred of them. So a fingerprint or an excerpt pauses now and then, or the pieces beside it
// would seem to have stopped.
const pause_interval = 50ms
const pause = 100us

// It has yet to be settled whether all of it is wanted, or an excerpt.
pub type Opened { file: io.File, name: Name, stamp: Stamp }

pub type Recording { file: io.File, pub readonly version: Version }

// A file as it was when a download opened it.
pub type Version { name: Name, stamp: Stamp, outline: Outline, pub readonly excerpt: Excerpt? }

// A folder gives any name as text, with an escape for each byte that isn't UTF-8. Name allows
// those, since an older server may list them.
pub fn is_utf8(name: Name) -> Bool { system.raw_name_bytes(name).utf8() is not none }

// An io.Folder follows no link, so nothing outside the folder can be opened.
fn open_shared(folder: Path, name: Name) -> io.File fails Refusal {
  claim before io.Folder.open_to_read(path) { path == folder }
  claim before io.Folder.open(_, path) { path == name }

  if not is_utf8(name) { fail Refusal.not_found }
  shared = io.Folder.open_to_read(folder) catch e { fail unreadable(e) }
  shared.open(name) catch e {
    fail if e.reason is :missing | :is_folder | :not_file | :link {
      Refusal.not_found
    } else {
      unreadable(e)
    }
  }
}

pub fn Opened.new(folder: Path, name: Name) -> Opened fails Refusal {
  claim before io.Folder.open_to_read(path) { path == folder }
  claim before io.Folder.open(_, path) { path == name }

  file = open_shared(folder, name)
  stamp = Stamp.of(file)
  Opened { file, name, stamp }
}

// Returns none if the file isn't a recording.
pub fn Opened.samples(self) -> Samples? fails Refusal { find_samples(@file, @stamp.stat.size) }

pub fn Opened.whole(take self) -> Recording fails Refusal {
  var head = List.filled(min(@stamp.stat.size, max_piece_size), u8(0))
  read_unchanged(@file, @stamp, 0, edit head)
  Opened { file, name, stamp } = take self
  outline = Outline.of(head, stamp.stat.size)
  Recording { file, version: Version { name, stamp, outline, excerpt: none } }
}

pub fn Opened.cut(take self, take excerpt: Excerpt) -> Recording {
  Opened { file, name, stamp } = take self
  outline = excerpt.outline()
  Recording { file, version: Version { name, stamp, outline, excerpt } }
}

// Reads only the header. Returns none if the file isn't a recording.
pub fn samples_in(folder: Path, name: Name) -> Samples? fails Refusal {
  file = open_shared(folder, name)
  find_samples(file, stat_of(file).size)
}

// Finds those in the file's first `size` bytes, whatever has been added since.
fn find_samples(file: io.File, size: Size) -> Samples? fails Refusal {
  var left = size
  loop {
    return wav.find_samples(left, (at, edit bytes) => {
      if not tasks.yield_now() { fail Refusal.stopping }
      read_exactly(file, at, edit bytes)
    }) catch :changed {
      // A header is read with what follows it, which may just have been trimmed.
      now = stat_of(file).size
      if now >= left { fail Refusal.changed }
      left = now
      continue
    }
  }
}

pub fn Recording.span_at(self, at: Size) -> Span { @version.outline.span_at(at) }

pub fn Recording.size(self) -> Size { @version.outline.size }

pub fn Recording.read(self, span: Span, edit bytes: List<u8>) fails Refusal {
  claim bytes.size == span.size

  bytes.truncate(span.size)
  bytes.grow_to(span.size, 0)
  @read_at(span.start, edit bytes)
}

// Of the first `size` bytes.
pub fn Recording.fingerprint(self, size: Size, seed: Seed) -> Fingerprint fails Refusal {
  var paused_at = Clock.monotonic()
  fingerprint.of(size, seed, (at, edit bytes) => {
    @read_at(at, edit bytes)
    pause_if_due(edit paused_at)
  }) else fail Refusal.stopping
}

fn pause_if_due(edit paused_at: MonotonicTime) {
  if Clock.monotonic() - paused_at >= pause_interval {
    _ = Timer.sleep(pause)
    paused_at = Clock.monotonic()
  }
}

pub fn Recording.starts_with(self, kept: Prefix) -> Bool fails Refusal {
  if kept.size > @size() { return false }
  own = Prefix.of(@file, kept.size) catch e {
    fail if e.reason is :changed { Refusal.changed } else { unreadable(e) }
  }

  own == kept
}

fn stat_of(file: io.File) -> io.Stat fails Refusal {
  file.stat() catch e { fail unreadable(e) }
}

fn metadata_of(file: io.File) -> Metadata fails Refusal {
  file_details.metadata_of(file) catch e { fail unreadable(e) }
}

fn read_exactly(file: io.File, at: Size, edit bytes: [u8]) fails Refusal {
  size = file.read_at(at, edit bytes) catch e { fail unreadable(e) }
  if size < bytes.size { fail Refusal.changed }
}

fn unreadable(failure: io.Error) -> Refusal {
  if failure.reason is :canceled { return :stopping }
  Log.line("couldn't read a recording: {failure}")
  :unreadable
}
