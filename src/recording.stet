// A shared file that's open for one download. If that's of an excerpt, then all sizes, positions
// and bytes here are the excerpt's.
import file_details
import io
import system { FileTime }
import tasks
import unix { Metadata }
import ./excerpt { Excerpt }
import ./fingerprint { Fingerprint, Seed }
import ./outline { Outline, Span }
import ./packing/layout { max_piece_size }
import ./prefix { Prefix }
import ./protocol { Name, Refusal }
import ./selection { Misfit, Selection }
import ./wav { Samples }

// A task whose reads block the core uses so little processor time that it can keep its turn for a
// hundred of them. So a fingerprint or an excerpt pauses now and then, or the pieces beside it
// would seem to have stopped.
const pause_interval = 50ms
const pause = 100us

// A write sets a file's times as it begins, and may then go on for this long without showing.
const max_write_time = 1m

pub type Recording { file: io.File, pub readonly version: Version }

// A file as it was when a download opened it.
pub type Version {
  name: Name,
  stat: io.Stat,
  touched_at: FileTime,
  was_fresh: Bool,  // whether a write may have been under way
  outline: Outline,
  pub readonly excerpt: Excerpt?,
}

// A folder gives any name as text, with an escape for each byte that isn't UTF-8. Name allows
// those, since an older server may list them.
pub fn is_utf8(name: Name) -> Bool { system.raw_name_bytes(name).utf8() is not none }

// An io.Folder follows no link, so nothing outside the folder can be opened.
fn open_shared(folder: Path, name: Name) -> io.File fails Refusal {
  claim before io.Folder.open_to_read(path) { path == folder }
  claim before io.Folder.open(_, path) { path == name }

  if not is_utf8(name) { fail Refusal.not_found }
  shared = io.Folder.open_to_read(folder) catch e { fail unreadable(e) }
  shared.open(name) catch e {
    fail if e.reason is :missing | :is_folder | :not_file | :link {
      Refusal.not_found
    } else {
      unreadable(e)
    }
  }
}

// `warn` is given the size of what follows the samples, if an excerpt may be missing some of that.
pub fn Recording.open<E>(
  folder: Path,
  name: Name,
  asked: Selection?,
  warn: fn(Size) fails E,
) -> Recording fails Refusal | Misfit | E {
  claim before io.Folder.open_to_read(path) { path == folder }
  claim before io.Folder.open(_, path) { path == name }

  file = open_shared(folder, name)
  settled_by = FileTime.of(Clock.now() - max_write_time)
  stat = stat_of(file)
  touched_at = metadata_of(file).changed

  // A write sets both times. If only one is recent, the file was just moved, or given that time.
  was_fresh = stat.modified >= settled_by and touched_at >= settled_by
  cut = asked.map(chosen => {
    source = find_samples(file, stat.size) else fail Misfit.not_recording
    if excerpt.needs_warning(source, chosen) { warn(source.surplus) }
    Excerpt.of(source, chosen)
  })

  outline = cut?.outline() else outline_of(file, stat)
  Recording { file, version: Version { name, stat, touched_at, was_fresh, outline, excerpt: cut } }
}

fn outline_of(file: io.File, opened_as: io.Stat) -> Outline fails Refusal {
  var head = List.filled(min(opened_as.size, max_piece_size), u8(0))
  read_unchanged(file, opened_as, 0, edit head)
  Outline.of(head, opened_as.size)
}

// Reads only the header. Returns none if the file isn't a recording.
pub fn samples_in(folder: Path, name: Name) -> Samples? fails Refusal {
  file = open_shared(folder, name)
  find_samples(file, stat_of(file).size)
}

// Finds those in the file's first `size` bytes, whatever has been added since.
fn find_samples(file: io.File, size: Size) -> Samples? fails Refusal {
  var left = size
  loop {
    return wav.find_samples(left, (at, edit bytes) => {
      if not tasks.yield_now() { fail Refusal.stopping }
      read_exactly(file, at, edit bytes)
    }) catch :changed {
      // A header is read with what follows it, which may just have been trimmed.
      now = stat_of(file).size
      if now >= left { fail Refusal.changed }
      left = now
      continue
    }
  }
}

// Returns none unless the name still leads to the same file.
pub fn Recording.reopen(folder: Path, version: Version) -> Recording? {
  claim before io.Folder.open_to_read(path) { path == folder }

  file = io.Folder.open_to_read(folder).open(version.name) catch _ { return none }
  stat = file.stat() catch _ { return none }
  if stat.is_same_file(version.stat) { Recording { file, version } } else { none }
}

pub fn Recording.span_at(self, at: Size) -> Span { @version.outline.span_at(at) }

pub fn Recording.size(self) -> Size { @version.outline.size }

pub fn Recording.read(self, span: Span, edit bytes: List<u8>) fails Refusal {
  claim bytes.size == span.size

  bytes.truncate(span.size)
  bytes.grow_to(span.size, 0)
  @read_at(span.start, edit bytes)
}

// An excerpt goes on while the file has room for it, since a recorder's writes can't be told from
// an edit by the file's size and times. So its download has to ask `may_have_changed` before it
// finishes.
fn Recording.read_at(self, at: Size, edit bytes: [u8]) fails Refusal {
  cut = @version.excerpt else return read_unchanged(@file, @version.stat, at, edit bytes)
  var paused_at = Clock.monotonic()
  cut.read(at, edit bytes, (from, edit frames) => {
    pause_if_due(edit paused_at)
    if not tasks.yield_now() { fail Refusal.stopping }
    read_exactly(@file, from, edit frames)
    if stat_of(@file).size < cut.source_end() { fail Refusal.changed }
  })
}

// Whether a write may have been under way when the file was opened, or anything has been done to it
// since. That includes a write that put its modification time back, but also a rename or a new
// mode.
pub fn Recording.may_have_changed(self) -> Bool fails Refusal {
  now = metadata_of(@file)
  @version.was_fresh
    or now.changed != @version.touched_at
    or now.modified != @version.stat.modified
    or now.size != @version.stat.size
}

// An excerpt's header isn't among the bytes that are read for it, but was made from the
// recording's.
pub fn Recording.header_holds(self) -> Bool fails Refusal {
  cut = @version.excerpt else return true
  find_samples(@file, stat_of(@file).size) is some(now) and cut.is_still_in(now)
}

// Of the first `size` bytes.
pub fn Recording.fingerprint(self, size: Size, seed: Seed) -> Fingerprint fails Refusal {
  var paused_at = Clock.monotonic()
  fingerprint.of(size, seed, (at, edit bytes) => {
    @read_at(at, edit bytes)
    pause_if_due(edit paused_at)
  }) else fail Refusal.stopping
}

fn pause_if_due(edit paused_at: MonotonicTime) {
  if Clock.monotonic() - paused_at >= pause_interval {
    _ = Timer.sleep(pause)
    paused_at = Clock.monotonic()
  }
}

pub fn Recording.starts_with(self, kept: Prefix) -> Bool fails Refusal {
  if kept.size > @size() { return false }
  own = Prefix.of(@file, kept.size) catch e {
    fail if e.reason is :changed { Refusal.changed } else { unreadable(e) }
  }

  own == kept
}

fn stat_of(file: io.File) -> io.Stat fails Refusal {
  file.stat() catch e { fail unreadable(e) }
}

fn metadata_of(file: io.File) -> Metadata fails Refusal {
  file_details.metadata_of(file) catch e { fail unreadable(e) }
}

// Fails if the file's size or modification time has changed since it was opened, or a download
// would mix two versions.
fn read_unchanged(file: io.File, opened_as: io.Stat, at: Size, edit bytes: [u8]) fails Refusal {
  read_exactly(file, at, edit bytes)
  now = stat_of(file)
  if now.size != opened_as.size or now.modified != opened_as.modified { fail Refusal.changed }
}

fn read_exactly(file: io.File, at: Size, edit bytes: [u8]) fails Refusal {
  size = file.read_at(at, edit bytes) catch e { fail unreadable(e) }
  if size < bytes.size { fail Refusal.changed }
}

fn unreadable(failure: io.Error) -> Refusal {
  if failure.reason is :canceled { return :stopping }
  Log.line("couldn't read a recording: {failure}")
  :unreadable
}
