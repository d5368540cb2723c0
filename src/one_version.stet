// Why a download is never a mix of two versions of a file (rule 3 in NOTES.md):
//
// 1. It reads one open file throughout, on any core, so a rename can't put another in its place.
//    That file is stamped as it's opened.
// 2. Each read is followed by a look at the file, which stops the download as soon as it's plainly
//    spoiled.
// 3. Not every write shows in that look. So if the stamp leaves any room for one by the end,
//    everything is read a second time. If nothing differs, the client has the bytes as they were
//    between the two readings. Until that's settled, the server doesn't say `done`.
//
// What a resumed download kept counts as part of the first reading, since it has to have the hash
// or fingerprint of what the server read. The client's half of that is in inbox.stet.
part of recording

// ## 1. One file, and its stamp

// A write sets a file's times as it begins, and may then go on for this long without showing.
const max_write_time = 1m

type Stamp {
  stat: io.Stat,
  touched_at: FileTime,
  was_fresh: Bool,  // whether a write may have been under way
}

fn Stamp.of(file: io.File) -> Stamp fails Refusal {
  settled_by = FileTime.of(Clock.now() - max_write_time)
  stat = stat_of(file)
  touched_at = metadata_of(file).changed

  // A write sets both times. If only one is recent, the file was just moved, or given that time.
  Stamp { stat, touched_at, was_fresh: stat.modified >= settled_by and touched_at >= settled_by }
}

// For another core. Returns none unless the name still leads to the same file.
pub fn Recording.reopen(folder: Path, version: Version) -> Recording? {
  claim before io.Folder.open_to_read(path) { path == folder }

  file = io.Folder.open_to_read(folder).open(version.name) catch _ { return none }
  stat = file.stat() catch _ { return none }
  if stat.is_same_file(version.stamp.stat) { Recording { file, version } } else { none }
}

// ## 2. A look after each read

// An excerpt goes on while the file has room for it, since a recorder's writes can't be told from
// an edit by the file's size and times.
fn Recording.read_at(self, at: Size, edit bytes: [u8]) fails Refusal {
  cut = @version.excerpt else return read_unchanged(@file, @version.stamp, at, edit bytes)
  var paused_at = Clock.monotonic()
  cut.read(at, edit bytes, (from, edit frames) => {
    pause_if_due(edit paused_at)
    if not tasks.yield_now() { fail Refusal.stopping }
    read_exactly(@file, from, edit frames)
    if stat_of(@file).size < cut.source_end() { fail Refusal.changed }
  })
}

// A whole file has to keep its size and its modification time.
fn read_unchanged(file: io.File, stamp: Stamp, at: Size, edit bytes: [u8]) fails Refusal {
  read_exactly(file, at, edit bytes)
  now = stat_of(file)
  if now.size != stamp.stat.size or now.modified != stamp.stat.modified { fail Refusal.changed }
}

// ## 3. The second reading

// What a download has found: the `fingerprint` of what the client kept, if it was asked for that,
// and a checksum of the checksums of the pieces after it.
pub type Reading { resumption: Resumption, fingerprint: Fingerprint? = none, checksum: u32 = 0 }

// A hash in `resumption` has to have matched already.
pub fn Reading.new(resumption: Resumption) -> Reading { Reading { resumption } }

pub fn Reading.add_fingerprint(edit self, digest: Fingerprint) { @fingerprint = digest }

// The pieces have to come in order.
pub fn Reading.add_piece(edit self, label: Label) {
  @checksum = crc.crc32(@checksum, label.checksum.le_bytes())
}

// Whether a write may have been under way when the file was opened, or anything has been done to it
// since. That includes a write that put its modification time back, but also a rename or a new
// mode. A download has to ask this after its last read.
pub fn Recording.may_have_changed(self) -> Bool fails Refusal {
  (stamp, now) = (@version.stamp, metadata_of(@file))
  stamp.was_fresh
    or now.changed != stamp.touched_at
    or now.modified != stamp.stat.modified
    or now.size != stamp.stat.size
}

// Returns why the download can't be finished, if it can't.
pub fn Recording.read_again(self, first: Reading) -> Refusal? {
  is_same = @reads_the_same(first) catch e { return e }
  if is_same { none } else { :changed }
}

fn Recording.reads_the_same(self, first: Reading) -> Bool fails Refusal {
  if not @header_holds() or not @start_holds(first) { return false }
  var second = Reading.new(first.resumption), plain = List<u8>()
  var at = first.resumption.kept_size()
  while at < @size() {
    if not tasks.yield_now() { fail Refusal.stopping }
    span = @span_at(at)
    @read(span, edit plain)
    second.add_piece(Label.of(plain, span.layout, :plain))
    at += span.size
  }

  second.checksum == first.checksum
}

// An excerpt's header isn't among the bytes that are read for it, but was made from the
// recording's.
fn Recording.header_holds(self) -> Bool fails Refusal {
  cut = @version.excerpt else return true
  find_samples(@file, stat_of(@file).size) is some(now) and cut.is_still_in(now)
}

// Whether what the client kept is still what it was checked against.
fn Recording.start_holds(self, first: Reading) -> Bool fails Refusal {
  match first.resumption {
    :afresh => true
    :by_hash(kept) => @starts_with(kept)
    :by_fingerprint(size, seed) => first.fingerprint == @fingerprint(size, seed)
  }
}
