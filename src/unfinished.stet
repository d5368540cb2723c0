// The hidden file that a download goes to. It's kept if the download fails, so that a later run can
// go on from there.
import io
import ./protocol { Name }

// It's locked against other fetches, but anyone can still move it, or cut it short.
pub type Unfinished { folder: io.Folder, name: Text, pub readonly file: io.File, must_stay: Bool }

// Fails if the folder already has a file that's `saved_as`.
pub fn Unfinished.open(into: Path, saved_as: Name, is_excerpt: Bool) -> Unfinished {
  folder = io.Folder.open_or_create(into)
  if folder.exists(saved_as) { fail folder.error(saved_as, :exists) }

  // A name can have 255 bytes. Two that are cut to the same one do no harm, as what's kept is
  // checked.
  name = ".{saved_as.first_bytes(249)}.part"

  // An excerpt that's refused leaves even an empty file as it found it.
  must_stay = is_excerpt and folder.exists(name)
  file = folder.open_to_write(name)
  file.lock(wait: 0s)

  // The run that had the lock before may have renamed or removed the file since it was opened.
  partial = Unfinished { folder, name, file, must_stay }
  if not partial.is_in_place() { fail partial.folder.error(partial.name, :busy) }
  partial
}

// The download has failed. An empty file is no use to the next.
pub fn Unfinished.abandon(self) {
  if not @must_stay and @file.size() == 0 and @is_in_place() { @folder.remove(@name) }
}

// The download has succeeded, and has this `size`.
pub fn Unfinished.finish(self, size: Size, saved_as: Name) {
  @file.sync()
  if @file.size() != size or not @is_in_place() { fail @file.error(:changed) }
  @folder.rename_new(@name, saved_as)
}

fn Unfinished.is_in_place(self) -> Bool {
  @folder.stat(@name) is some(named) and named.is_same_file(@file.stat())
}
