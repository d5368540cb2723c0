// The client's `fetch` command.
import io
import settings
import ./fallback
import ./inbox { Inbox }
import ./protocol { Name }
import ./report { Report }
import ./saving
import ./selection { Selection }
import ./unfinished { Unfinished }

// Downloads to a hidden file, which gets the name `saved_as` only once all of it is on the disk.
// If an earlier run left that file, this one goes on from there.
pub fn fetch(
  server: settings.Peer,
  name: Name,
  asked: Selection?,
  into: Path,
  saved_as: Name,
) -> Report {
  // What gets the name is the file that the latest download succeeded in. Since then it has been
  // synced, and found to have the recording's size.
  claim before io.Folder.rename_new(_, from, to, _, _) {
    to == saved_as
      and last fallback.complete(partial: file) returned report
      and after fallback.complete returned _ {
        io.File.sync(file) returned _
          and still_leads_to(from, file)
          and any io.File.size(sized) returned size { sized == file and size == report.size }
      }
  }

  // The only file that's removed is this run's own.
  claim before io.Folder.remove(_, path, _) {
    fallback.complete failed _
      and after fallback.complete(partial: file) failed _ { still_leads_to(path, file) }
  }

  // Only `save` puts bytes in a file, or counts them as saved, and there's no other way to a name.
  claim never uses Inbox.mark_saved except [saving.save]
  claim never uses files except [
    files.read,
    saving.save,
    io.File.resize,
    io.Folder.open_or_create,
    io.Folder.open_to_write,
    io.Folder.remove,
    io.Folder.rename_new,
    io.File.lock,
    io.File.sync,
  ]

  partial = Unfinished.open(into, saved_as, is_excerpt: asked is not none)
  report = fallback.complete(server, name, asked, partial.file) catch e {
    partial.abandon()
    fail e
  }

  partial.finish(report.size, saved_as)

  // Since the server said `done`, there has been nothing to wait for but the disk.
  now = Clock.monotonic()
  var totals = report.totals
  totals.unpacking += now - report.counted_to
  Report { ..report, totals, counted_to: now }
}

// Whether `file` was at `path`, when that was last looked up.
spec fn still_leads_to(path: Str, file: io.File) -> Bool {
  last io.Folder.stat(path: path) returned some(named)
    and last io.File.stat(file) returned own
    and named.is_same_file(own)
}
