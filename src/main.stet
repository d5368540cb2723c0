// squeeze serve --listen HOST:PORT --recordings FOLDER
// squeeze list --from HOST:PORT [--long]
// squeeze fetch NAME --from HOST:PORT --into FOLDER [--as NAME]
//   [--start SECONDS] [--end SECONDS] [--channels LIST]
import cli
import cores
import file_details
import io
import net
import settings
import system
import tasks
import server/listener
import ./client
import ./helping { Jobs }
import ./listing
import ./protocol { Name }
import ./recording
import ./report { Outcome, Refused }
import ./selection { Selection }
import ./talk

// Shares recordings, packing each piece only as tightly as pays off on the link.
type Command =
  | serve(ServeOptions)              // share the files in a folder
  | list(ListOptions)                // show the size and name of each file that a server shares
  | fetch(name: Name, FetchOptions)  // download a file or an excerpt, or resume that

Command is cli.Cli

data ServeOptions {
  listen: net.Address,   // where clients connect
  recordings: cli.File,  // the folder to share
}

data ListOptions {
  from: settings.Peer,  // the server
  long: Bool,           // also show each recording's seconds, rate and channels
}

data FetchOptions {
  from: settings.Peer,  // the server
  into: cli.File,       // the folder to save it in
  saved_as: NewName?,   // the name to save it under, which an excerpt needs
  start: Text?,         // where an excerpt begins (default: the recording's start)
  end: Text?,           // where it ends (default: the recording's end)
  channels: Text?,      // its channels in order, counted from 1, such as 3,1 (default: all)
}

FetchOptions is cli.Cli {
  saved_as as "--as NAME",
  start as "--start SECONDS",
  end as "--end SECONDS",
  channels as "--channels LIST"
}

type NewName = Name where recording.is_utf8(it), "isn't a name that a shared file could have"

data NotListening {}

fn serve(address: net.Address, folder: Path) -> u8 {
  // The server opens no folder but the shared one, and no file but a visible one that's directly in
  // it.
  claim before io.Folder.open_to_read(path) { path == folder }
  claim before io.Folder.open(_, path) { protocol.stays_in_folder(path) }
  claim before io.Folder.list(_, path) { path == "" }

  // It has no other way to a file, and never writes one.
  claim never uses files except [
    io.Folder.open_to_read,
    io.Folder.open,
    io.Folder.list,
    io.File.stat,
    io.File.read_at,
    file_details.metadata_of,
  ]

  _ = io.Folder.open_to_read(folder) catch e { return io.report(2, "squeeze: {e}") }
  core_count = cores.count()
  with Jobs = helping.Board.new() {
    cores.each(core_count, core => {
      tasks.cancel_when(
        () => listen(address, folder, helper: (core + 1) % core_count),
        () => helping.help(core, folder),
      )
    }) catch NotListening(_) {
      return 1
    }
  }

  0
}

fn listen(address: net.Address, folder: Path, helper: Int) {
  has_listened = listener.serve(
    address.host,
    address.port,
    talk.options,
    port => Console.line("listening on {address.line_with_port(port)}"),
    connection => talk.handle_connection(edit connection, folder, helper),
    talk.send_goodbye,
  )
  if not has_listened { fail NotListening {} }
}

// Returns none if the whole file is wanted.
fn FetchOptions.selection(self) -> Selection? fails cli.Error {
  if @start is none and @end is none and @channels is none { return none }
  if @saved_as is none { fail cli.invalid("squeeze", "an excerpt needs --as NAME") }
  Selection.of(@start, @end, @channels) catch mistake {
    fail cli.invalid("squeeze", system.unquoted_line(mistake.meaning))
  }
}

fn fetch(name: Name, options: FetchOptions) -> u8 {
  asked = options.selection() catch e { return cli.report(e) }
  saved_as: Name = options.saved_as else name
  outcome = Outcome.saved(
    client.fetch(options.from, name, asked, options.into.path(), saved_as)
  ) catch e {
    match e {
      Refused(refusal) => Outcome.refused(refusal)
      else => return io.report(1, "squeeze: {e}")
    }
  }

  if outcome.warning() is some(warning) { io.print_error(warning) }
  match outcome {
    :saved(report) => {
      for line in report.lines(asked) { Console.print(line) }
      0
    }
    :refused(refusal) => io.report(1, "squeeze: {refusal}")
  }
}

// The exit code is 2 for a bad option, and 1 for any other failure.
fn main() -> u8 {
  command = cli.read<Command>("squeeze") catch e { return cli.report(e) }
  match command {
    :serve(options) => serve(options.listen, options.recordings.path())
    :list(options) => {
      listing.list(options.from, options.long) catch e { return io.report(1, "squeeze: {e}") }
      0
    }
    :fetch(name, options) => fetch(name, options)
  }
}
