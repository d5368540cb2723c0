// squeeze serve --listen HOST:PORT --recordings FOLDER
import cli
import io
import net
import server/listener
import ./talk

// Shares recordings, packing each piece only as tightly as pays off on the link.
type Command =
  | serve(Serve)  // share the files in a folder

Command is cli.Cli

data Serve {
  listen: net.Address,   // where clients connect
  recordings: cli.File,  // the folder to share
}

fn serve(address: net.Address, folder: Path) -> u8 {
  _ = io.Folder.open_to_read(folder) catch e { return io.report(2, "squeeze: {e}") }
  has_listened = listener.serve(
    address.host,
    address.port,
    talk.options,
    port => Console.line("listening on {address.line_with_port(port)}"),
    connection => talk.handle_connection(edit connection, folder),
    talk.send_goodbye,
  )
  if has_listened { 0 } else { 1 }
}

// The exit code is 2 for a bad option, and 1 for any other failure.
fn main() -> u8 {
  command = cli.read<Command>("squeeze") catch e { return cli.report(e) }
  match command {
    :serve(options) => serve(options.listen, options.recordings.path())
  }
}
