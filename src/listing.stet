// The client's `list` command.
import net
import printf
import settings
import server/listener
import ./protocol { Request }
import ./replies { NotUnderstood, out_of_turn, read_reply, too_old }

pub fn list(server: settings.Peer, is_long: Bool) {
  print_list(server, is_long) catch NotUnderstood(e) {
    if is_long { fail too_old("list --long") }
    fail e
  }
}

fn print_list(server: settings.Peer, is_long: Bool) {
  socket = net.connect(server.host, server.port)
  var connection = listener.wrap_outgoing(socket.id(), protocol.patience)
  request: Request = if is_long { :long_list } else { :list }
  socket.add(request.line())
  loop {
    (columns, name) = match read_reply(edit connection) {
      :file(size, name) => (if is_long { "{size} - - -" } else { "{size}" }, name)
      :recording(size, length, channels, name) if is_long =>
        ("{size} {length.seconds()} {length.rate} {channels}", name)
      :end => return
      else => fail out_of_turn()
    }

    Console.print("{columns} {printf.replace_control_chars(name)}")
  }
}
