// Reads the server's lines, for any of the client's commands, and words what can go wrong with
// that.
import error
import system
import server/listener { Connection, EndReason }
import ./protocol { Refusal, Reply }

pub fn read_reply(edit connection: Connection) -> Reply {
  line = connection.read_line(protocol.max_line_size) catch e { fail disconnected(e) }
  reply = Reply.parse(line) else fail out_of_turn()
  if reply is :error(:bad_request) { fail NotUnderstood {} }
  if reply is :error(refusal) { fail error.other("{system.unquoted_line(refusal.meaning)}") }
  reply
}

pub data NotUnderstood {}

pub NotUnderstood is Shown {
  fn text(self) -> LogLine { system.unquoted_line(Refusal.bad_request.meaning) }
}

pub fn too_old(wish: Literal) -> error.Error { error.other("the server is too old for {wish}") }

pub fn out_of_turn() -> error.Error { error.other("the server doesn't follow the protocol") }

pub fn disconnected(reason: EndReason) -> error.Error {
  if reason is :too_long {
    out_of_turn()
  } else {
    error.other("the connection was lost ({reason})")
  }
}
