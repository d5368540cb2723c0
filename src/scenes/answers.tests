// What a test that plays one end makes of the server's answer, or puts in it.
import /src/fingerprint
import /src/packing/piece { Piece }
import /src/protocol { Reply }

// Returns the file that a client with `held` would finish, if the server's answer lets it.
pub fn finished_copy(held: [u8], seed: fingerprint.Seed, answer: [u8]) -> List<u8>? {
  var file = copy held, rest = answer
  loop {
    (line, after) = rest.cut('\n')
    rest = after else panic("the server stopped early")
    match Reply.parse(line) else panic("that's no reply") {
      :start(from, _) => file.truncate(from)
      :piece(_, label, size, _) => {
        file.extend(Piece { label, payload: rest[..size] }.unpack() else panic("it's damaged"))
        rest = rest[size..]
      }
      :kept(digest) => if Reply.kept(digest).line() != kept_line(held, seed) { return none }
      :done(_, _) => return file
      :error(:changed) => return none
      else => panic("that's out of turn")
    }
  }
}

pub fn kept_line(held: [u8], seed: fingerprint.Seed) -> Text {
  digest =
    fingerprint.of(held.size, seed, (at, edit into) => into.copy_from(held[at..at + into.size]))
  Reply.kept(digest else panic("canceled")).line()
}
