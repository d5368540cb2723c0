// For tests that play one end of a download.
import sha256
import /src/dialect { Dialect }
import /src/fingerprint
import /src/packing/piece { Piece }
import /src/prefix { Prefix }
import /src/protocol { Order, Reply, Resumption }

// The four ways to ask for a download.
pub type Verb = get | resume | fetch | rest

// For lab/a, by a client that has `kept`. Only `fetch` and `rest` are in the newer dialects.
pub fn Verb.order(self, kept: [u8], seed: fingerprint.Seed, newer: Dialect = :untimed) -> Order {
  resumption: Resumption = match self {
    :get | :fetch => :afresh
    :resume => :by_hash(Prefix { size: kept.size, digest: sha256.sha256(kept) })
    :rest => :by_fingerprint(kept.size, seed)
  }

  Order { name: "a", dialect: if self is :get | :resume { :original } else { newer }, resumption }
}

// Returns the file that a client with `kept` would finish, if the server's answer lets it.
pub fn finished_copy(kept: [u8], seed: fingerprint.Seed, answer: [u8]) -> List<u8>? {
  var file = copy kept, rest = answer
  loop {
    (line, after) = rest.cut('\n')
    rest = after else panic("the server stopped early")
    match Reply.parse(line) else panic("that's no reply") {
      :start(from, _) => file.truncate(from)
      :piece(_, label, size, _) => {
        file.extend(Piece { label, payload: rest[..size] }.unpack() else panic("it's damaged"))
        rest = rest[size..]
      }
      :kept(digest) => if Reply.kept(digest).line() != kept_line(kept, seed) { return none }
      :done(_, _) => return file
      :error(:changed) => return none
      else => panic("that's out of turn")
    }
  }
}

pub fn kept_line(kept: [u8], seed: fingerprint.Seed) -> Text {
  digest =
    fingerprint.of(kept.size, seed, (at, edit into) => into.copy_from(kept[at..at + into.size]))
  Reply.kept(digest else panic("canceled")).line()
}
