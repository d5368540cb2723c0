// Finds a request that the server understands, and starts again if what was kept proves wrong.
import io
import settings
import ./dialect { Dialect }
import ./fingerprint { Seed }
import ./prefix { Prefix }
import ./protocol { Name, Order, Resumption }
import ./receiving
import ./replies { NotUnderstood, too_old }
import ./report { Report }
import ./saving { Stale }
import ./selection { Selection }

// Asks in each dialect in turn, until the server understands one.
pub fn complete(server: settings.Peer, name: Name, asked: Selection?, partial: io.File) -> Report {
  claim if succeeds { last receiving.download returned _ }

  for dialect in Dialect.to_try(is_excerpt: asked is not none) {
    order = Order {
      name,
      dialect,
      resumption: resumption_of(partial, dialect),
      selection: copy asked,
    }

    return download_or_restart(server, order, partial) catch NotUnderstood(_) { continue }
  }

  if asked is not none { fail too_old("excerpts") }
  fail NotUnderstood {}
}

fn resumption_of(partial: io.File, dialect: Dialect) -> Resumption {
  size = partial.size()
  if size == 0 { return :afresh }
  if not dialect.has(:fingerprints) { return :by_hash(Prefix.of(partial, size)) }
  var seed: Seed = [0; 32]
  seed.copy_from(Random.bytes(32))
  :by_fingerprint(size, seed)
}

fn download_or_restart(server: settings.Peer, order: Order, partial: io.File) -> Report {
  receiving.download(server, order, partial) catch Stale(_) {
    receiving.download(server, Order { ..order, resumption: :afresh }, partial)
  }
}
