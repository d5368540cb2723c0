// The first part of a file, which a client has from an earlier download. It's known by its hash, so
// that neither a new version on the server nor a torn write on the client can end up in the result.
import io
import sha256 { Sha256 }
import tasks

const chunk_size = 256 << 10

pub data Prefix { size: Size, digest: [u8; 32] }

pub fn Prefix.of(file: io.File, size: Size) -> Prefix fails io.Error {
  var hash = Sha256.new(), chunk = List.filled(min(chunk_size, size), u8(0))
  for at in 0..size by chunk_size {
    filled = min(chunk_size, size - at)
    if file.read_at(at, edit chunk[..filled]) < filled { fail file.error(:changed) }
    hash.add(chunk[..filled])
    if not tasks.yield_now() { fail file.error(:canceled) }
  }

  Prefix { size, digest: hash.digest() }
}
