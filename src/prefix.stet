// The first part of a file, which a client has from an earlier download. It's known by its hash, so
// that neither a new version on the server nor a torn write on the client can end up in the result.
import io
import sha256 { Sha256 }
import tasks

const chunk_size = 256 << 10

pub data Prefix { size: Size, digest: [u8; 32] }

pub fn Prefix.of(file: io.File, size: Size) -> Prefix fails io.Error {
  var hash = Sha256.new()
  for at in 0..size by chunk_size {
    hash.add(file.read_exact(at, min(chunk_size, size - at)) else fail file.error(:changed))
    if not tasks.yield_now() { fail file.error(:canceled) }
  }

  Prefix { size, digest: hash.digest() }
}
