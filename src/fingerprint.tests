import ./packing/signals

fn of_bytes(bytes: [u8], seed: Seed) -> Fingerprint? {
  of(bytes.size, seed, (at, edit into) => into.copy_from(bytes[at..at + into.size]))
}

// Follows PROTOCOL.md.
fn plain_fingerprint(bytes: [u8], seed: Seed) -> Fingerprint {
  var key = List<u8>(), shrunk = List<u8>()
  for counter in 0..134 { key.extend(sha256.sha256(seed.list() + [u8(counter)])) }

  for some_bytes in bytes.chunks(4096) {
    block = some_bytes + List.filled(4096 - some_bytes.size, u8(0))
    for offset in [0, 64, 128, 192] {
      mixed =
        List.filled_by(1024, i => u64(block.load_le32(4 * i) +% key.load_le32(offset + 4 * i)))
      var total = u64(0)
      for pair in mixed.chunks(2) { total +%= pair[0] * pair[1] }

      shrunk.put_le64(total)
    }
  }

  sha256.sha256(shrunk)
}

test "a fingerprint is what the plain version gives" (seed: Seed, short: List<u8>) {
  long = signals.noise(chunk_size / 2 + 2100)
  for bytes in [short[..], long[..block_size], long[..]] {
    expect of_bytes(bytes, seed) == plain_fingerprint(bytes, seed)
  }
}

test "a flipped bit, or two blocks that change places, change the fingerprint" (
  seed: Seed,
  bit: u16,
) {
  silent = signals.silence(block_size)
  var flipped = copy silent
  flipped[bit / 8] ^= u8(1) << (bit % 8)
  expect of_bytes(flipped, seed) != of_bytes(silent, seed)
  expect of_bytes(flipped, seed) != of_bytes(flipped[block_size..] + flipped[..block_size], seed)
}
