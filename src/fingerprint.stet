// Tells whether two files begin alike, about ten times as fast as SHA-256 alone.
//
// Each 4 KiB is shrunk to 32 bytes by NH, the first layer of UMAC (RFC 4418), and those go through
// SHA-256. Whatever two blocks differ by, NH gives them the same bytes for at most one key in
// 2^128. That holds only for files that don't depend on the key, so each check needs a new random
// seed.
import sha256 { Sha256 }
import tasks

pub type Seed = [u8; 32]
pub type Fingerprint = [u8; 32]

const block_words = 512  // of 64 bits
const block_size = 8 * block_words
const chunk_size = 32 * block_size

// There are four sums. Each takes the key from one row further on, which is Toeplitz's
// construction.
const sums = 4
const row_words = 8
const key_words = block_words + (sums - 1) * row_words

// What's added to each word's low half, and to its high half.
data Key { low: [u64; key_words] = [0; key_words], high: [u64; key_words] = [0; key_words] }

// `read` fills a buffer from a position in the file. Returns none if the task is canceled.
pub fn of<E>(size: Size, seed: Seed, read: fn(Size, edit [u8]) fails E) -> Fingerprint? {
  key = Key.of(seed)
  var hash = Sha256.new(), chunk = List.filled(min(chunk_size, size).round_up(block_size), u8(0))
  for at in 0..size by chunk_size {
    filled = min(chunk_size, size - at)
    read(at, edit chunk[..filled])
    chunk[filled..].fill(0)
    for start in 0..filled by block_size { hash.add(shrink(chunk[start..start + block_size], key)) }

    if not tasks.yield_now() { return none }
  }

  hash.digest()
}

fn Key.of(seed: Seed) -> Key {
  var key = Key {}
  for counter in 0..key_words / 4 {
    digest = sha256.sha256(concat([seed, [u8(counter)]]))
    for i in 0..4 {
      key.low[4 * counter + i] = digest.load_le32(8 * i)
      key.high[4 * counter + i] = digest.load_le32(8 * i + 4)
    }
  }

  key
}

simd fn shrink(block: [u8], key: Key) -> [u8; 8 * sums] {
  require block.size == block_size

  var totals = [[u64(0); row_words]; sums], bytes = [u8(0); 8 * sums]
  for row in 0..block_words / row_words {
    var words = [u64(0); row_words]
    for k in 0..row_words { words[k] = block.load_le64(8 * (row * row_words + k)) }

    for sum in 0..sums {
      at = (row + sum) * row_words
      for k in 0..row_words {
        low = (words[k] +% key.low[at + k]) & 0xffff_ffff
        high = ((words[k] >> 32) +% key.high[at + k]) & 0xffff_ffff
        totals[sum][k] +%= low * high
      }
    }
  }

  for sum in 0..sums {
    var total = u64(0)
    for k in 0..row_words { total +%= totals[sum][k] }

    bytes.store_le64(8 * sum, total)
  }

  bytes
}
