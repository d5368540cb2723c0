// Made-up recordings for tests. Each is `count` 16-bit samples.
import random

fn to_bytes(count: Size, sample: fn(Int) -> Int) -> List<u8> {
  var bytes = List<u8>()
  for i in 0..count { bytes.put_le16(u16.wrap(sample(i))) }
  bytes
}

pub fn silence(count: Size) -> List<u8> { to_bytes(count, _ => 0) }

pub fn noise(count: Size) -> List<u8> {
  var rng = random.new(1)
  to_bytes(count, _ => rng.below(1 << 16))
}
