// Made-up recordings for tests. Their samples have 16 bits.
import random
import /test/wav_files { Fmt }

fn to_bytes(count: Size, sample: fn(Int) -> Int) -> List<u8> {
  var bytes = List<u8>()
  for i in 0..count { bytes.put_le16(u16.wrap(sample(i))) }
  bytes
}

pub fn silence(count: Size) -> List<u8> { to_bytes(count, _ => 0) }

pub fn noise(count: Size) -> List<u8> {
  var rng = random.new(1)
  to_bytes(count, _ => rng.below(1 << 16))
}

fn rounded(level: F64) -> Int { level.round().to_int() else panic("a level is finite") }

// A sensor that sweeps slowly, with a little jitter.
pub fn tongue(count: Size) -> List<u8> {
  var rng = random.new(2)
  to_bytes(count, i => 9000 + rounded(3000.0 * (F64(i) / 500.0).sin()) + rng.below(3))
}

// A vowel: a buzz and some breath, through one resonance.
pub fn speech(count: Size) -> List<u8> {
  var rng = random.new(3), latest = 0.0, earlier = 0.0
  to_bytes(count, i => {
    source = F64(rng.below(41) - 20) + if i % 130 == 0 { 1500.0 } else { 0.0 }
    (latest, earlier) = (source + 1.8 * latest - 0.97 * earlier, latest)
    rounded(latest)
  })
}

// A WAV file with the usual header of 44 bytes.
pub fn wav(samples: [u8], width: u16 = 2, channels: u16 = 1) -> List<u8> {
  Fmt { rate: 16_000, width, channels }.file(samples)
}

pub const piece_samples = 1 << 17

// Three whole pieces and a short one, each of which suits a different method.
pub fn session() -> List<u8> {
  wav(concat([speech(piece_samples), silence(piece_samples), noise(piece_samples), tongue(9000)]))
}
