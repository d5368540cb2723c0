// Recordings whose tracks stand still between one reading or pulse and the next.
import math { tau }
import random
import ./wav_files { Fmt }

// A WAV file with the usual header. `level` is given a frame and a channel, both counted from 0.
pub fn recording(
  rate: Int,
  width: Int,
  channels: Int,
  frames: Int,
  level: fn(Int, Int) -> F64,
) -> List<u8> {
  format = Fmt { rate: u32(rate), width: u16(width), channels: u16(channels) }
  var file = format.header(frames * width * channels)
  for frame in 0..frames {
    for channel in 0..channels {
      sample = level(frame, channel).round().to_int() else panic("a level is finite")
      file.extend(u32.wrap(sample).le_bytes()[..width])
    }
  }

  file
}

// A sine of `speed` radians a second, which is read once in every `hold` frames.
pub fn reading(frame: Int, rate: Int, hold: Int, speed: Int) -> F64 {
  (F64(speed) * F64(frame - frame % hold) / F64(rate)).sin()
}

// 220 Hz, with even noise of a hundredth of its height.
pub fn tone(frame: Int, rate: Int, edit rng: random.Rng) -> F64 {
  (tau * 220.0 * F64(frame) / F64(rate)).sin() + (2.0 * rng.float() - 1.0) / 100.0
}

// Seven 24-bit channels at 48 kHz: a tone and six sensors. Lanes make 90,000 bytes of a second.
pub fn tone_and_six(seconds: Int) -> List<u8> {
  var rng = random.new(1)
  recording(48_000, 3, 7, 48_000 * seconds, (frame, channel) => if channel == 0 {
    200_000.0 * tone(frame, 48_000, edit rng)
  } else {
    2_000_000.0 * reading(frame, 48_000, 192, 9 + channel)
  })
}

// One 16-bit channel at 32 kHz. Runs make 738 bytes of a second.
pub fn one_sensor(seconds: Int) -> List<u8> {
  recording(32_000, 2, 1, 32_000 * seconds, (frame, _) => 10_000.0 * reading(frame, 32_000, 256, 9))
}

// The same, but with 125 pulses a second. Runs make 1,000 bytes of a second.
pub fn pulses(seconds: Int) -> List<u8> {
  recording(32_000, 2, 1, 32_000 * seconds, (frame, _) => {
    if frame % 256 == 0 { 20_000.0 } else { 0.0 }
  })
}
