import random
import cursor/low_bits
import ../layout { Width }
import ../piece
import ../signals
import ./pairs { books }

// ## A plain decoder, which follows PROTOCOL.md a lane and a number at a time

type Lane { bits: low_bits.Reader, mode: Int = 0 }

fn signed(code: Int) -> Int {
  if code % 2 == 0 { code / 2 } else { -(code + 1) / 2 }
}

fn wrapped(number: Int) -> Int { i32.wrap(number) }

fn Lane.gamma(edit self) -> Int {
  n = @bits.unary()
  (1 << n) - 1 + @bits.unsigned(n)
}

fn Lane.few(edit self, count: Int) -> List<Int> {
  var numbers = List.filled(count, 0), at = 0
  while at < count {
    if @bits.unsigned(1) == 0 {
      at += 8
      continue
    }

    at += @bits.unsigned(3)
    numbers[at] = if @mode == 1 { @gamma() + 1 } else { 1 }
    at += 1
  }

  numbers
}

fn Lane.block(edit self, count: Int) -> List<Int> {
  @mode += signed(@gamma())
  if @mode == 0 { return List.filled(count, 0) }
  if @mode < 3 { return @few(count) }
  (book, shift) = if @mode < 8 { (@mode - 3, 0) } else { (5 + @mode % 2, (@mode - 8) / 2) }
  var highs = List<Int>(), numbers = List.filled(count, 0)
  while highs.size < count {
    entry = Int(books.pairs[book][Int(@bits.peek() % 2048)])
    @bits.skip(entry % 256)
    highs.extend([entry / 256 % 16, entry / 4096])
  }

  for place in 0..shift {
    for edit number in numbers { number += @bits.unsigned(1) << place }
  }

  for i in 0..count {
    numbers[i] += (highs[i] + if highs[i] == books.caps[book] { @gamma() } else { 0 }) << shift
  }

  numbers
}

fn Lane.numbers(edit self, count: Int) -> List<Int> {
  var numbers = List<Int>()
  while numbers.size < count { numbers.append(@block(min(64, count - numbers.size))) }
  numbers
}

fn step_of(number: Int, halves: Int) -> Int {
  wrapped((halves >> 1) - signed(number ^ (halves & 1)))
}

fn Lane.steps_by_trend(edit self, count: Int, places: Int) -> List<Int> {
  var steps = List<Int>(), corrections = List<Int>()
  var guess = 0, speed = 0, acceleration = 0, gear = 0
  for i, number in @numbers(count) {
    steps.push(step_of(number, guess >> (places - 1)))
    g = max(gear, 1)
    miss = wrapped(steps[i] * (1 << places) - guess)
    acceleration = wrapped(acceleration + (miss >> (3 * g + 3)))
    speed = wrapped(speed + acceleration + (miss >> (2 * g + 1)))
    guess = wrapped(speed - miss + (miss >> g))
    corrections.push(miss >> g)
    if corrections.size < 16 { continue }
    lean = wrapped(corrections.sum()).abs()
    spread = corrections.take().sum(correction => correction.abs()) % (1 << 32)
    change = if lean <= spread / 4 { 1 } else if lean > spread - spread / 4 { -1 } else { 0 }
    gear = if gear == 0 { 2 } else { (gear + change).clamp(1, 4) }
  }

  steps
}

fn weights_of(reflections: [F32]) -> List<F32> {
  var weights = List<F32>()
  for n, r in reflections {
    weights = List.filled_by(n, i => weights[i] - r * weights[n - 1 - i]) + [r]
  }

  weights
}

fn Lane.steps_by_resonance(edit self, count: Int) -> List<Int> {
  var steps = List<Int>()
  while steps.size < count {
    var reflections = List.filled(16, F32(0))
    for n in 0..@bits.unsigned(5) {
      width = max(7 - n / 4, 5)
      t = F32(signed(@bits.unsigned(width))) / F32(1 << (width - 1))
      reflections[n] = t * (2.0 - t.abs())
    }

    var weights = weights_of(reflections)
    for number in @numbers(min(1408, count - steps.size)) {
      if steps.size <= 16 { weights = weights_of(reflections[..steps.size]) }
      var guess = F32(0)
      for j, weight in reverse weights {
        guess = weight.mul_add(F32(steps[steps.size - 1 - j]), guess)
      }

      steps.push(step_of(number, (2.0 * guess).floor().to_int_clamped(-(1 << 30), 1 << 30)))
    }
  }

  steps
}

fn plain_unpack(payload: [u8], layout: Layout, size: Size) -> List<u8> {
  frames = size / layout.frame_size()
  count = (frames + 15) / 16
  var plain = List.filled(size, u8(0)), places = List<Int>(), at = 64
  for k in 0..16 {
    end = at + payload.load_le32(4 * k)
    var lane = Lane { bits: low_bits.reader(payload[at..end]) }
    for channel in 0..layout.channels {
      var sample = lane.bits.unsigned(8 * layout.width)
      if k == 0 { places.push(lane.bits.unsigned(5)) }
      var steps = if places[channel] == 0 {
        lane.steps_by_resonance(count - 1)
      } else {
        lane.steps_by_trend(count - 1, places[channel])
      }

      steps.insert(0, 0)
      for i, step in steps {
        sample += step
        start = (min(k * count, frames - count) + i) * layout.frame_size() + channel * layout.width
        for byte in 0..layout.width { plain[start + byte] = u8.wrap(sample >> (8 * byte)) }
      }
    }

    expect lane.bits.remaining() < 8
    at = end
  }

  plain
}

// ## Tests

// Returns the payload's size.
fn expect_restored(plain: [u8], layout: Layout) -> Int {
  payload = piece.encode(plain, layout, :lanes)
  var restored = List.filled(plain.size, u8(7)), grid = Grid.new()
  unpack(payload, layout, edit grid, edit restored)
  expect restored == plain
  expect plain_unpack(payload, layout, plain.size) == plain
  payload.size
}

const mono: Layout = Layout { width: 2, channels: 1 }

test "each kind of track is restored, and packs tighter than by Rice codes" {
  count = 24_001
  plain =
    each(signals.silence(count), signals.tongue(count), signals.speech(count), signals.noise(count))
  expect expect_restored(plain, mono) < piece.encode(plain, mono, :prediction).size
}

type Few = Int where 1 <= it <= 3

test "any mix of sweeps, noise, clicks and held readings is restored" (
  seed: u32,
  width: Width,
  channels: Few,
) {
  var rng = random.new(seed), plain = List<u8>()
  sweep = F64(1 << rng.below(8 * width))
  pace = F64(1 << rng.below(12))
  noise = 1 << (if rng.below(2) == 0 { rng.below(2) } else { rng.below(8 * width + 1) })
  hold = if rng.below(4) == 0 { 40 } else { 1 }
  for frame in 0..1 + rng.below(3500) {
    for channel in 0..channels {
      level = (sweep * (F64(frame / hold * hold) / pace + F64(channel)).sin()).to_int_clamped()
      sample = level + rng.below(if rng.below(2000) == 0 { 1 << 32 } else { noise })
      plain.extend(u32.wrap(sample).le_bytes()[..width])
    }
  }

  _ = expect_restored(plain, Layout { width, channels })
}

test "a damaged payload is refused, or read as the plain decoder reads it" (
  at: u16,
  byte: u8,
  is_slow: Bool,
) {
  var plain = if is_slow { signals.tongue(2200) } else { signals.speech(700) }
  var payload = piece.encode(plain, mono, :lanes), grid = Grid.new()
  payload[at % payload.size] = byte
  unpack(payload, mono, edit grid, edit plain) catch Damaged(_) { return }
  expect plain == plain_unpack(payload, mono, plain.size)
}

test "a pair that fills out an odd count with anything but 0 is refused" {
  var plain = signals.speech(700), grid = Grid.new()
  var payload = piece.encode(plain, mono, :lanes)
  payload[43_159 % payload.size] = 23  // A generated test found this.
  expect unpack(payload, mono, edit grid, edit plain) fails Damaged {}
}
