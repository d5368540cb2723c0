// Guesses each step of a track from the eight before it, and writes only the guess's error. The
// weights are fitted to each track of each piece, so they follow the resonances of speech.
//
// Only the fitting uses floats. The weights are sent as whole numbers, so both ends guess alike.
must not panic

import cursor
import math
import cursor/low_bits { Reader, Writer }
import ./bit_codes { Damaged }
import ./fields { field }
import ./layout { PieceSize }
import ./serial { leads_to, payload_of }

const order = 8
const weight_bits = 16
const fraction_bits = 11

// The first is for the latest step.
type Weights = [i16; order]

spec fn weights_at(data: [u8], at: Int) -> Weights {
  claim every i in 0..order {
    result[i] == i16.wrap(field(data, at + i * weight_bits, weight_bits))
  }

  var weights = [i16(0); order]
  for i in 0..order {
    weights[i] = i16.wrap(field(data, at + i * weight_bits, weight_bits))
  }

  weights
}

spec fn errors_at(data: [u8], at: Int, steps: [i32]) -> [i32] {
  claim result.size == steps.size
  claim every i in 0..steps.size {
    result[i] == steps[i] -% guess(steps, i, weights_at(data, at))
  }

  range_list(0, steps.size).map(i => steps[i] -% guess(steps, i, weights_at(data, at)))
}

// Whether the bits from `at` on are some weights, and the errors that those make on these steps.
pub spec fn has_steps(data: [u8], at: Int, steps: [i32]) -> Bool {
  low_bits.has_bits_at(data, at, order * weight_bits)
    and bit_codes.has_numbers(data, at + order * weight_bits, :rice, errors_at(data, at, steps))
}

pub spec fn steps_end(data: [u8], at: Int, steps: [i32]) -> Int {
  bit_codes.numbers_end(data, at + order * weight_bits, :rice, errors_at(data, at, steps))
}

pub fn write(edit writer: Writer, steps: [i32]) {
  spec at = (old writer).position()
  claim every data: [u8] {
    if leads_to(writer, data) {
      leads_to(old writer, data)
        and has_steps(data, at, steps)
        and writer.position() == steps_end(data, at, steps)
    }
  }

  weights = fit(steps)
  for i, weight in weights {
    invariant writer.position() == at + i * weight_bits
    invariant every data: [u8] {
      if leads_to(writer, data) {
        leads_to(old writer, data)
          and (i == 0 or writer.position() <= 8 * data.size)
          and every done in 0..i { weights_at(data, at)[done] == weights[done] }
      }
    }

    serial.put(edit writer, weight, weight_bits)
  }

  errors = errors_of(steps, weights)
  prove every data: [u8] {
    if leads_to(writer, data) {
      weights_at(data, at) == weights and errors_at(data, at, steps) == errors
    }
  }

  bit_codes.write(edit writer, :rice, errors)
}

pub fn read(edit reader: Reader, count: PieceSize) -> List<i32> fails Damaged | cursor.Error {
  spec data = payload_of(old reader)
  spec at = old reader.position
  claim payload_of(reader) == data
  claim if succeeds { result.size == count }
  claim every original: [i32] {
    if original.size == count and has_steps(data, at, original) {
      succeeds and result == original and reader.position == steps_end(data, at, original)
    }
  }

  var weights = [i16(0); order]
  for i in 0..order {
    invariant payload_of(reader) == data and reader.position == at + i * weight_bits
    invariant every done in 0..i { weights[done] == weights_at(data, at)[done] }

    weights[i] = i16.wrap(serial.next(edit reader, weight_bits))
  }

  errors = bit_codes.read(edit reader, :rice, count)
  steps = steps_of(errors, weights)
  prove every original: [i32] {
    if original.size == count and has_steps(data, at, original) { steps == original }
  } by {
    same_errors_give_same_steps(steps, original, errors, weights)
  }

  steps
}

// The first few steps have too little before them, and are guessed to be 0.
inline fn guess(steps: [i32], at: Int, weights: Weights) -> i32 {
  require 0 <= at < steps.size

  if at < order { return 0 }
  var sum = 1 << (fraction_bits - 1)
  for back in reverse 0..order { sum += Int(weights[back]) * steps[at - 1 - back] }

  i32.wrap(sum >> fraction_bits)
}

fn errors_of(steps: [i32], weights: Weights) -> List<i32> {
  List.filled_by(steps.size, at => steps[at] -% guess(steps, at, weights))
}

fn steps_of(errors: [i32], weights: Weights) -> List<i32> {
  claim result.size == errors.size
  claim every at in 0..errors.size { result[at] == errors[at] +% guess(result, at, weights) }

  var steps = copy errors
  for at in 0..steps.size {
    invariant every done in 0..at { steps[done] == errors[done] +% guess(steps, done, weights) }

    steps[at] = errors[at] +% guess(steps, at, weights)
  }

  steps
}

// However good or bad the weights are.
pub proof fn all_steps_are_restored(steps: [i32], weights: Weights) {
  claim steps_of(errors_of(steps, weights), weights) == steps

  spec errors = errors_of(steps, weights)
  same_errors_give_same_steps(steps_of(errors, weights), steps, errors, weights)
}

proof fn same_errors_give_same_steps(
  restored: [i32],
  steps: [i32],
  errors: [i32],
  weights: Weights,
) {
  require restored.size == steps.size == errors.size
  require every at in 0..steps.size { errors[at] == steps[at] -% guess(steps, at, weights) }
  require every at in 0..steps.size { restored[at] == errors[at] +% guess(restored, at, weights) }
  claim restored == steps

  prove every at in 0..steps.size + 1 { restored[..at] == steps[..at] } by {
    if at > 0 {
      same_past_gives_same_step(restored, steps, errors[at - 1], at - 1, weights)
    }
  }
}

proof fn same_past_gives_same_step(
  restored: [i32],
  steps: [i32],
  error: i32,
  at: Int,
  weights: Weights,
) {
  require 0 <= at < steps.size, restored.size == steps.size, restored[..at] == steps[..at]
  require error == steps[at] -% guess(steps, at, weights)
  require restored[at] == error +% guess(restored, at, weights)
  claim restored[..at + 1] == steps[..at + 1]

  prove guess(restored, at, weights) == guess(steps, at, weights)
}

// Finds the weights with the least squared error, by Levinson and Durbin's method. Poor weights
// only cost bits, so one that's out of range is clamped.
fn fit(steps: [i32]) -> Weights {
  if steps.size <= order { return [i16(0); order] }
  levels = tapered(steps)
  var correlation = [0.0; order + 1]
  for lag in 0..=order {
    correlation[lag] = math.dot(levels[lag..], levels[..levels.size - lag])
  }

  var weights = [0.0; order], error = correlation[0]
  for known in 0..order {
    if error <= 0.0 { break }
    var unexplained = correlation[known + 1]
    for i in 0..known { unexplained -= weights[i] * correlation[known - i] }

    reflection = unexplained / error
    before = weights
    for i in 0..known { weights[i] -= reflection * before[known - 1 - i] }

    weights[known] = reflection
    error *= 1.0 - reflection * reflection
  }

  var whole = [i16(0); order]
  for i, weight in weights {
    whole[i] = i16((weight * F64(1 << fraction_bits)).round().to_int_clamped(-32_768, 32_767))
  }

  whole
}

// Fades the steps in and out (a Welch window), so that the fit doesn't take their ends for jumps.
fn tapered(steps: [i32]) -> List<F64> {
  List.filled_by(steps.size, i => F64(steps[i]) * F64(i + 1) * F64(steps.size - i))
}
