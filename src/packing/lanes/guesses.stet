// Turns a step into a small number, by how far it is from a guess.
//
// A guess is counted in halves, and rounded down. The step that's nearest to it has the code 0, the
// next nearest has 1, and so on, to either side in turn.
must not panic

import ../bit_codes { from_code, to_code }
import ./rows { Row, lanes, zeros }

pub inline fn code_of(step: u32, halves: i32) -> u32 {
  claim step_of(result, halves) == step by bits

  to_code((halves >> 1) -% i32.wrap(step)) ^ (u32.wrap(halves) & 1)
}

pub inline fn step_of(code: u32, halves: i32) -> u32 {
  u32.wrap((halves >> 1) -% from_code(code ^ (u32.wrap(halves) & 1)))
}

proof fn step_is_restored(step: u32, halves: i32) {
  claim step_of(code_of(step, halves), halves) == step
}

// ## A row at a time

// Each lane's guess.
pub type Halves = [i32; lanes]

// Each predictor has one loop for both directions, so that both ends guess alike.
pub type Direction = encoding | decoding

pub inline fn codes_of(steps: Row, halves: Halves) -> Row {
  claim every k in 0..lanes { result[k] == code_of(steps[k], halves[k]) }

  var codes = zeros
  for k in 0..lanes { codes[k] = code_of(steps[k], halves[k]) }
  codes
}

// Replaces steps with their codes, or codes with their steps. Either way, it returns the steps.
pub inline fn convert(edit row: Row, halves: Halves, direction: Direction) -> Row {
  claim every steps: Row {
    codes = codes_of(steps, halves)
    if old row == input(direction, steps, codes) {
      result == steps and row == output(direction, steps, codes)
    }
  }

  var steps = row
  if direction is :encoding {
    row = codes_of(steps, halves)
  } else {
    for k in 0..lanes { steps[k] = step_of(row[k], halves[k]) }

    prove every original: Row {
      if row == codes_of(original, halves) { steps == original }
    } by {
      prove every k in 0..lanes { steps[k] == original[k] } by {
        step_is_restored(original[k], halves[k])
      }
    }

    row = steps
  }

  steps
}

pub spec fn input<T: Exact>(direction: Direction, steps: T, codes: T) -> T {
  if direction is :encoding { steps } else { codes }
}

pub spec fn output<T: Exact>(direction: Direction, steps: T, codes: T) -> T {
  if direction is :encoding { codes } else { steps }
}
