// Turns a step into a small number, by how far it is from a guess.
//
// A guess is counted in halves, and rounded down. The step that's nearest to it has the code 0, the
// next nearest has 1, and so on, to either side in turn.
must not panic

import ../bit_codes { from_code, to_code }

pub inline fn code_of(step: u32, halves: i32) -> u32 {
  claim step_of(result, halves) == step by bits

  to_code((halves >> 1) -% i32.wrap(step)) ^ (u32.wrap(halves) & 1)
}

pub inline fn step_of(code: u32, halves: i32) -> u32 {
  u32.wrap((halves >> 1) -% from_code(code ^ (u32.wrap(halves) & 1)))
}
