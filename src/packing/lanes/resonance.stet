// Guesses each step of a sound from the ones before it, by weights that follow its resonances.
//
// Each float operation is rounded as IEEE 754 says, in the order written, so both ends guess alike.
must not panic

import ./guesses
import ./rows { Row, block_size, lanes, zeros }

pub const order = 16

type Floats = [F32; lanes]
const blank: Floats = [0; lanes]

// A filter as it's sent: a row of reflection coefficients for each stage, in the notches of a dial.
pub type Dials = [[i32; lanes]; order]

// The first stages matter most.
pub fn dial_bits(stage: Int) -> Int {
  if stage < 4 { 7 } else if stage < 8 { 6 } else { 5 }
}

// The notches are closer together near -1 and 1, where a coefficient is touchiest.
inline fn reflection_of(notch: i32, stage: Int) -> F32 {
  turn = F32(notch) / F32(1 << (dial_bits(stage) - 1))
  turn * (2.0 - turn.abs())
}

pub type Resonance {
  dials: Dials = [[0; lanes]; order],

  // The first weight is for the latest step. There are only as many as there have been steps.
  weights: [Floats; order] = [blank; order],
  stages: Int = 0,

  // The steps before this block, and then those in it.
  steps: [Floats; order + block_size] = [blank; order + block_size],
} where 0 <= stages <= order

pub fn Resonance.new() -> Resonance { Resonance {} }

pub simd fn Resonance.tune(edit self, dials: Dials) {
  @dials = dials
  for stage in 0..@stages { add_stage(edit @weights, dials[stage], stage) }
}

inline fn add_stage(edit weights: [Floats; order], notches: [i32; lanes], stage: Int) {
  require 0 <= stage < order

  var reflection = blank
  for k in 0..lanes { reflection[k] = reflection_of(notches[k], stage) }

  for i in 0..(stage + 1) / 2 {
    var near = weights[i], far = weights[stage - 1 - i]
    for k in 0..lanes {
      (near[k], far[k]) = (near[k] - reflection[k] * far[k], far[k] - reflection[k] * near[k])
    }

    weights[i] = near
    weights[stage - 1 - i] = far
  }

  weights[stage] = reflection
}

// Replaces steps with their codes.
pub simd fn Resonance.encode(edit self, edit rows: [Row]) {
  require rows.size <= block_size

  @follow(edit rows, guesses.code_of, (step, _) => step)
}

// Replaces codes with their steps.
pub simd fn Resonance.decode(edit self, edit rows: [Row]) {
  require rows.size <= block_size

  @follow(edit rows, guesses.step_of, (_, step) => step)
}

// `step_among` picks the step, from what a row had and what that was converted to.
inline fn Resonance.follow(
  edit self,
  edit rows: [Row],
  convert: fn(u32, i32) -> u32,
  step_among: fn(u32, u32) -> u32,
) {
  require rows.size <= block_size

  var latest = @steps[order - 1]
  for i in 0..rows.size {
    // The latest step comes last, so that the rest of the sum needn't wait for it.
    var sum = blank, converted = zeros
    for age in 0..order - 1 {
      weight = @weights[order - 1 - age]
      step = @steps[i + age]
      for k in 0..lanes { sum[k] = weight[k].mul_add(step[k], sum[k]) }
    }

    given = rows[i]
    weight = @weights[0]
    for k in 0..lanes {
      guess = weight[k].mul_add(latest[k], sum[k])
      converted[k] =
        convert(given[k], i32((guess + guess).floor().to_int_clamped(-(1 << 30), 1 << 30)))
      latest[k] = F32(i32.wrap(step_among(given[k], converted[k])))
    }

    rows[i] = converted
    @steps[order + i] = latest
    if @stages < order {
      add_stage(edit @weights, @dials[@stages], @stages)
      @stages += 1
    }
  }

  @steps.copy_items(rows.size, 0, order)
}
