// Guesses each step of a sound from the ones before it, by weights that follow its resonances.
//
// Each float operation is rounded as IEEE 754 says, in the order written, so both ends guess alike.
must not panic

import ./guesses { Direction, Halves, input, output }
import ./rows { Row, block_size, lanes, zeros }

pub const order = 16

type Floats = [F32; lanes]
const blank: Floats = [0; lanes]

// A filter as it's sent: a row of reflection coefficients for each stage, in the notches of a dial.
pub type Dials = [[i32; lanes]; order]

// The first stages matter most.
pub fn dial_bits(stage: Int) -> Int {
  if stage < 4 { 7 } else if stage < 8 { 6 } else { 5 }
}

// The notches are closer together near -1 and 1, where a coefficient is touchiest.
inline fn reflection_of(notch: i32, stage: Int) -> F32 {
  turn = F32(notch) / F32(1 << (dial_bits(stage) - 1))
  turn * (2.0 - turn.abs())
}

pub type Resonance {
  dials: Dials = [[0; lanes]; order],

  // The first weight is for the latest step. There are only as many as there have been steps.
  weights: [Floats; order] = [blank; order],
  stages: Int = 0,

  // The steps before this block, and then those in it.
  steps: [Floats; order + block_size] = [blank; order + block_size],
} where 0 <= stages <= order

pub fn Resonance.new() -> Resonance { Resonance {} }

pub simd fn Resonance.tune(edit self, dials: Dials) {
  claim identical(self, (old self).tuned(dials))

  @set_dials(dials)
}

inline fn Resonance.set_dials(edit self, dials: Dials) {
  @dials = dials
  for stage in 0..@stages { add_stage(edit @weights, dials[stage], stage) }
}

inline fn add_stage(edit weights: [Floats; order], notches: [i32; lanes], stage: Int) {
  require 0 <= stage < order

  var reflection = blank
  for k in 0..lanes { reflection[k] = reflection_of(notches[k], stage) }

  for i in 0..(stage + 1) / 2 {
    var near = weights[i], far = weights[stage - 1 - i]
    for k in 0..lanes {
      (near[k], far[k]) = (near[k] - reflection[k] * far[k], far[k] - reflection[k] * near[k])
    }

    weights[i] = near
    weights[stage - 1 - i] = far
  }

  weights[stage] = reflection
}

// Replaces steps with their codes.
pub simd fn Resonance.encode(edit self, edit rows: [Row]) {
  require rows.size <= block_size
  claim rows == (old self).codes(old rows) and identical(self, (old self).after(old rows))

  @follow(edit rows, :encoding)
}

// Replaces codes with their steps, and leaves the filter as encoding them did.
pub simd fn Resonance.decode(edit self, edit rows: [Row]) {
  require rows.size <= block_size
  claim every steps: [Row] {
    if old rows == (old self).codes(steps) {
      rows == steps and identical(self, (old self).after(steps))
    }
  }

  @follow(edit rows, :decoding)
}

inline fn Resonance.follow(edit self, edit rows: [Row], direction: Direction) {
  require rows.size <= block_size
  claim every steps: [Row] {
    codes = (old self).codes(steps)
    if old rows == input(direction, steps, codes) {
      rows == output(direction, steps, codes) and identical(self, (old self).after(steps))
    }
  }

  var latest = @steps[order - 1]
  for i in 0..rows.size {
    invariant identical(latest, @steps[order - 1 + i])
    invariant every later in i..rows.size { rows[later] == (old rows)[later] }
    invariant every steps: [Row] {
      codes = (old self).codes(steps)
      if old rows == input(direction, steps, codes) {
        identical(self, (old self).partway(steps, i))
          and every done in 0..i { rows[done] == output(direction, steps, codes)[done] }
      }
    }

    var row = rows[i]
    latest = floats_of(guesses.convert(edit row, @halves(i, latest), direction))
    rows[i] = row
    @advance(i, latest)
  }

  @finish(rows.size)
}

// The guess for a block's step `i`. The latest step comes last, so that the rest of the sum needn't
// wait for it.
inline fn Resonance.halves(self, i: Int, latest: Floats) -> Halves {
  require 0 <= i < block_size

  var sum = blank, halves: Halves = [0; lanes]
  for age in 0..order - 1 {
    weight = @weights[order - 1 - age]
    step = @steps[i + age]
    for k in 0..lanes { sum[k] = weight[k].mul_add(step[k], sum[k]) }
  }

  weight = @weights[0]
  for k in 0..lanes {
    guess = weight[k].mul_add(latest[k], sum[k])
    halves[k] = i32((guess + guess).floor().to_int_clamped(-(1 << 30), 1 << 30))
  }

  halves
}

inline fn floats_of(steps: Row) -> Floats {
  var floats = blank
  for k in 0..lanes { floats[k] = F32(i32.wrap(steps[k])) }
  floats
}

inline fn Resonance.advance(edit self, i: Int, step: Floats) {
  require 0 <= i < block_size
  claim identical(@steps[order + i], step)

  @steps[order + i] = step
  if @stages < order {
    add_stage(edit @weights, @dials[@stages], @stages)
    @stages += 1
  }
}

inline fn Resonance.finish(edit self, count: Int) {
  require 0 <= count <= block_size

  @steps.copy_items(count, 0, order)
}

// ## For proofs, which can't call a function that edits

// The filter once it has followed a block of steps.
pub spec fn Resonance.after(self, steps: [Row]) -> Resonance {
  opaque
  if steps.size > block_size { return self }
  @partway(steps, steps.size).finished(steps.size)
}

pub spec fn Resonance.codes(self, steps: [Row]) -> [Row] {
  opaque

  claim result.size == steps.size

  range_list(0, steps.size).map(i => @code_row(steps, i))
}

spec fn Resonance.code_row(self, steps: [Row], i: Int) -> Row {
  if not (0 <= i < min(steps.size, block_size)) { return zeros }
  before = @partway(steps, i)
  guesses.codes_of(steps[i], before.halves(i, before.steps[order - 1 + i]))
}

spec fn Resonance.partway(self, steps: [Row], count: Int) -> Resonance {
  decreases max(count, 0)

  if not (0 < count <= min(steps.size, block_size)) { return self }
  @partway(steps, count - 1).advanced(count - 1, floats_of(steps[count - 1]))
}

pub fn Resonance.tuned(self, dials: Dials) -> Resonance {
  var next = self
  next.set_dials(dials)
  next
}

fn Resonance.advanced(self, i: Int, step: Floats) -> Resonance {
  require 0 <= i < block_size

  var next = self
  next.advance(i, step)
  next
}

fn Resonance.finished(self, count: Int) -> Resonance {
  require 0 <= count <= block_size

  var next = self
  next.finish(count)
  next
}
