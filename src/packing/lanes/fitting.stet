// Fits a resonance to each lane of a track. A poor fit only costs bits.
must not panic

import ./grid { Grid }
import ./resonance { Dials, dial_bits, order }
import ./rows { Row, block_size, lanes, zeros }

type Sums = [F64; lanes]
const blank: Sums = [0.0; lanes]

// `stages` is how many of a lane's dials are worth sending, and the rest are 0. `noise` is the mean
// square of the misses that it should leave.
pub data Fit { dials: Dials, stages: Row, noise: Sums }

// Whether sending a lane's first few dials, each in its own number of bits, says all of them.
pub spec fn Fit.can_be_sent(self) -> Bool {
  every lane in 0..lanes {
    @stages[lane] <= order and every stage in 0..order {
      is_notch(@dials[stage][lane], stage) and (stage < @stages[lane] or @dials[stage][lane] == 0)
    }
  }
}

pub spec fn is_notch(notch: i32, stage: Int) -> Bool {
  full = if stage < 4 { 64 } else if stage < 8 { 32 } else { 16 }
  -full < notch < full
}

// Fits up to `most` stages to `count` steps, by Levinson and Durbin's method.
pub simd fn fit(grid: Grid, channel: Int, first: Int, count: Int, most: Int) -> Fit {
  require 0 <= channel < grid.layout.channels, 0 <= first, 1 <= count < grid.frames - first
  require 0 <= most <= order, most % 4 == 0
  claim result.can_be_sent()

  correlation = correlate(grid, channel, first, count, most)
  var weights = [blank; order], error = copy correlation[0], dials: Dials = [[0; lanes]; order]
  var noise = error, lowest = copy error, best = blank, price = 1.0
  for stage in 0..most {
    invariant every any_stage in 0..order {
      every k in 0..lanes {
        is_notch(dials[any_stage][k], any_stage) and (any_stage < stage or dials[any_stage][k] == 0)
      }
    }

    var reflection = correlation[stage + 1]
    for i in 0..stage {
      (weight, lagged) = (weights[i], correlation[stage - i])
      for k in 0..lanes { reflection[k] -= weight[k] * lagged[k] }
    }

    for k in 0..lanes {
      ratio = reflection[k] / (error[k] + 1e-9)
      reflection[k] = if ratio.abs() < 1.0 { ratio } else { 0.0 }
      error[k] *= 1.0 - reflection[k] * reflection[k]
    }

    for i in 0..(stage + 1) / 2 {
      var near = weights[i], far = weights[stage - 1 - i]
      for k in 0..lanes {
        (near[k], far[k]) = (near[k] - reflection[k] * far[k], far[k] - reflection[k] * near[k])
      }

      weights[i] = near
      weights[stage - 1 - i] = far
    }

    weights[stage] = reflection
    dials[stage] = notches_of(reflection, stage)

    // A stage has to save more bits than its dial takes.
    price *= 1.0 + 1.5 * F64(dial_bits(stage)) / F64(count)
    for k in 0..lanes {
      is_better = error[k] * price < lowest[k]
      lowest[k] = if is_better { error[k] * price } else { lowest[k] }
      noise[k] = if is_better { error[k] } else { noise[k] }
      best[k] = if is_better { F64(stage + 1) } else { best[k] }
    }
  }

  var stages = zeros
  for k in 0..lanes { stages[k] = u32(F32(best[k]).to_int_clamped(0, order)) }

  for stage in 0..most {
    invariant every any_stage in 0..order {
      every k in 0..lanes {
        is_notch(dials[any_stage][k], any_stage)
          and (stage <= any_stage < most or any_stage < stages[k] or dials[any_stage][k] == 0)
      }
    }

    var notches = dials[stage]
    for k in 0..lanes {
      notches[k] = if u32(stage) < stages[k] { notches[k] } else { 0 }
    }

    dials[stage] = notches
  }

  Fit { dials, stages, noise }
}

// Undoes `resonance.reflection_of`, to the nearest notch.
inline fn notches_of(reflection: Sums, stage: Int) -> [i32; lanes] {
  claim every k in 0..lanes { is_notch(result[k], stage) }

  full = i32(1 << (dial_bits(stage) - 1))
  var notches = [i32(0); lanes], narrow = [F32(0); lanes]
  for k in 0..lanes { narrow[k] = F32(reflection[k]) }
  for k in 0..lanes {
    turn = 1.0 - (1.0 - narrow[k].abs()).sqrt()
    notch = min(i32((turn * F32(full) + 0.5).to_int_clamped(0, 1 << 16)), full - 1)
    notches[k] = if narrow[k] < 0.0 { -notch } else { notch }
  }

  notches
}

// The mean product of steps that are 0 to `most` apart. The steps are faded in and out, so that the
// fit doesn't take their ends for jumps.
inline fn correlate(
  grid: Grid,
  channel: Int,
  first: Int,
  count: Int,
  most: Int,
) -> [Sums; order + 1] {
  var sums = [blank; order + 1], levels = [blank; order + block_size], block = [zeros; block_size]

  // Each fade takes a quarter of the steps, which leaves 0.686 of their energy.
  slope = 4.0 / F64(count)
  scale = 1.0 / (0.686 * F64(count)).sqrt()
  for start in 0..count by block_size {
    size = min(block_size, count - start)
    grid.read_steps(channel, first + start, edit block[..size])
    var fades = [0.0; block_size]
    for i in 0..block_size {
      edge = F64(
        min(min(i32.wrap(start + i + 1), i32.wrap(count - start - i)), i32.wrap(count / 4))
      ) * slope
      fades[i] = edge * edge * (3.0 - 2.0 * edge) * scale
    }

    var energy = sums[0]
    for i in 0..size {
      var level = blank
      step = block[i]
      fade = fades[i]
      for k in 0..lanes { level[k] = F64(i32.wrap(step[k])) * fade }
      for k in 0..lanes { energy[k] = level[k].mul_add(level[k], energy[k]) }

      levels[order + i] = level
    }

    sums[0] = energy
    for group in 0..most / 4 {
      var four = [blank; 4]
      for i in 0..size {
        level = levels[order + i]
        for j in 0..4 {
          earlier = levels[order + i - (4 * group + j + 1)]
          for k in 0..lanes { four[j][k] = level[k].mul_add(earlier[k], four[j][k]) }
        }
      }

      for j in 0..4 {
        for k in 0..lanes { sums[4 * group + j + 1][k] += four[j][k] }
      }
    }

    levels.copy_items(size, 0, order)
  }

  sums
}
