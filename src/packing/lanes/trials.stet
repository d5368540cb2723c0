// Tries both predictors on the start of each lane of a track.
must not panic

import ./fitting
import ./grid { Grid }
import ./resonance { Resonance }
import ./rows { block_size, lanes, zeros }
import ./trend { Places, Trend, max_places }

// A trend needs the first block to settle, so only the second is judged.
pub const trial_steps = 2 * block_size

// A lane's trial with no more misses than this would be written as just those.
const max_spikes = 14

// The mean square that comes to no bits.
const silent_square: F32 = 0.06

pub type Predictor = by_trend(Places) | by_resonance

// The better predictor, and roughly the bits that the trend takes for a step.
pub data Trial { predictor: Predictor, trend_bits: F32 }

pub simd fn Trial.of(grid: Grid, channel: Int) -> Trial {
  require 0 <= channel < grid.layout.channels, grid.frames > trial_steps

  var rows = [zeros; trial_steps], all_bits = zeros, widest = u32(0)
  grid.read_steps(channel, 0, edit rows)
  for row in rows {
    for k in 0..lanes { all_bits[k] |= i32.wrap(row[k]).abs() }
  }

  for k in 0..lanes { widest |= all_bits[k] }

  // This leaves room for steps 16 times as large as these.
  places = (27 - widest.bit_width()).clamp(1, max_places)
  var filter = Trend.new(places), squares = [F32(0); lanes]
  filter.encode(edit rows)
  for row in rows[block_size..] {
    for k in 0..lanes {
      halves = F32(row[k]) + 0.5
      squares[k] += halves * halves * (0.25 / F32(block_size))
    }
  }

  trend_bits = mean_bits(squares)

  // A fit to so few steps flatters itself, and knows nothing of rounding.
  noise = fitting.fit(grid, channel, block_size, block_size, 4).noise
  for k in 0..lanes { squares[k] = F32(noise[k]) * 1.2 + 0.07 }

  predictor: Predictor = if trend_bits <= mean_bits(squares) {
    :by_trend(places)
  } else {
    :by_resonance
  }

  Trial { predictor, trend_bits }
}

// Roughly the bits that the better predictor takes for a step.
pub simd fn step_bits(grid: Grid, channel: Int) -> F32 {
  require 0 <= channel < grid.layout.channels, grid.frames > trial_steps

  trial = Trial.of(grid, channel)
  if trial.predictor is :by_trend(_) { return trial.trend_bits }

  // A voice's pulses cost far less than their squares suggest, so this goes by the mean code.
  var rows = [zeros; trial_steps], filter = Resonance.new(), squares = [F32(0); lanes]
  grid.read_steps(channel, 0, edit rows)
  filter.tune(fitting.fit(grid, channel, 0, trial_steps, 8).dials)
  filter.encode(edit rows[..block_size])
  filter.encode(edit rows[block_size..])
  var spikes = zeros, largest = zeros
  for row in rows[8..] {
    for k in 0..lanes {
      squares[k] += F32(row[k]) + 0.5
      spikes[k] +%= min(row[k], 1)
      largest[k] = max(largest[k], row[k])
    }
  }

  // A bell curve's mean code is 1.6 times its standard deviation.
  for k in 0..lanes {
    deviation = squares[k] / (1.6 * F32(trial_steps - 8))
    squares[k] = deviation * deviation
  }

  // A track that only jumps now and then is no bell curve. Each jump costs its place and a gamma.
  var spike_bits = F32(0)
  for k in 0..lanes {
    if 0 < spikes[k] <= max_spikes {
      spike_bits += F32(spikes[k]) * F32(2 * largest[k].bit_width() + 8)
      squares[k] = silent_square
    }
  }

  mean_bits(squares) + spike_bits / F32(lanes * (trial_steps - 8))
}

// The entropy of bell curves with these mean squares. A float's bits are close to its logarithm.
inline fn mean_bits(squares: [F32; lanes]) -> F32 {
  var logarithms = u32(0)
  for k in 0..lanes { logarithms +%= squares[k].bits() / lanes }

  (F32(logarithms) / F32(1 << 23) - 127.0) / 2.0 + 2.05
}
