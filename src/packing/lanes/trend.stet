// Guesses the steps of a track that moves slowly, such as a sensor's. It follows the track's speed
// and acceleration (an alpha-beta-gamma filter), which sees through jitter better than a few
// weights can, and needs no fitting.
//
// Its arithmetic wraps. That can only spoil a guess, and both ends guess alike.
must not panic

import ./guesses
import ./rows { Row, lanes, zeros }

// The binary places that the filter's numbers have.
pub type Places = Int where 1 <= it <= max_places
pub const max_places = 20

// In each gear, a miss corrects the filter half as much as in the one below. A lane may change gear
// after each period.
const top_gear = 4
const period = 16

type Numbers = [i32; lanes]

pub type Trend {
  places: Places,
  guess: Numbers = [0; lanes],
  speed: Numbers = [0; lanes],
  acceleration: Numbers = [0; lanes],
  gear: Numbers = [0; lanes],
}

pub fn Trend.new(places: Places) -> Trend { Trend { places } }

// Replaces steps with their codes.
pub simd fn Trend.encode(edit self, edit rows: [Row]) {
  @follow(edit rows, guesses.code_of, (step, _) => step)
}

// Replaces codes with their steps.
pub simd fn Trend.decode(edit self, edit rows: [Row]) {
  @follow(edit rows, guesses.step_of, (_, step) => step)
}

// `step_among` picks the step, from what a row had and what that was converted to.
inline fn Trend.follow(
  edit self,
  edit rows: [Row],
  convert: fn(u32, i32) -> u32,
  step_among: fn(u32, u32) -> u32,
) {
  places = @places
  var guess = @guess, speed = @speed, acceleration = @acceleration, gear = @gear
  for start in 0..rows.size by period {
    var lean: Numbers = [0; lanes], spread = zeros
    var guess_shift = zeros, speed_shift = zeros, acceleration_shift = zeros
    for k in 0..lanes {
      guess_shift[k] = u32.wrap(max(gear[k], 1))
      speed_shift[k] = 2 *% guess_shift[k] +% 1
      acceleration_shift[k] = 3 *% guess_shift[k] +% 3
    }

    for i in start..min(start + period, rows.size) {
      given = rows[i]
      var converted = zeros
      for k in 0..lanes {
        converted[k] = convert(given[k], guess[k] >> (places - 1))
        miss = i32.wrap(step_among(given[k], converted[k]) <<% places) -% guess[k]
        acceleration[k] +%= miss >> Int(acceleration_shift[k] & 31)
        speed[k] = (speed[k] +% (miss >> Int(speed_shift[k] & 31))) +% acceleration[k]
        correction = miss >> Int(guess_shift[k] & 31)
        guess[k] = speed[k] +% (correction -% miss)
        lean[k] +%= correction
        spread[k] +%= correction.abs()
      }

      rows[i] = converted
    }

    for k in 0..lanes { gear[k] = next_gear(gear[k], lean[k].abs(), spread[k]) }
  }

  self = Trend { places, guess, speed, acceleration, gear }
}

// Misses that lean to one side mean that the filter is falling behind. Gear 0 is for the first
// period only, when it has yet to pick up speed, and works like gear 1.
inline fn next_gear(gear: i32, lean: u32, spread: u32) -> i32 {
  quarter = spread >> 2
  change: i32 = if lean <= quarter { 1 } else if lean > spread -% quarter { -1 } else { 0 }
  if gear == 0 { 2 } else { min(max(gear +% change, 1), top_gear) }
}
