// Guesses the steps of a track that moves slowly, such as a sensor's. It follows the track's speed
// and acceleration (an alpha-beta-gamma filter), which sees through jitter better than a few
// weights can, and needs no fitting.
//
// Its arithmetic wraps. That can only spoil a guess, and both ends guess alike.
must not panic

import ./guesses { Direction, Halves, input, output }
import ./rows { Row, lanes, zeros }

// The binary places that the filter's numbers have.
pub type Places = Int where 1 <= it <= max_places
pub const max_places = 20

// In each gear, a miss corrects the filter half as much as in the one below. A lane may change gear
// after each period.
const top_gear = 4
const period = 16

type Numbers = [i32; lanes]

pub type Trend {
  places: Places,
  guess: Numbers = [0; lanes],
  speed: Numbers = [0; lanes],
  acceleration: Numbers = [0; lanes],
  gear: Numbers = [0; lanes],
}

pub fn Trend.new(places: Places) -> Trend { Trend { places } }

// A filter partway through a period, with the sum of its corrections so far and that of their
// sizes.
data Period { trend: Trend, lean: Numbers = [0; lanes], spread: Row = zeros }

// Replaces steps with their codes.
pub simd fn Trend.encode(edit self, edit rows: [Row]) {
  claim rows == (old self).codes(old rows) and self == (old self).after(old rows)

  @follow(edit rows, :encoding)
}

// Replaces codes with their steps, and leaves the filter as encoding them did.
pub simd fn Trend.decode(edit self, edit rows: [Row]) {
  claim every steps: [Row] {
    if old rows == (old self).codes(steps) { rows == steps and self == (old self).after(steps) }
  }

  @follow(edit rows, :decoding)
}

inline fn Trend.follow(edit self, edit rows: [Row], direction: Direction) {
  claim every steps: [Row] {
    codes = (old self).codes(steps)
    if old rows == input(direction, steps, codes) {
      rows == output(direction, steps, codes) and self == (old self).after(steps)
    }
  }

  var trend = self
  for index in 0..rows.size.ceil_div(period) {
    invariant every i in index * period..rows.size { rows[i] == (old rows)[i] }
    invariant every steps: [Row] {
      codes = (old self).codes(steps)
      if old rows == input(direction, steps, codes) {
        trend == (old self).after_periods(steps, index)
          and every i in 0..min(index * period, rows.size) {
            rows[i] == output(direction, steps, codes)[i]
          }
      }
    }

    start = index * period
    var current = Period { trend }
    for i in start..min(start + period, rows.size) {
      invariant every steps: [Row] {
        codes = (old self).codes(steps)
        if old rows == input(direction, steps, codes) {
          current == trend.partway(steps, start, i)
            and every done in 0..i { rows[done] == output(direction, steps, codes)[done] }
        }
      }

      var row = rows[i]
      halves = current.halves()
      prove every steps: [Row] {
        codes = (old self).codes(steps)
        if old rows == input(direction, steps, codes) {
          codes[i] == guesses.codes_of(steps[i], halves)
        }
      }

      followed = guesses.convert(edit row, halves, direction)
      prove every steps: [Row] {
        codes = (old self).codes(steps)
        if old rows == input(direction, steps, codes) {
          followed == steps[i] and row == output(direction, steps, codes)[i]
        }
      }

      current = current.advanced(followed)
      rows[i] = row
    }

    trend = current.finished()
  }

  self = trend
}

inline fn Period.halves(self) -> Halves {
  var halves: Halves = [0; lanes]
  for k in 0..lanes { halves[k] = @trend.guess[k] >> (@trend.places - 1) }
  halves
}

inline fn Period.advanced(self, steps: Row) -> Period {
  Trend { places, gear, .. } = @trend
  var guess = @trend.guess, speed = @trend.speed, acceleration = @trend.acceleration
  var lean = @lean, spread = @spread
  for k in 0..lanes {
    shift = u32.wrap(max(gear[k], 1))
    miss = i32.wrap(steps[k] <<% places) -% guess[k]
    acceleration[k] +%= miss >> Int((3 *% shift +% 3) & 31)
    speed[k] = (speed[k] +% (miss >> Int((2 *% shift +% 1) & 31))) +% acceleration[k]
    correction = miss >> Int(shift & 31)
    guess[k] = speed[k] +% (correction -% miss)
    lean[k] +%= correction
    spread[k] +%= correction.abs()
  }

  Period { trend: Trend { places, guess, speed, acceleration, gear }, lean, spread }
}

inline fn Period.finished(self) -> Trend {
  var gear = @trend.gear
  for k in 0..lanes { gear[k] = next_gear(gear[k], @lean[k].abs(), @spread[k]) }

  Trend { ..@trend, gear }
}

// Misses that lean to one side mean that the filter is falling behind. Gear 0 is for the first
// period only, when it has yet to pick up speed, and works like gear 1.
inline fn next_gear(gear: i32, lean: u32, spread: u32) -> i32 {
  quarter = spread >> 2
  change: i32 = if lean <= quarter { 1 } else if lean > spread -% quarter { -1 } else { 0 }
  if gear == 0 { 2 } else { min(max(gear +% change, 1), top_gear) }
}

// ## For proofs

// The filter once it has followed these steps.
pub spec fn Trend.after(self, steps: [Row]) -> Trend {
  opaque
  @after_periods(steps, steps.size.ceil_div(period))
}

pub spec fn Trend.codes(self, steps: [Row]) -> [Row] {
  opaque

  claim result.size == steps.size

  range_list(0, steps.size).map(i => @code_row(steps, i))
}

spec fn Trend.code_row(self, steps: [Row], i: Int) -> Row {
  before = @after_periods(steps, i / period).partway(steps, i - i % period, i)
  guesses.codes_of(steps.get(i) else zeros, before.halves())
}

spec fn Trend.after_periods(self, steps: [Row], count: Int) -> Trend {
  decreases max(count, 0)

  if count <= 0 { return self }
  @after_periods(steps, count - 1)
    .partway(steps, (count - 1) * period, min(count * period, steps.size))
    .finished()
}

spec fn Trend.partway(self, steps: [Row], start: Int, end: Int) -> Period {
  decreases max(end - start, 0)

  if end <= start { return Period { trend: self } }
  @partway(steps, start, end - 1).advanced(steps.get(end - 1) else zeros)
}
