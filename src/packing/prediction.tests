const one: i16 = 1 << fraction_bits

test "a guess, worked by hand" {
  // Twice the latest step, less the one before it, continues a straight line.
  weights: Weights = [2 * one, -one, 0, 0, 0, 0, 0, 0]
  expect errors_of([1, 2, 3, 4, 5, 6, 7, 8, 9, 10, 14], weights)
    == [1, 2, 3, 4, 5, 6, 7, 8, 0, 0, 3]
}

test "any weights restore any steps" (steps: List<i32>, weights: Weights) {
  long = steps + steps + steps
  expect steps_of(errors_of(long, weights), weights) == long
}

test "the fitted weights predict a tone" {
  steps =
    List.filled_by(20_000, i => i32((8000.0 * (F64(i) / 3.0).sin()).to_int_clamped(-8000, 8000)))
  expect errors_of(steps, fit(steps))[order..].all(error => -80 < error < 80)
}
