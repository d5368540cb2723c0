fn forecast(
  method: Method,
  size: PieceSize,
  packing: Duration,
  sending: Duration,
  unpacking: Duration,
) -> Forecast {
  Forecast { method, size, times: Times { packing, sending, unpacking } }
}

test "the stages overlap, so the slowest counts and not their sum" {
  plain = forecast(:plain, 100, 0ms, 10ms, 0ms)
  expect choose(plain, [forecast(:prediction, 50, 8ms, 5ms, 8ms)]).method is :prediction
}

test "either end can make a packing too slow" {
  plain = forecast(:plain, 100, 0ms, 10ms, 0ms)
  tight = each(forecast(:prediction, 10, 11ms, 1ms, 1ms), forecast(:prediction, 10, 1ms, 1ms, 11ms))
  expect choose(plain, [tight]).method is :plain
  expect choose(plain, [tight, forecast(:differences, 70, 2ms, 7ms, 2ms)]).method is :differences
}

test "a tie goes to less work, and then to the simpler method" {
  plain = forecast(:plain, 100, 2ms, 9ms, 10ms)
  expect choose(plain, [forecast(:runs, 50, 2ms, 5ms, 10ms)]).method is :runs
  expect choose(plain, [forecast(:runs, 50, 6ms, 5ms, 10ms)]).method is :plain
}

test "a packing that saves nothing isn't tried" {
  plain = forecast(:plain, 100, 5ms, 1ms, 5ms)
  expect choose(plain, [forecast(:runs, 100, 1ms, 1ms, 1ms)]).method is :plain
  expect choose(plain, []).method is :plain
}
