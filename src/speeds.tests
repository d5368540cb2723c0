const whole = 256 << 10

fn delivery(method: Method, times: Times) -> Delivery {
  Delivery { tried: method, sent: method, plain_size: whole, sent_size: whole / 2, times }
}

fn Speeds.times(self, method: Method) -> Times { @forecast(method, whole, whole / 2).times }

test "a new download expects typical computers and a slow link" {
  expect Speeds.new().times(:prediction)
    == Times { packing: 1625us, sending: 125ms, unpacking: 1625us }
}

test "each stage is learned by itself, and each method" {
  var speeds = Speeds.new()
  measured = Times { packing: 20ms, sending: 3ms, unpacking: 50ms }
  for _ in 0..2 { speeds.learn(delivery(:prediction, measured)) }

  expect speeds.times(:prediction) == measured
  expect speeds.times(:differences) == Times { packing: 625us, sending: 3ms, unpacking: 625us }
}

test "one hiccup doesn't count against a method" {
  var speeds = Speeds.new()
  for time in [2ms, 2ms, 900ms] { speeds.learn(delivery(:runs, Times { unpacking: time })) }

  expect speeds.times(:runs).unpacking == 2ms
}

test "a method that looked slow gets another chance" {
  var speeds = Speeds.new()
  for _ in 0..2 { speeds.learn(delivery(:runs, Times { unpacking: 1s })) }
  for _ in 1..method_memory { speeds.learn(delivery(:plain, Times {})) }

  expect speeds.times(:runs).unpacking == 1s
  speeds.learn(delivery(:plain, Times {}))
  expect speeds.times(:runs).unpacking == 175us
}

test "the link's speed is an average of its latest pieces" {
  var speeds = Speeds.new()
  speeds.learn(delivery(:plain, Times { sending: 10ms * paces.choice_memory }))
  for _ in 1..paces.choice_memory { speeds.learn(delivery(:plain, Times {})) }

  expect speeds.times(:plain).sending == 10ms
  speeds.learn(delivery(:plain, Times {}))
  expect speeds.times(:plain).sending == 0ms
}

test "on a distant link, its speed and a slow method are remembered for several round trips" {
  var speeds = Speeds.new()
  for _ in 0..2 {
    speeds.learn(delivery(:runs, Times { sending: 1s, unpacking: 1s }), Lag { pieces: 1600 })
  }

  for round_trips in 1..=17 {
    for _ in 0..1600 {
      speeds.learn(delivery(:plain, Times {}), Lag { pieces: 1600 })
    }

    expect (speeds.times(:plain).sending > 0s) == (round_trips <= 8)
    expect (speeds.times(:runs).unpacking == 1s) == (round_trips <= 16)
  }
}

test "a timed client's link is believed to be fast only as it keeps showing that it is" {
  var speeds = Speeds.for_timed_client()
  speeds.learn(delivery(:plain, Times {}))
  expect 900us < speeds.times(:plain).sending < 1ms
  for _ in 1..paces.choice_memory { speeds.learn(delivery(:plain, Times {})) }

  expect speeds.times(:plain).sending == 0ms
}

test "a tiny piece teaches nothing" {
  var speeds = Speeds.new()
  tiny = Delivery {
    ..delivery(:plain, Times { packing: 1s, unpacking: 1s }),
    plain_size: 44,
    sent_size: 44,
  }

  for _ in 0..3 { speeds.learn(tiny) }

  expect speeds.times(:plain) == Speeds.new().times(:plain)
}

test "a piece that grew is charged to the method that was tried, and unpacked as plain" {
  var speeds = Speeds.new()
  grown = Delivery { ..delivery(:runs, Times { packing: 9ms, unpacking: 7ms }), sent: :plain }
  for _ in 0..2 { speeds.learn(grown) }

  // Unpacking runs hasn't been timed, so it's expected to take its usual 75 us more than plain.
  expect speeds.times(:runs).packing == 9ms and speeds.times(:runs).unpacking == 7075us
  expect speeds.times(:plain).packing == 100us and speeds.times(:plain).unpacking == 7ms
}

test "a method that hasn't been timed is held up as much as a lighter one" {
  var speeds = Speeds.new()
  for _ in 0..2 { speeds.learn(delivery(:planes, Times { packing: 1200us })) }

  expect speeds.times(:lanes).packing == Speeds.new().times(:lanes).packing + 1ms
  expect speeds.times(:plain).packing == Speeds.new().times(:plain).packing
}

test "a disk that was slow while plain pieces were written doesn't make packing look quicker" {
  var speeds = Speeds.new()
  for _ in 0..9 { speeds.learn(delivery(:planes, Times { unpacking: 150us })) }
  for _ in 0..9 { speeds.learn(delivery(:plain, Times { unpacking: 400us })) }

  expect speeds.times(:planes).unpacking == 400us
  expect choice.choose(speeds.forecast(:plain, whole, whole), [
    speeds.forecast(:planes, whole, 1000),
  ]).method is :plain
}

test "there's time for another method on a slow link, and not on a quick one, even for small pieces" {
  (size, speed) = (each(2000, 20_000), each(250_000, 1_000_000_000))
  var speeds = Speeds.for_timed_client()
  expect speeds.has_time_for(:lanes, whole, size, 100us)
  for _ in 0..200 {
    speeds.learn(Delivery {
      ..delivery(:runs, Times { sending: 1s * size / speed }),
      sent_size: size,
    })
  }

  expect speeds.has_time_for(:lanes, whole, size, 100us) == (speed == 250_000)
  expect not speeds.has_time_for(:lanes, whole, size, 1s * size / 250_000)
}

test "a client that's slow at a method leaves no time for it" {
  var speeds = Speeds.new()
  for _ in 0..200 {
    speeds.learn(delivery(:lanes, Times { sending: 1s, unpacking: 600ms }))
  }

  expect not speeds.has_time_for(:lanes, whole, whole / 2, 0s)
  expect speeds.has_time_for(:runs, whole, whole / 2, 0s)
}
