import ./stages { Times }

// Keeps the window full, over a link whose receipts are all alike and come `delay` after their
// pieces, or every other one `spread` later. Returns how many pieces it holds in the end.
fn settled_count(
  dialect: Dialect,
  size: Int,
  receipt: Receipt,
  delay: Duration,
  spread: Duration = 0s,
) -> Int {
  delivery = Delivery {
    tried: :runs,
    sent: :runs,
    plain_size: 256 << 10,
    sent_size: size,
    times: Times {},
  }

  var window = Window.new(dialect)
  sent_at = Clock.monotonic()
  for i in 0..300 {
    while not window.is_full() { window.add(delivery, sent_at) }
    _ = window.confirm(
      receipt,
      sent_at + delay + spread * (i % 2) + receipt.receiving + receipt.unpacking,
    )
  }

  window.count() + 1
}

test "a near link, or an older client, is sent 64 pieces ahead" {
  (dialect, delay) = each(
    (Dialect.detailed, 0s),
    (Dialect.detailed, 10ms),
    (Dialect.timed, 10ms),
    (Dialect.untimed, 600ms),
    (Dialect.original, 600ms),
  )
  expect settled_count(dialect, 20_000, Receipt { receiving: 1ms, unpacking: 1ms }, delay) == 64
}

test "a distant one is also sent what its slower stage gets through in a round trip" {
  size = each(10, 20_000)
  expect settled_count(
    each(Dialect.timed, Dialect.detailed),
    size,
    Receipt { receiving: 2ms, unpacking: 1ms },
    400ms,
  ) == 48 + 250
  expect settled_count(
    each(Dialect.timed, Dialect.detailed),
    size,
    Receipt { receiving: 1ms, unpacking: 2ms },
    400ms,
  ) == 48 + 200
}

test "whatever its receipts say, a client is sent only so much ahead" (
  receiving: u32,
  unpacking: u32,
  hours: u8,
) {
  receipt = Receipt { receiving: 1us * Int(receiving), unpacking: 1us * Int(unpacking) }
  expect 64
    <= settled_count(each(Dialect.timed, Dialect.detailed), 10, receipt, 1h * Int(hours))
    <= 16_384
}

test "a round trip that varies is allowed for, by at most 20 ms at the client and 40 on the link" {
  (receipt, count) = each(
    (Receipt { receiving: 10us, unpacking: 100us }, 210),
    (Receipt { receiving: 100us, unpacking: 10us }, 410),
  )

  // The paces are rounded.
  expect settled_count(:detailed, 20_000, receipt, 1ms, spread: each(10ms, 1s)) - count is 0 | 1
  expect settled_count(:timed, 20_000, receipt, 1ms, spread: 10ms) == 64
}
