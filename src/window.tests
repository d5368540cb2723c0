import ./stages { Times }

// Keeps the window full, over a link whose receipts are all alike and come `delay` after their
// pieces. Returns how many pieces it holds in the end.
fn settled_count(may_widen: Bool, size: Int, receipt: Receipt, delay: Duration) -> Int {
  delivery = Delivery {
    tried: :runs,
    sent: :runs,
    plain_size: 256 << 10,
    sent_size: size,
    times: Times {},
  }

  var window = Window.new(may_widen)
  sent_at = Clock.monotonic()
  for _ in 0..300 {
    while not window.is_full() { window.add(delivery, sent_at) }
    _ = window.confirm(receipt, sent_at + delay + receipt.receiving + receipt.unpacking)
  }

  window.count() + 1
}

test "a near link, or an older client, is sent 64 pieces ahead" {
  (may_widen, delay) = each((true, 0s), (true, 10ms), (false, 600ms))
  expect settled_count(may_widen, 20_000, Receipt { receiving: 1ms, unpacking: 1ms }, delay) == 64
}

test "a distant one is also sent what its slower stage gets through in a round trip" {
  size = each(10, 20_000)
  expect settled_count(true, size, Receipt { receiving: 2ms, unpacking: 1ms }, 400ms) == 48 + 250
  expect settled_count(true, size, Receipt { receiving: 1ms, unpacking: 2ms }, 400ms) == 48 + 200
}

test "whatever its receipts say, a client is sent only so much ahead" (
  receiving: u32,
  unpacking: u32,
  hours: u8,
) {
  receipt = Receipt { receiving: 1us * Int(receiving), unpacking: 1us * Int(unpacking) }
  expect 64 <= settled_count(true, 10, receipt, 1h * Int(hours)) <= 16_384
}
