import ./signals
import /test/sensors

const mono: Layout = Layout { width: 2, channels: 1 }

fn expect_close_estimates(plain: [u8], layout: Layout) {
  for method in Method.all {
    actual = piece.pack(plain, layout, method).payload.size
    expect (estimate_size(plain, layout, method) - actual).abs() <= plain.size / 20
  }
}

test "an estimate is off by at most a twentieth of the piece" {
  count = 1 << 17
  for plain in [
    signals.silence(count),
    signals.tongue(count),
    signals.speech(count),
    signals.noise(count),
  ] {
    expect_close_estimates(plain, mono)
  }

  expect_close_estimates(signals.tongue(count), Layout { width: 2, channels: 16 })
}

test "the snippets come from all through the piece" {
  expect_close_estimates(signals.silence(3 << 14) + signals.speech(1 << 14), mono)
  expect_close_estimates(signals.speech(1 << 14) + signals.silence(3 << 14), mono)
}

// A quick link leaves no time to compare methods.
test "lanes aren't ruled out by sensors that only jump now and then" {
  layout = Layout { width: 3, channels: 7 }
  plain = sensors.tone_and_six(1)[44..][21 * each(0, 48, 20_000)..]
    .first_items(21 * 12_483)
    .map(byte => byte)
  actual = piece.pack(plain, layout, :lanes).payload.size
  expect (estimate_size(plain, layout, :lanes) - actual).abs() <= actual / 2
}

test "a short piece is measured exactly" {
  plain = signals.speech(each(1, 2, 500))
  method = each(Method.all)
  expect estimate_size(plain, mono, method) == piece.pack(plain, mono, method).payload.size
}
