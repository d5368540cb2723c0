import ./packing/signals
import ./speeds { Delivery }
import ./stages { Times }

test "skipping samples never changes the choice" (
  history: List<(Method, u8, u8, u8)>,
  quiet: u8,
  is_quick: Bool,
) {
  var learned = Speeds.new()
  for (method, packing, sending, unpacking) in history {
    times = Times { packing: 20us * packing, sending: 20us * sending, unpacking: 20us * unpacking }
    learned.learn(Delivery {
      tried: method,
      sent: method,
      plain_size: 1 << 18,
      sent_size: 1 << 18,
      times,
    })
  }

  plain = signals.silence(quiet) + signals.speech(if is_quick { 4096 } else { 200 })
  layout = Layout { width: 2, channels: 1 }
  methods: [Method; 4] = if is_quick {
    [:plain, :runs, :planes, :lanes]
  } else {
    [:plain, :runs, :differences, :prediction]
  }

  forecasts = methods.map(method => {
    learned.forecast(method, plain.size, sampling.estimate_size(plain, layout, method))
  })

  expect best_method(plain, layout, learned, if is_quick { :untimed } else { :original })
    == choice.choose(forecasts[0], forecasts).method
}
