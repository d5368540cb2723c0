import ./packing/signals
import ./speeds { Delivery }
import ./stages { Times }

test "skipping samples never changes the choice" (history: List<(Method, u8, u8, u8)>, quiet: u8) {
  var learned = Speeds.new()
  for (method, packing, sending, unpacking) in history {
    times = Times { packing: 20us * packing, sending: 20us * sending, unpacking: 20us * unpacking }
    learned.learn(Delivery {
      tried: method,
      sent: method,
      plain_size: 1 << 18,
      sent_size: 1 << 18,
      times,
    })
  }

  plain = signals.silence(quiet) + signals.speech(200)
  layout = Layout { width: 2, channels: 1 }
  forecasts = Method.all.filter(method => piece.kind_of(method) == method).map(method => {
    learned.forecast(method, plain.size, sampling.estimate_size(plain, layout, method))
  })

  expect best_method(plain, layout, learned, false) == choice.choose(forecasts[0], forecasts).method
}
