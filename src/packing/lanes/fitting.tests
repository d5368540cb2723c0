import ../layout { Layout }
import ../signals

fn fit_of(plain: [u8]) -> Fit {
  fit(Grid.of(plain, Layout { width: 2, channels: 1 }, 1000), 0, 0, 999, order)
}

test "silence needs no stages" { expect fit_of(signals.silence(16_000)).stages == zeros }

test "a vowel's resonance is found, which leaves only its buzz" {
  // The buzz is a pulse of 1,500 in every 130 samples.
  found = fit_of(signals.speech(16_000))
  expect found.stages.all(count => count >= 2)
  expect found.noise.all(square => square < 1.3 * 1500.0 * 1500.0 / 130.0)
}
