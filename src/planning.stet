// Picks a piece's method, from estimates of its size and what a download has learned.
must not panic

import ./choice
import ./packing/layout { Layout }
import ./packing/piece { Method }
import ./packing/sampling
import ./speeds { Speeds }

pub fn best_method(plain: [u8], layout: Layout, speeds: Speeds, knows_lanes: Bool) -> Method {
  require piece.fits(plain, layout)

  packings: [Method; 3] = if knows_lanes and sampling.suits_lanes(plain, layout) {
    [:runs, :planes, :lanes]
  } else {
    [:runs, :differences, :prediction]
  }

  just_send = speeds.forecast(:plain, plain.size, plain.size)
  var best = just_send
  for method in packings {
    // A method that would lose even if it packed to nothing isn't worth sampling.
    if speeds.forecast(method, plain.size, 0).times.slowest() > best.times.slowest() { continue }
    size = sampling.estimate_size(plain, layout, method)
    best = choice.choose(just_send, [best, speeds.forecast(method, plain.size, size)])
  }

  best.method
}
