// Picks a piece's method, from estimates of its size and what a download has learned.
must not panic

import ./choice
import ./dialect { Dialect }
import ./packing/layout { Layout, PieceSize }
import ./packing/piece { Method }
import ./packing/sampling
import ./speeds { Speeds }

// With fewer, the starts of the lanes alone are over an eighth of the piece, and are slow to make.
const min_frames_to_try_lanes = 128

// Differences and prediction are each offered in one form: the quick one, if the client knows it
// and the piece is long enough.
spec fn is_offered(method: Method, is_quick: Bool) -> Bool {
  match method {
    :plain | :runs => true
    :differences | :prediction => not is_quick
    :planes | :lanes => is_quick
  }
}

// How long the slowest stage is expected to take, if `method` packs `plain_size` bytes to `size`.
spec fn expected_time(
  speeds: Speeds,
  method: Method,
  plain_size: PieceSize,
  size: PieceSize,
) -> Duration {
  opaque
  speeds.forecast(method, plain_size, size).times.slowest()
}

pub fn best_method(plain: [u8], layout: Layout, speeds: Speeds, dialect: Dialect) -> Method {
  spec is_quick = dialect.has(:lanes) and sampling.suits_lanes(plain, layout)
  require piece.fits(plain, layout)
  claim is_offered(result, is_quick)

  // No packing that's expected to shrink the piece is quicker, even of those that weren't sampled.
  claim every other: Method {
    if is_offered(other, is_quick) and sampling.estimate_size(plain, layout, other) < plain.size {
      expected_time(speeds, result, plain.size, sampling.estimate_size(plain, layout, result))
        <= expected_time(speeds, other, plain.size, sampling.estimate_size(plain, layout, other))
    }
  }

  // Nobody is expected to wait for a packing that saves nothing, or is slower than just sending.
  claim result is :plain or sampling.estimate_size(plain, layout, result) < plain.size
  claim expected_time(speeds, result, plain.size, sampling.estimate_size(plain, layout, result))
    <= expected_time(speeds, :plain, plain.size, plain.size)

  packings: [Method; 3] = if dialect.has(:lanes) and sampling.suits_lanes(plain, layout) {
    [:runs, :planes, :lanes]
  } else {
    [:runs, :differences, :prediction]
  }

  just_send = speeds.forecast(:plain, plain.size, plain.size)
  var best = just_send
  for done, method in packings {
    invariant best == just_send or (best.size < plain.size and packings.has(best.method))
    invariant best.size == sampling.estimate_size(plain, layout, best.method)
    invariant best.times.slowest() == expected_time(speeds, best.method, plain.size, best.size)
    invariant best.times.slowest() <= just_send.times.slowest()
    invariant every other in packings[..done] {
      if sampling.estimate_size(plain, layout, other) < plain.size {
        best.times.slowest()
          <= expected_time(speeds, other, plain.size, sampling.estimate_size(plain, layout, other))
      }
    }

    prove every size: PieceSize {
      expected_time(speeds, method, plain.size, 0)
        <= expected_time(speeds, method, plain.size, size)
    } by {
      smaller_is_no_slower(speeds, method, plain.size, size)
    }

    // A method that would lose even if it packed to nothing isn't worth sampling.
    if speeds.forecast(method, plain.size, 0).times.slowest() > best.times.slowest() { continue }
    size = sampling.estimate_size(plain, layout, method)
    best = choice.choose(just_send, [best, speeds.forecast(method, plain.size, size)])
  }

  best.method
}

// The methods to compare with the first choice, if there's time. Those that most often beat it
// come first.
pub fn rivals(plain: [u8], layout: Layout, dialect: Dialect) -> List<Method> {
  // An older client is only sent what it can unpack.
  claim dialect.has(:lanes) or not (result.has(:planes) or result.has(:lanes))

  if dialect.has(:lanes) and plain.size / layout.frame_size() >= min_frames_to_try_lanes {
    [:runs, :lanes, :planes, :prediction, :differences]
  } else {
    [:runs, :prediction, :differences]
  }
}

proof fn smaller_is_no_slower(
  speeds: Speeds,
  method: Method,
  plain_size: PieceSize,
  size: PieceSize,
) {
  claim expected_time(speeds, method, plain_size, 0)
    <= expected_time(speeds, method, plain_size, size)
}
