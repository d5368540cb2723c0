// Squeeze or just send: picks the method that keeps a download moving fastest.
must not panic

import ./packing/layout { PieceSize }
import ./packing/piece { Method }
import ./stages { Times }

// What a method is expected to make of a piece.
pub data Forecast { method: Method, size: PieceSize, times: Times }

// Returns the forecast whose slowest stage is quickest, or on a tie the one with less work in all.
// A packing that wouldn't shrink the piece is passed over, since it would be sent plain anyway.
pub fn choose(plain: Forecast, packings: [Forecast]) -> Forecast {
  claim result == plain or (packings.has(result) and result.size < plain.size)
  claim every other in packings {
    if other.size < plain.size { result.times.slowest() <= other.times.slowest() }
  }

  // Nobody waits for packing that costs more than just sending the piece would.
  claim every stage: stages.Stage { result.times.of(stage) <= plain.times.slowest() }

  var best = plain
  for other in packings {
    if other.size < plain.size and is_faster(other.times, best.times) { best = other }
  }

  best
}

fn is_faster(times: Times, rival: Times) -> Bool {
  if times.slowest() == rival.slowest() { return times.total() < rival.total() }
  times.slowest() < rival.slowest()
}
