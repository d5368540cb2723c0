// Whichever predictor a track has.
must not panic

import ./resonance { Dials, Resonance }
import ./rows { Row, block_size }
import ./trend { Trend }

pub type Guesser = by_trend(Trend) | by_resonance(Resonance)

// Replaces steps with their codes.
pub inline fn Guesser.encode(edit self, edit rows: [Row]) {
  require rows.size <= block_size
  claim rows == (old self).codes(old rows) and identical(self, (old self).after(old rows))

  match edit self {
    :by_trend(trend) => trend.encode(edit rows)
    :by_resonance(filter) => filter.encode(edit rows)
  }
}

// Replaces codes with their steps, and leaves the predictor as encoding them did.
pub inline fn Guesser.decode(edit self, edit rows: [Row]) {
  require rows.size <= block_size
  claim every steps: [Row] {
    if old rows == (old self).codes(steps) {
      rows == steps and identical(self, (old self).after(steps))
    }
  }

  match edit self {
    :by_trend(trend) => trend.decode(edit rows)
    :by_resonance(filter) => filter.decode(edit rows)
  }
}

pub inline fn Guesser.tune(edit self, dials: Dials) {
  claim identical(self, (old self).tuned(dials))

  if edit self is :by_resonance(filter) { filter.tune(dials) }
}

pub spec fn Guesser.codes(self, steps: [Row]) -> [Row] {
  opaque

  claim result.size == steps.size

  match self {
    :by_trend(trend) => trend.codes(steps)
    :by_resonance(filter) => filter.codes(steps)
  }
}

pub spec fn Guesser.after(self, steps: [Row]) -> Guesser {
  opaque
  match self {
    :by_trend(trend) => :by_trend(trend.after(steps))
    :by_resonance(filter) => :by_resonance(filter.after(steps))
  }
}

pub spec fn Guesser.tuned(self, dials: Dials) -> Guesser {
  opaque
  if self is :by_resonance(filter) { :by_resonance(filter.tuned(dials)) } else { self }
}
