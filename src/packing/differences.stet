// Turns a track into the steps from each sample to the next, which are small if it moves slowly.
// The arithmetic wraps, so that the step between any two samples fits in 32 bits.
must not panic

pub fn steps_of(track: [i32]) -> List<i32> {
  require track.size >= 1

  List.filled_by(track.size - 1, i => track[i + 1] -% track[i])
}

pub fn track_of(first: i32, steps: [i32]) -> List<i32> {
  require steps.size < 1 << 32
  claim result.size == steps.size + 1

  var track = List.filled(steps.size + 1, first), sample = first
  for i, step in steps {
    sample +%= step
    track[i + 1] = sample
  }

  track
}
