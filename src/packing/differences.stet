// Turns a track into the steps from each sample to the next, which are small if it moves slowly.
// The arithmetic wraps, so that the step between any two samples fits in 32 bits.
must not panic

pub spec fn steps_in(track: [i32]) -> [i32] {
  opaque

  claim result.size == max(track.size - 1, 0)
  claim every i in 0..result.size { result[i] == track[i + 1] -% track[i] }

  range_list(0, max(track.size - 1, 0)).map(i => track[i + 1] -% track[i])
}

pub fn steps_of(track: [i32]) -> List<i32> {
  require track.size >= 1
  claim result == steps_in(track)

  List.filled_by(track.size - 1, i => track[i + 1] -% track[i])
}

pub fn track_of(first: i32, steps: [i32]) -> List<i32> {
  require steps.size < 1 << 32
  claim result.size == steps.size + 1 and result[0] == first
  claim every i in 0..steps.size { result[i + 1] == result[i] +% steps[i] }
  claim every original: [i32] {
    if original.first() == first and steps == steps_in(original) { result == original }
  } by {
    prove every i in 0..original.size { result[i] == original[i] }
  }

  var track = List.filled(steps.size + 1, first), sample = first
  for i, step in steps {
    invariant sample == track[i] and track[0] == first

    sample +%= step
    track[i + 1] = sample
  }

  track
}

pub proof fn every_track_is_restored(track: [i32]) {
  require 1 <= track.size < 1 << 32
  claim track_of(track[0], steps_of(track)) == track
}
