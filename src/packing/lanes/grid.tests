import ../signals
import ../tracks

type Few = Int where 1 <= it <= 9
type Frames = Int where 1 <= it <= 700

test "a lane's steps are those of its stretch of the track, and restore it" (
  width: Width,
  channels: Few,
  count: Frames,
) {
  layout = Layout { width, channels }
  size = count * layout.frame_size()
  plain = copy signals.noise(size)[..size]
  frames = (count + 15) / 16
  grid = Grid.of(plain, layout, frames)
  var rebuilt = Grid.of(plain.reversed(), layout, frames), steps = List.filled(frames - 1, zeros)
  rebuilt.reshape(layout, frames)
  range = 1 << (8 * width)
  for channel in 0..channels {
    track = tracks.read(plain, layout, channel)
    grid.read_steps(channel, 0, edit steps)
    for i, row in steps {
      for lane, step in row {
        at = min(lane * frames, count - frames) + i
        expect i32.wrap(step)
          == (Int(track[at + 1]) - track[at] + range / 2).floor_mod(range) - range / 2
      }
    }

    rebuilt.set_samples(channel, 0, grid.samples(channel, 0))
    rebuilt.write_steps(channel, 0, steps)
  }

  var restored = List.filled(size, u8(7))
  rebuilt.restore(edit restored)
  expect restored == plain
}
