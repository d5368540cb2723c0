// Makes the recording that README.md's example shares: a minute of a tone and six sensor tracks.
import io
import /test/timing

fn main() {
  io.make_folders("tmp/lab")
  io.save("tmp/lab/session.wav", timing.tones(60))
}
