// These tests run the real main at both ends of a slow link, on sensors that hold their readings.
import random
import server/scenarios { read_file_bytes }
import ./lab { Record, Relay, Setup, link_port, with_server }
import ./slow_disk { Counter, Reads }
import /src/packing/layout { Layout, max_piece_size }
import /src/packing/piece { Method }
import /test/sensors
import /test/timing { Report, even }

with scenarios
with Reads = Counter {}, Relay = Record {}

// Returns the bytes received for the file from this frame on, or for all of it. Checks the samples.
fn received_for(file: [u8], speed: Int, first_frame: Int? = none) -> Int {
  (rate, frame_size) = (file.load_le32(24), Int(file.load_le16(32)))
  options = first_frame.map(frame => "--start {(F64(frame) / F64(rate)).to_fixed(9)}") else ""
  var output = ""
  with_server([("lab/a", file)], Setup { link: even(speed), is_punctual: true }, () => {
    output = lab.fetch("a {options} --as b", link_port).stdout
    saved = read_file_bytes("home/b") else panic("it wasn't saved")
    expect saved[44..].starts_with(file[44 + (first_frame else 0) * frame_size..])
  })

  (Report.parse(output) else panic("that's no report")).received
}

test "a tone with six held sensors comes nearly as small as prediction makes it" {
  set_time_limit(120s)
  expect received_for(sensors.tone_and_six(20), 1_000_000, each(none, 48)) <= 6_480_000 / 3
}

test "one held sensor, or steady pulses, come nearly as small as runs make them" {
  set_time_limit(120s)
  is_sensor = each(true, false)
  file = if is_sensor { sensors.one_sensor(600) } else { sensors.pulses(600) }
  expect received_for(file, 250_000, each(none, 160)) <= if is_sensor { 531_000 } else { 720_000 }
}

// ## Any rate, from any start

type Track = sensor | pulses | pulses_in_noise
type Channels = Int where 1 <= it <= 48
type Hold = Int where 1 <= it <= 2000  // frames
type Doublings = Int where 0 <= it <= 5

// What the best of all the methods makes of each piece.
fn smallest_size(samples: [u8], layout: Layout) -> Int {
  samples.chunks(max_piece_size - max_piece_size % layout.frame_size())
    .list()
    .sum(
      plain => Method.all.map(method => piece.pack(plain, layout, method).payload.size).min()
        else panic("there are methods")
    )
}

fn check_sensors(track: Track, has_tone: Bool, layout: Layout, hold: Int, first_frame: Int) {
  (height, frames) = (F64(1 << (8 * layout.width - 3)), 4 * (max_piece_size / layout.frame_size()))
  var rng = random.new(1)
  file = sensors.recording(
    48_000,
    layout.width,
    layout.channels,
    first_frame + frames,
    (frame, channel) => {
      if has_tone and channel == 0 { return height / 10.0 * sensors.tone(frame, 48_000, edit rng) }
      pulse = if frame % hold == 0 { height } else { 0.0 }
      match track {
        :sensor => height * sensors.reading(frame, 48_000, hold, 9 + channel)
        :pulses => pulse
        :pulses_in_noise => pulse + F64(rng.below(3))
      }
    },
  )

  best = 44 + smallest_size(file[44 + first_frame * layout.frame_size()..], layout)
  expect 5 * received_for(file, 50_000, first_frame) <= 6 * best
}

test "on a slow link, held sensors and pulses come within a fifth of the best, at any rate" (
  track: Track,
  has_tone: Bool,
  width: layout.Width,
  channels: Channels,
  hold: Hold,
  doublings: Doublings,
  first_frame: u8,
) {
  set_time_limit(120s)
  check_sensors(track, has_tone, Layout { width, channels }, hold << doublings, first_frame)
}

test "that holds where the best is the form of prediction that isn't sampled" {
  (track, has_tone, width, channels, hold) =
    each((Track.pulses, false, 3, 2, 5), (Track.sensor, true, 2, 40, 480))
  check_sensors(track, has_tone, Layout { width, channels }, hold, 0)
}
