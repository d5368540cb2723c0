// These tests run the real main at both ends of a slow link, on sensors that hold their readings.
import net
import sim
import server/scenarios { read_file_bytes, run_command }
import ./main
import /test/sensors
import /test/timing { Report, even }

with scenarios

// Returns the bytes received for the file from this frame on, or for all of it. Checks the samples.
fn received_for(file: [u8], speed: Int, first_frame: Int? = none) -> Int {
  sim.set_max_delay(0ms)
  (rate, frame_size) = (file.load_le32(24), Int(file.load_le16(32)))
  options = first_frame.map(frame => "--start {(F64(frame) / F64(rate)).to_fixed(9)}") else ""
  var output = ""
  scenarios.run(
    main.main,
    settings: ["serve", "--listen", "127.0.0.1:8090", "--recordings", "lab"],
    files: [("lab/a", file)],
    beside: () => _ =
      even(speed).relay(net.listen("127.0.0.1", 9000) catch e { panic("{e}") }, 8090),
    () => {
      output = run_command("fetch a {options} --as b --from 127.0.0.1:9000 --into home").stdout
      saved = read_file_bytes("home/b") else panic("it wasn't saved")
      expect saved[44..].starts_with(file[44 + (first_frame else 0) * frame_size..])
    },
  )

  (Report.parse(output.lines().last_items(3).join("\n")) else panic("that's no report")).received
}

test "a tone with six held sensors comes nearly as small as prediction makes it" {
  set_time_limit(120s)
  expect received_for(sensors.tone_and_six(20), 1_000_000, each(none, 48)) <= 6_480_000 / 3
}

test "one held sensor, or steady pulses, come nearly as small as runs make them" {
  set_time_limit(120s)
  is_held = each(true, false)
  file = if is_held { sensors.one_sensor(600) } else { sensors.pulses(600) }
  expect received_for(file, 250_000, each(none, 160)) <= if is_held { 531_000 } else { 720_000 }
}
