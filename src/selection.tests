fn frame_of(time: Str, rate: wav.Rate = 44_100) -> Size {
  (Time.parse(time) else panic("that's no time")).frame_in(Length { frames: 1 << 40, rate })
}

test "a time's frame is the nearest, to the last digit, and a half goes up" {
  expect frame_of("0.5") == 22_050 and frame_of("0.175") == 7718
  expect frame_of("0.17499999999999999") == 7717 and frame_of("0.17499999999999999999") == 7717
  expect frame_of("0.25", 10) == 3 and frame_of("0.35", 10) == 4
  expect frame_of("1.99999999999999999999", 0xffff_ffff) == 2 * 0xffff_ffff
  expect frame_of("2.") == 88_200 and frame_of("{"0".repeat(2000)}2") == 88_200
}

test "a time past the recording means its end, however far past" {
  expect frame_of("9".repeat(each(13, 19, 40, 2000)), each(1, 0xffff_ffff)) == 1 << 40
}

test "a time is digits, with perhaps a point and up to 20 more" {
  time = each(
    "",
    ".",
    ".5",
    "1e3",
    "-1",
    "+1",
    "1.-1",
    "1.+1",
    "1.2.3",
    " 1",
    "1_0",
    "1,5",
    "1.{"0".repeat(21)}",
  )
  expect Selection.of(time, none, none) fails :bad_time
  expect Selection.of(none, time, none) fails :bad_time
}

test "the end has to be after the start" {
  huge = "9".repeat(30)
  for (earlier, later) in [
    ("0", "0.00000000000000000001"),
    ("9.5", "10"),
    ("002", "10"),
    ("1.09", "1.1"),
    ("{huge}0", "{huge}1"),
  ] {
    _ = Selection.of(earlier, later, none)
    expect Selection.of(later, earlier, none) fails :end_too_early
  }

  expect Selection.of("1", each("1", "1.0", "01."), none) fails :end_too_early
  expect Selection.of(none, "0", none) fails :end_too_early
  _ = Selection.of(huge, none, none)
}

test "channels keep their order, and none is 0 or repeated" {
  expect Selection.of(none, none, "3,01").channels == [3, 1]
  for list in ["", "1,", ",1", "1,,2", "1, 2", "-1", "1-3", "1.0", "all"] {
    expect Selection.of(none, none, list) fails :bad_list
  }

  expect Selection.of(none, none, each("0", "1,00")) fails :channel_zero
  expect Selection.of(none, none, each("1,1", "1,2,01", "70000,70000")) fails :repeated_channel
}

test "a channel that no recording has is left for the server to refuse" {
  expect Selection.of(none, none, "1,70000,{"9".repeat(2000)}").channels == [beyond_channels]
}

test "any 85 channels fit, and so do the first 155" {
  (first, count) = each((65_450, 85), (1, 155))
  numbers = List.filled_by(count + 1, i => "{first + i}")
  expect Selection.of(none, none, numbers[..count].join(",")).channels?.size == count
  expect Selection.of(none, none, numbers.join(",")) fails :long_list
}
