test "samples of each width" {
  bytes: List<u8> = [0xfe, 0xff, 0xff, 0xff, 0x00, 0x00, 0x00, 0x80, 0x01, 0x02, 0x03, 0x04]
  expect read(bytes, Layout { width: 1, channels: 4 }, 3) == [255, 128, 4]
  expect read(bytes, Layout { width: 2, channels: 2 }, 1) == [-1, -32_768, 0x0403]
  expect read(bytes, Layout { width: 3, channels: 2 }, 0) == [-2, 0x01_8000]
  expect read(bytes, Layout { width: 4, channels: 1 }, 0) == [-2, -0x8000_0000, 0x0403_0201]
}
