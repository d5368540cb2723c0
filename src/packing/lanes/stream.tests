test "gamma codes, worked by hand" {
  var stream = Stream.new()
  for number in [u32(0), 1, 5] { stream.put_gamma(number) }

  expect stream.written() == [0b0_100_0_10_1, 0b1]
}

test "gamma codes and plain bits read back" (numbers: List<u32>) {
  all = (numbers + [0, (1 << 28) - 2, (1 << 28) - 1, u32.max_value()]).repeat(40)
  var stream = Stream.new(), position = u32(0)
  for number in all {
    stream.put_gamma(number)
    stream.put(number, 32)
  }

  for number in all {
    expect read_gamma(stream.written(), edit position) == number
    expect read_bits(stream.written(), edit position, 32) == number
  }

  expect Int(position).ceil_div(8) == stream.written().size
}

test "a gamma code of over 32 bits, or past the end, is refused" {
  var position = u32(0)
  bytes: List<u8> = each([], [0, 0, 0, 0, 3, 0, 0, 0, 0])
  expect read_gamma(bytes, edit position) fails Damaged {}
}
