fn fixed(numbers: [i32]) -> List<u8> {
  var writer = Writer.new()
  write_fixed(edit writer, numbers)
  writer.finish()
}

fn from_fixed(bytes: [u8], count: PieceSize) -> List<i32> {
  var reader = low_bits.reader(bytes)
  read_fixed(edit reader, count)
}

test "fixed widths, worked by hand" {
  // The codes are 6, 1 and 4, which take three bits each.
  expect fixed([3, -1, 2]) == [0b10_000011, 0b0_100_001_1]
  expect fixed([0, 0, 0]) == [0]
}

test "every fixed width reads back, at the edges of a block" {
  for width in 1..=32 {
    for count in [1, block_size - 1, block_size, block_size + 1] {
      numbers = List.filled_by(count, i => i32(-(1 << (width - 1)) / (i % 3 + 1)))
      expect from_fixed(fixed(numbers), count) == numbers
    }
  }
}

test "an impossible width, or too few bits, is refused" {
  expect from_fixed([33, 0, 0, 0, 0, 0], 1) fails Damaged {}
  expect from_fixed([3], 1) fails cursor.Error { .. }
}
