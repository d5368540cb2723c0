fn fixed(numbers: [i32]) -> List<u8> {
  var writer = Writer.new()
  write(edit writer, :fixed, numbers)
  writer.finish()
}

fn from_fixed(bytes: [u8], count: PieceSize) -> List<i32> {
  var reader = low_bits.reader(bytes)
  read(edit reader, :fixed, count)
}

test "fixed widths, worked by hand" {
  // The codes are 6, 1 and 4, which take three bits each.
  expect fixed([3, -1, 2]) == [0b10_000011, 0b0_100_001_1]
  expect fixed([0, 0, 0]) == [0]
}

test "every fixed width reads back, at the edges of a block" {
  for width in 1..=32 {
    for count in [1, block_size - 1, block_size, block_size + 1] {
      numbers = List.filled_by(count, i => i32(-(1 << (width - 1)) / (i % 3 + 1)))
      expect from_fixed(fixed(numbers), count) == numbers
    }
  }
}

test "an impossible width, or too few bits, is refused" {
  expect from_fixed([33, 0, 0, 0, 0, 0], 1) fails Damaged {}
  expect from_fixed([3], 1) fails cursor.Error { .. }
}

fn rice(numbers: [i32]) -> List<u8> {
  var writer = Writer.new()
  write(edit writer, :rice, numbers)
  writer.finish()
}

fn from_rice(bytes: [u8], count: PieceSize) -> List<i32> {
  var reader = low_bits.reader(bytes)
  read(edit reader, :rice, count)
}

test "Rice codes, worked by hand" {
  // The codes are 6, 1 and 4, so the shift is 1. They split into 3 and 0, 0 and 1, and 2 and 0.
  expect rice([3, -1, 2]) == [0b00_000010, 0b100_1_1_0_10, 0b0]
  expect rice([0, 0, 0]) == [0]
}

test "Rice codes read back" (numbers: List<i32>) {
  expect from_rice(rice(numbers), numbers.size) == numbers
}

test "a click of any size in a quiet block reads back, and takes few bits" {
  for click in List.filled_by(60, i => i32(i - 30)) + List.filled_by(32, i => i32(-(1 << i))) {
    numbers = List.filled_by(block_size + 1, i => if i == 9 { click } else { i32(0) })
    expect from_rice(rice(numbers), numbers.size) == numbers
    expect rice(numbers).size <= 4 * numbers.size
  }
}

test "an impossible shift, or a Rice code of over 32 bits, is refused" {
  expect from_rice([33, 255, 255, 255, 255, 255], 1) fails Damaged {}
  expect from_rice([32, 1, 0, 0, 0, 0], 1) fails Damaged {}
}
