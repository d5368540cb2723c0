import random

// Each lane has its own size of number, and its own share of zeros and of clicks.
fn any_block(seed: Int, count: Count) -> [Row; block_size] {
  var rng = random.new(seed), block = [zeros; block_size]
  for lane in 0..lanes {
    width = if rng.below(2) == 0 { rng.below(4) } else { rng.below(33) }
    rarity = 1 << rng.below(5)
    for row in 0..count {
      if rng.below(rarity) == 0 { block[row][lane] = u32(rng.below(1 << width)) }
    }

    if rng.below(4) == 0 {
      block[rng.below(count)][lane] = u32.max_value() >> rng.below(32)
    }
  }

  block
}

test "blocks read back, and use up their streams" (seed: u32, counts: [Count; 3]) {
  var writer = Writer.new()
  for i, count in counts { writer.write(any_block(Int(seed) + i, count), count) }

  var payload = List<u8>(), reader = Reader { positions: zeros }, ends = List<Int>()
  for lane, out in writer.streams {
    reader.positions[lane] = u32(8 * payload.size)
    payload.extend(out.written())
    ends.push(payload.size)
  }

  var block = [zeros; block_size]
  for i, count in counts {
    reader.read(payload, edit block, count)
    expect block[..count] == any_block(Int(seed) + i, count)[..count]
  }

  expect reader.positions.map(position => Int(position).ceil_div(8)) == ends
}

test "a block with few ones, worked by hand" {
  var block = [zeros; block_size], writer = Writer.new()
  block[13][0] = 1
  writer.write(block, block_size)

  // The mode rises by 2, a gap of 13 is one eight and 5, and seven more eights reach the end.
  expect writer.streams[0].written() == [0b1_10_01_100, 0b000000_10, 0b0]
  expect writer.streams[1].written() == [0b1]
}
