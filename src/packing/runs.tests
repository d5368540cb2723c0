test "the format, worked by hand" {
  plain = concat(["xy", "ab".repeat(6), "z"])
  packed: List<u8> = [4, 0, 10, 0, 'x', 'y', 'a', 'b', 1, 0, 0, 0, 'z']
  expect pack(plain, 2) == packed
  expect unpack(packed, 2, 15) == plain
}

type Small = Int where 1 <= it <= 20

test "unpacking undoes packing" (stretches: List<(u8, Small, Small)>, frame_size: Small) {
  var plain = List<u8>()
  for (first, period, count) in stretches {
    for i in 0..period * count { plain.push(first +% u8(i % period)) }
  }

  expect unpack(pack(plain, frame_size), frame_size, plain.size) == plain
}

test "a run, or a stretch without one, may be longer than a count can say" {
  size = each(max_count, max_count + 1, max_count + 2, layout.max_piece_size)
  period = each(1, 251)
  plain = List.filled_by(size, i => u8(i % period))
  packed = pack(plain, 1)
  expect unpack(packed, 1, size) == plain

  // It takes five steps at most. A run's first byte, and a last few, are sent as new bytes.
  expect packed.size <= 5 * counts_size + if period == 1 { 4 } else { size }
}

test "steps that don't make the piece are refused" {
  steps: List<u8> = [1, 0, 3, 0, 7]
  expect unpack(steps, 1, 4) == [7, 7, 7, 7]
  expect unpack(steps, 1, each(3, 5)) is none
  expect unpack(steps, 2, 4) is none  // There's no whole frame to repeat.
  expect unpack(steps[..each(0..5)], 1, 4) is none
}

test "a run is found where a search byte by byte finds it" (
  edits: List<(u8, Small)>,
  frame_size: Small,
  from: u8,
) {
  var plain = List.filled_by(400, i => u8(i % 251))
  for (start, count) in edits.first_items(3) {
    for i in 100 + Int(start)..100 + Int(start) + count { plain[i] = plain[i - frame_size] }
  }

  var at = max(Int(from), frame_size)
  while at < 380 and plain[at..at + min_run] != plain[at - frame_size..at - frame_size + min_run] {
    at += 1
  }

  expect run_start(plain, frame_size, from, 380) == at
}
