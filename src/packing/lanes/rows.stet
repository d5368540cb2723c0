// Rows of 16 numbers, which a `simd fn` works on as vectors, and blocks of such rows.
must not panic

import masks

pub const lanes = 16
pub type Lane = masks.Lane16

// One number for each lane.
pub type Row = [u32; lanes]

pub const zeros: Row = [0; lanes]

pub const block_size = 64
pub const half_size = block_size / 2

pub type Block = [Row; block_size]

// How many of a block's rows are in use.
pub type Count = Int where 1 <= it <= block_size

// A bit for each number of a block: those of its first half, and those of its second.
pub type Plane = [Row; 2]

pub inline fn largest_of(row: Row) -> u32 {
  claim (every k in 0..lanes { row[k] <= result }) and any k in 0..lanes { row[k] == result }

  var largest = u32(0)
  for k in 0..lanes { largest = max(largest, row[k]) }
  largest
}

// ## Sets of lanes

pub inline fn lanes_where(test: fn(Lane) -> Bool) -> u64 { masks.bitmask_x16(test) }

// Removes the lowest bit of a mask, and returns which that was.
pub inline fn take_bit(edit mask: u64) -> masks.Lane64 {
  require mask != 0
  claim result == (old mask).trailing_zeros()
    and mask == old mask & (old mask - 1)
    and mask < old mask
  claim has_bit(old mask, result) and every k in 0..result { not has_bit(old mask, k) }
  claim every k in 0..64 { has_bit(mask, k) == (has_bit(old mask, k) and k != result) }

  bit = mask.trailing_zeros()
  mask &= mask - 1
  bit
}

pub inline fn take_lane(edit chosen: u64) -> Lane {
  require chosen != 0

  take_bit(edit chosen) % lanes
}

// ## Planes

pub spec fn is_set(plane: Plane, lane: Lane, row: Int) -> Bool {
  0 <= row < block_size and has_bit32(plane[row / half_size][lane], row % half_size)
}

pub inline fn bits_of(plane: Plane, lane: Lane) -> u64 {
  claim every row in 0..block_size { has_bit(result, row) == is_set(plane, lane, row) }

  u64(plane[0][lane]) | (u64(plane[1][lane]) << half_size)
}

// Collects the bit at one place of every number.
pub inline fn plane_of(block: Block, count: Count, place: masks.Lane32) -> Plane {
  claim every lane in 0..lanes {
    every row in 0..count {
      is_set(result, lane, row) == has_bit32(block[row][lane], place)
    }
  }

  [
    half_plane_of(block, 0, min(half_size, count), place),
    half_plane_of(block, half_size, count, place),
  ]
}

inline fn half_plane_of(block: Block, first: Int, end: Int, place: masks.Lane32) -> Row {
  require 0 <= first, end <= min(first + half_size, block_size)
  claim every lane in 0..lanes {
    every row in first..end {
      has_bit32(result[lane], row - first) == has_bit32(block[row][lane], place)
    }
  }

  var bits = zeros
  for i in reverse first..max(end, first) {
    invariant every lane in 0..lanes {
      every j in 0..half_size {
        has_bit32(bits[lane].rotate_right(place), j)
          == (i + j < end and has_bit32(block[i + j][lane], place))
      }
    }

    spec before = bits
    row = block[i]
    for k in 0..lanes {
      bits[k] = bits[k].rotate_left(1) | (row[k] & (u32(1) << place))
    }

    prove every lane in 0..lanes {
      every j in 0..half_size {
        has_bit32(bits[lane].rotate_right(place), j)
          == (i + j < end and has_bit32(block[i + j][lane], place))
      }
    } by {
      rotation_takes_bit(before[lane], row[lane], place, j)
    }
  }

  for k in 0..lanes { bits[k] = bits[k].rotate_right(place) }
  bits
}

pub inline fn add_plane(edit block: Block, count: Count, place: masks.Lane32, plane: Plane) {
  claim every row in 0..block_size {
    every lane in 0..lanes {
      block[row][lane]
        == with_bit((old block)[row][lane], place, row < count and is_set(plane, lane, row))
    }
  }

  add_half_plane(edit block, 0, min(half_size, count), place, plane[0])
  add_half_plane(edit block, half_size, count, place, plane[1])
}

inline fn add_half_plane(edit block: Block, first: Int, end: Int, place: masks.Lane32, half: Row) {
  require 0 <= first, end <= min(first + half_size, block_size)
  claim every row in 0..block_size {
    every lane in 0..lanes {
      block[row][lane] == with_bit(
        (old block)[row][lane],
        place,
        first <= row < end and has_bit32(half[lane], row - first),
      )
    }
  }

  var bits = zeros
  for k in 0..lanes { bits[k] = half[k].rotate_left(place) }

  for i in first..max(end, first) {
    invariant every lane in 0..lanes { bits[lane] == rotated(half[lane], place, i - first) }
    invariant every row in 0..block_size {
      every lane in 0..lanes {
        block[row][lane] == with_bit(
          (old block)[row][lane],
          place,
          first <= row < i and has_bit32(half[lane], row - first),
        )
      }
    }

    prove every lane in 0..lanes {
      bits[lane].rotate_right(1) == rotated(half[lane], place, i - first + 1)
        and bits[lane] & (u32(1) << place)
          == if has_bit32(half[lane], i - first) { u32(1) << place } else { 0 }
    } by {
      rotation_gives_bit(half[lane], place, i - first)
    }

    var row = block[i]
    for k in 0..lanes {
      row[k] |= bits[k] & (u32(1) << place)
      bits[k] = bits[k].rotate_right(1)
    }

    prove every lane in 0..lanes {
      row[lane] == with_bit(block[i][lane], place, has_bit32(half[lane], i - first))
    }

    block[i] = row
  }
}

pub spec fn with_bit(number: u32, place: masks.Lane32, is_one: Bool) -> u32 {
  if is_one { number | (u32(1) <<% place) } else { number }
}

// The bits of a number that are below `place`.
pub spec fn below(number: u32, place: Int) -> u32 {
  if place <= 0 { 0 } else if place >= 32 { number } else { number & ((u32(1) <<% place) -% 1) }
}

// Adding planes from the lowest builds a number up, whatever is above them.
pub proof fn next_bit_is_added(high: u32, number: u32, place: masks.Lane32) {
  claim with_bit(high | below(number, place), place, has_bit32(number, place))
    == high | below(number, place + 1)
}

spec fn rotated(half: u32, place: masks.Lane32, turns: Int) -> u32 {
  half.rotate_right(turns & 31).rotate_left(place)
}

proof fn rotation_gives_bit(half: u32, place: masks.Lane32, turns: masks.Lane32) {
  claim rotated(half, place, turns).rotate_right(1) == rotated(half, place, turns + 1)

  claim rotated(half, place, turns) & (u32(1) << place)
    == if has_bit32(half, turns) { u32(1) << place } else { 0 }
}

proof fn rotation_takes_bit(bits: u32, number: u32, place: masks.Lane32, j: masks.Lane32) {
  spec before = bits.rotate_right(place)
  claim has_bit32((bits.rotate_left(1) | (number & (u32(1) << place))).rotate_right(place), j)
    == if j == 0 {
      has_bit32(number, place) or has_bit32(before, 31)
    } else {
      has_bit32(before, j - 1)
    }
}
