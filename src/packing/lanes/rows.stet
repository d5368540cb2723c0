// Rows of 16 numbers, which a `simd fn` works on as vectors, and blocks of such rows.
must not panic

import masks

pub const lanes = 16
pub type Lane = masks.Lane16

// One number for each lane.
pub type Row = [u32; lanes]

pub const zeros: Row = [0; lanes]

pub const block_size = 64
pub const half_size = block_size / 2

pub type Block = [Row; block_size]

// How many of a block's rows are in use.
pub type Count = Int where 1 <= it <= block_size

// A bit for each number of a block: those of its first half, and those of its second.
pub type Plane = [Row; 2]

pub inline fn largest_of(row: Row) -> u32 {
  var largest = u32(0)
  for k in 0..lanes { largest = max(largest, row[k]) }
  largest
}

// ## Sets of lanes

pub inline fn lanes_where(test: fn(Lane) -> Bool) -> u64 { masks.bitmask_x16(test) }

pub inline fn each_lane<E>(chosen: u64, visit: fn(Lane) fails E) {
  each_bit(chosen, bit => visit(bit % lanes))
}

pub inline fn each_bit<E>(mask: u64, visit: fn(masks.Lane64) fails E) {
  var left = mask
  while left != 0 {
    visit(left.trailing_zeros())
    left &= left - 1
  }
}

// ## Planes

pub inline fn bits_of(plane: Plane, lane: Lane) -> u64 {
  u64(plane[0][lane]) | (u64(plane[1][lane]) << half_size)
}

// Collects the bit at one place of every number.
pub inline fn plane_of(block: Block, count: Count, place: masks.Lane32) -> Plane {
  var plane = [zeros; 2]
  for half in 0..2 {
    var bits = zeros
    for i in reverse half * half_size..min((half + 1) * half_size, count) {
      row = block[i]
      for k in 0..lanes {
        bits[k] = bits[k].rotate_left(1) | (row[k] & (u32(1) << place))
      }
    }

    for k in 0..lanes { bits[k] = bits[k].rotate_right(place) }

    plane[half] = bits
  }

  plane
}

pub inline fn add_plane(edit block: Block, count: Count, place: masks.Lane32, plane: Plane) {
  for half in 0..2 {
    var bits = zeros
    for k in 0..lanes { bits[k] = plane[half][k].rotate_left(place) }

    for i in half * half_size..min((half + 1) * half_size, count) {
      var row = block[i]
      for k in 0..lanes {
        row[k] |= bits[k] & (u32(1) << place)
        bits[k] = bits[k].rotate_right(1)
      }

      block[i] = row
    }
  }
}
