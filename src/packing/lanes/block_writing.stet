// Writes a block, one part at a time for all lanes.
part of blocks

// If no more of a block's numbers than this aren't 0, it only says where those are.
const max_few = 8

pub type Writer { pub streams: List<Stream>, pub readonly modes: Row = zeros }
  where streams.size == lanes

pub fn Writer.new() -> Writer { Writer { streams: List.filled(lanes, Stream.new()) } }

pub fn Writer.clear(edit self) {
  claim every lane in 0..lanes { @streams[lane].length() == 0 and @modes[lane] == 0 }

  for edit out in @streams { out.clear() }

  @modes = zeros
}

// A payload, and the byte at which each lane's stream begins in it.
pub spec data Placing { data: List<u8>, starts: [Int; lanes] }

pub spec fn Placing.site(self, lane: Lane) -> Site { Site { data: @data, start: @starts[lane] } }

// Whether each stream of the payload begins with all that has been written to it so far.
pub spec fn Writer.is_in(self, placing: Placing) -> Bool {
  every lane in 0..lanes { @streams[lane].is_in(placing.site(lane)) }
}

pub spec fn Writer.marks(self, placing: Placing) -> [Mark] {
  opaque

  claim result.size == lanes
  claim every lane in 0..lanes {
    result[lane] == Mark { at: @streams[lane].end(placing.site(lane)), mode: @modes[lane] }
  }

  range_list(0, lanes)
    .map(lane => Mark { at: @streams[lane].end(placing.site(lane)), mode: @modes[lane] })
}

// Whether a stream is as it was before, and then has one part of a column.
spec fn has_added(out: Stream, before: Stream, column: Column, part: Part) -> Bool {
  every site: Site {
    if out.is_in(site) {
      before.is_in(site) and column.part_end(site.data, before.end(site), part) == out.end(site)
    }
  }
}

spec fn have_added(
  streams: [Stream],
  before: [Stream],
  settings: Settings,
  rows: [Row],
  part: Part,
) -> Bool {
  streams.size == lanes and before.size == lanes and every lane in 0..lanes {
    has_added(streams[lane], before[lane], settings.column(rows, lane), part)
  }
}

// If `count` is odd, the row after the last has to be zeros.
pub simd fn Writer.write(edit self, block: Block, count: Count) {
  spec rows = block[..count]
  proved require count % 2 == 0 or block[count] == zeros
  claim every placing: Placing {
    if @is_in(placing) {
      (old self).is_in(placing)
        and has_block(placing.data, (old self).marks(placing), rows)
        and @marks(placing) == marks_after(placing.data, (old self).marks(placing), rows)
    }
  }

  settings = settings_of(choose_modes(block, count))
  var entries: Entries = [[0; lanes]; block_size / 2]
  capped: Plane = [
    split_half(block, count, settings, 0, edit entries),
    split_half(block, count, settings, 1, edit entries),
  ]
  write_changes(edit @streams, settings, @modes, proof_only(rows))
  @modes = settings.modes
  spec with_changes = @streams
  write_pairs(edit @streams, entries, count, settings, proof_only(rows))
  spec with_pairs = @streams
  write_planes(edit @streams, block, count, settings)
  spec with_planes = @streams
  write_extras(edit @streams, block, count, settings, capped)
  spec with_extras = @streams
  write_few(edit @streams, block, count, settings, capped)
  prove every placing: Placing {
    if @is_in(placing) {
      every lane in 0..lanes {
        (old @streams)[lane].is_in(placing.site(lane))
          and block_format.mark_after(placing.data, (old self).marks(placing)[lane], rows, lane)
            == @marks(placing)[lane]
      }
    }
  } by {
    prove every lane in 0..lanes {
      (old @streams)[lane].is_in(placing.site(lane))
        and block_format.mark_after(placing.data, (old self).marks(placing)[lane], rows, lane)
          == @marks(placing)[lane]
    } by {
      parts_make_a_block(
        [
          (old @streams)[lane],
          with_changes[lane],
          with_pairs[lane],
          with_planes[lane],
          with_extras[lane],
          @streams[lane],
        ],
        settings.column(rows, lane),
        (old @modes)[lane],
        placing.site(lane),
      )
    }
  }
}

proof fn parts_make_a_block(stages: [Stream], column: Column, mode: u32, site: Site) {
  require stages.size == 6, column.suits_mode(), stages[5].is_in(site)
  require has_added(stages[1], stages[0], column, :change(mode)),
    has_added(stages[2], stages[1], column, :pairs)
  require has_added(stages[3], stages[2], column, :planes(32)),
    has_added(stages[4], stages[3], column, :extras)
  require has_added(stages[5], stages[4], column, :few)
  claim stages[0].is_in(site)
  claim block_format.mark_after(
    site.data,
    Mark { at: stages[0].end(site), mode },
    column.rows,
    column.lane,
  ) == Mark { at: stages[5].end(site), mode: column.mode }

  block_format.mode_is_read(site.data, Mark { at: stages[0].end(site), mode }, column)
}

spec fn are_capped(capped: Plane, settings: Settings, rows: [Row]) -> Bool {
  every lane in 0..lanes {
    every row in 0..block_size {
      is_set(capped, lane, row) == settings.column(rows, lane).is_capped(row)
    }
  }
}

spec fn are_indexes(entries: Entries, settings: Settings, rows: [Row], count: Int) -> Bool {
  count <= block_size / 2 and every pair in 0..count {
    every lane in 0..lanes {
      entries[pair][lane] == 256 * Int(settings.book[lane]) + settings.column(rows, lane).pair(pair)
    }
  }
}

// Finds each pair's entry in half a block, and returns which of its high parts are at the cap.
inline fn split_half(
  block: Block,
  count: Count,
  settings: Settings,
  half: Int,
  edit entries: Entries,
) -> Row {
  spec rows = block[..count]
  require 0 <= half < 2
  proved require count % 2 == 0 or block[count] == zeros
  proved require are_indexes(entries, settings, rows, min(half * half_size / 2, (count + 1) / 2))
  claim are_indexes(entries, settings, rows, min((half + 1) * half_size / 2, (count + 1) / 2))
  claim every lane in 0..lanes {
    every j in 0..half_size {
      has_bit32(result[lane], j) == settings.column(rows, lane).is_capped(half * half_size + j)
    }
  }

  var capped = Capped {}
  first = half * half_size / 2
  for pair in first..max(first, min(first + half_size / 2, (count + 1) / 2)) {
    invariant are_indexes(entries, settings, rows, min(pair, (count + 1) / 2))
      and capped.has_seen(2 * (pair - first))
    invariant every lane in 0..lanes {
      every j in 0..2 * (pair - first) {
        has_bit32(capped.marks[lane], j) == settings.column(rows, lane).is_capped(2 * first + j)
      }
    }

    (even, odd) = (highs_of(block[2 * pair], settings), highs_of(block[2 * pair + 1], settings))

    entries[pair] = indexes_of(settings.book, even, odd)
    capped.add(even, settings.cap, proof_only(2 * (pair - first)))
    capped.add(odd, settings.cap, proof_only(2 * (pair - first) + 1))
  }

  capped.marks
}

inline fn highs_of(row: Row, settings: Settings) -> Row {
  claim every k in 0..lanes {
    result[k] == min(row[k] >> shift_of(settings.modes[k]), cap_of(settings.modes[k]))
  }

  var highs = zeros
  for k in 0..lanes {
    highs[k] = min(row[k] >> Int(settings.shift[k] & 31), settings.cap[k])
  }

  highs
}

inline fn indexes_of(book: Row, even: Row, odd: Row) -> [u16; lanes] {
  proved require every k in 0..lanes { book[k] < 8 and even[k] < 16 and odd[k] < 16 }
  claim every k in 0..lanes { result[k] == 256 * Int(book[k]) + 16 * Int(odd[k]) + even[k] }

  var wide = zeros, entry = [u16(0); lanes]
  for k in 0..lanes { wide[k] = (book[k] <<% 8) | (odd[k] <<% 4) | even[k] }
  for k in 0..lanes { entry[k] = u16.wrap(wide[k]) }
  entry
}

inline fn write_changes(
  edit streams: [Stream],
  settings: Settings,
  before: Row,
  rows: ProofOnly<List<Row>>,
) {
  require streams.size == lanes
  claim every lane in 0..lanes {
    has_added(
      streams[lane],
      (old streams)[lane],
      settings.column(rows, lane),
      :change(before[lane]),
    )
  }

  var changes = zeros
  for k in 0..lanes {
    changes[k] = bit_codes.to_code(i32.wrap(settings.modes[k] -% before[k]))
  }

  for lane in 0..lanes { streams[lane].put_gamma(changes[lane]) }
}

inline fn write_pairs(
  edit streams: [Stream],
  entries: Entries,
  count: Count,
  settings: Settings,
  rows: ProofOnly<List<Row>>,
) {
  require streams.size == lanes
  proved require rows.size == count and are_indexes(entries, settings, rows, (count + 1) / 2)
  claim have_added(streams, old streams, settings, rows, :pairs)

  for lane in 0..lanes {
    invariant every k in lane..lanes { streams[k] == (old streams)[k] }
    invariant every k in 0..lane {
      has_added(streams[k], (old streams)[k], settings.column(rows, k), :pairs)
    }

    if settings.modes[lane] < first_paired { continue }
    spec column = settings.column(rows, lane)
    prove every pair in 0..(count + 1) / 2 {
      column.pair_codes()[pair] == books.codes[entries[pair][lane] & 0x7ff]
        and stream.is_short(column.pair_codes()[pair])
    } by {
      block_format.pair_has_code(column, pair, 0)
    }

    streams[lane].put_short_codes(
      (count + 1) / 2,
      proof_only(column.pair_codes()),
      pair => books.codes[entries[pair][lane] & 0x7ff],
    )
  }
}

// Writes every number's lowest bit, then every number's next, and so on up to the shift.
inline fn write_planes(edit streams: [Stream], block: Block, count: Count, settings: Settings) {
  spec numbers = block[..count]
  require streams.size == lanes
  claim have_added(streams, old streams, settings, numbers, :planes(32))

  for place in 0..Int(largest_of(settings.shift) & 31) {
    invariant have_added(streams, old streams, settings, numbers, :planes(place))

    plane = rows.plane_of(block, count, place)
    var left = lanes_where(k => settings.shift[k] > u32(place))
    while left != 0 {
      invariant every k in 0..64 {
        not has_bit(left, k) or (k < lanes and settings.shift[k] > place)
      }

      invariant every k in 0..lanes {
        has_added(
          streams[k],
          (old streams)[k],
          settings.column(numbers, k),
          :planes(if has_bit(left, k) { place } else { place + 1 }),
        )
      }

      lane = take_lane(edit left)
      spec before = streams[lane]
      put_plane(
        edit streams[lane],
        plane[0][lane],
        plane[1][lane],
        count,
        proof_only(settings.column(numbers, lane)),
        proof_only(place),
      )
      proof planes_join(
        (old streams)[lane],
        before,
        streams[lane],
        settings.column(numbers, lane),
        place,
      )
    }
  }
}

spec fn has_added_plane(out: Stream, before: Stream, column: Column, place: Int) -> Bool {
  out.length() == before.length() + column.rows.size and every site: Site {
    if out.is_in(site) {
      before.is_in(site) and column.has_plane(site.data, before.end(site), place)
    }
  }
}

proof fn planes_join(first: Stream, before: Stream, out: Stream, column: Column, place: Int) {
  require 0 <= place < shift_of(column.mode),
    has_added(before, first, column, :planes(place)),
    has_added_plane(out, before, column, place)
  claim has_added(out, first, column, :planes(place + 1))
}

inline fn put_plane(
  edit out: Stream,
  low: u32,
  high: u32,
  count: Count,
  column: ProofOnly<Column>,
  place: ProofOnly<Int>,
) {
  proved require column.rows.size == count
  proved require every row in 0..count {
    has_bit32(if row < half_size { low } else { high }, row % half_size)
      == has_bit32(column.number(row), place)
  }

  claim has_added_plane(out, old out, column, place)

  out.put(low, min(count, half_size))
  if count > half_size { out.put(high, count - half_size) }
  prove every site: Site {
    if out.is_in(site) {
      (old out).is_in(site) and column.has_plane(site.data, (old out).end(site), place)
    }
  } by {
    at = (old out).end(site)
    half_is_bits(site.data, at, min(count, half_size), low)
    if count > half_size {
      half_is_bits(site.data, at + half_size, count - half_size, high)
    }
  }
}

proof fn half_is_bits(data: [u8], at: Int, count: Int, half: u32) {
  require 0 <= count <= 32, has_field(data, at, count, half)
  claim every bit in at..at + count { low_bits.bit_at(data, bit) == Int(has_bit32(half, bit - at)) }

  fields.field_is_bits(data, at, count, half)
}

// Says how far beyond its cap each high part is that reached it.
inline fn write_extras(
  edit streams: [Stream],
  block: Block,
  count: Count,
  settings: Settings,
  capped: Plane,
) {
  spec rows = block[..count]
  require streams.size == lanes
  proved require are_capped(capped, settings, rows)
  claim have_added(streams, old streams, settings, rows, :extras)

  var left = lanes_with_extras(settings, capped)
  prove every lane in 0..lanes {
    has_bit(left, lane)
      or has_added(streams[lane], streams[lane], settings.column(rows, lane), :extras)
  } by {
    if settings.modes[lane] >= first_paired {
      no_extras_are_added(streams[lane], settings.column(rows, lane))
    }
  }

  while left != 0 {
    invariant every k in 0..64 {
      not has_bit(left, k) or (k < lanes and settings.modes[k] >= first_paired)
    }

    invariant every k in 0..lanes {
      if has_bit(left, k) {
        streams[k] == (old streams)[k]
      } else {
        has_added(streams[k], (old streams)[k], settings.column(rows, k), :extras)
      }
    }

    lane = take_lane(edit left)
    put_extras(edit streams[lane], block, count, settings, lane, bits_of(capped, lane))
  }
}

proof fn no_extras_are_added(out: Stream, column: Column) {
  require column.rows.size <= block_size, every row in 0..block_size { not column.is_capped(row) }
  claim has_added(out, out, column, :extras)

  prove every site: Site {
    column.extras_end(site.data, out.end(site), 0) == out.end(site)
  }
}

inline fn put_extras(
  edit out: Stream,
  block: Block,
  count: Count,
  settings: Settings,
  lane: Lane,
  capped: u64,
) {
  spec column = settings.column(block[..count], lane)
  proved require column.is_paired()
    and every row in 0..block_size { has_bit(capped, row) == column.is_capped(row) }
  claim has_added(out, old out, column, :extras)

  var left = capped
  spec var next = 0
  while left != 0 {
    invariant 0 <= next <= block_size and every row in 0..block_size {
      has_bit(left, row) == (row >= next and column.is_capped(row))
    }

    invariant every site: Site {
      if out.is_in(site) {
        (old out).is_in(site)
          and column.extras_end(site.data, (old out).end(site), 0)
            == column.extras_end(site.data, out.end(site), next)
      }
    }

    row = take_bit(edit left)
    prove every site: Site {
      column.extras_end(site.data, out.end(site), next)
        == column.extras_end(site.data, out.end(site), row)
    } by {
      block_format.uncapped_rows_have_no_extras(column, site.data, out.end(site), next, row)
    }

    extra = (block[row][lane] >> Int(settings.shift[lane] & 31)) -% settings.cap[lane]
    out.put_gamma(extra)
    spec next = row + 1
  }

  prove every site: Site {
    column.extras_end(site.data, out.end(site), next) == out.end(site)
  } by {
    block_format.uncapped_rows_have_no_extras(column, site.data, out.end(site), next, block_size)
  }
}

inline fn write_few(
  edit streams: [Stream],
  block: Block,
  count: Count,
  settings: Settings,
  capped: Plane,
) {
  spec rows = block[..count]
  require streams.size == lanes
  proved require are_capped(capped, settings, rows)
  claim have_added(streams, old streams, settings, rows, :few)

  var left = lanes_with_few(settings)
  while left != 0 {
    invariant every k in 0..64 {
      not has_bit(left, k) or (k < lanes and all_zeros < settings.modes[k] < first_paired)
    }

    invariant every k in 0..lanes {
      if has_bit(left, k) {
        streams[k] == (old streams)[k]
      } else {
        has_added(streams[k], (old streams)[k], settings.column(rows, k), :few)
      }
    }

    lane = take_lane(edit left)
    put_few(edit streams[lane], block, count, settings.modes[lane], lane, bits_of(capped, lane))
  }
}

inline fn put_few(
  edit out: Stream,
  block: Block,
  count: Count,
  mode: u32,
  lane: Lane,
  nonzero: u64,
) {
  spec column = Column { rows: block[..count], lane, mode }
  proved require all_zeros < mode < first_paired
    and every row in 0..block_size { has_bit(nonzero, row) == column.is_capped(row) }
  claim has_added(out, old out, column, :few)

  var left = nonzero, next = 0
  while left != 0 {
    invariant 0 <= next <= count and every row in 0..block_size {
      has_bit(left, row) == (row >= next and column.number(row) != 0)
    }

    invariant every site: Site {
      if out.is_in(site) {
        (old out).is_in(site)
          and column.few_end(site.data, (old out).end(site), 0, 0)
            == column.few_end(site.data, out.end(site), next, next)
      }
    }

    row = take_bit(edit left)
    prove every site: Site {
      column.few_end(site.data, out.end(site), next, next)
        == column.few_end(site.data, out.end(site), next, row)
    } by {
      block_format.zeros_make_a_gap(column, site.data, out.end(site), next, next, row)
    }

    put_gap(edit out, (row - next) & (block_size - 1))
    if mode == few_spikes { out.put_gamma(block[row][lane] -% 1) }
    next = row + 1
  }

  prove every site: Site {
    column.few_end(site.data, out.end(site), next, next)
      == block_format.zeros_end(site.data, out.end(site), (count - next + 7) / 8)
  } by {
    block_format.zeros_make_a_gap(column, site.data, out.end(site), next, next, count)
  }

  if next < count { out.put(0, (count - next + 7) >> gap_bits) }
}

inline fn put_gap(edit out: Stream, gap: masks.Lane64) {
  spec bits = u64(2 * gap + 1) <<% (gap >> gap_bits)
  claim every site: Site {
    if out.is_in(site) {
      (old out).is_in(site)
        and block_format.gap_end(site.data, (old out).end(site), gap) == out.end(site)
    }
  } by {
    fields.value_splits(site.data, (old out).end(site), gap / 8 + 1, gap_bits, bits)
    prove bits & low_mask(gap / 8 + 1) == (u64(1) << (gap / 8)) & low_mask(gap / 8 + 1)

    prove (bits >> (gap / 8 + 1)) & 7 == gap % 8
  }

  out.put(u64(2 * gap + 1) <<% (gap >> gap_bits), (gap >> gap_bits) + 1 + gap_bits)
}

// A mode only has to be roughly right, since any that's paired can write any numbers.
inline fn choose_modes(block: Block, count: Count) -> Row {
  claim every lane in 0..lanes {
    Column { rows: block[..count], lane, mode: result[lane] }.suits_mode()
  }

  var sum = zeros, largest = zeros, nonzero = zeros
  for i, row in block[..count] {
    invariant every done in 0..i {
      every lane in 0..lanes { block[done][lane] <= largest[lane] }
    }

    for k in 0..lanes {
      sum[k] +%= row[k]
      largest[k] = max(largest[k], row[k])
      nonzero[k] +%= min(row[k], 1)
    }
  }

  var modes = zeros
  scale = F32(block_size) / F32(count)
  few = u32.wrap(max_few * count / block_size)
  for k in 0..lanes {
    // One click shouldn't set the mode, and a sum of very large numbers has wrapped.
    usual =
      min(sum[k], (sum[k] -% largest[k]) +% ((sum[k] -% largest[k]) >> 2) +% (largest[k] >> 4))
    total = if largest[k] >= 1 << 25 {
      F32(i32(largest[k] >> 1)) * 32.0
    } else {
      F32(i32.wrap(usual)) * scale
    }

    // A float's top bits are twice its logarithm, plus 254.
    level = (if total < 64.0 { max(total, 12.0) } else { total + 32.0 }).bits() >> 22
    paired = level -% if total < 64.0 { 261 - first_paired } else { 267 - first_shifted }
    sparse: u32 = if largest[k] > 1 {
      few_spikes
    } else if largest[k] == 1 {
      few_ones
    } else {
      all_zeros
    }

    modes[k] = if nonzero[k] <= few { sparse } else { min(max(paired, first_paired), max_mode) }
  }

  modes
}
