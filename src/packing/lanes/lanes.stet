// Prediction in lanes. Each track is guessed by its trend or by its resonances, whichever suits it,
// and only the misses are written. PROTOCOL.md has the format.
must not panic

import ../bit_codes { Damaged, from_code, to_code }
import ../layout { Layout, PieceSize, max_piece_size }
import ./blocks { Reader, Writer }
import ./fitting { Fit }
import ./grid { Grid, frames_in_lane }
import ./resonance { Dials, Resonance, dial_bits, order }
import ./rows { Row, block_size, lanes, zeros }
import ./stream { read_bits }
import ./trend { Places, Trend }
import ./trials { Predictor, Trial, trial_steps }

// The first lane says how a track is guessed: by a trend with this many places, or 0 by resonance.
const predictor_bits = 5
const stage_count_bits = 5

// A resonance is fitted anew after this many steps.
const section_size = 22 * block_size

// ## Packing

// `grid` and `writer` are only scratch space.
pub fn pack(
  plain: [u8],
  layout: Layout,
  edit grid: Grid,
  edit writer: Writer,
  edit payload: List<u8>,
) {
  require layout.frame_size() <= plain.size <= max_piece_size

  grid.load(plain, layout, frames_in_lane(plain.size, layout))
  writer.clear()
  for channel in 0..layout.channels { write_track(edit writer, grid, channel) }

  payload.clear()
  for out in writer.streams { payload.put_le32(u32.wrap(out.written().size)) }
  for out in writer.streams { payload.extend(out.written()) }
}

fn write_track(edit writer: Writer, grid: Grid, channel: Int) {
  require 0 <= channel < grid.layout.channels, grid.frames >= 1

  for lane, sample in grid.samples(channel, 0) {
    writer.streams[lane].put(sample, 8 * grid.layout.width)
  }

  count = grid.frames - 1
  predictor = if count >= trial_steps {
    Trial.of(grid, channel).predictor
  } else {
    Predictor.by_resonance
  }

  match predictor {
    :by_trend(places) => {
      writer.streams[0].put(u64(places), predictor_bits)
      var trend = Trend.new(places)
      write_steps(edit writer, grid, channel, 0, count, (edit rows) => trend.encode(edit rows))
    }
    :by_resonance => {
      writer.streams[0].put(0, predictor_bits)
      var filter = Resonance.new()
      for first in 0..count by section_size {
        size = min(section_size, count - first)
        fit = fitting.fit(grid, channel, first, size, order)
        write_dials(edit writer, fit)
        filter.tune(fit.dials)
        write_steps(
          edit writer,
          grid,
          channel,
          first,
          size,
          (edit rows) => filter.encode(edit rows),
        )
      }
    }
  }
}

inline fn write_steps(
  edit writer: Writer,
  grid: Grid,
  channel: Int,
  first: Int,
  count: Int,
  encode: fn(edit [Row]),
) {
  var block = [zeros; block_size]
  for start in 0..count by block_size {
    size = min(block_size, count - start)
    grid.read_steps(channel, first + start, edit block[..size])
    encode(edit block[..size])
    if size < block_size { block[size] = zeros }
    writer.write(block, size)
  }
}

fn write_dials(edit writer: Writer, fit: Fit) {
  for lane in 0..lanes {
    edit out = writer.streams[lane]
    out.put(fit.stages[lane], stage_count_bits)
    for stage, notches in fit.dials.first_items(fit.stages[lane]) {
      out.put(to_code(notches[lane]), dial_bits(stage))
    }
  }
}

// ## Unpacking

pub fn unpack(payload: [u8], layout: Layout, edit grid: Grid, edit plain: [u8]) fails Damaged {
  require layout.frame_size() <= plain.size <= max_piece_size

  var reader = Reader { positions: zeros }, ends = [0; lanes], end = 4 * lanes
  for lane in 0..lanes {
    reader.positions[lane] = u32.of(8 * end) else fail Damaged {}
    end += payload.le32(4 * lane) else fail Damaged {}
    ends[lane] = end
  }

  if end != payload.size { fail Damaged {} }
  grid.reshape(layout, frames_in_lane(plain.size, layout))
  for channel in 0..layout.channels { read_track(edit reader, payload, edit grid, channel) }

  for lane, position in reader.positions {
    if Int(position).ceil_div(8) != ends[lane] { fail Damaged {} }
  }

  grid.restore(edit plain)
}

fn read_track(edit reader: Reader, payload: [u8], edit grid: Grid, channel: Int) fails Damaged {
  require 0 <= channel < grid.layout.channels, grid.frames >= 1

  var samples = zeros
  for lane in 0..lanes {
    samples[lane] = read_bits(payload, edit reader.positions[lane], 8 * grid.layout.width)
  }

  grid.set_samples(channel, 0, samples)
  count = grid.frames - 1
  places = read_bits(payload, edit reader.positions[0], predictor_bits)
  if places > 0 {
    var trend = Trend.new(Places.of(places) else fail Damaged {})
    return read_steps(
      edit reader,
      payload,
      edit grid,
      channel,
      0,
      count,
      (edit rows) => trend.decode(edit rows),
    )
  }

  var filter = Resonance.new()
  for first in 0..count by section_size {
    filter.tune(read_dials(edit reader, payload))
    size = min(section_size, count - first)
    read_steps(
      edit reader,
      payload,
      edit grid,
      channel,
      first,
      size,
      (edit rows) => filter.decode(edit rows),
    )
  }
}

inline fn read_steps(
  edit reader: Reader,
  payload: [u8],
  edit grid: Grid,
  channel: Int,
  first: Int,
  count: Int,
  decode: fn(edit [Row]),
) fails Damaged {
  var block = [zeros; block_size]
  for start in 0..count by block_size {
    size = min(block_size, count - start)
    reader.read(payload, edit block, size)
    decode(edit block[..size])
    grid.write_steps(channel, first + start, block[..size])
  }
}

fn read_dials(edit reader: Reader, payload: [u8]) -> Dials fails Damaged {
  var dials: Dials = [[0; lanes]; order]
  for lane in 0..lanes {
    edit position = reader.positions[lane]
    stages = Int(read_bits(payload, edit position, stage_count_bits))
    if stages > order { fail Damaged {} }
    for stage in 0..stages {
      dials[stage][lane] = from_code(read_bits(payload, edit position, dial_bits(stage)))
    }
  }

  dials
}
