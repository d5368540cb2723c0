// Prediction in lanes. Each track is guessed by its trend or by its resonances, whichever suits it,
// and only the misses are written. lane_format.stet has the format.
must not panic

import cursor/low_bits
import ../bit_codes { Damaged, from_code, to_code }
import ../fields { field, has_field }
import ../layout { Layout, Width, max_piece_size }
import ./blocks { Placing, Reader, Writer }
import ./fitting { Fit }
import ./grid { Grid, are_samples, frames_in_lane }
import ./guesser { Guesser }
import ./lane_format {
  describes, dial_at, dial_offset, dials_at, first_marks, has_dials, has_dials_before,
  has_lane_dials, has_opening, header_size, marks_after_dials, marks_after_opening, new_guesser,
  places_at, predictor_bits, section_size, stage_count_bits, stages_at, steps_end, stream_start,
  track_end, tracks_end, tuned_steps_end,
}
import ./resonance { Dials, dial_bits, order }
import ./rows { Block, block_size, lanes, zeros }
import ./stream { Site, Stream, read_bits }
import ./stretches { Source, low_bytes }
import ./trend { max_places }
import ./trials { Trial, trial_steps }

// ## Packing

// `grid` and `writer` are only scratch space. A payload that's longer than any piece is never sent.
pub fn pack(
  plain: [u8],
  layout: Layout,
  edit grid: Grid,
  edit writer: Writer,
  edit payload: List<u8>,
) {
  spec source = Source { plain, layout }
  require layout.frame_size() <= plain.size <= max_piece_size
  claim payload.size > max_piece_size or describes(payload, source)

  grid.load(plain, layout, frames_in_lane(plain.size, layout))
  writer.clear()
  spec empty = writer
  for channel in 0..layout.channels {
    invariant every placing: Placing {
      if writer.is_in(placing) {
        tracks_end(placing.data, empty.marks(placing), source, 0)
          == tracks_end(placing.data, writer.marks(placing), source, channel)
      }
    }

    write_track(edit writer, grid, channel, proof_only(source))
  }

  join(writer.streams, edit payload)
  proof if payload.size <= max_piece_size {
    placing = placing_of(payload)
    prove writer.is_in(placing)
    prove empty.marks(placing) == first_marks(payload[..header_size])
    prove lane_format.are_last_marks(payload[..header_size], writer.marks(placing))
  }
}

spec fn placing_of(payload: [u8]) -> Placing {
  opaque

  require payload.size >= header_size
  claim result.data == payload and every lane in 0..lanes {
    result.starts[lane] == stream_start(payload[..header_size], lane)
  }

  var starts = [0; lanes]
  for lane in 0..lanes { starts[lane] = stream_start(payload[..header_size], lane) }

  Placing { data: payload, starts }
}

// Whether the header gives the first few streams their places, and they're there.
spec fn has_streams(payload: [u8], header: [u8], streams: [Stream], count: Int) -> Bool {
  count <= streams.size and payload.size == stream_start(header, count) and every lane in 0..count {
    appears_at(payload, streams[lane].written(), stream_start(header, lane))
      and stream_start(header, lane + 1)
        == stream_start(header, lane) + streams[lane].written().size
  }
}

fn join(streams: [Stream], edit payload: List<u8>) {
  require streams.size == lanes
  claim payload.size >= header_size
  claim payload.size > max_piece_size
    or has_streams(payload, payload[..header_size], streams, lanes)

  payload.clear()
  for lane, out in streams {
    invariant payload.size == 4 * lane and every k in 0..lane {
      payload.load_le32(4 * k) == u32.wrap(streams[k].written().size)
    }

    payload.put_le32(u32.wrap(out.written().size))
  }

  spec header = payload
  for lane, out in streams {
    invariant payload.size >= header_size and payload[..header_size] == header
    invariant payload.size > max_piece_size or has_streams(payload, header, streams, lane)

    payload.extend(out.written())
  }
}

spec fn is_grid_of(grid: Grid, source: Source) -> Bool {
  grid.has(source) and grid.frames == source.frames() and grid.layout == source.layout
}

fn write_track(edit writer: Writer, grid: Grid, channel: Int, source: ProofOnly<Source>) {
  require 0 <= channel < grid.layout.channels, grid.frames >= 1
  proved require is_grid_of(grid, source)
  claim every placing: Placing {
    if writer.is_in(placing) {
      (old writer).is_in(placing)
        and track_end(placing.data, (old writer).marks(placing), source, channel)
          == writer.marks(placing)
    }
  }

  count = grid.frames - 1
  places = if count >= trial_steps and Trial.of(grid, channel).predictor is :by_trend(chosen) {
    chosen
  } else {
    0
  }

  write_opening(edit writer, grid, channel, places, source)
  var guesser = new_guesser(places), block = [zeros; block_size]
  for index in 0..count.ceil_div(block_size) {
    invariant every placing: Placing {
      if writer.is_in(placing) {
        (old writer).is_in(placing)
          and track_end(placing.data, (old writer).marks(placing), source, channel) == steps_end(
            placing.data,
            writer.marks(placing),
            guesser,
            source,
            channel,
            index * block_size,
          )
      }
    }

    first = index * block_size
    if has_dials_before(guesser, first) {
      fit = fitting.fit(grid, channel, first, min(section_size, count - first), order)
      write_dials(edit writer, fit)
      guesser.tune(fit.dials)
    }

    write_steps(edit writer, edit guesser, grid, channel, first, edit block, source)
  }
}

inline fn write_opening(
  edit writer: Writer,
  grid: Grid,
  channel: Int,
  places: Int,
  source: ProofOnly<Source>,
) {
  require 0 <= channel < grid.layout.channels, grid.frames >= 1, 0 <= places <= max_places
  proved require is_grid_of(grid, source)
  claim every placing: Placing {
    if writer.is_in(placing) {
      marks = (old writer).marks(placing)
      (old writer).is_in(placing)
        and has_opening(placing.data, marks, source, channel)
        and places_at(placing.data, marks, source) == places
        and writer.marks(placing) == marks_after_opening(marks, grid.layout.width)
    }
  }

  bits = 8 * grid.layout.width
  samples = grid.samples(channel, 0)
  for lane, sample in samples {
    invariant every k in 0..lane {
      has_put(writer.streams[k], (old writer.streams)[k], source.sample(channel, k, 0), bits)
    }

    proof low_bytes_are_low_bits(sample, grid.layout.width)
    writer.streams[lane].put(sample, bits)
  }

  writer.streams[0].put(u64(places), predictor_bits)
}

spec fn has_put(out: Stream, before: Stream, value: u64, count: Int) -> Bool {
  out.length() == before.length() + count and every site: Site {
    if out.is_in(site) {
      before.is_in(site) and has_field(site.data, before.end(site), count, value)
    }
  }
}

proof fn low_bytes_are_low_bits(word: u32, width: Width) {
  claim u64(low_bytes(word, width)) == u64(word) & low_bits.low_mask(8 * width)
  claim u64(low_bytes(word, width)) & low_bits.low_mask(8 * width) == low_bytes(word, width)
}

// Writes one block, from frame `first` on.
inline fn write_steps(
  edit writer: Writer,
  edit guesser: Guesser,
  grid: Grid,
  channel: Int,
  first: Int,
  edit block: Block,
  source: ProofOnly<Source>,
) {
  require 0 <= channel < grid.layout.channels, 0 <= first < grid.frames - 1
  proved require is_grid_of(grid, source)
  claim every placing: Placing {
    if writer.is_in(placing) {
      (old writer).is_in(placing)
        and tuned_steps_end(
          placing.data,
          (old writer).marks(placing),
          old guesser,
          source,
          channel,
          first,
        )
          == steps_end(
            placing.data,
            writer.marks(placing),
            guesser,
            source,
            channel,
            first + block_size,
          )
    }
  }

  size = min(block_size, grid.frames - 1 - first)
  grid.read_steps(channel, first, edit block[..size])
  guesser.encode(edit block[..size])
  if size < block_size { block[size] = zeros }
  writer.write(block, size)
}

fn write_dials(edit writer: Writer, fit: Fit) {
  proved require fit.can_be_sent()
  claim every placing: Placing {
    if writer.is_in(placing) {
      marks = (old writer).marks(placing)
      (old writer).is_in(placing)
        and has_dials(placing.data, marks)
        and dials_at(placing.data, marks) == fit.dials
        and writer.marks(placing) == marks_after_dials(placing.data, marks)
    }
  } by {
    prove every lane in 0..lanes {
      are_dials(placing.data, (old writer.streams)[lane].end(placing.site(lane)), fit, lane, order)
    }
  }

  for lane in 0..lanes {
    invariant every k in 0..lane {
      has_put_dials(writer.streams[k], (old writer.streams)[k], fit, k)
    }

    put_dials(edit writer.streams[lane], fit, lane)
  }
}

spec fn are_dials(data: [u8], at: Int, fit: Fit, lane: rows.Lane, count: Int) -> Bool {
  stages_at(data, at) == fit.stages[lane]
    and every stage in 0..min(count, order) { dial_at(data, at, stage) == fit.dials[stage][lane] }
}

spec fn has_put_dials(out: Stream, before: Stream, fit: Fit, lane: rows.Lane) -> Bool {
  out.length() == before.length() + dial_offset(fit.stages[lane]) and every site: Site {
    if out.is_in(site) {
      before.is_in(site)
        and has_lane_dials(site.data, before.end(site))
        and are_dials(site.data, before.end(site), fit, lane, order)
    }
  }
}

inline fn put_dials(edit out: Stream, fit: Fit, lane: rows.Lane) {
  proved require fit.can_be_sent()
  claim has_put_dials(out, old out, fit, lane)

  out.put(fit.stages[lane], stage_count_bits)
  for stage, notches in fit.dials.first_items(fit.stages[lane]) {
    invariant out.length() == (old out).length() + dial_offset(stage)
    invariant every site: Site {
      if out.is_in(site) {
        (old out).is_in(site)
          and low_bits.has_bits_at(site.data, (old out).end(site), dial_offset(stage))
          and are_dials(site.data, (old out).end(site), fit, lane, stage)
      }
    }

    proof notch_fits(notches[lane], stage)
    out.put(to_code(notches[lane]), dial_bits(stage))
  }
}

proof fn notch_fits(notch: i32, stage: Int) {
  require 0 <= stage < order, fitting.is_notch(notch, stage)
  claim from_code(u32.wrap(u64(to_code(notch)) & low_bits.low_mask(dial_bits(stage)))) == notch
}

// ## Unpacking

pub fn unpack(payload: [u8], layout: Layout, edit grid: Grid, edit plain: [u8]) fails Damaged {
  spec size = old plain.size
  require layout.frame_size() <= plain.size <= max_piece_size
  claim every source: Source {
    if source.is_shaped(size, layout) and describes(payload, source) {
      succeeds and plain == source.plain
    }
  }

  if payload.size < header_size { fail Damaged {} }
  header = payload[..header_size]
  var reader = Reader { positions: zeros }, ends = [0; lanes], end = header_size
  for lane in 0..lanes {
    invariant end == stream_start(header, lane) and reader.modes == zeros
    invariant every k in 0..lane {
      reader.positions[k] == 8 * stream_start(header, k) and ends[k] == stream_start(header, k + 1)
    }

    proof lane_format.streams_are_in_order(header, lane)
    reader.positions[lane] = u32.of(8 * end) else fail Damaged {}
    end += header.load_le32(4 * lane)
    ends[lane] = end
  }

  if end != payload.size { fail Damaged {} }
  grid.reshape(layout, frames_in_lane(plain.size, layout))
  for channel in 0..layout.channels {
    invariant every source: Source {
      if source.is_shaped(size, layout) and describes(payload, source) {
        grid.has_up_to(source, channel, 0)
          and tracks_end(payload, reader.marks(), source, channel)
            == tracks_end(payload, first_marks(header), source, 0)
      }
    }

    read_track(edit reader, payload, edit grid, channel)
  }

  for lane, position in reader.positions {
    if Int(position).ceil_div(8) != ends[lane] { fail Damaged {} }
  }

  grid.restore(edit plain)
}

spec fn is_track_next(
  reader: Reader,
  payload: [u8],
  grid: Grid,
  source: Source,
  channel: Int,
) -> Bool {
  payload.size <= max_piece_size
    and grid.is_ready_for(source, channel)
    and track_end(payload, reader.marks(), source, channel) is not none
}

fn read_track(edit reader: Reader, payload: [u8], edit grid: Grid, channel: Int) fails Damaged {
  require 0 <= channel < grid.layout.channels, grid.frames >= 1
  claim grid.layout == old grid.layout and grid.frames == old grid.frames
  claim every source: Source {
    if is_track_next(old reader, payload, old grid, source, channel) {
      succeeds
        and grid.has_up_to(source, channel + 1, 0)
        and track_end(payload, (old reader).marks(), source, channel) == reader.marks()
    }
  }

  places = read_opening(edit reader, payload, edit grid, channel)
  var guesser = new_guesser(places), block = [zeros; block_size]
  for index in 0..(grid.frames - 1).ceil_div(block_size) {
    invariant every source: Source {
      if is_track_next(old reader, payload, old grid, source, channel) {
        grid.has_up_to(source, channel, min(index * block_size + 1, grid.frames))
          and steps_end(payload, reader.marks(), guesser, source, channel, index * block_size)
            == track_end(payload, (old reader).marks(), source, channel)
      }
    }

    first = index * block_size
    if has_dials_before(guesser, first) { guesser.tune(read_dials(edit reader, payload)) }
    prove every source: Source {
      if is_track_next(old reader, payload, old grid, source, channel) {
        tuned_steps_end(payload, reader.marks(), guesser, source, channel, first)
          == track_end(payload, (old reader).marks(), source, channel)
      }
    }

    read_steps(edit reader, payload, edit guesser, edit grid, channel, first, edit block)
  }
}

// Returns the predictor's places.
inline fn read_opening(edit reader: Reader, payload: [u8], edit grid: Grid, channel: Int) -> Int
    fails Damaged {
  spec marks = (old reader).marks()
  require 0 <= channel < grid.layout.channels, grid.frames >= 1
  claim grid.layout == old grid.layout and grid.frames == old grid.frames
  claim every source: Source {
    if payload.size <= max_piece_size
        and (old grid).is_ready_for(source, channel)
        and has_opening(payload, marks, source, channel) {
      succeeds
        and result == places_at(payload, marks, source)
        and grid.has_up_to(source, channel, 1)
        and reader.marks() == marks_after_opening(marks, source.layout.width)
    }
  }

  bits = 8 * grid.layout.width
  var samples = zeros
  for lane in 0..lanes {
    invariant every k in 0..lane {
      samples[k] == field(payload, marks[k].at, bits)
        and reader.positions[k] == (old reader.positions)[k] +% u32(bits)
    }

    samples[lane] = read_bits(payload, edit reader.positions[lane], bits)
  }

  prove every source: Source {
    if source.layout == grid.layout and has_opening(payload, marks, source, channel) {
      are_samples(samples, source, channel, 0)
    }
  } by {
    prove every k in 0..lanes { samples[k] == source.sample(channel, k, 0) } by {
      low_bytes_are_low_bits(source.sample(channel, k, 0), grid.layout.width)
    }
  }

  grid.set_samples(channel, 0, samples)
  places = Int(read_bits(payload, edit reader.positions[0], predictor_bits))
  if places > max_places { fail Damaged {} }
  places
}

// Reads one block, from frame `first` on.
inline fn read_steps(
  edit reader: Reader,
  payload: [u8],
  edit guesser: Guesser,
  edit grid: Grid,
  channel: Int,
  first: Int,
  edit block: Block,
) fails Damaged {
  require 0 <= channel < grid.layout.channels, 0 <= first < grid.frames - 1
  claim grid.layout == old grid.layout and grid.frames == old grid.frames
  claim every source: Source {
    if are_steps_next(old reader, payload, old guesser, old grid, source, channel, first) {
      succeeds
        and grid.has_up_to(source, channel, min(first + block_size + 1, grid.frames))
        and steps_end(payload, reader.marks(), guesser, source, channel, first + block_size)
          == tuned_steps_end(payload, (old reader).marks(), old guesser, source, channel, first)
    }
  }

  size = min(block_size, grid.frames - 1 - first)
  reader.read(payload, edit block, size)
  guesser.decode(edit block[..size])

  // Having decoded the steps that were encoded, this guesser is in step with the writer's.
  prove every source: Source {
    if are_steps_next(old reader, payload, old guesser, grid, source, channel, first) {
      block[..size] == source.steps(channel, first, size)
        and identical(guesser, (old guesser).after(source.steps(channel, first, size)))
    }
  }

  grid.write_steps(channel, first, block[..size])
}

spec fn are_steps_next(
  reader: Reader,
  payload: [u8],
  guesser: Guesser,
  grid: Grid,
  source: Source,
  channel: Int,
  first: Int,
) -> Bool {
  payload.size <= max_piece_size
    and grid.frames == source.frames()
    and grid.has_up_to(source, channel, first + 1)
    and tuned_steps_end(payload, reader.marks(), guesser, source, channel, first) is not none
}

fn read_dials(edit reader: Reader, payload: [u8]) -> Dials fails Damaged {
  spec marks = (old reader).marks()
  spec are_there = payload.size <= max_piece_size and has_dials(payload, marks)
  claim if are_there {
    succeeds
      and result == dials_at(payload, marks)
      and reader.marks() == marks_after_dials(payload, marks)
  }

  var dials: Dials = [[0; lanes]; order]
  for lane in 0..lanes {
    invariant every stage in 0..order {
      every k in lane..lanes { dials[stage][k] == 0 }
    }

    invariant if are_there {
      every k in 0..lane {
        reader.positions[k] == marks[k].at + dial_offset(stages_at(payload, marks[k].at))
          and every stage in 0..order { dials[stage][k] == dial_at(payload, marks[k].at, stage) }
      }
    }

    read_lane_dials(payload, edit reader.positions[lane], edit dials, lane)
  }

  dials
}

inline fn read_lane_dials(payload: [u8], edit position: u32, edit dials: Dials, lane: rows.Lane)
    fails Damaged {
  spec at = Int(old position)
  spec are_there = payload.size <= max_piece_size and has_lane_dials(payload, at)
  proved require every stage in 0..order { dials[stage][lane] == 0 }
  claim every stage in 0..order {
    every k in 0..lanes { k == lane or dials[stage][k] == (old dials)[stage][k] }
  }

  claim if are_there {
    succeeds
      and position == at + dial_offset(stages_at(payload, at))
      and every stage in 0..order { dials[stage][lane] == dial_at(payload, at, stage) }
  }

  stages = Int(read_bits(payload, edit position, stage_count_bits))
  if stages > order { fail Damaged {} }
  for stage in 0..stages {
    invariant if are_there {
      position == at + dial_offset(stage)
        and every done in 0..stage { dials[done][lane] == dial_at(payload, at, done) }
    }

    dials[stage][lane] = from_code(read_bits(payload, edit position, dial_bits(stage)))
  }
}
