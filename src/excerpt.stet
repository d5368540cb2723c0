// An excerpt, as the file that a client is to save: a header, the chosen samples and any padding.
// That file is never stored. Any part of it is worked out from the recording when it's needed.
import ./outline { Outline }
import ./packing/layout { Layout, max_piece_size }
import ./protocol { Stretch }
import ./selection { Channel, ChannelList, Misfit, Selection }
import ./wav { Format, Length, Samples }

// No more is read from the recording at once, however few of its channels are kept.
const max_read_size = max_piece_size

// A read can take 30 s, and a client waits five minutes for a piece.
const max_reads_per_piece = 8

// This much after a recording's samples is taken for its other chunks.
const max_quiet_surplus = 1 << 20

// The frames from `first` up to `end`, in `channels` or else in all of them.
pub type Excerpt {
  pub readonly source: Samples,
  first: Size,
  end: Size,
  channels: ChannelList?,
  layout: Layout,
  header: List<u8>,
  data_size: Size,
}
  claim @first < @end <= @source.frames and @data_size == (@end - @first) * @layout.frame_size()
  claim @layout.width == @source.format.layout.width
  claim if @channels is some(list) {
    @layout.channels == list.size and are_in(list, @source.format.layout.channels)
  } else {
    @layout == @source.format.layout
  }

spec fn are_in(channels: [Channel], count: Int) -> Bool {
  every channel in channels { channel <= count }
}

pub fn Excerpt.of(source: Samples, asked: Selection) -> Excerpt fails Misfit {
  spec from = asked.start.frame_in(source.length())
  spec until = asked.end.frame_in(source.length())
  spec has_channels = if asked.channels is some(list) {
    are_in(list, source.format.layout.channels)
  }

  // It's what was asked for, and is only refused if the recording doesn't have that.
  claim succeeds == (from < until and has_channels)
  claim if succeeds {
    result.source == source
      and result.first == from
      and result.end == until
      and result.channels == asked.channels
  }

  Layout { width, channels: count } = source.format.layout
  if asked.channels is some(list) and list.any(channel => channel > count) {
    fail Misfit.no_channel(count)
  }

  (first, end) = (asked.start.frame_in(source.length()), asked.end.frame_in(source.length()))
  if end <= first { fail Misfit.no_frames(source.length()) }
  layout = Layout { width, channels: asked.channels?.size else count }
  data_size: Size = (end - first) * layout.frame_size()
  header = Format { ..source.format, layout }.header(data_size)
  Excerpt { source, first, end, channels: asked.channels, layout, header, data_size }
}

// Whether a header that says too little could have cost this stretch much. What follows the samples
// may only be reserved space, so the header is believed all the same.
pub fn needs_warning(source: Samples, asked: Selection) -> Bool {
  spec from = asked.start.frame_in(source.length())
  spec until = asked.end.frame_in(source.length())
  claim result == (source.surplus > 1_048_576 and (until == source.frames or until <= from))

  // However many of those bytes are really frames, a stretch with no warning loses at most 1 MiB.
  claim every frames: Size {
    frame_size = source.format.layout.frame_size()
    real_end = asked.end.frame_in(Length { frames, rate: source.format.rate })
    if not result and (frames - source.frames) * frame_size <= source.surplus {
      (real_end - until) * frame_size <= 1_048_576
    }
  }

  (first, end) = (asked.start.frame_in(source.length()), asked.end.frame_in(source.length()))
  source.surplus > max_quiet_surplus and (end == source.frames or end <= first)
}

pub fn Excerpt.stretch(self) -> Stretch {
  Stretch { first: @first, end: @end, rate: @source.format.rate, channels: @layout.channels }
}

// Whether the excerpt can be finished, if its recording's header `now` gives these samples.
pub fn Excerpt.is_still_in(self, now: Samples) -> Bool {
  spec frame_size = now.format.layout.frame_size()

  // Nothing that happens after its last frame stops it, whether the recording grows or is trimmed.
  claim if now.format == @source.format and now.start == @source.start {
    result or now.frames < @end
  }

  // Every frame that's sent is still that frame of the recording, and so isn't from another chunk.
  claim if result {
    now.format == @source.format and every frame in @first..@end {
      frame < now.frames and @place_of(frame - @first) == now.start + frame * frame_size
    }
  }

  now.format == @source.format and now.start == @source.start and now.frames >= @end
}

// Where its last frame ends in the recording's file.
pub fn Excerpt.source_end(self) -> Size {
  @source.start + @end * @source.format.layout.frame_size()
}

fn Excerpt.frames_per_read(self) -> Size { max_read_size / @source.format.layout.frame_size() }

pub fn Excerpt.outline(self) -> Outline {
  end = @header.size + @data_size
  Outline.around(
    @header.size,
    end,
    end + @data_size % 2,
    @layout,
    max_reads_per_piece * @frames_per_read(),
  )
}

// Fills `bytes` from position `at` in the excerpt. `read_source` does the same for the recording.
pub fn Excerpt.read<E>(self, at: Size, edit bytes: [u8], read_source: fn(Size, edit [u8]) fails E) {
  var done = 0, frames = List<u8>(), picked = List<u8>()
  if at < @header.size {
    done = min(@header.size - at, bytes.size)
    bytes[..done].copy_from(@header[at..at + done])
  }

  while done < bytes.size and at + done < @header.size + @data_size {
    offset = at + done - @header.size
    wanted = min(bytes.size - done, @data_size - offset)
    (frame, skipped) = (offset / @layout.frame_size(), offset % @layout.frame_size())
    channels = @channels else {
      read_source(@place_of(0) + offset, edit bytes[done..done + wanted])
      done += wanted
      continue
    }

    count = min((skipped + wanted).ceil_div(@layout.frame_size()), @frames_per_read())
    set_size(edit frames, count * @source.format.layout.frame_size())
    read_source(@place_of(frame), edit frames)
    set_size(edit picked, count * @layout.frame_size())
    pick(frames, count, @source.format.layout, channels, edit picked)
    size = min(picked.size - skipped, wanted)
    bytes[done..done + size].copy_from(picked[skipped..skipped + size])
    done += size
  }

  bytes[done..].fill(0)
}

// Where one of the excerpt's frames begins in the recording's file.
fn Excerpt.place_of(self, frame: Size) -> Size {
  require frame < @end - @first

  @source.start + (@first + frame) * @source.format.layout.frame_size()
}

fn set_size(edit bytes: List<u8>, size: Size) {
  claim bytes.size == size

  bytes.truncate(size)
  bytes.grow_to(size, 0)
}

// Whether a sample of `picked` is that of the same frame in `frames`, and of the channel that was
// listed in its place.
spec fn is_picked(
  picked: [u8],
  frames: [u8],
  from: Layout,
  channels: [Channel],
  frame: Int,
  slot: Int,
) -> Bool {
  to = (frame * channels.size + slot) * from.width
  at = (frame * from.channels + channels[slot] - 1) * from.width
  picked[to..to + from.width] == frames[at..at + from.width]
}

fn pick(frames: [u8], count: Size, from: Layout, channels: [Channel], edit picked: [u8]) {
  proved require frames.size == count * from.frame_size() and are_in(channels, from.channels)
  proved require picked.size == count * channels.size * from.width
  claim every frame in 0..count {
    every slot in 0..channels.size { is_picked(picked, frames, from, channels, frame, slot) }
  }

  // A copy is only quick if its size is a constant.
  match from.width {
    1 => pick_samples(frames, count, Layout { ..from, width: 1 }, channels, edit picked)
    2 => pick_samples(frames, count, Layout { ..from, width: 2 }, channels, edit picked)
    3 => pick_samples(frames, count, Layout { ..from, width: 3 }, channels, edit picked)
    4 => pick_samples(frames, count, Layout { ..from, width: 4 }, channels, edit picked)
  }
}

inline fn pick_samples(
  frames: [u8],
  count: Size,
  from: Layout,
  channels: [Channel],
  edit picked: [u8],
) {
  proved require frames.size == count * from.frame_size() and are_in(channels, from.channels)
  proved require picked.size == count * channels.size * from.width
  claim every frame in 0..count {
    every slot in 0..channels.size { is_picked(picked, frames, from, channels, frame, slot) }
  }

  // A channel at a time is half again as quick as a frame at a time.
  for slot, channel in channels {
    invariant every other in 0..count {
      every earlier in 0..slot { is_picked(picked, frames, from, channels, other, earlier) }
    }

    for frame in 0..count {
      invariant every other in 0..frame { is_picked(picked, frames, from, channels, other, slot) }

      to = (frame * channels.size + slot) * from.width
      at = (frame * from.channels + channel - 1) * from.width
      picked[to..to + from.width].copy_from(frames[at..at + from.width])
    }
  }
}
