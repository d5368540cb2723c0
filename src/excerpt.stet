// An excerpt, as the file that a client is to save: a header, the chosen samples and any padding.
// That file is never stored. Any part of it is worked out from the recording when it's needed.
import ./outline { Outline }
import ./packing/layout { Layout, Width, max_piece_size }
import ./protocol { Stretch }
import ./selection { Channel, ChannelList, Misfit, Selection }
import ./wav { Format, Samples }

// No more is read from the recording at once, however few of its channels are kept.
const max_read_size = max_piece_size

// A read can take 30 s, and a client waits five minutes for a piece.
const max_reads_per_piece = 8

// The frames from `first` up to `end`, in `channels` or else in all of them.
pub type Excerpt {
  pub readonly source: Samples,
  first: Size,
  end: Size,
  channels: ChannelList?,
  layout: Layout,
  header: List<u8>,
} where first < end <= source.frames

pub fn Excerpt.of(source: Samples, asked: Selection) -> Excerpt fails Misfit {
  spec from = asked.start.frame_in(source.length())
  spec until = asked.end.frame_in(source.length())
  spec has_channels = if asked.channels is some(list) {
    every channel in list { channel <= source.format.layout.channels }
  }

  // It's what was asked for, and is only refused if the recording doesn't have that.
  claim succeeds == (from < until and has_channels)
  claim if succeeds {
    result.source == source
      and result.first == from
      and result.end == until
      and result.channels == asked.channels
  }

  Layout { width, channels: count } = source.format.layout
  if asked.channels is some(list) and list.any(channel => channel > count) {
    fail Misfit.no_channel(count)
  }

  (first, end) = (asked.start.frame_in(source.length()), asked.end.frame_in(source.length()))
  if end <= first { fail Misfit.no_frames(source.length()) }
  layout = Layout { width, channels: asked.channels?.size else count }
  header = Format { ..source.format, layout }.header((end - first) * layout.frame_size())
  Excerpt { source, first, end, channels: asked.channels, layout, header }
}

pub fn Excerpt.stretch(self) -> Stretch {
  Stretch { first: @first, end: @end, rate: @source.format.rate, channels: @layout.channels }
}

fn Excerpt.data_size(self) -> Size { (@end - @first) * @layout.frame_size() }

fn Excerpt.frames_per_read(self) -> Size { max_read_size / @source.format.layout.frame_size() }

pub fn Excerpt.outline(self) -> Outline {
  end = @header.size + @data_size()
  Outline.around(
    @header.size,
    end,
    end + @data_size() % 2,
    @layout,
    max_reads_per_piece * @frames_per_read(),
  )
}

// Fills `bytes` from position `at` in the excerpt. `read_source` does the same for the recording.
pub fn Excerpt.read<E>(self, at: Size, edit bytes: [u8], read_source: fn(Size, edit [u8]) fails E) {
  var done = 0, frames = List<u8>(), picked = List<u8>()
  if at < @header.size {
    done = min(@header.size - at, bytes.size)
    bytes[..done].copy_from(@header[at..at + done])
  }

  (frame_size, source_frame_size) = (@layout.frame_size(), @source.format.layout.frame_size())
  padding_at = min(@header.size + @data_size() - at, bytes.size)
  while done < padding_at {
    into_data = at + done - @header.size
    (frame, skipped) = (@first + into_data / frame_size, into_data % frame_size)
    from = @source.start + frame * source_frame_size
    channels = @channels else {
      read_source(from + skipped, edit bytes[done..padding_at])
      break
    }

    count = min((skipped + padding_at - done).ceil_div(frame_size), @frames_per_read())
    frames.truncate(count * source_frame_size)
    frames.grow_to(count * source_frame_size, 0)
    read_source(from, edit frames)
    pick(frames, @source.format.layout, channels, edit picked)
    size = min(picked.size - skipped, padding_at - done)
    bytes[done..done + size].copy_from(picked[skipped..skipped + size])
    done += size
  }

  bytes[padding_at..].fill(0)
}

fn pick(frames: [u8], layout: Layout, channels: [Channel], edit picked: List<u8>) {
  // A copy is only quick if its size is a constant.
  match layout.width {
    1 => pick_samples(frames, 1, layout.channels, channels, edit picked)
    2 => pick_samples(frames, 2, layout.channels, channels, edit picked)
    3 => pick_samples(frames, 3, layout.channels, channels, edit picked)
    4 => pick_samples(frames, 4, layout.channels, channels, edit picked)
  }
}

inline fn pick_samples(
  frames: [u8],
  width: Width,
  out_of: layout.Channels,
  channels: [Channel],
  edit picked: List<u8>,
) {
  count = frames.size / (width * out_of)
  picked.truncate(count * channels.size * width)
  picked.grow_to(count * channels.size * width, 0)
  for slot, channel in channels {
    for frame in 0..count {
      (to, from) = ((frame * channels.size + slot) * width, (frame * out_of + channel - 1) * width)
      picked[to..to + width].copy_from(frames[from..from + width])
    }
  }
}
