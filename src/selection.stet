// What an excerpt is asked for by: two times, and perhaps some channels.
must not panic

import ./packing/layout { Channels }
import ./wav { Length }

const max_places = 20
const parts_per_second: i128 = 100_000_000_000_000_000_000

// No recording lasts this many seconds, or has this channel, so they stand for any higher number.
// That keeps a request short, however many digits were typed.
const beyond_seconds = 1 << 56
const beyond_channels = 65_536

// In characters. With this many, the longest request still fits in a line.
pub const max_list_size = 512

type Parts = i128 where 0 <= it < parts_per_second

// A float wouldn't do, since the last digit can decide which frame is the nearest.
pub data Time { seconds: Size, parts: Parts = 0 }

pub type Channel = Int where 1 <= it <= beyond_channels

pub type ChannelList = List<Channel>
  where it.size > 0
    and Set.of(it).size == it.size
    and (it.size == 1 or not it.has(beyond_channels))
    and list_of(it).size <= max_list_size

// Without `channels`, it has them all.
pub data Selection { start: Time, end: Time, channels: ChannelList? }

pub table Mistake  | meaning: Str {
  bad_time         | "a time is digits, with perhaps a point and up to 20 more"
  end_too_early    | "the end isn't after the start"
  bad_list         | "channels are numbers with commas between them"
  channel_zero     | "channels are counted from 1"
  repeated_channel | "a channel is repeated"
  long_list        | "a list of channels can have at most 512 characters"
}

// Why a file has no such excerpt.
pub type Misfit = not_recording | no_channel(count: Channels) | no_frames(Length)

// From the options, as they were typed.
pub fn Selection.of(start: Str?, end: Str?, channels: Str?) -> Selection fails Mistake {
  (from, until) = (start else "0", end else "{beyond_seconds}")
  selection = Selection {
    start: Time.parse(from) else fail Mistake.bad_time,
    end: Time.parse(until) else fail Mistake.bad_time,
    channels: if channels is some(list) { some(parse_channels(list)) } else { none },
  }

  if end is some(typed) and order_of(typed) <= order_of(from) { fail Mistake.end_too_early }
  selection
}

// Compares as the time does, even beyond any recording.
fn order_of(time: Str) -> (Int, Str, Str) {
  (whole, fraction) = time.trim_start_chars("0").cut('.')
  (whole.size, whole, (fraction else "").trim_end_chars("0"))
}

fn Time.parse(text: Str) -> Time? {
  (whole, after_point) = text.cut('.')
  fraction = after_point else ""
  if fraction.size > max_places or not fraction.bytes.all(byte => byte.is_digit()) { return none }
  parts = i128.parse(fraction.pad_end(max_places, '0')) catch _ { return none }
  Time { seconds: try whole.parse_size_clamped(), parts: try Parts.of(parts) }
}

fn parse_channels(list: Str) -> ChannelList fails Mistake {
  var channels = List<Channel>(), seen = Set<Text>()
  for word in list.split(',') {
    number = word.parse_size_clamped() else fail Mistake.bad_list
    channels.push(Channel.of(min(number, beyond_channels)) else fail Mistake.channel_zero)
    if not seen.add(word.trim_start_chars("0")) { fail Mistake.repeated_channel }
  }

  if channels.has(beyond_channels) { channels = [beyond_channels] }
  ChannelList.of(channels) else fail Mistake.long_list
}

pub fn list_of(channels: [Channel]) -> Text { channels.map(channel => "{channel}").join(",") }

// The time's frame, or the recording's end if that comes first.
pub fn Time.frame_in(self, length: Length) -> Size {
  // The frame is the nearest to the exact product, and a half goes up.
  spec twice_exact = 2 * (@seconds * parts_per_second + @parts) * length.rate
  claim result <= length.frames and (2 * result - 1) * parts_per_second <= twice_exact
  claim result == length.frames or twice_exact < (2 * result + 1) * parts_per_second

  into_second = (@parts * length.rate + parts_per_second / 2) / parts_per_second
  Int(min(i128(@seconds) * length.rate + into_second, length.frames))
}

fn Time.word(self) -> Text { "{@seconds}.{@parts.text().pad_start(max_places, '0')}" }

// How a request spells it.
pub fn Selection.words(self) -> Text {
  "{@start.word()} {@end.word()} {@channels.map(list => list_of(list)) else "all"}"
}

pub fn Selection.parse(start: Str, end: Str, list: Str) -> Selection? {
  channels: ChannelList? = if list == "all" {
    none
  } else {
    some(parse_channels(list) catch _ { return none })
  }

  Selection { start: try Time.parse(start), end: try Time.parse(end), channels }
}
