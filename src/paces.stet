// How fast the link is. That's needed for several decisions, and a mistake costs each of them
// something different, so each has a pace of its own:
//
// - `ChoicePace` answers which method a piece should go by, and whether a second core should help
//   to pack. It's a long average of the larger payloads, and leans toward slow.
// - `ComparingPace` answers whether there's time to try another method. It's a short average of all
//   payloads, so it's right for a file that packs to almost nothing.
// - `WindowPace` answers how far the server should send ahead. It also counts all payloads, but
//   over about a mebibyte.
// - `MeterPace` answers how long a piece took, where the client couldn't see that. It's the only
//   one at the client. The others are all learned from the receipts that it leads to.
must not panic

import ./packing/layout { PieceSize, max_piece_size }
import ./protocol { max_in_flight }

// A pace that's a Duration is the time for this many bytes.
pub const mebibyte = 1 << 20

// A smaller piece comes in a packet or two, and its times are mostly overhead.
pub const min_size_to_time = 8 << 10

// ## Which method?

// Until it's measured, the link is taken to be slow. Packing too tightly wastes milliseconds, where
// packing too loosely can waste seconds.
const first_pace = 1s

// The link is averaged over this many strides, since data arrives in bursts. On a near link, a
// stride is one piece.
pub const choice_memory = 128

// On a distant link, a wrong guess goes on for a round trip before a receipt can show it. So this
// part of a round trip is added to the link's time, and one that shows no delay is only believed to
// be a few times as fast as it has had to be.
const round_trip_share = 2

// A near link's round trip is mostly the time that the two ends take to wake, and adds nothing.
const near_round_trip = 5ms

// The payloads of one stride.
data Transfer { count: Int = 1, size: Int, time: Duration }
  where min_size_to_time <= size <= count * max_piece_size and count <= max_in_flight and time >= 0s

// `cautious` is `measured` with the share of a round trip added.
pub type ChoicePace {
  transfers: List<Transfer> = [],
  measured: Duration = first_pace,
  cautious: Duration = first_pace,
} where transfers.size <= choice_memory and cautious >= 0s

pub fn ChoicePace.new() -> ChoicePace { ChoicePace {} }

// A client's meter can't see a link's time until that adds up to a millisecond or so. This begins
// with that much on the books, so that quick receipts for a few small pieces don't let loose a
// flood of plain ones.
pub fn ChoicePace.for_timed_client() -> ChoicePace {
  ChoicePace { transfers: [Transfer { size: min_size_to_time, time: 1ms }] }
}

// What a forecast should allow for `size` bytes.
pub fn ChoicePace.cautious_time(self, size: PieceSize) -> Duration { @cautious * size / mebibyte }

// How long they would take, if the link is as quick as the receipts say.
pub fn ChoicePace.measured_time(self, size: PieceSize) -> Duration { @measured * size / mebibyte }

// `stride` is how many payloads count as one.
pub fn ChoicePace.add(
  edit self,
  time: Duration,
  size: PieceSize,
  stride: Int,
  round_trip: Duration,
) {
  require time >= 0s, stride <= max_in_flight

  if size < min_size_to_time { return }
  var latest = Transfer { size, time }
  if @transfers.last() is some(open) and open.count < stride {
    latest = Transfer { count: open.count + 1, size: open.size + size, time: open.time + time }
    _ = @transfers.pop()
  }

  if @transfers.size == choice_memory { _ = @transfers.remove(0) }
  @transfers.push(latest)
  var total_time = 0s
  for transfer in @transfers { total_time += transfer.time }

  total_size = @transfers.sum(transfer => transfer.size)
  caution = max(round_trip - near_round_trip, 0s) / round_trip_share
  @measured = total_time * mebibyte / total_size
  @cautious = (total_time + caution) * mebibyte / total_size
}

// ## Is there time to compare methods?

const comparing_memory = 32  // pieces

// This is added to their time, since a link that lets a few small pieces straight through may still
// be slow.
const comparing_credit = 8ms

pub type ComparingPace { time: Duration = 0s, size: Size = 0 }
  where size <= comparing_memory * (max_piece_size + 1)

pub fn ComparingPace.new() -> ComparingPace { ComparingPace {} }

pub fn ComparingPace.time_for(self, size: PieceSize) -> Duration {
  (@time + comparing_credit) * size / max(@size, 1)
}

pub fn ComparingPace.add(edit self, time: Duration, size: PieceSize) {
  @time += time - @time / comparing_memory
  @size += size - @size / comparing_memory
}

// ## How far ahead?

// A stage's time for an amount of work, in which older work counts for less. The window has one for
// the link, by the byte, and one for the client, by the piece.
pub type WindowPace { time: Duration = 0s, amount: Int = 0 } where 0 <= amount <= 1 << 57

pub fn WindowPace.new() -> WindowPace { WindowPace {} }

pub fn WindowPace.time_for(self, amount: Int) -> Duration { @time * amount / max(@amount, 1) }

// It's the pace of about the latest `memory` of the amount.
pub fn WindowPace.add(edit self, time: Duration, amount: PieceSize, memory: Size) {
  if @amount >= memory { self = WindowPace { time: @time / 2, amount: @amount / 2 } }
  @time += time
  @amount += amount
}

// ## How long did a piece take?

const meter_memory = 256  // pieces

// The pace counts this many bytes more than were measured, so that a few bytes can't set it.
const ballast = 16 << 10

// A client that's behind can't see the link speed up, so the pace loses this part at each pause.
const fading = 2048

// A piece is only ahead of the pace if it beats it by this part, so that chance doesn't add up. The
// pace is forgotten once pieces are ahead by the same part of the time that it's based on.
const margin = 8

// How much a piece counts toward the pace.
pub table Weight | divisor: Int {
  full           | 1
  slight         | 4
}

// `lead` is how far the latest pieces are ahead of the pace.
pub type MeterPace { time: Duration = 0s, size: Size = 0, lead: Duration = 0s }
  where size <= meter_memory * (max_piece_size + 1) and time >= 0s

pub fn MeterPace.new() -> MeterPace { MeterPace {} }

pub fn MeterPace.time_for(self, size: PieceSize) -> Duration { @time * size / (@size + ballast) }

// How much sooner than `at_pace` a piece came, if it took `time` and that isn't just chance.
pub fn earliness(time: Duration, at_pace: Duration) -> Duration {
  if time < at_pace - at_pace / margin { at_pace - time } else { 0s }
}

pub inline fn MeterPace.add(edit self, time: Duration, size: PieceSize, weight: Weight) {
  require time >= 0s

  @time += time / weight.divisor - @time / (meter_memory * weight.divisor)
  @size += size / weight.divisor - @size / (meter_memory * weight.divisor)
}

pub fn MeterPace.fade(edit self) { @time -= @time / fading }

// If the link has sped up, its old pace would charge it for all the time that either end takes. A
// piece has taken `time`, where the pace gave `at_pace`. A lead of up to `slack` proves nothing.
pub fn MeterPace.forget_if_outrun(edit self, time: Duration, at_pace: Duration, slack: Duration) {
  @lead = max(@lead + at_pace - at_pace / margin - time, 0s)
  if @lead > @time / margin + slack { self = MeterPace {} }
}
