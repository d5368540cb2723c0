// Works out how long the link was busy with each piece, from when it was sent and when it came.
//
// The link takes up a piece once the server has sent it and the one before is through. It's through
// at some moment after the client last looked and found nothing, and before the client has it. That
// can be a wide range, since a link may hand over a whole piece at once, and a client may be late
// to read it. So a piece is taken to go at the link's recent pace, unless that's outside the range.
//
// On a link with bursts or jitter, a piece can also be late while the link is idle. So there the
// range begins earlier, unless pieces are queuing up.
must not panic

import ./packing/layout { PieceSize, max_piece_size }
import ./roughness { Roughness, Sighting, jitter, max_roughness }

// A piece that roughness leaves in doubt is taken to have kept the link busy for this part of the
// time since the one before. With none, the server would flood the link with plain pieces.
const assumed_share = 10

// A pace that's too slow thus wears off. Once a queue has shown the pace, such a piece has only
// this part of the usual weight.
const doubt = 4

// A client that's waiting looks again after this long, or after a 16th of its wait so far.
const min_look_interval = 1ms

// A client that's later than this for a look may have held the link up, by leaving the system's
// buffers full. Waiting for a turn on a busy computer takes less.
const max_lateness = 10ms

// The recent pace is that of about this many pieces.
const memory = 256

// A client that's behind can't see the link speed up, so the pace loses this part at each pause.
const fading = 2048

// The pace is forgotten once pieces have beaten it by this part of the time that it's based on. A
// piece's first such part doesn't count, so that chance doesn't add up.
const margin = 8

// The pace counts this many bytes more than were measured, so that a few bytes can't set it.
const ballast = 16 << 10

pub type Meter {
  // When a piece would arrive that was sent along with `start`, if it took no longer than the
  // quickest message so far. This leaves out the link's latency, and relates the two ends' clocks.
  origin: MonotonicTime,

  // When the last piece is taken to have been through.
  free_at: MonotonicTime,

  // When the client last found nothing, and when it should look next.
  missed_at: MonotonicTime,
  next_look: MonotonicTime,

  // The time between looks that were too far apart, of those since the last piece came. The link
  // may have spent it waiting for the client.
  unwatched: Duration = 0s,
  recent_time: Duration = 0s,
  recent_size: Size = 0,

  // How far the latest pieces are ahead of that pace.
  lead: Duration = 0s,
  roughness: Roughness,
  last_sent_after: Duration = 0s,
} where recent_size <= memory * (max_piece_size + 1) and recent_time >= 0s and unwatched >= 0s

// `now` is when the `start` line came.
pub fn Meter.new(now: MonotonicTime) -> Meter {
  Meter { origin: now, free_at: now, missed_at: now, next_look: now, roughness: Roughness.new(now) }
}

// The client has found nothing to read, after waiting for `waited`. Returns how long it should wait
// before it looks again.
pub fn Meter.miss(edit self, now: MonotonicTime, waited: Duration) -> Duration {
  if @is_late(now) { @unwatched += max(now - @missed_at, 0s) }

  // A burst can be more than the client has room for. If a silence follows, its brief pause for
  // that didn't hold the link up.
  if waited >= min_look_interval and @unwatched < max_lateness { @unwatched = 0s }
  interval = max(min_look_interval, waited / 16)
  @missed_at = now
  @next_look = now + interval
  interval
}

// The client is about to stop reading, until it has room for another piece.
pub fn Meter.look_away(edit self) {
  @next_look = MonotonicTime.distant_past()
  @recent_time -= @recent_time / fading
}

// The client has all of a payload that was sent `sent_after` the `start` line. Returns its time on
// the link. If the server `was_held` up by the link, its queue is longer than the client can see.
pub fn Meter.arrive(
  edit self,
  now: MonotonicTime,
  sent_after: Duration,
  size: PieceSize,
  was_held: Bool = false,
) -> Duration {
  // No time is counted twice, and nor is the wait for the server to send the piece.
  claim result >= 0s
  claim if old @free_at <= now and @missed_at <= now {
    old @free_at + result <= @free_at <= now and result <= max(now - (@origin + sent_after), 0s)
  }

  // However the piece came, it's charged for the time that the client saw it hadn't, less what a
  // smooth or a rough link may add.
  claim result
    >= @missed_at
      - max(old @free_at, @origin + sent_after)
      - old @unwatched
      - if was_held or not (old @roughness).is_rough() { jitter } else { max_roughness }

  // A rough link's own delay is never charged: only its pace is.
  claim if (old @roughness).is_rough()
      and not was_held
      and @missed_at <= min(now, @origin + sent_after + max_roughness) {
    result <= old @time_at_pace(size)
  }

  @origin = min(@origin, now - sent_after)
  began = min(max(@free_at, @origin + sent_after), now)
  at_pace = @time_at_pace(size)
  expected = min(at_pace, now - began)
  (delay, lateness) = (@missed_at - (@origin + sent_after), @missed_at - (began + expected))
  has_queue = was_held or delay > max_roughness
  allowance = if was_held { jitter } else { @roughness.allowance(has_queue, @missed_at) }
  overdue = max(lateness - allowance, 0s)
  time = expected + max(overdue - @unwatched, 0s)

  seen = Sighting {
    delay,
    seemed_full: began - @free_at <= at_pace * 2 / 3,
    earliness: if expected < at_pace - at_pace / margin { at_pace - expected } else { 0s },
    lateness,
  }

  was_rough = @roughness.is_rough()
  if has_queue { @roughness.note_queue(@missed_at) }
  if not has_queue and @roughness.note(now, seen) {
    assumed = min(max(sent_after - @last_sent_after, 0s), max_roughness) / assumed_share
    @add_to_pace(assumed, size, if @roughness.has_had_queue { doubt } else { 1 })
  } else if has_queue or not was_rough {
    // A piece that wasn't watched, and wasn't seen in a queue, would only repeat what's believed.
    is_watched = @unwatched == 0s and not @is_late(now)
    if is_watched or delay > max_roughness { @add_to_pace(time, size, 1) }
  }

  // If the link has sped up, its old pace would charge it for all the time that either end takes.
  @lead = max(@lead + at_pace - at_pace / margin - time, 0s)
  if @lead > @recent_time / margin + if @roughness.is_rough() { max_roughness } else { 0s } {
    (@recent_time, @recent_size, @lead) = (0s, 0, 0s)
  }

  @free_at = began + expected + overdue
  @last_sent_after = sent_after
  @unwatched = 0s
  time
}

fn Meter.time_at_pace(self, size: PieceSize) -> Duration {
  @recent_time * size / (@recent_size + ballast)
}

// The piece has this `part` of the usual weight.
inline fn Meter.add_to_pace(edit self, time: Duration, size: PieceSize, part: Int) {
  require time >= 0s, part is 1 | meter.doubt

  @recent_time += time / part - @recent_time / (memory * part)
  @recent_size += size / part - @recent_size / (memory * part)
}

fn Meter.is_late(self, now: MonotonicTime) -> Bool { now > @next_look + max_lateness }
