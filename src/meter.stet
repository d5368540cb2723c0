// Works out how long the link was busy with each piece, from when it was sent and when it came.
//
// The link takes up a piece once the server has sent it and the one before is through. It's through
// at some moment after the client last looked and found nothing, and before the client has it. That
// can be a wide range, since a link may hand over a whole piece at once, and a client may be late
// to read it. So a piece is taken to go at the link's recent pace, unless that's outside the range.
//
// On a link with bursts or jitter, a piece can also be late while the link is idle. So there the
// range begins earlier, unless pieces are queuing up.
must not panic

import ./paces { MeterPace }
import ./packing/layout { PieceSize }
import ./roughness { Roughness, Sighting, jitter, max_roughness }

// A piece that roughness leaves in doubt is taken to have kept the link busy for this part of the
// time since the one before. With none, the server would flood the link with plain pieces.
const assumed_share = 10

// A client that's waiting looks again after this long, or after a 16th of its wait so far.
const min_look_interval = 1ms

// A client that's later than this for a look may have held the link up, by leaving the system's
// buffers full. Waiting for a turn on a busy computer takes less.
const max_lateness = 10ms

pub type Meter {
  // When a piece would arrive that was sent along with `start`, if it took no longer than the
  // quickest message so far. This leaves out the link's latency, and relates the two ends' clocks.
  origin: MonotonicTime,

  // When the last piece is taken to have been through.
  free_at: MonotonicTime,

  // When the client last found nothing, and when it should look next.
  missed_at: MonotonicTime,
  next_look: MonotonicTime,

  // The time between looks that were too far apart, of those since the last piece came. The link
  // may have spent it waiting for the client.
  unwatched: Duration = 0s,
  pace: MeterPace = MeterPace.new(),
  roughness: Roughness,
  last_sent_after: Duration = 0s,
} where unwatched >= 0s

// `now` is when the `start` line came.
pub fn Meter.new(now: MonotonicTime) -> Meter {
  Meter { origin: now, free_at: now, missed_at: now, next_look: now, roughness: Roughness.new(now) }
}

// The client has found nothing to read, after waiting for `waited`. Returns how long it should wait
// before it looks again.
pub fn Meter.miss(edit self, now: MonotonicTime, waited: Duration) -> Duration {
  if @is_late(now) { @unwatched += max(now - @missed_at, 0s) }

  // A burst can be more than the client has room for. If a silence follows, its brief pause for
  // that didn't hold the link up.
  if waited >= min_look_interval and @unwatched < max_lateness { @unwatched = 0s }
  interval = max(min_look_interval, waited / 16)
  @missed_at = now
  @next_look = now + interval
  interval
}

// The client is about to stop reading, until it has room for another piece.
pub fn Meter.look_away(edit self) {
  @next_look = MonotonicTime.distant_past()
  @pace.fade()
}

// The client has all of a payload that was sent `sent_after` the `start` line. Returns its time on
// the link. If the server `was_held` up by the link, its queue is longer than the client can see.
pub fn Meter.arrive(
  edit self,
  now: MonotonicTime,
  sent_after: Duration,
  size: PieceSize,
  was_held: Bool = false,
) -> Duration {
  // No time is counted twice, and nor is the wait for the server to send the piece.
  claim result >= 0s
  claim if old @free_at <= now and @missed_at <= now {
    old @free_at + result <= @free_at <= now and result <= max(now - (@origin + sent_after), 0s)
  }

  // However the piece came, it's charged for the time that the client saw it hadn't, less what a
  // smooth or a rough link may add.
  claim result
    >= @missed_at
      - max(old @free_at, @origin + sent_after)
      - old @unwatched
      - if was_held or not (old @roughness).is_rough() { jitter } else { max_roughness }

  // A rough link's own delay is never charged: only its pace is.
  claim if (old @roughness).is_rough()
      and not was_held
      and @missed_at <= min(now, @origin + sent_after + max_roughness) {
    result <= (old @pace).time_for(size)
  }

  @origin = min(@origin, now - sent_after)
  began = min(max(@free_at, @origin + sent_after), now)
  at_pace = @pace.time_for(size)
  expected = min(at_pace, now - began)
  (delay, lateness) = (@missed_at - (@origin + sent_after), @missed_at - (began + expected))
  has_queue = was_held or delay > max_roughness
  allowance = if was_held { jitter } else { @roughness.allowance(has_queue, @missed_at) }
  overdue = max(lateness - allowance, 0s)
  time = expected + max(overdue - @unwatched, 0s)

  seen = Sighting {
    delay,
    seemed_full: began - @free_at <= at_pace * 2 / 3,
    earliness: paces.earliness(expected, at_pace),
    lateness,
  }

  was_rough = @roughness.is_rough()
  if has_queue { @roughness.note_queue(@missed_at) }
  if not has_queue and @roughness.note(now, seen) {
    assumed = min(max(sent_after - @last_sent_after, 0s), max_roughness) / assumed_share
    @pace.add(assumed, size, if @roughness.has_had_queue { :slight } else { :full })
  } else if has_queue or not was_rough {
    // A piece that wasn't watched, and wasn't seen in a queue, would only repeat what's believed.
    is_watched = @unwatched == 0s and not @is_late(now)
    if is_watched or delay > max_roughness { @pace.add(time, size, :full) }
  }

  @pace.forget_if_outrun(time, at_pace, if @roughness.is_rough() { max_roughness } else { 0s })
  @free_at = began + expected + overdue
  @last_sent_after = sent_after
  @unwatched = 0s
  time
}

fn Meter.is_late(self, now: MonotonicTime) -> Bool { now > @next_look + max_lateness }
