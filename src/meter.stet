// Works out how long the link was busy with each piece, from when it was sent and when it came.
//
// The link takes up a piece once the server has sent it and the one before is through. It's through
// at some moment after the client last looked and found nothing, and before the client has it. That
// can be a wide range, since a link may hand over a whole piece at once, and a client may be late
// to read it. So a piece is taken to go at the link's recent pace, unless that's outside the range.
must not panic

import ./packing/layout { PieceSize, max_piece_size }

// A piece can be held up this long on its way, by busy computers, without the link's being slow.
const jitter = 500us

// A client that's waiting looks again after this long, or after a 16th of its wait so far.
const min_look_interval = 1ms

// A client that's later than this for a look may have held the link up, by leaving the system's
// buffers full. Waiting for a turn on a busy computer takes less.
const max_lateness = 10ms

// The recent pace is that of about this many pieces.
const memory = 256

// A client that's behind can't see the link speed up, so the pace loses this part at each pause.
const fading = 2048

// The pace is forgotten once pieces have beaten it by this part of the time that it's based on. A
// piece's first such part doesn't count, so that chance doesn't add up.
const margin = 8

// The pace counts this many bytes more than were measured, so that a few bytes can't set it.
const ballast = 16 << 10

pub type Meter {
  // When a piece would arrive that was sent along with `start`, if it took no longer than the
  // quickest message so far. This leaves out the link's latency, and relates the two ends' clocks.
  origin: MonotonicTime,

  // When the last piece is taken to have been through.
  free_at: MonotonicTime,

  // When the client last found nothing, and when it should look next.
  missed_at: MonotonicTime,
  next_look: MonotonicTime,

  // The time between looks that were too far apart, of those since the last piece came. The link
  // may have spent it waiting for the client.
  unwatched: Duration = 0s,
  recent_time: Duration = 0s,
  recent_size: Size = 0,

  // How far the latest pieces are ahead of that pace.
  lead: Duration = 0s,
} where recent_size <= memory * (max_piece_size + 1) and recent_time >= 0s and unwatched >= 0s

// `now` is when the `start` line came.
pub fn Meter.new(now: MonotonicTime) -> Meter {
  Meter { origin: now, free_at: now, missed_at: now, next_look: now }
}

// The client has found nothing to read, after waiting for `waited`. Returns how long it should wait
// before it looks again.
pub fn Meter.miss(edit self, now: MonotonicTime, waited: Duration) -> Duration {
  if @is_late(now) { @unwatched += max(now - @missed_at, 0s) }
  interval = max(min_look_interval, waited / 16)
  @missed_at = now
  @next_look = now + interval
  interval
}

// The client is about to stop reading, until it has room for another piece.
pub fn Meter.look_away(edit self) {
  @next_look = MonotonicTime.distant_past()
  @recent_time -= @recent_time / fading
}

// The client has all of a payload that was sent `sent_after` the `start` line. Returns its time on
// the link.
pub fn Meter.arrive(
  edit self,
  now: MonotonicTime,
  sent_after: Duration,
  size: PieceSize,
) -> Duration {
  // No time is counted twice, and nor is the wait for the server to send the piece.
  claim result >= 0s
  claim if old @free_at <= now and @missed_at <= now {
    old @free_at + result <= @free_at <= now and result <= max(now - (@origin + sent_after), 0s)
  }

  // However the piece came, it's charged for the time that the client saw it hadn't.
  claim result >= @missed_at - max(old @free_at, @origin + sent_after) - jitter - old @unwatched

  @origin = min(@origin, now - sent_after)
  began = min(max(@free_at, @origin + sent_after), now)
  at_pace = @recent_time * size / (@recent_size + ballast)
  expected = min(at_pace, now - began)
  overdue = max(@missed_at - jitter - (began + expected), 0s)
  time = expected + max(overdue - @unwatched, 0s)

  // A piece that wasn't watched would only repeat what's believed already.
  if @unwatched == 0s and not @is_late(now) {
    @recent_time += time - @recent_time / memory
    @recent_size += size - @recent_size / memory
  }

  // If the link has sped up, its old pace would charge it for all the time that either end takes.
  @lead = max(@lead + at_pace - at_pace / margin - time, 0s)
  if @lead > @recent_time / margin { (@recent_time, @recent_size, @lead) = (0s, 0, 0s) }

  @free_at = began + expected + overdue
  @unwatched = 0s
  time
}

fn Meter.is_late(self, now: MonotonicTime) -> Bool { now > @next_look + max_lateness }
