// Works out how long the link was busy with each piece, from when it was sent and when it came.
//
// The link takes up a piece once the server has sent it and the one before is through. It's through
// at some moment after the client last looked and found nothing, and before the client has it. That
// can be a wide range, since a link may hand over a whole piece at once, and a client may be late
// to read it. So a piece is taken to go at the link's recent pace, unless that's outside the range.
//
// On a link with bursts or jitter, a piece can also be late while the link is idle. So there the
// range begins earlier, unless pieces are queuing up.
must not panic

import ./paces { MeterPace }
import ./packing/layout { PieceSize }
import ./protocol { Dispatch }
import ./roughness { LinkState, Roughness, Sighting, max_roughness, smooth_allowance }

// A piece that roughness leaves in doubt is taken to have kept the link busy for this part of the
// time since the one before. With none, the server would flood the link with plain pieces.
const assumed_share = 10

// A client that's waiting looks again after this long, or after a 16th of its wait so far.
const min_look_interval = 1ms

// A client that's later than this for a look may have held the link up, by leaving the system's
// buffers full. Waiting for a turn on a busy computer takes less.
const max_lateness = 10ms

pub type Meter {
  // When a piece would arrive that was sent along with `start`, if it took no longer than the
  // quickest message so far. This leaves out the link's latency, and relates the two ends' clocks.
  origin: MonotonicTime,

  // When the last piece is taken to have been through.
  free_at: MonotonicTime,

  // When the client last found nothing, and when it should look next.
  missed_at: MonotonicTime,
  next_look: MonotonicTime,

  // The time between looks that were too far apart, of those since the last piece came. The link
  // may have spent it waiting for the client.
  unwatched: Duration = 0s,
  pace: MeterPace = MeterPace.new(),
  roughness: Roughness,
  last_sent_after: Duration = 0s,
} where unwatched >= 0s

// `now` is when the `start` line came.
pub fn Meter.new(now: MonotonicTime) -> Meter {
  Meter { origin: now, free_at: now, missed_at: now, next_look: now, roughness: Roughness.new(now) }
}

// The client has found nothing to read, after waiting for `waited`. Returns how long it should wait
// before it looks again.
pub fn Meter.miss(edit self, now: MonotonicTime, waited: Duration) -> Duration {
  if @is_late(now) { @unwatched += max(now - @missed_at, 0s) }

  // A burst can be more than the client has room for. If a silence follows, its brief pause for
  // that didn't hold the link up.
  if waited >= min_look_interval and @unwatched < max_lateness { @unwatched = 0s }
  interval = max(min_look_interval, waited / 16)
  @missed_at = now
  @next_look = now + interval
  interval
}

// The client is about to stop reading, until it has room for another piece.
pub fn Meter.look_away(edit self) {
  @next_look = MonotonicTime.distant_past()
  @pace.fade()
}

// The client has all of a payload. Returns its time on the link.
pub fn Meter.arrive(edit self, now: MonotonicTime, sent: Dispatch, size: PieceSize) -> Duration {
  spec may_be_rough = sent.flow is :free and (old @roughness).is_rough()

  // No time is counted twice, and nor is the wait for the server to send the piece.
  claim result >= 0s
  claim if old @free_at <= now and @missed_at <= now {
    old @free_at + result <= @free_at <= now and result <= max(now - (@origin + sent.after), 0s)
  }

  // However the piece came, it's charged for the time that the client saw it hadn't, less what a
  // smooth or a rough link may add.
  claim result
    >= @missed_at
      - max(old @free_at, @origin + sent.after)
      - old @unwatched
      - if may_be_rough { max_roughness } else { smooth_allowance }

  // A rough link's own delay is never charged: only its pace is.
  claim if may_be_rough and @missed_at <= min(now, @origin + sent.after + max_roughness) {
    result <= (old @pace).time_for(size)
  }

  @origin = min(@origin, now - sent.after)
  guess = @guess(now, sent, size)
  seen = @sighting(now, sent, guess)

  // Unless the server says when it's held up, a full link can't be told from a rough one.
  judgment = if sent.flow is :untold { roughness.taken_for_smooth } else { @roughness.judge(seen) }
  time = @charge(guess, overdue: max(seen.lateness - judgment.allowance, 0s))

  @roughness.note(seen, judgment.state)
  @learn_pace(seen, judgment.state, sent, size, time)
  slack = if @roughness.is_rough() { max_roughness } else { 0s }
  @pace.forget_if_outrun(time, guess.at_pace, slack)
  (@last_sent_after, @unwatched) = (sent.after, 0s)
  time
}

// When the link took up a piece, and how long it needed by its pace. `time` is no more than that,
// and ends by when the piece came.
data Guess { began: MonotonicTime, at_pace: Duration, time: Duration }

fn Meter.guess(self, now: MonotonicTime, sent: Dispatch, size: PieceSize) -> Guess {
  began = min(max(@free_at, @origin + sent.after), now)
  at_pace = @pace.time_for(size)
  Guess { began, at_pace, time: min(at_pace, now - began) }
}

fn Meter.sighting(self, now: MonotonicTime, sent: Dispatch, guess: Guess) -> Sighting {
  Sighting {
    came_at: now,
    missed_at: @missed_at,
    delay: @missed_at - (@origin + sent.after),
    earliness: paces.earliness(guess.time, guess.at_pace),
    lateness: @missed_at - (guess.began + guess.time),
    seemed_full: guess.began - @free_at <= guess.at_pace * 2 / 3,
    was_held_up: sent.flow is :held_up,
  }
}

// The piece was through no sooner than `overdue` after the guess. Returns its time, without any
// that the link may have spent waiting for the client.
fn Meter.charge(edit self, guess: Guess, overdue: Duration) -> Duration {
  @free_at = guess.began + guess.time + overdue
  guess.time + max(overdue - @unwatched, 0s)
}

fn Meter.learn_pace(
  edit self,
  seen: Sighting,
  state: LinkState,
  sent: Dispatch,
  size: PieceSize,
  time: Duration,
) {
  require time >= 0s

  match state {
    :smooth | :queued => {
      // A piece that wasn't watched, and wasn't seen in a queue, would only repeat what's believed.
      is_watched = @unwatched == 0s and not @is_late(seen.came_at)
      if is_watched or seen.delay > max_roughness { @pace.add(time, size, :full) }
    }
    :in_doubt => {
      // A pace that's too slow thus wears off, though only slowly once a queue has shown it.
      assumed = min(max(sent.after - @last_sent_after, 0s), max_roughness) / assumed_share
      @pace.add(assumed, size, if @roughness.has_had_queue { :slight } else { :full })
    }
    :calm => {}
  }
}

fn Meter.is_late(self, now: MonotonicTime) -> Bool { now > @next_look + max_lateness }
