// Tells a rough link, which has bursts or jitter, from a busy one.
//
// Both make pieces late. But on a rough link others then come sooner than its pace allows, and on a
// full one they queue up for longer than roughness could explain.
must not panic

// A piece can be held up this long on its way, by busy computers, without the link's being slow.
pub const jitter = 500us

// On a rough link, it can be 10 ms, and some more for busy computers.
pub const max_roughness = 15ms

// A link counts as rough once its pieces have been this early in all, and until this many in a row
// have come as its pace predicts.
const max_earliness = 2ms
const memory = 64

// A link that seems full for this long, though no queue builds up, only has a slight or even
// jitter.
const max_steady_time = 60ms

// How a piece came. It was seen to be on its way for `delay`. The link seemed full if it had been
// busy for most of the time since the one before. `earliness` and `lateness` are by the link's
// pace.
pub data Sighting { delay: Duration, seemed_full: Bool, earliness: Duration, lateness: Duration }

pub type Roughness {
  earliness: Duration = 0s,  // since the link was last found rough
  rough_for: Size = 0,       // pieces

  // When the present queue was first seen, and whether one has ever lasted.
  queued_at: MonotonicTime? = none,
  pub readonly has_had_queue: Bool = false,

  // Since when the link has seemed full, without the pieces' delay growing beyond this.
  steady_since: MonotonicTime,
  steady_delay: Duration = 0s,
}

pub fn Roughness.new(now: MonotonicTime) -> Roughness { Roughness { steady_since: now } }

pub fn Roughness.is_rough(self) -> Bool { @rough_for > 0 }

// How late a piece may be without the link's having been busy, if the client last `missed` it then.
pub fn Roughness.allowance(self, has_queue: Bool, missed: MonotonicTime) -> Duration {
  claim jitter <= result <= max_roughness
  claim if not @is_rough() { result == jitter }
  claim if @is_rough() and not has_queue { result == max_roughness }

  if @is_rough() and not (has_queue and @has_lasted(missed)) { max_roughness } else { jitter }
}

// A hiccup makes a queue too, but all of that comes at once.
fn Roughness.has_lasted(self, missed: MonotonicTime) -> Bool {
  @queued_at is some(since) and missed > since + max_roughness / 3
}

// A piece has come through a queue that roughness can't explain.
pub fn Roughness.note_queue(edit self, missed: MonotonicTime) {
  if @has_lasted(missed) { @has_had_queue = true }
  @queued_at = @queued_at else missed
}

// Any other piece has come. Returns whether it leaves the link's pace in doubt.
pub fn Roughness.note(edit self, now: MonotonicTime, seen: Sighting) -> Bool {
  @queued_at = none
  @earliness += seen.earliness

  // A pace that a queue has shown is believed, even if the link is then nearly full.
  if @has_had_queue or not seen.seemed_full or seen.delay > @steady_delay + jitter {
    (@steady_since, @steady_delay) = (now, seen.delay)
  }

  is_in_doubt = @earliness > max_earliness
    or now - @steady_since > max_steady_time
    or (@is_rough() and (seen.earliness > 0s or seen.lateness > jitter))
  if is_in_doubt { (@rough_for, @earliness) = (memory, 0s) } else if @is_rough() { @rough_for -= 1 }

  is_in_doubt
}
