// Tells a rough link, which has bursts or jitter, from a busy one.
//
// Both make pieces late. But on a rough link others then come sooner than its pace allows, and on a
// full one they queue up for longer than roughness could explain.
must not panic

// A piece can be held up this long on its way, by busy computers, without the link's being slow.
pub const smooth_allowance = 500us

// On a rough link, it can be 10 ms, and some more for busy computers.
pub const max_roughness = 15ms

// A link counts as rough once its pieces have been this early in all, and until this many in a row
// have come as its pace predicts.
const max_earliness = 2ms
const calm_pieces = 64

// A link that seems full for this long, though no queue builds up, only has a slight or even
// jitter.
const max_steady_time = 60ms

// How a piece came. The client last found nothing at `missed_at`, when the piece had been on its
// way for `delay`. `earliness` and `lateness` are by the link's pace.
pub data Sighting {
  came_at: MonotonicTime,
  missed_at: MonotonicTime,
  delay: Duration,
  earliness: Duration,
  lateness: Duration,
  seemed_full: Bool,  // whether the link was busy for most of the time since the piece before
  was_held_up: Bool,  // whether the server was, so that the queue is longer than the client sees
}

pub fn Sighting.shows_queue(self) -> Bool { @was_held_up or @delay > max_roughness }

// What a piece shows of the link.
pub type LinkState =
  | smooth    // it isn't known to be rough
  | queued    // it's full, since roughness can't explain the piece's wait
  | in_doubt  // it's rough, and the piece was off its pace, so the pace may be wrong
  | calm      // it has lately been rough, but the piece kept to its pace

// The `allowance` is how late the piece may be without the link's having been busy.
pub data Judgment { state: LinkState, allowance: Duration }

pub const taken_for_smooth = Judgment { state: :smooth, allowance: smooth_allowance }

pub type Roughness {
  earliness: Duration = 0s,  // since the link was last found rough
  rough_for: Size = 0,       // pieces

  // When the present queue was first seen, and whether one has ever lasted.
  queued_at: MonotonicTime? = none,
  pub readonly has_had_queue: Bool = false,

  // Since when the link has seemed full, without the pieces' delay growing beyond this.
  steady_since: MonotonicTime,
  steady_delay: Duration = 0s,
}

pub fn Roughness.new(now: MonotonicTime) -> Roughness { Roughness { steady_since: now } }

pub fn Roughness.is_rough(self) -> Bool { @rough_for > 0 }

// ## Deciding

pub fn Roughness.judge(self, seen: Sighting) -> Judgment {
  claim smooth_allowance <= result.allowance <= max_roughness
  claim if not @is_rough() or seen.was_held_up { result.allowance == smooth_allowance }
  claim if @is_rough() and not seen.shows_queue() { result.allowance == max_roughness }

  is_full = seen.was_held_up or (seen.shows_queue() and @has_queue_lasted(seen))
  allowance = if @is_rough() and not is_full { max_roughness } else { smooth_allowance }
  Judgment { state: @state_shown(seen), allowance }
}

fn Roughness.state_shown(self, seen: Sighting) -> LinkState {
  if seen.shows_queue() { return :queued }
  is_in_doubt = @earliness + seen.earliness > max_earliness
    or (@stays_steady(seen) and seen.came_at - @steady_since > max_steady_time)
    or (@is_rough() and (seen.earliness > 0s or seen.lateness > smooth_allowance))
  if is_in_doubt { :in_doubt } else if @is_rough() { :calm } else { :smooth }
}

// A hiccup makes a queue too, but all of that comes at once.
fn Roughness.has_queue_lasted(self, seen: Sighting) -> Bool {
  @queued_at is some(since) and seen.missed_at > since + max_roughness / 3
}

// Whether the link still seems full, with no queue to bear that out. A pace that a queue has shown
// is believed, even if the link is then nearly full.
fn Roughness.stays_steady(self, seen: Sighting) -> Bool {
  seen.seemed_full and seen.delay <= @steady_delay + smooth_allowance and not @has_had_queue
}

// ## Recording

pub fn Roughness.note(edit self, seen: Sighting, state: LinkState) {
  if state is :queued {
    if @has_queue_lasted(seen) { @has_had_queue = true }
    @queued_at = @queued_at else seen.missed_at
    return
  }

  @queued_at = none
  @earliness += seen.earliness
  if not @stays_steady(seen) { (@steady_since, @steady_delay) = (seen.came_at, seen.delay) }
  if state is :in_doubt {
    (@rough_for, @earliness) = (calm_pieces, 0s)
  } else if @is_rough() {
    @rough_for -= 1
  }
}
