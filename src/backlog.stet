// Works out how long the client's unpacking stage was busy, from when pieces came and were saved.
//
// A saver is busy whenever there's a piece for it, even if it's waiting for a core. Timing only its
// work would miss that wait, which on a busy computer can be most of a download.

pub type Savers = Int where it > 0

pub type Backlog {
  savers: Savers,
  unsaved: Int = 0,  // pieces
  counted_to: MonotonicTime,
  busy: Duration = 0s,
}

pub fn Backlog.new(savers: Savers, now: MonotonicTime) -> Backlog {
  Backlog { savers, counted_to: now }
}

// A piece has arrived.
pub fn Backlog.add(edit self, now: MonotonicTime) {
  @count_to(now)
  @unsaved += 1
}

// A piece has been saved. Returns how long the stage has been busy since the one before it was.
pub fn Backlog.remove(edit self, now: MonotonicTime) -> Duration {
  @count_to(now)
  @unsaved -= 1
  replace(edit @busy, 0s)
}

// While only one of two savers has a piece, half of the time counts.
fn Backlog.count_to(edit self, now: MonotonicTime) {
  @busy += (now - @counted_to) * min(@unsaved, @savers) / @savers
  @counted_to = now
}
