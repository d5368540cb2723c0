// What the tests of a download's times share: a recording, links of known speeds, and the report.
import math { tau }
import net
import queue { Queue }
import random
import tasks
import ./wav_files { Fmt }

pub const tones_fmt = Fmt { channels: 7, rate: 48_000 }

// Seven channels at 48 kHz: a tone of 200 Hz with a little noise, and sines of 1 to 6 Hz. Lanes
// pack it to a fourteenth, and planes to a sixth.
pub fn tones(seconds: Size) -> List<u8> {
  var second = List<u8>(), rng = random.new(1)
  for frame in 0..48_000 {
    phase = tau * F64(frame) / 48_000.0
    for channel in 0..7 {
      level = if channel == 0 {
        8000.0 * (200.0 * phase).sin() + F64(rng.below(17) - 8)
      } else {
        1000.0 * (F64(channel) * phase).sin()
      }

      second.put_le16(u16.wrap(level.round().to_int() else panic("a level is finite")))
    }
  }

  var file = tones_fmt.header(seconds * second.size)
  for _ in 0..seconds { file.extend(second) }

  file
}

// Of some frames of the tones.
pub fn first_channel(frames: [u8]) -> List<u8> {
  var samples = List<u8>()
  for frame in frames.chunks(14) { samples.extend(frame[..2]) }

  samples
}

// ## Links

// It carries `speed` bytes a second, in lots of up to `lot` bytes. Each lot is handed over whole,
// `latency` after a line of that speed would have finished carrying it. It has `room` for this many
// bytes under way. Once its `lifetime` is over it passes nothing on, not even that an end has
// closed. With a `tick`, it only hands over that often. Each lot is also delayed by up to `jitter`,
// at random but in order. It breaks once it has carried its `quota` of bytes.
pub data Link {
  speed: Int,
  lot: Int,
  latency: Duration = 0s,
  room: Int = 4_000_000,
  change: Change? = none,
  lifetime: Duration = forever,
  tick: Duration = 0s,
  jitter: Duration = 0s,
  quota: Int = Int.max_value(),
} where latency * speed < 1s * room

// The link has this speed once it has been open for a while.
pub data Change { after: Duration, speed: Int }

// What a link did. `busy` is how long its speed needed for the bytes. It was `occupied` while it
// had any on their way, apart from its latency, which is more if the relay itself was kept waiting.
// It was `behind` for as long as any were over a millisecond late, and last handed some over
// `handed_at`.
pub data Usage {
  busy: Duration = 0s,
  occupied: Duration = 0s,
  behind: Duration = 0s,
  handed_at: MonotonicTime = MonotonicTime.distant_past(),
}

pub fn Usage.has_carried(self) -> Bool { @handed_at > MonotonicTime.distant_past() }

pub fn even(speed: Int) -> Link { Link { speed, lot: 4344 } }

pub fn bursty(speed: Int) -> Link { Link { speed, lot: 64 << 10 } }

pub fn distant(speed: Int, round_trip: Duration) -> Link {
  Link { ..bursty(speed), latency: round_trip / 2, room: 32_000_000 }
}

pub fn ticking(speed: Int) -> Link { Link { ..distant(speed, 0s), tick: 10ms } }

pub fn jittery(speed: Int) -> Link { Link { ..distant(speed, 30ms), jitter: 10ms } }

// The longest that a download may take, if it takes `near` with no delay.
pub fn time_allowed(near: Duration, round_trip: Duration) -> Duration {
  near * 6 / 5 + round_trip * 5
}

// The relay reads up to a batch at a time, and has room for its bytes even in small ones.
const max_batch_size = 64 << 10
const small_batch_size = 1000

// The line carries the bytes for `time`, from when it `began`.
data Batch { bytes: List<u8>, taken_at: MonotonicTime, began: MonotonicTime, time: Duration }

fn Link.speed_after(self, time: Duration) -> Int {
  if @change is some(change) and time >= change.after { change.speed } else { @speed }
}

fn Link.stall_if_dead(self, opened_at: MonotonicTime) {
  if Clock.monotonic() - opened_at >= @lifetime { _ = Timer.sleep(forever) }
}

// When a lot that has been `carried` is handed over, unless an earlier one is still waiting.
pub fn Link.arrival(self, carried: MonotonicTime, opened_at: MonotonicTime) -> MonotonicTime {
  micros = (carried - opened_at).micros()
  var rng = random.new(u64.wrap(micros))
  to_tick = if @tick > 0s { (-micros).floor_mod(@tick.micros()) } else { 0 }
  carried + @latency + 1us * (to_tick + rng.below(@jitter.micros() + 1))
}

// When the lot that ends at `end` should be handed over.
fn Link.due(self, batch: Batch, end: Int, opened_at: MonotonicTime) -> MonotonicTime {
  @arrival(batch.began + batch.time * min(end, batch.bytes.size) / batch.bytes.size, opened_at)
}

// Lots that are due already go together, or the relay couldn't keep up with small ones.
fn Link.hand_over(self, batch: Batch, to: net.ConnId, opened_at: MonotonicTime, edit usage: Usage) {
  usage.busy += batch.time
  var at = 0
  while at < batch.bytes.size {
    var end = at + @lot
    due = @due(batch, end, opened_at)
    if due > Clock.monotonic() { _ = Timer.sleep(due - Clock.monotonic()) }
    @stall_if_dead(opened_at)
    while end < batch.bytes.size and @due(batch, end + @lot, opened_at) <= Clock.monotonic() {
      end += @lot
    }

    _ = Net.write(to, batch.bytes[at..min(end, batch.bytes.size)])
    now = Clock.monotonic()
    usage.occupied += now - max(batch.taken_at + @latency, usage.handed_at)
    usage.behind += max(now - max(due + 1ms, usage.handed_at), 0s)
    usage.handed_at = now
    at = end
  }
}

fn Link.carry(self, from: net.ConnId, to: net.ConnId, edit usage: Usage) {
  opened_at = Clock.monotonic()
  Queue.new<Batch>(@room / small_batch_size).with_handle(batches => {
    _ = tasks.all(
      () => {
        while queue.pop(batches) is :ok(batch) { @hand_over(batch, to, opened_at, edit usage) }

        @stall_if_dead(opened_at)
      },
      () => {
        var free_at = opened_at, bytes = List<u8>(), left = @quota
        while left > 0 and Net.read(from, edit bytes, min(left, max_batch_size)) is :ok(size) {
          left -= size
          taken_at = Clock.monotonic()
          began = max(free_at, taken_at)
          speed = @speed_after(began - opened_at)
          time = 1s * size / speed
          free_at = began + time
          _ = queue.put(batches, Batch { bytes: bytes.take(), taken_at, began, time })

          // Whatever is more than `room` behind these bytes has to be through before more are
          // taken.
          room_at = free_at + @latency - 1s * @room / speed
          if room_at > Clock.monotonic() { _ = Timer.sleep(room_at - Clock.monotonic()) }
        }

        queue.close(batches)
      },
    )
  })
}

// Passes one connection on to the server. Returns what the link did on the way to the client.
pub fn Link.relay(self, listener: net.Conn, server_port: net.Port) -> Usage {
  var up = Usage {}, down = Usage {}
  :ok(client) = Net.accept(listener) else return down
  server = net.connect("127.0.0.1", server_port) catch _ { return down }
  tasks.cancel_when_with(
    edit down,
    () => @carry(client.id(), server.id(), edit up),
    (edit lent) => @carry(server.id(), client.id(), edit lent),
  )
  down
}

// If its speed changes, the link is taken to have been full until then.
pub fn Link.time_for(self, size: Int) -> Duration {
  time = 1s * size / @speed
  if @change is some(change) and time > change.after {
    return change.after + (time - change.after) * @speed / change.speed
  }

  time
}

// ## Reports

// What `fetch` printed, and how long it ran. `stretch` is an excerpt's first line.
pub data Report {
  stretch: Text?,
  size: Int,
  kept: Int,
  predicted: Int,  // pieces
  received: Int,
  limit: Text,
  packing: Duration,
  sending: Duration,
  unpacking: Duration,
  elapsed: Duration,
}

pub fn Report.parse(output: Str, elapsed: Duration = 0s) -> Report? {
  lines = output.lines()
  is_excerpt = output.starts_with("excerpt: ")
  [sizes, pieces, times] = lines[if is_excerpt { 1 } else { 0 }..] else return none
  ["limited", "by", limit, _, packing, _, _, sending, _, _, unpacking, _] =
    times.words().list() else return none
  Report {
    stretch: if is_excerpt { lines[0] } else { none },
    size: try sizes.words().get(1)?.to_int(),
    kept: try sizes.words().get(4)?.trim_suffix(",").to_int(),
    predicted: try pieces.words().get(7)?.to_int(),
    received: try sizes.words().last()?.to_int(),
    limit: limit.trim_suffix(":"),
    packing: try Duration.from_float_seconds(try packing.to_float()),
    sending: try Duration.from_float_seconds(try sending.to_float()),
    unpacking: try Duration.from_float_seconds(try unpacking.to_float()),
    elapsed,
  }
}

// Whether the sending time is within a fifth of what the link needs for the bytes received.
pub fn Report.is_true_to(self, link: Link) -> Bool {
  busy = link.time_for(@received)
  (@sending - busy).abs() <= busy / 5
}
