import ./choice
import ./inbox
import ./packing/layout { max_piece_size }
import ./packing/piece { Method }
import ./protocol { Flow, Receipt }
import ./speeds { Delivery, Speeds }
import ./stages { Times }
import ./window { Window }
import /test/timing { Link, bursty, distant, even, time_allowed }

// A meter, with the client's clock.
type Client { meter: Meter, now: MonotonicTime }

fn Client.new(latency: Duration = 0s) -> Client {
  now = Clock.monotonic() + latency
  Client { meter: Meter.new(now), now }
}

// Keeps looking until bytes come at `due`, and wakes `lateness` after that.
fn Client.wait_until(edit self, due: MonotonicTime, lateness: Duration = 0s) {
  began = @now
  while @now < due {
    next_look = @now + @meter.miss(@now, @now - began)
    @now = if next_look < due { next_look } else { due + lateness }
  }
}

// Waits for a piece that comes whole, `arrival` after the test began.
fn Client.receive(
  edit self,
  sent: Duration,
  arrival: Duration,
  lateness: Duration = 0s,
) -> Duration {
  @wait_until(Clock.monotonic() + arrival, lateness)
  @meter.arrive(@now, Dispatch { after: sent, flow: :free }, 20_000)
}

test "a piece that comes all at once is charged for the wait since it was sent" {
  var client = Client.new()
  expect 850ms < client.receive(sent: 1s, arrival: 2s) <= 1s
}

test "a client that wakes late isn't a slow link" {
  var client = Client.new()
  expect client.receive(sent: 1s, arrival: 1s + 10us, lateness: 1s) == 0s
}

test "a link that's held up by a client isn't sending" {
  var client = Client.new()
  client.wait_until(client.now + 100us)
  if each(true, false) {
    client.now += 5s  // It's frozen.
  } else {
    for _ in 0..2500 {
      client.meter.look_away()
      client.now += 2ms
      _ = client.meter.miss(client.now, 0s)
    }
  }

  expect client.receive(sent: 0s, arrival: 5s + 200us) < 1ms
}

test "what the link carries while the client isn't reading is charged at its recent pace" {
  var client = Client.new(), total = 0s
  for i in 1..=100 {
    if i == 51 {
      client.meter.look_away()
      client.now += 400ms
    }

    total += client.receive(sent: 0s, arrival: 10ms * i)
  }

  expect 950ms < total <= 1s
}

test "a slow link isn't remembered forever by a client that's always behind" {
  var client = Client.new(), time = 0s
  for i in 1..=100 { _ = client.receive(sent: 0s, arrival: 10ms * i) }

  for _ in 0..5000 {
    client.meter.look_away()
    client.now += 10ms
    time = client.meter.arrive(client.now, Dispatch { after: 0s, flow: :free }, 20_000)
  }

  expect time < 1ms
}

test "a pace that the link has since outrun is forgotten, even by a client that's behind" {
  var client = Client.new(), total = 0s
  for i in 1..=100 { _ = client.receive(sent: 0s, arrival: 10ms * i) }

  for _ in 0..1000 {
    client.meter.look_away()
    client.now += 1ms
    total += client.meter.arrive(client.now, Dispatch { after: 0s, flow: :free }, 20_000)
  }

  expect total < 50ms
}

test "a delay that roughness could explain is charged only if the server was held up, or can't say" {
  flow = each(Flow.all)
  var client = Client.new(), total = 0s
  for i in 1..=1000 {
    client.wait_until(Clock.monotonic() + 10ms * (1 + i / 10))
    total += client.meter.arrive(client.now, Dispatch { after: 1ms * i, flow }, 20_000)
  }

  expect if flow is :free { total < 250ms } else { total > 800ms }
}

// ## Whole downloads, with the times of a real computer

// What becomes of a piece. Each end takes `time` over it.
table Packing | method: Method | size: PieceSize | time: Duration {
  plain       | :plain         | 262_144         | 60us
  planes      | :planes        | 44_000          | 90us
  lanes       | :lanes         | 18_500          | 127us
  runs        | :runs          | 1700            | 140us
  differences | :differences   | 68_000          | 300us
  prediction  | :prediction    | 61_000          | 1600us
}

// Tones, sensors that hold their readings, faint noise in 256 channels, and loud noise.
type Sound = tones | sensors | faint | noise

table packings_of(sound: Sound) -> List<Packing> {
  :tones   => [:plain, :planes, :lanes]
  :sensors => [:plain, :runs]
  :faint   => [:plain, :differences, :prediction]
  :noise   => [:plain]
}

data Outcome { received: Int = 0, totals: Times = Times {}, elapsed: Duration = 0s }

// Sends 20 minutes of sound, choosing each piece's method from the receipts that have come by then.
// Now and then the client wakes `lateness` late. Other work on its computer holds up the unpacking
// of each piece by `holdup`, and it takes `slowness` times as long as the server over a packing.
// It's `late_start` before it first looks for a piece.
fn download(
  link: Link,
  lateness: Duration = 0s,
  holdup: Duration = 0s,
  slowness: Int = 1,
  pieces: Int = 3077,
  late_start: Duration = 0s,
  sound: Sound = :tones,
) -> Outcome {
  started_at = Clock.monotonic()
  var client = Client.new(link.latency), speeds = Speeds.for_timed_client(), outcome = Outcome {}
  var receipts = Deque<(MonotonicTime, Receipt)>(), now = started_at, link_free_at = started_at
  var waiting = Deque<(MonotonicTime, Int)>(), saver_free_at = client.now
  var under_way = Deque<(MonotonicTime, Int)>()
  var room = link.room, held_up_at = MonotonicTime.distant_past()
  var in_flight = Window.new(:detailed)
  client.now += late_start
  for number in 0..pieces {
    while room < 0 and under_way.pop_front() is some((received_at, size)) {
      if received_at > now { (now, held_up_at) = (received_at, received_at) }
      room += size
    }

    while receipts.first() is some((due, receipt)) and (due <= now or in_flight.is_full()) {
      now = max(now, due)
      delivery = in_flight.confirm(receipt, now)
      speeds.learn(delivery, in_flight.lag())
      _ = receipts.pop_front()
    }

    forecasts =
      packings_of(sound).map(each => speeds.forecast(each.method, max_piece_size, each.size))
    method = choice.choose(forecasts[0], forecasts).method
    packing = Packing.from_name(method.name) else panic("only those were offered")
    now += packing.time
    for at in 0..packing.size by link.lot {
      link_free_at = max(link_free_at, now) + link.time_for(min(link.lot, packing.size - at))
      client.wait_until(
        link.arrival(link_free_at, started_at),
        if number % 7 == 0 { lateness } else { 0s },
      )
    }

    under_way.push_back((client.now, packing.size))
    room -= packing.size
    flow: Flow = if now - held_up_at < max_roughness { :held_up } else { :free }
    sending =
      client.meter.arrive(client.now, Dispatch { after: now - started_at, flow }, packing.size)
    unpacking = packing.time + (packing.time - Packing.plain.time) * (slowness - 1) + holdup
    times = Times { packing: packing.time, sending, unpacking }

    // The piece waits for its turn to be unpacked, and the client for room to put another.
    turn = max(saver_free_at, client.now)
    saver_free_at = turn + times.unpacking
    waiting.push_back((turn, packing.size))
    while waiting.first() is some((taken_at, _)) {
      if taken_at > client.now {
        if inbox.has_room_after(waiting.size, waiting.map(each => each.1).sum()) { break }
        client.meter.look_away()
        client.now = taken_at
      }

      _ = waiting.pop_front()
    }

    receipts.push_back(
      (link.arrival(saver_free_at + 1ms, started_at), Receipt { receiving: sending, unpacking })
    )
    in_flight.add(
      Delivery {
        tried: method,
        sent: method,
        plain_size: max_piece_size,
        sent_size: packing.size,
        times,
      },
      now,
    )
    outcome.received += packing.size
    outcome.totals.add(times)
  }

  // Before all that, the client connects and asks. After it come the last receipt and `done`.
  Outcome { ..outcome, elapsed: saver_free_at - started_at + link.latency * 5 }
}

type Speed = Int where 100_000 <= it <= 125_000_000
type Lateness = Int where 0 <= it <= 6000

fn check_full_link(speed: Int, lateness: Duration) {
  (smooth, in_bursts) = (download(even(speed), lateness), download(bursty(speed), lateness))
  for outcome in [smooth, in_bursts] {
    busy = even(speed).time_for(outcome.received)
    expect (outcome.totals.sending - busy).abs() <= busy / 5
    expect outcome.totals.limit() is :sending
  }

  expect 5 * in_bursts.received <= 6 * smooth.received
}

test "a full link is the limit, and is spared alike whether it's even or bursty" {
  check_full_link(each(12_500_000, 50_000_000, 125_000_000), 0s)
}

test "a client that's a few milliseconds late for every seventh piece still times the link" {
  check_full_link(27_165_933, 2348us)
}

test "a full link is timed truly at any speed, if the client often wakes late" (
  speed: Speed,
  micros: Lateness,
) {
  check_full_link(speed, 1us * micros)
}

test "a link that a busy client only just falls behind is still timed truly, and spared" {
  (link, holdup) =
    each((bursty(60_000_000), 200us), (even(60_000_000), 200us), (bursty(30_000_000), 550us))
  outcome = download(link, each(0s, 3ms), holdup)
  busy = link.time_for(outcome.received)
  expect (outcome.totals.sending - busy).abs() <= busy / 5
  expect 5 * outcome.received <= 6 * 3077 * Packing.lanes.size
}

test "on loopback nearly everything goes plain, even if the client is often late" {
  outcome = download(bursty(5_000_000_000), each(0s, 300us, 3ms))
  expect outcome.received > 3077 * max_piece_size * 95 / 100
  expect outcome.totals.limit() is not :sending
}

type RoundTrip = Int where 0 <= it <= 600  // milliseconds
type Holdup = Int where 0 <= it <= 2000    // microseconds
type Pieces = Int where 1 <= it <= 10_000

fn check_distant_link(
  speed: Int,
  round_trip: Duration,
  holdup: Duration = 0s,
  slowness: Int = 1,
  pieces: Int,
  late_start: Duration = 0s,
) {
  link = Link { ..distant(speed, 0s), room: max(32_000_000, speed * round_trip.ms() / 1000) }
  near = download(link, 0s, holdup, slowness, pieces)
  far = download(Link { ..link, latency: round_trip / 2 }, 0s, holdup, slowness, pieces, late_start)
  expect far.elapsed <= time_allowed(near.elapsed + late_start, round_trip)

  // A shorter download is one that LIMITS.md says can't be timed.
  busy = link.time_for(far.received)
  real = Times { ..far.totals, sending: busy }
  if real.slowest() >= 250ms and far.received >= 400_000 {
    expect real.of(far.totals.limit()) >= real.slowest() * 4 / 5
    if far.totals.limit() is :sending { expect (far.totals.sending - busy).abs() <= busy / 5 }
  }
}

test "a round trip costs a few round trips, on any link, to any client, for any length" (
  speed: Speed,
  ms: RoundTrip,
  micros: Holdup,
  pieces: Pieces,
) {
  set_time_limit(120s)
  check_distant_link(speed, 1ms * ms, 1us * micros, pieces: pieces)
}

// Emptying a long file that was kept in vain takes a while.
test "a distant link isn't flooded because the client missed how its first pieces came" {
  check_distant_link(
    each(2_000_000, 12_500_000),
    each(100ms, 300ms, 600ms),
    slowness: 6,
    pieces: 3077,
    late_start: 200ms,
  )
}

// Its pieces don't queue up, so it shows no delay.
test "a distant link that only just keeps up with the server isn't flooded, and then misreported" {
  (speed, round_trip) = (each(150_000_000, 170_000_000, 200_000_000), each(300ms, 600ms))
  check_distant_link(speed, round_trip, pieces: each(3077, 6000, 10_000))
}

// What the server chooses on a wrong guess goes on for a round trip before a receipt can say so.
test "that holds for hours of sound, even if the link or the client keeps looking quicker than it is" {
  set_time_limit(120s)
  (speed, slowness) = each((50_000_000, 1), (200_000_000, 1), (1_250_000_000, 40))
  check_distant_link(speed, each(100ms, 600ms), slowness: slowness, pieces: 60_000)
}

// ## Bursts and jitter

type AnySpeed = Int where 1_000_000 <= it <= 1_250_000_000
type Holdback = Int where 1 <= it <= 10_000  // microseconds
type Halvings = Int where 0 <= it <= 5
type ShortTrip = Int where 0 <= it <= 100  // milliseconds
type LotSize = Int where 1500 <= it <= 64 << 10

// Whether the stage that's named took longest, to within a fifth, and sending is then timed as
// well.
fn Outcome.is_true_to(self, link: Link) -> Bool {
  real = Times { ..@totals, sending: link.time_for(@received) }

  // A shorter download is one that LIMITS.md says can't be timed.
  if real.slowest() < 250ms { return true }
  real.of(@totals.limit()) >= real.slowest() * 4 / 5
    and (@totals.limit() is not :sending
      or (@totals.sending - real.sending).abs() <= real.sending / 5)
}

fn check_rough_link(link: Link, sound: Sound, holdup: Duration = 0s) {
  smooth = download(Link { ..link, tick: 0s, jitter: 0s }, 0s, holdup, sound: sound)
  rough = download(link, 0s, holdup, sound: sound)
  expect rough.elapsed <= smooth.elapsed * 4 / 3

  // LIMITS.md has two limits here. Above a gigabit, a distant link can go unseen for much of a
  // short download, even if it's smooth. And one that's only just full takes long to build up a
  // queue.
  Times { packing, unpacking, .. } = smooth.totals
  (busy, others) = (link.time_for(smooth.received), max(packing, unpacking))
  if others * 4 / 5 <= busy <= others * 6 / 5 {
    expect rough.totals.sending <= link.time_for(rough.received) * 6 / 5
  } else if link.speed <= 125_000_000 or smooth.is_true_to(link) {
    expect rough.is_true_to(link)
  }

  // A real end has overheads that count toward no stage, so a near miss here would be named.
  ends = max(rough.totals.packing, rough.totals.unpacking)
  if link.time_for(rough.received) <= ends / 4 { expect rough.totals.sending <= ends * 2 / 3 }
}

test "10 ms of bursts or jitter cost little, and the stage that's named really took longest" {
  speed = each(12_500_000, 125_000_000, 1_250_000_000)
  check_rough_link(each(timing.ticking(speed), timing.jittery(speed)), each(Sound.all))
}

test "that holds for a jitter so even that it looks like a slower link" {
  check_rough_link(Link { ..distant(55_555_556, 0s), lot: 1500, jitter: 1132us }, :faint)
}

test "that holds for a jitter so slight that no piece seems early" {
  check_rough_link(Link { ..distant(896_321_816, 4ms), lot: 23_330, jitter: 931us }, :faint)
}

test "that holds for bursts that are just more than the client has room for" {
  check_rough_link(Link { ..bursty(1_149_800_001), room: 200_000_000, tick: 2769us }, :noise)
}

test "that holds for any link with up to 10 ms of either, for any sound and any client" (
  speed: AnySpeed,
  slowdown: Halvings,
  lot: LotSize,
  ms: ShortTrip,
  micros: Holdback,
  is_jitter: Bool,
  sound: Sound,
  holdup: Holdup?,
) {
  set_time_limit(120s)

  // Times are whole microseconds, so a lot has to take a good many.
  size = max(lot, (speed >> slowdown) / 50_000)
  link = Link {
    ..distant(speed >> slowdown, 0s),
    latency: 500us * ms,
    lot: size,
    room: 200_000_000,
  }

  check_rough_link(
    if is_jitter {
      Link { ..link, jitter: 1us * micros }
    } else {
      Link { ..link, tick: 1us * micros }
    },
    sound,
    1us * (holdup else 0),
  )
}
