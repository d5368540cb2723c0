// What one download has learned about its link, and about how fast each end is at each method.
must not panic

import ./choice { Forecast }
import ./packing/layout { PieceSize }
import ./packing/piece { Method }
import ./stages { Times }

// A pace is the time for this many bytes.
const mebibyte = 1 << 20

// Until it's measured, the link is taken to be slow. Packing too tightly wastes milliseconds, where
// packing too loosely can waste seconds.
const first_link_pace = 1s

// A smaller piece comes in a packet or two, and its times are mostly overhead.
const min_size_to_time = 8 << 10

// The link is averaged over this many pieces, since data arrives in bursts.
const link_memory = 128

// A method that looked slow is never chosen, and so never timed again. After this many pieces it
// gets a new chance.
const method_memory = 256

// An end's pace is averaged over this many pieces, since a busy computer loses its time in a few
// long waits.
const pace_memory = 64

// The pace of packing or unpacking, as measured on an ordinary computer with 16-bit samples.
table typical_pace(method: Method) -> Duration {
  :plain       => 400us
  :runs        => 700us
  :differences => 2500us
  :prediction  => 6500us
  :planes      => 800us
  :lanes       => 1300us
}

// How one piece went. `sent` is `tried`, unless the piece grew and was sent plain.
pub data Delivery {
  tried: Method,
  sent: Method,
  plain_size: PieceSize,
  sent_size: PieceSize,
  times: Times,
} where times.sending >= 0s

// One end's latest paces at one method, and how many pieces ago the last of them was.
type Gauge { paces: List<Duration> = [], age: Int = 0 } where 0 <= age < method_memory

// There's one for each method, in their order.
type Gauges = [Gauge; 6]

data Transfer { size: PieceSize, time: Duration } where size >= min_size_to_time and time >= 0s

pub type Speeds {
  packing: Gauges = new_gauges(),
  unpacking: Gauges = new_gauges(),
  transfers: List<Transfer> = [],
  link_pace: Duration = first_link_pace,
} where transfers.size <= link_memory and link_pace >= 0s

pub fn Speeds.new() -> Speeds { Speeds {} }

// A client's meter can't see a link's time until that adds up to a millisecond or so. This begins
// with that much on the books, so that quick receipts for a few small pieces don't let loose a
// flood of plain ones.
pub fn Speeds.for_timed_client() -> Speeds {
  Speeds { transfers: [Transfer { size: min_size_to_time, time: 1ms }] }
}

pub fn Speeds.forecast(self, method: Method, plain_size: PieceSize, size: PieceSize) -> Forecast {
  claim result.method == method and result.size == size

  // Every method ends by writing the same bytes. If one seems to unpack quicker than plain, the
  // disk was just quicker when it was timed.
  unpacking_pace = max(expected_pace(@unpacking, method), expected_pace(@unpacking, :plain))
  times = Times {
    packing: expected_pace(@packing, method) * plain_size / mebibyte,
    sending: @link_pace * size / mebibyte,
    unpacking: unpacking_pace * plain_size / mebibyte,
  }

  Forecast { method, size, times }
}

pub fn Speeds.learn(edit self, delivery: Delivery) {
  Delivery { tried, sent, plain_size, sent_size, times } = delivery
  if plain_size >= min_size_to_time {
    record(edit @packing, tried, times.packing * mebibyte / plain_size)
    record(edit @unpacking, sent, times.unpacking * mebibyte / plain_size)
  }

  if sent_size >= min_size_to_time {
    if @transfers.size == link_memory { _ = @transfers.remove(0) }
    @transfers.push(Transfer { size: sent_size, time: times.sending })
    var time = 0s
    for transfer in @transfers { time += transfer.time }

    @link_pace = time * mebibyte / @transfers.sum(transfer => transfer.size)
  }
}

fn new_gauges() -> Gauges { [Gauge {}, Gauge {}, Gauge {}, Gauge {}, Gauge {}, Gauge {}] }

fn record(edit gauges: Gauges, used: Method, pace: Duration) {
  for method in Method.all {
    edit gauge = gauges[Int(method)]
    if method == used {
      if gauge.paces.size == pace_memory { _ = gauge.paces.remove(0) }
      gauge.paces.push(pace)
      gauge.age = 0
    } else if gauge.age + 1 < method_memory {
      gauge.age += 1
    } else {
      gauge = Gauge {}
    }
  }
}

// A method that hasn't been timed is taken to be held up as much as any lighter one is. Otherwise a
// busy computer would keep trying the heaviest.
fn expected_pace(gauges: Gauges, method: Method) -> Duration {
  if gauges[Int(method)].pace() is some(pace) { return pace }
  var delay = 0s
  for other in Method.all {
    if typical_pace(other) < typical_pace(method) and gauges[Int(other)].pace() is some(pace) {
      delay = max(delay, pace - typical_pace(other))
    }
  }

  typical_pace(method) + delay
}

// The slowest is left out, so that one hiccup changes nothing.
fn Gauge.pace(self) -> Duration? {
  if @paces.size < 2 { return none }
  var total = 0s, slowest = 0s
  for pace in @paces {
    total += min(pace, slowest)
    slowest = max(pace, slowest)
  }

  total / (@paces.size - 1)
}
