// What one download has learned about its link, and about how fast each end is at each method.
must not panic

import ./choice { Forecast }
import ./paces { ChoicePace, ComparingPace, mebibyte, min_size_to_time }
import ./packing/layout { PieceSize }
import ./packing/piece { Method }
import ./protocol { max_in_flight }
import ./stages { Times }

// A method that looked slow is never chosen, and so never timed again. After this many pieces it
// gets a new chance.
const method_memory = 256

// An end's pace is averaged over this many pieces, since a busy computer loses its time in a few
// long waits.
const pace_memory = 64

// On a distant link, a wrong guess goes on for a round trip before a receipt can show it, so it has
// to be rarer. The link's and the methods' memories then count in strides, of which a round trip
// has this many.
const strides_per_round_trip = 16

// Methods are only compared while the link would take this many times as long as either end.
const spare_factor = 2

// The pace of packing or unpacking, as measured on an ordinary computer with 16-bit samples.
table typical_pace(method: Method) -> Duration {
  :plain       => 400us
  :runs        => 700us
  :differences => 2500us
  :prediction  => 6500us
  :planes      => 800us
  :lanes       => 1300us
}

// How one piece went. `sent` is `tried`, unless the piece grew and was sent plain, or another
// method did better. The time spent `comparing` others isn't in `times`, as it says nothing of
// `tried`.
pub data Delivery {
  tried: Method,
  sent: Method,
  plain_size: PieceSize,
  sent_size: PieceSize,
  times: Times,
  comparing: Duration = 0s,
} where times.sending >= 0s

// How old the news in a receipt is: the round trip, and the pieces that it holds.
pub data Lag { time: Duration = 0s, pieces: Size = 0 } where time >= 0s

// One end's latest paces at one method, and how many strides ago the last of them was.
type Gauge { paces: List<Duration> = [], age: Int = 0 } where 0 <= age < method_memory

// There's one for each method, in their order.
type Gauges = [Gauge; 6]

pub type Speeds {
  packing: Gauges = new_gauges(),
  unpacking: Gauges = new_gauges(),
  pub readonly choice_pace: ChoicePace,
  comparing_pace: ComparingPace = ComparingPace.new(),
  since_stride: Int = 0,  // pieces
} where 0 <= since_stride < max_in_flight

pub fn Speeds.new() -> Speeds { Speeds { choice_pace: ChoicePace.new() } }

pub fn Speeds.for_timed_client() -> Speeds { Speeds { choice_pace: ChoicePace.for_timed_client() } }

pub fn Speeds.forecast(self, method: Method, plain_size: PieceSize, size: PieceSize) -> Forecast {
  claim result.method == method and result.size == size

  // Every method ends by writing the same bytes. If one seems to unpack quicker than plain, the
  // disk was just quicker when it was timed.
  unpacking_pace = max(expected_pace(@unpacking, method), expected_pace(@unpacking, :plain))
  times = Times {
    packing: expected_pace(@packing, method) * plain_size / mebibyte,
    sending: @choice_pace.cautious_time(size),
    unpacking: unpacking_pace * plain_size / mebibyte,
  }

  Forecast { method, size, times }
}

// Whether the link leaves both ends time for one more method, on a piece that has taken `spent` so
// far and has come to `size`.
pub fn Speeds.has_time_for(
  self,
  method: Method,
  plain_size: PieceSize,
  size: PieceSize,
  spent: Duration,
) -> Bool {
  times = @forecast(method, plain_size, size).times

  // Small payloads never correct a forecast's first, slow link, so the latest pieces have to agree.
  sending = @comparing_pace.time_for(size)
  times.limit() is :sending
    and max(spent + times.packing, times.unpacking) * spare_factor <= sending
}

pub fn Speeds.learn(edit self, delivery: Delivery, lag: Lag = Lag {}) {
  Delivery { tried, sent, plain_size, sent_size, times, .. } = delivery
  stride = 1 + min(lag.pieces, max_in_flight) / strides_per_round_trip
  if plain_size >= min_size_to_time {
    ends_stride = @since_stride + 1 >= stride
    @since_stride = if ends_stride { 0 } else { @since_stride + 1 }
    record(edit @packing, tried, times.packing * mebibyte / plain_size, ends_stride)
    record(edit @unpacking, sent, times.unpacking * mebibyte / plain_size, ends_stride)
  }

  @choice_pace.add(times.sending, sent_size, stride, lag.time)
  @comparing_pace.add(times.sending, sent_size)
}

fn new_gauges() -> Gauges { [Gauge {}, Gauge {}, Gauge {}, Gauge {}, Gauge {}, Gauge {}] }

fn record(edit gauges: Gauges, used: Method, pace: Duration, ends_stride: Bool) {
  for method in Method.all {
    edit gauge = gauges[Int(method)]
    if method == used {
      if gauge.paces.size == pace_memory { _ = gauge.paces.remove(0) }
      gauge.paces.push(pace)
      gauge.age = 0
    } else if not ends_stride {
      continue
    } else if gauge.age + 1 < method_memory {
      gauge.age += 1
    } else {
      gauge = Gauge {}
    }
  }
}

// A method that hasn't been timed is taken to be held up as much as any lighter one is. Otherwise a
// busy computer would keep trying the heaviest.
fn expected_pace(gauges: Gauges, method: Method) -> Duration {
  if gauges[Int(method)].pace() is some(pace) { return pace }
  var delay = 0s
  for other in Method.all {
    if typical_pace(other) < typical_pace(method) and gauges[Int(other)].pace() is some(pace) {
      delay = max(delay, pace - typical_pace(other))
    }
  }

  typical_pace(method) + delay
}

// The slowest is left out, so that one hiccup changes nothing.
fn Gauge.pace(self) -> Duration? {
  if @paces.size < 2 { return none }
  var total = 0s, slowest = 0s
  for pace in @paces {
    total += min(pace, slowest)
    slowest = max(pace, slowest)
  }

  total / (@paces.size - 1)
}
