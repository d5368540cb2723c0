// What a fetch did, and how its user is told.
import system
import ./packing/piece { Method }
import ./protocol { Stretch }
import ./selection { Misfit, Selection }
import ./stages { Stage, Times }

// What one run of `fetch` did. `kept` is how much it had from an earlier run. The totals run up to
// `counted_to`. `surplus` is what the server warned of.
pub data Report {
  stretch: Stretch?,
  surplus: Size?,
  size: Size,
  kept: Size,
  tally: Tally,
  totals: Times,
  counted_to: MonotonicTime,
}

// The bytes that came over the link, and the number of pieces that came by each method.
pub data Tally { received: Int = 0, pieces: [Int; 4] = [0; 4] }

// The server has no such excerpt. `surplus` is what it warned of first.
pub data Refused { misfit: Misfit, surplus: Size? }

pub Refused is Shown {
  fn text(self) -> LogLine {
    match @misfit {
      :not_recording =>
        "the file isn't a WAV or RF64 recording of 8- to 32-bit integers or 32-bit floats"
      :no_channel(count) => "there's no such channel: the recording has {count}"
      :no_frames(length) =>
        "the stretch has no frames: the recording lasts {system.unquoted_line(length.seconds())} s"
    }
  }
}

// How a fetch ended, if the server had the last word.
pub type Outcome = saved(Report) | refused(Refused)

// Bytes past the samples may be more frames, but not more channels.
pub fn Outcome.warning(self) -> Text? {
  size = try match self {
    :saved(report) => report.surplus
    :refused(Refused { misfit: :no_frames(_), surplus }) => surplus
    :refused(_) => none
  }

  "warning: {size} bytes of the file lie past the samples that its header gives"
}

pub fn Report.lines(self, asked: Selection?) -> List<Text> {
  var lines = List<Text>()
  if @stretch is some(Stretch { first, end, rate, channels }) {
    numbers = asked?.channels.map(chosen => selection.list_of(chosen))
      else selection.list_of(List.filled_by(channels, i => i + 1))
    lines.push("excerpt: frames {first} to {end} at {rate} Hz, channels {numbers}")
  }

  counts = Method.all
    .filter(method => piece.kind_of(method) == method)
    .map(method => "{@tally.pieces[Int(method)]} {method.name}")
  times = Stage.all.map(stage => "{stage.name} {@totals.of(stage).float_seconds().to_fixed(3)} s")
  lines + [
    "saved {@size} bytes: kept {@kept}, and received the rest as {@tally.received}",
    "pieces: {counts.join(", ")}",
    "limited by {@totals.limit().name}: {times.join(", ")}",
  ]
}
