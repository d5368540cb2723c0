// The lines that a client and the server exchange. PROTOCOL.md describes them.
must not panic

import codec
import ./dialect { Dialect }
import ./fingerprint { Fingerprint, Seed }
import ./packing/layout { Channels, Layout, PieceSize, Width }
import ./packing/piece { Label, Method }
import ./prefix { Prefix }
import ./selection { Misfit, Selection }
import ./stages { Stage, Times }
import ./wav { Length, Rate }

pub const max_line_size = 1024

// How many pieces the server sends ahead of the client's receipts, on a near link and at most. The
// most is 4 GiB of a recording, which is more than a computer packs in a round trip.
pub const min_in_flight = 64
pub const max_in_flight = 16_384

// How long either end of a download waits for a silent peer. A piece can take minutes on a bad
// link.
pub const patience = 5m

// A client that has answered every piece says this now and then, until the download is done. A
// server that's still reading answers `checking`, and an older one never looks at it.
pub const waiting = "waiting"
pub const waiting_interval = 5s

// The name of a file that may be shared. It can't leave the folder, or name a hidden file.
pub type Name = Text where is_name(it), "isn't the name of a shared file"

// Whether a path can only mean a visible entry of the folder itself, on any system.
pub spec fn stays_in_folder(path: [u8]) -> Bool {
  path.size > 0
    and path[0] != '.'
    and every byte in path { byte != '/' and byte != '\\' and byte != 0 }
}

fn is_name(text: Str) -> Bool {
  claim if result { stays_in_folder(text) }

  1 <= text.size <= 255
    and not text.starts_with(".")
    and text.bytes.all(byte => byte >= ' ' and byte != '/' and byte != '\\')
}

pub table Refusal | meaning: Str {
  bad_request     | "the server didn't understand the request"
  not_found       | "the server has no such file"
  changed         | "the file changed on the server during the download"
  unreadable      | "the server couldn't read its files"
  full            | "the server has too many clients"
  stopping        | "the server is shutting down"
}

// The client's first line.
pub type Request = list | long_list | download(Order)

// With a selection, the file that's downloaded is that excerpt.
pub data Order {
  name: Name,
  dialect: Dialect,
  resumption: Resumption = :afresh,
  selection: Selection? = none,
}
  where if dialect.has(:fingerprints) {
    resumption is not :by_hash(_)
  } else {
    resumption is not :by_fingerprint(_, _) and selection is none
  }

// What the client has kept from an earlier download, and how that's checked. The server compares a
// hash before it begins, but sends its fingerprint along with the rest, for the client to compare.
pub type Resumption = afresh | by_hash(Prefix) | by_fingerprint(size: Size, seed: Seed)

// The client's answer to a piece, with how long it took to arrive, and to unpack and save.
pub data Receipt { receiving: Duration, unpacking: Duration }

// An excerpt has the frames from `first` up to `end`, and this many channels.
pub data Stretch { first: Size, end: Size, rate: Rate, channels: Channels }

// Whether the link has just held the server up, by having no room. Only a detailed download tells.
pub table Flow | suffix: Str {
  untold       | ""
  free         | " free"
  held_up      | " held"
}

// `after` is the time from sending `start` to sending a piece.
pub data Dispatch { after: Duration, flow: Flow }

// A line from the server.
pub type Reply =
  | file(size: Size, name: Name)
  | recording(size: Size, length: Length, channels: Channels, name: Name)
  | end
  | surplus(Size)
  | excerpt(Stretch)
  | start(from: Size, size: Size)
  | piece(start: Size, label: Label, payload_size: PieceSize, dispatch: Dispatch?)
  | checking
  | kept(Fingerprint)
  | done(limit: Stage, totals: Times)
  | error(Refusal)
  | misfit(Misfit)

pub fn Resumption.kept_size(self) -> Size {
  match self {
    :afresh => 0
    :by_hash(kept) => kept.size
    :by_fingerprint(size, _) => size
  }
}

pub fn Request.line(self) -> Text {
  match self {
    :list => "list\n"
    :long_list => "list long\n"
    :download(order) => order.line()
  }
}

pub fn Order.line(self) -> Text {
  excerpt = @selection.map(chosen => "excerpt {chosen.words()} ") else ""
  verb: Text = match @resumption {
    :afresh => if @dialect.has(:fingerprints) { "fetch" } else { "get" }
    :by_hash(kept) => "resume {kept.size} {codec.hex(kept.digest)}"
    :by_fingerprint(size, seed) => "rest {size} {codec.hex(seed)}"
  }

  "{excerpt}{@dialect.prefix}{verb} {@name}\n"
}

pub fn Request.parse(line: [u8]) -> Request? {
  text = try line.utf8()
  if text == "list" { return :list }
  if text == "list long" { return :long_list }
  if text.split_n(' ', 5)[..] is ["excerpt", start, end, channels, rest] {
    return :download(try parse_newer(rest, try Selection.parse(start, end, channels)))
  }

  :download(try (parse_original(text) else parse_newer(text, none)))
}

fn parse_original(text: Str) -> Order? {
  if text.strip_prefix("get ") is some(name) {
    return Order { name: try Name.of(name), dialect: :original }
  }

  (size, digest, name) = try parse_kept(try text.strip_prefix("resume "))
  Order { name, dialect: :original, resumption: :by_hash(Prefix { size, digest }) }
}

fn parse_newer(text: Str, chosen: Selection?) -> Order? {
  dialect = Dialect.of_prefix(text)
  asked = text.trim_prefix(dialect.prefix)
  if asked.strip_prefix("fetch ") is some(name) {
    return Order { name: try Name.of(name), dialect, selection: chosen }
  }

  (size, seed, name) = try parse_kept(try asked.strip_prefix("rest "))
  Order { name, dialect, resumption: :by_fingerprint(size, seed), selection: chosen }
}

// The words after `resume` or `rest`.
fn parse_kept(text: Str) -> (Size, [u8; 32], Name)? {
  [size, hex, name] = text.split_n(' ', 3)[..] else return none
  (try parse_size(size), try parse_digest(hex), try Name.of(name))
}

pub fn Receipt.line(self) -> Text { "got {@receiving.micros()} {@unpacking.micros()}\n" }

pub fn Receipt.parse(line: [u8]) -> Receipt? {
  ["got", receiving, unpacking] = (try line.utf8()).split(' ').list()[..] else return none
  Receipt { receiving: try parse_time(receiving), unpacking: try parse_time(unpacking) }
}

pub fn Reply.line(self) -> Text {
  match self {
    :file(size, name) => "file {size} {name}\n"
    :recording(size, Length { frames, rate }, channels, name) =>
      "recording {size} {frames} {rate} {channels} {name}\n"
    :end => "end\n"
    :surplus(size) => "surplus {size}\n"
    :excerpt(Stretch { first, end, rate, channels }) => "excerpt {first} {end} {rate} {channels}\n"
    :start(from, size) => "start {from} {size}\n"
    :piece(start, Label { method, layout, size, checksum }, payload_size, dispatch) => {
      timing = dispatch.map(sent => " {sent.after.micros()}{sent.flow.suffix}") else ""
      "piece {start} {size} {layout.width} {layout.channels} {checksum} {method.name} {payload_size}{timing}\n"
    }
    :checking => "checking\n"
    :kept(digest) => "kept {codec.hex(digest)}\n"
    :done(limit, Times { packing, sending, unpacking }) =>
      "done {limit.name} {packing.micros()} {sending.micros()} {unpacking.micros()}\n"
    :error(refusal) => "error {refusal.name}\n"
    :misfit(:not_recording) => "error not_recording\n"
    :misfit(:no_channel(count)) => "error no_channel {count}\n"
    :misfit(:no_frames(Length { frames, rate })) => "error no_frames {frames} {rate}\n"
  }
}

pub fn Reply.parse(line: [u8]) -> Reply? {
  text = try line.utf8()
  if text.strip_prefix("file ") is some(rest) {
    (size, name) = rest.cut(' ')
    return :file(try parse_size(size), try Name.of(try name))
  }

  if text.strip_prefix("recording ") is some(rest) {
    [size, frames, rate, channels, name] = rest.split_n(' ', 5)[..] else return none
    return :recording(
      try parse_size(size),
      try parse_length(frames, rate),
      try parse_channels(channels),
      try Name.of(name),
    )
  }

  words = text.split(' ').list()
  match words {
    ["end"] => :end
    ["surplus", size] => :surplus(try parse_size(size))
    ["excerpt", first, end, rate, channels] => :excerpt(Stretch {
      first: try parse_size(first),
      end: try parse_size(end),
      rate: try parse_rate(rate),
      channels: try parse_channels(channels),
    })
    ["start", from, size] => :start(try parse_size(from), try parse_size(size))
    ["piece", start, size, width, channels, checksum, method, payload_size, ..] => {
      label = Label {
        method: try Method.from_name(method),
        layout: Layout {
          width: try Width.of(try parse_size(width)),
          channels: try parse_channels(channels),
        },
        size: try PieceSize.of(try parse_size(size)),
        checksum: try u32.of(try parse_size(checksum)),
      }

      dispatch: Dispatch? = match words[8..] {
        [] => none
        [after] => Dispatch { after: try parse_time(after), flow: :untold }
        [after, "held"] => Dispatch { after: try parse_time(after), flow: :held_up }
        [after, "free"] => Dispatch { after: try parse_time(after), flow: :free }
        else => return none
      }

      :piece(try parse_size(start), label, try PieceSize.of(try parse_size(payload_size)), dispatch)
    }
    ["checking"] => :checking
    ["kept", digest] => :kept(try parse_digest(digest))
    ["done", limit, packing, sending, unpacking] => {
      totals = Times {
        packing: try parse_time(packing),
        sending: try parse_time(sending),
        unpacking: try parse_time(unpacking),
      }

      :done(try Stage.from_name(limit), totals)
    }
    ["error", "not_recording"] => :misfit(:not_recording)
    ["error", "no_channel", count] => :misfit(:no_channel(try parse_channels(count)))
    ["error", "no_frames", frames, rate] => :misfit(:no_frames(try parse_length(frames, rate)))
    ["error", refusal] => :error(try Refusal.from_name(refusal))
    else => none
  }
}

fn parse_size(word: Str) -> Size? { Size.of(try word.parse_digits(10)) }

fn parse_channels(word: Str) -> Channels? { Channels.of(try parse_size(word)) }

fn parse_length(frames: Str, rate: Str) -> Length? {
  Length { frames: try parse_size(frames), rate: try parse_rate(rate) }
}

fn parse_rate(word: Str) -> Rate? { Rate.of(try parse_size(word)) }

fn parse_digest(word: Str) -> [u8; 32]? {
  bytes = try codec.from_hex(word)
  if bytes.size != 32 { return none }
  var digest = [u8(0); 32]
  digest.copy_from(bytes)
  digest
}

fn parse_time(word: Str) -> Duration? { Duration.checked_from_micros(try parse_size(word)) }
