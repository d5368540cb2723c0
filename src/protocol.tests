fn unterminated(line: Str) -> [u8] { line.trim_suffix("\n").bytes }

test "a request reads back" (request: Request) {
  expect Request.parse(unterminated(request.line())) == request
}

test "only fetch and rest can be timed or detailed" {
  expect Request.parse("timed fetch timed a")
    == Request.download(Order { name: "timed a", dialect: :timed })
  expect Request.parse(
    "{each("timed", "detailed")} {each("list", "get a", "timed fetch a", "resume 1 {"00".repeat(32)} a")}"
  ) is none
}

test "only fetch and rest can be of an excerpt" {
  expect Request.parse("excerpt 0 1 all fetch a") is not none
  expect Request.parse(
    "excerpt 0 1 all {each("list", "get a", "resume 1 {"00".repeat(32)} a", "excerpt 0 1 all fetch a")}"
  ) is none
  expect Request.parse("excerpt {each("0 1", "0 .1 all", "0 1 0", "0 1 1,1")} fetch a") is none
}

test "the longest request fits in a line" {
  (time, list) =
    ("{"9".repeat(99)}.{"9".repeat(20)}", List.filled_by(85, i => "{10_000 + i}").join(",") + ",99")
  expect list.size == selection.max_list_size
  request = Request.download(Order {
    name: "n".repeat(255),
    dialect: :detailed,
    resumption: :by_fingerprint(1 << 56, [0; 32]),
    selection: Selection.of(time, "9{time}", list),
  })

  expect request.line().size <= max_line_size
    and Request.parse(unterminated(request.line())) == request
}

test "a receipt reads back" (receiving: u32, unpacking: u32) {
  receipt = Receipt { receiving: Int(receiving) * 1us, unpacking: Int(unpacking) * 1us }
  expect Receipt.parse(unterminated(receipt.line())) == receipt
}

test "a piece's line reads back" (
  start: Size,
  label: Label,
  payload_size: PieceSize,
  micros: u32?,
  flow: Flow,
) {
  reply = Reply.piece(start, label, payload_size, micros.map(count => Dispatch {
    after: Int(count) * 1us,
    flow,
  }))

  expect Reply.parse(unterminated(reply.line())) == reply
}

test "every other reply reads back" {
  totals = Times { packing: 1us, sending: 2s, unpacking: 3h }
  reply = each(
    Reply.file(7, " a b "),
    Reply.recording(50, Length { frames: 3, rate: 10 }, 1, " a b "),
    Reply.end,
    Reply.surplus(5),
    Reply.checking,
    Reply.excerpt(Stretch { first: 1, end: 2, rate: 3, channels: 4 }),
    Reply.start(1, 2),
    Reply.done(:unpacking, totals),
    Reply.error(:changed),
    Reply.misfit(:not_recording),
    Reply.misfit(:no_channel(3)),
    Reply.misfit(:no_frames(Length { frames: 0, rate: 10 })),
  )
  expect Reply.parse(unterminated(reply.line())) == reply
}

test "a piece that's out of range is refused" {
  expect Reply.parse("piece 0 2 2 1 0 runs 2") is not none
  expect Reply.parse(
    "piece 0 {each("262145 2 1 0 runs 2", "2 5 1 0 runs 2", "2 2 0 0 runs 2", "2 2 1 0 zip 2", "2 2 1 0 runs 262145")}"
  ) is none
  expect Reply.parse("piece 0 2 2 1 0 runs 2 {each("", "-1", "1 1", "held", "1 held 1")}") is none
}
