fn unterminated(line: Str) -> [u8] { line.trim_suffix("\n").bytes }

test "a request reads back" (request: Request) {
  expect Request.parse(unterminated(request.line())) == request
}

test "only fetch and rest can be timed" {
  expect Request.parse("timed fetch timed a") == Request.fetch("timed a", true)
  expect Request.parse(
    "timed {each("list", "get a", "timed fetch a", "resume 1 {"00".repeat(32)} a")}"
  ) is none
}

test "a receipt reads back" (receiving: u32, unpacking: u32) {
  receipt = Receipt { receiving: Int(receiving) * 1us, unpacking: Int(unpacking) * 1us }
  expect Receipt.parse(unterminated(receipt.line())) == receipt
}

test "a piece's line reads back" (
  start: Size,
  label: Label,
  payload_size: PieceSize,
  micros: u32?,
) {
  reply = Reply.piece(start, label, payload_size, micros.map(count => Int(count) * 1us))
  expect Reply.parse(unterminated(reply.line())) == reply
}

test "every other reply reads back" {
  totals = Times { packing: 1us, sending: 2s, unpacking: 3h }
  reply = each(
    Reply.file(7, " a b "),
    Reply.recording(50, Length { frames: 3, rate: 10 }, 1, " a b "),
    Reply.end,
    Reply.checking,
    Reply.start(1, 2),
    Reply.done(:unpacking, totals),
    Reply.error(:changed),
  )
  expect Reply.parse(unterminated(reply.line())) == reply
}

test "a piece that's out of range is refused" {
  expect Reply.parse("piece 0 2 2 1 0 runs 2") is not none
  expect Reply.parse(
    "piece 0 {each("262145 2 1 0 runs 2", "2 5 1 0 runs 2", "2 2 0 0 runs 2", "2 2 1 0 zip 2", "2 2 1 0 runs 262145")}"
  ) is none
  expect Reply.parse("piece 0 2 2 1 0 runs 2 {each("", "-1", "1 1")}") is none
}
