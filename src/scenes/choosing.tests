// These tests run the real server against a client that they play, and watch its choice of method.
import sim
import server/scenarios { read_file_bytes, write_bytes }
import ./lab { Record, Relay, with_server }
import ./slow_disk { Counter, Reads }
import /src/packing/piece { Method, Piece }
import /src/packing/signals { noise, piece_samples, session, silence, speech, tongue, wav }
import /src/protocol { Receipt, Reply }

with scenarios
with Reads = Counter {}, Relay = Record {}

// Downloads lab/a. Each receipt is that of a link of this many bytes a second, and of a client that
// takes `prediction_time` over a predicted piece. Returns the methods, and the limit.
fn play_client(
  link_speed: Int,
  prediction_time: Duration,
  request: Str = "get",
) -> (List<Method>, Text) {
  var input = write_bytes("a", "{request} a\n", 1s).bytes(), methods = List<Method>()
  var restored = List<u8>()
  loop {
    end = input.find('\n') else panic("the server stopped early")
    var used = end + 1, receipt = ""
    match Reply.parse(input[..end]) else panic("that's no reply") {
      :piece(_, label, size, _) => {
        restored.extend(
          Piece { label, payload: input[used..used + size] }.unpack() else panic("it's damaged")
        )
        expect size < label.size or (size == label.size and label.method is :plain)
        used += size
        methods.push(label.method)
        unpacking = if label.method is :prediction | :lanes { prediction_time } else { 100us }
        receipt = Receipt { receiving: 1s * size / link_speed, unpacking }.line()
      }
      :done(limit, _) => {
        expect read_file_bytes("lab/a") == restored
        return (methods, limit.name)
      }
      else => {}
    }

    input = input[used..] + write_bytes("a", receipt, 1s).bytes()
  }
}

test "on a slow link, each piece goes by the method that suits it" {
  (request, prediction) = each(("get", Method.prediction), ("fetch", Method.lanes))
  with_server([("lab/a", session())], () => {
    (methods, limit) = play_client(100_000, 2ms, request)
    expect methods[1..] == [prediction, :runs, :plain, prediction] and limit == "sending"
  })
}

test "the same speech is squeezed for a slow link, and not for a fast link or a slow client" {
  set_time_limit(120s)
  sim.set_max_delay(0ms)  // Reading the file would count as 2 ms of packing.
  (link_speed, prediction_time, method, expected_limit) = each(
    (1_000_000, 2ms, Method.prediction, "sending"),
    (1_000_000, 10s, Method.differences, "unpacking"),
    (10_000_000_000, 2ms, Method.plain, "unpacking"),
  )

  // The server can't get past the silence until it has the receipts for the pieces before it.
  lead = noise(piece_samples) + speech(2 * piece_samples) + silence(64 * piece_samples)
  with_server([("lab/a", wav(lead + speech(piece_samples)))], () => {
    (methods, limit) = play_client(link_speed, prediction_time)
    expect methods.last() == method and limit == expected_limit
  })
}

test "on a quick link, pieces that a second core prepares arrive in order, packed or plain" {
  set_time_limit(120s)
  lead = noise(piece_samples) + silence(64 * piece_samples)
  rest = concat([tongue(4 * piece_samples), noise(2 * piece_samples)])
  with_server([("lab/a", wav(lead + rest))], () => {
    (methods, _) = play_client(80_000_000, 100us, "fetch")
    expect methods.last_items(6).map(method => method is :plain)
      == [false, false, false, false, true, true]
  })
}
