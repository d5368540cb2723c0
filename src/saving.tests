import sim
import system { FakeDisk }
import ./packing/layout
import ./packing/piece

with Fs, Disk, FileInfo, FileControl = FakeDisk.new()

// Some pieces arrive together. Other work then keeps the savers off their cores for `blocked_ms`.
data Batch { pieces: Int, blocked_ms: Int }

// Returns the total unpacking time in the receipts. There's a second's rest after each batch, and
// the work itself takes no time.
fn unpacking_time(savers: Int, batches: [Batch]) -> Duration {
  sim.set_max_delay(0ms)
  partial = io.open_to_write("partial")
  with Inbox = inbox.Contents.new() {
    Inbox.open(0, :good, savers)
    _ = tasks.all(
      () => tasks.map_index(savers, _ => save_pieces(partial)),
      () => {
        var start = 0
        for Batch { pieces, blocked_ms } in batches {
          for _ in 0..pieces {
            Inbox.add(Arrival {
              start,
              piece: piece.pack("a", layout.single_bytes, :plain),
              receiving: 0s,
            })

            start += 1
          }

          Sim.block_core(blocked_ms)
          _ = tasks.sleep(1s)
          expect Inbox.saved_size() == start
        }

        Inbox.close()
      },
    )

    var total = 0s
    for receipt in Inbox.take_news().receipts { total += receipt.unpacking }

    total
  }
}

test "a wait for a core between pieces counts as unpacking" {
  expect unpacking_time(each(1, 2), [Batch { pieces: 10, blocked_ms: 500 }]) == 500ms
}

type SaverCount = Int where 1 <= it <= 2
type Pieces = Int where 1 <= it <= 8
type Milliseconds = Int where 0 <= it <= 200

test "a saver is busy for just as long as there's a piece for it" (
  savers: SaverCount,
  drawn: List<(Pieces, Milliseconds)>,
) {
  batches = drawn.map(((pieces, blocked_ms)) => Batch { pieces, blocked_ms })
  busy_ms = batches.sum(batch => batch.blocked_ms * min(batch.pieces, savers))
  expect unpacking_time(savers, batches) == 1ms * busy_ms / savers
}
