import ../layout { Width }
import ../signals
import ../tracks

// Follows PROTOCOL.md, a bit at a time.
fn plain_pack(plain: [u8], layout: Layout) -> List<u8> {
  var payload = List<u8>()
  range = 1 << (8 * layout.width)
  for channel in 0..layout.channels {
    track = tracks.read(plain, layout, channel)
    count = (track.size + 15) / 16
    var codes = List<List<Int>>()
    for k in 0..16 {
      lane = track[min(k * count, track.size - count)..][..count]
      payload.extend(u32.wrap(lane[0]).le_bytes()[..layout.width])
      codes.push(List.filled_by(count - 1, i => {
        step = (Int(lane[i + 1]) - lane[i] + range / 2).floor_mod(range) - range / 2
        if step < 0 { -2 * step - 1 } else { 2 * step }
      }))
    }

    for first in 0..count - 1 by 64 {
      blocks = codes.map(lane => copy lane[first..].first_items(64))
      widths = blocks.map(block => u8((block.max() else 0).bit_width()))
      payload.extend(widths)
      for place in 0..32 {
        for k, block in blocks {
          if widths[k] <= place { continue }
          for i, code in block {
            if i % 8 == 0 { payload.push(0) }
            payload[payload.size - 1] |= u8(((code >> place) & 1) << (i % 8))
          }
        }
      }
    }
  }

  payload
}

type Few = Int where 1 <= it <= 3
type Frames = Int where 1 <= it <= 2500

test "planes are what the plain version writes, and read back" (
  width: Width,
  channels: Few,
  frames: Frames,
) {
  layout = Layout { width, channels }
  size = frames * layout.frame_size()
  count = size / 8 + 1
  plain = concat([
    signals.tongue(count),
    signals.silence(count),
    signals.speech(count),
    signals.noise(count),
  ])[..size].list()
  var grid = Grid.new(), payload = List<u8>()
  pack(plain, layout, edit grid, edit payload)
  expect payload == plain_pack(plain, layout)

  var restored = List.filled(size, u8(7))
  unpack(payload, layout, edit grid, edit restored)
  expect restored == plain
}
