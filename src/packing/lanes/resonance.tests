test "any dials restore any steps" (steps: List<Row>, notches: [i8; order]) {
  var dials: Dials = [[0; lanes]; order], encoder = Resonance.new(), decoder = Resonance.new()
  for stage, notch in notches { dials[stage] = [i32(notch); lanes] }

  block = copy steps.repeat(4).first_items(block_size)
  for _ in 0..3 {
    var rows = copy block
    encoder.tune(dials)
    encoder.encode(edit rows)
    decoder.tune(dials)
    decoder.decode(edit rows)
    expect rows == block
  }
}
