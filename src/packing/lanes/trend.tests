test "any steps are restored" (steps: List<Row>, places: Places) {
  var rows = steps.repeat(5), encoder = Trend.new(places), decoder = Trend.new(places)
  encoder.encode(edit rows)
  decoder.decode(edit rows)
  expect rows == steps.repeat(5)
}

test "a track that speeds up steadily is soon guessed exactly" {
  var rows = List.filled_by(400, i => [u32(i); lanes]), trend = Trend.new(max_places)
  trend.encode(edit rows)
  expect rows[100..].all(row => row == zeros)
}
