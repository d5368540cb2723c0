test "the limit is the stage that takes longest" {
  expect Times { packing: 3s, sending: 2s, unpacking: 2s }.limit() is :packing
  expect Times { packing: 2s, sending: 3s, unpacking: 2s }.limit() is :sending
  expect Times { packing: 2s, sending: 2s, unpacking: 3s }.limit() is :unpacking
  expect Times {}.limit() is :sending
}

test "each stage's times add up apart" {
  var times = Times { packing: 1s, sending: 2s, unpacking: 3s }
  times.add(Times { packing: 10s, sending: 20s, unpacking: 30s })
  expect times == Times { packing: 11s, sending: 22s, unpacking: 33s }
}
