test "the nearest steps to a guess have the smallest codes" {
  // Guesses from 5 to 5.5, and from 5.5 to 6.
  expect [u32(5), 6, 4, 7, 3].map(step => code_of(step, 10)) == [0, 1, 2, 3, 4]
  expect [u32(6), 5, 7, 4, 8].map(step => code_of(step, 11)) == [0, 1, 2, 3, 4]
}
