test factors_of {
  0               => []
  1               => []
  180             => [2, 3, 5]
  277 * 14        => [2, 7, 277]
  997 * 997       => [997]
  6 * 1009 * 1013 => [2, 3, 1009 * 1013]
}

test "the commonest factor may be any prime, and the smallest wins a tie" {
  expect commonest_factor([200, 554, 831, 1385]) == 277
  expect commonest_factor([0, 77, 154, 5]) == 7
  expect commonest_factor([0, 1, 1]) is none
}
