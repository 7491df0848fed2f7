fn range(low: Int, high: Int) -> Range { Range { low, high } }

test "ranges that don't meet have nothing within both" {
  expect range(1, 3).within(range(3, 5)) == range(3, 3) and not range(3, 3).is_empty()
  expect range(1, 3).within(range(4, 5)).is_empty()
}

test "joining spans a hole, and an empty range adds nothing" {
  expect range(7, 9).joined(range(3, 4)) == range(3, 9)

  empty = each(empty_range, range(20, -20))
  expect empty.joined(range(3, 4)) == range(3, 4) and range(3, 4).joined(empty) == range(3, 4)
}

test "trimming keeps all that's between the first and the last possible numbers" {
  expect range(1, 9).trimmed(number => number % 4 == 0) == range(4, 8)
  expect range(1, 3).trimmed(number => number % 4 == 0).is_empty()
}
