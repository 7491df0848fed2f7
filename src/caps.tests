fn range(low: Int, high: Int) -> Range { Range { low, high } }

test "a limit above asks for more slots, and less load" {
  limit = Limit { gauge: Gauge { phase: :a, side: :above, per_slot: 100 }, most: 20 }
  expect limit.narrow(range(0, 4), range(221, 900)) == (range(3, 4), range(221, 420))
  expect limit.narrow(range(0, 2), range(221, 900)) is none
}

test "a limit below asks for fewer slots, and more load" {
  limit = Limit { gauge: Gauge { phase: :a, side: :below, per_slot: 100 }, most: 20 }
  expect limit.narrow(range(2, 9), range(0, 379)) == (range(2, 3), range(180, 379))
  expect limit.narrow(range(4, 9), range(0, 379)) is none
}
