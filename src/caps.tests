import ./range { Range }

fn range(low: Int, high: Int) -> Range { Range { low, high } }

fn addition(slots: Range, loads: Range) -> Addition { Addition { slots, loads } }

test "a limit above asks for more slots, and less load" {
  limit = Limit { gauge: Gauge { phase: :a, side: :above, per_slot: 100 }, most: 20 }
  expect limit.narrow(addition(range(0, 4), range(221, 900)))
    == addition(range(3, 4), range(221, 420))
  expect limit.narrow(addition(range(0, 2), range(221, 900))).is_empty()
}

test "a limit below asks for fewer slots, and more load" {
  limit = Limit { gauge: Gauge { phase: :a, side: :below, per_slot: 100 }, most: 20 }
  expect limit.narrow(addition(range(2, 9), range(0, 379)))
    == addition(range(2, 3), range(180, 379))
  expect limit.narrow(addition(range(4, 9), range(0, 379))).is_empty()
}
