test "a breaker's loads by slot add up to its total, however large they are" {
  most: Load = Int.max_value()
  loads = each(Loads.single(most), Loads.tandem(most, 1), Loads.multipole([most, most]))
  expect loads.by_slot().sum() == loads.total()
}
