import ./samples { at, multipole, panel_of, single, tandem, with_blocked }

test "a breaker has to be inside the panel" {
  var layout = Layout.new(panel_of(3, "ABC AB"))
  (column, row) = each((0, 1), (3, 1), (1, 0), (2, 3), (1, Int.max_value()), (Int.min_value(), 1))
  expect layout.place(at(column, row, single(1))) fails :outside_panel
}

test "a tandem only goes in a slot that accepts one, and a single goes in either" {
  var layout = Layout.new(panel_of(2, "Aba"))
  expect layout.place(at(1, 1, tandem(1, 2))) fails :no_tandem
  layout.place(at(1, 2, tandem(1, 2)))
  layout.place(at(1, 3, single(1)))
  expect layout.placements.size == 2
}

test "poles don't run on into the next column" {
  var layout = Layout.new(panel_of(3, "AB CA"))
  expect layout.place(at(1, 2, multipole([1, 1]))) fails :outside_panel
}

test "every pole is on a phase of its own" {
  var layout = Layout.new(panel_of(3, "AABAC"))
  expect layout.place(at(1, 1, multipole([1, 1]))) fails :repeated_phase
  expect layout.place(at(1, 2, multipole([1, 1, 1]))) fails :repeated_phase
  layout.place(at(1, 3, multipole([1, 1, 1])))
}

test "each of a breaker's slots is taken, and no others" {
  var layout = Layout.new(panel_of(3, "ABCAB ABC"))
  layout.place(at(1, 2, multipole([1, 1, 1])))
  expect layout.place(at(1, each(2..5), single(1))) fails :slot_taken
  expect layout.place(at(1, 1, multipole([1, 1]))) fails :slot_taken
  layout.place(at(1, 1, single(1)))
  layout.place(at(1, 5, single(1)))
  layout.place(at(2, 2, single(1)))
}

test "no breaker, and no pole of one, goes in a blocked slot" {
  var layout = Layout.new(with_blocked(panel_of(3, "AbC"), 1, [2]))
  placed = each(
    at(1, 2, single(1)),
    at(1, 2, tandem(1, 1)),
    at(1, 1, multipole([1, 1])),
    at(1, 2, multipole([1, 1])),
    at(1, 1, multipole([1, 1, 1])),
  )

  expect layout.place(placed) fails :slot_blocked
}
