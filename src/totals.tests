import ./samples { at, multipole, panel_of, single, tandem }

test "each circuit counts toward the phase of its own slot" {
  var layout = Layout.new(panel_of(3, "ABCA Bc"))
  layout.place(at(1, 1, single(1)))
  layout.place(at(1, 2, multipole([20, 300, 4000])))
  layout.place(at(2, 2, tandem(50_000, 600_000)))
  expect of(layout).map(total => (total.phase, total.load)) == [(:a, 4001), (:b, 20), (:c, 650_300)]
  expect gap(of(layout)) == 650_280
}

test "an unloaded phase is the lightest, if the panel has it" {
  (phase_count, expected_gap) = each((2, 2), (3, 7))
  var layout = Layout.new(panel_of(phase_count, "AB"))
  layout.place(at(1, 1, multipole([5, 7])))
  expect gap(of(layout)) == expected_gap
}
