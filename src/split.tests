import /panel_allocator { Job }
import ./jobs
import ./panel { Load }
import ./samples { regular_panel, single }

test "loads are split at a clear jump, and not at a stray load" {
  expect lightest_heavy([1500, 100, 1400, 300, 1600, 200]) == 1400
  expect lightest_heavy([100, 110, 120, 1400, 1410, 1420, 1430, 1440, 9000]) == 1400
  expect lightest_heavy([100, 200, 300, 400, 500, 600, 700, 800]) is none
  expect lightest_heavy(List.filled(each(0, 1, 8), 500)) is none
}

test "phases that can each take one heavy single can't take four between them" {
  new = [1400, 1450, 1500, 1550, 100, 200].map(load => single(Load(load)))
  setup = jobs.setup_for(Job { panel: regular_panel(3, 3), new })
  split = Split.of(setup.start, setup.items) else panic("there's a clear jump")

  // The two lightest heavy ones come to 2,850.
  (most, is_allowed) = each((2849, false), (2850, true))
  taken = [Range { low: 2, high: 2 }; 3]
  expect split.allows(0, setup.start, taken, [Range { low: 0, high: most }; 3]) == is_allowed
}
