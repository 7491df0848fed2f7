import random
import /panel_allocator { Job, Only }
import ./jobs
import ./model
import ./samples { at, layout_of, multipole, panel_of, restricted, single }

fn settled(panel: Panel, placements: [Placement], from: Int) -> List<Placement> {
  var layout = layout_of(panel, placements)
  settle(edit layout, from)
  layout.placements
}

test "a multipole moves up or down into a slot of its own" {
  (slots, row, best_row) = each(("ABC A", 1, 2), ("CBA A", 2, 1))
  placements: List<Placement> = [at(2, 1, single(30)), at(1, row, multipole([20, 20]))]
  expect settled(panel_of(3, slots), placements, 1)[1].row == best_row
}

test "breakers of different sizes are swapped if the larger has room" {
  placements: List<Placement> = [
    at(3, 1, multipole([50, 50])),
    at(1, 1, single(50)),
    at(2, 1, multipole([10, 10])),
  ]

  expect settled(panel_of(3, "AB CA AB"), placements, 1).map(placed => placed.column) == [3, 2, 1]
  expect settled(panel_of(3, "A CA AB"), placements, 1) == placements
}

test "breakers aren't swapped if they'd then share a slot" {
  placements: List<Placement> = [
    at(2, 1, single(50)),
    at(1, 1, single(50)),
    at(1, 2, multipole([10, 10])),
  ]

  expect settled(panel_of(2, "ABA A"), placements, 1) == placements
}

test "leaves a layout no worse than it was, and with no better move or swap" (seed: u64) {
  var rng = random.new(seed)
  (job, full) = jobs.job_that_fits(seed, rng.between(4, 30))
  before = full.filter(_ => rng.chance(0.8))
  installed = copy before[..rng.between(0, before.size / 2)]
  after = settled(job.panel, before, installed.size)

  gap = model.gap_if_valid(job.panel, after) else panic("the layout is valid")
  expect model.gap_if_valid(job.panel, before) is some(gap_before) and gap <= gap_before
  expect after.starts_with(installed)
  expect model.smallest_gap_by_hand(Job { ..job, installed }, after) == gap
  expect not model.can_lift_any(Job { ..job, installed }, after)
}

fn lifted(panel: Panel, placements: [Placement], from: Int) -> List<Placement> {
  var layout = layout_of(panel, placements)
  has_lifted = lift_all(edit layout, from)
  expect has_lifted == (layout.placements != placements)
  layout.placements
}

test "a multipole slides up over its own slots, if the totals stay" {
  (last_load, row) = each((20, 2), (21, 3))
  placements: List<Placement> = [at(1, 1, single(5)), at(1, 3, multipole([20, 20, last_load]))]
  expect lifted(panel_of(3, "ABCAB"), placements, 1)[1].row == row
}

test "a multipole is lifted into the room that a lower breaker leaves" {
  three_pole = multipole([20, 20, 20])
  expect lifted(panel_of(3, "AABC ABC C"), [at(1, 2, three_pole), at(2, 3, single(5))], 0)
    == [at(2, 1, three_pole), at(3, 1, single(5))]
}

test "lifting keeps the totals, and leaves no breaker that can be lifted" (seed: u64) {
  var rng = random.new(seed)
  size = rng.between(4, 30)
  for (job, full) in [jobs.job_that_fits(seed, size), jobs.restricted_job_that_fits(seed, size)] {
    var before = full.filter(_ => rng.chance(0.6))
    rng.shuffle(edit before)
    installed = copy before[..rng.between(0, before.size / 2)]
    after = lifted(job.panel, before, installed.size)

    expect model.totals_if_valid(job.panel, after) == model.totals_if_valid(job.panel, before)
    expect after.starts_with(installed)
    expect not model.can_lift_any(Job { ..job, installed }, after)
  }
}

test "a lift makes way for a move, and that for another lift" {
  // The 40 can only reach B once the 2 is lifted, and then the 1 can have its slot.
  placements: List<Placement> = [
    at(3, 1, single(50)),
    at(1, 1, restricted(single(40), Only { columns: [1] })),
    at(1, 2, restricted(single(2), Only { phases: [:b] })),
    at(1, 3, restricted(single(1), Only { phases: [:a] })),
  ]

  after = settled(panel_of(2, "ABA B A"), placements, 1)
  expect after.map(placed => (placed.column, placed.row)) == [(3, 1), (1, 2), (2, 1), (1, 1)]
}

test "a run of multipoles slides down behind the last one, without another pass" {
  panel = panel_of(2, "ABABABA B")
  run = [1, 3, 5].map(row => at(1, row, multipole([10, 11])))
  var layout = layout_of(panel, [at(2, 1, single(50))] + run)
  last = Survey.new(layout).best_change(layout, 3) else panic("the last one can slide")
  vacated = make(edit layout, last)
  move_or_lift_neighbors(edit layout, 1, vacated)
  expect layout.placements.map(placed => placed.row) == [1, 2, 4, 6]
}
