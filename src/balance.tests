import /panel_allocator { Job, max_total_load }
import ./jobs { prepare }
import ./model
import ./panel { Load }
import ./samples { panel_of, single }

// Small jobs end within the first search's first turn, so this runs each search by itself.
test "each order finds the smallest gap, however often it's interrupted" (seed: u64) {
  job = jobs.any_job(seed, 20, 7)
  (start, items, new_packer) = prepare(job)
  smallest_gap = model.smallest_gap_by_slots(job) else return

  for order in Order.all {
    var search = Search.new(start, items, order, Tuning {}), packer = copy new_packer
    var best = Best { gap: max_total_load }, steps = 0
    while not search.take_turn(steps, edit packer, edit best) { steps += 1 }
    expect best.shapes.map(_ => best.gap) == smallest_gap
  }
}

test "finds the smallest gap with short turns, and a memory that keeps filling up" (seed: u64) {
  job = jobs.any_job(seed, 20, 7)
  (start, items, new_packer) = prepare(job)
  smallest_gap = model.smallest_gap_by_slots(job) else return

  for max_remembered in [1, 2, 5, 1000] {
    var packer = copy new_packer
    tuning = Tuning { first_turn_steps: 1, max_remembered }
    (best, is_optimal) = improve(max_total_load, start, items, edit packer, none, tuning)
    expect is_optimal and best.shapes.map(_ => best.gap) == smallest_gap
  }
}

test "a search never remembers more states than its limit" {
  new = [31, 29, 23, 19, 17, 13, 11, 7].map(load => single(Load(load * load)))
  (start, items, new_packer) = prepare(Job { panel: panel_of(3, "ABCABCABC"), new })

  for max_remembered in [2, 1000] {
    var search = Search.new(start, items, :hardest_first, Tuning { max_remembered })
    var packer = copy new_packer
    var best = Best { gap: max_total_load }
    expect search.take_turn(1000, edit packer, edit best)
    expect (search.finished.size <= 2) == (max_remembered == 2)
  }
}
