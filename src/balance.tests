import /panel_allocator { Job, max_total_load }
import ./jobs { setup_for }
import ./model
import ./panel { Load }
import ./samples { panel_of, single }

// Beats `gap` again and again. Returns true if nothing is left to find, or false if a turn runs
// out.
fn Search.take_turns(edit self, steps: Int, edit gap: Int, edit packer: Packer) -> Bool {
  loop {
    match @take_turn(steps, gap, edit packer) {
      :found(answer) => gap = answer.gap
      :none_is_smaller => return true
      :out_of_steps => return false
    }
  }
}

// Small jobs end within the first search's first turn, so this runs each search by itself.
test "each order finds the smallest gap, however often it's interrupted" (seed: u64) {
  job = jobs.any_job(seed, 20, 7)
  setup = setup_for(job)
  smallest_gap = model.smallest_gap_by_slots(job) else return

  for order in Order.all {
    var search = Search.new(setup, order, Tuning {}), packer = setup.packer()
    var gap = max_total_load, steps = 0
    while not search.take_turns(steps, edit gap, edit packer) { steps += 1 }
    expect gap == smallest_gap
  }
}

test "finds the smallest gap with short turns, and a memory that keeps filling up" (seed: u64) {
  job = jobs.any_job(seed, 20, 7)
  setup = setup_for(job)
  smallest_gap = model.smallest_gap_by_slots(job) else return

  for max_remembered in [1, 2, 5, 1000] {
    var packer = setup.packer()
    tuning = Tuning { first_turn_steps: 1, max_remembered }
    (gap, is_optimal) = jobs.search(Balancer.new(setup, none, tuning), edit packer)
    expect is_optimal and gap == smallest_gap
  }
}

// Small jobs would end before any caps were made, so these searches have little patience.
test "caps never hide the smallest gap, wherever they were made" (seed: u64) {
  for job in [jobs.any_restricted_job(seed, 20, 7), jobs.restricted_job_that_fits(seed, 12).0] {
    setup = setup_for(job)
    smallest_gap = model.smallest_gap_by_slots(job) else continue

    for patience in [0, 3] {
      var packer = setup.packer()
      tuning = Tuning { first_turn_steps: 5, patience }
      (gap, is_optimal) = jobs.search(Balancer.new(setup, none, tuning), edit packer)
      expect is_optimal and gap == smallest_gap
    }
  }
}

test "a search never remembers more states than its limit" {
  new = [47, 43, 41, 37, 31, 29, 23, 19, 17, 13, 11].map(load => single(Load(load * load)))
  setup = setup_for(Job { panel: panel_of(3, "ABC".repeat(4)), new })

  for max_remembered in [2, 1000] {
    var search = Search.new(setup, :hardest_first, Tuning { max_remembered })
    var packer = setup.packer()
    var gap = max_total_load
    expect search.take_turns(1000, edit gap, edit packer)
    expect (search.finished.size <= 2) == (max_remembered == 2)
  }
}

test "a full memory keeps the states that are nearest the top" {
  var finished =
    Set.of([3, 0, 2, 1].map(depth => State { depth, loads: [0; 3], room: [0; 3], demand: [] }))
  forget_deeper_half(edit finished)
  expect finished.map(state => state.depth) == [0, 1]
}
