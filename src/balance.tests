import ./jobs
import ./layout { Layout }
import ./model
import ./packing { Shape }
import ./space { Space }

// Small jobs end within the first search's first turn, so this runs each search by itself.
test "each order finds the smallest gap, however often it's interrupted" (seed: u64) {
  job = jobs.any_job(seed, 20, 7)
  var installed = Layout.new(job.panel), shapes = List<Shape>()
  for placed in job.installed { installed.place(placed) }
  space = Space.new(installed)
  start = Tally.new(installed, space)
  items = choices.items_for(job.new, space, edit shapes)
  smallest_gap = model.smallest_gap_by_slots(job) else return

  for order in Order.all {
    var search = Search.new(start, items, order, shapes.size), turn_steps = 0
    var progress = Progress { packer: Packer.new(space.slots.size, shapes) }
    while not search.decide(0, start, edit progress) {
      turn_steps += 1
      progress.steps_left = turn_steps
    }

    expect progress.best?.gap == smallest_gap
  }
}
