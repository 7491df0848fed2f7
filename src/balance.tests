import /panel_allocator { max_total_load }
import ./jobs
import ./layout { Layout }
import ./model
import ./packing { Shape }
import ./space { Space }

// Small jobs end within the first search's first turn, so this runs each search by itself.
test "each order finds the smallest gap, however often it's interrupted" (seed: u64) {
  job = jobs.any_job(seed, 20, 7)
  var installed = Layout.new(job.panel), shapes = List<Shape>()
  for placed in job.installed { installed.place(placed) }
  space = Space.new(installed)
  start = Tally.new(installed, space)
  items = choices.items_for(job.new, space, edit shapes)
  smallest_gap = model.smallest_gap_by_slots(job) else return

  for order in Order.all {
    var search = Search.new(start, order.sort(items)), packer = Packer.new(space.slots.size, shapes)
    var best = Best { gap: max_total_load }, steps = 0
    while not search.take_turn(steps, edit packer, edit best) { steps += 1 }
    expect best.shapes.map(_ => best.gap) == smallest_gap
  }
}
