// Why a layout that `settle` has finished with is settled, in the terms of `allocate`'s claim.
part of panel_allocator

proof fn nothing_near_is_better(layout: Layout, job: Job) {
  require layout.panel == job.panel, is_layout(layout.placements, job)
  require every index in job.installed.size..layout.placements.size {
    moves.is_best_placed(layout, index)
  }

  claim every other: Allocation {
    if is_valid(other, job) and is_move_or_swap(layout.placements, other.placements) {
      gap_of(job.panel, layout.placements) <= other.gap
    }
  } by {
    gap_is_its_layouts(other, job)
    prove every i in 0..layout.placements.size {
      every j in 0..layout.placements.size {
        if is_change_at(i, j, layout.placements, other.placements) {
          gap_of(job.panel, layout.placements) <= other.gap
        }
      }
    } by {
      change_is_no_better(layout, job, other.placements, min(i, j), max(i, j))
    }
  }
}

proof fn change_is_no_better(layout: Layout, job: Job, after: [Placement], i: Int, j: Int) {
  spec before = layout.placements

  require layout.panel == job.panel, is_layout(before, job), is_layout(after, job)
  require every index in job.installed.size..before.size { moves.is_best_placed(layout, index) }
  require 0 <= i <= j < before.size, is_change_at(i, j, before, after)

  claim gap_of(job.panel, before) <= gap_of(job.panel, after)

  // Both layouts have an installed breaker in the same place, so then nothing has changed.
  if i < job.installed.size {
    prove after == before
    return
  }

  one = Move { index: i, column: after[i].column, row: after[i].row }
  other = Move { index: j, column: after[j].column, row: after[j].row }
  prove after == after_moves(before, one, other)
  unfold moves.is_best_placed(layout, i)
}
