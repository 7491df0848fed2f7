// Why a layout that `settle` has finished with is settled and closed up, as `allocate` claims.
part of panel_allocator

proof fn nothing_near_is_better(layout: Layout, job: Job) {
  require layout.panel == job.panel, is_layout(layout.placements, job)
  require every index in job.installed.size..layout.placements.size {
    moves.is_best_placed(layout, index)
  }

  claim every other: Allocation {
    if is_valid(other, job) and is_move_or_swap(layout.placements, other.placements) {
      gap_of(job.panel, layout.placements) <= other.gap
    }
  } by {
    gap_is_its_layouts(other, job)
    prove every i in 0..layout.placements.size {
      every j in 0..layout.placements.size {
        if is_change_at(i, j, layout.placements, other.placements) {
          gap_of(job.panel, layout.placements) <= other.gap
        }
      }
    } by {
      change_is_no_better(layout, job, other.placements, min(i, j), max(i, j))
    }
  }
}

proof fn change_is_no_better(layout: Layout, job: Job, after: [Placement], i: Int, j: Int) {
  spec before = layout.placements

  require layout.panel == job.panel, is_layout(before, job), is_layout(after, job)
  require every index in job.installed.size..before.size { moves.is_best_placed(layout, index) }
  require 0 <= i <= j < before.size, is_change_at(i, j, before, after)

  claim gap_of(job.panel, before) <= gap_of(job.panel, after)

  // Both layouts have an installed breaker in the same place, so then nothing has changed.
  if i < job.installed.size {
    prove after == before
    return
  }

  move = Move { index: i, column: after[i].column, row: after[i].row }
  prove after == if i == j { after_move(before, move) } else { after_swap(before, i, j) }
  unfold moves.is_best_placed(layout, i)
}

proof fn nothing_can_be_lifted(layout: Layout, job: Job, by_phase: [PhaseTotal]) {
  spec before = layout.placements

  require layout.panel == job.panel, is_layout(before, job)
  require totals.are_totals(by_phase, job.panel, before)
  require every index in job.installed.size..before.size { moves.is_highest(layout, index) }

  claim every other: Allocation {
    if is_valid(other, job) and other.totals == by_phase {
      not has_one_raised(before, other.placements)
    }
  } by {
    totals_match(job.panel, by_phase, other.placements, before)
    prove every i in 0..before.size {
      if is_change_at(i, i, before, other.placements) { other.placements[i].row >= before[i].row }
    } by {
      move_is_no_higher(layout, job, other.placements, i)
    }
  }
}

proof fn totals_match(panel: Panel, by_phase: [PhaseTotal], all: [Placement], others: [Placement]) {
  require totals.are_totals(by_phase, panel, all), totals.are_totals(by_phase, panel, others)
  claim moves.have_same_totals(panel, all, others)

  prove by_phase[0].phase == :a and by_phase[1].phase == :b

  if panel.phase_count == 3 { return }

  // A panel with two phases has no slot on C.
  prove every placed: Placement { totals.load_on(:c, panel, placed) == 0 }
}

proof fn move_is_no_higher(layout: Layout, job: Job, after: [Placement], i: Int) {
  spec before = layout.placements

  require layout.panel == job.panel, is_layout(before, job), is_layout(after, job)
  require every index in job.installed.size..before.size { moves.is_highest(layout, index) }
  require 0 <= i < before.size, is_change_at(i, i, before, after)
  require moves.have_same_totals(job.panel, after, before)

  claim after[i].row >= before[i].row

  // Both layouts have an installed breaker in the same place.
  if i < job.installed.size { return }

  move = Move { index: i, column: after[i].column, row: after[i].row }
  prove after == after_move(before, move)
  unfold moves.is_highest(layout, i)
}
