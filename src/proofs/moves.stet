// What it means to be settled, and why a survey judges a change rightly.
part of moves

pub spec fn total_of(phase: Phase, panel: Panel, all: [Placement]) -> Int {
  all.sum(placed => load_on(phase, panel, placed))
}

pub spec fn gap_of(panel: Panel, all: [Placement]) -> Int {
  gap_between(
    panel.phase_count,
    total_of(:a, panel, all),
    total_of(:b, panel, all),
    total_of(:c, panel, all),
  )
}

// The same breakers in the same order, and those before the index `from` are where they were.
pub spec fn are_rearranged(all: [Placement], before: [Placement], from: Int) -> Bool {
  all.size == before.size and every i, placed in all {
    placed.breaker == before[i].breaker and (i >= from or placed == before[i])
  }
}

pub spec fn is_no_worse(layout: Layout, before: Layout, from: Int) -> Bool {
  layout.panel == before.panel
    and are_rearranged(layout.placements, before.placements, from)
    and gap_of(layout.panel, layout.placements) <= gap_of(before.panel, before.placements)
}

spec fn Survey.describes(self, layout: Layout) -> Bool {
  marks_only(@is_taken, layout)
    and marks_all(@is_taken, layout.placements)
    and are_loads(@loads, layout.panel, layout.placements)
}

spec fn are_loads(loads: ByPhase, panel: Panel, all: [Placement]) -> Bool {
  every phase: Phase {
    Int(phase) >= panel.phase_count or loads[Int(phase)] == total_of(phase, panel, all)
  }
}

// If this layout is valid, its gap is at least `gap`.
spec fn cannot_beat(gap: Int, panel: Panel, after: [Placement]) -> Bool {
  if keeps_rules(panel, after) { gap_of(panel, after) >= gap }
}

spec fn moved(layout: Layout, move: Move) -> Placement {
  require 0 <= move.index < layout.placements.size

  Placement { ..layout.placements[move.index], column: move.column, row: move.row }
}

spec fn can_hold(layout: Layout, move: Move) -> Bool {
  0 <= move.index < layout.placements.size
    and layout.panel.allows(layout.placements[move.index].breaker, move.column, move.row)
}

// The panel can hold the breaker there, and it meets none of those that stay.
spec fn has_room(layout: Layout, move: Move, partner: Int?) -> Bool {
  can_hold(layout, move) and every k, placed in layout.placements {
    k == move.index or k == partner or not share_a_slot(moved(layout, move), placed)
  }
}

// How much more load the move puts on a phase.
spec fn gain(phase: Phase, layout: Layout, move: Move) -> Int {
  require 0 <= move.index < layout.placements.size

  load_on(phase, layout.panel, moved(layout, move))
    - load_on(phase, layout.panel, layout.placements[move.index])
}

proof fn a_move_adds_its_gain(layout: Layout, move: Move) {
  require 0 <= move.index < layout.placements.size
  claim every phase: Phase {
    total_of(phase, layout.panel, after_move(layout.placements, move))
      == total_of(phase, layout.panel, layout.placements) + gain(phase, layout, move)
  }
}

proof fn a_swap_adds_both_gains(layout: Layout, one: Int, other: Int) {
  require 0 <= one < other < layout.placements.size
  claim every phase: Phase {
    total_of(phase, layout.panel, after_swap(layout.placements, one, other))
      == total_of(phase, layout.panel, layout.placements)
        + gain(phase, layout, move_to(one, layout.placements[other]))
        + gain(phase, layout, move_to(other, layout.placements[one]))
  }
}

spec fn Change.after(self, all: [Placement]) -> [Placement] {
  match self {
    :move(move) => after_move(all, move)
    :swap(one, other) => after_swap(all, one, other)
  }
}

// It moves the breaker at `index`, or swaps it with a later one, and that gives a smaller gap.
spec fn Change.betters(self, layout: Layout, index: Int) -> Bool {
  after = @after(layout.placements)
  keeps_rules(layout.panel, after)
    and gap_of(layout.panel, after) < gap_of(layout.panel, layout.placements)
    and match self {
      :move(move) => index == move.index
      :swap(one, other) => index == one < other
    }
}

// `gap` is the one that the change gives, or the layout's own if there's none yet.
spec fn is_best_so_far(best: Change?, gap: Int, layout: Layout, index: Int) -> Bool {
  change = best else return gap == gap_of(layout.panel, layout.placements)
  change.betters(layout, index) and gap == gap_of(layout.panel, change.after(layout.placements))
}

// No move of this breaker to a place before this column and row gives less than `gap`.
spec fn no_move_beats(gap: Int, layout: Layout, index: Int, column: Int, row: Int) -> Bool {
  every move: Move {
    if move.index == index
        and (move.column < column or (move.column == column and move.row < row)) {
      cannot_beat(gap, layout.panel, after_move(layout.placements, move))
    }
  }
}

// Nor does any swap of it with a later breaker, before the one at `end`.
spec fn no_swap_beats(gap: Int, layout: Layout, index: Int, end: Int) -> Bool {
  require 0 <= index < layout.placements.size, end <= layout.placements.size

  every later in index + 1..end {
    cannot_beat(gap, layout.panel, after_swap(layout.placements, index, later))
  }
}

// No move of this breaker gives a smaller gap, and nor does a swap with a later one.
pub spec fn is_best_placed(layout: Layout, index: Int) -> Bool {
  opaque

  gap = gap_of(layout.panel, layout.placements)
  0 <= index < layout.placements.size
    and no_move_beats(gap, layout, index, layout.panel.columns.size + 1, 1)
    and no_swap_beats(gap, layout, index, layout.placements.size)
}

pub spec fn have_same_totals(panel: Panel, all: [Placement], others: [Placement]) -> Bool {
  total_of(:a, panel, all) == total_of(:a, panel, others)
    and total_of(:b, panel, all) == total_of(:b, panel, others)
    and total_of(:c, panel, all) == total_of(:c, panel, others)
}

// Breakers from the index `from` on may have moved, but each phase carries what it did.
spec fn is_as_loaded(layout: Layout, before: Layout, from: Int) -> Bool {
  layout.panel == before.panel
    and are_rearranged(layout.placements, before.placements, from)
    and have_same_totals(layout.panel, layout.placements, before.placements)
}

// The move takes its breaker to a smaller row number, and leads to a valid layout with the same
// totals.
spec fn is_lift(layout: Layout, move: Move) -> Bool {
  after = after_move(layout.placements, move)
  0 <= move.index < layout.placements.size
    and move.row < layout.placements[move.index].row
    and keeps_rules(layout.panel, after)
    and have_same_totals(layout.panel, after, layout.placements)
}

// This breaker can't be lifted to a place before this column and row.
spec fn no_lift_before(layout: Layout, index: Int, column: Int, row: Int) -> Bool {
  every move: Move {
    if move.index == index
        and (move.column < column or (move.column == column and move.row < row)) {
      not is_lift(layout, move)
    }
  }
}

// This breaker can't be lifted.
pub spec fn is_highest(layout: Layout, index: Int) -> Bool {
  opaque

  every move: Move {
    if move.index == index { not is_lift(layout, move) }
  }
}
