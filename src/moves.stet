// Betters a layout as an electrician would by hand. It moves one breaker, or swaps two, for as long
// as that gives a smaller gap. It also lifts breakers, to close up the space above them: at once if
// a change has freed a slot beside them, and then throughout the panel.
part proofs/moves

import ./choices { ByPhase }
import ./layout {
  Footprint, Layout, Move, after_move, after_swap, covers, footprint_of, keeps_rules, move_to,
  share_a_slot,
}
import ./panel { Panel, Phase, Placement }
import ./space { marks_all, marks_only, taken_slots }
import ./tally { gap_among, gap_between }
import ./totals { load_on }

// A swap names its two breakers by their indexes. A lift is a kind of move.
type Change = move(Move) | swap(Int, Int)

// What's needed to judge a change to a layout without looking at the breakers that stay.
data Survey { loads: ByPhase, is_taken: List<List<Bool>> }

// The breakers before the index `from` stay where they are.
pub fn settle(edit layout: Layout, from: Int) {
  proved require 0 <= from <= layout.placements.size
  claim is_no_worse(layout, old layout, from)
  claim every index in from..layout.placements.size { is_best_placed(layout, index) }
  claim every index in from..layout.placements.size { is_highest(layout, index) }

  // A lift can make way for a move or a swap, and those for more lifts. This ends, since a move or
  // a swap makes the gap smaller, and a lift keeps the gap and makes a row number smaller.
  loop {
    invariant is_no_worse(layout, old layout, from)

    even_out_and_lift_nearby(edit layout, from)
    if not lift_all(edit layout, from) { return }
  }
}

// Moves and swaps the breakers from the index `from` on, until that gives no smaller gap. Each
// change is followed up at once, which may lift the breakers beside it.
fn even_out_and_lift_nearby(edit layout: Layout, from: Int) {
  proved require 0 <= from <= layout.placements.size
  claim is_no_worse(layout, old layout, from)
  claim every index in from..layout.placements.size { is_best_placed(layout, index) }

  var survey = Survey.new(layout)
  loop {
    var has_changed = false
    for index in from..layout.placements.size {
      invariant has_changed or every done in from..index { is_best_placed(layout, done) }

      change = survey.best_change(layout, index) else continue
      vacated = make(edit layout, change)
      move_or_lift_neighbors(edit layout, from, vacated)
      survey = Survey.new(layout)
      has_changed = true
    }

    if not has_changed { return }
  }
}

// Makes any move, swap or lift of a breaker that's beside a vacated slot, and then of those beside
// the slots that it vacates. In a nearly full column, each breaker can only slide once its neighbor
// has. Without this, a run of them could take a whole pass over the layout for each one.
fn move_or_lift_neighbors(edit layout: Layout, from: Int, vacated: [Footprint]) {
  proved require 0 <= from
  claim is_no_worse(layout, old layout, from)

  var survey = Survey.new(layout), waiting = List<Int>()
  survey.add_neighbors(edit waiting, layout, from, vacated)
  while waiting.pop() is some(index) {
    invariant survey.describes(layout) and is_no_worse(layout, old layout, from)
    invariant every each in waiting { from <= each < layout.placements.size }

    change = survey.best_change(layout, index)
      else survey.highest_lift(layout, index).map(lift => Change.move(lift))
      else continue
    next_vacated = make(edit layout, change)
    survey = Survey.new(layout)
    survey.add_neighbors(edit waiting, layout, from, next_vacated)
  }
}

// Returns where the breakers that moved were before.
fn make(edit layout: Layout, change: Change) -> List<Footprint> {
  proved require keeps_rules(layout.panel, change.after(layout.placements))
  claim layout.panel == (old layout).panel
  claim layout.placements == change.after((old layout).placements)

  match change {
    :move(move) => {
      vacated = footprint_of(layout.placements[move.index])
      layout.make_move(move)
      [vacated]
    }
    :swap(one, other) => {
      vacated = [one, other].map(index => footprint_of(layout.placements[index]))
      layout.make_swap(one, other)
      vacated
    }
  }
}

// Adds each breaker from the index `from` on that's just above or below a slot which was vacated,
// and is still free.
fn Survey.add_neighbors(
  self,
  edit waiting: List<Int>,
  layout: Layout,
  from: Int,
  vacated: [Footprint],
) {
  claim every index in waiting {
    (old waiting).has(index) or from <= index < layout.placements.size
  }

  for index in from..layout.placements.size {
    Footprint { column, row, span } = footprint_of(layout.placements[index])
    is_neighbor = [row - 1, row + span].any(beside => {
      vacated.any(each => each.has(column, beside)) and not @is_taken[column - 1][beside - 1]
    })

    if is_neighbor { waiting.push_unique(index) }
  }
}

// Lifts the breakers from the index `from` on, until none can be lifted. Says whether any moved.
fn lift_all(edit layout: Layout, from: Int) -> Bool {
  proved require 0 <= from <= layout.placements.size
  claim is_as_loaded(layout, old layout, from)
  claim result or layout == old layout
  claim every index in from..layout.placements.size { is_highest(layout, index) }

  var survey = Survey.new(layout), has_lifted = false
  loop {
    invariant survey.describes(layout) and is_as_loaded(layout, old layout, from)

    // Going from the top, a run of breakers closes up in one pass, and not in one pass for each.
    var order = List.filled_by(layout.placements.size - from, i => from + i)
    prove every index in from..layout.placements.size { order[index - from] == index }
    order.sort_by(index => layout.placements[index].row)
    prove every index in from..layout.placements.size { order.has(index) }

    var has_changed = false
    for at, index in order {
      invariant has_changed or every done in order[..at] { is_highest(layout, done) }

      lift = survey.highest_lift(layout, index) else continue
      layout.make_move(lift)
      survey = Survey.new(layout)
      has_changed = true
    }

    if not has_changed { return has_lifted }
    has_lifted = true
  }
}

fn Survey.new(layout: Layout) -> Survey {
  claim result.describes(layout)

  var loads = [0; 3]
  for total in totals.of(layout) { loads[Int(total.phase)] = total.load }
  Survey { loads, is_taken: taken_slots(layout) }
}

// Tries this breaker in every slot, and in the place of each later one. Returns the change that
// gives the smallest gap, or none if no change gives a smaller gap than the layout has.
fn Survey.best_change(self, layout: Layout, index: Int) -> Change? {
  proved require @describes(layout) and 0 <= index < layout.placements.size
  claim if result is none { is_best_placed(layout, index) }
  claim if result is some(change) { change.betters(layout, index) }

  own = footprint_of(layout.placements[index])
  var best: Change? = none, best_gap = gap_among(layout.panel.phase_count, @loads)
  for i, column in layout.panel.columns {
    invariant is_best_so_far(best, best_gap, layout, index)
    invariant no_move_beats(best_gap, layout, index, i + 1, 1)

    for j in 0..column.size {
      invariant is_best_so_far(best, best_gap, layout, index)
      invariant no_move_beats(best_gap, layout, index, i + 1, j + 1)

      // In a nearly full panel, this is the quickest way to rule out most moves.
      if @is_taken[i][j] and not own.has(i + 1, j + 1) { continue }
      move = Move { index, column: i + 1, row: j + 1 }
      if not @allows_move(layout, move) { continue }
      gap = @gap_after_move(layout, move)
      if gap < best_gap { (best, best_gap) = (:move(move), gap) }
    }
  }

  for later in index + 1..layout.placements.size {
    invariant is_best_so_far(best, best_gap, layout, index)
    invariant no_swap_beats(best_gap, layout, index, later)

    if not @allows_swap(layout, index, later) { continue }
    gap = @gap_after_swap(layout, index, later)
    if gap < best_gap { (best, best_gap) = (:swap(index, later), gap) }
  }

  best
}

// Returns the move that takes this breaker highest and leaves every phase's total as it is, or none
// if it can't be lifted.
fn Survey.highest_lift(self, layout: Layout, index: Int) -> Move? {
  proved require @describes(layout) and 0 <= index < layout.placements.size
  claim if result is none { is_highest(layout, index) }
  claim if result is some(lift) { lift.index == index and is_lift(layout, lift) }

  placed = layout.placements[index]
  var best = Move { index, column: placed.column, row: placed.row }
  for i, column in layout.panel.columns {
    invariant best.row < placed.row or no_lift_before(layout, index, i + 1, 1)

    for j in 0..min(column.size, best.row - 1) {
      invariant best.row < placed.row or no_lift_before(layout, index, i + 1, j + 1)

      // Most higher slots are taken, and this is the quickest way to rule them out.
      if @is_taken[i][j] { continue }
      move = Move { index, column: i + 1, row: j + 1 }
      if @allows_move(layout, move) and @keeps_totals(layout, move) {
        best = move
        break
      }
    }
  }

  if best.row < placed.row { best } else { none }
}

fn Survey.allows_move(self, layout: Layout, move: Move) -> Bool {
  proved require @describes(layout) and 0 <= move.index < layout.placements.size
  claim result == keeps_rules(layout.panel, after_move(layout.placements, move))

  @has_room(layout, move, partner: none)
}

fn Survey.allows_swap(self, layout: Layout, one: Int, other: Int) -> Bool {
  proved require @describes(layout) and 0 <= one < other < layout.placements.size
  claim result == keeps_rules(layout.panel, after_swap(layout.placements, one, other))

  (there, back) = (move_to(one, layout.placements[other]), move_to(other, layout.placements[one]))
  @has_room(layout, there, partner: other)
    and @has_room(layout, back, partner: one)
    and not layout.footprint_after(there).overlaps(layout.footprint_after(back))
}

// Says whether the panel can take `move`, once its breaker has been taken out. In a swap, so has
// the one at the index `partner`.
inline fn Survey.has_room(self, layout: Layout, move: Move, partner: Int?) -> Bool {
  proved require @describes(layout) and 0 <= move.index < layout.placements.size
  claim result == has_room(layout, move, partner)

  placed = layout.placements[move.index]
  if placed.breaker.misfit(layout.panel, move.column, move.row) is not none { return false }

  own = footprint_of(placed)
  for row in move.row..move.row + own.span {
    invariant every k, other in layout.placements {
      k == move.index
        or k == partner
        or every above in move.row..row { not covers(other, move.column, above) }
    }

    if not @is_taken[move.column - 1][row - 1] or own.has(move.column, row) { continue }
    index = partner else return false
    if not footprint_of(layout.placements[index]).has(move.column, row) { return false }
  }

  true
}

fn Survey.gap_after_move(self, layout: Layout, move: Move) -> Int {
  proved require @describes(layout) and can_hold(layout, move)
  claim result == gap_of(layout.panel, after_move(layout.placements, move))

  proof a_move_adds_its_gain(layout, move)
  gap_among(layout.panel.phase_count, loads_after(@loads, layout, move))
}

fn Survey.gap_after_swap(self, layout: Layout, one: Int, other: Int) -> Int {
  proved require @describes(layout) and 0 <= one < other < layout.placements.size
  proved require keeps_rules(layout.panel, after_swap(layout.placements, one, other))
  claim result == gap_of(layout.panel, after_swap(layout.placements, one, other))

  (there, back) = (move_to(one, layout.placements[other]), move_to(other, layout.placements[one]))
  proof a_swap_adds_both_gains(layout, one, other)
  gap_among(layout.panel.phase_count, loads_after(loads_after(@loads, layout, there), layout, back))
}

fn Survey.keeps_totals(self, layout: Layout, move: Move) -> Bool {
  proved require can_hold(layout, move)
  claim result
    == have_same_totals(layout.panel, after_move(layout.placements, move), layout.placements)

  // A phase's total stays just when the move puts no more and no less on it.
  proof a_move_adds_its_gain(layout, move)
  loads_after(@loads, layout, move) == @loads
}

fn loads_after(loads: ByPhase, layout: Layout, move: Move) -> ByPhase {
  proved require can_hold(layout, move)
  claim every phase: Phase {
    result[Int(phase)] == loads[Int(phase)] + gain(phase, layout, move)
  }

  placed = layout.placements[move.index]
  before = totals.shares(layout.panel, placed.breaker, placed.column, placed.row)
  after = totals.shares(layout.panel, placed.breaker, move.column, move.row)
  [
    loads[0] - before[0] + after[0],
    loads[1] - before[1] + after[1],
    loads[2] - before[2] + after[2],
  ]
}
