// Betters a layout as an electrician would by hand: it moves one breaker, or swaps two, for as long
// as that gives a smaller gap, and lifts breakers to close up the space above them.
part proofs/moves

import ./choices { ByPhase }
import ./layout {
  Footprint, Layout, Move, after_moves, covers, footprint_of, keeps_rules, share_a_slot,
}
import ./panel { Panel, Phase, Placement }
import ./space { marks_all, marks_only, taken_slots }
import ./tally { gap_among, gap_between }
import ./totals { load_on }

// A swap is two moves that are made together, and a plain move is the same one twice.
data Change { one: Move, other: Move, gap: Int }

// What's needed to judge a change to a layout without looking at the breakers that stay.
data Survey { loads: ByPhase, is_taken: List<List<Bool>> }

// The breakers before the index `from` stay where they are.
pub fn settle(edit layout: Layout, from: Int) {
  proved require 0 <= from <= layout.placements.size
  claim is_no_worse(layout, old layout, from)
  claim every index in from..layout.placements.size { is_best_placed(layout, index) }
  claim every index in from..layout.placements.size { is_highest(layout, index) }

  // A lift can make way for a move or a swap, and those for more lifts. This ends, since a move or
  // a swap makes the gap smaller, and a lift keeps the gap and makes a row number smaller.
  loop {
    invariant is_no_worse(layout, old layout, from)

    even_out(edit layout, from)
    if not lift_all(edit layout, from) { return }
  }
}

// Moves and swaps the breakers from the index `from` on, until that gives no smaller gap. It may
// lift some on the way.
fn even_out(edit layout: Layout, from: Int) {
  proved require 0 <= from <= layout.placements.size
  claim is_no_worse(layout, old layout, from)
  claim every index in from..layout.placements.size { is_best_placed(layout, index) }

  var survey = Survey.new(layout)
  loop {
    var has_changed = false
    for index in from..layout.placements.size {
      invariant has_changed or every done in from..index { is_best_placed(layout, done) }

      change = survey.best_change(layout, index) else continue
      make_and_follow_up(edit layout, from, change)
      survey = Survey.new(layout)
      has_changed = true
    }

    if not has_changed { return }
  }
}

// Makes a change, and then any move, swap or lift of a breaker that's beside a slot which it has
// emptied, and so on. In a nearly full column, each breaker can only slide once its neighbor has.
// Without this, a run of them could take a whole pass over the layout for each one.
fn make_and_follow_up(edit layout: Layout, from: Int, first: Change) {
  proved require 0 <= from and first.is_fit_to_make(layout, from)
  claim is_no_worse(layout, old layout, from)

  var change = first, waiting = List<Int>()
  loop {
    invariant change.is_fit_to_make(layout, from) and is_no_worse(layout, old layout, from)

    vacated = [change.one, change.other].map(move => footprint_of(layout.placements[move.index]))
    layout.make_moves(change.one, change.other)
    survey = Survey.new(layout)
    for index in from..layout.placements.size {
      if vacated.any(place => survey.has_freed_beside(layout.placements[index], place)) {
        waiting.push_unique(index)
      }
    }

    change = survey.next_change(layout, edit waiting, proof_only(from)) else return
  }
}

// Says whether the slot above or below this breaker is free, and is one that `vacated` was in.
fn Survey.has_freed_beside(self, placed: Placement, vacated: Footprint) -> Bool {
  [placed.row - 1, placed.row + placed.breaker.loads.span()].any(
    row => vacated.has(placed.column, row) and not @is_taken[placed.column - 1][row - 1]
  )
}

// Takes breakers off the list until one has a move, a swap or a lift, and returns that.
fn Survey.next_change(
  self,
  layout: Layout,
  edit waiting: List<Int>,
  from: ProofOnly<Int>,
) -> Change? {
  proved require @describes(layout) and 0 <= from
  proved require every index in waiting { from <= index < layout.placements.size }
  claim every index in waiting { from <= index < layout.placements.size }
  claim if result is some(change) { change.is_fit_to_make(layout, from) }

  while waiting.pop() is some(index) {
    if @best_change(layout, index) is some(change) { return change }
    if @highest_lift(layout, index) is some(lift) {
      return Change { one: lift, other: lift, gap: gap_among(layout.panel.phase_count, @loads) }
    }
  }

  none
}

// Lifts the breakers from the index `from` on, until none can be lifted. Says whether any moved.
fn lift_all(edit layout: Layout, from: Int) -> Bool {
  proved require 0 <= from <= layout.placements.size
  claim is_as_loaded(layout, old layout, from)
  claim result or layout == old layout
  claim every index in from..layout.placements.size { is_highest(layout, index) }

  var survey = Survey.new(layout), has_lifted = false
  loop {
    invariant survey.describes(layout) and is_as_loaded(layout, old layout, from)

    // Going from the top, a run of breakers closes up in one pass, and not in one pass for each.
    var order = List.filled_by(layout.placements.size - from, i => from + i)
    prove every index in from..layout.placements.size { order[index - from] == index }
    order.sort_by(index => layout.placements[index].row)
    prove every index in from..layout.placements.size { order.has(index) }

    var has_changed = false
    for at, index in order {
      invariant has_changed or every done in order[..at] { is_highest(layout, done) }

      lift = survey.highest_lift(layout, index) else continue
      layout.make_moves(lift, lift)
      survey = Survey.new(layout)
      has_changed = true
    }

    if not has_changed { return has_lifted }
    has_lifted = true
  }
}

fn Survey.new(layout: Layout) -> Survey {
  claim result.describes(layout)

  var loads = [0; 3]
  for total in totals.of(layout) { loads[Int(total.phase)] = total.load }
  Survey { loads, is_taken: taken_slots(layout) }
}

// Tries this breaker in every slot, and in the place of each later one. Returns the change that
// gives the smallest gap, or none if no change gives a smaller gap than the layout has.
fn Survey.best_change(self, layout: Layout, index: Int) -> Change? {
  proved require @describes(layout) and 0 <= index < layout.placements.size
  claim if result is none { is_best_placed(layout, index) }
  claim if result is some(change) { change.betters(layout, index) }

  placed = layout.placements[index]
  stay = Move { index, column: placed.column, row: placed.row }
  gap = gap_among(layout.panel.phase_count, @loads)
  var best = Change { one: stay, other: stay, gap }
  for i, column in layout.panel.columns {
    invariant no_move_beats(best.gap, layout, index, i + 1, 1)

    for j in 0..column.size {
      invariant best.gap == gap or best.betters(layout, index)
      invariant no_move_beats(best.gap, layout, index, i + 1, j + 1)

      // In a nearly full panel, this is the quickest way to rule out most moves.
      if @is_taken[i][j] and not footprint_of(placed).has(i + 1, j + 1) { continue }
      move = Move { index, column: i + 1, row: j + 1 }
      best = @better_of(best, layout, move, move)
    }
  }

  for later in index + 1..layout.placements.size {
    invariant best.gap == gap or best.betters(layout, index)
    invariant no_move_beats(best.gap, layout, index, layout.panel.columns.size + 1, 1)
    invariant no_swap_beats(best.gap, layout, index, later)

    other = layout.placements[later]
    there = Move { index, column: other.column, row: other.row }
    best = @better_of(best, layout, there, Move { ..stay, index: later })
  }

  if best.gap < gap { best } else { none }
}

fn Survey.better_of(self, best: Change, layout: Layout, one: Move, other: Move) -> Change {
  proved require @describes(layout) and are_moves(one, other, layout.placements)
  claim cannot_beat(result.gap, layout, one, other)
  claim result == best
    or (result.gap < best.gap
      and result.one == one
      and result.other == other
      and result.is_right_for(layout))

  if not @allows(layout, one, other) { return best }
  gap = @gap_after(layout, one, other)
  if gap < best.gap { Change { one, other, gap } } else { best }
}

// Returns the move that takes this breaker highest and leaves every phase's total as it is, or none
// if it can't be lifted.
fn Survey.highest_lift(self, layout: Layout, index: Int) -> Move? {
  proved require @describes(layout) and 0 <= index < layout.placements.size
  claim if result is none { is_highest(layout, index) }
  claim if result is some(lift) { lift.index == index and is_lift(layout, lift) }

  placed = layout.placements[index]
  var best = Move { index, column: placed.column, row: placed.row }
  for i, column in layout.panel.columns {
    invariant best.row == placed.row or (best.index == index and is_lift(layout, best))
    invariant best.row < placed.row or no_lift_before(layout, index, i + 1, 1)

    for j in 0..min(column.size, best.row - 1) {
      invariant best.row < placed.row or no_lift_before(layout, index, i + 1, j + 1)

      // Most higher slots are taken, and this is the quickest way to rule them out.
      if @is_taken[i][j] { continue }
      move = Move { index, column: i + 1, row: j + 1 }
      if @allows(layout, move, move) and @keeps_totals(layout, move) {
        best = move
        break
      }
    }
  }

  if best.row < placed.row { best } else { none }
}

fn Survey.allows(self, layout: Layout, one: Move, other: Move) -> Bool {
  proved require @describes(layout) and are_moves(one, other, layout.placements)
  claim result == keeps_rules(layout.panel, after_moves(layout.placements, one, other))

  @has_room(layout, one, other)
    and (one == other
      or (@has_room(layout, other, one)
        and not layout.footprint_after(one).overlaps(layout.footprint_after(other))))
}

// Says whether the panel can take `move`, once its breaker and that of `other` have been taken out.
fn Survey.has_room(self, layout: Layout, move: Move, other: Move) -> Bool {
  proved require @describes(layout) and are_moves(move, other, layout.placements)
  claim result == has_room(layout, move, other)

  (own, others) = (layout.placements[move.index], layout.placements[other.index])
  if own.breaker.misfit(layout.panel, move.column, move.row) is not none { return false }
  for row in move.row..move.row + own.breaker.loads.span() {
    is_vacated =
      footprint_of(own).has(move.column, row) or footprint_of(others).has(move.column, row)
    if @is_taken[move.column - 1][row - 1] and not is_vacated { return false }
  }

  true
}

fn Survey.gap_after(self, layout: Layout, one: Move, other: Move) -> Int {
  proved require @describes(layout) and are_moves(one, other, layout.placements)
  proved require keeps_rules(layout.panel, after_moves(layout.placements, one, other))
  claim result == gap_of(layout.panel, after_moves(layout.placements, one, other))

  prove every phase: Phase {
    total_of(phase, layout.panel, after_moves(layout.placements, one, other))
      == total_of(phase, layout.panel, layout.placements)
        + gain(phase, layout, one)
        + if one == other { 0 } else { gain(phase, layout, other) }
  } by {
    gains_add_up(phase, layout, one, other)
  }

  var loads = loads_after(@loads, layout, one)
  if other != one { loads = loads_after(loads, layout, other) }
  gap_among(layout.panel.phase_count, loads)
}

fn Survey.keeps_totals(self, layout: Layout, move: Move) -> Bool {
  proved require can_hold(layout, move)
  claim result
    == have_same_totals(layout.panel, after_moves(layout.placements, move, move), layout.placements)

  // A phase's total stays just when the move puts no more and no less on it.
  proof gains_add_up(:a, layout, move, move)
  proof gains_add_up(:b, layout, move, move)
  proof gains_add_up(:c, layout, move, move)
  loads_after(@loads, layout, move) == @loads
}

fn loads_after(loads: ByPhase, layout: Layout, move: Move) -> ByPhase {
  proved require can_hold(layout, move)
  claim every phase: Phase {
    result[Int(phase)] == loads[Int(phase)] + gain(phase, layout, move)
  }

  placed = layout.placements[move.index]
  before = totals.shares(layout.panel, placed.breaker, placed.column, placed.row)
  after = totals.shares(layout.panel, placed.breaker, move.column, move.row)
  [
    loads[0] - before[0] + after[0],
    loads[1] - before[1] + after[1],
    loads[2] - before[2] + after[2],
  ]
}
