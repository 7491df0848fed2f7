// A panel with breakers in it. Its claims make it impossible to build one that breaks a rule.
import ./panel { Misfit, Panel, Placement }

pub type Layout { pub readonly panel: Panel, pub readonly placements: List<Placement> }
  claim every placed in @placements { @panel.allows(placed.breaker, placed.column, placed.row) }

  // No slot holds two breakers.
  claim every i in 0..@placements.size {
    every j in 0..i { not share_a_slot(@placements[i], @placements[j]) }
  }

pub fn Layout.new(take panel: Panel) -> Layout {
  claim result.panel == old panel and result.placements.is_empty()

  Layout { panel, placements: [] }
}

// Adds a breaker, or fails and changes nothing.
pub fn Layout.place(edit self, take placement: Placement) fails Misfit {
  spec wanted = old placement
  claim @panel == old @panel
  claim @placements == if succeeds { old @placements + [wanted] } else { old @placements }
  claim succeeds
    == (@panel.allows(wanted.breaker, wanted.column, wanted.row)
      and every other in old @placements { not share_a_slot(wanted, other) })
  claim if fails Misfit(reason) { is_true_of(reason, wanted, @panel, @placements) }

  misfit = placement.breaker.misfit(@panel, placement.column, placement.row)
  if misfit is some(reason) { fail reason }
  footprint = footprint_of(placement)
  if @placements.any(other => footprint.overlaps(footprint_of(other))) { fail Misfit.slot_taken }
  @placements.push(placement)
}

// Takes the breaker at `index` to another place.
pub data Move { index: Int, column: Int, row: Int }

// Returns the move that takes the breaker at `index` to where `placed` has its top.
pub fn move_to(index: Int, placed: Placement) -> Move {
  Move { index, column: placed.column, row: placed.row }
}

pub fn Layout.make_move(edit self, move: Move) {
  proved require keeps_rules(@panel, after_move(@placements, move))
  claim @panel == old @panel and @placements == after_move(old @placements, move)

  @placements[move.index].column = move.column
  @placements[move.index].row = move.row
}

// Gives the breakers at these two indexes each other's column and row.
pub fn Layout.make_swap(edit self, one: Int, other: Int) {
  proved require keeps_rules(@panel, after_swap(@placements, one, other))
  claim @panel == old @panel and @placements == after_swap(old @placements, one, other)

  (column, row) = (@placements[one].column, @placements[one].row)
  @placements[one].column = @placements[other].column
  @placements[one].row = @placements[other].row
  @placements[other].column = column
  @placements[other].row = row
}

// The slots that a breaker covers: `span` of them, down one column from `row`.
pub data Footprint { column: Int, row: Int, span: Int }

pub fn footprint_of(placed: Placement) -> Footprint {
  Footprint { column: placed.column, row: placed.row, span: placed.breaker.loads.span() }
}

pub fn Layout.footprint_after(self, move: Move) -> Footprint {
  Footprint { ..footprint_of(@placements[move.index]), column: move.column, row: move.row }
}

pub fn Footprint.has(self, column: Int, row: Int) -> Bool {
  column == @column and @row <= row < @row + @span
}

pub fn Footprint.overlaps(self, other: Footprint) -> Bool {
  @column == other.column and @row < other.row + other.span and other.row < @row + @span
}

// Each breaker is somewhere that can hold it, and no slot holds two.
pub spec fn keeps_rules(panel: Panel, all: [Placement]) -> Bool {
  (every placed in all { panel.allows(placed.breaker, placed.column, placed.row) })
    and every i in 0..all.size {
      every j in 0..i { not share_a_slot(all[i], all[j]) }
    }
}

pub spec fn after_swap(all: [Placement], one: Int, other: Int) -> [Placement] {
  if not (0 <= one < all.size and 0 <= other < all.size) { return all }
  all
    .with_item_at(one, Placement { ..all[other], breaker: all[one].breaker })
    .with_item_at(other, Placement { ..all[one], breaker: all[other].breaker })
}

pub spec fn after_move(all: [Placement], move: Move) -> [Placement] {
  placed = all.get(move.index) else return all
  all.with_item_at(move.index, Placement { ..placed, column: move.column, row: move.row })
}

// The reason is a real one for not putting the breaker there, beside the others.
pub spec fn is_true_of(
  reason: Misfit,
  placed: Placement,
  panel: Panel,
  others: [Placement],
) -> Bool {
  if reason == :slot_taken {
    any other in others { share_a_slot(placed, other) }
  } else {
    placed.breaker.has_misfit(reason, panel, placed.column, placed.row)
  }
}

// Two runs of slots meet just when one of them covers the other's top slot.
pub spec fn share_a_slot(one: Placement, other: Placement) -> Bool {
  covers(one, other.column, other.row) or covers(other, one.column, one.row)
}

pub spec fn covers(placed: Placement, column: Int, row: Int) -> Bool {
  poles = if placed.breaker.loads is :multipole(loads) { loads.size } else { 1 }
  column == placed.column and placed.row <= row < placed.row + poles
}
