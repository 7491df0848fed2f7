// The free slots of a panel, laid out in one row, column after column, for the packer.
part proofs/space

import ./layout { Layout, covers }
import ./packing { Packer, Piece, Shape, are_shapes, can_pack }
import ./panel { Breaker, Loads, Panel, Phase, Placement }
import ./spots { Spot, is_arrangement }

pub data FreeSlot { column: Int, row: Int, phase: Phase }

pub type Space { pub readonly panel: Panel, pub readonly slots: List<FreeSlot> }
  claim every slot in @slots { slot.is_in(@panel) }
  claim are_in_order(@slots)

pub fn Space.new(installed: Layout) -> Space {
  claim result.panel == installed.panel and result.has_all_but(installed.placements)

  is_taken = taken_slots(installed)
  var slots = List<FreeSlot>()
  for i, column in installed.panel.columns {
    invariant are_in_order(slots)
      and every slot in slots { slot.is_in(installed.panel) and slot.column <= i }
    invariant every c in 0..i {
      every r in 0..is_taken[c].size { is_taken[c][r] or lists(slots, c + 1, r + 1) }
    }

    for j, slot in column {
      invariant are_in_order(slots) and every free in slots {
        free.is_in(installed.panel)
          and (free.column <= i or (free.column == i + 1 and free.row <= j))
      }

      invariant every c in 0..i {
        every r in 0..is_taken[c].size { is_taken[c][r] or lists(slots, c + 1, r + 1) }
      }

      invariant every r in 0..j { is_taken[i][r] or lists(slots, i + 1, r + 1) }

      if not is_taken[i][j] {
        slots.push(FreeSlot { column: i + 1, row: j + 1, phase: slot.phase })
      }
    }
  }

  Space { panel: installed.panel, slots }
}

fn taken_slots(installed: Layout) -> List<List<Bool>> {
  claim marks_only(result, installed)

  var is_taken = installed.panel.columns.map(column => List.filled(column.size, false))
  for placed in installed.placements {
    invariant marks_only(is_taken, installed)

    for pole in 0..placed.breaker.loads.span() {
      invariant marks_only(is_taken, installed)

      prove is_covered(installed.placements, placed.column, placed.row + pole)
      is_taken[placed.column - 1][placed.row - 1 + pole] = true
    }
  }

  is_taken
}

// Returns every place where the breaker could go, if it were the only new one.
pub fn Space.shape_for(self, loads: Loads) -> Shape {
  claim result.is_within(@slots.size) and @is_shape_for(loads, result)

  Shape {
    span: loads.span(),
    starts: List.filled_by(@slots.size, start => @can_start(loads, start)),
  }
}

fn Space.can_start(self, loads: Loads, start: Int) -> Bool {
  claim result == @holds(loads, start)

  top = @slots[start]
  bottom = @slots.get(start + loads.span() - 1) else return false
  all_are_free = bottom.column == top.column and bottom.row == top.row + loads.span() - 1
  proof if all_are_free { no_row_is_skipped(@slots, start, start + loads.span() - 1) }
  all_are_free and @panel.misfit(loads, top.column, top.row) is none
}

// Finds a top slot for each breaker, within the packer's shape that `shapes` gives it. Returns none
// if they don't all fit.
//
// Singles would only slow the packer down, so they take what it leaves. That's exact if they may go
// anywhere, or if every breaker's shape fixes which phases it's on.
pub fn Space.arrange(
  self,
  edit packer: Packer,
  breakers: [Breaker],
  shapes: [Int],
) -> List<FreeSlot>? {
  proved require packer.slot_count == @slots.size
  claim packer.shapes == old packer.shapes and packer.slot_count == old packer.slot_count

  var waiting = packer.shapes.map(_ => List<Int>())
  for index, breaker in reverse breakers {
    if breaker.loads is not :single(_) { waiting[shapes[index]].push(index) }
  }

  var tops = List<FreeSlot?>.filled(breakers.size, none), is_taken = List.filled(@slots.size, false)
  for piece in try packer.pack(waiting.map(indexes => Int(indexes.size))) {
    index = waiting[piece.shape].pop() else panic("each piece is for a breaker")
    tops[index] = @slots[piece.start]
    is_taken[piece.start..piece.start + packer.shapes[piece.shape].span].fill(true)
  }

  for index, breaker in breakers {
    if breaker.loads is not :single(_) { continue }
    start = try first_open(packer.shapes[shapes[index]], is_taken)
    tops[index] = @slots[start]
    is_taken[start] = true
  }

  tops.map(top => top else panic("each breaker was given a slot"))
}

fn first_open(shape: Shape, is_taken: [Bool]) -> Int? {
  for slot, can_start in shape.starts {
    if can_start and not is_taken[slot] { return slot }
  }

  none
}

// The breaker could have its top at `start`: its other slots follow in the row, and suit it.
pub spec fn Space.holds(self, loads: Loads, start: Int) -> Bool {
  0 <= start <= @slots.size - loads.pole_count()
    and @panel.can_hold(loads, @slots[start].column, @slots[start].row)
    and every at in start..start + loads.pole_count() {
      @slots[at].is_at(@slots[start].column, @slots[start].row + at - start)
    }
}

pub spec fn Space.is_shape_for(self, loads: Loads, shape: Shape) -> Bool {
  shape.span == loads.pole_count()
    and shape.starts.size == @slots.size
    and every start in 0..@slots.size { shape.starts[start] == @holds(loads, start) }
}

// Each of the panel's slots is in the row, unless one of these breakers is in it.
pub spec fn Space.has_all_but(self, installed: [Placement]) -> Bool {
  every i, column in @panel.columns {
    every j in 0..column.size {
      is_covered(installed, i + 1, j + 1) or lists(@slots, i + 1, j + 1)
    }
  }
}

pub spec fn FreeSlot.is_at(self, column: Int, row: Int) -> Bool {
  @column == column and @row == row
}

// Returns where a placed breaker's top slot is in the row.
pub spec fn Space.start_of(self, placed: Placement) -> Int {
  @slots.find_where(slot => slot.is_at(placed.column, placed.row)) else 0
}
