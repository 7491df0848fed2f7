// The free slots of a panel, laid out in one row, column after column, for the packer.
import ./layout { Layout }
import ./packing { Packer, Shape }
import ./panel { Breaker, Loads, Panel, Phase }

pub data FreeSlot { column: Int, row: Int, phase: Phase }
pub data Space { panel: Panel, slots: List<FreeSlot> }

pub fn Space.new(installed: Layout) -> Space {
  var is_taken = installed.panel.columns.map(column => List.filled(column.size, false))
  for placed in installed.placements {
    for pole in 0..placed.breaker.loads.span() {
      is_taken[placed.column - 1][placed.row - 1 + pole] = true
    }
  }

  var slots = List<FreeSlot>()
  for i, column in installed.panel.columns {
    for j, slot in column {
      if not is_taken[i][j] {
        slots.push(FreeSlot { column: i + 1, row: j + 1, phase: slot.phase })
      }
    }
  }

  Space { panel: installed.panel, slots }
}

// Returns every place where the breaker could go, if it were the only new one.
pub fn Space.shape_for(self, loads: Loads) -> Shape {
  claim result.is_within(@slots.size)

  Shape {
    span: loads.span(),
    starts: List.filled_by(@slots.size, start => @can_start(loads, start)),
  }
}

fn Space.can_start(self, loads: Loads, start: Int) -> Bool {
  top = @slots[start]
  bottom = @slots.get(start + loads.span() - 1) else return false
  all_are_free = bottom.column == top.column and bottom.row == top.row + loads.span() - 1
  all_are_free and @panel.misfit(loads, top.column, top.row) is none
}

// Finds a top slot for each breaker, within the packer's shape that `shapes` gives it. Returns none
// if they don't all fit.
//
// Singles would only slow the packer down, so they take what it leaves. That's exact if they may go
// anywhere, or if every breaker's shape fixes which phases it's on.
pub fn Space.arrange(
  self,
  edit packer: Packer,
  breakers: [Breaker],
  shapes: [Int],
) -> List<FreeSlot>? {
  var waiting = packer.shapes.map(_ => List<Int>())
  for index, breaker in reverse breakers {
    if breaker.loads is not :single(_) { waiting[shapes[index]].push(index) }
  }

  var tops = List<FreeSlot?>.filled(breakers.size, none), is_taken = List.filled(@slots.size, false)
  for piece in try packer.pack(waiting.map(indexes => Int(indexes.size))) {
    index = waiting[piece.shape].pop() else panic("each piece is for a breaker")
    tops[index] = @slots[piece.start]
    is_taken[piece.start..piece.start + packer.shapes[piece.shape].span].fill(true)
  }

  for index, breaker in breakers {
    if breaker.loads is not :single(_) { continue }
    start = try first_open(packer.shapes[shapes[index]], is_taken)
    tops[index] = @slots[start]
    is_taken[start] = true
  }

  tops.map(top => top else panic("each breaker was given a slot"))
}

fn first_open(shape: Shape, is_taken: [Bool]) -> Int? {
  for slot, can_start in shape.starts {
    if can_start and not is_taken[slot] { return slot }
  }

  none
}
