// The free slots of a panel, laid end to end, column after column. That's the packer's strip. A
// slot is free unless it's blocked, or an installed breaker is in it.
part proofs/space

import ./layout { Layout, covers }
import ./packing { Packer, Shape, are_shapes, can_pack }
import ./panel { Breaker, Panel, Phase, Placement }
import ./spots { Spots }

pub data FreeSlot { column: Int, row: Int, phase: Phase }

pub type Space { pub readonly panel: Panel, pub readonly slots: List<FreeSlot> }
  claim every slot in @slots { slot.is_in(@panel) }
  claim are_in_order(@slots)

pub fn Space.new(installed: Layout) -> Space {
  claim result.panel == installed.panel and result.has_all_but(installed.placements)
  claim result.has_none_of(installed.placements)

  is_taken = taken_slots(installed)
  var slots = List<FreeSlot>()
  for i, column in installed.panel.columns {
    invariant are_in_order(slots)
      and every slot in slots { slot.is_in(installed.panel) and slot.column <= i }
    invariant every slot in slots { not is_covered(installed.placements, slot.column, slot.row) }
    invariant every c in 0..i {
      every r in 0..is_taken[c].size {
        is_taken[c][r] or installed.panel.is_blocked(c + 1, r + 1) or lists(slots, c + 1, r + 1)
      }
    }

    for j, slot in column {
      invariant are_in_order(slots) and every free in slots {
        free.is_in(installed.panel)
          and (free.column <= i or (free.column == i + 1 and free.row <= j))
      }

      if not is_taken[i][j] and not slot.blocked {
        slots.push(FreeSlot { column: i + 1, row: j + 1, phase: slot.phase })
      }
    }
  }

  Space { panel: installed.panel, slots }
}

// Says of each slot, column by column, whether a breaker is in it.
pub fn taken_slots(installed: Layout) -> List<List<Bool>> {
  claim marks_only(result, installed) and marks_all(result, installed.placements)

  var is_taken = installed.panel.columns.map(column => List.filled(column.size, false))
  for done, placed in installed.placements {
    for pole in 0..placed.breaker.loads.span() {
      invariant marks_only(is_taken, installed)
        and marks_all(is_taken, installed.placements[..done])
      invariant every above in 0..pole { is_taken[placed.column - 1][placed.row - 1 + above] }

      is_taken[placed.column - 1][placed.row - 1 + pole] = true
    }
  }

  is_taken
}

pub fn Space.phases(self) -> List<Phase> { @slots.map(slot => slot.phase) }

// Returns every place where the breaker could go, if it were the only new one.
pub fn Space.shape_for(self, breaker: Breaker) -> Shape {
  claim result.is_within(@slots.size) and @is_shape_for(breaker, result)

  Shape {
    span: breaker.loads.span(),
    starts: List.filled_by(@slots.size, start => @can_start(breaker, start)),
  }
}

fn Space.can_start(self, breaker: Breaker, start: Int) -> Bool {
  claim result == @holds(breaker, start)

  top = @slots[start]
  bottom = @slots.get(start + breaker.loads.span() - 1) else return false
  all_are_free = bottom.column == top.column and bottom.row == top.row + breaker.loads.span() - 1
  all_are_free and breaker.misfit(@panel, top.column, top.row) is none
}

// Finds a top slot for each breaker, within the packer's shape that `shape_indexes` gives it.
// Returns none if they don't all fit.
//
// Loose singles would only slow the packer down, so they take what it leaves. That's exact if they
// may go anywhere, or if every breaker's shape fixes which phases it's on.
pub fn Space.arrange(
  self,
  edit packer: Packer,
  is_loose: [Bool],
  shape_indexes: [Int],
) -> List<FreeSlot>? {
  require shape_indexes.size == is_loose.size
  proved require packer.slot_count == @slots.size
  spec shapes = (old packer).shapes
  claim packer.shapes == shapes and packer.slot_count == @slots.size
  claim if result is some(tops) {
    tops.size == shape_indexes.size
      and every i, top in tops { @is_top_for(top, shape_indexes[i], shapes) }
  }

  claim if result is none and loose_go_anywhere(is_loose, shape_indexes, shapes) {
    every rival: Spots { not rival.arranges(shape_indexes, shapes, @slots.size) }
  }

  // The most slots that each breaker can take.
  spec spans = shape_indexes.map(shape => span_of(shape, shapes))
  var waiting = packer.shapes.map(_ => List<Int>())
  for index in reverse 0..shape_indexes.size {
    invariant waiting.size == shapes.size and are_waiting(waiting, shape_indexes)
    invariant every shape, indexes in waiting {
      indexes.size <= shape_indexes[index..].count_of(shape)
    }

    invariant waiting_span(waiting, spans) == packed_span(is_loose, spans, index)

    if not is_loose[index] { waiting[shape_indexes[index]].push(index) }
  }

  counts = waiting.map(indexes => Int(indexes.size))
  prove every rival: Spots {
    if rival.arranges(shape_indexes, shapes, @slots.size) {
      can_pack(shapes, @slots.size, 0, counts) and spans.sum() <= @slots.size
    }
  } by {
    passes_both_tests(rival, shape_indexes, shapes, @slots.size, counts)
  }

  var tops = List<FreeSlot?>.filled(is_loose.size, none), is_taken = List.filled(@slots.size, false)
  for piece in try packer.pack(counts) {
    invariant is_taken.size == @slots.size and are_waiting(waiting, shape_indexes)
    invariant @are_tops_for(tops, shape_indexes, shapes)
    invariant is_taken.count_of(true) + waiting_span(waiting, spans)
      <= packed_span(is_loose, spans, 0)

    index = waiting[piece.shape].pop() else panic("each piece is for a breaker")
    tops[index] = @slots[piece.start]
    take_slots(edit is_taken, piece.start, packer.shapes[piece.shape].span)
  }

  for index in 0..shape_indexes.size {
    invariant is_taken.size == @slots.size and @are_tops_for(tops, shape_indexes, shapes)
    invariant is_taken.count_of(true) <= spans[..index].sum() + packed_span(is_loose, spans, index)

    if not is_loose[index] { continue }
    prove is_taken.count_of(true) < spans.sum()
    start = try first_open(packer.shapes[shape_indexes[index]], is_taken)
    tops[index] = @slots[start]
    is_taken[start] = true
  }

  tops.map(top => top else panic("each breaker was given a slot"))
}

fn take_slots(edit is_taken: List<Bool>, start: Int, span: Int) {
  claim is_taken.size == (old is_taken).size
  claim is_taken.count_of(true) <= (old is_taken).count_of(true) + span

  is_taken[start..start + span].fill(true)
}

fn first_open(shape: Shape, is_taken: [Bool]) -> Int? {
  for slot, can_start in shape.starts {
    if can_start and not is_taken[slot] { return slot }
  }

  none
}

// The breaker could have its top at `start`: its other slots follow in the strip, and suit it.
pub spec fn Space.holds(self, breaker: Breaker, start: Int) -> Bool {
  0 <= start <= @slots.size - breaker.loads.pole_count()
    and @panel.allows(breaker, @slots[start].column, @slots[start].row)
    and every at in start..start + breaker.loads.pole_count() {
      @slots[at].is_at(@slots[start].column, @slots[start].row + at - start)
    }
}

pub spec fn Space.is_shape_for(self, breaker: Breaker, shape: Shape) -> Bool {
  shape.span == breaker.loads.pole_count()
    and shape.starts.size == @slots.size
    and every start in 0..@slots.size { shape.starts[start] == @holds(breaker, start) }
}

// Each of the panel's slots is in the strip, unless it's blocked or one of these breakers is in it.
pub spec fn Space.has_all_but(self, installed: [Placement]) -> Bool {
  every i, column in @panel.columns {
    every j in 0..column.size {
      @panel.is_blocked(i + 1, j + 1)
        or is_covered(installed, i + 1, j + 1)
        or lists(@slots, i + 1, j + 1)
    }
  }
}

// None of these breakers' slots is in the strip.
pub spec fn Space.has_none_of(self, installed: [Placement]) -> Bool {
  every slot in @slots { not is_covered(installed, slot.column, slot.row) }
}

pub spec fn FreeSlot.is_at(self, column: Int, row: Int) -> Bool {
  @column == column and @row == row
}

// The slot is one where the shape at this index may begin.
pub spec fn Space.is_top_for(self, top: FreeSlot, shape: Int, shapes: [Shape]) -> Bool {
  0 <= shape < shapes.size
    and any start, slot in @slots { slot == top and shapes[shape].allows(start) }
}

pub spec fn Space.phase_at(self, slot: Int) -> Int {
  if 0 <= slot < @slots.size { Int(@slots[slot].phase) } else { 0 }
}

// Returns where a placed breaker's top slot is in the strip.
pub spec fn Space.start_of(self, placed: Placement) -> Int {
  @slots.find_where(slot => slot.is_at(placed.column, placed.row)) else 0
}

pub spec fn loose_go_anywhere(is_loose: [Bool], shape_indexes: [Int], shapes: [Shape]) -> Bool {
  shape_indexes.size == is_loose.size and every i, shape in shape_indexes {
    if is_loose[i] {
      0 <= shape < shapes.size and every can_start in shapes[shape].starts { can_start }
    }
  }
}
