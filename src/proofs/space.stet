// Why every valid place for a new breaker is a run of slots in the strip.
part of space

spec fn FreeSlot.is_in(self, panel: Panel) -> Bool {
  1 <= @column <= panel.columns.size
    and 1 <= @row <= panel.columns[@column - 1].size
    and @phase == panel.columns[@column - 1][@row - 1].phase
}

spec fn are_in_order(slots: [FreeSlot]) -> Bool {
  every j in 0..slots.size {
    every i in 0..j {
      slots[i].column < slots[j].column
        or (slots[i].column == slots[j].column and slots[i].row < slots[j].row)
    }
  }
}

spec fn lists(slots: [FreeSlot], column: Int, row: Int) -> Bool {
  any slot in slots { slot.is_at(column, row) }
}

spec fn is_covered(installed: [Placement], column: Int, row: Int) -> Bool {
  any placed in installed { covers(placed, column, row) }
}

// It has a mark for each slot, which is only set if a breaker is there.
pub spec fn marks_only(is_taken: [List<Bool>], installed: Layout) -> Bool {
  is_taken.size == installed.panel.columns.size and every i in 0..is_taken.size {
    is_taken[i].size == installed.panel.columns[i].size and every j in 0..is_taken[i].size {
      if is_taken[i][j] { is_covered(installed.placements, i + 1, j + 1) }
    }
  }
}

pub spec fn marks_all(is_taken: [List<Bool>], installed: [Placement]) -> Bool {
  every i in 0..is_taken.size {
    every j in 0..is_taken[i].size {
      if is_covered(installed, i + 1, j + 1) { is_taken[i][j] }
    }
  }
}

pub proof fn Space.starts_are_free(self, installed: [Placement], placed: Placement, start: Int) {
  require @has_none_of(installed), @holds(placed.breaker, start)
  require @slots[start].is_at(placed.column, placed.row)
  claim every other in installed { not layout.share_a_slot(placed, other) }
}

pub proof fn Space.has_a_start(self, installed: [Placement], placed: Placement) {
  require @has_all_but(installed), @panel.allows(placed.breaker, placed.column, placed.row)
  require every other in installed { not layout.share_a_slot(placed, other) }
  claim @holds(placed.breaker, @start_of(placed))
  claim @slots[@start_of(placed)].is_at(placed.column, placed.row)
}

spec fn Space.are_tops_for(self, tops: [FreeSlot?], shape_indexes: [Int], shapes: [Shape]) -> Bool {
  tops.size == shape_indexes.size and every i, found in tops {
    if found is some(top) { @is_top_for(top, shape_indexes[i], shapes) }
  }
}

spec fn span_of(shape: Int, shapes: [Shape]) -> Int {
  if 0 <= shape < shapes.size { max(shapes[shape].span, 1) } else { 1 }
}

spec fn are_waiting(waiting: [List<Int>], shape_indexes: [Int]) -> Bool {
  every shape, indexes in waiting {
    every index in indexes {
      0 <= index < shape_indexes.size and shape_indexes[index] == shape
    }
  }
}

spec fn waiting_span(waiting: [List<Int>], spans: [Int]) -> Int {
  claim result >= 0

  waiting.sum(indexes => indexes.sum(index => max(spans.get(index) else 0, 0)))
}

// How many slots the breakers from the index `from` on take, apart from the loose ones.
spec fn packed_span(is_loose: [Bool], spans: [Int], from: Int) -> Int {
  require 0 <= from <= is_loose.size == spans.size, every span in spans { span >= 1 }
  decreases is_loose.size - from
  claim result <= spans[from..].sum()

  if from == is_loose.size { return 0 }
  packed_span(is_loose, spans, from + 1) + if is_loose[from] { 0 } else { spans[from] }
}

// If there's an arrangement, the packer can place its share, and there are slots for everything.
proof fn passes_both_tests(
  rival: Spots,
  shape_indexes: [Int],
  shapes: [Shape],
  slot_count: Int,
  counts: [Int],
) {
  require are_shapes(shapes, slot_count), rival.arranges(shape_indexes, shapes, slot_count)
  require counts.size == shapes.size
  require every shape, count in counts { 0 <= count <= shape_indexes.count_of(shape) }
  claim can_pack(shapes, slot_count, 0, counts)
  claim shape_indexes.map(shape => span_of(shape, shapes)).sum() <= slot_count

  spots.packs_if_apart(rival.all, shapes, slot_count, 0, counts)
  spots.spans_fit(rival.all, slot_count)
}
