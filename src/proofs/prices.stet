// Why pieces that fit cost no more than the strip does.
part of prices

spec fn never_falls(before: [i128]) -> Bool {
  every j in 0..before.size {
    every i in 0..j { before[i] <= before[j] }
  }
}

spec fn costs_at_least(shape: Shape, price: i128, from: Int, before: [i128]) -> Bool {
  every start in from..before.size - shape.span {
    if shape.allows(start) { price <= before[start + shape.span] - before[start] }
  }
}

pub proof fn cost_changes_by_price(
  counts: [Int],
  by_shape: [i128],
  shape: Int,
  change: Int,
  end: Int,
) {
  require 0 <= end <= counts.size == by_shape.size, 0 <= shape < counts.size
  decreases end
  claim cost_of(counts.with_item_at(shape, counts[shape] + change), by_shape, end)
    == cost_of(counts, by_shape, end) + if shape < end { by_shape[shape] * change } else { 0 }

  if end > 0 {
    cost_changes_by_price(counts, by_shape, shape, change, end - 1)
  }
}

proof fn no_slot_is_sold_twice(
  shapes: [Shape],
  before: [i128],
  by_shape: [i128],
  from: Int,
  left: [Int],
) {
  spec slot_count = before.size - 1

  require are_shapes(shapes, slot_count), 0 <= from <= slot_count, never_falls(before)
  require left.size == shapes.size == by_shape.size, can_pack(shapes, slot_count, from, left)
  require every i, shape in shapes { costs_at_least(shape, by_shape[i], from, before) }
  decreases slot_count - from

  claim cost_of(left, by_shape, left.size) <= before[slot_count] - before[from]

  if every count in left { count == 0 } { return }
  first = packing.first_of(shapes, slot_count, from, left)
  end = first.start + shapes[first.shape].span
  no_slot_is_sold_twice(shapes, before, by_shape, end, less_one(left, first.shape))
}
