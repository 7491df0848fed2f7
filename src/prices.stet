// Puts a price on each slot of the packer's strip. Whatever the prices are, pieces that fit can't
// cost more than all the slots do together. So code that isn't proved may choose them.
part proofs/prices

import ./packing { Shape, are_shapes, can_pack, less_one }

pub type Price = Int where 0 <= it

pub data Prices {
  by_shape: List<i128>,  // What each shape costs in its cheapest place.
  total: i128,
}

// Only the slots from `from` on are for sale.
pub fn Prices.new(by_slot: [Price], shapes: [Shape], from: Int) -> Prices {
  proved require are_shapes(shapes, by_slot.size) and 0 <= from <= by_slot.size
  claim result.are_for(shapes, by_slot.size, from)

  var before: List<i128> = [0]
  for done, price in by_slot {
    invariant before.size == done + 1 and never_falls(before)

    before.push(before[done] + price)
  }

  by_shape = shapes.map(shape => cheapest(shape, from, before))
  prove every counts: PieceCounts {
    if counts.fit(shapes, by_slot.size, from) {
      cost_of(counts.by_shape, by_shape, shapes.size) <= before[by_slot.size] - before[from]
    }
  } by {
    no_slot_is_sold_twice(shapes, before, by_shape, from, counts.by_shape)
  }

  Prices { by_shape, total: before[by_slot.size] - before[from] }
}

// `before[i]` is the price of the first i slots.
fn cheapest(shape: Shape, from: Int, before: [i128]) -> i128 {
  proved require shape.is_within(before.size - 1) and 0 <= from
  claim costs_at_least(shape, result, from, before)

  var least = before[shape.starts.size]
  for start in from..shape.starts.size {
    if shape.starts[start] {
      least = min(least, before[start + shape.span] - before[start])
    }
  }

  least
}

// Returns the least that `counts[i]` pieces of each shape i can cost.
pub fn Prices.cost(self, counts: [Int]) -> i128 {
  require counts.size == @by_shape.size
  claim result == cost_of(counts, @by_shape, counts.size)

  var cost: i128 = 0
  for shape, count in counts { cost += @by_shape[shape] * count }

  cost
}

// How many pieces there are of each shape.
pub spec data PieceCounts { by_shape: List<Int> }

pub spec fn PieceCounts.fit(self, shapes: [Shape], slot_count: Int, from: Int) -> Bool {
  @by_shape.size == shapes.size and can_pack(shapes, slot_count, from, @by_shape)
}

// No pieces that fit cost more than the total.
pub spec fn Prices.are_for(self, shapes: [Shape], slot_count: Int, from: Int) -> Bool {
  @by_shape.size == shapes.size and every counts: PieceCounts {
    if counts.fit(shapes, slot_count, from) {
      cost_of(counts.by_shape, @by_shape, shapes.size) <= @total
    }
  }
}

// What the pieces of the shapes before the index `end` cost.
pub spec fn cost_of(counts: [Int], by_shape: [i128], end: Int) -> Int {
  require 0 <= end <= counts.size == by_shape.size

  if end == 0 {
    0
  } else {
    cost_of(counts, by_shape, end - 1) + by_shape[end - 1] * counts[end - 1]
  }
}
