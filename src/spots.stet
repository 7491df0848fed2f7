// Describes an arrangement by where each breaker is in the packer's strip, for proofs alone.
import ./packing { Shape, are_shapes, can_pack, less_one }

// The slots from `start` up to `end`. Its shape is an index, or -1 if the packer isn't told of it.
pub spec data Spot { shape: Int, start: Int, end: Int }

pub spec fn Spot.suits(self, shape: Shape) -> Bool {
  shape.allows(@start) and @end == @start + shape.span
}

pub spec fn are_apart(spots: [Spot], slot_count: Int) -> Bool {
  (every spot in spots { 0 <= spot.start < spot.end <= slot_count }) and every i in 0..spots.size {
    every j in 0..spots.size {
      i == j or spots[i].end <= spots[j].start or spots[j].end <= spots[i].start
    }
  }
}

pub spec fn is_arrangement(spots: [Spot], shapes: [Shape], slot_count: Int) -> Bool {
  are_apart(spots, slot_count) and every spot in spots {
    spot.shape == -1 or (0 <= spot.shape < shapes.size and spot.suits(shapes[spot.shape]))
  }
}

// A spot for each new breaker.
pub spec data Spots { all: List<Spot> }

pub spec fn Spots.arranges(self, shape_indexes: [Int], shapes: [Shape], slot_count: Int) -> Bool {
  is_arrangement(@all, shapes, slot_count)
    and @all.size == shape_indexes.size
    and every i, shape in shape_indexes { shape >= 0 and @all[i].shape == shape }
}

pub spec fn count_from(spots: [Spot], shape: Int, from: Int) -> Int {
  spots.count(spot => spot.shape == shape and spot.start >= from)
}

// The packer's model misses no arrangement.
pub proof fn packs_if_apart(
  spots: [Spot],
  shapes: [Shape],
  slot_count: Int,
  from: Int,
  left: [Int],
) {
  require are_shapes(shapes, slot_count), is_arrangement(spots, shapes, slot_count)
  require left.size == shapes.size, 0 <= from <= slot_count
  require every shape, count in left { 0 <= count <= count_from(spots, shape, from) }
  decreases slot_count - from
  claim can_pack(shapes, slot_count, from, left)

  if from == slot_count { return }
  if spots.find_where(spot => spot.start == from) is some(at) {
    first = spots[at]
    is_wanted = first.shape >= 0 and left[first.shape] > 0
    rest = if is_wanted { less_one(left, first.shape) } else { left }
    prove every shape, count in rest { 0 <= count <= count_from(spots, shape, first.end) } by {
      count_differs_at(
        spots,
        at,
        spot => spot.shape == shape and spot.start >= from,
        spot => spot.shape == shape and spot.start >= first.end,
      )
    }

    packs_if_apart(spots, shapes, slot_count, first.end, rest)
  } else {
    packs_if_apart(spots, shapes, slot_count, from + 1, left)
  }
}

// What the spots from `from` on use, where `before[i]` is how much the first i slots have.
pub spec fn used_from(spots: [Spot], before: [Int], from: Int) -> Int {
  spots.sum(spot => if spot.start >= from { spot.share_of(before) } else { 0 })
}

pub spec fn Spot.share_of(self, before: [Int]) -> Int {
  (before.get(@end) else 0) - (before.get(@start) else 0)
}

// Spots that are apart use no more of anything than the strip has.
pub proof fn nothing_is_used_twice(spots: [Spot], before: [Int], from: Int) {
  require 0 <= from < before.size, are_apart(spots, before.size - 1)
  require every i in 1..before.size { before[i - 1] <= before[i] }
  decreases before.size - from
  claim used_from(spots, before, from) <= before[before.size - 1] - before[from]

  if from == before.size - 1 { return }
  if spots.find_where(spot => spot.start == from) is some(at) {
    end = spots[at].end
    nothing_is_used_twice(spots, before, end)
  } else {
    nothing_is_used_twice(spots, before, from + 1)
  }
}

pub proof fn spans_fit(spots: [Spot], slot_count: Int) {
  require slot_count >= 0, are_apart(spots, slot_count)
  claim spots.sum(spot => spot.end - spot.start) <= slot_count

  before = range_list(0, slot_count + 1)
  nothing_is_used_twice(spots, before, 0)
}
