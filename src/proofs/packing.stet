// Why none of the packer's shortcuts loses an arrangement.
part of packing

spec fn Outlook.describes(self, shape: Shape, shapes: [Shape], slot_count: Int) -> Bool {
  shape.is_within(slot_count)
    and @next_start.size == slot_count + 1
    and (every from in 0..=slot_count { shape.is_next_start(from, @next_start[from]) })
    and shape.has_capacity(@capacity, slot_count)
    and @rivals.all_distinct(rival => rival)
    and every rival in @rivals { 0 <= rival < shapes.size and shapes[rival].covers(shape) }
}

spec fn Shape.is_next_start(self, from: Int, next: Int?) -> Bool {
  (if next is some(start) { from <= start and @allows(start) })
    and every slot in from..(next else @starts.size) { not @allows(slot) }
}

// The capacity never rises along the strip, and it falls across each place for the shape.
spec fn Shape.has_capacity(self, capacity: [Int], slot_count: Int) -> Bool {
  @is_within(slot_count)
    and capacity.size == slot_count + 1
    and (every i in 0..=slot_count {
      every j in i..=slot_count { 0 <= capacity[j] <= capacity[i] }
    })
    and every i in 0..slot_count {
      if @starts[i] { capacity[i] > capacity[i + @span] }
    }
}

// Wherever this shape goes, it covers a place for the other.
spec fn Shape.covers(self, other: Shape) -> Bool {
  every slot in 0..@starts.size {
    if @starts[slot] { other.fits_between(slot, slot + @span) }
  }
}

spec fn Shape.fits_between(self, from: Int, end: Int) -> Bool {
  any start in from..end { @allows(start) and start + @span <= end }
}

spec fn end_of(shapes: [Shape], piece: Piece) -> Int {
  if 0 <= piece.shape < shapes.size { piece.start + shapes[piece.shape].span } else { 0 }
}

// The piece is one of those that are left, in a place that its shape allows.
spec fn is_open(shapes: [Shape], piece: Piece, from: Int, left: [Int]) -> Bool {
  0 <= piece.shape < shapes.size == left.size
    and left[piece.shape] > 0
    and from <= piece.start
    and shapes[piece.shape].allows(piece.start)
}

// The others that are left fit after this piece.
spec fn can_follow(shapes: [Shape], slot_count: Int, piece: Piece, left: [Int]) -> Bool {
  0 <= piece.shape < left.size
    and can_pack(shapes, slot_count, end_of(shapes, piece), less_one(left, piece.shape))
}

// Returns the first piece of some arrangement.
pub spec fn first_of(shapes: [Shape], slot_count: Int, from: Int, left: [Int]) -> Piece {
  opaque

  require are_shapes(shapes, slot_count), left.size == shapes.size
  require can_pack(shapes, slot_count, from, left), any count in left { count != 0 }
  claim is_open(shapes, result, from, left) and can_follow(shapes, slot_count, result, left)

  proof unfold can_pack(shapes, slot_count, from, left)

  for shape in 0..shapes.size {
    invariant every earlier in 0..shape {
      every start in from..slot_count { not can_lead(shapes, slot_count, earlier, start, left) }
    }

    for start in max(from, 0)..slot_count {
      invariant every earlier in from..start {
        not can_lead(shapes, slot_count, shape, earlier, left)
      }

      if can_lead(shapes, slot_count, shape, start, left) { return Piece { shape, start } }
    }
  }

  Piece { shape: 0, start: 0 }
}

spec fn can_lead(shapes: [Shape], slot_count: Int, shape: Int, start: Int, left: [Int]) -> Bool {
  0 <= shape < shapes.size == left.size
    and left[shape] > 0
    and shapes[shape].allows(start)
    and can_pack(shapes, slot_count, start + shapes[shape].span, less_one(left, shape))
}

proof fn packs_after(shapes: [Shape], slot_count: Int, piece: Piece, from: Int, left: [Int]) {
  require are_shapes(shapes, slot_count)
  require is_open(shapes, piece, from, left), can_follow(shapes, slot_count, piece, left)
  claim can_pack(shapes, slot_count, from, left)
}

proof fn packs_with_fewer(shapes: [Shape], slot_count: Int, from: Int, left: [Int], shape: Int) {
  require are_shapes(shapes, slot_count), 0 <= shape < left.size == shapes.size, left[shape] > 0
  require can_pack(shapes, slot_count, from, left)
  decreases max(slot_count - from, 0)
  claim can_pack(shapes, slot_count, from, less_one(left, shape))

  first = first_of(shapes, slot_count, from, left)
  rest = less_one(left, first.shape)
  if first.shape != shape {
    packs_with_fewer(shapes, slot_count, end_of(shapes, first), rest, shape)
    prove less_one(rest, shape) == less_one(less_one(left, shape), first.shape)
  }
}

// For each of the first `count` shapes that's left and has a place, `pieces` has its earliest.
spec fn are_earliest(shapes: [Shape], pieces: [Piece], from: Int, left: [Int], count: Int) -> Bool {
  0 <= count <= shapes.size == left.size
    and (every piece in pieces { is_open(shapes, piece, from, left) })
    and every shape in 0..count {
      left[shape] <= 0 or shapes[shape].is_next_start(from, none) or any piece in pieces {
        piece.shape == shape and shapes[shape].is_next_start(from, piece.start)
      }
    }
}

// An arrangement's first piece can move up to its earliest start. If another piece would then fit
// in front of it, that one can come first instead.
proof fn an_earliest_piece_will_do(
  shapes: [Shape],
  slot_count: Int,
  pieces: [Piece],
  from: Int,
  left: [Int],
  end: Int,
) {
  require are_shapes(shapes, slot_count), are_earliest(shapes, pieces, from, left, shapes.size)
  require pieces.is_empty() or any piece in pieces { end_of(shapes, piece) == end }
  require any count in left { count != 0 }
  claim if can_pack(shapes, slot_count, from, left) {
    any piece in pieces {
      piece.start < end and can_follow(shapes, slot_count, piece, left)
    }
  }

  if not can_pack(shapes, slot_count, from, left) { return }
  first = first_of(shapes, slot_count, from, left)
  if pieces.first_where(piece => piece.shape == first.shape and piece.start <= first.start)
      is some(moved) {
    // Moving the first piece up leaves the others where they were.
    prove can_follow(shapes, slot_count, moved, left)

    if moved.start >= end
        and pieces.first_where(piece => end_of(shapes, piece) == end) is some(front) {
      packs_after(shapes, slot_count, first, end, left)
      packs_with_fewer(shapes, slot_count, end, left, front.shape)
    }
  }
}

// Some arrangement of the pieces that are left begins with one of these.
spec fn has_a_first(pieces: [Piece], shapes: [Shape], slot_count: Int, left: [Int]) -> Bool {
  any piece in pieces { can_follow(shapes, slot_count, piece, left) }
}

spec fn Shape.is_narrower_than(self, wide: Shape) -> Bool {
  @span == wide.span and every start in 0..@starts.size {
    if @allows(start) { wide.allows(start) }
  }
}

// If the others fit without a wide piece, they fit without a narrow one, whose place it can take.
proof fn packs_with_wider(
  shapes: [Shape],
  slot_count: Int,
  from: Int,
  left: [Int],
  wide: Int,
  narrow: Int,
) {
  require are_shapes(shapes, slot_count), left.size == shapes.size
  require 0 <= wide < left.size, 0 <= narrow < left.size, left[wide] > 0, left[narrow] > 0
  require shapes[narrow].is_narrower_than(shapes[wide])
  require can_pack(shapes, slot_count, from, less_one(left, wide))
  decreases max(slot_count - from, 0)
  claim can_pack(shapes, slot_count, from, less_one(left, narrow))

  if wide == narrow { return }
  first = first_of(shapes, slot_count, from, less_one(left, wide))
  if first.shape == narrow {
    // The wide piece goes where the narrow one was.
    packs_after(shapes, slot_count, Piece { ..first, shape: wide }, from, less_one(left, narrow))
  } else {
    rest = less_one(left, first.shape)
    packs_with_wider(shapes, slot_count, end_of(shapes, first), rest, wide, narrow)
    prove less_one(rest, narrow) == less_one(less_one(left, narrow), first.shape)
  }
}

proof fn Packer.giving_way_loses_nothing(self, piece: Piece, other: Piece, from: Int, left: [Int]) {
  require is_open(@shapes, piece, from, left), is_open(@shapes, other, from, left)
  claim if @gives_way(piece, other) and can_follow(@shapes, @slot_count, piece, left) {
    can_follow(@shapes, @slot_count, other, left)
  }

  if @gives_way(piece, other) and can_follow(@shapes, @slot_count, piece, left) {
    packs_with_wider(@shapes, @slot_count, end_of(@shapes, piece), left, piece.shape, other.shape)
  }
}

// How many slots the pieces of the first `count` shapes take.
spec fn slots_for(shapes: [Shape], left: [Int], count: Int) -> Int {
  require 0 <= count <= shapes.size == left.size

  if count == 0 { return 0 }
  slots_for(shapes, left, count - 1) + left[count - 1] * shapes[count - 1].span
}

proof fn spans_add_up(shapes: [Shape], slot_count: Int, from: Int, left: [Int]) {
  require are_shapes(shapes, slot_count), left.size == shapes.size, from <= slot_count
  decreases slot_count - from
  claim if can_pack(shapes, slot_count, from, left) {
    slots_for(shapes, left, left.size) <= slot_count - from
  }

  if not can_pack(shapes, slot_count, from, left) { return }
  if any count in left { count != 0 } {
    first = first_of(shapes, slot_count, from, left)
    spans_add_up(shapes, slot_count, end_of(shapes, first), less_one(left, first.shape))
  }
}

spec fn total_of(rivals: [Int], left: [Int]) -> Int { rivals.sum(rival => left.get(rival) else 0) }

// Each rival uses up one of a shape's places.
proof fn rivals_share_places(
  outlook: Outlook,
  shape: Shape,
  shapes: [Shape],
  slot_count: Int,
  from: Int,
  left: [Int],
) {
  require are_shapes(shapes, slot_count), left.size == shapes.size, 0 <= from <= slot_count
  require outlook.describes(shape, shapes, slot_count), can_pack(shapes, slot_count, from, left)
  decreases slot_count - from
  claim total_of(outlook.rivals, left) <= outlook.capacity[from]

  if every count in left { count == 0 } { return }
  first = first_of(shapes, slot_count, from, left)
  end = end_of(shapes, first)
  rivals_share_places(outlook, shape, shapes, slot_count, end, less_one(left, first.shape))
  if outlook.rivals.has(first.shape) { prove shape.fits_between(first.start, end) }
}
