// Fits shapes into a row of slots without overlap. It knows nothing of loads or phases, and it's
// exact: it only gives up when no arrangement exists.

// Something that takes `span` consecutive slots. `starts` says, for each slot of the row, whether
// it may begin there, and is false wherever it would run off the end.
pub data Shape { span: Int, starts: List<Bool> }

// A shape, by its index, and the slot where it begins.
pub data Piece { shape: Int, start: Int }

pub type Packer {
  pub readonly shapes: List<Shape>,
  slot_count: Int,
  outlooks: List<Outlook>,  // One for each shape.

  // For some counts of each shape, the first slot from which they're known not to fit. It makes the
  // time polynomial for a given set of shapes, and stays true from one call to the next.
  dead_ends: Map<List<Int>, Int>,
  known_to_fit: Set<List<Int>>,
}

// What the rest of the row offers one shape. The first two lists are indexed by slot, and have an
// entry for the row's end too.
data Outlook {
  next_start: List<Int?>,
  capacity: List<Int>,  // How many fit from that slot on, if nothing else is placed.
  // The shapes that cover a place for this one wherever they go, itself included.
  rivals: List<Int>,
}

pub fn Packer.new(slot_count: Int, take shapes: List<Shape>) -> Packer {
  outlooks = shapes.map(shape => outlook_for(shape, shapes))
  Packer { shapes, slot_count, outlooks, dead_ends: Map(), known_to_fit: Set() }
}

fn outlook_for(shape: Shape, shapes: [Shape]) -> Outlook {
  slot_count = shape.starts.size
  var next_start = List<Int?>.filled(slot_count + 1, none)
  var capacity = List.filled(slot_count + 1, 0)
  for slot in reverse 0..slot_count {
    can_start = shape.starts[slot]
    next_start[slot] = if can_start { slot } else { next_start[slot + 1] }
    capacity[slot] = if can_start { 1 + capacity[slot + shape.span] } else { capacity[slot + 1] }
  }

  var rivals = List<Int>()
  for index, other in shapes {
    if always_covers(other, shape.span, next_start) { rivals.push(index) }
  }

  Outlook { next_start, capacity, rivals }
}

fn always_covers(shape: Shape, span: Int, next_start: [Int?]) -> Bool {
  for slot, can_start in shape.starts {
    covers = next_start[slot] is some(start) and start + span <= slot + shape.span
    if can_start and not covers { return false }
  }

  true
}

// Places `counts[i]` pieces of each shape i, or returns none if that's impossible.
pub fn Packer.pack(edit self, counts: [Int]) -> List<Piece>? {
  var left = copy counts, pieces = List<Piece>()
  if @pack_from(0, edit left, edit pieces, () => {}) { pieces } else { none }
}

// Says whether `pack` would succeed, and is quicker for counts that it has seen. It calls
// `on_step` as it works, which can stop it by failing.
pub fn Packer.fits<E>(edit self, counts: [Int], on_step: fn() fails E) -> Bool {
  if @known_to_fit.has(counts) { return true }
  var left = copy counts, pieces = List<Piece>()
  if not @pack_from(0, edit left, edit pieces, on_step) { return false }
  @known_to_fit.add(counts)
  true
}

// Adds the pieces that are `left`, at or after the slot `from`. If they don't fit, it returns false
// and leaves both lists as they were.
// allow(may-not-terminate): each call places one of the pieces that are left.
fn Packer.pack_from<E>(
  edit self,
  from: Int,
  edit left: List<Int>,
  edit pieces: List<Piece>,
  on_step: fn() fails E,
) -> Bool {
  if left.all(count => count == 0) { return true }
  if not @may_fit(from, left) { return false }
  if @dead_ends.get(left) is some(dead_end) and dead_end <= from { return false }
  on_step()

  for piece in @first_pieces(from, left) {
    left[piece.shape] -= 1
    pieces.push(piece)
    if @pack_from(piece.start + @shapes[piece.shape].span, edit left, edit pieces, on_step) {
      return true
    }

    _ = pieces.pop()
    left[piece.shape] += 1
  }

  @dead_ends[left] = from
  false
}

// A quick test that everything which fits passes.
fn Packer.may_fit(self, from: Int, left: [Int]) -> Bool {
  var slots_needed = 0
  for shape, count in left { slots_needed += count * @shapes[shape].span }

  slots_needed <= @slot_count - from
    and @outlooks.all(outlook => outlook.rivals.sum(rival => left[rival]) <= outlook.capacity[from])
}

// Returns the pieces that are worth trying first. Any arrangement still works with its first piece
// moved as early as it can go, or with a later piece moved into the empty slots before that one. So
// a piece is only tried at its earliest start, and not if another would fit in front of it.
fn Packer.first_pieces(self, from: Int, left: [Int]) -> List<Piece> {
  var pieces = List<Piece>(), earliest_end = @slot_count
  for shape, count in left {
    if count > 0 and @outlooks[shape].next_start[from] is some(start) {
      pieces.push(Piece { shape, start })
      earliest_end = min(earliest_end, start + @shapes[shape].span)
    }
  }

  pieces.retain(piece => piece.start < earliest_end)

  // The order only affects speed. Waste no slot, and serve the shape with the least room to spare.
  pieces.sort_by(piece => (piece.start, @outlooks[piece.shape].capacity[from] - left[piece.shape]))
  pieces
}
