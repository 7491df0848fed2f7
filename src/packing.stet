// Fits shapes into a strip of slots without overlap. The strip is all of a panel's free slots, laid
// end to end. The packer knows nothing of loads, phases or rows, and it's exact: it only gives up
// when no arrangement exists.
part proofs/packing

import ./prices { PieceCounts, Price, Prices }
import ./seating { Seating }

// Something that takes `span` consecutive slots. `starts` says, for each slot of the strip, whether
// it may begin there, and is false wherever it would run off the end.
pub data Shape { span: Int, starts: List<Bool> }

// A shape, by its index, and the slot where it begins.
pub data Piece { shape: Int, start: Int }

// The most entries that one of a search's memories may hold.
pub type MemoryLimit = Int where 1 <= it

// An entry has a count for each shape. A job has fewer than this many, unless it has restrictions.
const usual_shape_count = 40

// Lowers a limit where entries are longer than usual, so that they take no more memory in all.
pub fn limit_for(shape_count: Int, usual: MemoryLimit) -> MemoryLimit {
  claim result <= usual

  if shape_count <= usual_shape_count { return usual }
  max(usual / shape_count.ceil_div(usual_shape_count), 1)
}

pub type Packer {
  pub readonly shapes: List<Shape>,
  pub readonly slot_count: Int,
  outlooks: List<Outlook>,  // One for each shape.
  seating: Seating?,        // It has one if it looks for crowding.

  // For some counts of each shape, the first slot from which they're known not to fit. It stays
  // true from one call to the next. Until it fills up, the time is polynomial for a given set of
  // shapes.
  dead_ends: Map<List<Int>, Int>,
  known_to_fit: Set<List<Int>>,
  max_remembered: MemoryLimit,
}
  claim are_shapes(@shapes, @slot_count)
  claim @outlooks.size == @shapes.size
    and every i, outlook in @outlooks { outlook.describes(@shapes[i], @shapes, @slot_count) }

  claim every counts, from in @dead_ends { not can_pack(@shapes, @slot_count, from, counts) }

  // However long it's used, its memory stays within the limit.
  claim @dead_ends.size <= @max_remembered and @known_to_fit.size <= @max_remembered

// What the rest of the strip offers one shape. The first two lists are indexed by slot, and have an
// entry for the strip's end too.
data Outlook {
  next_start: List<Int?>,
  capacity: List<Int>,  // How many fit from that slot on, if nothing else is placed.
  // The shapes that cover a place for this one wherever they go, itself included.
  rivals: List<Int>,
}

// `max_remembered` only trades memory for speed. An entry takes about 200 bytes.
//
// Looking for crowding makes each step slower, and only pays if breakers are restricted.
pub fn Packer.new(
  slot_count: Int,
  take shapes: List<Shape>,
  max_remembered: MemoryLimit = 2_000_000,
  looks_for_crowding: Bool = false,
) -> Packer {
  proved require are_shapes(shapes, slot_count)
  claim result.shapes == old shapes and result.slot_count == slot_count

  outlooks = shapes.map(shape => outlook_for(shape, shapes))
  seating: Seating? = if looks_for_crowding { Seating.new(shapes, slot_count) } else { none }
  Packer {
    max_remembered: limit_for(shapes.size, max_remembered),
    shapes,
    slot_count,
    outlooks,
    seating,
    dead_ends: Map(),
    known_to_fit: Set(),
  }
}

fn outlook_for(shape: Shape, shapes: [Shape]) -> Outlook {
  proved require are_shapes(shapes, shape.starts.size) and shape.is_within(shape.starts.size)
  claim result.describes(shape, shapes, shape.starts.size)

  slot_count = shape.starts.size
  var next_start = List<Int?>.filled(slot_count + 1, none)
  var capacity = List.filled(slot_count + 1, 0)
  for slot in reverse 0..slot_count {
    // The capacity never rises along the strip, and falls by one at most within a span.
    invariant capacity[slot_count] == 0 and every i in slot..=slot_count {
      every j in i..=slot_count {
        capacity[j] <= capacity[i] and (j > i + shape.span or capacity[i] <= capacity[j] + 1)
      }
    }

    can_start = shape.starts[slot]
    next_start[slot] = if can_start { slot } else { next_start[slot + 1] }
    capacity[slot] = if can_start { 1 + capacity[slot + shape.span] } else { capacity[slot + 1] }
  }

  var rivals = List<Int>()
  for index, other in shapes {
    invariant rivals.all_distinct(rival => rival)

    if always_covers(other, shape.span, next_start) { rivals.push(index) }
  }

  Outlook { next_start, capacity, rivals }
}

fn always_covers(shape: Shape, span: Int, next_start: [Int?]) -> Bool {
  for slot, can_start in shape.starts {
    covers = next_start[slot] is some(start) and start + span <= slot + shape.span
    if can_start and not covers { return false }
  }

  true
}

// Places `counts[i]` pieces of each shape i, or returns none if that's impossible.
pub fn Packer.pack(edit self, counts: [Int]) -> List<Piece>? {
  require counts.size == @shapes.size
  claim if result is none { not can_pack(@shapes, @slot_count, 0, counts) }
  claim if result is some(pieces) { are_allowed(pieces, @shapes) }

  var left = copy counts, pieces = List<Piece>()
  if @pack_from(0, edit left, edit pieces, () => {}) { pieces } else { none }
}

// Says whether `pack` would succeed, and is quicker for counts that it has seen. It calls
// `on_step` as it works, which can stop it by failing.
pub fn Packer.fits<E>(edit self, counts: [Int], on_step: fn() fails E) -> Bool {
  require counts.size == @shapes.size
  claim if succeeds and not result { not can_pack(@shapes, @slot_count, 0, counts) }

  if @known_to_fit.has(counts) { return true }
  var left = copy counts, pieces = List<Piece>()
  if not @pack_from(0, edit left, edit pieces, on_step) { return false }
  if @known_to_fit.size == @max_remembered { @known_to_fit.clear() }
  @known_to_fit.add(counts)
  true
}

// Adds the pieces that are `left`, at or after the slot `from`. If they don't fit, it returns false
// and leaves both lists as they were.
// allow(may-not-terminate): each call places one of the pieces that are left.
fn Packer.pack_from<E>(
  edit self,
  from: Int,
  edit left: List<Int>,
  edit pieces: List<Piece>,
  on_step: fn() fails E,
) -> Bool {
  proved require left.size == @shapes.size and 0 <= from <= @slot_count
  claim @shapes == old @shapes and @slot_count == old @slot_count
  claim if succeeds and are_allowed(old pieces, @shapes) { are_allowed(pieces, @shapes) }
  claim if succeeds and not result {
    left == old left and not can_pack(@shapes, @slot_count, from, left)
  }

  if left.all(count => count == 0) { return true }
  if not @may_fit(from, left) { return false }
  if @dead_ends.get(left) is some(dead_end) and dead_end <= from { return false }
  on_step()

  match @try_seating(from, left) {
    :crowded => return false
    :seated(rest) => {
      pieces.extend(rest)
      return true
    }
    :unsure => {}
  }

  firsts = @first_pieces(from, left)
  for tried, piece in firsts {
    invariant left == old left and @shapes == old @shapes and @slot_count == old @slot_count
    invariant if are_allowed(old pieces, @shapes) { are_allowed(pieces, @shapes) }
    invariant every first in firsts[..tried] { not can_follow(@shapes, @slot_count, first, left) }

    left[piece.shape] -= 1
    pieces.push(piece)
    if @pack_from(piece.start + @shapes[piece.shape].span, edit left, edit pieces, on_step) {
      return true
    }

    _ = pieces.pop()
    left[piece.shape] += 1
  }

  if @dead_ends.size == @max_remembered { forget_later_half(edit @dead_ends) }
  @dead_ends[left] = from
  false
}

// Keeps the dead ends that are earliest in the strip, since they took the longest to find.
fn forget_later_half(edit dead_ends: Map<List<Int>, Int>) {
  proved require dead_ends.size > 0
  claim dead_ends.size < (old dead_ends).size
  claim every counts, from in dead_ends { (old dead_ends).get(counts) == from }

  middle = dead_ends.values().sorted()[dead_ends.size / 2]
  dead_ends.retain((_, from) => from < middle)
}

// A quick test that everything which fits passes.
fn Packer.may_fit(self, from: Int, left: [Int]) -> Bool {
  proved require left.size == @shapes.size and 0 <= from <= @slot_count
  claim if can_pack(@shapes, @slot_count, from, left) { result }

  var slots_needed = 0
  for shape, count in left { slots_needed += count * @shapes[shape].span }

  proof spans_add_up(@shapes, @slot_count, from, left)
  prove every i, outlook in @outlooks {
    if can_pack(@shapes, @slot_count, from, left) {
      total_of(outlook.rivals, left) <= outlook.capacity[from]
    }
  } by {
    rivals_share_places(outlook, @shapes[i], @shapes, @slot_count, from, left)
  }

  slots_needed <= @slot_count - from
    and @outlooks.all(outlook => outlook.rivals.sum(rival => left[rival]) <= outlook.capacity[from])
}

type Verdict = crowded | seated(List<Piece>) | unsure

// Looks for some slots that are too few for the pieces that need them. Unlike `may_fit`, it finds
// them even if they're no one shape's places. That settles it if each piece takes one slot.
fn Packer.try_seating(edit self, from: Int, left: [Int]) -> Verdict {
  proved require left.size == @shapes.size and 0 <= from <= @slot_count
  claim identical(self, Packer { ..old self, seating: @seating })
  claim if result is :crowded { not can_pack(@shapes, @slot_count, from, left) }
  claim if result is :seated(pieces) { are_allowed(pieces, @shapes) }

  edit seating = @seating else return :unsure
  if seating.seat_all(from, left) is some(full) {
    return if @are_too_few(full, from, left) { :crowded } else { :unsure }
  }

  pieces = seating.pieces() else return :unsure
  if pieces.all(piece => @shapes[piece.shape].starts[piece.start]) {
    :seated(pieces)
  } else {
    :unsure
  }
}

fn Packer.are_too_few(self, slots: [Int], from: Int, left: [Int]) -> Bool {
  proved require left.size == @shapes.size and 0 <= from <= @slot_count
  claim if result {
    not (PieceCounts { by_shape: left }).fit(@shapes, @slot_count, from)
  }

  var by_slot = List<Price>.filled(@slot_count, 0)
  for slot in slots { by_slot[slot] = 1 }
  prices = @prices(by_slot, from)
  prices.cost(left) > prices.total
}

pub fn Packer.prices(self, by_slot: [Price], from: Int) -> Prices {
  require by_slot.size == @slot_count and 0 <= from <= @slot_count
  claim result.are_for(@shapes, @slot_count, from)

  Prices.new(by_slot, @shapes, from)
}

// Returns the pieces that are worth trying first. Any arrangement still works with its first piece
// moved as early as it can go, or with a later piece moved into the empty slots before that one. So
// a piece is only tried at its earliest start, and not if another would fit in front of it.
fn Packer.first_pieces(self, from: Int, left: [Int]) -> List<Piece> {
  proved require left.size == @shapes.size and 0 <= from <= @slot_count
  proved require any count in left { count != 0 }
  claim every piece in result { is_open(@shapes, piece, from, left) }
  claim if can_pack(@shapes, @slot_count, from, left) {
    any piece in result { can_follow(@shapes, @slot_count, piece, left) }
  }

  var pieces = List<Piece>(), earliest_end = @slot_count
  for shape, count in left {
    invariant if pieces.is_empty() { earliest_end == @slot_count }

    if count > 0 and @outlooks[shape].next_start[from] is some(start) {
      pieces.push(Piece { shape, start })
      earliest_end = min(earliest_end, start + @shapes[shape].span)
    }
  }

  proof an_earliest_piece_will_do(@shapes, @slot_count, pieces, from, left, earliest_end)
  pieces.retain(piece => piece.start < earliest_end)
  pieces = @without_those_that_give_way(pieces, proof_only(from), proof_only(left))

  // The order only affects speed. Waste no slot, and serve the shape with the least room to spare.
  pieces.sort_by(piece => (piece.start, @outlooks[piece.shape].capacity[from] - left[piece.shape]))
  pieces
}

// Leaves out each piece that gives way to another. Without this, breakers that are each kept to a
// different number of top rows would be tried in every order.
fn Packer.without_those_that_give_way(
  self,
  pieces: [Piece],
  from: ProofOnly<Int>,
  left: ProofOnly<List<Int>>,
) -> List<Piece> {
  proved require every piece in pieces { is_open(@shapes, piece, from, left) }
  claim every piece in result { is_open(@shapes, piece, from, left) }
  claim if has_a_first(pieces, @shapes, @slot_count, left) {
    has_a_first(result, @shapes, @slot_count, left)
  }

  var kept = List<Piece>()
  for done, piece in pieces {
    invariant every each in kept { is_open(@shapes, each, from, left) }
    invariant if has_a_first(pieces[..done], @shapes, @slot_count, left) {
      has_a_first(kept, @shapes, @slot_count, left)
    }

    // Whichever of two pieces is left out, the other will do in its place.
    prove every other in kept {
      (if @gives_way(piece, other) and can_follow(@shapes, @slot_count, piece, left) {
        can_follow(@shapes, @slot_count, other, left)
      })
        and if @gives_way(other, piece) and can_follow(@shapes, @slot_count, other, left) {
          can_follow(@shapes, @slot_count, piece, left)
        }
    } by {
      @giving_way_loses_nothing(piece, other, from, left)
      @giving_way_loses_nothing(other, piece, from, left)
    }

    if kept.any(other => @gives_way(piece, other)) { continue }
    kept.retain(other => not @gives_way(other, piece))
    kept.push(piece)
  }

  kept
}

// A piece gives way to one that wants the same slots, if it could go wherever else that one could.
// In any arrangement where it has those slots, the two can change places.
fn Packer.gives_way(self, piece: Piece, other: Piece) -> Bool {
  piece.start == other.start
    and @shapes[piece.shape].span == @shapes[other.shape].span
    and @outlooks[piece.shape].rivals.has(other.shape)
}

// Whether the pieces that are `left` have an arrangement from the slot `from` on, which it finds by
// trying every piece in every place.
pub spec fn can_pack(shapes: [Shape], slot_count: Int, from: Int, left: [Int]) -> Bool {
  opaque

  decreases max(slot_count - from, 0)

  (every count in left { count == 0 }) or any shape in 0..shapes.size {
    any start in from..slot_count {
      shape < left.size
        and left[shape] > 0
        and shapes[shape].allows(start)
        and can_pack(shapes, slot_count, start + shapes[shape].span, less_one(left, shape))
    }
  }
}

pub spec fn less_one(counts: [Int], shape: Int) -> [Int] {
  require 0 <= shape < counts.size

  counts.with_item_at(shape, counts[shape] - 1)
}

pub spec fn Shape.allows(self, start: Int) -> Bool {
  @span >= 1 and 0 <= start < @starts.size and @starts[start]
}

pub spec fn are_allowed(pieces: [Piece], shapes: [Shape]) -> Bool {
  every piece in pieces {
    0 <= piece.shape < shapes.size and shapes[piece.shape].allows(piece.start)
  }
}

pub spec fn Shape.is_within(self, slot_count: Int) -> Bool {
  @span >= 1 and @starts.size == slot_count and every start in 0..slot_count {
    if @starts[start] { start + @span <= slot_count }
  }
}

// The limits are only those of any list's size.
pub spec fn are_shapes(shapes: [Shape], slot_count: Int) -> Bool {
  0 <= slot_count <= 1 << 56
    and shapes.size <= 1 << 56
    and every shape in shapes { shape.is_within(slot_count) }
}

// The part of a packer that never changes: its strip's length, and the shapes that go in it.
pub spec data Strip { shapes: List<Shape>, slot_count: Int }

pub spec fn Packer.strip(self) -> Strip { Strip { shapes: @shapes, slot_count: @slot_count } }
