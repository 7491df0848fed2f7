// Gives poles a slot each, moving others aside where that helps, as if a breaker's poles weren't
// linked. That's a bipartite matching. It shows which slots are in short supply.
//
// Nothing here is proved. What it suggests is checked by its callers.
import ./packing { Piece, Shape }

// One of a shape's slots, counting from 0 at its top.
pub data Pole { shape: Int, offset: Int }

pub type Seating {
  spans: List<Int>,
  starts: List<List<Int>>,  // For each shape, the slots where it may begin.
  holders: List<Pole?>,     // One for each slot.
}

pub fn Seating.new(shapes: [Shape], slot_count: Int) -> Seating {
  slots = List.filled_by(slot_count, slot => Int(slot))
  Seating {
    spans: shapes.map(shape => shape.span),
    starts: shapes.map(shape => slots.filter(slot => shape.starts[slot])),
    holders: List.filled(slot_count, none),
  }
}

// Seats just the poles of `counts[i]` pieces of each shape i, from the slot `from` on. If it can't,
// it returns some slots that are too few for the poles that have nowhere else to go. It's quickest
// when little has changed since the last call.
pub fn Seating.seat_all(edit self, from: Int, counts: [Int]) -> List<Int>? {
  most_poles = @spans.max() else return none
  var seated = List.filled(counts.size * most_poles, 0)
  for slot, edit holder in @holders {
    pole = holder else continue
    edit count = seated[pole.shape * most_poles + pole.offset]
    if slot >= from and count < counts[pole.shape] { count += 1 } else { holder = none }
  }

  for shape, count in counts {
    for offset in 0..@spans[shape] {
      for _ in seated[shape * most_poles + offset]..count {
        if @seat(Pole { shape, offset }, slot => slot >= from) is some(full) { return full }
      }
    }
  }

  none
}

// Returns the pieces that are seated, or none if some have several poles, which may be far apart.
pub fn Seating.pieces(self) -> List<Piece>? {
  var pieces = List<Piece>()
  for slot, holder in @holders {
    pole = holder else continue
    if @spans[pole.shape] > 1 { return none }
    pieces.push(Piece { shape: pole.shape, start: slot })
  }

  pieces
}

// Seats one more pole, using only the slots that are open. If it can't, it changes nothing, and
// returns the slots that it tried: their poles have nowhere else to go.
pub fn Seating.seat(edit self, pole: Pole, is_open: fn(Int) -> Bool) -> List<Int>? {
  var tried = Set<Pole>(), full = List<Int>()
  if @make_room(pole, is_open, edit tried, edit full) { none } else { full }
}

// allow(may-not-terminate): each call that goes deeper adds a pole to `tried`.
fn Seating.make_room(
  edit self,
  pole: Pole,
  is_open: fn(Int) -> Bool,
  edit tried: Set<Pole>,
  edit full: List<Int>,
) -> Bool {
  if tried.has(pole) { return false }
  empty = @starts[pole.shape].find_last_where(
    start => @holders[start + pole.offset] is none and is_open(start + pole.offset)
  )
  if empty is some(at) {
    @holders[@starts[pole.shape][at] + pole.offset] = pole
    return true
  }

  tried.add(pole)
  for at in 0..@starts[pole.shape].size {
    slot = @starts[pole.shape][at] + pole.offset
    if not is_open(slot) { continue }
    if @holders[slot] is some(holder) and not @make_room(holder, is_open, edit tried, edit full) {
      full.push(slot)
      continue
    }

    @holders[slot] = pole
    return true
  }

  false
}
