// Finds the choices with the smallest gap, by a depth-first search that skips only what can't beat
// the best answer so far.
import ./bound { Bound }
import ./choices { Item }
import ./packing { Packer }
import ./tally { Tally }

// A shape for each new breaker, in the job's order, and the gap that they leave.
pub data Plan { shapes: List<Int>, gap: Int }

type Search {
  items: List<Item>,  // In the order that they're decided.
  bound: Bound,
  shapes: List<Int>,  // For each breaker, its chosen shape, or its item's if it's undecided.
  demand: List<Int>,  // How many tandems and multipoles have each shape.
  best: Plan?,
}

// Returns the best plan, or none if the items don't fit.
pub fn best_plan(start: Tally, items: [Item], edit packer: Packer) -> Plan? {
  var demand = packer.shapes.map(_ => 0)
  for item in items {
    if not item.is_single { demand[item.shape] += 1 }
  }

  ordered = items.sorted_by(item => (item.is_single, -item.load()))
  var search = Search {
    items: ordered,
    bound: Bound.new(start, ordered),
    shapes: items.map(item => item.shape),
    demand,
    best: none,
  }

  search.decide(0, start, edit packer)
  search.best
}

// Tries each choice for the item at `depth`, and for all that follow it.
// allow(may-not-terminate): each call decides one more item.
fn Search.decide(edit self, depth: Int, tally: Tally, edit packer: Packer) {
  if depth == @items.size {
    if @best is some(best) and best.gap <= tally.gap() { return }
    @best = Plan { shapes: @shapes, gap: tally.gap() }
    return
  }

  item = copy @items[depth]
  for choice in item.choices.sorted_by(choice => tally.with_effect(choice.effect).unevenness()) {
    next = tally.with_effect(choice.effect)
    if next.room.any(room => room < 0) { continue }
    if @best is some(best) and not @bound.allows(depth + 1, next, best.gap - 1) { continue }

    @set_shape(item, choice.shape)
    if item.is_single or packer.pack(@demand) is not none { @decide(depth + 1, next, edit packer) }
    @set_shape(item, item.shape)
  }
}

fn Search.set_shape(edit self, item: Item, shape: Int) {
  if not item.is_single {
    @demand[@shapes[item.index]] -= 1
    @demand[shape] += 1
  }

  @shapes[item.index] = shape
}
