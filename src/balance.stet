// Finds the choices with the smallest gap, by depth-first searches that skip only what can't beat
// the best answer so far. There's a search for each Order. They take turns and share that answer,
// and the first to finish has shown that nothing beats it.
import arrays
import ./bound { Bound }
import ./choices { ByPhase, Item }
import ./orders { Order }
import ./packing { Packer }
import ./tally { Tally }

// These only affect speed and memory.
const first_turn_steps = 2000
const max_remembered = 1_000_000

// A shape for each new breaker, in the job's order, and the gap that they leave.
pub data Plan { shapes: List<Int>, gap: Int }

// What the searches share.
type Progress { packer: Packer, best: Plan? = none, steps_left: Int = 0 }

type Search {
  items: List<Item>,  // In the order that they're decided.
  bound: Bound,
  shapes: List<Int>,     // For each breaker, its chosen shape, or its item's if it's undecided.
  demand: List<Int>,     // How many tandems and multipoles have each shape.
  finished: Set<State>,  // Nothing that follows from these can beat the best plan.
  singles_from: Int,     // The depth from which only singles are left.
}

// All that the rest of a search depends on.
data State { depth: Int, loads: ByPhase, room: ByPhase, demand: List<Int> }

// Returns the best plan that it finds within `max_steps`, and whether it has shown that none is
// better. The items have to fit.
pub fn best_plan(start: Tally, items: [Item], packer: Packer, max_steps: Int?) -> (Plan, Bool) {
  claim if max_steps is none { result.1 }

  var searches = Order.all.map(order => Search.new(start, items, order, packer.shapes.size))
  var progress = Progress { packer }, turn_steps = first_turn_steps, steps_used = 0
  loop {
    for edit search in searches {
      steps = if max_steps is some(limit) {
        min(turn_steps, limit - steps_used)
      } else {
        turn_steps
      }

      progress.steps_left = steps
      is_finished = search.decide(0, start, edit progress)
      steps_used += steps
      if is_finished or steps_used == max_steps {
        return (progress.best else panic("items that fit have a plan"), is_finished)
      }
    }

    turn_steps *= 2
  }
}

fn Search.new(start: Tally, items: [Item], order: Order, shape_count: Int) -> Search {
  var demand = List.filled(shape_count, 0)
  for item in items {
    if not item.is_single { demand[item.shape] += 1 }
  }

  ordered = order.sort(items)
  Search {
    items: ordered,
    bound: Bound.new(start, ordered),
    shapes: items.map(item => item.shape),
    demand,
    finished: Set(),
    singles_from: (ordered.find_last_where(item => not item.is_single) else -1) + 1,
  }
}

// Tries each choice for the item at `depth`, and for all that follow it. Returns false if the
// turn's steps ran out first.
// allow(may-not-terminate): each call decides one more item.
fn Search.decide(edit self, depth: Int, tally: Tally, edit progress: Progress) -> Bool {
  if depth == @items.size {
    if progress.best is some(best) and best.gap <= tally.gap() { return true }
    progress.best = Plan { shapes: @shapes, gap: tally.gap() }
    return true
  }

  state = @state(depth, tally)
  if @finished.has(state) { return true }

  // The first plan is free, so that running out of steps never looks like running out of room.
  if progress.best is not none {
    if progress.steps_left == 0 { return false }
    progress.steps_left -= 1
  }

  item = copy @items[depth]
  for choice in item.choices.sorted_by(choice => tally.with_effect(choice.effect).unevenness()) {
    next = tally.with_effect(choice.effect)
    if next.room.any(room => room < 0) { continue }
    if progress.best is some(best) and not @bound.allows(depth + 1, next, best.gap - 1) { continue }

    @set_shape(item, choice.shape)
    fits = item.is_single or progress.packer.fits(@demand)
    is_finished = not fits or @decide(depth + 1, next, edit progress)
    @set_shape(item, item.shape)
    if not is_finished { return false }
  }

  if @finished.size == max_remembered { @finished.clear() }
  @finished.add(state)
  true
}

// Leaves out what no longer matters, so that more paths lead to the same state.
fn Search.state(self, depth: Int, tally: Tally) -> State {
  State {
    depth,
    loads: tally.loads,
    room: arrays.map(tally.room, room => min(room, @items.size - depth)),
    demand: if depth < @singles_from { @demand } else { [] },
  }
}

fn Search.set_shape(edit self, item: Item, shape: Int) {
  if not item.is_single {
    @demand[@shapes[item.index]] -= 1
    @demand[shape] += 1
  }

  @shapes[item.index] = shape
}
