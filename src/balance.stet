// Finds the choices with the smallest gap, by depth-first searches that skip only what can't beat
// the best answer so far. There's a search for each Order. They take turns and share that answer,
// and the first to finish has shown that nothing beats it.
import ./bound { Bound }
import ./choices { ByPhase, Item }
import ./orders { Order }
import ./packing { Packer }
import ./tally { Tally }

// These only affect speed and memory. Tests shrink them, so that a small job runs like a long one.
pub data Tuning { first_turn_steps: Int = 2000, max_remembered: Int = 1_000_000 }

pub data Best {
  gap: Int,
  shapes: List<Int>? = none,  // One for each new breaker, once the starting gap has been beaten.
}

type Budget { steps_left: Int }
data OutOfSteps {}

fn Budget.spend(edit self) {
  if @steps_left == 0 { fail OutOfSteps {} }
  @steps_left -= 1
}

type Search {
  start: Tally,
  items: List<Item>,  // In the order that they're decided.
  singles_from: Int,  // The depth from which only singles are left.
  bound: Bound,
  finished: Set<State>,  // Nothing that follows from these can beat the best answer.
  max_remembered: Int,
}

// The choices on the way to where a search is, and how much further it may go.
type Turn {
  shapes: List<Int>,  // For each breaker, its chosen shape, or its item's if it's undecided.
  demand: List<Int>,  // How many tandems and multipoles have each shape.
  budget: Budget,
}

// All that the rest of a search depends on.
data State { depth: Int, loads: ByPhase, room: ByPhase, demand: List<Int> }

// Looks for the smallest gap below `gap`. Returns the best answer that it finds within `max_steps`,
// and whether it has shown that none is better.
pub fn improve(
  gap: Int,
  start: Tally,
  items: [Item],
  edit packer: Packer,
  max_steps: Int?,
  tuning: Tuning = Tuning {},
) -> (Best, Bool) {
  claim if max_steps is none { result.1 }

  var searches = Order.all.map(order => Search.new(start, order.sort(items), tuning))
  var best = Best { gap }, turn_steps = tuning.first_turn_steps, steps_used = 0
  loop {
    for edit search in searches {
      steps = min(turn_steps, max_steps.map(limit => limit - steps_used) else turn_steps)
      if search.take_turn(steps, edit packer, edit best) { return (best, true) }
      steps_used += steps
      if steps_used == max_steps { return (best, false) }
    }

    turn_steps *= 2
  }
}

fn Search.new(start: Tally, items: [Item], tuning: Tuning) -> Search {
  Search {
    start,
    items: copy items,
    singles_from: (items.find_last_where(item => not item.is_single) else -1) + 1,
    bound: Bound.new(start, items),
    finished: Set(),
    max_remembered: tuning.max_remembered,
  }
}

// Returns true if the search finished. Each turn starts from the top, and skips what's finished.
fn Search.take_turn(edit self, steps: Int, edit packer: Packer, edit best: Best) -> Bool {
  var turn = Turn.new(@items, packer.shapes.size, steps)
  @decide(0, @start, edit turn, edit packer, edit best) catch OutOfSteps {} { return false }
  true
}

// Tries each choice for the item at `depth`, and for all that follow it.
// allow(may-not-terminate): each call decides one more item.
fn Search.decide(
  edit self,
  depth: Int,
  tally: Tally,
  edit turn: Turn,
  edit packer: Packer,
  edit best: Best,
) fails OutOfSteps {
  if depth == @items.size {
    if tally.gap() < best.gap { best = Best { gap: tally.gap(), shapes: turn.shapes } }
    return
  }

  state = @state(depth, tally, turn.demand)
  if @finished.has(state) { return }
  turn.budget.spend()

  item = copy @items[depth]
  for choice in item.choices.sorted_by(choice => tally.with_effect(choice.effect).unevenness()) {
    next = tally.with_effect(choice.effect)
    if next.room.any(room => room < 0) { continue }
    if not @bound.allows(depth + 1, next, best.gap - 1) { continue }

    turn.set_shape(item, choice.shape)
    if item.is_single or packer.fits(turn.demand, () => turn.budget.spend()) {
      @decide(depth + 1, next, edit turn, edit packer, edit best)
    }

    turn.set_shape(item, item.shape)
  }

  if @finished.size == @max_remembered { @finished.clear() }
  @finished.add(state)
}

// Leaves out what no longer matters, so that more paths lead to the same state.
fn Search.state(self, depth: Int, tally: Tally, demand: [Int]) -> State {
  var room = tally.room
  for edit slots in room { slots = min(slots, @items.size - depth) }

  State {
    depth,
    loads: tally.loads,
    room,
    demand: if depth < @singles_from { copy demand } else { [] },
  }
}

fn Turn.new(items: [Item], shape_count: Int, steps: Int) -> Turn {
  var shapes = List.filled(items.size, 0), demand = List.filled(shape_count, 0)
  for item in items {
    shapes[item.index] = item.shape
    if not item.is_single { demand[item.shape] += 1 }
  }

  Turn { shapes, demand, budget: Budget { steps_left: steps } }
}

fn Turn.set_shape(edit self, item: Item, shape: Int) {
  if not item.is_single {
    @demand[@shapes[item.index]] -= 1
    @demand[shape] += 1
  }

  @shapes[item.index] = shape
}
