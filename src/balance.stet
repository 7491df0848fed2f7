// Finds the choices with the smallest gap, by depth-first searches that skip only what can't beat
// the best answer so far. There's a search for each Order. They take turns and share that answer,
// and the first to finish has shown that nothing beats it.
part proofs/balance

import ./bound { Bound }
import ./choices { ByPhase, Choice, Item, are_numbered, are_sound, no_choice }
import ./orders { Order }
import ./packing { MemoryLimit, Packer, Row, are_shapes, can_pack }
import ./panel { PhaseCount }
import ./plans { Plan }
import ./spots { Spot }
import ./tally { Tally, gap_between }

// These only affect speed and memory. Tests shrink them, so that a small job runs like a long one.
pub data Tuning { first_turn_steps: Int = 2000, max_remembered: MemoryLimit = 1_000_000 }

pub data Best {
  gap: Int,
  shapes: List<Int>? = none,  // One for each new breaker, once the starting gap has been beaten.
}

type Budget { steps_left: Int }
data OutOfSteps {}

fn Budget.spend(edit self) {
  if @steps_left == 0 { fail OutOfSteps {} }
  @steps_left -= 1
}

type Search {
  start: Tally,
  items: List<Item>,  // In the order that they're decided.
  singles_from: Int,  // The depth from which only singles are left.
  bound: Bound,
  finished: Set<State>,  // Nothing that follows from these can beat the best answer.
  max_remembered: MemoryLimit,
}
  claim @bound.items == @items
    and @bound.start == @start
    and @bound.expects(0, @start)
    and are_distinct(@items)
  claim 0 <= @singles_from and every depth in @singles_from..@items.size { @items[depth].is_single }

  // However long it runs, its memory stays within the limit.
  claim @finished.size <= @max_remembered

// The choices on the way to where a search is, and how much further it may go.
type Turn {
  shapes: List<Int>,  // For each breaker, its chosen shape, or its item's if it's undecided.
  demand: List<Int>,  // How many tandems and multipoles have each shape.
  budget: Budget,
}

// All that the rest of a search depends on.
data State { depth: Int, loads: ByPhase, room: ByPhase, demand: List<Int> }

// Looks for the smallest gap below `gap`. Returns the best answer that it finds within `max_steps`,
// and whether it has shown that none is better.
pub fn improve(
  gap: Int,
  start: Tally,
  items: [Item],
  edit packer: Packer,
  max_steps: Int?,
  tuning: Tuning = Tuning {},
) -> (Best, Bool) {
  proved require are_numbered(items) and start.is_start_for(items)
  spec row = (old packer).row()
  claim packer.row() == row
  claim if max_steps is none { result.1 }
  claim if result.0.shapes is none {
    result.0.gap == gap
  } else {
    result.0.is_reached(items, start)
  }

  claim if result.1 {
    every plan: Plan {
      if plan.is_possible(items, start, row) { plan.gap(items, 0, start) >= result.0.gap }
    }
  }

  var searches = Order.all.map(order => Search.new(start, items, order, tuning))
  var best = Best { gap }, turn_steps = tuning.first_turn_steps, steps_used = 0
  loop {
    invariant packer.row() == row
    invariant if best.shapes is none { best.gap == gap } else { best.is_reached(items, start) }
    invariant every each in searches {
      each.is_for(items, start) and each.remembers_rightly(best.gap, row)
    }

    for at in 0..searches.size {
      invariant packer.row() == row
      invariant if best.shapes is none { best.gap == gap } else { best.is_reached(items, start) }
      invariant every each in searches {
        each.is_for(items, start) and each.remembers_rightly(best.gap, row)
      }

      steps = min(turn_steps, max_steps.map(limit => limit - steps_used) else turn_steps)
      spec (before, gap_before) = (searches, best.gap)
      has_finished = searches[at].take_turn(steps, edit packer, edit best)
      proof best.is_reached_in_any_order(items, searches[at].items, start)
      if has_finished {
        proof none_is_below(best.gap, items, searches[at].items, start, row)
        return (best, true)
      }

      prove every each in before { each.remembers_rightly(best.gap, row) } by {
        each.remembers_for_less(gap_before, best.gap, row)
      }

      steps_used += steps
      if steps_used == max_steps { return (best, false) }
    }

    turn_steps *= 2
  }
}

fn Search.new(start: Tally, items: [Item], order: Order, tuning: Tuning) -> Search {
  proved require are_numbered(items) and start.is_start_for(items)
  claim result.is_for(items, start) and result.finished.is_empty()

  sorted = order.sort(items)
  Search {
    start,
    singles_from: (sorted.find_last_where(item => not item.is_single) else -1) + 1,
    bound: Bound.new(start, sorted),
    items: sorted,
    finished: Set(),
    max_remembered: tuning.max_remembered,
  }
}

// Returns true if the search finished. Each turn starts from the top, and skips what's finished.
fn Search.take_turn(edit self, steps: Int, edit packer: Packer, edit best: Best) -> Bool {
  spec row = (old packer).row()
  proved require @remembers_rightly(best.gap, packer.row())
  claim @items == old @items and @start == old @start and packer.row() == row
  claim best.gap <= (old best).gap and @remembers_rightly(best.gap, row)
  claim best == old best or best.is_reached(@items, @start)
  claim if result { has_none_below(best.gap, @items, @start, row) }

  var turn = Turn.new(@items, packer.shapes.size, steps)
  @decide(0, @start, edit turn, edit packer, edit best) catch OutOfSteps {} { return false }
  true
}

// Tries each choice for the item at `depth`, and for all that follow it.
// allow(may-not-terminate): each call decides one more item.
fn Search.decide(
  edit self,
  depth: Int,
  tally: Tally,
  edit turn: Turn,
  edit packer: Packer,
  edit best: Best,
) fails OutOfSteps {
  spec row = (old packer).row()
  spec demand = (old turn).demand
  proved require @bound.expects(depth, tally) and are_undecided(turn.shapes, @items, depth)
  proved require leads_to(turn.shapes, @items[..depth], @start, tally)
  proved require @remembers_rightly(best.gap, packer.row())
  claim identical(self, Search { ..old self, finished: @finished }) and packer.row() == row
  claim best.gap <= (old best).gap and @remembers_rightly(best.gap, row)
  claim best == old best or best.is_reached(@items, @start)
  claim if succeeds { turn.shapes == (old turn).shapes and turn.demand == demand }
  claim if succeeds { cannot_beat(best.gap, @items, depth, tally, demand, row) }

  if depth == @items.size {
    if tally.gap() < best.gap { best = Best { gap: tally.gap(), shapes: turn.shapes } }
    proof @remembers_for_less((old best).gap, best.gap, row)
    return
  }

  state = @state(depth, tally, turn.demand)
  proof state.loses_nothing(best.gap, @items, depth, tally, demand, row)
  if @finished.has(state) { return }
  turn.budget.spend()

  item = copy @items[depth]
  evenest_first = item.choices.sorted_by(choice => tally.with_effect(choice.effect).unevenness())
  for tried, choice in evenest_first {
    invariant turn.shapes == (old turn).shapes and turn.demand == demand
    invariant every each in evenest_first[..tried] {
      is_ruled_out(each, best.gap, @items, depth, tally, demand, row)
    }

    next = tally.with_effect(choice.effect)
    proof @bound.expects_next(depth, tally, choice, next)
    if next.room.all(room => room >= 0) and @bound.allows(depth + 1, next, best.gap - 1) {
      turn.set_shape(item, choice.shape)
      proof leads_on((old turn).shapes, @items, depth, @start, tally, choice, next)
      if item.is_single or packer.fits(turn.demand, () => turn.budget.spend()) {
        @decide(depth + 1, next, edit turn, edit packer, edit best)
      }

      turn.set_shape(item, item.shape)
    }

    proof rules_out(choice, best.gap, @items, depth, tally, next, demand, row)
  }

  proof all_are_ruled_out(best.gap, @items, depth, tally, demand, row)
  proof state.loses_nothing(best.gap, @items, depth, tally, demand, row)
  if @finished.size == @max_remembered { @finished.clear() }
  @finished.add(state)
}

// Leaves out what no longer matters, so that more paths lead to the same state.
fn Search.state(self, depth: Int, tally: Tally, demand: [Int]) -> State {
  proved require 0 <= depth <= @items.size
  claim result.stands_for(@items, depth, tally, demand)

  var room = tally.room
  for edit slots in room { slots = min(slots, @items.size - depth) }

  State {
    depth,
    loads: tally.loads,
    room,
    demand: if depth < @singles_from { copy demand } else { [] },
  }
}

fn Turn.new(items: [Item], shape_count: Int, steps: Int) -> Turn {
  proved require are_distinct(items)
  claim are_undecided(result.shapes, items, 0)
    and is_first_demand(result.demand, items, shape_count)

  var shapes = List.filled(items.size, 0), demand = List.filled(shape_count, 0)
  for item in items {
    shapes[item.index] = item.shape
    if not item.is_single { demand[item.shape] += 1 }
  }

  Turn { shapes, demand, budget: Budget { steps_left: steps } }
}

fn Turn.set_shape(edit self, item: Item, shape: Int) {
  claim 0 <= item.index < (old @shapes).size
    and @shapes == (old @shapes).with_item_at(item.index, shape)
  claim @demand == moved(old @demand, item, (old @shapes)[item.index], shape)

  if not item.is_single {
    @demand[@shapes[item.index]] -= 1
    @demand[shape] += 1
  }

  @shapes[item.index] = shape
}

// The answer's shapes make a choice for each item, and its gap is the one that they end with.
pub spec fn Best.is_reached(self, items: [Item], start: Tally) -> Bool {
  opaque

  @shapes is some(shapes)
    and (every item in items { item.choice_in(shapes) is not none })
    and @gap == gap_between(
      start.phase_count,
      load_after(shapes, items, start, 0),
      load_after(shapes, items, start, 1),
      load_after(shapes, items, start, 2),
    )
}

pub spec fn load_after(shapes: [Int], items: [Item], start: Tally, phase: Int) -> Int {
  require 0 <= phase < 3

  start.loads[phase]
    + items.sum(item => (item.choice_in(shapes) else no_choice()).effect.loads[phase])
}
