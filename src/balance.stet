// Finds choices with a smaller gap than the best so far, by depth-first searches that skip only
// what can't beat it. There's a search for each Order that suits the job. They take turns, and the
// first to finish has shown that nothing beats it.
part proofs/balance

import ./auction { Auction }
import ./bound { Bound }
import ./caps { Cap, Limit, Side, are_kept }
import ./choices { ByPhase, Choice, Item, are_numbered, are_sound, no_choice }
import ./orders { Order }
import ./packing { MemoryLimit, Packer, Strip, are_shapes, can_pack }
import ./panel { Phase, PhaseCount }
import ./plans { Plan }
import ./prices { PieceCounts }
import ./setup { Setup }
import ./spots { Spot }
import ./tally { Tally, gap_between }

// These only affect speed and memory. Tests shrink them, so that a small job runs like a long one.
pub data Tuning {
  first_turn_steps: Int = 2000,
  max_remembered: MemoryLimit = 1_000_000,
  patience: Int = 200,  // How many steps a search spends below a point before it makes caps there.
}

// The index of a shape for each new breaker, and the gap that they give.
pub data Answer { gap: Int, shape_indexes: List<Int> }

pub type Outcome = found(Answer) | none_is_smaller | out_of_steps

// It keeps what its searches have learned from one call of `beat` to the next.
pub type Balancer {
  searches: List<Search>,
  pub readonly max_steps: Int?,
  first_turn_steps: Int,
  pub readonly items: ProofOnly<List<Item>>,
  pub readonly start: ProofOnly<Tally>,
}
  claim are_numbered(@items) and every search in @searches { search.is_for(@items, @start) }

type Budget { steps_left: Int }
data OutOfSteps {}

fn Budget.spend(edit self) {
  if @steps_left == 0 { fail OutOfSteps {} }
  @steps_left -= 1
}

type Search {
  start: Tally,
  items: List<Item>,  // In the order that they're decided.
  loose_from: Int,    // The depth from which only loose items are left.
  bound: Bound,
  phases: List<Phase>,   // One for each slot of the packer's strip.
  makes_caps: Bool,      // They only help if some breaker is restricted.
  caps: List<Cap> = [],  // The latest that were made.
  patience: Int,
  finished: Set<State>,  // Nothing that follows from these can beat the best answer.
  max_remembered: MemoryLimit,
  steps_used: Int = 0,
}
  claim @bound.items == @items
    and @bound.start == @start
    and @bound.expects(0, @start)
    and are_distinct(@items)
  claim 0 <= @loose_from and every depth in @loose_from..@items.size { @items[depth].is_loose }

  // However long it runs, its memory stays within the limit.
  claim @finished.size <= @max_remembered

// The choices on the way to where a search is, and how much further it may go.
type Turn {
  shape_indexes: List<Int>,  // For each breaker, its choice's shape, or its item's until then.
  demand: List<Int>,         // How many items have each shape, apart from the loose ones.
  budget: Budget,
}

// All that the rest of a search depends on.
data State { depth: Int, loads: ByPhase, room: ByPhase, demand: List<Int> }

// `max_steps` is for all the calls of `beat` together.
pub fn Balancer.new(setup: Setup, max_steps: Int?, tuning: Tuning = Tuning {}) -> Balancer {
  claim result.items == setup.items and result.start == setup.start
  claim result.max_steps == max_steps
  claim every gap: Int {
    every strip: Strip { result.remembers_rightly(gap, strip) }
  }

  Balancer {
    searches: orders.worth_trying(setup.items).map(order => Search.new(setup, order, tuning)),
    max_steps,
    first_turn_steps: tuning.first_turn_steps,
    items: proof_only(setup.items),
    start: proof_only(setup.start),
  }
}

// Looks for any answer below `gap`, which is no larger than in the last call. The limit only
// decides where the searches stop, so a higher one gives the same answers first.
pub fn Balancer.beat(edit self, gap: Int, edit packer: Packer) -> Outcome {
  spec strip = (old packer).strip()
  proved require @remembers_rightly(gap, packer.strip())
  claim identical(self, Balancer { ..old self, searches: @searches }) and packer.strip() == strip
  claim @remembers_rightly(gap, strip)
  claim if result is :found(answer) { answer.gap < gap and answer.is_reached(@items, @start) }
  claim if result is :out_of_steps { @max_steps is not none }
  claim if result is :none_is_smaller {
    every plan: Plan {
      if plan.is_possible(@items, @start, strip) { plan.gap(@items, 0, @start) >= gap }
    }
  }

  loop {
    invariant packer.strip() == strip and @remembers_rightly(gap, strip)
    invariant every search in @searches { search.is_for(@items, @start) }

    steps_used = @searches.sum(search => search.steps_used)
    at = @searches.find_min_by(search => search.steps_used) else panic("there's a search")

    // Each of a search's turns is a little longer than all of its others together.
    turn_steps = @first_turn_steps + @searches[at].steps_used
    steps = min(turn_steps, @max_steps.map(limit => limit - steps_used) else turn_steps)
    outcome = @searches[at].take_turn(steps, gap, edit packer)
    proof if outcome is :none_is_smaller {
      none_is_below(gap, @items, @searches[at].items, @start, strip)
    }

    if outcome is not :out_of_steps or steps_used + steps == @max_steps { return outcome }
  }
}

fn Search.new(setup: Setup, order: Order, tuning: Tuning) -> Search {
  claim result.is_for(setup.items, setup.start)
  claim result.finished.is_empty() and result.caps.is_empty()

  sorted = order.sort(setup.items)
  Search {
    start: setup.start,
    loose_from: (sorted.find_last_where(item => not item.is_loose) else -1) + 1,
    bound: Bound.new(setup.start, sorted),
    phases: setup.space.phases(),
    makes_caps: setup.is_restricted,
    patience: tuning.patience,
    items: sorted,
    finished: Set(),
    max_remembered: tuning.max_remembered,
  }
}

// Each turn starts from the top, and skips what's finished.
fn Search.take_turn(edit self, steps: Int, gap: Int, edit packer: Packer) -> Outcome {
  spec strip = (old packer).strip()
  proved require @remembers_rightly(gap, packer.strip())
  claim @items == old @items and @start == old @start and packer.strip() == strip
  claim @remembers_rightly(gap, strip)
  claim if result is :found(answer) { answer.gap < gap and answer.is_reached(@items, @start) }
  claim if result is :none_is_smaller { has_none_below(gap, @items, @start, strip) }

  var turn = Turn.new(@items, packer.shapes.size, steps)
  found = @decide(0, @start, gap, edit turn, edit packer) catch OutOfSteps {} {
    @steps_used += steps
    return :out_of_steps
  }

  @steps_used += steps - turn.budget.steps_left
  if found is some(answer) { :found(answer) } else { :none_is_smaller }
}

// Tries each choice for the item at `depth`, and for all that follow it, until it beats `gap`.
// allow(may-not-terminate): each call decides one more item.
fn Search.decide(
  edit self,
  depth: Int,
  tally: Tally,
  gap: Int,
  edit turn: Turn,
  edit packer: Packer,
) -> Answer? fails OutOfSteps {
  spec strip = (old packer).strip()
  spec demand = (old turn).demand
  proved require @bound.expects(depth, tally) and are_undecided(turn.shape_indexes, @items, depth)
  proved require leads_to(turn.shape_indexes, @items[..depth], @start, tally)
  proved require @remembers_rightly(gap, packer.strip())
  claim identical(self, Search { ..old self, finished: @finished, caps: @caps })
    and packer.strip() == strip
  claim @remembers_rightly(gap, strip)
  claim if succeeds and result is some(answer) {
    answer.gap < gap and answer.is_reached(@items, @start)
  }

  claim if succeeds and result is none {
    turn.shape_indexes == (old turn).shape_indexes
      and turn.demand == demand
      and cannot_beat(gap, @items, depth, tally, demand, strip)
  }

  if depth == @items.size {
    return if tally.gap() < gap {
      Answer { gap: tally.gap(), shape_indexes: turn.shape_indexes }
    } else {
      none
    }
  }

  state = @state(depth, tally, turn.demand)
  proof state.loses_nothing(gap, @items, depth, tally, demand, strip)
  if @finished.has(state) { return none }
  turn.budget.spend()

  steps_at_first = turn.budget.steps_left
  item = copy @items[depth]
  evenest_first = item.choices.sorted_by(choice => tally.with_effect(choice.effect).unevenness())
  for tried, choice in evenest_first {
    invariant turn.shape_indexes == (old turn).shape_indexes and turn.demand == demand
    invariant every each in evenest_first[..tried] {
      is_ruled_out(each, gap, @items, depth, tally, demand, strip)
    }

    if @makes_caps and steps_at_first - turn.budget.steps_left >= @patience {
      @caps = @caps_at(depth, tally, turn.shape_indexes, packer)
    }

    next = tally.with_effect(choice.effect)
    proof @bound.expects_next(depth, tally, choice, next)
    turn.set_shape(item, choice.shape)
    if next.room.all(room => room >= 0)
        and @may_beat(gap, depth + 1, next, turn.demand, proof_only(strip)) {
      proof leads_on((old turn).shape_indexes, @items, depth, @start, tally, choice, next)
      if item.is_loose or packer.fits(turn.demand, () => turn.budget.spend()) {
        if @decide(depth + 1, next, gap, edit turn, edit packer) is some(answer) { return answer }
      }
    }

    turn.set_shape(item, item.shape)
    proof rules_out(choice, gap, @items, depth, tally, next, demand, strip)
  }

  proof all_are_ruled_out(gap, @items, depth, tally, demand, strip)
  if @finished.size >= packing.limit_for(packer.shapes.size, @max_remembered) {
    forget_deeper_half(edit @finished)
  }

  @finished.add(state)
  none
}

fn Search.may_beat(
  self,
  gap: Int,
  depth: Int,
  tally: Tally,
  demand: [Int],
  strip: ProofOnly<Strip>,
) -> Bool {
  proved require @bound.expects(depth, tally) and are_caps(@caps, @items, strip)
  claim result or cannot_beat(gap, @items, depth, tally, demand, strip)

  limits = @caps.map(cap => cap.limit(depth, demand))
  proof open_plans_keep_limits(@caps, limits, @items, depth, demand, strip)
  @bound.allows(depth, tally, gap - 1, limits)
}

// Makes a cap for each side of each phase. That takes as long as many steps, so it's only done
// where the search has been slow.
fn Search.caps_at(
  self,
  depth: Int,
  tally: Tally,
  shape_indexes: [Int],
  packer: Packer,
) -> List<Cap> {
  claim are_caps(result, @items, packer.strip())

  var made = List<Cap>()
  if depth >= @loose_from { return made }

  sale = Auction.new(@phases, packer.shapes, @items, depth, shape_indexes)
  for phase in Phase.all[..tally.phase_count] {
    short_of_mean = @bound.final_load / tally.phase_count - tally.loads[Int(phase)]
    for side in Side.all {
      (gauge, by_slot) = sale.hold(phase, side, short_of_mean)
      made.push(Cap.new(gauge, packer.prices(by_slot, 0), @items))
    }
  }

  made
}

// Keeps the states that are nearest the top. They took the longest to finish, and the next turn
// needs them to find its way back to where this one ends.
fn forget_deeper_half(edit finished: Set<State>) {
  proved require finished.size > 0
  claim finished.size < (old finished).size and (old finished).has_all(finished)

  middle = finished.map(state => state.depth).sorted()[finished.size / 2]
  finished.retain(state => state.depth < middle)
}

// Leaves out what no longer matters, so that more paths lead to the same state.
fn Search.state(self, depth: Int, tally: Tally, demand: [Int]) -> State {
  proved require 0 <= depth <= @items.size
  claim result.stands_for(@items, depth, tally, demand)

  var room = tally.room
  for edit slots in room { slots = min(slots, @items.size - depth) }

  State {
    depth,
    loads: tally.loads,
    room,
    demand: if depth < @loose_from { copy demand } else { [] },
  }
}

fn Turn.new(items: [Item], shape_count: Int, steps: Int) -> Turn {
  proved require are_distinct(items)
  claim are_undecided(result.shape_indexes, items, 0)
    and is_first_demand(result.demand, items, shape_count)

  var shape_indexes = List.filled(items.size, 0), demand = List.filled(shape_count, 0)
  for item in items {
    shape_indexes[item.index] = item.shape
    if not item.is_loose { demand[item.shape] += 1 }
  }

  Turn { shape_indexes, demand, budget: Budget { steps_left: steps } }
}

fn Turn.set_shape(edit self, item: Item, shape: Int) {
  claim 0 <= item.index < (old @shape_indexes).size
    and @shape_indexes == (old @shape_indexes).with_item_at(item.index, shape)
  claim @demand == moved(old @demand, item, (old @shape_indexes)[item.index], shape)

  if not item.is_loose {
    @demand[@shape_indexes[item.index]] -= 1
    @demand[shape] += 1
  }

  @shape_indexes[item.index] = shape
}

// The answer's shapes make a choice for each item, and its gap is the one that they end with.
pub spec fn Answer.is_reached(self, items: [Item], start: Tally) -> Bool {
  opaque

  (every item in items { item.choice_in(@shape_indexes) is not none })
    and @gap == gap_between(
      start.phase_count,
      load_after(@shape_indexes, items, start, 0),
      load_after(@shape_indexes, items, start, 1),
      load_after(@shape_indexes, items, start, 2),
    )
}

pub spec fn load_after(shape_indexes: [Int], items: [Item], start: Tally, phase: Int) -> Int {
  require 0 <= phase < 3

  start.loads[phase]
    + items.sum(item => (item.choice_in(shape_indexes) else no_choice()).effect.loads[phase])
}
