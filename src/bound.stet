// Decides whether a partly finished layout could still end with a small gap.
part proofs/bound

import ./caps { Limit, are_kept }
import ./choices { Choice, Item, are_sound }
import ./multiples { common_unit, is_multiple }
import ./plans { Plan }
import ./range { Addition, Range }
import ./reach { Reach }
import ./split { Split }
import ./tally { Tally }

// Roughly how many ranges a Reach may hold, and how many are useful in one of its lists. These only
// trade memory for speed: the answer is the same whatever they are.
const ranges_per_phase = 1_000_000
const ranges_per_list = 512

// Later rounds of narrowing rarely rule out anything more.
const max_rounds = 4

pub type Bound {
  pub readonly final_load: Int,  // The sum of all the phases' loads, once every item is placed.
  spare_slots: Int,  // How many slots will be left then.
  units: List<Int>,  // For each depth, what divides all the undecided loads, or 0 if they're all 0.
  reaches: List<Reach>,  // One for each phase.
  split: Split?,
  pub readonly items: ProofOnly<List<Item>>,
  pub readonly start: ProofOnly<Tally>,
}
  claim are_units(@units, @items, 0) or not are_sound(@items, @start.phase_count)
  claim @units.size == @items.size + 1 and @reaches.size == @start.phase_count
  claim if are_sound(@items, @start.phase_count) {
    every phase, reach in @reaches { reach.has_plans(@items, phase, @start.room[phase]) }
  }
  claim if @split is some(split) {
    split.items == @items and split.start == @start and @start.phase_count == 3
  }

// How the phases may end, from A to C.
data Forecast {
  taken: [Range; 3],   // How many more of the phase's slots are taken.
  finals: [Range; 3],  // The load that it ends with.
}

// The items are in the order that they'll be decided, and each has a choice.
pub fn Bound.new(start: Tally, items: [Item]) -> Bound {
  claim result.items == items and result.start == start
  claim if start.is_start_for(items) { result.expects(0, start) }

  list_count = (items.size + 1) * (min(items.size, start.room.sum()) / start.phase_count + 1)
  max_ranges = (ranges_per_phase / list_count).clamp(1, ranges_per_list)

  Bound {
    final_load: start.loads.sum() + items.sum(item => item.load()),
    spare_slots: start.room.sum() - items.sum(item => item.span()),
    units: units_for(items, proof_only(start.phase_count)),
    reaches: List.filled_by(
      start.phase_count,
      phase => Reach.new(items, phase, start.room[phase], max_ranges),
    ),
    split: Split.of(start, items),
    items: proof_only(items),
    start: proof_only(start),
  }
}

fn units_for(items: [Item], phase_count: ProofOnly<Int>) -> List<Int> {
  claim result.size == items.size + 1
  claim if are_sound(items, phase_count) { are_units(result, items, 0) }

  var units = List.filled(items.size + 1, 0)
  for depth in reverse 0..items.size {
    invariant if are_sound(items, phase_count) { are_units(units, items, depth) }

    own = items[depth].unit()
    units[depth] = common_unit(units[depth + 1], own)
    proof multiples.zero_is_a_multiple(units[depth])
    prove every load in items[depth].first_effect().loads { is_multiple(load, units[depth]) } by {
      multiples.multiples_chain(load, own, units[depth])
    }
  }

  units
}

// Returns false only if no choices for the items from `depth` on keep the limits, and end with a
// gap of at most `gap`.
pub fn Bound.allows(self, depth: Int, tally: Tally, gap: Int, limits: [Limit]) -> Bool {
  claim if @expects(depth, tally) and not result {
    every plan: Plan {
      if plan.finishes(@items, depth, tally) and are_kept(limits, plan, @items, depth) {
        plan.gap(@items, depth, tally) > gap
      }
    }
  }

  prove every plan: Plan {
    if @expects(depth, tally) and plan.finishes(@items, depth, tally) {
      @foresees(plan, depth, tally)
    }
  } by {
    @foresees_every_plan(plan, depth, tally)
  }

  if gap < 0 { return false }
  forecast = @forecast(depth, tally, gap, limits) else return false
  split = @split else return true
  split.allows(depth, tally, forecast.taken, forecast.finals)
}

// Says how the phases may end, with a gap of at most `gap`, or returns none if they can't.
//
// It narrows each range by the others and by what the items can add, until one is empty or none
// changes. The slots matter when loads are nearly equal: each phase may be able to reach the mean,
// but only with more than its share of the breakers.
inline fn Bound.forecast(self, depth: Int, tally: Tally, gap: Int, limits: [Limit]) -> Forecast? {
  claim every plan: Plan {
    if @wants_within(plan, depth, tally, gap, limits) {
      result is some(forecast) and forecast.has(plan, @items, depth, tally)
    }
  }

  var forecast = @first_forecast(depth, tally, gap)
  for round in 0..max_rounds {
    invariant @has_all_wanted(forecast, depth, tally, gap, limits)

    var has_changed = false
    for phase in 0..tally.phase_count {
      invariant @has_all_wanted(forecast, depth, tally, gap, limits)

      wanted = @left_by_others(forecast, tally, phase, gap, proof_only(depth))
      if round > 0 and wanted == forecast.addition_to(phase, tally) { continue }

      added = @narrow(depth, phase, wanted, limits)
      if added.is_empty() { return none }
      forecast.taken[phase] = added.slots
      forecast.finals[phase] = added.loads.shifted(tally.loads[phase])
      has_changed = true
    }

    if not has_changed { break }
  }

  forecast
}

// Looks at each phase by itself.
fn Bound.first_forecast(self, depth: Int, tally: Tally, gap: Int) -> Forecast {
  claim every plan: Plan {
    if @wants(plan, depth, tally, gap) { result.has(plan, @items, depth, tally) }
  }

  var finals = [Range { low: 0, high: 0 }; 3]
  for phase in 0..tally.phase_count {
    invariant every plan: Plan {
      if @wants(plan, depth, tally, gap) {
        every done in 0..phase { finals[done].has(plan.final(@items, depth, tally, done)) }
      }
    }

    finals[phase] = @near_mean(depth, tally, phase, gap)
  }

  Forecast { taken: [@slots_for(tally, 0), @slots_for(tally, 1), @slots_for(tally, 2)], finals }
}

fn Forecast.addition_to(self, phase: Int, tally: Tally) -> Addition {
  Addition { slots: @taken[phase], loads: @finals[phase].shifted(-tally.loads[phase]) }
}

// Returns what may be added to one phase, given the forecast for the others.
fn Bound.left_by_others(
  self,
  forecast: Forecast,
  tally: Tally,
  phase: Int,
  gap: Int,
  depth: ProofOnly<Int>,
) -> Addition {
  proved require 0 <= phase < tally.phase_count
  claim every plan: Plan {
    if @wants(plan, depth, tally, gap) and forecast.has(plan, @items, depth, tally) {
      result.has(plan.slots(@items, depth, phase), plan.load(@items, depth, phase))
    }
  }

  final = @load_left_by_others(forecast.finals[..tally.phase_count], phase, gap)
  prove every plan: Plan {
    if @wants(plan, depth, tally, gap) and forecast.has(plan, @items, depth, tally) {
      final.has(plan.final(@items, depth, tally, phase))
    }
  } by {
    // The plan's own loads are among those that the ranges allow.
    ending = ending_of(plan, @items, depth, tally)
    prove ending.is_within(forecast.finals[..tally.phase_count], @final_load, gap)
  }

  Addition {
    slots: slots_left_by_others(forecast.taken, phase, tally.room.sum() - @spare_slots),
    loads: final.shifted(-tally.loads[phase]),
  }
}

// Narrows what's wanted on a phase to what the items can add within the limits.
fn Bound.narrow(self, depth: Int, phase: Int, wanted: Addition, limits: [Limit]) -> Addition {
  proved require 0 <= phase < 3
  claim every count in wanted.slots.low..=wanted.slots.high {
    every load in wanted.loads.low..=wanted.loads.high {
      if phase < @reaches.size
          and @reaches[phase].has(depth, count, load)
          and all_allow(limits, phase, load, count) {
        result.has(count, load)
      }
    }
  }

  if wanted.is_empty() { return wanted }
  reach = @reaches[phase]
  reached = Addition { ..wanted, slots: reach.narrow_slots(depth, wanted.slots, wanted.loads) }
  limited = within_limits(limits, phase, reached)
  if limited.is_empty() { return limited }
  Addition { ..limited, loads: reach.narrow(depth, limited.slots, limited.loads) }
}

// Narrows what's wanted on a phase by each of that phase's limits.
fn within_limits(limits: [Limit], phase: Int, wanted: Addition) -> Addition {
  claim loses_nothing(result, wanted, limits, phase)

  var narrowed = wanted
  for limit in limits {
    if Int(limit.gauge.phase) == phase { narrowed = limit.narrow(narrowed) }
  }

  narrowed
}

// Returns a phase's range, given how far it can end above or below each other phase. That's `gap`
// at most, and may be less, since their difference can only change by whole units.
fn Bound.near_mean(self, depth: Int, tally: Tally, phase: Int, gap: Int) -> Range {
  require 0 <= phase < tally.phase_count
  claim every plan: Plan {
    if @wants(plan, depth, tally, gap) { result.has(plan.final(@items, depth, tally, phase)) }
  }

  unit = @units[depth]
  var most_above = 0, most_below = 0
  for other in 0..tally.phase_count {
    invariant every plan: Plan {
      if @wants(plan, depth, tally, gap) {
        -most_below <= lead_over(plan, @items, depth, tally, phase, other) <= most_above
      }
    }

    if other == phase { continue }
    lead = tally.loads[phase] - tally.loads[other]
    (above, below) = (most_lead(lead, unit, gap), most_lead(-lead, unit, gap))
    prove every plan: Plan {
      if @wants(plan, depth, tally, gap) {
        -below
          <= plan.final(@items, depth, tally, phase) - plan.final(@items, depth, tally, other)
          <= above
      }
    } by {
      (own, others) = (plan.load(@items, depth, phase), plan.load(@items, depth, other))
      multiples.multiples_add(own, others, unit)
      multiples.multiples_add(others, own, unit)
    }

    most_above += above
    most_below += below
  }

  Range {
    low: (@final_load - most_below).ceil_div(tally.phase_count),
    high: (@final_load + most_above).floor_div(tally.phase_count),
  }
}

// Returns the most that a lead can become without passing `gap`, if it changes by whole units.
inline fn most_lead(lead: Int, unit: Int, gap: Int) -> Int {
  claim every change in Int.min_value()..=gap - lead {
    if is_multiple(change, unit) { lead + change <= result }
  }

  step = max(unit, 1)
  gap - (gap - lead).floor_mod(step)
}

// Narrows one phase's final load: it's within `gap` of each other's, and is what they don't take.
fn Bound.load_left_by_others(self, finals: [Range], phase: Int, gap: Int) -> Range {
  claim every ending: Ending {
    if ending.is_within(finals, @final_load, gap) { result.has(ending.on(phase)) }
  }

  var range = finals[phase], rest = Range { low: @final_load, high: @final_load }
  for index, other in finals {
    invariant every ending: Ending {
      if ending.is_within(finals, @final_load, gap) {
        range.has(ending.on(phase)) and rest.has(@final_load - ending.on_others(phase, index))
      }
    }

    if index == phase { continue }
    range = range.within(Range { low: other.low - gap, high: other.high + gap })
    rest = rest.less(other)
  }

  range.within(rest)
}

// Returns how many of a phase's free slots may be taken: all but the spare ones, at the least.
fn Bound.slots_for(self, tally: Tally, phase: Int) -> Range {
  Range { low: max(tally.room[phase] - @spare_slots, 0), high: tally.room[phase] }
}

// Narrows how many of one phase's slots are taken: as many as the other two leave of `needed`.
fn slots_left_by_others(taken: [Range; 3], phase: Int, needed: Int) -> Range {
  (one, other) = (taken[(phase + 1) % 3], taken[(phase + 2) % 3])
  rest = Range { low: needed - one.high - other.high, high: needed - one.low - other.low }
  taken[phase].within(rest)
}

// The tally could come from deciding the items before `depth`.
pub spec fn Bound.expects(self, depth: Int, tally: Tally) -> Bool {
  0 <= depth <= @items.size
    and tally.phase_count == @start.phase_count
    and tally.is_start_for(@items)
    and tally.loads[0] + tally.loads[1] + tally.loads[2] + load_from(@items, depth) == @final_load
    and tally.room[0] + tally.room[1] + tally.room[2] - span_from(@items, depth) == @spare_slots
    and every phase in 0..3 { tally.room[phase] <= @start.room[phase] }
}
