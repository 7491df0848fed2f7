// Why the bound never rules out a plan that has a small enough gap.
part of bound

spec fn are_units(units: [Int], items: [Item], from: Int) -> Bool {
  require 0 <= from

  units.size == items.size + 1 and every depth in from..items.size {
    is_multiple(units[depth + 1], units[depth]) and items[depth].has_unit(units[depth])
  }
}

proof fn plans_add_whole_units(units: [Int], items: [Item], plan: Plan, depth: Int, phase: Int) {
  require are_units(units, items, 0), plan.decides(items), 0 <= depth <= items.size, 0 <= phase < 3
  decreases items.size - depth
  claim is_multiple(plan.load(items, depth, phase), units[depth])

  if depth < items.size {
    plans_add_whole_units(units, items, plan, depth + 1, phase)
    rest = plan.load(items, depth + 1, phase)
    multiples.multiples_add(plan.choice(items[depth]).effect.loads[phase], rest, units[depth])
  }
}

// Whatever the choices, the items bring the same load, and take as many slots.
proof fn plans_add_the_same(items: [Item], phase_count: Int, plan: Plan, depth: Int) {
  require are_sound(items, phase_count), plan.decides(items), 0 <= depth <= items.size
  decreases items.size - depth
  claim plan.load(items, depth, 0) + plan.load(items, depth, 1) + plan.load(items, depth, 2)
    == load_from(items, depth)
  claim plan.slots(items, depth, 0) + plan.slots(items, depth, 1) + plan.slots(items, depth, 2)
    == span_from(items, depth)
  claim phase_count == 3 or plan.load(items, depth, 2) == 0
  claim every phase in 0..3 { plan.slots(items, depth, phase) >= 0 }

  if depth == items.size { return }
  plans_add_the_same(items, phase_count, plan, depth + 1)
  (effect, first) = (plan.choice(items[depth]).effect, items[depth].first_effect())
  prove effect.load() == first.load() and effect.span() == first.span()
}

spec fn load_from(items: [Item], depth: Int) -> Int {
  require 0 <= depth <= items.size
  decreases items.size - depth
  claim result == items[depth..].sum(item => item.first_effect().load())

  if depth == items.size {
    0
  } else {
    items[depth].first_effect().load() + load_from(items, depth + 1)
  }
}

spec fn span_from(items: [Item], depth: Int) -> Int {
  require 0 <= depth <= items.size
  decreases items.size - depth
  claim result == items[depth..].sum(item => item.first_effect().span())

  if depth == items.size {
    0
  } else {
    items[depth].first_effect().span() + span_from(items, depth + 1)
  }
}

// What the bound knows of how any plan ends.
spec fn Bound.foresees(self, plan: Plan, depth: Int, tally: Tally) -> Bool {
  require 0 <= depth <= @items.size

  tally.phase_count == @reaches.size
    and plan.final(@items, depth, tally, 0)
        + plan.final(@items, depth, tally, 1)
        + (if tally.phase_count == 3 { plan.final(@items, depth, tally, 2) } else { 0 })
      == @final_load
    and plan.slots(@items, depth, 0) + plan.slots(@items, depth, 1) + plan.slots(@items, depth, 2)
      == tally.room[0] + tally.room[1] + tally.room[2] - @spare_slots
    and (every phase in 0..3 {
      max(tally.room[phase] - @spare_slots, 0)
        <= plan.slots(@items, depth, phase)
        <= tally.room[phase]
    })
    and every phase in 0..tally.phase_count {
      load = plan.load(@items, depth, phase)
      @reaches[phase].has(depth, plan.slots(@items, depth, phase), load)
        and is_multiple(load, @units[depth])
    }
}

proof fn Bound.foresees_every_plan(self, plan: Plan, depth: Int, tally: Tally) {
  require @expects(depth, tally), plan.finishes(@items, depth, tally)
  claim @foresees(plan, depth, tally)

  plans_add_the_same(@items, tally.phase_count, plan, depth)
  prove every phase in 0..3 { is_multiple(plan.load(@items, depth, phase), @units[depth]) } by {
    plans_add_whole_units(@units, @items, plan, depth, phase)
  }
}

// The bound has to allow this plan.
spec fn Bound.wants(self, plan: Plan, depth: Int, tally: Tally, gap: Int) -> Bool {
  0 <= depth <= @items.size
    and @foresees(plan, depth, tally)
    and plan.gap(@items, depth, tally) <= gap
}

spec fn Bound.wants_within(
  self,
  plan: Plan,
  depth: Int,
  tally: Tally,
  gap: Int,
  limits: [Limit],
) -> Bool {
  @wants(plan, depth, tally, gap) and are_kept(limits, plan, @items, depth)
}

spec fn all_allow(limits: [Limit], phase: Int, load: Int, count: Int) -> Bool {
  every limit in limits { Int(limit.gauge.phase) != phase or limit.allows(load, count) }
}

// The narrowed addition still has each count and load that the phase's limits allow.
spec fn loses_nothing(narrowed: Addition, wanted: Addition, limits: [Limit], phase: Int) -> Bool {
  every count in wanted.slots.low..=wanted.slots.high {
    every load in wanted.loads.low..=wanted.loads.high {
      if all_allow(limits, phase, load, count) { narrowed.has(count, load) }
    }
  }
}

// The forecast has the slots that the plan takes on each phase, and the load that it ends with.
spec fn Forecast.has(self, plan: Plan, items: [Item], depth: Int, tally: Tally) -> Bool {
  require 0 <= depth <= items.size

  (every phase in 0..3 { @taken[phase].has(plan.slots(items, depth, phase)) })
    and every phase in 0..tally.phase_count {
      @finals[phase].has(plan.final(items, depth, tally, phase))
    }
}

spec fn Bound.has_all_wanted(
  self,
  forecast: Forecast,
  depth: Int,
  tally: Tally,
  gap: Int,
  limits: [Limit],
) -> Bool {
  every plan: Plan {
    if @wants_within(plan, depth, tally, gap, limits) { forecast.has(plan, @items, depth, tally) }
  }
}

// The load that each phase ends with.
spec data Ending { a: Int, b: Int, c: Int }

spec fn Ending.on(self, phase: Int) -> Int {
  if phase == 0 { @a } else if phase == 1 { @b } else { @c }
}

// The load on the first `count` phases, apart from this one.
spec fn Ending.on_others(self, phase: Int, count: Int) -> Int {
  (if count > 0 and phase != 0 { @a } else { 0 })
    + (if count > 1 and phase != 1 { @b } else { 0 })
    + if count > 2 and phase != 2 { @c } else { 0 }
}

spec fn ending_of(plan: Plan, items: [Item], depth: Int, tally: Tally) -> Ending {
  require 0 <= depth <= items.size

  Ending {
    a: plan.final(items, depth, tally, 0),
    b: plan.final(items, depth, tally, 1),
    c: plan.final(items, depth, tally, 2),
  }
}

// Each load is in its phase's range, they add up to `total`, and their gap is at most `gap`.
spec fn Ending.is_within(self, finals: [Range], total: Int, gap: Int) -> Bool {
  2 <= finals.size <= 3
    and finals[0].has(@a)
    and finals[1].has(@b)
    and (if finals.size == 3 {
      finals[2].has(@c) and @a + @b + @c == total
    } else {
      @a + @b == total
    })
    and tally.gap_between(finals.size, @a, @b, @c) <= gap
}

// How far a phase ends above each of the first `count` phases, added up.
spec fn lead_over(
  plan: Plan,
  items: [Item],
  depth: Int,
  tally: Tally,
  phase: Int,
  count: Int,
) -> Int {
  require 0 <= depth <= items.size, 0 <= phase < 3

  own = plan.final(items, depth, tally, phase)
  (if count > 0 { own - plan.final(items, depth, tally, 0) } else { 0 })
    + (if count > 1 { own - plan.final(items, depth, tally, 1) } else { 0 })
    + if count > 2 { own - plan.final(items, depth, tally, 2) } else { 0 }
}

pub proof fn Bound.expects_next(self, depth: Int, tally: Tally, choice: Choice, next: Tally) {
  require @expects(depth, tally), depth < @items.size, @items[depth].choices.has(choice)
  require next.follows(tally, choice.effect)
  claim @expects(depth + 1, next)
}
