// Why the gaps that the search compares are those of real layouts.
part of panel_allocator

spec fn is_setup_for(setup: Setup, job: Job) -> Bool {
  setup.is_for(job.panel, job.installed, job.new)
}

// The layout has each new breaker where it has the effect that the plan chose for it.
spec fn is_built_by(job: Job, setup: Setup, all: [Placement], plan: Plan) -> Bool {
  all.size == job.installed.size + setup.items.size and every i, item in setup.items {
    has_effect(all[job.installed.size + i], plan.choice(item).effect, setup.space)
  }
}

spec fn has_effect(placed: Placement, effect: Effect, space: Space) -> Bool {
  start = space.start_of(placed)
  is_placed_at(placed, space, start) and effect.is_at(start, placed.breaker.loads, space)
}

proof fn effect_is_its_load(placed: Placement, effect: Effect, space: Space, phase: Phase) {
  require has_effect(placed, effect, space)
  claim effect.loads[Int(phase)] == totals.load_on(phase, space.panel, placed)

  (start, loads) = (space.start_of(placed), placed.breaker.loads)
  choices.three_poles_at_most(space, placed.breaker, start)
  unfold effect.is_at(start, loads, space)
  slots = space.panel.columns[placed.column - 1][placed.row - 1..]
  prove every pole in 0..loads.pole_count() {
    space.phase_at(start + pole) == Int(slots[pole].phase)
  }

  prove effect.loads[Int(phase)] == totals.load_on(phase, space.panel, placed) by {
    cases loads.pole_count()
  }
}

proof fn totals_agree(
  job: Job,
  setup: Setup,
  all: [Placement],
  plan: Plan,
  phase: Phase,
  from: Int,
) {
  require is_setup_for(setup, job),
    is_built_by(job, setup, all, plan),
    0 <= from <= setup.items.size
  decreases setup.items.size - from
  claim all[job.installed.size + from..].sum(placed => totals.load_on(phase, job.panel, placed))
    == plan.load(setup.items, from, Int(phase))

  if from == setup.items.size { return }
  totals_agree(job, setup, all, plan, phase, from + 1)
  effect_is_its_load(
    all[job.installed.size + from],
    plan.choice(setup.items[from]).effect,
    setup.space,
    phase,
  )
}

proof fn gaps_agree(job: Job, setup: Setup, all: [Placement], plan: Plan) {
  require is_setup_for(setup, job), is_layout(all, job), is_built_by(job, setup, all, plan)
  claim gap_of(job.panel, all) == plan.gap(setup.items, 0, setup.start)

  prove all == job.installed + all[job.installed.size..]

  totals_agree(job, setup, all, plan, :a, 0)
  totals_agree(job, setup, all, plan, :b, 0)
  totals_agree(job, setup, all, plan, :c, 0)
}

proof fn gap_is_its_layouts(allocation: Allocation, job: Job) {
  require is_valid(allocation, job)
  claim allocation.gap == gap_of(job.panel, allocation.placements)

  (all, loads) = (allocation.placements, allocation.totals)
  prove loads[0].load == moves.total_of(:a, job.panel, all)
  prove loads[1].load == moves.total_of(:b, job.panel, all)
  prove loads.size == 2 or loads[2].load == moves.total_of(:c, job.panel, all)
}

// For each place in the strip, how many of the phase's slots come before it.
spec fn slots_before(space: Space, phase: Phase) -> [Int] {
  opaque

  claim result.size == space.slots.size + 1 and result[0] == 0
  claim result[space.slots.size] == space.slots.count(slot => slot.phase == phase)
  claim every i, slot in space.slots { result[i + 1] == result[i] + Int(slot.phase == phase) }

  range_list(0, space.slots.size + 1)
    .map(end => space.slots[..end].count(slot => slot.phase == phase))
}

proof fn effect_is_its_slots(
  placed: Placement,
  effect: Effect,
  space: Space,
  item: Item,
  phase: Phase,
) {
  require has_effect(placed, effect, space)
  claim effect.slots[Int(phase)]
    == spot_of(placed, space, item).share_of(slots_before(space, phase))

  (start, loads) = (space.start_of(placed), placed.breaker.loads)
  choices.three_poles_at_most(space, placed.breaker, start)
  before = slots_before(space, phase)
  prove every pole in 0..loads.pole_count() {
    before[start + pole + 1]
      == before[start + pole] + Int(space.phase_at(start + pole) == Int(phase))
  }
}

proof fn has_room_for(job: Job, setup: Setup, all: [Placement], plan: Plan, phase: Phase) {
  require is_setup_for(setup, job),
    is_built_by(job, setup, all, plan),
    spots.are_apart(plan.spots, setup.space.slots.size)
  require plan.spots == spots_in(all, job, setup.space, setup.items).all
  claim plan.slots(setup.items, 0, Int(phase)) <= setup.start.room[Int(phase)]

  before = slots_before(setup.space, phase)
  prove every i, item in setup.items {
    plan.choice(item).effect.slots[Int(phase)] == plan.spots[i].share_of(before)
  } by {
    effect_is_its_slots(
      all[job.installed.size + i],
      plan.choice(item).effect,
      setup.space,
      item,
      phase,
    )
  }

  spots.nothing_is_used_twice(plan.spots, before, 0)
}

// Returns the item's choice that has a place at `start`.
spec fn choice_at(item: Item, start: Int, strip: Strip) -> Choice {
  item.choices.first_where(
    choice => 0 <= choice.shape < strip.shapes.size and strip.shapes[choice.shape].allows(start)
  ) else choices.no_choice()
}

proof fn choice_is_there(item: Item, placed: Placement, space: Space, strip: Strip) {
  spec start = space.start_of(placed)

  require item.is_for(placed.breaker, space, strip.shapes), is_placed_at(placed, space, start)

  spec choice = choice_at(item, start, strip)
  claim item.choices.has(choice) and has_effect(placed, choice.effect, space)
  claim 0 <= choice.shape < strip.shapes.size
    and spot_of(placed, space, item).suits(strip.shapes[choice.shape])
}

spec fn plan_in(job: Job, setup: Setup, all: [Placement]) -> Plan {
  require all.size == job.installed.size + setup.items.size

  Plan {
    choices: range_list(0, setup.items.size).map(
      i => choice_at(
        setup.items[i],
        setup.space.start_of(all[job.installed.size + i]),
        setup.strip(),
      )
    ),
    spots: spots_in(all, job, setup.space, setup.items).all,
  }
}

proof fn layout_is_a_plan(job: Job, setup: Setup, all: [Placement]) {
  require is_setup_for(setup, job), is_layout(all, job)

  spec plan = plan_in(job, setup, all)
  claim is_built_by(job, setup, all, plan)
    and plan.is_possible(setup.items, setup.start, setup.strip())

  layout_is_an_arrangement(all, job, setup.space, setup.items, setup.shapes)
  prove every i, item in setup.items {
    item.choices.has(plan.choice(item))
      and has_effect(all[job.installed.size + i], plan.choice(item).effect, setup.space)
      and plan.suits(item, plan.spots, setup.strip())
  } by {
    choice_is_there(item, all[job.installed.size + i], setup.space, setup.strip())
  }

  has_room_for(job, setup, all, plan, :a)
  has_room_for(job, setup, all, plan, :b)
  has_room_for(job, setup, all, plan, :c)
}

proof fn no_layout_is_below(job: Job, setup: Setup, gap: Int) {
  require is_setup_for(setup, job)
  require every plan: Plan {
    if plan.is_possible(setup.items, setup.start, setup.strip()) {
      plan.gap(setup.items, 0, setup.start) >= gap
    }
  }

  claim every other: Allocation {
    if is_valid(other, job) { gap <= other.gap }
  } by {
    layout_is_a_plan(job, setup, other.placements)
    gaps_agree(job, setup, other.placements, plan_in(job, setup, other.placements))
    gap_is_its_layouts(other, job)
  }
}

proof fn answer_is_built(job: Job, setup: Setup, answer: Answer, tops: [FreeSlot], built: Layout) {
  spec shape_indexes = answer.shape_indexes

  require is_setup_for(setup, job), answer.is_reached(setup.items, setup.start)
  require is_layout(built.placements, job),
    are_at(built.placements, job, tops),
    tops.size == shape_indexes.size
  require every i, top in tops { setup.space.is_top_for(top, shape_indexes[i], setup.shapes) }

  claim gap_of(job.panel, built.placements) == answer.gap

  plan = Plan {
    choices: setup.items.map(item => item.choice_in(shape_indexes) else choices.no_choice()),
    spots: [],
  }

  prove every item in setup.items { item.choice_in(shape_indexes) == plan.choice(item) }

  // Each breaker was put where it has the effect that the search chose for it.
  prove every i, item in setup.items {
    has_effect(built.placements[job.installed.size + i], plan.choice(item).effect, setup.space)
  } by {
    top_has_its_effect(
      item,
      plan.choice(item),
      built.placements[job.installed.size + i],
      tops[i],
      setup.space,
      setup.strip(),
    )
  }

  gaps_agree(job, setup, built.placements, plan)
  prove every phase in 0..3 {
    plan.final(setup.items, 0, setup.start, phase)
      == balance.load_after(shape_indexes, setup.items, setup.start, phase)
  }
}

proof fn top_has_its_effect(
  item: Item,
  choice: Choice,
  placed: Placement,
  top: FreeSlot,
  space: Space,
  strip: Strip,
) {
  require item.is_for(placed.breaker, space, strip.shapes), item.choices.has(choice)
  require space.is_top_for(top, choice.shape, strip.shapes), top.is_at(placed.column, placed.row)
  claim has_effect(placed, choice.effect, space)
}

// The layout has each new breaker at its top slot.
spec fn are_at(all: [Placement], job: Job, tops: [FreeSlot]) -> Bool {
  all.size == job.installed.size + job.new.size and every i in 0..job.new.size {
    i < tops.size
      and tops[i].is_at(all[job.installed.size + i].column, all[job.installed.size + i].row)
  }
}
