// Why the gaps that the search compares are those of real layouts.
part of panel_allocator

// What `allocate` gives the search.
spec data Setup { job: Job, space: Space, items: List<Item>, strip: Strip, start: Tally }

spec fn Setup.is_ready(self) -> Bool {
  is_space_for(@space, @job)
    and are_items_for(@items, @job.new, @space, @strip.shapes)
    and @strip.slot_count == @space.slots.size
    and @start.counts(@job.panel, @job.installed, @space)
}

// The layout has each new breaker where it has the effect that the plan chose for it.
spec fn Setup.is_built_by(self, all: [Placement], plan: Plan) -> Bool {
  all.size == @job.installed.size + @items.size and every i, item in @items {
    has_effect(all[@job.installed.size + i], plan.choice(item).effect, @space)
  }
}

spec fn has_effect(placed: Placement, effect: Effect, space: Space) -> Bool {
  start = space.start_of(placed)
  is_placed_at(placed, space, start) and effect.is_at(start, placed.breaker.loads, space)
}

proof fn effect_is_its_load(placed: Placement, effect: Effect, space: Space, phase: Phase) {
  require has_effect(placed, effect, space)
  claim effect.loads[Int(phase)] == totals.load_on(phase, space.panel, placed)

  (start, loads) = (space.start_of(placed), placed.breaker.loads)
  choices.three_poles_at_most(space, placed.breaker, start)
  unfold effect.is_at(start, loads, space)
  slots = space.panel.columns[placed.column - 1][placed.row - 1..]
  prove every pole in 0..loads.pole_count() {
    space.phase_at(start + pole) == Int(slots[pole].phase)
  }

  prove effect.loads[Int(phase)] == totals.load_on(phase, space.panel, placed) by {
    cases loads.pole_count()
  }
}

proof fn Setup.totals_agree(self, all: [Placement], plan: Plan, phase: Phase, from: Int) {
  require @is_ready(), @is_built_by(all, plan), 0 <= from <= @items.size
  decreases @items.size - from
  claim all[@job.installed.size + from..].sum(placed => totals.load_on(phase, @job.panel, placed))
    == plan.load(@items, from, Int(phase))

  if from == @items.size { return }
  @totals_agree(all, plan, phase, from + 1)
  effect_is_its_load(
    all[@job.installed.size + from],
    plan.choice(@items[from]).effect,
    @space,
    phase,
  )
}

proof fn Setup.gaps_agree(self, all: [Placement], plan: Plan) {
  require @is_ready(), is_layout(all, @job), @is_built_by(all, plan)
  claim gap_of(@job.panel, all) == plan.gap(@items, 0, @start)

  prove all == @job.installed + all[@job.installed.size..]

  @totals_agree(all, plan, :a, 0)
  @totals_agree(all, plan, :b, 0)
  @totals_agree(all, plan, :c, 0)
}

proof fn gap_is_its_layouts(allocation: Allocation, job: Job) {
  require is_valid(allocation, job)
  claim allocation.gap == gap_of(job.panel, allocation.placements)

  (all, loads) = (allocation.placements, allocation.totals)
  prove loads[0].load == moves.total_of(:a, job.panel, all)
  prove loads[1].load == moves.total_of(:b, job.panel, all)
  prove loads.size == 2 or loads[2].load == moves.total_of(:c, job.panel, all)
}

// For each place in the strip, how many of the phase's slots come before it.
spec fn slots_before(space: Space, phase: Phase) -> [Int] {
  opaque

  claim result.size == space.slots.size + 1 and result[0] == 0
  claim result[space.slots.size] == space.slots.count(slot => slot.phase == phase)
  claim every i, slot in space.slots { result[i + 1] == result[i] + Int(slot.phase == phase) }

  range_list(0, space.slots.size + 1)
    .map(end => space.slots[..end].count(slot => slot.phase == phase))
}

proof fn effect_is_its_slots(
  placed: Placement,
  effect: Effect,
  space: Space,
  item: Item,
  phase: Phase,
) {
  require has_effect(placed, effect, space)
  claim effect.slots[Int(phase)]
    == spot_of(placed, space, item).share_of(slots_before(space, phase))

  (start, loads) = (space.start_of(placed), placed.breaker.loads)
  choices.three_poles_at_most(space, placed.breaker, start)
  before = slots_before(space, phase)
  prove every pole in 0..loads.pole_count() {
    before[start + pole + 1]
      == before[start + pole] + Int(space.phase_at(start + pole) == Int(phase))
  }
}

proof fn Setup.has_room_for(self, all: [Placement], plan: Plan, phase: Phase) {
  require @is_ready(), @is_built_by(all, plan), spots.are_apart(plan.spots, @space.slots.size)
  require plan.spots == spots_in(all, @job, @space, @items).all
  claim plan.slots(@items, 0, Int(phase)) <= @start.room[Int(phase)]

  before = slots_before(@space, phase)
  prove every i, item in @items {
    plan.choice(item).effect.slots[Int(phase)] == plan.spots[i].share_of(before)
  } by {
    effect_is_its_slots(all[@job.installed.size + i], plan.choice(item).effect, @space, item, phase)
  }

  spots.nothing_is_used_twice(plan.spots, before, 0)
}

// Returns the item's choice that has a place at `start`.
spec fn choice_at(item: Item, start: Int, strip: Strip) -> Choice {
  item.choices.first_where(
    choice => 0 <= choice.shape < strip.shapes.size and strip.shapes[choice.shape].allows(start)
  ) else choices.no_choice()
}

proof fn choice_is_there(item: Item, placed: Placement, space: Space, strip: Strip) {
  spec start = space.start_of(placed)

  require item.is_for(placed.breaker, space, strip.shapes), is_placed_at(placed, space, start)

  spec choice = choice_at(item, start, strip)
  claim item.choices.has(choice) and has_effect(placed, choice.effect, space)
  claim 0 <= choice.shape < strip.shapes.size
    and spot_of(placed, space, item).suits(strip.shapes[choice.shape])
}

spec fn Setup.plan_in(self, all: [Placement]) -> Plan {
  require all.size == @job.installed.size + @items.size

  Plan {
    choices: range_list(0, @items.size)
      .map(i => choice_at(@items[i], @space.start_of(all[@job.installed.size + i]), @strip)),
    spots: spots_in(all, @job, @space, @items).all,
  }
}

proof fn Setup.layout_is_a_plan(self, all: [Placement]) {
  require @is_ready(), is_layout(all, @job)

  spec plan = @plan_in(all)
  claim @is_built_by(all, plan) and plan.is_possible(@items, @start, @strip)

  layout_is_an_arrangement(all, @job, @space, @items, @strip.shapes)
  prove every i, item in @items {
    item.choices.has(plan.choice(item))
      and has_effect(all[@job.installed.size + i], plan.choice(item).effect, @space)
      and plan.suits(item, plan.spots, @strip)
  } by {
    choice_is_there(item, all[@job.installed.size + i], @space, @strip)
  }

  @has_room_for(all, plan, :a)
  @has_room_for(all, plan, :b)
  @has_room_for(all, plan, :c)
}

proof fn Setup.no_layout_is_below(self, gap: Int) {
  require @is_ready()
  require every plan: Plan {
    if plan.is_possible(@items, @start, @strip) { plan.gap(@items, 0, @start) >= gap }
  }

  claim every other: Allocation {
    if is_valid(other, @job) { gap <= other.gap }
  } by {
    @layout_is_a_plan(other.placements)
    @gaps_agree(other.placements, @plan_in(other.placements))
    gap_is_its_layouts(other, @job)
  }
}

proof fn Setup.answer_is_built(self, answer: Answer, tops: [FreeSlot], built: Layout) {
  spec shape_indexes = answer.shape_indexes

  require @is_ready(), answer.is_reached(@items, @start)
  require is_layout(built.placements, @job),
    are_at(built.placements, @job, tops),
    tops.size == shape_indexes.size
  require every i, top in tops { @space.is_top_for(top, shape_indexes[i], @strip.shapes) }

  claim gap_of(@job.panel, built.placements) == answer.gap

  plan = Plan {
    choices: @items.map(item => item.choice_in(shape_indexes) else choices.no_choice()),
    spots: [],
  }

  prove every item in @items { item.choice_in(shape_indexes) == plan.choice(item) }

  // Each breaker was put where it has the effect that the search chose for it.
  prove every i, item in @items {
    has_effect(built.placements[@job.installed.size + i], plan.choice(item).effect, @space)
  } by {
    top_has_its_effect(
      item,
      plan.choice(item),
      built.placements[@job.installed.size + i],
      tops[i],
      @space,
      @strip,
    )
  }

  @gaps_agree(built.placements, plan)
  prove every phase in 0..3 {
    plan.final(@items, 0, @start, phase) == balance.load_after(shape_indexes, @items, @start, phase)
  }
}

proof fn top_has_its_effect(
  item: Item,
  choice: Choice,
  placed: Placement,
  top: FreeSlot,
  space: Space,
  strip: Strip,
) {
  require item.is_for(placed.breaker, space, strip.shapes), item.choices.has(choice)
  require space.is_top_for(top, choice.shape, strip.shapes), top.is_at(placed.column, placed.row)
  claim has_effect(placed, choice.effect, space)
}

// The layout has each new breaker at its top slot.
spec fn are_at(all: [Placement], job: Job, tops: [FreeSlot]) -> Bool {
  all.size == job.installed.size + job.new.size and every i in 0..job.new.size {
    i < tops.size
      and tops[i].is_at(all[job.installed.size + i].column, all[job.installed.size + i].row)
  }
}
