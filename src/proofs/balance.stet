// Why a search that has finished has skipped no plan that beats its answer.
part of balance

// How many of the packer's items are still to be given a choice, of those that have this shape.
spec fn undecided(items: [Item], shape: Int) -> Int {
  items.count(item => not item.is_loose and item.shape == shape)
}

spec fn is_first_demand(demand: [Int], items: [Item], shape_count: Int) -> Bool {
  demand.size == shape_count and every shape, count in demand { count == undecided(items, shape) }
}

// The demand after an item has moved from one shape to another.
spec fn moved(demand: [Int], item: Item, from: Int, to: Int) -> [Int] {
  if item.is_loose or not (0 <= from < demand.size and 0 <= to < demand.size) { return demand }
  fewer = demand.with_item_at(from, demand[from] - 1)
  fewer.with_item_at(to, fewer[to] + 1)
}

// The packer has an arrangement after each of the plan's choices, from `depth` on.
spec fn stays_packable(plan: Plan, items: [Item], depth: Int, demand: [Int], strip: Strip) -> Bool {
  require 0 <= depth
  decreases max(items.size - depth, 0)

  if depth >= items.size { return true }
  item = items[depth]
  next = moved(demand, item, item.shape, plan.choice(item).shape)
  (item.is_loose or can_pack(strip.shapes, strip.slot_count, 0, next))
    and stays_packable(plan, items, depth + 1, next, strip)
}

// The search could go on from here by this plan.
spec fn is_open(
  plan: Plan,
  items: [Item],
  depth: Int,
  tally: Tally,
  demand: [Int],
  strip: Strip,
) -> Bool {
  plan.finishes(items, depth, tally) and stays_packable(plan, items, depth, demand, strip)
}

// No way to go on from here ends with less than `gap`.
spec fn cannot_beat(
  gap: Int,
  items: [Item],
  depth: Int,
  tally: Tally,
  demand: [Int],
  strip: Strip,
) -> Bool {
  opaque

  every plan: Plan {
    if is_open(plan, items, depth, tally, demand, strip) { plan.gap(items, depth, tally) >= gap }
  }
}

spec fn State.cannot_beat(
  self,
  gap: Int,
  items: [Item],
  phase_count: PhaseCount,
  strip: Strip,
) -> Bool {
  cannot_beat(gap, items, @depth, Tally { phase_count, loads: @loads, room: @room }, @demand, strip)
}

spec fn Search.remembers_rightly(self, gap: Int, strip: Strip) -> Bool {
  are_caps(@caps, @items, strip)
    and every state in @finished { state.cannot_beat(gap, @items, @start.phase_count, strip) }
}

pub spec fn Balancer.remembers_rightly(self, gap: Int, strip: Strip) -> Bool {
  every search in @searches { search.remembers_rightly(gap, strip) }
}

pub proof fn Balancer.remembers_for_less(self, gap: Int, less: Int, strip: Strip) {
  require @remembers_rightly(gap, strip), less <= gap
  claim @remembers_rightly(less, strip)
}

proof fn loose_items_stay_packable(
  plan: Plan,
  items: [Item],
  depth: Int,
  demand: [Int],
  strip: Strip,
) {
  require 0 <= depth, every later in depth..items.size { items[later].is_loose }
  decreases max(items.size - depth, 0)
  claim stays_packable(plan, items, depth, demand, strip)

  if depth < items.size {
    loose_items_stay_packable(plan, items, depth + 1, demand, strip)
  }
}

proof fn a_slot_each_at_most(plan: Plan, items: [Item], depth: Int, phase: Int) {
  require 0 <= depth <= items.size, 0 <= phase < 3, plan.decides(items)
  require every item in items { item.takes_a_slot_at_most() }
  decreases items.size - depth
  claim 0 <= plan.slots(items, depth, phase) <= items.size - depth

  if depth < items.size { a_slot_each_at_most(plan, items, depth + 1, phase) }
}

spec fn State.stands_for(self, items: [Item], depth: Int, tally: Tally, demand: [Int]) -> Bool {
  @depth == depth
    and 0 <= depth <= items.size
    and @loads == tally.loads
    and (every phase in 0..3 { @room[phase] == min(tally.room[phase], items.size - depth) })
    and (@demand == demand or every later in depth..items.size { items[later].is_loose })
}

// What a state leaves out makes no difference to the rest of the search.
proof fn State.loses_nothing(
  self,
  gap: Int,
  items: [Item],
  depth: Int,
  tally: Tally,
  demand: [Int],
  strip: Strip,
) {
  require @stands_for(items, depth, tally, demand), are_sound(items, tally.phase_count)
  claim @cannot_beat(gap, items, tally.phase_count, strip)
    == cannot_beat(gap, items, depth, tally, demand, strip)

  kept = Tally { phase_count: tally.phase_count, loads: @loads, room: @room }
  prove every plan: Plan {
    is_open(plan, items, depth, tally, demand, strip)
        == is_open(plan, items, depth, kept, @demand, strip)
      and plan.gap(items, depth, tally) == plan.gap(items, depth, kept)
  } by {
    // No phase can use more slots than there are items left, and loose ones skip the packer.
    if plan.decides(items) {
      a_slot_each_at_most(plan, items, depth, 0)
      a_slot_each_at_most(plan, items, depth, 1)
      a_slot_each_at_most(plan, items, depth, 2)
    }

    if @demand != demand { loose_items_stay_packable(plan, items, depth, demand, strip) }
  }
}

// No way to go on from here that starts with `choice` ends with less than `gap`.
spec fn is_ruled_out(
  choice: Choice,
  gap: Int,
  items: [Item],
  depth: Int,
  tally: Tally,
  demand: [Int],
  strip: Strip,
) -> Bool {
  require 0 <= depth < items.size

  every plan: Plan {
    if plan.choice(items[depth]) == choice and is_open(plan, items, depth, tally, demand, strip) {
      plan.gap(items, depth, tally) >= gap
    }
  }
}

// A choice is ruled out by a lack of slots, by the packer, or because nothing after it beats `gap`.
proof fn rules_out(
  choice: Choice,
  gap: Int,
  items: [Item],
  depth: Int,
  tally: Tally,
  next: Tally,
  demand: [Int],
  strip: Strip,
) {
  require 0 <= depth < items.size,
    are_sound(items, tally.phase_count),
    next.follows(tally, choice.effect)

  spec next_demand = moved(demand, items[depth], items[depth].shape, choice.shape)

  require (any room in next.room { room < 0 })
    or (not items[depth].is_loose and not can_pack(strip.shapes, strip.slot_count, 0, next_demand))
    or cannot_beat(gap, items, depth + 1, next, next_demand, strip)

  claim is_ruled_out(choice, gap, items, depth, tally, demand, strip)

  prove every plan: Plan {
    if plan.choice(items[depth]) == choice and is_open(plan, items, depth, tally, demand, strip) {
      plan.gap(items, depth, tally) >= gap
    }
  } by {
    a_slot_each_at_most(plan, items, depth + 1, 0)
    prove every phase in 0..3 {
      plan.slots(items, depth, phase)
          == choice.effect.slots[phase] + plan.slots(items, depth + 1, phase)
        and plan.final(items, depth, tally, phase) == plan.final(items, depth + 1, next, phase)
    }
  }
}

proof fn all_are_ruled_out(
  gap: Int,
  items: [Item],
  depth: Int,
  tally: Tally,
  demand: [Int],
  strip: Strip,
) {
  require 0 <= depth < items.size
  require every choice in items[depth].choices {
    is_ruled_out(choice, gap, items, depth, tally, demand, strip)
  }

  claim cannot_beat(gap, items, depth, tally, demand, strip)
}

// The items from `depth` on still have their own shapes.
spec fn are_undecided(shape_indexes: [Int], items: [Item], depth: Int) -> Bool {
  require 0 <= depth

  every later in depth..items.size { shape_indexes.get(items[later].index) == items[later].shape }
}

spec fn are_distinct(items: [Item]) -> Bool { items.all_distinct(item => item.index) }

// Moving each breaker to its chosen shape, one at a time, always leaves an arrangement.
proof fn arrangements_stay_packable(
  plan: Plan,
  items: [Item],
  depth: Int,
  demand: [Int],
  strip: Strip,
  now: [Spot],
) {
  require 0 <= depth <= items.size, are_distinct(items), are_shapes(strip.shapes, strip.slot_count)
  require spots.is_arrangement(now, strip.shapes, strip.slot_count),
    demand.size == strip.shapes.size
  require every later in depth..items.size { plan.suits(items[later], now, strip) }
  require every shape, count in demand {
    undecided(items[depth..], shape) <= count <= spots.count_from(now, shape, 0)
  }

  decreases items.size - depth
  claim stays_packable(plan, items, depth, demand, strip)

  if depth == items.size { return }
  item = items[depth]

  if item.is_loose {
    arrangements_stay_packable(plan, items, depth + 1, demand, strip, now)
    return
  }

  chosen = Spot { ..now[item.index], shape: plan.choice(item).shape }
  after = now.with_item_at(item.index, chosen)
  next = moved(demand, item, item.shape, chosen.shape)

  spots.packs_if_apart(after, strip.shapes, strip.slot_count, 0, next)
  arrangements_stay_packable(plan, items, depth + 1, next, strip, after)
}

// The order of the items doesn't change which plans are possible, or their gaps.
proof fn possible_plans_are_open(
  plan: Plan,
  items: [Item],
  sorted: [Item],
  start: Tally,
  demand: [Int],
  strip: Strip,
) {
  require are_numbered(items),
    is_permutation(sorted, items),
    are_shapes(strip.shapes, strip.slot_count)
  require plan.is_possible(items, start, strip), is_first_demand(demand, sorted, strip.shapes.size)
  claim is_open(plan, sorted, 0, start, demand, strip)
  claim plan.gap(sorted, 0, start) == plan.gap(items, 0, start)

  arrangements_stay_packable(plan, sorted, 0, demand, strip, plan.spots)
}

spec fn Search.is_for(self, items: [Item], start: Tally) -> Bool {
  @start == start and is_permutation(@items, items)
}

spec fn has_none_below(gap: Int, sorted: [Item], start: Tally, strip: Strip) -> Bool {
  any demand: List<Int> {
    is_first_demand(demand, sorted, strip.shapes.size)
      and cannot_beat(gap, sorted, 0, start, demand, strip)
  }
}

proof fn none_is_below(gap: Int, items: [Item], sorted: [Item], start: Tally, strip: Strip) {
  require are_numbered(items),
    is_permutation(sorted, items),
    are_shapes(strip.shapes, strip.slot_count)
  require has_none_below(gap, sorted, start, strip)
  claim every plan: Plan {
    if plan.is_possible(items, start, strip) { plan.gap(items, 0, start) >= gap }
  } by {
    prove every demand: List<Int> {
      if is_first_demand(demand, sorted, strip.shapes.size)
          and cannot_beat(gap, sorted, 0, start, demand, strip) {
        plan.gap(items, 0, start) >= gap
      }
    } by {
      possible_plans_are_open(plan, items, sorted, start, demand, strip)
    }
  }
}

// The shapes make a choice for each of these items, and the tally has the loads that they add.
spec fn leads_to(shape_indexes: [Int], decided: [Item], start: Tally, tally: Tally) -> Bool {
  (every item in decided { item.choice_in(shape_indexes) is not none }) and every phase in 0..3 {
    tally.loads[phase] == load_after(shape_indexes, decided, start, phase)
  }
}

proof fn leads_on(
  shape_indexes: [Int],
  items: [Item],
  depth: Int,
  start: Tally,
  tally: Tally,
  choice: Choice,
  next: Tally,
) {
  require 0 <= depth < items.size, are_distinct(items), are_sound(items, start.phase_count)
  require leads_to(shape_indexes, items[..depth], start, tally), next.follows(tally, choice.effect)
  require items[depth].choices.has(choice), 0 <= items[depth].index < shape_indexes.size

  spec after = shape_indexes.with_item_at(items[depth].index, choice.shape)
  claim leads_to(after, items[..depth + 1], start, next)

  prove every item in items[..depth] { item.choice_in(after) == item.choice_in(shape_indexes) }

  prove items[depth].choice_in(after) == choice
}

spec fn are_caps(all: [Cap], items: [Item], strip: Strip) -> Bool {
  every cap in all { cap.is_for(items, strip) }
}

// A plan that stays packable can't spend more than is left, so its excess is within the cap.
proof fn packable_plans_keep_cap(
  cap: Cap,
  plan: Plan,
  items: [Item],
  depth: Int,
  demand: [Int],
  strip: Strip,
) {
  require cap.prices.are_for(strip.shapes, strip.slot_count, 0),
    caps.are_gains(cap.gains, cap.gauge, cap.prices, items, 0)
  require 0 <= depth <= items.size, demand.size == strip.shapes.size
  require plan.decides(items), stays_packable(plan, items, depth, demand, strip)
  decreases items.size - depth

  spec phase = Int(cap.gauge.phase)
  claim cap.gauge.exact_excess(plan.load(items, depth, phase), plan.slots(items, depth, phase))
    <= cap.most(depth, demand)

  if depth == items.size { return }
  (item, choice) = (items[depth], plan.choice(items[depth]))
  next = moved(demand, item, item.shape, choice.shape)
  packable_plans_keep_cap(cap, plan, items, depth + 1, next, strip)
  prove caps.gains_at_most(
    cap.gains[depth] - cap.gains[depth + 1],
    item,
    choice,
    cap.gauge,
    cap.prices,
  )
  if item.is_loose { return }

  // The pieces still fit after this choice, so they cost no more than the strip does.
  prove (PieceCounts { by_shape: next }).fit(strip.shapes, strip.slot_count, 0)
  prices.cost_changes_by_price(demand, cap.prices.by_shape, item.shape, -1, demand.size)
  prices.cost_changes_by_price(
    packing.less_one(demand, item.shape),
    cap.prices.by_shape,
    choice.shape,
    1,
    demand.size,
  )
}

proof fn open_plans_keep_limits(
  all: [Cap],
  limits: [Limit],
  items: [Item],
  depth: Int,
  demand: [Int],
  strip: Strip,
) {
  require are_caps(all, items, strip), 0 <= depth <= items.size, limits.size == all.size
  require every i, cap in all { cap.has_limit(limits[i], depth, demand) }
  claim every plan: Plan {
    if plan.decides(items) and stays_packable(plan, items, depth, demand, strip) {
      are_kept(limits, plan, items, depth)
    }
  } by {
    prove every i, limit in limits { limit.is_kept_by(plan, items, depth) } by {
      packable_plans_keep_cap(all[i], plan, items, depth, demand, strip)
    }
  }
}
