// Why a split never rules out a plan.
part of split

// Each item is next in one of the two groups, and the lists count those that are heavy.
spec fn are_dealt(
  items: [Item],
  heavy: [Item],
  light: [Item],
  heavy_before: [Int],
  slots_before: [Int],
) -> Bool {
  heavy_before.size == slots_before.size == items.size + 1
    and heavy_before[items.size] == heavy.size == items.size - light.size
    and (every depth, count in heavy_before {
      0 <= count <= heavy.size and 0 <= depth - count <= light.size
    })
    and (every item in heavy { items.has(item) })
    and (every item in light { items.has(item) })
    and every depth, item in items {
      count = heavy_before[depth]
      slots = slots_before[depth + 1] - slots_before[depth]
      if heavy_before[depth + 1] == count {
        light.get(depth - count) == item and slots == 0
      } else {
        heavy_before[depth + 1] == count + 1
          and heavy.get(count) == item
          and slots == item.first_effect().span()
      }
    }
}

// What each group adds to one phase.
spec data Share { heavy_slots: Int, heavy_load: Int, light_slots: Int, light_load: Int }

spec fn Split.share_in(self, plan: Plan, depth: Int, phase: Int) -> Share {
  require 0 <= depth <= @items.size, 0 <= phase < 3

  heavy_depth = @heavy_before[depth]
  Share {
    heavy_slots: plan.slots(@heavy.items, heavy_depth, phase),
    heavy_load: plan.load(@heavy.items, heavy_depth, phase),
    light_slots: plan.slots(@light.items, depth - heavy_depth, phase),
    light_load: plan.load(@light.items, depth - heavy_depth, phase),
  }
}

spec fn Split.reaches(self, share: Share, depth: Int, phase: Int) -> Bool {
  require 0 <= depth <= @items.size, 0 <= phase < 3

  heavy_depth = @heavy_before[depth]
  share.heavy_slots >= 0
    and share.light_slots >= 0
    and @heavy.reaches[phase].has(heavy_depth, share.heavy_slots, share.heavy_load)
    and @light.reaches[phase].has(depth - heavy_depth, share.light_slots, share.light_load)
}

spec fn Split.can_add(
  self,
  share: Share,
  depth: Int,
  phase: Int,
  slots: Range,
  loads: Range,
) -> Bool {
  0 <= depth <= @items.size
    and 0 <= phase < 3
    and @reaches(share, depth, phase)
    and slots.has(share.heavy_slots + share.light_slots)
    and loads.has(share.heavy_load + share.light_load)
}

// The groups' shares make up the plan's, and the heavy items take all the slots that they need.
spec fn Split.adds_up(self, plan: Plan, depth: Int) -> Bool {
  require 0 <= depth <= @items.size

  @share_in(plan, depth, 0).heavy_slots
        + @share_in(plan, depth, 1).heavy_slots
        + @share_in(plan, depth, 2).heavy_slots
      == @slots_before[@items.size] - @slots_before[depth]
    and every phase in 0..3 {
      share = @share_in(plan, depth, phase)
      share.heavy_slots >= 0
        and share.light_slots >= 0
        and share.heavy_slots + share.light_slots == plan.slots(@items, depth, phase)
        and share.heavy_load + share.light_load == plan.load(@items, depth, phase)
    }
}

proof fn Split.every_plan_adds_up(self, plan: Plan, depth: Int) {
  require are_sound(@items, @start.phase_count), plan.decides(@items), 0 <= depth <= @items.size
  decreases @items.size - depth
  claim @adds_up(plan, depth)

  if depth == @items.size { return }
  @every_plan_adds_up(plan, depth + 1)
  effect = plan.choice(@items[depth]).effect
  prove effect.span() == @items[depth].first_effect().span()
  prove every phase in 0..3 { effect.slots[phase] >= 0 }
}

spec fn Split.foresees(self, plan: Plan, depth: Int) -> Bool {
  0 <= depth <= @items.size
    and @adds_up(plan, depth)
    and every phase in 0..3 { @reaches(@share_in(plan, depth, phase), depth, phase) }
}

proof fn Split.foresees_every_plan(self, plan: Plan, depth: Int, tally: Tally) {
  require are_sound(@items, @start.phase_count), plan.finishes(@items, depth, tally)
  require every phase in 0..3 { tally.room[phase] <= @start.room[phase] }
  claim @foresees(plan, depth)

  @every_plan_adds_up(plan, depth)
  prove plan.decides(@heavy.items) and are_sound(@heavy.items, @start.phase_count)
  prove plan.decides(@light.items) and are_sound(@light.items, @start.phase_count)
}
