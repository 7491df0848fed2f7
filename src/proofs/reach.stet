// Why a Reach never loses a load.
part of reach

spec fn are_sorted(ranges: [Range]) -> Bool {
  every j in 0..ranges.size {
    ranges[j].low <= ranges[j].high and every i in 0..j { ranges[i].high < ranges[j].low }
  }
}

spec fn includes(ranges: [Range], load: Int) -> Bool {
  any range in ranges { range.has(load) }
}

// `all` has each load in `part`, raised by `shift`.
spec fn includes_all(all: [Range], part: [Range], shift: Int) -> Bool {
  every range in part { includes_range(all, range.low + shift, range.high + shift) }
}

spec fn includes_range(ranges: [Range], low: Int, high: Int) -> Bool {
  any range in ranges { range.low <= low and high <= range.high }
}

spec fn have_grown(lists: [List<Range>], before: [List<Range>]) -> Bool {
  lists.size == before.size
    and every i, ranges in lists { are_sorted(ranges) and includes_all(ranges, before[i], 0) }
}

spec fn can_append(ranges: [Range], low: Int) -> Bool {
  ranges.is_empty() or ranges[ranges.size - 1].low <= low
}

spec fn Tail.has(self, count: Int, load: Int) -> Bool {
  0 <= count < @by_slot_count.size
    and includes(@by_slot_count[count], load)
    and is_multiple(load, @unit)
}

// `lists` has what adding `slots` and `load` makes of the tail's first `done` lists.
spec fn Tail.is_added_to(self, lists: [List<Range>], slots: Int, load: Int, done: Int) -> Bool {
  every count in 0..min(done, @by_slot_count.size) {
    if 0 <= count + slots < lists.size {
      includes_all(lists[count + slots], @by_slot_count[count], load)
    }
  }
}

// This tail has whatever a choice for the item makes of the shorter one.
spec fn Tail.extends(self, shorter: Tail, item: Item, phase: Int, room: Int) -> Bool {
  opaque

  require 0 <= phase < 3

  @by_slot_count.size == min(shorter.by_slot_count.size, room) + 1
    and is_multiple(shorter.unit, @unit)
    and every choice in item.choices {
      is_multiple(choice.effect.loads[phase], @unit)
        and shorter.is_added_to(
          @by_slot_count,
          choice.effect.slots[phase],
          choice.effect.loads[phase],
          shorter.by_slot_count.size,
        )
    }
}

spec fn are_tails(tails: [Tail], items: [Item], phase: Int, room: Int) -> Bool {
  require 0 <= phase < 3

  tails.size == items.size + 1
    and tails[items.size].has(0, 0)
    and every depth, item in items { tails[depth].extends(tails[depth + 1], item, phase, room) }
}

proof fn tails_have_plan(
  tails: [Tail],
  items: [Item],
  phase: Int,
  room: Int,
  plan: Plan,
  depth: Int,
) {
  require 0 <= phase < 3, 0 <= depth <= items.size, are_tails(tails, items, phase, room)
  require plan.decides(items), every item in items { item.takes_a_slot_at_most() }
  require plan.slots(items, depth, phase) <= room
  decreases items.size - depth
  claim tails[depth].has(plan.slots(items, depth, phase), plan.load(items, depth, phase))

  if depth == items.size { return }
  effect = plan.choice(items[depth]).effect
  prove 0 <= effect.slots[phase] <= 1
  tails_have_plan(tails, items, phase, room, plan, depth + 1)
  count = plan.slots(items, depth + 1, phase)
  prove includes_all(
    tails[depth].by_slot_count[count + effect.slots[phase]],
    tails[depth + 1].by_slot_count[count],
    effect.loads[phase],
  )
}
