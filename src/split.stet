// Counts the heavy items that each phase can take, when the loads fall into a light group and a
// heavy one. By itself, the bound would let each of three phases reach the mean with seven heavy
// breakers, though there are 22 of them to place.
part proofs/split

import ./choices { Item, are_sound }
import ./plans { Plan }
import ./range { Range, empty_range }
import ./reach { Reach }
import ./tally { Tally }

// A split's memory grows with the square of the number of items, so a huge job does without.
const max_items = 500

pub type Split {
  heavy_before: List<Int>,  // For each depth, how many of the decided items are heavy.
  slots_before: List<Int>,  // And how many slots those take.
  heavy: Group,
  light: Group,
  pub readonly items: ProofOnly<List<Item>>,
  pub readonly start: ProofOnly<Tally>,
}
  claim are_dealt(@items, @heavy.items, @light.items, @heavy_before, @slots_before)
  claim @heavy.start == @start and @light.start == @start

// Some of the items, in the order that they'll be decided.
type Group {
  reaches: List<Reach>,  // One for each phase.
  items: ProofOnly<List<Item>>,
  start: ProofOnly<Tally>,
}
  claim @reaches.size == 3
  claim if are_sound(@items, @start.phase_count) {
    every phase, reach in @reaches { reach.has_plans(@items, phase, @start.room[phase]) }
  }

// Returns a split if it's likely to pay. With two phases it never does, since what one of them can
// reach already says what's left for the other.
pub fn Split.of(start: Tally, items: [Item]) -> Split? {
  claim if result is some(split) {
    split.items == items and split.start == start and start.phase_count == 3
  }

  if start.phase_count == 2 or items.size > max_items { return none }
  Split.new(start, items, try lightest_heavy(items.map(weight)))
}

fn weight(item: Item) -> Int { item.load() / item.span() }

// Returns where the heavy group starts, or none if there's no clear jump in the weights. A jump is
// clear if it's over a third of the distance between the two groups' medians. Of those, this
// prefers a wide one that has many items on both sides.
fn lightest_heavy(weights: [Int]) -> Int? {
  sorted = weights.sorted()
  var lightest: Int? = none, best_score = 0
  for at in 2..sorted.size - 1 {
    jump = sorted[at] - sorted[at - 1]
    score = jump * min(at, sorted.size - at)
    if 3 * jump > sorted[(at + sorted.size) / 2] - sorted[at / 2] and score > best_score {
      lightest = sorted[at]
      best_score = score
    }
  }

  lightest
}

// Where the groups are divided only affects speed.
fn Split.new(start: Tally, items: [Item], lightest_heavy: Int) -> Split {
  claim result.items == items and result.start == start

  var heavy = List<Item>(), light = List<Item>()
  var heavy_before: List<Int> = [0], slots_before: List<Int> = [0]
  for depth, item in items {
    invariant are_dealt(items[..depth], heavy, light, heavy_before, slots_before)

    is_heavy = weight(item) >= lightest_heavy
    if is_heavy { heavy.push(item) } else { light.push(item) }
    heavy_before.push(heavy.size)
    slots_before.push(slots_before[depth] + if is_heavy { item.span() } else { 0 })
  }

  Split {
    heavy_before,
    slots_before,
    heavy: Group.new(start, heavy),
    light: Group.new(start, light),
    items: proof_only(items),
    start: proof_only(start),
  }
}

// Only the least and the most that a group can add are used, so each list needs just one range.
fn Group.new(start: Tally, items: [Item]) -> Group {
  claim result.items == items and result.start == start

  Group {
    reaches: List.filled_by(3, phase => Reach.new(items, phase, start.room[phase], max_ranges: 1)),
    items: proof_only(items),
    start: proof_only(start),
  }
}

// Returns false only if no choices for the items from `depth` on give each phase a number of slots
// that's within `taken`, and a final load that's within `finals`.
pub fn Split.allows(self, depth: Int, tally: Tally, taken: [Range; 3], finals: [Range; 3]) -> Bool {
  claim every plan: Plan {
    if @is_within(plan, depth, tally, taken, finals) { result }
  }

  a = @heavy_slots(depth, 0, taken[0], finals[0].shifted(-tally.loads[0]))
  b = @heavy_slots(depth, 1, taken[1], finals[1].shifted(-tally.loads[1]))
  c = @heavy_slots(depth, 2, taken[2], finals[2].shifted(-tally.loads[2]))
  prove every plan: Plan {
    if @is_within(plan, depth, tally, taken, finals) { @foresees(plan, depth) }
  } by {
    @foresees_every_plan(plan, depth, tally)
  }

  needed = @slots_before[@slots_before.size - 1] - @slots_before[depth]
  not (a.is_empty() or b.is_empty() or c.is_empty())
    and a.low + b.low + c.low <= needed <= a.high + b.high + c.high
}

// Returns the fewest and the most of a phase's slots that heavy items can take, if all the items
// from `depth` on add one of `loads` in one of `slots`. It's empty if they can't.
fn Split.heavy_slots(self, depth: Int, phase: Int, slots: Range, loads: Range) -> Range {
  proved require 0 <= phase < 3
  claim every share: Share {
    if @can_add(share, depth, phase, slots, loads) { result.has(share.heavy_slots) }
  }

  (heavy, light) = (@heavy.reaches[phase], @light.reaches[phase])
  heavy_depth = @heavy_before[depth]
  any_slots = Range { low: 0, high: slots.high }
  any_light = light.extremes(depth - heavy_depth, any_slots)
  if any_light.is_empty() { return empty_range }
  heavy.narrow_slots(heavy_depth, any_slots, loads.less(any_light))
    .trimmed(count => @may_take(count, depth, phase, slots, loads))
}

// Says whether the light items can make up the rest, if heavy ones take `count` of the slots.
fn Split.may_take(self, count: Int, depth: Int, phase: Int, slots: Range, loads: Range) -> Bool {
  proved require 0 <= phase < 3
  claim every share: Share {
    if @can_add(share, depth, phase, slots, loads) and share.heavy_slots == count { result }
  }

  (heavy, light) = (@heavy.reaches[phase], @light.reaches[phase])
  heavy_depth = @heavy_before[depth]
  added = heavy.extremes(heavy_depth, Range { low: count, high: count })
  if added.is_empty() { return false }
  not light.narrow_slots(depth - heavy_depth, slots.shifted(-count), loads.less(added)).is_empty()
}

// The plan is one that `allows` is asked about.
pub spec fn Split.is_within(
  self,
  plan: Plan,
  depth: Int,
  tally: Tally,
  taken: [Range; 3],
  finals: [Range; 3],
) -> Bool {
  are_sound(@items, @start.phase_count)
    and plan.finishes(@items, depth, tally)
    and every phase in 0..3 {
      tally.room[phase] <= @start.room[phase]
        and taken[phase].has(plan.slots(@items, depth, phase))
        and finals[phase].has(plan.final(@items, depth, tally, phase))
    }
}
