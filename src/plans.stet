// Describes one complete way to decide the items, for proofs alone. The search is proved never to
// skip a plan that would beat its answer.
import ./choices { Choice, Item, no_choice }
import ./packing { Strip }
import ./spots { Spot, is_arrangement }
import ./tally { Tally, gap_between }

// A choice and a spot for each new breaker, in the job's order.
pub spec data Plan { choices: List<Choice>, spots: List<Spot> }

pub spec fn Plan.choice(self, item: Item) -> Choice { @choices.get(item.index) else no_choice() }

pub spec fn Plan.decides(self, items: [Item]) -> Bool {
  every item in items { item.choices.has(@choice(item)) }
}

// The load that the items from `depth` on add to a phase.
pub spec fn Plan.load(self, items: [Item], depth: Int, phase: Int) -> Int {
  require 0 <= depth <= items.size, 0 <= phase < 3
  decreases items.size - depth
  claim result == items[depth..].sum(item => @choice(item).effect.loads[phase])

  if depth == items.size { return 0 }
  @choice(items[depth]).effect.loads[phase] + @load(items, depth + 1, phase)
}

// How many of the phase's slots they take.
pub spec fn Plan.slots(self, items: [Item], depth: Int, phase: Int) -> Int {
  require 0 <= depth <= items.size, 0 <= phase < 3
  decreases items.size - depth
  claim result == items[depth..].sum(item => @choice(item).effect.slots[phase])

  if depth == items.size { return 0 }
  @choice(items[depth]).effect.slots[phase] + @slots(items, depth + 1, phase)
}

// The plan has a choice for each item, and the phases have slots for those from `depth` on.
pub spec fn Plan.finishes(self, items: [Item], depth: Int, tally: Tally) -> Bool {
  0 <= depth <= items.size
    and @decides(items)
    and every phase in 0..3 { @slots(items, depth, phase) <= tally.room[phase] }
}

// The load that a phase ends with.
pub spec fn Plan.final(self, items: [Item], depth: Int, tally: Tally, phase: Int) -> Int {
  require 0 <= depth <= items.size, 0 <= phase < 3

  tally.loads[phase] + @load(items, depth, phase)
}

// The gap that the panel ends with.
pub spec fn Plan.gap(self, items: [Item], depth: Int, tally: Tally) -> Int {
  require 0 <= depth <= items.size

  gap_between(
    tally.phase_count,
    @final(items, depth, tally, 0),
    @final(items, depth, tally, 1),
    @final(items, depth, tally, 2),
  )
}

// The item's spot is one that its own shape allows, and so does the shape of its choice.
pub spec fn Plan.suits(self, item: Item, spots: [Spot], strip: Strip) -> Bool {
  0 <= item.index < spots.size
    and 0 <= item.shape == spots[item.index].shape
    and 0 <= @choice(item).shape < strip.shapes.size
    and spots[item.index].suits(strip.shapes[@choice(item).shape])
}

// The plan could be built in the panel.
pub spec fn Plan.is_possible(self, items: [Item], start: Tally, strip: Strip) -> Bool {
  @finishes(items, 0, start)
    and @spots.size == items.size
    and is_arrangement(@spots, strip.shapes, strip.slot_count)
    and every item in items { @suits(item, @spots, strip) }
}
