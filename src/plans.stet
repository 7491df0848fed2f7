// Describes one complete way to decide the items, for proofs alone. The search is proved never to
// skip a plan that would beat its answer.
import ./choices { Choice, Effect, Item }
import ./spots { Spot }

// A choice and a spot for each new breaker, in the job's order.
pub spec data Plan { choices: List<Choice>, spots: List<Spot> }

pub spec fn Plan.choice(self, item: Item) -> Choice {
  @choices.get(item.index) else Choice { effect: Effect { loads: [0; 3], slots: [0; 3] }, shape: 0 }
}

pub spec fn Plan.decides(self, items: [Item]) -> Bool {
  every item in items { item.choices.has(@choice(item)) }
}

// The load that the items from `depth` on add to a phase.
pub spec fn Plan.load(self, items: [Item], depth: Int, phase: Int) -> Int {
  require 0 <= depth <= items.size, 0 <= phase < 3
  decreases items.size - depth
  claim result == items[depth..].sum(item => @choice(item).effect.loads[phase])

  if depth == items.size { return 0 }
  @choice(items[depth]).effect.loads[phase] + @load(items, depth + 1, phase)
}

// How many of the phase's slots they take.
pub spec fn Plan.slots(self, items: [Item], depth: Int, phase: Int) -> Int {
  require 0 <= depth <= items.size, 0 <= phase < 3
  decreases items.size - depth
  claim result == items[depth..].sum(item => @choice(item).effect.slots[phase])

  if depth == items.size { return 0 }
  @choice(items[depth]).effect.slots[phase] + @slots(items, depth + 1, phase)
}
