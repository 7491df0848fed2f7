// Why an item's choices stand for all of its breaker's places, and for nothing else.
part of choices

// The starts are some of the places where a breaker has this effect.
spec fn are_starts_for(starts: [Bool], effect: Effect, breaker: Breaker, space: Space) -> Bool {
  starts.size == space.slots.size and starts.has(true) and every start, can_start in starts {
    if can_start {
      space.holds(breaker, start) and effect.is_at(start, breaker.loads, space)
    }
  }
}

spec fn Choice.is_for(self, breaker: Breaker, space: Space, shapes: [Shape]) -> Bool {
  0 <= @shape < shapes.size
    and shapes[@shape].span == breaker.loads.pole_count()
    and are_starts_for(shapes[@shape].starts, @effect, breaker, space)
}

pub proof fn three_poles_at_most(space: Space, breaker: Breaker, start: Int) {
  require space.holds(breaker, start)
  claim 1 <= breaker.loads.pole_count() <= 3
  claim every pole in 0..breaker.loads.pole_count() {
    every above in 0..pole {
      space.phase_at(start + above) != space.phase_at(start + pole)
    }
  }
}

// What's true of a breaker's effect wherever it is.
spec fn Effect.carries(self, loads: Loads, phase_count: Int) -> Bool {
  count = loads.pole_count()
  count <= 3
    and @load() == loads.on_pole(0) + loads.on_pole(1) + loads.on_pole(2)
    and @span() == count
    and (phase_count == 3 or @loads[2] == 0)
    and (every pole in 0..count { @loads.has(loads.on_pole(pole)) })
    and every phase in 0..3 {
      0 <= @slots[phase] <= 1
        and (@loads[phase] == 0 or any pole in 0..count { @loads[phase] == loads.on_pole(pole) })
    }
}

proof fn effects_carry_the_loads(effect: Effect, start: Int, breaker: Breaker, space: Space) {
  require space.holds(breaker, start), effect.is_at(start, breaker.loads, space)
  claim effect.carries(breaker.loads, space.panel.phase_count)

  three_poles_at_most(space, breaker, start)
}

proof fn one_effect_for_each_place(
  one: Effect,
  other: Effect,
  start: Int,
  breaker: Breaker,
  space: Space,
) {
  require one.is_at(start, breaker.loads, space), other.is_at(start, breaker.loads, space)
  claim one == other
}

proof fn choices_are_sound(item: Item, breaker: Breaker, space: Space, shapes: [Shape]) {
  require every choice in item.choices { choice.is_for(breaker, space, shapes) }
  claim item.is_sound(space.panel.phase_count)

  prove every choice in item.choices {
    choice.effect.carries(breaker.loads, space.panel.phase_count)
  } by {
    if shapes[choice.shape].starts.find(true) is some(start) {
      effects_carry_the_loads(choice.effect, start, breaker, space)
    }
  }

  prove every choice in item.choices {
    every other in item.choices { other.shape != choice.shape or other == choice }
  } by {
    if shapes[choice.shape].starts.find(true) is some(start) {
      one_effect_for_each_place(choice.effect, other.effect, start, breaker, space)
    }
  }
}

proof fn Item.is_still_for(self, breaker: Breaker, space: Space, shapes: [Shape], more: [Shape]) {
  require @is_for(breaker, space, shapes), shapes.is_prefix_of(more)
  claim @is_for(breaker, space, more)
}
