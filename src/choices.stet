// Turns each new breaker into the few choices that matter for balance. Slots on the same phases
// are interchangeable, so a choice names phases, and the packer picks the slots.
part proofs/choices

import ./multiples { common_unit, is_multiple }
import ./packing { Shape, are_shapes }
import ./panel { Breaker, Loads }
import ./space { Space }

// A number for each phase, from A to C.
pub type ByPhase = [Int; 3]

// What a breaker adds to each phase when it's put somewhere.
pub data Effect { loads: ByPhase, slots: ByPhase }

// An effect, and the index of the shape that lists every place where the breaker has it.
pub data Choice { effect: Effect, shape: Int }

pub data Item {
  index: Int,      // Its position among the new breakers.
  is_loose: Bool,  // It's a single that any free slot will do for, so the packer isn't told of it.
  shape: Int,      // Every place that any of its choices allows.
  choices: List<Choice>,
  is_restricted: Bool = false,  // Its `only` rules out a place that it would otherwise have.
  place_count: Int = 0,         // How many places its shape has.
}

// These are the same for all of an item's choices. It has to have one.
pub fn Item.load(self) -> Int {
  claim result == @first_effect().load()

  @choices[0].effect.loads.sum()
}

pub fn Item.span(self) -> Int {
  claim result == @first_effect().span()

  @choices[0].effect.slots.sum()
}

// Returns the largest number that divides each of its loads, or 0 if they're all 0.
pub fn Item.unit(self) -> Int {
  claim every load in @first_effect().loads { is_multiple(load, result) }

  [a, b, c] = @choices[0].effect.loads
  common_unit(common_unit(a, b), c)
}

// Returns an item for each breaker, and adds the shapes that they name to `shapes`.
pub fn items_for(breakers: [Breaker], space: Space, edit shapes: List<Shape>) -> List<Item> {
  proved require are_shapes(shapes, space.slots.size)
  claim are_shapes(shapes, space.slots.size)
  claim are_items_for(result, breakers, space, shapes)
    and are_sound(result, space.panel.phase_count)

  var items = List<Item>()
  for index, breaker in breakers {
    spec fewer = shapes
    item = item_for(index, breaker, space, edit shapes)
    prove every i, each in items { each.is_for(breakers[i], space, shapes) } by {
      each.is_still_for(breakers[i], space, fewer, shapes)
    }

    items.push(item)
  }

  items
}

fn item_for(index: Int, breaker: Breaker, space: Space, edit shapes: List<Shape>) -> Item {
  proved require are_shapes(shapes, space.slots.size)
  claim are_shapes(shapes, space.slots.size) and (old shapes).is_prefix_of(shapes)
  claim result.index == index and result.is_for(breaker, space, shapes)
  claim result.is_sound(space.panel.phase_count)

  anywhere = space.shape_for(breaker)
  by_effect = starts_by_effect(anywhere, breaker, space)
  var choices = List<Choice>()
  for effect, starts in by_effect {
    invariant every choice in choices { choice.is_for(breaker, space, shapes) }
    invariant every done, its_starts in by_effect {
      _rest.has(done) or any choice in choices { shapes[choice.shape].starts == its_starts }
    }

    choices.push(Choice {
      effect,
      shape: intern(edit shapes, Shape { span: anywhere.span, starts }),
    })
  }

  item = Item {
    index,
    is_loose: breaker.loads is :single(_) and anywhere.starts.all(can_start => can_start),
    shape: intern(edit shapes, anywhere),
    choices,
    is_restricted: breaker.only is not none
      and anywhere != space.shape_for(Breaker { ..breaker, only: none }),
    place_count: anywhere.starts.count(can_start => can_start),
  }

  proof choices_are_sound(item, breaker, space, shapes)
  item
}

// Sorts the places where a breaker could go by the effect that it would have there.
fn starts_by_effect(anywhere: Shape, breaker: Breaker, space: Space) -> Map<Effect, List<Bool>> {
  proved require space.is_shape_for(breaker, anywhere)
  claim every effect, starts in result { are_starts_for(starts, effect, breaker, space) }
  claim every start, can_start in anywhere.starts {
    if can_start {
      any _, starts in result { starts[start] }
    }
  }

  var by_effect = Map<Effect, List<Bool>>()
  for start, can_start in anywhere.starts {
    invariant every effect, starts in by_effect { are_starts_for(starts, effect, breaker, space) }
    invariant every done in 0..start {
      if anywhere.starts[done] {
        any _, starts in by_effect { starts[done] }
      }
    }

    if not can_start { continue }
    edit starts = by_effect.get_or_insert_by(
      effect_at(start, breaker, space),
      () => List.filled(space.slots.size, false),
    )
    starts[start] = true
  }

  by_effect
}

fn effect_at(start: Int, breaker: Breaker, space: Space) -> Effect {
  proved require space.holds(breaker, start)
  claim result.is_at(start, breaker.loads, space)

  var effect = Effect { loads: [0; 3], slots: [0; 3] }
  for pole, load in breaker.loads.by_slot() {
    phase = Int(space.slots[start + pole].phase)
    effect.loads[phase] = Int(load)
    effect.slots[phase] = 1
  }

  effect
}

// Returns the index of `shape` in `shapes`, after adding it if it's new.
fn intern(edit shapes: List<Shape>, take shape: Shape) -> Int {
  if shapes.find(shape) is some(index) { return index }
  shapes.push(shape)
  shapes.size - 1
}

// A breaker has this effect if its top is at `start`.
pub spec fn Effect.is_at(self, start: Int, loads: Loads, space: Space) -> Bool {
  opaque

  @has_poles(loads.pole_count(), start, loads, space)
}

// Each of the breaker's first `count` poles is on its slot's phase, and nothing else is on any.
pub spec fn Effect.has_poles(self, count: Int, start: Int, loads: Loads, space: Space) -> Bool {
  (every pole in 0..count {
    phase = space.phase_at(start + pole)
    @loads[phase] == loads.on_pole(pole) and @slots[phase] == 1
  })
    and every phase in 0..3 {
      (@loads[phase] == 0 and @slots[phase] == 0)
        or any pole in 0..count { space.phase_at(start + pole) == phase }
    }
}

pub spec fn are_items_for(
  items: [Item],
  breakers: [Breaker],
  space: Space,
  shapes: [Shape],
) -> Bool {
  items.size == breakers.size
    and every i, item in items { item.index == i and item.is_for(breakers[i], space, shapes) }
}

pub spec fn Item.is_for(self, breaker: Breaker, space: Space, shapes: [Shape]) -> Bool {
  0 <= @shape < shapes.size
    and (if @is_loose {
      every can_start in shapes[@shape].starts { can_start }
    })
    and space.is_shape_for(breaker, shapes[@shape])
    and (every choice in @choices { choice.is_for(breaker, space, shapes) })
    and every start in 0..space.slots.size {
      if space.holds(breaker, start) {
        any choice in @choices { shapes[choice.shape].starts[start] }
      }
    }
}

pub spec fn Item.takes_a_slot_at_most(self) -> Bool {
  every choice in @choices {
    every phase in 0..3 { 0 <= choice.effect.slots[phase] <= 1 }
  }
}

pub spec fn no_choice() -> Choice {
  Choice { effect: Effect { loads: [0; 3], slots: [0; 3] }, shape: 0 }
}

pub spec fn Effect.load(self) -> Int { @loads[0] + @loads[1] + @loads[2] }
pub spec fn Effect.span(self) -> Int { @slots[0] + @slots[1] + @slots[2] }

pub spec fn Item.first_effect(self) -> Effect { (@choices.first() else no_choice()).effect }

// Each choice puts the same loads on some of the panel's phases, and has a shape of its own.
pub spec fn Item.is_sound(self, phase_count: Int) -> Bool {
  first = @first_effect()
  @takes_a_slot_at_most() and every choice in @choices {
    choice.effect.load() == first.load()
      and choice.effect.span() == first.span()
      and (phase_count == 3 or choice.effect.loads[2] == 0)
      and (every other in @choices { other.shape != choice.shape or other == choice })
      and every load in choice.effect.loads { load == 0 or first.loads.has(load) }
  }
}

pub spec fn are_sound(items: [Item], phase_count: Int) -> Bool {
  every item in items { item.is_sound(phase_count) }
}

pub spec fn Item.has_unit(self, unit: Int) -> Bool {
  every choice in @choices {
    every phase in 0..3 { is_multiple(choice.effect.loads[phase], unit) }
  }
}

pub spec fn are_numbered(items: [Item]) -> Bool {
  every i, item in items { item.index == i }
}

// Returns the item's choice that has the shape which `shape_indexes` gives its breaker.
pub spec fn Item.choice_in(self, shape_indexes: [Int]) -> Choice? {
  @choices.first_where(choice => shape_indexes.get(@index) == choice.shape)
}
