// The state of each phase while breakers are being chosen.
import ./choices { ByPhase, Effect, Item, are_sound }
import ./layout { Layout }
import ./panel { Panel, Phase, PhaseCount, Placement }
import ./space { Space }
import ./totals

// The load and the free slots that each phase has.
pub data Tally { phase_count: PhaseCount, loads: ByPhase, room: ByPhase }

pub fn Tally.new(installed: Layout, space: Space) -> Tally {
  claim result.counts(installed.panel, installed.placements, space)

  var tally = Tally { phase_count: installed.panel.phase_count, loads: [0; 3], room: [0; 3] }
  for total in totals.of(installed) { tally.loads[Int(total.phase)] = total.load }
  for slot in space.slots { tally.room[Int(slot.phase)] += 1 }
  tally
}

pub fn Tally.with_effect(self, effect: Effect) -> Tally {
  claim result.follows(self, effect)

  var next = self
  for phase in 0..3 {
    next.loads[phase] += effect.loads[phase]
    next.room[phase] -= effect.slots[phase]
  }

  next
}

pub fn Tally.gap(self) -> Int { gap_among(@phase_count, @loads) }

pub fn gap_among(phase_count: PhaseCount, loads: ByPhase) -> Int {
  claim result == gap_between(phase_count, loads[0], loads[1], loads[2])

  var lightest = loads[0], heaviest = loads[0]
  for load in loads[..phase_count] {
    lightest = min(lightest, load)
    heaviest = max(heaviest, load)
  }

  heaviest - lightest
}

// Larger totals have larger squares, so this is smallest for the most even loads.
pub fn Tally.unevenness(self) -> i128 { @loads.sum(load => i128(load) * load) }

// Neither the tally nor the items put any load on a phase that the panel doesn't have.
pub spec fn Tally.is_start_for(self, items: [Item]) -> Bool {
  are_sound(items, @phase_count) and (@phase_count == 3 or @loads[2] == 0)
}

pub spec fn Tally.follows(self, before: Tally, effect: Effect) -> Bool {
  @phase_count == before.phase_count and every phase in 0..3 {
    @loads[phase] == before.loads[phase] + effect.loads[phase]
      and @room[phase] == before.room[phase] - effect.slots[phase]
  }
}

pub spec fn gap_between(phase_count: Int, a: Int, b: Int, c: Int) -> Int {
  if phase_count == 3 { max(a, max(b, c)) - min(a, min(b, c)) } else { max(a, b) - min(a, b) }
}

pub spec fn Tally.counts(self, panel: Panel, installed: [Placement], space: Space) -> Bool {
  @phase_count == panel.phase_count and every phase: Phase {
    load = installed.sum(placed => totals.load_on(phase, panel, placed))
    @loads[Int(phase)] == (if Int(phase) < @phase_count { load } else { 0 })
      and @room[Int(phase)] == space.slots.count(slot => slot.phase == phase)
  }
}
