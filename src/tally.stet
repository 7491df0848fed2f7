// The state of each phase while breakers are being chosen.
import ./choices { ByPhase, Effect, Item, are_sound }
import ./layout { Layout }
import ./panel { PhaseCount }
import ./space { Space }
import ./totals

// The load and the free slots that each phase has.
pub data Tally { phase_count: PhaseCount, loads: ByPhase, room: ByPhase }

pub fn Tally.new(installed: Layout, space: Space) -> Tally {
  var tally = Tally { phase_count: installed.panel.phase_count, loads: [0; 3], room: [0; 3] }
  for total in totals.of(installed) { tally.loads[Int(total.phase)] = total.load }
  for slot in space.slots { tally.room[Int(slot.phase)] += 1 }
  tally
}

pub fn Tally.with_effect(self, effect: Effect) -> Tally {
  var next = self
  for phase in 0..3 {
    next.loads[phase] += effect.loads[phase]
    next.room[phase] -= effect.slots[phase]
  }

  next
}

pub fn Tally.gap(self) -> Int {
  var lightest = @loads[0], heaviest = @loads[0]
  for load in @loads[..@phase_count] {
    lightest = min(lightest, load)
    heaviest = max(heaviest, load)
  }

  heaviest - lightest
}

// Larger totals have larger squares, so this is smallest for the most even loads.
pub fn Tally.unevenness(self) -> i128 { @loads.sum(load => i128(load) * load) }

// Neither the tally nor the items put any load on a phase that the panel doesn't have.
pub spec fn Tally.is_start_for(self, items: [Item]) -> Bool {
  are_sound(items, @phase_count) and (@phase_count == 3 or @loads[2] == 0)
}
