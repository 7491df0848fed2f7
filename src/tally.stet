// The state of each phase while breakers are being chosen.
import ./choices { ByPhase, Effect }

// The load and the free slots that each phase has.
pub data Tally { phase_count: Int, loads: ByPhase, room: ByPhase }

pub fn Tally.with_effect(self, effect: Effect) -> Tally {
  var next = self
  for phase in 0..3 {
    next.loads[phase] += effect.loads[phase]
    next.room[phase] -= effect.slots[phase]
  }

  next
}

pub fn Tally.gap(self) -> Int {
  var lightest = @loads[0], heaviest = @loads[0]
  for load in @loads[..@phase_count] {
    lightest = min(lightest, load)
    heaviest = max(heaviest, load)
  }

  heaviest - lightest
}

// Larger totals have larger squares, so this is smallest for the most even loads.
pub fn Tally.unevenness(self) -> i128 { @loads.sum(load => i128(load) * load) }
