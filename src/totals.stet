// Adds up the load on each phase of a layout.
import json { Json }
import ./layout { Layout }
import ./panel { Breaker, Panel, Phase, Placement }

pub data PhaseTotal { phase: Phase, load: Int }

pub PhaseTotal is Json

// Returns a total for each of the panel's phases, in order. The loads' sum has to fit in an Int.
pub fn of(layout: Layout) -> List<PhaseTotal> {
  claim are_totals(result, layout.panel, layout.placements)

  var totals = List<PhaseTotal>()
  for phase in layout.panel.phases() {
    totals.push(PhaseTotal { phase, load: total_on(phase, layout) })
  }

  totals
}

fn total_on(phase: Phase, layout: Layout) -> Int {
  claim result == layout.placements.sum(placed => load_on(phase, layout.panel, placed))

  var total = 0
  for placed in layout.placements {
    total += shares(layout.panel, placed.breaker, placed.column, placed.row)[Int(phase)]
  }

  total
}

// Returns what the breaker would put on each phase, from A to C, if it were there.
pub fn shares(panel: Panel, breaker: Breaker, column: Int, row: Int) -> [Int; 3] {
  proved require panel.can_hold(breaker.loads, column, row)
  claim every phase: Phase {
    result[Int(phase)] == load_on(phase, panel, Placement { breaker, column, row })
  }

  slots = panel.columns[column - 1][row - 1..]
  var loads = [0; 3]
  match breaker.loads {
    :single(load) => loads[Int(slots[0].phase)] = load
    :tandem(first, second) => loads[Int(slots[0].phase)] = first + second
    :multipole(poles) => for pole, load in poles {
      invariant every phase: Phase {
        loads[Int(phase)]
          == range_list(0, pole).sum(i => if slots[i].phase == phase { poles[i] } else { 0 })
      }

      loads[Int(slots[pole].phase)] += load
    }
  }

  loads
}

// Returns how much more the heaviest phase carries than the lightest.
pub fn gap(totals: [PhaseTotal]) -> Int {
  require not totals.is_empty()
  claim is_gap(result, totals)

  heaviest = totals.max_by(total => total.load) else panic("there's a total")
  lightest = totals.min_by(total => total.load) else panic("there's a total")
  heaviest.load - lightest.load
}

pub spec fn is_gap(gap: Int, totals: [PhaseTotal]) -> Bool {
  (every one in totals {
    every other in totals { one.load - other.load <= gap }
  })
    and any one in totals {
      any other in totals { one.load - other.load == gap }
    }
}

pub spec fn are_totals(totals: [PhaseTotal], panel: Panel, placements: [Placement]) -> Bool {
  totals.size == panel.phase_count and every i, total in totals {
    Int(total.phase) == i
      and total.load == placements.sum(placed => load_on(total.phase, panel, placed))
  }
}

// What one breaker puts on a phase. Both circuits of a tandem are on its slot's phase.
pub spec fn load_on(phase: Phase, panel: Panel, placed: Placement) -> Int {
  if not panel.can_hold(placed.breaker.loads, placed.column, placed.row) { return 0 }
  slots = panel.columns[placed.column - 1][placed.row - 1..]
  match placed.breaker.loads {
    :single(load) => if slots[0].phase == phase { load } else { 0 }
    :tandem(first, second) => if slots[0].phase == phase { first + second } else { 0 }
    :multipole(poles) =>
      range_list(0, poles.size).sum(i => if slots[i].phase == phase { poles[i] } else { 0 })
  }
}

// Wherever a breaker sits, the panel's phases carry all of its load between them, and no more. If
// some went missing, an overloaded panel could look balanced.
pub proof fn no_load_is_lost(panel: Panel, placed: Placement) {
  require panel.can_hold(placed.breaker.loads, placed.column, placed.row)

  spec on_c = if panel.phase_count == 3 { load_on(:c, panel, placed) } else { 0 }
  claim load_on(:a, panel, placed) + load_on(:b, panel, placed) + on_c
    == match placed.breaker.loads {
      :single(load) => load
      :tandem(first, second) => first + second
      :multipole(poles) => poles.sum()
    }
}
