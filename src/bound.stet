// Decides whether a partly finished layout could still end with a small gap.
import ./choices { Item }
import ./reach { Range, Reach }
import ./tally { Tally }

// Roughly how many ranges a Reach may hold, and how many are useful in one of its lists. These only
// trade memory for speed: the answer is the same whatever they are.
const ranges_per_phase = 1_000_000
const ranges_per_list = 512

// Later rounds of narrowing rarely rule out anything more.
const max_rounds = 4

pub type Bound {
  final_load: Int,  // The sum of all the phases' loads, once every item is placed.
  spare_slots: Int,  // How many slots will be left then.
  units: List<Int>,  // For each depth, what divides all the undecided loads, or 0 if they're all 0.
  reaches: List<Reach>,  // One for each phase.
}

// The items are in the order that they'll be decided, and each has a choice.
pub fn Bound.new(start: Tally, items: [Item]) -> Bound {
  list_count = (items.size + 1) * (min(items.size, start.room.sum()) / start.phase_count + 1)
  max_ranges = (ranges_per_phase / list_count).clamp(1, ranges_per_list)

  var units = List.filled(items.size + 1, 0)
  for depth in reverse 0..items.size { units[depth] = units[depth + 1].gcd(items[depth].unit()) }

  Bound {
    final_load: start.loads.sum() + items.sum(item => item.load()),
    spare_slots: start.room.sum() - items.sum(item => item.span()),
    units,
    reaches: List.filled_by(
      start.phase_count,
      phase => Reach.new(items, phase, start.room[phase], max_ranges),
    ),
  }
}

// Returns false only if no choices for the items from `depth` on end with a gap of at most `gap`.
//
// It keeps a range for each phase's final load, and narrows each by the others and by what the
// items can add, until one is empty or none changes.
pub fn Bound.allows(self, depth: Int, tally: Tally, gap: Int) -> Bool {
  if gap < 0 { return false }

  phase_count = tally.phase_count
  var finals = [Range { low: 0, high: 0 }; 3]
  for phase in 0..phase_count { finals[phase] = @near_mean(depth, tally, phase, gap) }

  for round in 0..max_rounds {
    var has_changed = false
    for phase in 0..phase_count {
      wanted = @left_by_others(finals[..phase_count], phase, gap)
      if round > 0 and wanted == finals[phase] { continue }

      load = tally.loads[phase]
      slots = Range { low: tally.room[phase] - @spare_slots, high: tally.room[phase] }
      added = @reaches[phase].narrow(depth, slots, wanted.shifted(-load)) else return false
      finals[phase] = added.shifted(load)
      has_changed = true
    }

    if not has_changed { break }
  }

  true
}

// Returns a phase's range, given how far it can end above or below each other phase. That's `gap`
// at most, and may be less, since their difference can only change by whole units.
fn Bound.near_mean(self, depth: Int, tally: Tally, phase: Int, gap: Int) -> Range {
  unit = max(@units[depth], 1)
  var most_above = 0, most_below = 0
  for other in 0..tally.phase_count {
    if other == phase { continue }
    lead = tally.loads[phase] - tally.loads[other]
    most_above += gap - (gap - lead).floor_mod(unit)
    most_below += gap - (gap + lead).floor_mod(unit)
  }

  Range {
    low: (@final_load - most_below).ceil_div(tally.phase_count),
    high: (@final_load + most_above).floor_div(tally.phase_count),
  }
}

// Narrows one phase's range: it's within `gap` of each other phase, and takes what they don't.
fn Bound.left_by_others(self, finals: [Range], phase: Int, gap: Int) -> Range {
  var range = finals[phase], rest = Range { low: @final_load, high: @final_load }
  for index, other in finals {
    if index == phase { continue }
    range = range.within(Range { low: other.low - gap, high: other.high + gap })
    rest = Range { low: rest.low - other.high, high: rest.high - other.low }
  }

  range.within(rest)
}
