// The spec, worked out the slow way: try every new breaker in every slot. It shares only the data
// types with the library.
import /panel_allocator { Job }
import ./panel { Breaker, Panel, Placement }
import ./samples { at }

// Returns the smallest gap of any valid layout, or none if there's no valid layout.
pub fn smallest_gap(job: Job) -> Int? { smallest_gap_from(job.panel, job.installed, job.new) }

fn smallest_gap_from(panel: Panel, placed: [Placement], rest: [Breaker]) -> Int? {
  totals = try totals_if_valid(panel, placed)
  breaker = rest.first() else return spread(totals)

  var gaps = List<Int>()
  for i, column in panel.columns {
    for j in 0..column.size {
      var more = copy placed
      more.push(at(i + 1, j + 1, breaker))
      if smallest_gap_from(panel, more, rest[1..]) is some(gap) { gaps.push(gap) }
    }
  }

  gaps.min()
}

// Gives the same answer as `smallest_gap` for up to about eight new breakers. It goes down each
// column, and keeps every way to fill the slots so far: the breakers that it used, and the totals.
pub fn smallest_gap_by_slots(job: Job) -> Int? {
  installed = try totals_if_valid(job.panel, job.installed)
  var ways = Set.of([(0, installed)])
  for i, column in job.panel.columns {
    var above_row = List.filled(column.size + 1, Set<(Int, List<Int>)>())
    above_row[0] = ways
    for j in 0..column.size {
      here = above_row[j].keys()
      above_row[j + 1].extend(here)
      for index, breaker in job.new {
        var alone = copy job.installed
        alone.push(at(i + 1, j + 1, breaker))
        with_it = totals_if_valid(job.panel, alone) else continue
        poles = if breaker.loads is :multipole(loads) { loads.size } else { 1 }
        for (used, totals) in here {
          if (used & (1 << index)) != 0 { continue }
          sums = List.filled_by(totals.size, p => totals[p] + with_it[p] - installed[p])
          above_row[j + poles].add((used | (1 << index), sums))
        }
      }
    }

    ways = above_row[column.size]
  }

  complete = ways.keys().filter(((used, _)) => used == (1 << job.new.size) - 1)
  complete.filter_map(((_, totals)) => spread(totals)).min()
}

// Returns the smallest gap of any valid layout that one move or one swap of new breakers makes of
// this one. That includes moving a breaker to where it is.
pub fn smallest_gap_by_hand(job: Job, placements: [Placement]) -> Int? {
  var gaps: List<Int?> = [gap_if_valid(job.panel, placements)]
  for index in job.installed.size..placements.size {
    one = placements[index]
    var changed = copy placements
    for i, column in job.panel.columns {
      for j in 0..column.size {
        changed[index] = at(i + 1, j + 1, one.breaker)
        gaps.push(gap_if_valid(job.panel, changed))
      }
    }

    for later in index + 1..placements.size {
      other = placements[later]
      changed[index] = at(other.column, other.row, one.breaker)
      changed[later] = at(one.column, one.row, other.breaker)
      gaps.push(gap_if_valid(job.panel, changed))
      changed[later] = other
    }
  }

  gaps.filter_map(gap => gap).min()
}

// Says whether a new breaker could go to a smaller row number, in any column, while the other
// breakers and the totals stay as they are.
pub fn can_lift_any(job: Job, placements: [Placement]) -> Bool {
  totals = totals_if_valid(job.panel, placements) else panic("the layout is valid")
  for index in job.installed.size..placements.size {
    one = placements[index]
    var changed = copy placements
    for column in 1..=job.panel.columns.size {
      for row in 1..one.row {
        changed[index] = at(column, row, one.breaker)
        if totals_if_valid(job.panel, changed) == totals { return true }
      }
    }
  }

  false
}

pub fn gap_if_valid(panel: Panel, placements: [Placement]) -> Int? {
  spread(try totals_if_valid(panel, placements))
}

pub fn spread(totals: [Int]) -> Int? { (try totals.max()) - (try totals.min()) }

// Returns the total of each phase, or none if the layout breaks a rule.
pub fn totals_if_valid(panel: Panel, placements: [Placement]) -> List<Int>? {
  var totals = List.filled(panel.phase_count, 0), used = List<(Int, Int)>()
  for placed in placements {
    var poles = List<Int>(), phases = List<Int>()
    match placed.breaker.loads {
      :single(load) => poles.push(load)
      :tandem(first, second) => poles.push(first + second)
      :multipole(loads) => for load in loads { poles.push(load) }
    }

    for pole, load in poles {
      slot = try (try panel.columns.get(placed.column - 1)).get(placed.row - 1 + pole)
      if slot.blocked { return none }
      if placed.breaker.only is some(only) {
        if only.phases is some(list) and list.all(phase => phase != slot.phase) { return none }
        if only.columns is some(list) and list.all(column => column != placed.column) {
          return none
        }

        if only.rows is some(list) and list.all(row => row != placed.row + pole) { return none }
      }

      if placed.breaker.loads is :tandem(_, _) and not slot.accepts_tandem { return none }
      if used.has((placed.column, placed.row + pole)) or phases.has(Int(slot.phase)) { return none }
      used.push((placed.column, placed.row + pole))
      phases.push(Int(slot.phase))
      totals[Int(slot.phase)] += load
    }
  }

  totals
}
