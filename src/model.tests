// The spec, worked out the slow way: try every new breaker in every slot. It shares only the data
// types with the library.
import random
import /panel_allocator { Job }
import ./panel { Breaker, Load, Panel, Phase, Placement, Slot }
import ./samples { at, multipole, single, tandem }

// Returns the smallest gap of any valid layout, or none if there's no valid layout.
pub fn smallest_gap(job: Job) -> Int? { smallest_gap_from(job.panel, job.installed, job.new) }

fn smallest_gap_from(panel: Panel, placed: [Placement], rest: [Breaker]) -> Int? {
  totals = try totals_if_valid(panel, placed)
  breaker = rest.first() else return (try totals.max()) - (try totals.min())

  var gaps = List<Int>()
  for i, column in panel.columns {
    for j in 0..column.size {
      var more = copy placed
      more.push(at(i + 1, j + 1, breaker))
      if smallest_gap_from(panel, more, rest[1..]) is some(gap) { gaps.push(gap) }
    }
  }

  gaps.min()
}

// Returns the total of each phase, or none if the layout breaks a rule.
pub fn totals_if_valid(panel: Panel, placements: [Placement]) -> List<Int>? {
  var totals = List.filled(panel.phase_count, 0), used = List<(Int, Int)>()
  for placed in placements {
    var poles = List<Int>(), phases = List<Int>()
    match placed.breaker.loads {
      :single(load) => poles.push(load)
      :tandem(first, second) => poles.push(first + second)
      :multipole(loads) => for load in loads { poles.push(load) }
    }

    for pole, load in poles {
      slot = try (try panel.columns.get(placed.column - 1)).get(placed.row - 1 + pole)
      if placed.breaker.loads is :tandem(_, _) and not slot.accepts_tandem { return none }
      if used.has((placed.column, placed.row + pole)) or phases.has(Int(slot.phase)) { return none }
      used.push((placed.column, placed.row + pole))
      phases.push(Int(slot.phase))
      totals[Int(slot.phase)] += load
    }
  }

  totals
}

// Returns a job that's small enough for `smallest_gap`. Its panel is often irregular, its loads
// often tie, and its new breakers often don't fit.
pub fn small_job(seed: u64) -> Job {
  var rng = random.new(seed)
  phase_count = if rng.chance(0.3) { 2 } else { 3 }
  is_regular = rng.chance(0.5)
  column_count = rng.between(1, 3)
  columns = List.filled_by(
    column_count,
    _ => List.filled_by(rng.between(4, 10) / column_count, row => {
      phase = if is_regular { row % phase_count } else { rng.below(phase_count) }
      Slot { phase: Phase.all[phase], accepts_tandem: rng.chance(0.5) }
    }),
  )

  var job = Job { panel: Panel { phase_count, columns }, new: [] }
  max_load = [2, 20, 5000][rng.below(3)]
  for _ in 0..rng.below(4) {
    job.installed.push(at(rng.between(1, 3), rng.between(1, 4), any_breaker(edit rng, max_load)))
    if totals_if_valid(job.panel, job.installed) is none { _ = job.installed.pop() }
  }

  job.new = List.filled_by(rng.between(1, 4), _ => any_breaker(edit rng, max_load))
  job
}

fn any_breaker(edit rng: random.Rng, max_load: Int) -> Breaker {
  loads = List.filled_by(3, _ => Load(rng.between(0, max_load)))
  match rng.below(10) {
    0..=3 => single(loads[0])
    4..=5 => tandem(loads[0], loads[1])
    6 => multipole([loads[0], loads[0]])
    7..=8 => multipole(loads[..2])
    else => multipole(loads)
  }
}
