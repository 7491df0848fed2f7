// Makes up jobs for tests.
import random
import /panel_allocator { Job, max_total_load }
import ./balance { Balancer }
import ./model
import ./packing { Packer }
import ./panel { Breaker, Load, Only, Panel, Phase, Placement, Position, Slot }
import ./samples { at, layout_of, multipole, panel_of, single, tandem, with_blocked }
import ./setup { Setup }

// The loads in one job: a multiple of `unit` from `low` to `high` units, or now and then
// any load at all.
data LoadStyle { unit: Int, low: Int, high: Int, odd_chance: F64 = 0.0 }

const load_styles: List<LoadStyle> = [
  LoadStyle { unit: 1, low: 0, high: 2 },
  LoadStyle { unit: 1, low: 1, high: 20 },
  LoadStyle { unit: 1, low: 100, high: 5000 },
  LoadStyle { unit: 100, low: 1, high: 30 },
  LoadStyle { unit: 180, low: 1, high: 10, odd_chance: 0.1 },
  LoadStyle { unit: 5_000_000_000_000_000, low: 0, high: 4 },  // These add up to near the limit.
]

fn LoadStyle.draw(self, edit rng: random.Rng) -> Load {
  if rng.chance(@odd_chance) { return rng.between(0, @unit * @high) }
  @unit * rng.between(@low, @high)
}

// The panel is often irregular, and the new breakers often don't fit.
pub fn any_job(seed: u64, max_slots: Int, max_new: Int) -> Job {
  var rng = random.new(seed)
  slot_count = rng.between(max_slots / 2, max_slots)
  var job = Job { panel: any_panel(edit rng, slot_count), new: [] }
  style = load_styles[rng.below(load_styles.size)]
  for _ in 0..rng.below(4) {
    job.installed.push(at(rng.between(1, 3), rng.between(1, 4), any_breaker(edit rng, style)))
    if model.totals_if_valid(job.panel, job.installed) is none { _ = job.installed.pop() }
  }

  job.new = List.filled_by(rng.between(max_new / 2, max_new), _ => any_breaker(edit rng, style))
  job
}

// The same, with some of the slots blocked that no installed breaker is in.
pub fn any_blocked_job(seed: u64, max_slots: Int, max_new: Int) -> Job {
  var rng = random.new(seed +% 1), job = any_job(seed, max_slots, max_new)
  for _ in 0..rng.below(4) {
    column = rng.between(1, job.panel.columns.size)
    panel = with_blocked(job.panel, column, [rng.between(1, job.panel.columns[column - 1].size)])
    if model.totals_if_valid(panel, job.installed) is not none { job.panel = panel }
  }

  job
}

// The same again, with restrictions on many of the new breakers.
pub fn any_restricted_job(seed: u64, max_slots: Int, max_new: Int) -> Job {
  var rng = random.new(seed +% 2), job = any_blocked_job(seed, max_slots, max_new)
  chance = rng.float()
  for edit breaker in job.new {
    column = rng.between(1, job.panel.columns.size)
    row = rng.between(1, job.panel.columns[column - 1].size)
    if rng.chance(chance) {
      breaker.only = only_around(edit rng, job.panel, at(column, row, breaker))
    }
  }

  job
}

// A restriction that lists the placement's slots, and others, some of which the panel doesn't have.
fn only_around(edit rng: random.Rng, panel: Panel, placed: Placement) -> Only {
  slots = panel.columns[placed.column - 1]
  var phases: List<Phase> = [Phase.all[rng.below(3)]]
  var rows = List.filled_by(rng.below(slots.size), _ => Position(rng.between(1, slots.size + 1)))
  for row in placed.row..placed.row + placed.breaker.loads.span() {
    rows.push(row)
    if slots.get(row - 1) is some(slot) { phases.push(slot.phase) }
  }

  var only = Only {}
  if rng.chance(0.4) { only.phases = phases }
  if rng.chance(0.4) { only.columns = [rng.between(1, 4), placed.column] }
  if rng.chance(0.4) { only.rows = rows }
  only
}

// Fills a panel to its last slot, and then takes out many of the breakers to be the new ones.
// Returns that job, and the full layout, which shows that they fit.
pub fn job_that_fits(seed: u64, slot_count: Int) -> (Job, List<Placement>) {
  var rng = random.new(seed)
  var job = Job { panel: any_panel(edit rng, slot_count), new: [] }, full = List<Placement>()
  style = load_styles[rng.below(load_styles.size)]
  for i, column in job.panel.columns {
    for j in 0..column.size {
      for breaker in [any_breaker(edit rng, style), single(style.draw(edit rng))] {
        full.push(at(i + 1, j + 1, breaker))
        if model.totals_if_valid(job.panel, full) is none { _ = full.pop() }
      }
    }
  }

  stay_chance = rng.float() / 2.0
  for placed in full {
    if rng.chance(stay_chance) { job.installed.push(placed) } else { job.new.push(placed.breaker) }
  }

  rng.shuffle(edit job.new)
  (job, full)
}

// The same, with restrictions that the full layout keeps, and some of its singles' slots blocked.
pub fn restricted_job_that_fits(seed: u64, slot_count: Int) -> (Job, List<Placement>) {
  (plain, plain_full) = job_that_fits(seed, slot_count)
  var rng = random.new(seed +% 1)
  var job = Job { panel: plain.panel, new: [] }
  var full = List<Placement>()
  chance = rng.float()
  for each in plain_full {
    if each.breaker.loads is :single(_) and rng.chance(0.1) {
      job.panel = with_blocked(job.panel, each.column, [each.row])
      continue
    }

    var placed = copy each
    if rng.chance(chance) { placed.breaker.only = only_around(edit rng, job.panel, each) }
    full.push(placed)
    if plain.installed.has(each) {
      job.installed.push(placed)
    } else {
      job.new.push(placed.breaker)
    }
  }

  rng.shuffle(edit job.new)
  (job, full)
}

// An irregular 84-slot panel, nearly filled with tandems and multipoles. They fit, but almost all
// of the search's steps go to the packer, and it needs millions of them.
pub fn hard_to_pack() -> Job {
  panel = panel_of(
    3,
    "BbCBBAbABCCbAccbCCcCABCCbBacAbBbcAcCBCBbac bABAACaCccAABABABCccCBBcAbBCCABccbABCbCCAB",
  )

  var rng = random.new(1)
  tandems = List.filled_by(12, _ => tandem(rng.below(1000), rng.below(1000)))
  two_poles = List.filled_by(30, _ => multipole([rng.below(5000), rng.below(5000)]))
  three_poles = List.filled_by(2, _ => multipole(List.filled_by(3, _ => Load(rng.below(5000)))))
  Job { panel, new: tandems + two_poles + three_poles }
}

pub fn setup_for(job: Job) -> Setup { Setup.new(layout_of(job.panel, job.installed), job.new) }

// Has the balancer beat its own answers for as long as it can, with no moves or swaps to help it.
// Returns the last one's gap, and whether it showed that none is smaller.
pub fn search(take balancer: Balancer, edit packer: Packer) -> (Int?, Bool) {
  var gap: Int? = none
  loop {
    match balancer.beat(gap else max_total_load, edit packer) {
      :found(answer) => gap = answer.gap
      :none_is_smaller => return (gap, true)
      :out_of_steps => return (gap, false)
    }
  }
}

fn any_panel(edit rng: random.Rng, slot_count: Int) -> Panel {
  phase_count = if rng.chance(0.3) { 2 } else { 3 }
  is_regular = rng.chance(0.5)
  column_count = rng.between(1, 3)
  columns = List.filled_by(column_count, _ => List.filled_by(slot_count / column_count, row => {
    phase = if is_regular { row % phase_count } else { rng.below(phase_count) }
    Slot { phase: Phase.all[phase], accepts_tandem: rng.chance(0.5) }
  }))

  Panel { phase_count, columns }
}

fn any_breaker(edit rng: random.Rng, style: LoadStyle) -> Breaker {
  loads = List.filled_by(3, _ => style.draw(edit rng))
  match rng.below(10) {
    0..=3 => single(loads[0])
    4..=5 => tandem(loads[0], loads[1])
    6 => multipole([loads[0], loads[0]])
    7..=8 => multipole(loads[..2])
    else => multipole(loads)
  }
}
