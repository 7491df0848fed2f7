// Places new circuit breakers in a panel to balance its phases, leaving installed ones alone.

pub module

part proofs/fit, proofs/gaps, proofs/settled

import json { Json }
import ./src/balance { Answer, Balancer }
import ./src/choices { Choice, Effect, Item, are_items_for }
import ./src/layout { Layout, Move, after_move, after_swap, is_true_of, keeps_rules, share_a_slot }
import ./src/moves { gap_of }
import ./src/packing { Shape, Strip }
import ./src/panel
import ./src/plans { Plan }
import ./src/setup { Setup }
import ./src/space { FreeSlot, Space, loose_go_anywhere }
import ./src/spots { Spot, Spots }
import ./src/totals

pub type PoleLoads = panel.PoleLoads

pub type Load = panel.Load

pub type PhaseCount = panel.PhaseCount

pub type Panel = panel.Panel
pub type Slot = panel.Slot
pub type Phase = panel.Phase
pub type Breaker = panel.Breaker
pub type Loads = panel.Loads
pub type Only = panel.Only
pub type Phases = panel.Phases
pub type Position = panel.Position
pub type Positions = panel.Positions
pub type Placement = panel.Placement
pub type Misfit = panel.Misfit
pub type PhaseTotal = totals.PhaseTotal

// The most that a job's loads may add up to. It leaves room to add several totals in an Int.
pub const max_total_load = 1_000_000_000_000_000_000

pub type StepCount = Int where 0 <= it

pub data Job { panel: Panel, installed: List<Placement> = [], new: List<Breaker> }

pub data Allocation {
  placements: List<Placement>,  // The installed breakers and then the new ones, in the job's order.
  totals: List<PhaseTotal>,
  gap: Int,          // The heaviest phase's total less the lightest's.
  is_optimal: Bool,  // This is false only if `max_steps` ran out, so a smaller gap may exist.
}

pub Job is Json
pub Allocation is Json

// An index is a position in the job's `installed` or `new` list, counting from 0.
pub type Problem =
  | bad_installed(index: Int, name: Text, reason: Misfit)
  | too_much_load
  | no_place_for(index: Int, name: Text)  // This one wouldn't fit even by itself.
  | no_room  // Each new breaker would fit by itself, but no arrangement holds them all.

pub Problem is Shown {
  fn text(self) -> Text {
    match self {
      :bad_installed(index, name, reason) =>
        "installed[{index}] ({json.quote(name)}) can't be there: {reason.message}"
      :too_much_load => "the loads add up to more than {max_total_load.with_commas()}"
      :no_place_for(index, name) => "new[{index}] ({json.quote(name)}) fits in no free slot"
      :no_room => "no arrangement holds all the new breakers"
    }
  }
}

// Places all of the job's new breakers, with the smallest gap that any valid layout has. None of
// them could go to a higher row by itself and leave every phase's total as it is.
//
// That usually takes milliseconds, but the problem is NP-hard, and a rare job takes far longer.
// With `max_steps`, the search for a smaller gap stops there. It never affects whether the breakers
// fit, and no one move or swap of new breakers betters the layout that it stops at.
pub fn allocate(job: Job, max_steps: StepCount? = none) -> Allocation fails Problem uses nothing {
  claim if succeeds { is_valid(result, job) }
  claim if succeeds and max_steps is none { result.is_optimal }
  claim if succeeds and result.is_optimal {
    every other: Allocation {
      if is_valid(other, job) { result.gap <= other.gap }
    }
  }

  // No pole is in a blocked slot, or outside the places that its breaker is restricted to.
  claim if succeeds {
    every placed in result.placements { is_where_permitted(placed, job.panel) }
  }

  // However soon the search stops, one move or one swap can't give a smaller gap.
  claim if succeeds { is_settled(result, job) }

  // However soon the search stops, no new breaker can be lifted.
  claim if succeeds { is_closed_up(result, job) }

  claim (fails :too_much_load) == (load_of(job) > max_total_load)
  claim if fails :bad_installed(index, name, reason) {
    is_first_misplaced(job, index, name, reason)
  }

  claim if fails :no_place_for(index, name) { has_no_place(job, index, name) }
  claim if fails :no_room {
    keeps_rules(job.panel, job.installed) and each_fits_alone(job)
  }

  // Short of too much load, a job is never refused if it has a layout.
  claim if fails and load_of(job) <= max_total_load {
    every all: List<Placement> { not is_layout(all, job) }
  }

  if total_load(job) > max_total_load { fail :too_much_load }
  installed = install(job)
  setup = Setup.new(installed, job.new)
  if setup.items.find_where(item => item.choices.is_empty()) is some(index) {
    proof nowhere_in_the_strip(job, setup.space, index)
    fail :no_place_for(index, job.new[index].name)
  }

  // Whether the breakers fit is decided first, and without regard to loads.
  var packer = setup.packer()
  anywhere = setup.items.map(item => item.shape)
  is_loose = setup.items.map(item => item.is_loose)
  proof layouts_are_arrangements(job, setup.space, setup.items, setup.shapes)
  proof choices_are_places(job, setup.space, setup.items, setup.shapes)
  any_fit = setup.space.arrange(edit packer, is_loose, anywhere) else fail :no_room

  var best = settled(job, build(job, installed, any_fit))
  var balancer = Balancer.new(setup, max_steps)

  // Each answer is settled as it's found. If only the last were, more steps could end worse.
  loop {
    // Wherever the limit stops it, the best layout so far is fit to return.
    invariant is_valid(best, job) and is_settled(best, job) and is_closed_up(best, job)

    proof valid_is_permitted(best, job)
    match balancer.beat(best.gap, edit packer) {
      :found(answer) => {
        tops = setup.space.arrange(edit packer, is_loose, answer.shape_indexes)
          else panic("its shapes fit")
        spec gap_before = best.gap
        built = build(job, installed, tops)
        proof answer_is_built(job, setup, answer, tops, built)
        best = settled(job, built)
        proof balancer.remembers_for_less(gap_before, best.gap, setup.strip())
      }
      :none_is_smaller => {
        proof no_layout_is_below(job, setup, best.gap)
        return Allocation { ..best, is_optimal: true }
      }
      :out_of_steps => return best
    }
  }
}

fn total_load(job: Job) -> i128 {
  claim result == load_of(job)

  job.installed.sum(placed => placed.breaker.loads.total())
    + job.new.sum(breaker => breaker.loads.total())
}

fn install(job: Job) -> Layout fails Problem {
  claim if succeeds {
    result.panel == job.panel and result.placements == job.installed
  }

  claim if fails {
    fails :bad_installed(index, name, reason) and is_first_misplaced(job, index, name, reason)
  }

  claim if fails {
    every all: List<Placement> { not is_layout(all, job) }
  }

  var layout = Layout.new(job.panel)
  for index, placed in job.installed {
    layout.place(placed) catch reason { fail :bad_installed(index, placed.breaker.name, reason) }
  }

  layout
}

// The search only proposes slots. They go through `place`, so a bug there can't break a rule.
fn build(job: Job, take layout: Layout, tops: [FreeSlot]) -> Layout {
  proved require layout.panel == job.panel and layout.placements == job.installed
  claim result.panel == job.panel and is_layout(result.placements, job)
  claim are_at(result.placements, job, tops)

  for index, breaker in job.new {
    layout.place(Placement { breaker, column: tops[index].column, row: tops[index].row }) catch _ {
      panic("the search only proposes places that are valid and free")
    }
  }

  layout
}

// Makes whatever moves, swaps and lifts help, and adds up the totals.
fn settled(job: Job, take layout: Layout) -> Allocation {
  proved require layout.panel == job.panel and is_layout(layout.placements, job)
  claim is_valid(result, job) and is_settled(result, job) and not result.is_optimal
  claim is_closed_up(result, job)
  claim result.gap <= gap_of(job.panel, (old layout).placements)

  moves.settle(edit layout, job.installed.size)
  proof nothing_near_is_better(layout, job)
  by_phase = totals.of(layout)
  proof nothing_can_be_lifted(layout, job, by_phase)
  Allocation {
    placements: layout.placements,
    totals: by_phase,
    gap: totals.gap(by_phase),
    is_optimal: false,
  }
}

// What's promised of every allocation, apart from how well it's balanced.
pub spec fn is_valid(allocation: Allocation, job: Job) -> Bool {
  is_layout(allocation.placements, job)
    and totals.are_totals(allocation.totals, job.panel, allocation.placements)
    and totals.is_gap(allocation.gap, allocation.totals)
}

// The installed breakers where they were, and then each new one somewhere that the rules allow.
pub spec fn is_layout(all: [Placement], job: Job) -> Bool {
  all.size == job.installed.size + job.new.size
    and all[..job.installed.size] == job.installed
    and (every i, breaker in job.new { all[job.installed.size + i].breaker == breaker })
    and keeps_rules(job.panel, all)
}

// This goes by the slots that the breaker covers, and doesn't rely on `keeps_rules`.
pub spec fn is_where_permitted(placed: Placement, panel: Panel) -> Bool {
  opaque

  only = placed.breaker.only else Only {}
  every i, column in panel.columns {
    every j, slot in column {
      if layout.covers(placed, i + 1, j + 1) {
        not slot.blocked
          and (if only.phases is some(phases) { phases.has(slot.phase) })
          and (if only.columns is some(columns) {
            any each in columns { each == i + 1 }
          })
          and if only.rows is some(rows) {
            any each in rows { each == j + 1 }
          }
      }
    }
  }
}

// No valid layout that's one move or one swap away has a smaller gap.
pub spec fn is_settled(allocation: Allocation, job: Job) -> Bool {
  every other: Allocation {
    if is_valid(other, job) and is_move_or_swap(allocation.placements, other.placements) {
      allocation.gap <= other.gap
    }
  }
}

// One breaker has gone anywhere, or two have each other's column and row. The rest have stayed.
pub spec fn is_move_or_swap(before: [Placement], after: [Placement]) -> Bool {
  after.size == before.size and any i in 0..before.size {
    any j in 0..before.size { is_change_at(i, j, before, after) }
  }
}

spec fn is_change_at(i: Int, j: Int, before: [Placement], after: [Placement]) -> Bool {
  require after.size == before.size, 0 <= i < before.size, 0 <= j < before.size

  (i == j or (is_in_place_of(after[i], before[j]) and is_in_place_of(after[j], before[i])))
    and every k in 0..before.size { k == i or k == j or after[k] == before[k] }
}

spec fn is_in_place_of(one: Placement, other: Placement) -> Bool {
  one.column == other.column and one.row == other.row
}

// No valid layout with the same totals is this one with a breaker raised.
pub spec fn is_closed_up(allocation: Allocation, job: Job) -> Bool {
  every other: Allocation {
    if is_valid(other, job) and other.totals == allocation.totals {
      not has_one_raised(allocation.placements, other.placements)
    }
  }
}

// One breaker has gone to a smaller row number, in any column. The rest have stayed.
pub spec fn has_one_raised(before: [Placement], after: [Placement]) -> Bool {
  after.size == before.size and any i in 0..before.size {
    after[i].row < before[i].row and every k in 0..before.size { k == i or after[k] == before[k] }
  }
}

// The installed breakers keep the rules up to this one, which breaks them for this reason.
pub spec fn is_first_misplaced(job: Job, index: Int, name: Str, reason: Misfit) -> Bool {
  0 <= index < job.installed.size
    and name == job.installed[index].breaker.name
    and keeps_rules(job.panel, job.installed[..index])
    and not keeps_rules(job.panel, job.installed[..index + 1])
    and is_true_of(reason, job.installed[index], job.panel, job.installed[..index])
}

// This new breaker would break a rule wherever it went, even if it were the only one.
pub spec fn has_no_place(job: Job, index: Int, name: Str) -> Bool {
  0 <= index < job.new.size and name == job.new[index].name and every placed: Placement {
    if placed.breaker == job.new[index] { not can_join(job, placed) }
  }
}

// Each new breaker has somewhere to go, if it's the only one.
pub spec fn each_fits_alone(job: Job) -> Bool {
  every breaker in job.new {
    any placed: Placement { placed.breaker == breaker and can_join(job, placed) }
  }
}

spec fn can_join(job: Job, placed: Placement) -> Bool {
  job.panel.allows(placed.breaker, placed.column, placed.row)
    and every other in job.installed { not share_a_slot(placed, other) }
}

pub spec fn load_of(job: Job) -> Int {
  job.installed.sum(placed => placed.breaker.loads.exact_total())
    + job.new.sum(breaker => breaker.loads.exact_total())
}
