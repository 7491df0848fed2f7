// Tests `allocate`. The helpers come first, and then the tests by subject, with speed last.
import random
import ./src/jobs
import ./src/model
import ./src/samples {
  at, in_top, multipole, panel_of, regular_panel, restricted, single, tandem, with_blocked,
}

// ---- Helpers ----

fn loads(allocation: Allocation) -> List<Int> { allocation.totals.map(total => total.load) }

fn rows(allocation: Allocation) -> List<Int> { allocation.placements.map(placed => placed.row) }

fn places(allocation: Allocation) -> List<(Int, Int)> {
  allocation.placements.map(placed => (placed.column, placed.row))
}

// Returns where each breaker goes, or else the problem, with no names in either.
fn outcome(job: Job, max_steps: StepCount?) -> Text {
  allocation = allocate(job, max_steps) catch problem {
    return match problem {
      :bad_installed(index, _, reason) => "bad_installed {index} {reason}"
      :no_place_for(index, _) => "no_place_for {index}"
      :too_much_load | :no_room => problem.text()
    }
  }

  "{allocation.placements.map(placed => (placed.column, placed.row))} {allocation.is_optimal}"
}

fn one_multipole(only: Only) -> Job {
  Job { panel: panel_of(3, "ABCABC"), new: [restricted(multipole([700, 400]), only)] }
}

fn top_of_both_columns(row_count: Int) -> List<(Int, Int)> {
  [1, 2].flat_map(column => List.filled_by(row_count, j => (column, j + 1)))
}

// Names the first breaker that the model can't place by itself, if there is one.
fn why_it_wont_fit(job: Job) -> Problem {
  index = job.new.find_where(breaker => model.smallest_gap(Job { ..job, new: [breaker] }) is none)
    else return :no_room
  :no_place_for(index, job.new[index].name)
}

fn expect_answer(job: Job, smallest_gap: Int?) {
  allocation = allocate(job) catch problem {
    expect smallest_gap is none and problem == why_it_wont_fit(job)
    return
  }

  expect allocation.gap == smallest_gap and allocation.is_optimal
  expect model.totals_if_valid(job.panel, allocation.placements) == loads(allocation)
  expect not model.can_lift_any(job, allocation.placements)
}

// The limits are in rising order.
fn expect_no_better_by_hand(job: Job, limits: [StepCount]) {
  var gap_before = max_total_load
  for max_steps in limits {
    allocation = allocate(job, max_steps)
    expect model.totals_if_valid(job.panel, allocation.placements) == loads(allocation)
    expect model.smallest_gap_by_hand(job, allocation.placements) == allocation.gap
    expect not model.can_lift_any(job, allocation.placements)
    expect allocation.gap <= gap_before
    gap_before = allocation.gap
  }
}

// This many steps take about a second at most. Unlike a time, it's the same on every machine.
const quick_steps = 200_000

fn expect_quick(job: Job) { expect allocate(job, quick_steps).is_optimal }

// ---- Fitting, and refusing a job ----

test "an empty job has empty totals" {
  allocation = allocate(Job { panel: panel_of(2, ""), new: [] })
  expect allocation.totals.map(total => total.load) == [0, 0] and allocation.gap == 0
}

test "earlier breakers leave room for later ones that have one place to go" {
  new: List<Breaker> = [single(1), tandem(1, 1), multipole([1, 1]), multipole([1, 1, 1])]
  expect rows(allocate(Job { panel: panel_of(3, "abCCABB"), new })) == [7, 1, 2, 4]
}

test "poles don't reach across an installed breaker or into another column" {
  job = Job {
    panel: panel_of(2, "ABB A"),
    installed: [at(1, 2, single(1))],
    new: [single(1), multipole([1, 1])],
  }

  expect allocate(job) fails :no_place_for(1, "multipole")
}

test "a breaker with more poles than the panel has phases has no place" {
  (phase_count, slots) = each((2, "ABAB"), (3, "ABCABC"))
  new: List<Breaker> = [multipole(List<Load>.filled(phase_count + 1, 1))]
  expect allocate(Job { panel: panel_of(phase_count, slots), new }) fails :no_place_for(0, _)
}

test "breakers that fit one at a time may not fit together" {
  new: List<Breaker> = [tandem(1, 1), multipole([1, 1])]
  expect allocate(Job { panel: panel_of(2, "AbA"), new }) fails :no_room
}

test "two singles aren't combined into a tandem" {
  panel = panel_of(2, "a")
  expect allocate(Job { panel, new: [single(300), single(200)] }) fails :no_room
  expect loads(allocate(Job { panel, new: [tandem(300, 200)] })) == [500, 0]
}

test "a column with no slots keeps its number" {
  panel = Panel { phase_count: 3, columns: [List<Slot>()] + panel_of(3, "AB C").columns }
  allocation = allocate(Job { panel, new: [single(700), multipole([500, 400])] })
  expect places(allocation) == [(3, 1), (2, 1)]
  expect loads(allocation) == [500, 400, 700] and allocation.gap == 300
}

test "an installed breaker that breaks a rule is named" {
  installed: List<Placement> = [at(1, 1, multipole([1, 1])), at(1, 2, single(1))]
  expect allocate(Job { panel: panel_of(2, "ABA"), installed, new: [] }) fails :bad_installed(
    1,
    "single",
    :slot_taken,
  )
}

test "loads work up to the limit, and are refused past it" {
  var job = Job { panel: panel_of(3, "aBC"), new: [single(max_total_load - 3), multipole([1, 2])] }
  expect allocate(job).gap == max_total_load - 4

  job.new[0] = each(single(max_total_load - 2), tandem(Int.max_value(), Int.max_value()))
  expect allocate(job) fails :too_much_load
}

// ---- Balance ----

test "finds the balance that putting each breaker on the lightest phase would miss" {
  new = [300, 300, 200, 200, 200].map(load => single(Load(load)))
  expect loads(allocate(Job { panel: regular_panel(2, 4), new })) == [600, 600]
}

test "new breakers make up for the installed ones" {
  job = Job {
    panel: panel_of(3, "ABC BCA"),
    installed: [at(1, 2, single(900))],
    new: [single(100), multipole([800, 900])],
  }

  expect loads(allocate(job)) == [900, 900, 900]
}

test "a multipole breaker's loads stay in their order" {
  job = Job {
    panel: panel_of(2, "ABAB"),
    installed: [at(1, 1, single(500))],
    new: [multipole([700, 200])],
  }

  expect rows(allocate(job)) == [1, 2] and loads(allocate(job)) == [700, 700]
}

test "singles, a tandem and a multipole are balanced together" {
  allocation = allocate(Job {
    panel: panel_of(3, "ABC abc"),
    installed: [at(1, 1, single(200))],
    new: [multipole([1500, 1400]), tandem(800, 750), single(1450), single(100)],
  })

  expect loads(allocation) == [1700, 2850, 1650]
  expect allocation.gap == 1200 and allocation.is_optimal
}

test "names never affect where a breaker goes" (seed: u64, name: Text) {
  var rng = random.new(seed)
  for job in [jobs.any_job(seed, 20, 7), jobs.job_that_fits(seed, 18).0] {
    var alike = copy job, mixed = copy job
    for edit placed in alike.installed { placed.breaker.name = name }
    for edit breaker in alike.new { breaker.name = name }

    // Some of these repeat, and they're in no order.
    for edit placed in mixed.installed { placed.breaker.name = name.repeat(rng.below(3)) }
    for edit breaker in mixed.new { breaker.name = "{rng.below(9)}{name}".repeat(rng.below(3)) }

    max_steps: StepCount? = if rng.chance(0.5) { none } else { rng.below(20) }
    expect outcome(alike, max_steps) == outcome(job, max_steps)
    expect outcome(mixed, max_steps) == outcome(job, max_steps)
  }
}

// ---- Blocked slots and restrictions ----

test "a blocked slot is left empty, and keeps its row number" {
  new: List<Breaker> = [multipole([500, 300]), single(100)]
  allocation = allocate(Job { panel: with_blocked(panel_of(2, "ABAB"), 1, [2]), new })
  expect rows(allocation) == [3, 1] and loads(allocation) == [600, 300]
}

test "a multipole doesn't skip over a blocked slot" {
  job = Job { panel: with_blocked(panel_of(2, "AAB"), 1, [2]), new: [multipole([500, 300])] }
  expect allocate(job) fails :no_place_for(0, "multipole")
}

test "singles stay off a high leg, and can be given back as installed" {
  new = [1000, 900, 800].map(load => restricted(single(Load(load)), Only { phases: [:a, :c] }))
  job = Job { panel: regular_panel(3, 3), new }
  allocation = allocate(job)
  expect loads(allocation) == [1000, 0, 1700] or loads(allocation) == [1700, 0, 1000]
  expect allocation.gap == 1700 and allocation.is_optimal
  expect allocate(Job { ..job, installed: allocation.placements, new: [] }) == allocation
}

test "every pole keeps to its breaker's restriction" {
  on_phases = allocate(one_multipole(Only { phases: [:a, :c] }))
  expect rows(on_phases) == [3] and loads(on_phases) == [400, 0, 700]

  job = one_multipole(Only { rows: [6, 5, 5, 9] })
  expect allocate(job).placements == [at(1, 5, job.new[0])]
  expect allocate(one_multipole(Only { rows: [2] })) fails :no_place_for(0, "multipole")
}

test "a single gives way to those that have fewer places" {
  var job = Job {
    panel: panel_of(2, "aB aB"),
    new: [
      single(100),
      restricted(single(200), Only { phases: [:a] }),
      restricted(tandem(300, 400), Only { columns: [2] }),
      restricted(single(800), Only { columns: [1] }),
    ],
  }

  max_steps: StepCount? = if each(true, false) { 0 } else { none }
  allocation = allocate(job, max_steps)
  expect places(allocation) == [(2, 2), (1, 1), (2, 1), (1, 2)] and allocation.gap == 0

  _ = job.new.remove(0)
  job.new[2].only = Only { columns: [1], rows: [1] }
  expect allocate(job, max_steps) fails :no_room
}

test "a restriction isn't given up for a smaller gap" {
  new: List<Breaker> = [
    restricted(single(900), Only { rows: [1, 2] }),
    restricted(single(800), Only { phases: [:a] }),
    single(200),
    single(100),
  ]

  max_steps: StepCount? = if each(true, false) { 0 } else { none }
  allocation = allocate(Job { panel: panel_of(2, "AABB"), new }, max_steps)
  expect loads(allocation) == [1700, 300] and allocation.gap == 1400
}

test "a phase, column or row that the panel doesn't have matches no slot" {
  only = each(Only { phases: [:c] }, Only { columns: [2] }, Only { rows: [3, Int.max_value()] })
  new: List<Breaker> = [single(1), restricted(single(1), only), tandem(1, 1)]
  expect allocate(Job { panel: panel_of(2, "AB"), new }) fails :no_place_for(1, "single")
}

test "a restriction that allows every slot changes nothing" (seed: u64) {
  (job, _) = jobs.job_that_fits(seed, 18)
  for only in [Only {}, Only { phases: [:c, :b, :a], columns: [1, 2, 3] }] {
    var same = copy job
    for edit breaker in same.new { breaker.only = only }
    expect outcome(same, none) == outcome(job, none) and outcome(same, 15) == outcome(job, 15)
  }
}

// ---- Filling from the top ----

test "singles fill both columns from the top" {
  allocation = allocate(Job { panel: regular_panel(2, 4), new: List.filled(4, single(500)) })
  expect places(allocation).sorted() == top_of_both_columns(2) and allocation.gap == 0
}

test "eighteen equal singles take the top nine rows of a 42-slot panel" {
  panel = regular_panel(3, 21)
  allocation = allocate(Job { panel, new: List.filled(18, single(1200)) })
  expect places(allocation).sorted() == top_of_both_columns(9)
  expect loads(allocation) == [7200, 7200, 7200] and allocation.is_optimal
}

test "a multipole goes beside an installed one, and not below it" {
  allocation = allocate(Job {
    panel: regular_panel(3, 6),
    installed: [at(1, 1, multipole([900, 900, 900]))],
    new: [multipole([2000, 2000, 2000])],
  })

  expect places(allocation) == [(1, 1), (2, 1)] and loads(allocation) == [2900, 2900, 2900]
}

test "a single takes the highest free slot on the phase that needs it" {
  allocation = allocate(Job {
    panel: regular_panel(2, 4),
    installed: [at(1, 1, single(800)), at(1, 2, single(100))],
    new: [single(700)],
  })

  expect places(allocation) == [(1, 1), (1, 2), (2, 2)] and allocation.gap == 0
}

test "equal poles change phases to go higher" {
  allocation = allocate(Job {
    panel: regular_panel(3, 6),
    installed: [at(1, 1, multipole([400, 400])), at(2, 1, single(300))],
    new: [multipole([1000, 1000, 1000])],
  })

  expect places(allocation)[2] == (2, 2) and loads(allocation) == [1700, 1400, 1000]
}

test "a breaker with no load changes phase to go higher" {
  installed: List<Placement> = [at(1, 1, single(600))]
  allocation = allocate(Job { panel: panel_of(2, "ABAB BA"), installed, new: [single(0)] })
  expect places(allocation) == [(1, 1), (2, 1)]
}

test "unequal poles keep their phases, and an installed breaker isn't lifted" {
  allocation = allocate(Job {
    panel: regular_panel(2, 4),
    installed: [at(1, 1, multipole([800, 200])), at(1, 4, single(50))],
    new: [multipole([900, 300])],
  })

  expect places(allocation) == [(1, 1), (1, 4), (2, 2)] and loads(allocation) == [1100, 1150]
}

test "higher slots stay empty if they're on the wrong phase" {
  allocation = allocate(Job {
    panel: regular_panel(2, 4),
    installed: [at(1, 1, single(900)), at(1, 2, single(100)), at(2, 2, single(100))],
    new: [single(700)],
  })

  expect rows(allocation) == [1, 2, 2, 4] and allocation.gap == 0
}

test "a breaker is only lifted to a slot that it may use" {
  (breaker, place) = each(
    (single(0), (2, 2)),
    (tandem(0, 0), (2, 3)),
    (restricted(single(0), Only { rows: [4, 5] }), (2, 4)),
    (restricted(single(0), Only { columns: [1] }), (1, 5)),
  )

  panel = with_blocked(with_blocked(panel_of(2, "ababa aBaBa"), 1, [1, 2, 3, 4]), 2, [1])
  expect places(allocate(Job { panel, new: [breaker] })) == [place]
}

test "in a half-empty panel, no limit leaves a lift, or a better move or swap" (seed: u64) {
  var rng = random.new(seed)
  size = rng.between(4, 30)
  for (full, _) in [jobs.job_that_fits(seed, size), jobs.restricted_job_that_fits(seed, size)] {
    job = Job { ..full, new: full.new.filter(_ => rng.chance(0.5)) }
    expect_no_better_by_hand(job, [0, 5, 10, 40, 160, 2001])
  }
}

// ---- Moves and swaps ----

test "with no steps, singles still change places to even out the phases" {
  new = [900, 800, 200, 100].map(load => single(Load(load)))
  allocation = allocate(Job { panel: panel_of(2, "AABB"), new }, 0)
  expect loads(allocation) == [1000, 1000] and allocation.gap == 0
}

test "with no steps, a multipole still moves to a place that overlaps its own" {
  job = Job {
    panel: panel_of(3, "ABC A"),
    installed: [at(2, 1, single(3000))],
    new: [multipole([2000, 2000])],
  }

  allocation = allocate(job, 0)
  expect places(allocation) == [(2, 1), (1, 2)]
  expect loads(allocation) == [3000, 2000, 2000] and allocation.gap == 1000
}

test "with no steps, two multipoles are still swapped" {
  job = Job {
    panel: panel_of(2, "AB BA A"),
    installed: [at(3, 1, single(1000))],
    new: [multipole([900, 100]), multipole([300, 200])],
  }

  allocation = allocate(job, 0)
  expect places(allocation) == [(3, 1), (2, 1), (1, 1)]
  expect loads(allocation) == [1400, 1100] and allocation.gap == 300
}

test "a tandem isn't swapped into a slot that doesn't accept one" {
  job = Job {
    panel: panel_of(2, "aB A"),
    installed: [at(2, 1, single(1000))],
    new: [tandem(600, 500), single(100)],
  }

  allocation = allocate(job, 0)
  expect places(allocation) == [(2, 1), (1, 1), (1, 2)] and allocation.gap == 2000
}

test "a new breaker isn't swapped with an installed one" {
  job = Job {
    panel: panel_of(2, "AB A"),
    installed: [at(1, 1, single(1000)), at(1, 2, single(100))],
    new: [single(800)],
  }

  allocation = allocate(job, 0)
  expect places(allocation) == [(1, 1), (1, 2), (2, 1)] and allocation.gap == 1700
}

test "however soon a search stops, no one move or swap gives a smaller gap" (seed: u64) {
  var rng = random.new(seed)
  var job = jobs.job_that_fits(seed, rng.between(4, 30)).0

  // A full panel only allows swaps, so this frees some of its slots.
  for _ in 0..rng.below(6) { _ = job.new.pop() }
  expect_no_better_by_hand(job, [0, 10, 20, 40, 80, 160, 2001])
}

test "no one move or swap betters a panel that's hard to pack" {
  expect_no_better_by_hand(jobs.hard_to_pack(), [0, 1000, 1_000_000])
}

test "restricted breakers that fit are placed at any limit, with no better move or swap" (
  seed: u64,
) {
  var rng = random.new(seed)
  var job = jobs.restricted_job_that_fits(seed, rng.between(4, 24)).0
  for _ in 0..rng.below(4) { _ = job.new.pop() }
  expect_no_better_by_hand(job, [0, 10, 40, 160, 2001, 5000])
}

// ---- The limit on steps ----

test "each breaker that the search decides costs a step" {
  new = [900, 700, 500, 300, 300, 100].map(load => single(Load(load)))
  job = Job { panel: panel_of(2, "AAAABBBB"), new }
  expect loads(allocate(job, 5)) == [1500, 1300]
  expect loads(allocate(job, 6)) == [1400, 1400]
}

test "a limit on steps ends a long search, with the best layout so far" {
  // These loads are in very fine units.
  var rng = random.new(1)
  var new = List.filled_by(73, _ => single(rng.below(1_000_000_000_000)))
  new.append(
    List.filled_by(11, _ => tandem(rng.below(1_000_000_000_000), rng.below(1_000_000_000_000)))
  )
  job = Job { panel: regular_panel(3, 42, accepts_tandems: true), new }
  allocation = allocate(job, 10_000)
  expect not allocation.is_optimal and allocation.placements.size == 84
  expect allocation.gap < allocate(job, 0).gap
}

test "a limit on steps never costs a fit, and is admitted if it costs balance" (seed: u64) {
  (job, _) = jobs.job_that_fits(seed, 24)
  smallest_gap = allocate(job).gap
  for max_steps in [0, 5, 50, 2001] {
    allocation = allocate(job, max_steps)
    expect model.totals_if_valid(job.panel, allocation.placements) == loads(allocation)
    expect if allocation.is_optimal {
      allocation.gap == smallest_gap
    } else {
      allocation.gap >= smallest_gap
    }
  }
}

test "more steps never give a larger gap" (seed: u64) {
  (job, _) = jobs.job_that_fits(seed, 24)
  gaps = [0, 5, 20, 50, 2000, 2001].map(max_steps => allocate(job, StepCount(max_steps)).gap)
  expect gaps == gaps.sorted_by(gap => -gap)
}

// ---- Agreeing with the models ----

test "agrees with trying every breaker in every slot" (seed: u64) {
  job = jobs.any_job(seed, 10, 4)
  expect_answer(job, model.smallest_gap(job))
  expect model.smallest_gap_by_slots(job) == model.smallest_gap(job)
}

test "agrees with the slot-by-slot model on larger jobs" (seed: u64) {
  job = jobs.any_job(seed, 20, 7)
  expect_answer(job, model.smallest_gap_by_slots(job))
}

test "agrees with the model when slots are blocked" (seed: u64) {
  job = jobs.any_blocked_job(seed, 20, 7)
  expect_answer(job, model.smallest_gap_by_slots(job))
}

test "agrees with the models when breakers are restricted" (seed: u64) {
  small = jobs.any_restricted_job(seed, 10, 4)
  expect_answer(small, model.smallest_gap(small))
  for job in [jobs.any_restricted_job(seed, 20, 7), jobs.restricted_job_that_fits(seed, 10).0] {
    expect_answer(job, model.smallest_gap_by_slots(job))
  }
}

// These have too many different sums for the bound to list, and seldom balance exactly.
test "agrees with trying every split of 14 large loads between two phases" (seed: u64) {
  var rng = random.new(seed)
  sizes = List.filled_by(14, _ => rng.below(1_000_000_000))
  room = rng.between(7, 9)

  var splits: List<(Int, Int)> = [(0, 0)]  // How many are on A, and how far it leads B.
  for size in sizes {
    splits = splits.map(((on_a, lead)) => (on_a + 1, lead + size))
      + splits.map(((on_a, lead)) => (on_a, lead - size))
  }

  splits.retain(((on_a, _)) => on_a <= room and 14 - on_a <= room)
  job = Job { panel: panel_of(2, "AB".repeat(room)), new: sizes.map(size => single(size)) }
  expect_answer(job, splits.map(((_, lead)) => lead.abs()).min())
}

test "refills a panel to its last slot, at least as evenly as it was" (seed: u64) {
  (job, full) = jobs.job_that_fits(seed, 24)
  known_totals = model.totals_if_valid(job.panel, full) else panic("the full layout is valid")
  allocation = allocate(job)
  expect model.totals_if_valid(job.panel, allocation.placements) == loads(allocation)
  expect model.spread(known_totals) is some(known_gap) and allocation.gap <= known_gap
}

// ---- Speed ----

test "one odd load among round ones doesn't make a full-size panel slow" {
  var new = List.filled_by(39, i => single(180 * (1 + i % 10)))
  new.push(single(7))

  // The round loads are 210 times 180, which three phases can share equally.
  expect allocate(Job { panel: regular_panel(3, 21), new }).gap == 7
}

test "round loads that can't be shared equally don't make a full-size panel slow" {
  var new = List.filled_by(34, i => single(100 * (1 + i * i % 61)))
  new.push(single(440))
  total = new.sum(breaker => breaker.loads.total())

  // Two phases are left with whole hundreds, and can't be equal to each other and near the third.
  expect total % 300 == 140
  expect allocate(Job { panel: regular_panel(3, 21), new }).gap == 100
}

test "nearly equal singles don't make a full-size panel slow, however many there are" (seed: u64) {
  var rng = random.new(seed)
  phase_count: PhaseCount = if rng.chance(0.25) { 2 } else { 3 }
  rows = if rng.chance(0.5) { 21 } else { 42 }
  lightest = rng.between(500, 3000)
  heaviest = lightest + rng.below(lightest / 4)
  new = List.filled_by(rng.between(rows, 2 * rows), _ => single(rng.between(lightest, heaviest)))

  expect_quick(Job { panel: regular_panel(phase_count, rows), new })
}

test "multiples of any one figure, with a few other loads, don't make a panel slow" (seed: u64) {
  var rng = random.new(seed)
  phase_count: PhaseCount = if rng.chance(0.25) { 2 } else { 3 }
  rows = [21, 30, 42][rng.below(3)]
  figure = rng.between(2, 1200)
  var new = List.filled_by(rng.between(1, 6), _ => single(rng.between(100, 2000)))
  for _ in new.size..2 * rows - rng.below(12) { new.push(single(figure * rng.between(2, 24))) }
  rng.shuffle(edit new)

  expect_quick(Job { panel: regular_panel(phase_count, rows), new })
}

test "light and heavy singles don't make a full or nearly full panel slow" (seed: u64) {
  var rng = random.new(seed)
  rows = [21, 30, 42][rng.below(3)]
  lightest = [rng.between(20, 300), rng.between(1000, 3000)]
  spread = rng.between(100, 300)
  new = List.filled_by(2 * rows - rng.below(3), _ => {
    single(lightest[rng.below(2)] + rng.below(spread))
  })

  expect_quick(Job { panel: regular_panel(3, rows), new })
}

test "singles that each have their own rows don't make a full panel slow" {
  var rng = random.new(each(1, 2, 3, 4))
  new = List.filled_by(42, i => {
    rows =
      List.filled_by(5, pick => Position(if pick == 0 { i / 2 + 1 } else { rng.between(1, 21) }))
    restricted(single(rng.between(100, 3000)), Only { rows })
  })

  expect_quick(Job { panel: regular_panel(3, 21), new })
}

// These three jobs are quick, but not all of their kind are. README.md says how often one is slow.
test "two-pole breakers that each keep to their own top rows are balanced in a full panel" {
  var rng = random.new(each(5, 7, 11))
  var new = List.filled_by(4, _ => in_top(rng.between(1, 42), single(rng.between(100, 3000))))
  for rows in 6..46 {
    new.push(in_top(rows, multipole(List<Load>.filled(2, rng.between(100, 3000)))))
  }

  expect_quick(Job { panel: regular_panel(3, 42), new })
}

test "nearly equal singles that each keep to a column don't make a full-size panel slow" {
  rows = each(21, 42)
  spare = each(1, 2, 4, 5)
  var rng = random.new(1)

  // The second column's are heavier, so a phase can't just take the heaviest or the lightest.
  new = List.filled_by(2 * rows - spare, i => {
    load = rng.between(2800, 3000) + 100 * (i % 2)
    restricted(single(load), Only { columns: [1 + i % 2] })
  })

  expect_quick(Job { panel: regular_panel(3, rows), new })
}
