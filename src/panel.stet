// Describes a panel and its breakers, and says where a breaker may sit.

// The library's users can call these methods, with loads that `allocate` hasn't checked.
must not panic

import json { Json }

// A load is a whole number in any one unit, such as volt-amperes.
pub type Load = Int where 0 <= it, "a load can't be negative"

pub type PhaseCount = Int where 2 <= it <= 3
pub type Phase = a | b | c

// No breaker, and no pole of one, may be in a slot that's blocked.
pub data Slot { phase: Phase, accepts_tandem: Bool = false, blocked: Bool = false }

// Each column lists its slots from the top. Columns may differ in length.
pub data Panel { phase_count: PhaseCount, columns: List<List<Slot>> }
  where phase_count == 3 or columns.all(column => column.all(slot => slot.phase != :c)),
    "a panel with two phases has only A and B"

// The load on each pole, from the top.
pub type PoleLoads = List<Load> where it.size >= 2, "a multipole breaker has at least two poles"

// A breaker's kind, with the loads that it carries.
pub type Loads = single(Load) | tandem(Load, Load) | multipole(PoleLoads)

pub type Position = Int where 1 <= it, "columns and rows count from 1"
pub type Positions = List<Position> where it.size >= 1, "an empty list would allow no slot"
pub type Phases = List<Phase> where it.size >= 1, "an empty list would allow no slot"

// Every slot that the breaker takes has to be in each list that's given. A phase, column or row
// that the panel doesn't have matches no slot.
pub data Only { phases: Phases? = none, columns: Positions? = none, rows: Positions? = none }

pub data Breaker { name: Text, loads: Loads, only: Only? = none }

// Columns and rows count from 1. The row is that of the breaker's top slot.
pub data Placement { breaker: Breaker, column: Int, row: Int }

pub Phase is Json {
  a as "A"
  b as "B"
  c as "C"
}

pub Panel is Json
pub Placement is Json

// Some programs write an empty list as null, which mustn't be taken to restrict nothing.
pub Only is Json { null_is_none = false }
pub Breaker is Json { null_is_none = false }

// Why a breaker can't sit somewhere.
pub table Misfit | message: Str {
  outside_panel  | "it runs outside the panel"
  no_tandem      | "that slot doesn't accept a tandem"
  repeated_phase | "two of its poles are on the same phase"
  slot_taken     | "it shares a slot with another breaker"
  slot_blocked   | "it's in a blocked slot"
  outside_only   | "it's outside the places that it's restricted to"
}

// Returns how many slots the breaker takes.
pub fn Loads.span(self) -> Int {
  match self {
    :single(_) | :tandem(_, _) => 1
    :multipole(poles) => poles.size
  }
}

pub fn Loads.total(self) -> i128 {
  claim result == @exact_total()

  match self {
    :single(load) => load
    :tandem(first, second) => i128(first) + second
    :multipole(poles) => poles.sum(load => i128(load))
  }
}

// Returns the load that the breaker puts on each of its slots, from the top.
pub fn Loads.by_slot(self) -> List<i128> {
  match self {
    :single(load) => [load]
    :tandem(first, second) => [i128(first) + second]
    :multipole(poles) => poles.map(load => i128(load))
  }
}

pub fn Panel.phases(self) -> List<Phase> {
  if @phase_count == 2 { [:a, :b] } else { [:a, :b, :c] }
}

// Says why the breaker can't sit there even in an empty panel, or returns none if it can.
pub fn Breaker.misfit(self, panel: Panel, column: Int, row: Int) -> Misfit? {
  claim (result is none) == panel.allows(self, column, row)
  claim if result is some(reason) { @has_misfit(reason, panel, column, row) }

  if panel.misfit(@loads, column, row) is some(reason) { return reason }
  only = @only else return none
  for at in row..row + @loads.span() {
    if not only.allows(panel.columns[column - 1][at - 1].phase, column, at) { return :outside_only }
  }

  none
}

fn Only.allows(self, phase: Phase, column: Int, row: Int) -> Bool {
  if @phases is some(phases) and not phases.has(phase) { return false }
  if @columns is some(columns) and not columns.any(each => each == column) { return false }
  if @rows is some(rows) and not rows.any(each => each == row) { return false }
  true
}

// Says why no breaker with these loads can sit there, or returns none if an unrestricted one can.
pub fn Panel.misfit(self, loads: Loads, column: Int, row: Int) -> Misfit? {
  claim (result is none) == @can_hold(loads, column, row)
  claim if result is some(reason) { @has_misfit(reason, loads, column, row) }

  if not (1 <= column <= @columns.size) { return :outside_panel }
  slots = @columns[column - 1]
  if not (1 <= row <= slots.size - loads.span() + 1) { return :outside_panel }
  if loads is :tandem(_, _) and not slots[row - 1].accepts_tandem { return :no_tandem }

  covered = slots[row - 1..row - 1 + loads.span()]
  if covered.any(slot => slot.blocked) { return :slot_blocked }
  for i in 0..covered.size {
    if covered[..i].any(above => above.phase == covered[i].phase) { return :repeated_phase }
  }

  none
}

// The panel can hold the breaker there, and that's within the places that it's restricted to.
pub spec fn Panel.allows(self, breaker: Breaker, column: Int, row: Int) -> Bool {
  @can_hold(breaker.loads, column, row) and breaker.keeps_its_only(self, column, row)
}

// Each of the breaker's slots is in every list that it has.
pub spec fn Breaker.keeps_its_only(self, panel: Panel, column: Int, row: Int) -> Bool {
  opaque

  if @only is some(only) {
    every at in row..row + @loads.pole_count() { only.lists(panel, column, at) }
  }
}

pub spec fn Only.lists(self, panel: Panel, column: Int, row: Int) -> Bool {
  panel.has_slot(column, row)
    and (if @phases is some(phases) { phases.has(panel.columns[column - 1][row - 1].phase) })
    and (if @columns is some(columns) {
      any each in columns { each == column }
    })
    and if @rows is some(rows) {
      any each in rows { each == row }
    }
}

// The spec's rules for one breaker, kind by kind.
pub spec fn Panel.can_hold(self, loads: Loads, column: Int, row: Int) -> Bool {
  if not (1 <= column <= @columns.size and 1 <= row <= @columns[column - 1].size) { return false }
  from_top = @columns[column - 1][row - 1..]
  match loads {
    :single(_) => not from_top[0].blocked
    :tandem(_, _) => not from_top[0].blocked and from_top[0].accepts_tandem
    :multipole(poles) => poles.size <= from_top.size and every j in 0..poles.size {
      not from_top[j].blocked and every k in 0..j { from_top[j].phase != from_top[k].phase }
    }
  }
}

// What the reason's message says is true of the breaker there, in an empty panel.
pub spec fn Breaker.has_misfit(self, reason: Misfit, panel: Panel, column: Int, row: Int) -> Bool {
  panel.has_misfit(reason, @loads, column, row)
    or (reason == :outside_only and not @keeps_its_only(panel, column, row))
}

pub spec fn Panel.has_misfit(self, reason: Misfit, loads: Loads, column: Int, row: Int) -> Bool {
  is_inside = @has_slot(column, row) and @has_slot(column, row + loads.pole_count() - 1)
  if not is_inside { return reason == :outside_panel }
  from_top = @columns[column - 1][row - 1..]
  match reason {
    :outside_panel | :slot_taken | :outside_only => false
    :no_tandem => loads is :tandem(_, _) and not from_top[0].accepts_tandem
    :slot_blocked => any j in 0..loads.pole_count() { from_top[j].blocked }
    :repeated_phase => any j in 0..loads.pole_count() {
      any k in 0..j { from_top[j].phase == from_top[k].phase }
    }
  }
}

spec fn Panel.has_slot(self, column: Int, row: Int) -> Bool {
  1 <= column <= @columns.size and 1 <= row <= @columns[column - 1].size
}

pub spec fn Panel.is_blocked(self, column: Int, row: Int) -> Bool {
  @has_slot(column, row) and @columns[column - 1][row - 1].blocked
}

pub spec fn Loads.exact_total(self) -> Int {
  match self {
    :single(load) => load
    :tandem(first, second) => first + second
    :multipole(poles) => poles.sum()
  }
}

pub spec fn Loads.pole_count(self) -> Int {
  if self is :multipole(poles) { poles.size } else { 1 }
}

// The load on one of the breaker's slots, counting from 0 at the top.
pub spec fn Loads.on_pole(self, pole: Int) -> Int {
  match self {
    :single(_) | :tandem(_, _) => if pole == 0 { @exact_total() } else { 0 }
    :multipole(poles) => poles.get(pole) else 0
  }
}
