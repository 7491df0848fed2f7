// Short ways to write panels and breakers in tests.
import ./layout { Layout }
import ./panel { Breaker, Load, Only, Panel, Phase, PhaseCount, Placement, Position, Slot }

// Builds a panel from a word for each column, such as "ABc ABc". Each letter is a slot's phase,
// and it's in lower case if the slot accepts a tandem.
pub fn panel_of(phase_count: PhaseCount, columns: Str) -> Panel {
  Panel { phase_count, columns: columns.words().map(word => word.bytes.map(slot_of)) }
}

// Builds a panel of two columns, whose phases repeat in order from A.
pub fn regular_panel(phase_count: PhaseCount, rows: Int, accepts_tandems: Bool = false) -> Panel {
  column = List.filled_by(rows, row => Slot {
    phase: Phase.all[row % phase_count],
    accepts_tandem: accepts_tandems,
  })

  Panel { phase_count, columns: [column, column] }
}

// Blocks these rows of one column.
pub fn with_blocked(take panel: Panel, column: Int, rows: [Int]) -> Panel {
  var columns = copy panel.columns
  for row in rows { columns[column - 1][row - 1].blocked = true }
  Panel { ..panel, columns }
}

fn slot_of(letter: u8) -> Slot {
  Slot {
    phase: match letter.lower_ascii() {
      'a' => :a
      'b' => :b
      else => :c
    },
    accepts_tandem: letter == letter.lower_ascii(),
  }
}

pub fn single(load: Load) -> Breaker { Breaker { name: "single", loads: :single(load) } }

pub fn tandem(first: Load, second: Load) -> Breaker {
  Breaker { name: "tandem", loads: :tandem(first, second) }
}

pub fn multipole(loads: [Load]) -> Breaker {
  Breaker { name: "multipole", loads: :multipole(copy loads) }
}

pub fn restricted(take breaker: Breaker, take only: Only) -> Breaker { Breaker { ..breaker, only } }

pub fn in_top(rows: Int, take breaker: Breaker) -> Breaker {
  restricted(breaker, Only { rows: List.filled_by(rows, row => Position(row + 1)) })
}

pub fn at(column: Int, row: Int, take breaker: Breaker) -> Placement {
  Placement { breaker, column, row }
}

pub fn layout_of(panel: Panel, placements: [Placement]) -> Layout {
  var layout = Layout.new(panel)
  for placed in placements { layout.place(placed) }
  layout
}
