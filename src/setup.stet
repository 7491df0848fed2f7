// Works out all that the packer and the search are given. `allocate` and the search's own tests
// both start from here.
import ./choices { Item, are_items_for, are_numbered }
import ./layout { Layout }
import ./packing { Packer, Shape, Strip, are_shapes }
import ./panel { Breaker, Panel, Placement }
import ./space { Space }
import ./tally { Tally }

pub type Setup {
  pub readonly space: Space,
  pub readonly items: List<Item>,    // One for each new breaker, in the job's order.
  pub readonly shapes: List<Shape>,  // Those that the items and their choices name.
  pub readonly start: Tally,         // With only the installed breakers in the panel.
  pub readonly is_restricted: Bool,  // Some breaker's `only` rules out a place.
}
  claim are_shapes(@shapes, @space.slots.size)
  claim are_numbered(@items) and @start.is_start_for(@items)

pub fn Setup.new(installed: Layout, new: [Breaker]) -> Setup {
  claim result.is_for(installed.panel, installed.placements, new)

  space = Space.new(installed)
  var shapes = List<Shape>()
  items = choices.items_for(new, space, edit shapes)
  Setup {
    start: Tally.new(installed, space),
    is_restricted: items.any(item => item.is_restricted),
    space,
    items,
    shapes,
  }
}

// Returns a packer that hasn't learned anything yet.
pub fn Setup.packer(self) -> Packer {
  claim result.strip() == @strip()

  Packer.new(@space.slots.size, @shapes, looks_for_crowding: @is_restricted)
}

pub spec fn Setup.strip(self) -> Strip { Strip { shapes: @shapes, slot_count: @space.slots.size } }

pub spec fn Setup.is_for(self, panel: Panel, installed: [Placement], new: [Breaker]) -> Bool {
  @space.panel == panel
    and @space.has_all_but(installed)
    and @space.has_none_of(installed)
    and are_items_for(@items, new, @space, @shapes)
    and @start.counts(panel, installed, @space)
}
