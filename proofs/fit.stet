// Why every valid layout is among the arrangements that the packer considers, and keeps its
// restrictions.
part of panel_allocator

spec fn is_space_for(space: Space, job: Job) -> Bool {
  space.panel == job.panel and space.has_all_but(job.installed)
}

proof fn nowhere_in_the_strip(job: Job, space: Space, index: Int) {
  require is_space_for(space, job), 0 <= index < job.new.size
  require every start in 0..space.slots.size { not space.holds(job.new[index], start) }
  claim has_no_place(job, index, job.new[index].name)
  claim every all: List<Placement> { not is_layout(all, job) }

  // Any place in the panel would be a start in the strip.
  prove every placed: Placement {
    if placed.breaker == job.new[index] { not can_join(job, placed) }
  } by {
    space.has_a_start(job.installed, placed)
  }
}

// A breaker that has a choice has a place in the panel.
proof fn choices_are_places(job: Job, space: Space, items: [Item], shapes: [Shape]) {
  require space.panel == job.panel, space.has_none_of(job.installed)
  require are_items_for(items, job.new, space, shapes)
  require every item in items { not item.choices.is_empty() }
  claim each_fits_alone(job)

  prove every i, breaker in job.new {
    any placed: Placement { placed.breaker == breaker and can_join(job, placed) }
  } by {
    if shapes[items[i].choices[0].shape].starts.find(true) is some(start) {
      top = space.slots[start]
      placed = Placement { breaker, column: top.column, row: top.row }
      space.starts_are_free(job.installed, placed, start)
    }
  }
}

// Where the layout has each new breaker, in the packer's terms.
spec fn spots_in(all: [Placement], job: Job, space: Space, items: [Item]) -> Spots {
  opaque

  require all.size == job.installed.size + items.size
  claim result.all.size == items.size
  claim every i, spot in result.all {
    spot == spot_of(all[job.installed.size + i], space, items[i])
  }

  Spots {
    all: range_list(0, items.size).map(i => spot_of(all[job.installed.size + i], space, items[i])),
  }
}

spec fn spot_of(placed: Placement, space: Space, item: Item) -> Spot {
  start = space.start_of(placed)
  Spot { shape: item.shape, start, end: start + placed.breaker.loads.pole_count() }
}

spec fn is_placed_at(placed: Placement, space: Space, start: Int) -> Bool {
  space.holds(placed.breaker, start) and space.slots[start].is_at(placed.column, placed.row)
}

proof fn layout_is_an_arrangement(
  all: [Placement],
  job: Job,
  space: Space,
  items: [Item],
  shapes: [Shape],
) {
  require is_space_for(space, job),
    are_items_for(items, job.new, space, shapes),
    is_layout(all, job)

  spec rival = spots_in(all, job, space, items)
  claim every i, spot in rival.all { is_placed_at(all[job.installed.size + i], space, spot.start) }
  claim spots.is_arrangement(rival.all, shapes, space.slots.size)

  skip = job.installed.size
  prove every i, spot in rival.all { is_placed_at(all[skip + i], space, spot.start) } by {
    space.has_a_start(job.installed, all[skip + i])
  }
}

proof fn layouts_are_arrangements(job: Job, space: Space, items: [Item], shapes: [Shape]) {
  require is_space_for(space, job), are_items_for(items, job.new, space, shapes)

  spec anywhere = items.map(item => item.shape)
  claim loose_go_anywhere(items.map(item => item.is_loose), anywhere, shapes)
  claim every all: List<Placement> {
    if is_layout(all, job) {
      any rival: Spots { rival.arranges(anywhere, shapes, space.slots.size) }
    }
  } by {
    layout_is_an_arrangement(all, job, space, items, shapes)
  }
}

proof fn allowed_is_permitted(placed: Placement, panel: Panel) {
  require panel.allows(placed.breaker, placed.column, placed.row)
  claim is_where_permitted(placed, panel)
}

proof fn valid_is_permitted(allocation: Allocation, job: Job) {
  require is_valid(allocation, job)
  claim every placed in allocation.placements { is_where_permitted(placed, job.panel) } by {
    allowed_is_permitted(placed, job.panel)
  }
}
