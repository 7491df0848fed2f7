// Says what loads the undecided items could still add to one phase, in a given number of its slots.
// It may allow a load that they can't make, but never rules out one that they can.
part proofs/reach

import ./choices { Item }
import ./multiples { common_unit, is_multiple }
import ./plans { Plan }
import ./range { Range, empty_range }

pub type Reach { tails: List<Tail> }  // One for each number of items that have been decided.

type Tail {
  // Every load that these items can add is a multiple of this, which is 0 if all are 0.
  unit: Int,
  by_slot_count: List<List<Range>>,  // Each list of loads is sorted, with no overlaps.
}
  claim @unit >= 0 and every ranges in @by_slot_count { are_sorted(ranges) }

// The phase has `room` free slots. Each list of loads is blurred until it has at most `max_ranges`
// ranges, so that memory doesn't depend on how large the loads are.
pub fn Reach.new(items: [Item], phase: Int, room: Int, max_ranges: Int) -> Reach {
  require max_ranges >= 1 and 0 <= phase < 3
  claim if every item in items { item.takes_a_slot_at_most() } {
    result.has_plans(items, phase, room)
  }

  var tails: List<Tail> = [Tail { unit: 0, by_slot_count: [[Range { low: 0, high: 0 }]] }]
  for item in reverse items {
    tails.push(tails[tails.size - 1].with_item(item, phase, room, max_ranges))
  }

  tails.reverse()
  prove every plan: Plan {
    every depth in 0..=items.size {
      if plan.decides(items)
          and plan.slots(items, depth, phase) <= room
          and every item in items { item.takes_a_slot_at_most() } {
        tails[depth].has(plan.slots(items, depth, phase), plan.load(items, depth, phase))
      }
    }
  } by {
    tails_have_plan(tails, items, phase, room, plan, depth)
  }

  Reach { tails }
}

fn Tail.with_item(self, item: Item, phase: Int, room: Int, max_ranges: Int) -> Tail {
  proved require 0 <= phase < 3
  claim result.extends(self, item, phase, room)

  var additions = List<(Int, Int)>()
  for done, choice in item.choices {
    invariant every each in item.choices[..done] {
      additions.has((each.effect.slots[phase], each.effect.loads[phase]))
    }

    additions.push_unique((choice.effect.slots[phase], choice.effect.loads[phase]))
  }

  var unit = @unit, by_slot_count = List.filled(min(@by_slot_count.size, room) + 1, List<Range>())
  for done, (slots, load) in additions {
    invariant every ranges in by_slot_count { are_sorted(ranges) }
    invariant unit >= 0
      and is_multiple(@unit, unit)
      and every each in additions[..done] { is_multiple(each.1, unit) }
    invariant every each in additions[..done] {
      @is_added_to(by_slot_count, each.0, each.1, @by_slot_count.size)
    }

    spec larger = unit
    unit = common_unit(unit, load)
    proof multiples.multiples_chain(@unit, larger, unit)

    @add_to(edit by_slot_count, slots, load)
  }

  blur_all(edit by_slot_count, max_ranges)
  Tail { unit, by_slot_count }
}

// Adds this tail's loads to `lists`, as they'd be after taking more slots and load.
fn Tail.add_to(self, edit lists: List<List<Range>>, slots: Int, load: Int) {
  proved require every ranges in lists { are_sorted(ranges) }
  claim have_grown(lists, old lists) and @is_added_to(lists, slots, load, @by_slot_count.size)

  for count, ranges in @by_slot_count {
    invariant have_grown(lists, old lists) and @is_added_to(lists, slots, load, count)

    if edit lists.get(count + slots) is some(known) { known = union(known, ranges, load) }
  }
}

fn blur_all(edit lists: List<List<Range>>, max_ranges: Int) {
  proved require every ranges in lists { are_sorted(ranges) }
  claim have_grown(lists, old lists)

  for edit ranges in lists { blur(edit ranges, max_ranges) }
}

// Returns the loads in `first`, together with those in `second` raised by `shift`.
fn union(first: [Range], second: [Range], shift: Int) -> List<Range> {
  proved require are_sorted(first) and are_sorted(second)
  claim are_sorted(result)
    and includes_all(result, first, 0)
    and includes_all(result, second, shift)

  var merged = List<Range>(), next = 0
  for done, range in second {
    invariant includes_all(merged, first[..next], 0) and includes_all(merged, second[..done], shift)
    invariant next == first.size or can_append(merged, first[next].low)

    while next < first.size and first[next].low <= range.low + shift {
      append(edit merged, first[next], 1)
      next += 1
    }

    append(edit merged, range.shifted(shift), 1)
  }

  for range in first[next..] { append(edit merged, range, 1) }

  merged
}

// Fills in the narrowest holes between the ranges, until there are few enough.
fn blur(edit ranges: List<Range>, max_ranges: Int) {
  proved require are_sorted(ranges)
  claim are_sorted(ranges) and includes_all(ranges, old ranges, 0)

  var distance = 1
  while ranges.size > max_ranges {
    invariant distance >= 1 and are_sorted(ranges) and includes_all(ranges, old ranges, 0)

    distance *= 2
    var fewer = List<Range>()
    for range in ranges { append(edit fewer, range, distance) }

    ranges = fewer
  }
}

// Adds a range that starts no lower than the last one, and joins them if they're within `distance`.
fn append(edit ranges: List<Range>, range: Range, distance: Int) {
  proved require are_sorted(ranges) and can_append(ranges, range.low)
  proved require range.low <= range.high and distance >= 0
  claim are_sorted(ranges) and can_append(ranges, range.low)
  claim includes_all(ranges, old ranges, 0) and includes_range(ranges, range.low, range.high)

  if edit ranges.last() is some(last) and range.low - last.high <= distance {
    last.high = max(last.high, range.high)
  } else {
    ranges.push(range)
  }
}

// Narrows `wanted` to the least and the most of it that the items from `depth` on could add, in a
// number of slots that's within `slots`.
pub fn Reach.narrow(self, depth: Int, slots: Range, wanted: Range) -> Range {
  claim every count in slots.low..=slots.high {
    every load in wanted.low..=wanted.high {
      if @has(depth, count, load) { result.has(load) }
    }
  }

  tail = @tails[depth]
  rounded = rounded_in(wanted, tail.unit)
  if rounded.is_empty() { return empty_range }

  Range { low, high } = rounded
  var found = empty_range
  for count in max(slots.low, 0)..min(slots.high + 1, tail.by_slot_count.size) {
    ranges = tail.by_slot_count[count]
    first = ranges.partition_point(range => range.high < low)
    if first == ranges.size or ranges[first].low > high { continue }

    last = ranges.partition_point(range => range.low <= high) - 1
    found = found.joined(Range { low: ranges[first].low, high: ranges[last].high }.within(rounded))
    if found == rounded { break }
  }

  found
}

// Narrows `slots` to the fewest and the most of them in which the items from `depth` on could add a
// load that's within `wanted`.
pub fn Reach.narrow_slots(self, depth: Int, slots: Range, wanted: Range) -> Range {
  claim every count in slots.low..=slots.high {
    every load in wanted.low..=wanted.high {
      if @has(depth, count, load) { result.has(count) }
    }
  }

  lists = @tails[depth].by_slot_count
  slots.within(Range { low: 0, high: lists.size - 1 }).trimmed(count => meets(lists[count], wanted))
}

// Returns the least and the most that the items from `depth` on could add, in a number of slots
// that's within `slots`. It's empty if they can't take such a number.
pub fn Reach.extremes(self, depth: Int, slots: Range) -> Range {
  claim every count in slots.low..=slots.high {
    every load: Int {
      if @has(depth, count, load) { result.has(load) }
    }
  }

  lists = @tails[depth].by_slot_count
  var found = empty_range
  for count in max(slots.low, 0)..min(slots.high + 1, lists.size) {
    for range in lists[count] { found = found.joined(range) }
  }

  found
}

fn meets(ranges: [Range], wanted: Range) -> Bool {
  proved require are_sorted(ranges)
  claim every load in wanted.low..=wanted.high {
    if includes(ranges, load) { result }
  }

  first = ranges.partition_point(range => range.high < wanted.low)
  first < ranges.size and ranges[first].low <= wanted.high
}

// Moves each end inward to a multiple of `unit`, unless that's 0. Dividing is slow, so it skips 1.
inline fn rounded_in(range: Range, unit: Int) -> Range {
  claim every load in range.low..=range.high {
    if is_multiple(load, unit) { result.has(load) }
  }

  if unit <= 1 { return range }
  (fewest, most) = (range.low.ceil_div(unit), range.high.floor_div(unit))
  prove every load in range.low..=range.high {
    if is_multiple(load, unit) { fewest * unit <= load <= most * unit }
  } by {
    // Rounding the low end up passes no multiple.
    multiples.rounding_passes_none(load, unit, range.low, fewest)

    // Nor does rounding the high end down.
    multiples.rounding_passes_none(load, unit, range.high, most)
  }

  Range { low: fewest * unit, high: most * unit }
}

// The items from `depth` on may be able to add this load, in this many slots.
pub spec fn Reach.has(self, depth: Int, count: Int, load: Int) -> Bool {
  0 <= depth < @tails.size and @tails[depth].has(count, load)
}

// It has what each plan adds to the phase, from any depth, unless that takes too many slots.
pub spec fn Reach.has_plans(self, items: [Item], phase: Int, room: Int) -> Bool {
  0 <= phase < 3 and every plan: Plan {
    every depth in 0..=items.size {
      if plan.decides(items) and plan.slots(items, depth, phase) <= room {
        @has(depth, plan.slots(items, depth, phase), plan.load(items, depth, phase))
      }
    }
  }
}
