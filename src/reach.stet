// Says what loads the undecided items could still add to one phase, in a given number of its slots.
// It may allow a load that they can't make, but never rules out one that they can.
import ./choices { Item }

// The loads from `low` to `high`, including both. A list of them is sorted, with no overlaps.
pub data Range { low: Int, high: Int }

pub fn Range.shifted(self, shift: Int) -> Range { Range { low: @low + shift, high: @high + shift } }

// The result has `low` above `high` if they don't meet.
pub fn Range.within(self, other: Range) -> Range {
  Range { low: max(@low, other.low), high: min(@high, other.high) }
}

pub type Reach { tails: List<Tail> }  // One for each number of items that have been decided.

type Tail {
  unit: Int,  // Every load that these items can add is a multiple of this, which is 0 if all are 0.
  by_slot_count: List<List<Range>>,
}

// The phase has `room` free slots. Each list of loads is blurred until it has at most `max_ranges`
// ranges, so that memory doesn't depend on how large the loads are.
pub fn Reach.new(items: [Item], phase: Int, room: Int, max_ranges: Int) -> Reach {
  require max_ranges >= 1

  var tails: List<Tail> = [Tail { unit: 0, by_slot_count: [[Range { low: 0, high: 0 }]] }]
  for item in reverse items {
    tails.push(tails[tails.size - 1].with_item(item, phase, room, max_ranges))
  }

  tails.reverse()
  Reach { tails }
}

fn Tail.with_item(self, item: Item, phase: Int, room: Int, max_ranges: Int) -> Tail {
  var additions = List<(Int, Int)>()
  for choice in item.choices {
    additions.push_unique((choice.effect.slots[phase], choice.effect.loads[phase]))
  }

  var unit = @unit, by_slot_count = List.filled(min(@by_slot_count.size, room) + 1, List<Range>())
  for (slots, load) in additions {
    unit = unit.gcd(load)
    for count, ranges in @by_slot_count {
      if edit by_slot_count.get(count + slots) is some(known) { known = union(known, ranges, load) }
    }
  }

  for edit ranges in by_slot_count { blur(edit ranges, max_ranges) }
  Tail { unit, by_slot_count }
}

// Returns the loads in `first`, together with those in `second` raised by `shift`.
fn union(first: [Range], second: [Range], shift: Int) -> List<Range> {
  var merged = List<Range>(), next = 0
  for range in second {
    while next < first.size and first[next].low <= range.low + shift {
      append(edit merged, first[next], 1)
      next += 1
    }

    append(edit merged, range.shifted(shift), 1)
  }

  for range in first[next..] { append(edit merged, range, 1) }
  merged
}

// Fills in the narrowest holes between the ranges, until there are few enough.
fn blur(edit ranges: List<Range>, max_ranges: Int) {
  var distance = 1
  while ranges.size > max_ranges {
    distance *= 2
    var fewer = List<Range>()
    for range in ranges { append(edit fewer, range, distance) }
    ranges = fewer
  }
}

// Adds a range that starts no lower than the last one, and joins them if they're within `distance`.
fn append(edit ranges: List<Range>, range: Range, distance: Int) {
  if edit ranges.last() is some(last) and range.low - last.high <= distance {
    last.high = max(last.high, range.high)
  } else {
    ranges.push(range)
  }
}

// Narrows `wanted` to the least and the most of it that the items from `depth` on could add, in a
// number of slots that's within `slots`. Returns none if they can add none of it.
pub fn Reach.narrow(self, depth: Int, slots: Range, wanted: Range) -> Range? {
  tail = @tails[depth]
  unit = max(tail.unit, 1)
  low = wanted.low.ceil_div(unit) * unit
  high = wanted.high.floor_div(unit) * unit
  if low > high { return none }

  var found = Range { low: high + 1, high: low - 1 }
  for count in max(slots.low, 0)..min(slots.high + 1, tail.by_slot_count.size) {
    ranges = tail.by_slot_count[count]
    first = ranges.partition_point(range => range.high < low)
    if first == ranges.size or ranges[first].low > high { continue }

    last = ranges.partition_point(range => range.low <= high) - 1
    found.low = min(found.low, max(ranges[first].low, low))
    found.high = max(found.high, min(ranges[last].high, high))
    if found == (Range { low, high }) { break }
  }

  if found.low <= found.high { found } else { none }
}
