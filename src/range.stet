// Ranges of whole numbers, which the bound uses both for loads and for numbers of slots.

// The numbers from `low` to `high`, including both. It's empty if `low` is above `high`, and a
// function that finds no number returns such a range.
pub data Range { low: Int, high: Int }

pub const empty_range = Range { low: 1, high: 0 }

pub fn Range.is_empty(self) -> Bool { @low > @high }

pub fn Range.shifted(self, shift: Int) -> Range { Range { low: @low + shift, high: @high + shift } }

// Returns the numbers that are in both.
pub fn Range.within(self, other: Range) -> Range {
  Range { low: max(@low, other.low), high: min(@high, other.high) }
}

// Returns the smallest range that has the numbers of both.
pub fn Range.joined(self, other: Range) -> Range {
  if @is_empty() { return other }
  if other.is_empty() { return self }
  Range { low: min(@low, other.low), high: max(@high, other.high) }
}

// Returns what could be left of a number in this range, after taking away one in `other`.
pub fn Range.less(self, other: Range) -> Range {
  Range { low: @low - other.high, high: @high - other.low }
}

// Moves each end inward, to the first number that's possible.
pub inline fn Range.trimmed(self, is_possible: fn(Int) -> Bool) -> Range {
  var low = @low, high = @high
  while low <= high and not is_possible(low) { low += 1 }
  while low < high and not is_possible(high) { high -= 1 }
  Range { low, high }
}

// What the undecided items may add to one phase: how many of its slots they take, and their load.
pub data Addition { slots: Range, loads: Range }

pub fn Addition.is_empty(self) -> Bool { @slots.is_empty() or @loads.is_empty() }

pub spec fn Range.has(self, number: Int) -> Bool { @low <= number <= @high }

pub spec fn Addition.has(self, count: Int, load: Int) -> Bool {
  @slots.has(count) and @loads.has(load)
}
