// Facts about multiples, on which the bound relies.

// Only 0 is a multiple of 0.
pub spec fn is_multiple(number: Int, unit: Int) -> Bool {
  opaque

  if unit <= 0 { number == 0 } else { number % unit == 0 }
}

pub proof fn zero_is_a_multiple(unit: Int) { claim is_multiple(0, unit) }

pub proof fn multiples_add(one: Int, other: Int, unit: Int) {
  require is_multiple(one, unit), is_multiple(other, unit)
  claim is_multiple(one + other, unit) and is_multiple(one - other, unit)
}

pub proof fn multiples_chain(number: Int, unit: Int, smaller: Int) {
  require is_multiple(number, unit), is_multiple(unit, smaller)
  claim is_multiple(number, smaller)
}

// Rounding a limit to a multiple doesn't move it past any other multiple.
pub proof fn rounding_passes_none(number: Int, unit: Int, limit: Int, rounded_units: Int) {
  require is_multiple(number, unit)

  spec step = max(unit, 1)
  claim if (rounded_units - 1) * step < limit <= number { rounded_units * step <= number }
  claim if number <= limit < (rounded_units + 1) * step { number <= rounded_units * step }
}

// The same as `gcd`, with claims in these terms.
pub inline fn common_unit(one: Int, other: Int) -> Int {
  claim result >= 0 and is_multiple(one, result) and is_multiple(other, result)

  one.gcd(other)
}
