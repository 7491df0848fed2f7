// The orders in which a search can decide the items. Any order gives the smallest gap, but on a
// given job one of them may take milliseconds and another hours.
import ./choices { Item }

pub type Order = hardest_first | least_round_first | fewest_places_first

// Places vary widely if the restricted breakers have at least this many different numbers of them.
// Breakers that each keep to their own top rows do. Those kept to a column or off a high leg don't.
const varied_place_counts = 10

// Each search slows the others, so going by places is only for jobs where those vary widely.
pub fn worth_trying(items: [Item]) -> List<Order> {
  counts = Set.of(items.filter(item => item.is_restricted).map(item => item.place_count))
  Order.all.filter(order => order != :fewest_places_first or counts.size >= varied_place_counts)
}

pub fn Order.sort(self, items: [Item]) -> List<Item> {
  claim is_permutation(result, items)

  hardest_first = items.sorted_by(item => (item.is_loose, -item.load()))
  match self {
    // Small singles come last, where they can even out whatever the others left.
    :hardest_first => hardest_first
    :least_round_first => by_roundness(hardest_first)
    // Breakers that are kept to the top rows are decided from the top, as the packer places them.
    :fewest_places_first => hardest_first.sorted_by(item => (item.is_loose, item.place_count))
  }
}

// Real loads are mostly multiples of a figure such as 100, 180 or 277, with a few exceptions. Once
// those are decided, each phase can only change by such multiples, which often rules out a smaller
// gap at once. So this keeps moving forward the fewest items that make the rest rounder.
fn by_roundness(take rest: List<Item>) -> List<Item> {
  claim is_permutation(result, old rest)

  var ordered = List<Item>()
  loop {
    invariant is_permutation(ordered + rest, old rest)

    var unit = 0
    for item in rest { unit = unit.gcd(item.unit()) }
    if unit == 0 { return ordered + rest }

    factor = commonest_factor(rest.map(item => item.unit() / unit)) else return ordered + rest
    ordered.append(rest.filter(item => item.unit() % (unit * factor) != 0))
    rest.retain(item => item.unit() % (unit * factor) == 0)
  }
}

// Returns the factor that the most of these numbers have, or none if they're all 0 or 1.
fn commonest_factor(numbers: [Int]) -> Int? {
  var counts = Map<Int, Int>()
  for number in numbers {
    for factor in factors_of(number) { counts.increment(factor) }
  }

  counts.entry_list().min_by(entry => (-entry.value, entry.key))?.key
}

// Trying every divisor of an 18-digit load would take seconds.
const largest_tried_divisor = 1000

// Returns the number's small prime factors, once each, and whatever is left without them. That's a
// prime too, unless it's over a million.
fn factors_of(number: Int) -> List<Int> {
  var factors = List<Int>(), left = number
  for divisor in 2..=largest_tried_divisor {
    if divisor * divisor > left { break }
    if left % divisor == 0 { factors.push(divisor) }
    while left % divisor == 0 { left /= divisor }
  }

  if left > 1 { factors.push(left) }
  factors
}
