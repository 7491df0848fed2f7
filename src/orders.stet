// The orders in which a search can decide the items. Any order gives the smallest gap, but on a
// given job one of them may take milliseconds and another hours.
import ./choices { Item }

pub type Order = hardest_first | least_round_first

pub fn Order.sort(self, items: [Item]) -> List<Item> {
  claim is_permutation(result, items)

  hardest_first = items.sorted_by(item => (item.is_loose, -item.load()))
  match self {
    // Small singles come last, where they can even out whatever the others left.
    :hardest_first => hardest_first
    :least_round_first => by_roundness(hardest_first)
  }
}

// Real loads are mostly multiples of a figure such as 100 or 180, with a few exceptions. Once those
// are decided, each phase can only change by such multiples, which often rules out a smaller gap at
// once. So this keeps moving forward the fewest items that make the rest rounder.
fn by_roundness(take rest: List<Item>) -> List<Item> {
  claim is_permutation(result, old rest)

  var ordered = List<Item>()
  loop {
    invariant is_permutation(ordered + rest, old rest)

    var unit = 0
    for item in rest { unit = unit.gcd(item.unit()) }
    if unit == 0 { return ordered + rest }

    factor = [2, 3, 5].max_by(each => rest.count(item => item.unit() % (unit * each) == 0))
      else panic("there are three factors")
    ordered.append(rest.filter(item => item.unit() % (unit * factor) != 0))
    rest.retain(item => item.unit() % (unit * factor) == 0)
  }
}
