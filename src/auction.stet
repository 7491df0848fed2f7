// Chooses prices that make a cap tight at one point of a search. To load a phase as heavily as it
// can be, the heaviest singles take its slots and the lightest take the others. Where one finds its
// slots full, they're worth what it would have gained there. To load it lightly, it's the reverse.
//
// This only affects speed, so it needs no proof.
import ./caps { Gauge, Side }
import ./choices { Item }
import ./packing { Shape }
import ./panel { Phase }
import ./prices { Price }
import ./seating { Pole, Seating }

pub type Auction {
  phases: List<Phase>,  // One for each slot of the packer's strip.
  decided: Seating,
  bidders: List<Bidder>,  // The undecided items, lightest first.
}

data Bidder {
  load: Int,           // On each of its slots, on average.
  pole: Pole?,         // Loose singles and multipoles have none, and go where they like.
  can_use: [Bool; 3],  // These are by phase.
  can_avoid: [Bool; 3],
}

// The items before `depth` are decided, and `shape_indexes` has the shape of each breaker.
pub fn Auction.new(
  phases: [Phase],
  shapes: [Shape],
  items: [Item],
  depth: Int,
  shape_indexes: [Int],
) -> Auction {
  var counts = List.filled(shapes.size, 0), decided = Seating.new(shapes, phases.size)
  for item in items[..depth] {
    if not item.is_loose { counts[shape_indexes[item.index]] += 1 }
  }

  _ = decided.seat_all(0, counts)
  Auction {
    phases: copy phases,
    decided,
    bidders: items[depth..].map(bidder_for).sorted_by(bidder => bidder.load),
  }
}

fn bidder_for(item: Item) -> Bidder {
  var bidder = Bidder {
    load: item.load() / item.span(),
    pole: none,
    can_use: [false; 3],
    can_avoid: [false; 3],
  }

  if item.span() == 1 and not item.is_loose { bidder.pole = Pole { shape: item.shape, offset: 0 } }
  for choice in item.choices {
    for phase, slots in choice.effect.slots {
      if slots > 0 { bidder.can_use[phase] = true } else { bidder.can_avoid[phase] = true }
    }
  }

  bidder
}

// Returns a gauge, and a price for each slot, for a cap that's tight if the phase gets `target`.
pub fn Auction.hold(self, phase: Phase, side: Side, target: Int) -> (Gauge, List<Price>) {
  on = @sell(phase, is_on: true, heaviest_first: side == :above)
  off = @sell(phase, is_on: false, heaviest_first: side == :below)

  // The phase gets those that can go nowhere else, and then the keenest, up to its target.
  var gauge = Gauge { phase, side, per_slot: 0 }, load = 0
  for index, bidder in @bidders {
    if not off.has_won[index] { load += bidder.load }
  }

  for index in @in_order(heaviest_first: side == :above) {
    gauge.per_slot = @bidders[index].load
    if on.has_won[index] { load += gauge.per_slot }
    if not off.has_won[index] { load -= gauge.per_slot }
    if load >= target { break }
  }

  prices = List.filled_by(@phases.size, slot => {
    if on.first_losers[slot] is some(lost) { return Price(max(gauge.excess(lost, 1), 0)) }
    if off.first_losers[slot] is some(lost) { return Price(max(-gauge.excess(lost, 1), 0)) }
    Price(0)
  })

  (gauge, prices)
}

data Sale {
  has_won: List<Bool>,       // For each bidder.
  first_losers: List<Int?>,  // For each slot, the load of the first bidder that found it full.
}

// Gives out the slots that are on the phase, or else those that are off it.
fn Auction.sell(self, phase: Phase, is_on: Bool, heaviest_first: Bool) -> Sale {
  var seating = copy @decided
  var sale = Sale {
    has_won: List.filled(@bidders.size, false),
    first_losers: List.filled(@phases.size, none),
  }

  // Those that have no alternative are served first.
  for index in @in_order(heaviest_first)
      .sorted_by(each => @bidders[each].can_be(phase, not is_on)) {
    bidder = @bidders[index]
    sale.has_won[index] = bidder.can_be(phase, is_on)
    pole = bidder.pole else continue
    full = seating.seat(pole, slot => (@phases[slot] == phase) == is_on) else continue
    sale.has_won[index] = false
    for slot in full {
      sale.first_losers[slot] = sale.first_losers[slot] else bidder.load
    }
  }

  sale
}

fn Auction.in_order(self, heaviest_first: Bool) -> List<Int> {
  List.filled_by(@bidders.size, i => if heaviest_first { @bidders.size - 1 - i } else { Int(i) })
}

fn Bidder.can_be(self, phase: Phase, is_on: Bool) -> Bool {
  if is_on { @can_use[Int(phase)] } else { @can_avoid[Int(phase)] }
}
