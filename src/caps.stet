// Limits the load that a phase can still get, when restricted breakers compete for its slots. By
// itself, the bound would let a phase have the twelve heaviest, though eight of them only reach a
// column where it has seven slots.
//
// A cap puts a price on the slots that are short, and lets each item have whichever choice is best
// after paying. It's true whatever the prices are, and anywhere in the search.
import ./choices { Choice, Item }
import ./packing { Strip }
import ./panel { Load, Phase }
import ./plans { Plan }
import ./prices { Prices }
import ./range { Addition }

pub type Side = above | below

// Measures how far the load that's added to a phase is above, or below, so much for each slot.
pub data Gauge { phase: Phase, side: Side, per_slot: Load }

pub fn Gauge.excess(self, load: Int, slots: Int) -> i128 {
  claim result == @exact_excess(load, slots)

  over = i128(load) - i128(@per_slot) * slots
  if @side == :above { over } else { -over }
}

pub data Cap {
  gauge: Gauge,
  prices: Prices,
  gains: List<i128>,  // For each depth, the sum of the undecided items' best gains.
}

// The items are in the order that they'll be decided, and each has a choice.
pub fn Cap.new(gauge: Gauge, take prices: Prices, items: [Item]) -> Cap {
  claim result.prices == old prices
    and are_gains(result.gains, result.gauge, result.prices, items, 0)

  var gains = List<i128>.filled(items.size + 1, 0)
  for depth in reverse 0..items.size {
    gains[depth] = gains[depth + 1] + best_gain(items[depth], gauge, prices)
  }

  Cap { gauge, prices, gains }
}

// A choice gains its excess, less what it adds to the price of the item's place.
fn best_gain(item: Item, gauge: Gauge, prices: Prices) -> i128 {
  claim every choice in item.choices { gains_at_most(result, item, choice, gauge, prices) }

  var best = gain(item, item.choices[0], gauge, prices)
  for choice in item.choices { best = max(best, gain(item, choice, gauge, prices)) }

  best
}

fn gain(item: Item, choice: Choice, gauge: Gauge, prices: Prices) -> i128 {
  claim gains_at_most(result, item, choice, gauge, prices)

  phase = Int(gauge.phase)
  excess = gauge.excess(choice.effect.loads[phase], choice.effect.slots[phase])
  if item.is_loose { return excess }
  excess - (prices.by_shape[choice.shape] - prices.by_shape[item.shape])
}

// The most excess that the undecided items can have between them.
pub data Limit { gauge: Gauge, most: i128 }

// `demand` says how many pieces of each shape the packer has to fit, decided or not.
pub fn Cap.limit(self, depth: Int, demand: [Int]) -> Limit {
  claim @has_limit(result, depth, demand)

  left_to_spend = max(@prices.total - @prices.cost(demand), 0)
  Limit { gauge: @gauge, most: @gains[depth] + left_to_spend }
}

// Narrows an addition to what the limit allows of it.
pub fn Limit.narrow(self, wanted: Addition) -> Addition {
  claim every count in wanted.slots.low..=wanted.slots.high {
    every load in wanted.loads.low..=wanted.loads.high {
      if @allows(load, count) { result.has(count, load) }
    }
  }

  var slots = wanted.slots, loads = wanted.loads
  match @gauge.side {
    :above => {
      while not slots.is_empty() and @gauge.excess(loads.low, slots.low) > @most { slots.low += 1 }

      if slots.is_empty() { return Addition { slots, loads } }
      over = @gauge.excess(loads.high, slots.high) - @most
      if over > 0 { loads.high -= Int(over) }
    }
    :below => {
      while not slots.is_empty() and @gauge.excess(loads.high, slots.high) > @most {
        slots.high -= 1
      }

      if slots.is_empty() { return Addition { slots, loads } }
      under = @gauge.excess(loads.low, slots.low) - @most
      if under > 0 { loads.low += Int(under) }
    }
  }

  Addition { slots, loads }
}

pub spec fn Gauge.exact_excess(self, load: Int, slots: Int) -> Int {
  if @side == :above { load - @per_slot * slots } else { @per_slot * slots - load }
}

pub spec fn Limit.allows(self, load: Int, slots: Int) -> Bool {
  @gauge.exact_excess(load, slots) <= @most
}

pub spec fn Limit.is_kept_by(self, plan: Plan, items: [Item], depth: Int) -> Bool {
  phase = Int(@gauge.phase)
  0 <= depth <= items.size
    and @allows(plan.load(items, depth, phase), plan.slots(items, depth, phase))
}

pub spec fn are_kept(limits: [Limit], plan: Plan, items: [Item], depth: Int) -> Bool {
  every limit in limits { limit.is_kept_by(plan, items, depth) }
}

pub spec fn gains_at_most(
  most: Int,
  item: Item,
  choice: Choice,
  gauge: Gauge,
  prices: Prices,
) -> Bool {
  (phase, by_shape) = (Int(gauge.phase), prices.by_shape)
  excess = gauge.exact_excess(choice.effect.loads[phase], choice.effect.slots[phase])
  if item.is_loose { return excess <= most }
  0 <= item.shape < by_shape.size
    and 0 <= choice.shape < by_shape.size
    and excess - (by_shape[choice.shape] - by_shape[item.shape]) <= most
}

pub spec fn are_gains(
  gains: [i128],
  gauge: Gauge,
  prices: Prices,
  items: [Item],
  from: Int,
) -> Bool {
  require 0 <= from

  gains.size == items.size + 1 and gains[items.size] == 0 and every depth in from..items.size {
    every choice in items[depth].choices {
      gains_at_most(gains[depth] - gains[depth + 1], items[depth], choice, gauge, prices)
    }
  }
}

pub spec fn Cap.is_for(self, items: [Item], strip: Strip) -> Bool {
  opaque

  @prices.are_for(strip.shapes, strip.slot_count, 0)
    and are_gains(@gains, @gauge, @prices, items, 0)
}

pub spec fn Cap.most(self, depth: Int, demand: [Int]) -> Int {
  require 0 <= depth < @gains.size, demand.size == @prices.by_shape.size

  @gains[depth] + max(@prices.total - prices.cost_of(demand, @prices.by_shape, demand.size), 0)
}

pub spec fn Cap.has_limit(self, limit: Limit, depth: Int, demand: [Int]) -> Bool {
  0 <= depth < @gains.size
    and demand.size == @prices.by_shape.size
    and limit.gauge == @gauge
    and limit.most == @most(depth, demand)
}
