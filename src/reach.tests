import random
import ./choices { Choice, Effect }

// An item that puts `load` on phase A in one slot, or else leaves that phase alone.
fn item_of(load: Int) -> Item {
  choices = [0, 1].map(on_a => Choice {
    effect: Effect { loads: [load * on_a, load * (1 - on_a), 0], slots: [on_a, 1 - on_a, 0] },
    shape: 0,
  })

  Item { index: 0, is_loose: true, shape: 0, choices }
}

fn range(low: Int, high: Int) -> Range { Range { low, high } }

test "narrows a range to the sums that so many slots can hold" {
  reach = Reach.new([100, 250, 700].map(item_of), 0, 3, 8)
  expect reach.narrow(0, range(0, 3), range(101, 799)) == range(250, 700)
  expect reach.narrow(0, range(2, 2), range(0, 2000)) == range(350, 950)
  expect reach.narrow(1, range(0, 3), range(1, 249)).is_empty()
}

test "narrows a number of slots to those that can hold a wanted sum" {
  reach = Reach.new([100, 250, 700].map(item_of), 0, 3, 8)
  expect reach.narrow_slots(0, range(-1, 9), range(101, 799)) == range(1, 2)
  expect reach.narrow_slots(0, range(0, 2), range(701, 2000)) == range(2, 2)
  expect reach.narrow_slots(1, range(0, 3), range(1, 249)).is_empty()
}

test "is exact until it's blurred, and never loses a sum" (seed: u64) {
  var rng = random.new(seed)
  unit = rng.between(1, 4)
  loads = List.filled_by(6, _ => unit * rng.below(30))
  room = rng.between(0, 7)
  exact = Reach.new(loads.map(item_of), 0, room, 64)
  blurred = Reach.new(loads.map(item_of), 0, room, rng.between(1, 3))

  for depth in 0..=6 {
    slots = range(rng.between(-1, 2), rng.between(0, room))
    wanted = range(rng.between(-10, 100), rng.between(0, 200))
    var sums = List<Int>()
    for subset in 0..(1 << (6 - depth)) {
      var sum = 0, count = 0
      for bit, load in loads[depth..] {
        if ((subset >> bit) & 1) == 1 { (sum, count) = (sum + load, count + 1) }
      }

      if slots.low <= count <= slots.high and wanted.low <= sum <= wanted.high { sums.push(sum) }
    }

    found = exact.narrow(depth, slots, wanted)
    expect found.is_empty() == sums.is_empty()
    expect sums.is_empty() or (found.low == sums.min() and found.high == sums.max())

    loose = blurred.narrow(depth, slots, wanted)
    for sum in sums { expect loose.low <= sum <= loose.high }
  }
}
