import random
import /panel_allocator { Job }
import ./balance { Balancer }
import ./jobs
import ./panel { PhaseCount }
import ./samples { in_top, multipole, regular_panel, single, with_blocked }

fn shape_of(span: Int, starts: Str) -> Shape {
  Shape { span, starts: starts.bytes.map(c => c == 'x') }
}

test "a piece gives way to one that has nowhere else to go" {
  var packer = Packer.new(4, [shape_of(2, "xxx."), shape_of(1, ".x..")])
  expect packer.pack([1, 1]) == [Piece { shape: 1, start: 1 }, Piece { shape: 0, start: 2 }]
  expect packer.pack([2, 0]) == [Piece { shape: 0, start: 0 }, Piece { shape: 0, start: 2 }]
  expect packer.pack([2, 1]) is none
}

test "a piece isn't tried where one with only some of its places could go instead" {
  packer =
    Packer.new(6, ["xxxxx.", "xx....", "x..x..", "xxx..."].map(starts => shape_of(2, starts)))
  expect packer.first_pieces(0, [1, 1, 1, 1]).map(piece => piece.shape) == [1, 2]
  expect packer.first_pieces(0, [1, 0, 0, 1]).map(piece => piece.shape) == [3]
}

test "crowding at the end of the strip is found in one step" {
  // Between them, the last three shapes have three slots.
  shapes =
    ["xx.x...", "x.xx...", "....xx.", ".....xx", "....x.x"].map(starts => shape_of(1, starts))
  var packer = Packer.new(7, shapes, looks_for_crowding: true), steps = 0
  expect not packer.fits([1, 1, 2, 1, 1], () => steps += 1)
  expect steps == 1 and packer.pack([1, 1, 1, 1, 1]) is not none
}

// Tries every piece, and no piece, at every slot.
fn fits_somehow(shapes: [Shape], from: Int, counts: [Int]) -> Bool {
  if counts.all(count => count == 0) { return true }
  if from >= shapes[0].starts.size { return false }
  for index, shape in shapes {
    if counts[index] == 0 or not shape.starts[from] { continue }
    var left = copy counts
    left[index] -= 1
    if fits_somehow(shapes, from + shape.span, left) { return true }
  }

  fits_somehow(shapes, from + 1, counts)
}

test "packs whatever can be packed, whatever it was asked before or has forgotten" (seed: u64) {
  var rng = random.new(seed)
  slot_count = rng.between(0, 12)
  shapes = List.filled_by(3, _ => {
    span = rng.between(1, 3)
    Shape {
      span,
      starts: List.filled_by(slot_count, at => at + span <= slot_count and rng.chance(0.6)),
    }
  })

  var packer = Packer.new(
    slot_count,
    shapes,
    max_remembered: each(1, 3, 1000),
    looks_for_crowding: each(false, true),
  )
  for _ in 0..20 {
    counts = shapes.map(_ => rng.below(4))
    packed = packer.pack(counts)
    expect (packed is not none) == fits_somehow(shapes, 0, counts)
    expect packer.fits(counts, () => {}) == (packed is not none)

    pieces = packed else continue
    expect List.filled_by(3, shape => pieces.count(piece => piece.shape == shape)) == counts
    var first_free = 0
    for piece in pieces {
      expect piece.start >= first_free and shapes[piece.shape].starts[piece.start]
      first_free = piece.start + shapes[piece.shape].span
    }
  }
}

// No limit covers these steps, so they have to be few whether or not the breakers fit.
test "breakers that are kept to the top rows of a full panel take few steps" (seed: u64) {
  var rng = random.new(seed)
  phase_count: PhaseCount = if rng.chance(0.5) { 2 } else { 3 }
  var panel = regular_panel(phase_count, 42)
  blocked = rng.below(4)
  for _ in 0..blocked {
    panel = with_blocked(panel, rng.between(1, 2), [rng.between(3, 42)])
  }

  var new = List.filled_by(rng.below(7), _ => in_top(rng.between(1, 42), single(500)))
  slack = rng.between(2, 12)
  for index in 0..(84 - blocked - new.size - rng.below(2)) / 2 {
    new.push(in_top(index + slack + rng.below(3), multipole([1000, 1000])))
  }

  rng.shuffle(edit new)
  setup = jobs.setup_for(Job { panel, new })
  var packer = setup.packer(), steps = 0
  counts =
    List.filled_by(packer.shapes.size, shape => setup.items.count(item => item.shape == shape))
  _ = packer.fits(counts, () => {
    steps += 1
    expect steps <= 50_000
  })
}

test "a long search doesn't keep adding to the packer's memory" {
  setup = jobs.setup_for(jobs.hard_to_pack())
  var packer = Packer.new(setup.space.slots.size, setup.shapes, max_remembered: 2000)
  (_, is_optimal) = jobs.search(Balancer.new(setup, 100_000), edit packer)
  expect not is_optimal
  expect packer.dead_ends.size <= 2000
}

test "each dead end that the packer finds costs one of the search's steps" {
  setup = jobs.setup_for(jobs.hard_to_pack())
  var packer = setup.packer()
  _ = jobs.search(Balancer.new(setup, 20_000), edit packer)
  expect 0 < packer.dead_ends.size <= 20_000
}

test "a packer with many shapes remembers fewer entries, since each is longer" {
  (shape_count, expected) = each((40, 1000), (400, 100))
  shapes = List.filled(shape_count, shape_of(1, "x"))
  expect Packer.new(1, shapes, max_remembered: 1000).max_remembered == expected
}
