#!/usr/bin/env python3
# With --max-steps 0, the built command takes about as long for any 1,000 multipoles that nearly
# fill a panel, whatever their loads and order. Each job is timed against one of the same shape with
# no loads, where no move can help, so the machine's speed doesn't matter.
import random
import resource

from support import allocate, breaker, regular_panel

COUNT = 1000


def seconds_for(phase_count, rows, breakers):
    panel, new = regular_panel(phase_count, rows), [breaker(*poles) for poles in breakers]
    before = resource.getrusage(resource.RUSAGE_CHILDREN).ru_utime
    allocate(panel, new, max_steps=0, seconds=120)
    return resource.getrusage(resource.RUSAGE_CHILDREN).ru_utime - before


def check(seed):
    rng = random.Random(seed)
    phase_count = rng.choice([2, 2, 3])
    pole_count = rng.randint(2, phase_count)

    # One pole is the heavier in each breaker, so about half of them have to change phases.
    least, spread = rng.randint(0, 1), rng.choice([2, 7, 1000])
    heavier = rng.randrange(pole_count)
    breakers = [[500] * pole_count for _ in range(COUNT)]
    for poles in breakers:
        poles[heavier] += least + rng.randrange(spread)
    if rng.random() < 0.5:
        breakers.sort(reverse=rng.random() < 0.5)
    breakers += [[rng.randint(1, 9)] for _ in range(rng.randint(0, 3))]

    rows = COUNT * pole_count // 2 + rng.randint(2, 4)
    unloaded = seconds_for(phase_count, rows, [[0] * len(poles) for poles in breakers])
    loaded = seconds_for(phase_count, rows, breakers)
    assert loaded <= 12 * unloaded, (seed, loaded, unloaded)


for seed in range(12):
    check(seed)
