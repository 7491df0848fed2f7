#!/usr/bin/env python3
# With --max-steps 0, the built command takes about as long for any 1,000 multipoles that nearly
# fill a panel, whatever their loads and order. Each job is timed against one of the same shape with
# no loads, where no move can help, so the machine's speed doesn't matter.
import json
import os
import random
import resource
import subprocess

COUNT = 1000


def seconds_for(phase_count, rows, breakers):
    column = [{"phase": "ABC"[row % phase_count]} for row in range(rows)]
    job = {
        "panel": {"phase_count": phase_count, "columns": [column, column]},
        "new": [
            {"name": "", "loads": {"multipole": poles} if poles[1:] else {"single": poles[0]}}
            for poles in breakers
        ],
    }
    before = resource.getrusage(resource.RUSAGE_CHILDREN).ru_utime
    subprocess.run(
        [os.environ["PROGRAM"], "-", "--max-steps", "0"],
        input=json.dumps(job), text=True, capture_output=True, check=True, timeout=120,
    )
    return resource.getrusage(resource.RUSAGE_CHILDREN).ru_utime - before


def check(seed):
    rng = random.Random(seed)
    phase_count = rng.choice([2, 2, 3])
    pole_count = rng.randint(2, phase_count)

    # One pole is the heavier in each breaker, so about half of them have to change phases.
    least, spread = rng.randint(0, 1), rng.choice([2, 7, 1000])
    heavier = rng.randrange(pole_count)
    breakers = [[500] * pole_count for _ in range(COUNT)]
    for poles in breakers:
        poles[heavier] += least + rng.randrange(spread)
    if rng.random() < 0.5:
        breakers.sort(reverse=rng.random() < 0.5)
    breakers += [[rng.randint(1, 9)] for _ in range(rng.randint(0, 3))]

    rows = COUNT * pole_count // 2 + rng.randint(2, 4)
    unloaded = seconds_for(phase_count, rows, [[0] * len(poles) for poles in breakers])
    loaded = seconds_for(phase_count, rows, breakers)
    assert loaded <= 12 * unloaded, (seed, loaded, unloaded)


for seed in range(12):
    check(seed)
