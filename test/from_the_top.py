#!/usr/bin/env python3
# The built command leaves no breaker that can be lifted in a half-empty panel, with or without a
# limit on steps. The panels have 42, 84 and 3,000 slots.
import random

from support import allocate, breaker, free_slots, poles_of, regular_panel, slots_of


def half_a_panel(rng, rows):
    """Returns the poles of breakers that take about half of two columns. Some have no load."""
    breakers, slots = [], 0
    while slots < rows:
        loads = [0 if rng.random() < 0.1 else rng.randint(100, 3000) for _ in range(3)]
        breakers.append(rng.choice([loads[:1]] * 4 + [loads[:2], loads[:1] * 2, loads[:1] * 3]))
        slots += len(breakers[-1])
    return breakers


def shares(poles, row):
    """Returns the load on each phase, in a column that runs A, B, C, A and so on."""
    loads = [0, 0, 0]
    for pole, load in enumerate(poles):
        loads[(row - 1 + pole) % 3] = load
    return loads


def check(rows, seed, max_steps):
    panel = regular_panel(3, rows)
    new = [breaker(*poles) for poles in half_a_panel(random.Random(seed), rows)]
    placements = allocate(panel, new, max_steps, seconds=60)["placements"]

    free = free_slots(panel, placements)
    for placed in placements:
        poles, column, row = poles_of(placed), placed["column"], placed["row"]
        room = free | slots_of(poles, column, row)
        for top in room:
            if top[1] < row and slots_of(poles, *top) <= room:
                assert shares(poles, top[1]) != shares(poles, row), (rows, seed, (column, row), top)


for seed in range(20):
    for rows in (21, 42):
        check(rows, seed, max_steps=None)
        check(rows, seed, max_steps=0)

check(1500, 0, max_steps=1000)
