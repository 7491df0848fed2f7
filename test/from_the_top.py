#!/usr/bin/env python3
# The built command leaves no breaker that can be lifted in a half-empty panel, with or without a
# limit on steps. The panels have 42, 84 and 3,000 slots.
import json
import os
import random
import subprocess


def half_a_panel(rng, rows):
    """Returns the poles of breakers that take about half of two columns. Some have no load."""
    breakers, slots = [], 0
    while slots < rows:
        loads = [0 if rng.random() < 0.1 else rng.randint(100, 3000) for _ in range(3)]
        breakers.append(rng.choice([loads[:1]] * 4 + [loads[:2], loads[:1] * 2, loads[:1] * 3]))
        slots += len(breakers[-1])
    return breakers


def shares(poles, row):
    """Returns the load on each phase, in a column that runs A, B, C, A and so on."""
    loads = [0, 0, 0]
    for pole, load in enumerate(poles):
        loads[(row - 1 + pole) % 3] = load
    return loads


def slots_of(poles, column, row):
    return {(column, row + pole) for pole in range(len(poles))}


def check(rows, seed, options):
    breakers = half_a_panel(random.Random(seed), rows)
    slots = [{"phase": "ABC"[row % 3]} for row in range(rows)]
    job = {
        "panel": {"phase_count": 3, "columns": [slots, slots]},
        "new": [
            {"name": "", "loads": {"multipole": poles} if poles[1:] else {"single": poles[0]}}
            for poles in breakers
        ],
    }
    done = subprocess.run(
        [os.environ["PROGRAM"], "-", *options],
        input=json.dumps(job), text=True, capture_output=True, check=True, timeout=60,
    )
    places = [(each["column"], each["row"]) for each in json.loads(done.stdout)["placements"]]
    assert len(places) == len(breakers), (rows, seed)

    free = {(column, row) for column in (1, 2) for row in range(1, rows + 1)}
    for poles, place in zip(breakers, places):
        free -= slots_of(poles, *place)
    for poles, (column, row) in zip(breakers, places):
        room = free | slots_of(poles, column, row)
        for top in room:
            if top[1] < row and slots_of(poles, *top) <= room:
                assert shares(poles, top[1]) != shares(poles, row), (rows, seed, (column, row), top)


for seed in range(20):
    for rows in (21, 42):
        check(rows, seed, [])
        check(rows, seed, ["--max-steps", "0"])

check(1500, 0, ["--max-steps", "1000"])
