#!/usr/bin/env python3
# Fills an empty 84-slot panel to its last slot with the built command. Each job is made from a
# layout whose phases are exactly equal, so the breakers have to fit, and the gap has to be 0.
import json
import os
import random
import subprocess

ROWS = 42


def balanced_breakers(rng):
    """Fills both columns three rows at a time, and evens out the phases with the last six."""
    breakers, totals = [], [0, 0, 0]
    for _ in range(2 * ROWS // 3 - 2):
        a, b, c, extra = (rng.randint(100, 2000) for _ in range(4))
        group = rng.choice([
            [{"single": a}, {"single": b}, {"single": c}],
            [{"multipole": [a, b]}, {"single": c}],
            [{"tandem": [a // 2, a - a // 2]}, {"multipole": [b, c]}],
            [{"multipole": [a, b, c]}],
        ])
        breakers += group
        totals = [total + load for total, load in zip(totals, (a, b, c))]

    for total in totals:
        missing = max(totals) + extra - total
        breakers += [{"single": missing // 3}, {"single": missing - missing // 3}]

    rng.shuffle(breakers)
    return [{"name": str(i), "loads": loads} for i, loads in enumerate(breakers)]


def run(job):
    command = [os.environ["PROGRAM"], "-"]
    return subprocess.run(command, input=json.dumps(job), text=True, capture_output=True, timeout=60)


column = [{"phase": "ABC"[row % 3], "accepts_tandem": row % 3 == 0} for row in range(ROWS)]
for seed in range(20):
    new = balanced_breakers(random.Random(seed))
    job = {"panel": {"phase_count": 3, "columns": [column, column]}, "new": new}
    allocation = json.loads(run(job).stdout)
    assert allocation["gap"] == 0 and allocation["is_optimal"], (seed, allocation["gap"])
    assert [placed["breaker"] for placed in allocation["placements"]] == new, seed

    # The output can be given back as the installed breakers.
    again = run({**job, "installed": allocation["placements"], "new": []})
    assert json.loads(again.stdout) == allocation, seed

    one_too_many = run({**job, "new": new + [{"name": "extra", "loads": {"single": 1}}]})
    assert one_too_many.returncode == 1, seed
