#!/usr/bin/env python3
# Fills an empty 84-slot panel to its last slot with the built command. Each job is made from a
# layout whose phases are exactly equal, so the breakers have to fit, and the gap has to be 0.
import random

from support import breaker, check_best, regular_panel, run

ROWS = 42


def balanced_breakers(rng):
    """Fills both columns three rows at a time, and evens out the phases with the last six."""
    breakers, totals = [], [0, 0, 0]
    for _ in range(2 * ROWS // 3 - 2):
        a, b, c, extra = (rng.randint(100, 2000) for _ in range(4))
        group = rng.choice([
            [{"single": a}, {"single": b}, {"single": c}],
            [{"multipole": [a, b]}, {"single": c}],
            [{"tandem": [a // 2, a - a // 2]}, {"multipole": [b, c]}],
            [{"multipole": [a, b, c]}],
        ])
        breakers += group
        totals = [total + load for total, load in zip(totals, (a, b, c))]

    for total in totals:
        missing = max(totals) + extra - total
        breakers += [{"single": missing // 3}, {"single": missing - missing // 3}]

    rng.shuffle(breakers)
    return [{"name": str(i), "loads": loads} for i, loads in enumerate(breakers)]


panel = regular_panel(3, ROWS)
for column in panel["columns"]:
    for slot in column:
        slot["accepts_tandem"] = slot["phase"] == "A"

for seed in range(20):
    new = balanced_breakers(random.Random(seed))
    check_best(panel, new, 0, seconds=60)

    one_too_many = run(panel, new + [breaker(1)], seconds=60)
    assert one_too_many.returncode == 1, seed
