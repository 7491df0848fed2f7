#!/usr/bin/env python3
# Checks the gap that the built command ends a long search with. These singles are nearly equal,
# but the phases can't have equally many of them, and the best layout is among the last to be found.
import json
import os
import subprocess


def allocate(loads, *options):
    column = [{"phase": "ABC"[row % 3]} for row in range(21)]
    job = {
        "panel": {"phase_count": 3, "columns": [column, column]},
        "new": [{"name": "", "loads": {"single": load}} for load in loads],
    }
    command = [os.environ["PROGRAM"], "-", *options]
    done = subprocess.run(command, input=json.dumps(job), text=True, capture_output=True, check=True)
    return json.loads(done.stdout)


def floor_for(loads):
    """No gap is smaller: some phase has at most a third of the breakers, and two share the rest."""
    lightest = sum(sorted(loads)[-(len(loads) // 3):])
    return (sum(loads) - lightest + 1) // 2 - lightest


def check(loads, smallest_gap):
    assert floor_for(loads) == smallest_gap

    allocation = allocate(loads)
    totals = [0, 0, 0]
    for placed in allocation["placements"]:
        totals[(placed["row"] - 1) % 3] += placed["breaker"]["loads"]["single"]
    assert max(totals) - min(totals) == smallest_gap, totals
    assert allocation["gap"] == smallest_gap and allocation["is_optimal"], allocation["gap"]

    # If a faster search fails this, the job no longer tests a long one, so find a harder job.
    cut_short = allocate(loads, "--max-steps", "500000")
    assert cut_short["gap"] > smallest_gap and not cut_short["is_optimal"], cut_short["gap"]


if __name__ == "__main__":
    check([
        3160, 2864, 3240, 3366, 3264, 3384, 3151, 3063, 3324, 3195, 3201, 3430, 2841, 3228, 3474, 2824,
        2904, 2800, 3070, 3293, 3359, 2809, 3123, 3381, 3237, 3035, 3043, 3335, 3326, 3167, 3252, 3047,
    ], 87)
