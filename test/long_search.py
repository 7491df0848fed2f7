#!/usr/bin/env python3
# Checks the gap that the built command ends a long search with. These singles are nearly equal,
# and in very fine units. The best layout has the heaviest third on one phase, and the rest split
# exactly in half, which is possible only because one load was chosen to make it so.
import json
import os
import subprocess


def allocate(loads, *options):
    column = [{"phase": "ABC"[row % 3]} for row in range(27)]
    job = {
        "panel": {"phase_count": 3, "columns": [column, column]},
        "new": [{"name": "", "loads": {"single": load}} for load in loads],
    }
    command = [os.environ["PROGRAM"], "-", *options]
    done = subprocess.run(command, input=json.dumps(job), text=True, capture_output=True, check=True)
    return json.loads(done.stdout)


def floor_for(loads):
    """No gap is smaller: some phase has at most a third of the breakers, and two share the rest."""
    lightest = sum(sorted(loads)[-(len(loads) // 3):])
    return (sum(loads) - lightest + 1) // 2 - lightest


def check(loads, smallest_gap):
    assert floor_for(loads) == smallest_gap

    allocation = allocate(loads)
    totals = [0, 0, 0]
    for placed in allocation["placements"]:
        totals[(placed["row"] - 1) % 3] += placed["breaker"]["loads"]["single"]
    assert max(totals) - min(totals) == smallest_gap, totals
    assert allocation["gap"] == smallest_gap and allocation["is_optimal"], allocation["gap"]

    # If a faster search fails this, the job no longer tests a long one, so find a harder job.
    cut_short = allocate(loads, "--max-steps", "500000")
    assert cut_short["gap"] > smallest_gap and not cut_short["is_optimal"], cut_short["gap"]


if __name__ == "__main__":
    check([
        31782872720, 33005127656, 33724208136, 32232670494, 31289285412, 32667785436, 34338389798,
        30258651995, 32282241724, 31244217447, 32993729365, 34894257395, 31459818206, 32870147923,
        33200651262, 34520048816, 33402629747, 31638219741, 34293614943, 31236624635, 30452948398,
        30702462340, 32432556718, 30722651436, 32538594012, 31255222092, 30027588513, 32047476410,
        30674610395, 32025201071, 32873365678, 31366831154, 31869471609, 32666645574, 30109722680,
        32700722292, 33385196273, 30973613345, 32693544448, 34580397187, 31418180035,
    ], 3303450987)
