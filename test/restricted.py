#!/usr/bin/env python3
# With no limit on steps, the built command answers restricted jobs on ordinary panels within 10
# seconds, and keeps their restrictions.
import json
import os
import subprocess


def panel_of(rows):
    columns = [[{"phase": "ABC"[row % 3]} for row in range(rows)] for _ in range(2)]
    return {"phase_count": 3, "columns": columns}


def breaker(*poles, **only):
    loads = {"single": poles[0]} if len(poles) == 1 else {"multipole": list(poles)}
    return {"name": "", "loads": loads, **({"only": only} if only else {})}


def run(job):
    command = [os.environ["PROGRAM"], "-"]
    return subprocess.run(command, input=json.dumps(job), text=True, capture_output=True, timeout=10)


def check(panel, new, smallest_gap):
    allocation = json.loads(run({"panel": panel, "new": new}).stdout)
    placements = allocation["placements"]
    assert [placed["breaker"] for placed in placements] == new

    totals, used = dict.fromkeys("ABC", 0), set()
    for placed in placements:
        loads, column = placed["breaker"]["loads"], placed["column"]
        for row, load in enumerate(loads.get("multipole") or [loads["single"]], placed["row"]):
            slot = panel["columns"][column - 1][row - 1]
            assert not slot.get("blocked") and (column, row) not in used, placed
            here = {"phases": slot["phase"], "columns": column, "rows": row}
            for name, allowed in placed["breaker"].get("only", {}).items():
                assert here[name] in allowed, placed
            used.add((column, row))
            totals[slot["phase"]] += load
    assert max(totals.values()) - min(totals.values()) == smallest_gap, totals
    assert allocation["gap"] == smallest_gap and allocation["is_optimal"], allocation["gap"]

    again = run({"panel": panel, "installed": placements, "new": []})
    assert json.loads(again.stdout) == allocation
    return placements


# A high leg, with some slots held for later.
high_leg = panel_of(21)
for slot in high_leg["columns"][1][:3]:
    slot["blocked"] = True
singles = [1800, 1620, 1500, 1437, 1260, 1176, 1080, 943, 900, 720, 696, 540, 415, 360]
first, *_ = check(high_leg, [
    breaker(0, 0, 0, rows=[1, 2, 3]),
    *(breaker(load, load, load, columns=[1]) for load in [5200, 3100]),
    *(breaker(load, load) for load in [3840, 2880, 2250, 1664, 1250]),
    *(breaker(load, phases=["A", "C"]) for load in singles),
], 1282)
assert (first["column"], first["row"]) == (1, 1)

# The first job of lighting.py, whose gap is 106 there, with each single kept to one column.
left = [2857, 3169, 3485, 3057, 3421, 3497, 3241, 3321, 3357, 3314, 2836, 3172, 3126, 3233, 3338,
        2981, 2824, 2977, 3322]
right = [3326, 2986, 3256, 3337, 3172, 3162, 3256, 3209, 3272, 3055, 3310, 3162, 3265, 3272, 3370,
         3298, 3132, 2970, 3431]
check(panel_of(21), [
    *(breaker(load, columns=[1]) for load in left),
    *(breaker(load, columns=[2]) for load in right),
], 112)
