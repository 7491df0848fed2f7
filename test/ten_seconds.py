#!/usr/bin/env python3
# The built command answers each of these jobs within 10 seconds, and answers it rightly.
import json
import os
import subprocess


def panel_of(phase_count, rows):
    columns = [[{"phase": "ABC"[row % phase_count]} for row in range(rows)] for _ in range(2)]
    return {"phase_count": phase_count, "columns": columns}


def breaker(*poles):
    loads = {"single": poles[0]} if len(poles) == 1 else {"multipole": list(poles)}
    return {"name": "", "loads": loads}


def poles_of(placed):
    loads = placed["breaker"]["loads"]
    return loads.get("multipole") or [loads["single"]]


def run(panel, new, *options):
    return subprocess.run(
        [os.environ["PROGRAM"], "-", *options],
        input=json.dumps({"panel": panel, "new": new}), text=True, capture_output=True, timeout=10,
    )


def allocate(panel, new, *options):
    """Returns the allocation, after checking its layout, its totals and its gap."""
    allocation = json.loads(run(panel, new, *options).stdout)
    assert [placed["breaker"] for placed in allocation["placements"]] == new

    totals, used = dict.fromkeys("ABC"[:panel["phase_count"]], 0), set()
    for placed in allocation["placements"]:
        for row, load in enumerate(poles_of(placed), placed["row"]):
            assert (placed["column"], row) not in used, placed
            used.add((placed["column"], row))
            totals[panel["columns"][placed["column"] - 1][row - 1]["phase"]] += load
    assert {total["phase"]: total["load"] for total in allocation["totals"]} == totals, totals
    assert allocation["gap"] == max(totals.values()) - min(totals.values()), totals
    return allocation


def check_singles(rows, loads, smallest_gap):
    allocation = allocate(panel_of(3, rows), [breaker(load) for load in loads])
    assert allocation["gap"] == smallest_gap and allocation["is_optimal"], allocation["gap"]


# Circuits of 2 to 16 amps at 277 volts, and two others.
counts = [4, 5, 3, 6, 5, 6, 8, 4, 7, 2, 5, 5, 5, 4, 4]
check_singles(42, [277 * amps for amps, n in enumerate(counts, 2) for _ in range(n)] + [200, 450], 104)

# Circuits of 47-watt fixtures, and five others.
fixtures = [
    4, 4, 5, 5, 6, 8, 9, 9, 9, 9, 9, 9, 9, 10, 11, 11, 12, 12, 13, 14, 14, 15, 15, 15,
    15, 15, 16, 16, 17, 17, 17, 18, 18, 18, 20, 20, 20, 20, 20, 20, 20, 21, 21, 21, 22, 23, 23, 24,
]
check_singles(30, [47 * count for count in fixtures] + [350, 650, 650, 800, 1450], 17)
