# What the scripts share: ways to write a job, to run the built command, and to check its answer.
import json
import os
import subprocess


def regular_panel(phase_count, rows):
    """Returns a panel of two columns, whose phases repeat in order from A."""
    columns = [[{"phase": "ABC"[row % phase_count]} for row in range(rows)] for _ in range(2)]
    return {"phase_count": phase_count, "columns": columns}


def breaker(*poles, **only):
    """Returns a single or a multipole, as in `breaker(900)` or `breaker(500, 500, columns=[1])`."""
    loads = {"single": poles[0]} if len(poles) == 1 else {"multipole": list(poles)}
    return {"name": "", "loads": loads, **({"only": only} if only else {})}


def poles_of(placed):
    """Returns the load on each of a placed breaker's slots, from the top."""
    loads = placed["breaker"]["loads"]
    if "tandem" in loads:
        return [sum(loads["tandem"])]
    return loads.get("multipole") or [loads["single"]]


def slots_of(poles, column, row):
    return {(column, row + pole) for pole in range(len(poles))}


def free_slots(panel, placements):
    free = {
        (column, row)
        for column, slots in enumerate(panel["columns"], 1)
        for row, slot in enumerate(slots, 1)
        if not slot.get("blocked")
    }
    for placed in placements:
        free -= slots_of(poles_of(placed), placed["column"], placed["row"])
    return free


def run(panel, new, installed=(), max_steps=None, seconds=10):
    """Runs the command on a job, and fails if it takes longer than `seconds`."""
    job = {"panel": panel, "installed": list(installed), "new": new}
    options = [] if max_steps is None else ["--max-steps", str(max_steps)]
    return subprocess.run(
        [os.environ["PROGRAM"], "-", *options],
        input=json.dumps(job), text=True, capture_output=True, timeout=seconds,
    )


def allocate(panel, new, max_steps=None, seconds=10):
    """Returns the command's allocation, after checking its layout, its totals and its gap."""
    done = run(panel, new, max_steps=max_steps, seconds=seconds)
    assert done.returncode == 0, done.stderr
    allocation = json.loads(done.stdout)
    assert [placed["breaker"] for placed in allocation["placements"]] == new

    totals, used = dict.fromkeys("ABC"[:panel["phase_count"]], 0), set()
    for placed in allocation["placements"]:
        column = placed["column"]
        for row, load in enumerate(poles_of(placed), placed["row"]):
            slot = panel["columns"][column - 1][row - 1]
            assert not slot.get("blocked") and (column, row) not in used, placed
            here = {"phases": slot["phase"], "columns": column, "rows": row}
            for name, allowed in placed["breaker"].get("only", {}).items():
                assert here[name] in allowed, placed
            used.add((column, row))
            totals[slot["phase"]] += load
    assert {total["phase"]: total["load"] for total in allocation["totals"]} == totals, totals
    assert allocation["gap"] == max(totals.values()) - min(totals.values()), totals
    return allocation


def check_best(panel, new, smallest_gap, seconds=10):
    """Checks that the job gets its smallest gap with no limit on steps, and that the answer can be
    given back as the installed breakers. Returns the allocation."""
    allocation = allocate(panel, new, seconds=seconds)
    assert allocation["gap"] == smallest_gap and allocation["is_optimal"], allocation["gap"]

    again = run(panel, [], installed=allocation["placements"], seconds=seconds)
    assert json.loads(again.stdout) == allocation
    return allocation


def check_singles(rows, loads, smallest_gap, seconds=10):
    """Does the same for singles in a regular three-phase panel."""
    check_best(regular_panel(3, rows), [breaker(load) for load in loads], smallest_gap, seconds)
