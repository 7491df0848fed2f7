#!/usr/bin/env python3
# The built command answers each of these jobs within 10 seconds, and answers it rightly.
import json
import os
import subprocess


def panel_of(phase_count, rows):
    columns = [[{"phase": "ABC"[row % phase_count]} for row in range(rows)] for _ in range(2)]
    return {"phase_count": phase_count, "columns": columns}


def breaker(*poles):
    loads = {"single": poles[0]} if len(poles) == 1 else {"multipole": list(poles)}
    return {"name": "", "loads": loads}


def in_top(rows, *poles):
    return {**breaker(*poles), "only": {"rows": list(range(1, min(rows, 42) + 1))}}


def poles_of(placed):
    loads = placed["breaker"]["loads"]
    return loads.get("multipole") or [loads["single"]]


def run(panel, new, *options):
    return subprocess.run(
        [os.environ["PROGRAM"], "-", *options],
        input=json.dumps({"panel": panel, "new": new}), text=True, capture_output=True, timeout=10,
    )


def allocate(panel, new, *options):
    """Returns the allocation, after checking its layout, its totals and its gap."""
    allocation = json.loads(run(panel, new, *options).stdout)
    assert [placed["breaker"] for placed in allocation["placements"]] == new

    totals, used = dict.fromkeys("ABC"[:panel["phase_count"]], 0), set()
    for placed in allocation["placements"]:
        for row, load in enumerate(poles_of(placed), placed["row"]):
            slot = panel["columns"][placed["column"] - 1][row - 1]
            assert not slot.get("blocked") and (placed["column"], row) not in used, placed
            assert row in placed["breaker"].get("only", {"rows": [row]})["rows"], placed
            used.add((placed["column"], row))
            totals[slot["phase"]] += load
    assert {total["phase"]: total["load"] for total in allocation["totals"]} == totals, totals
    assert allocation["gap"] == max(totals.values()) - min(totals.values()), totals
    return allocation


def check_settled(panel, allocation):
    """Checks that no move or swap gives a smaller gap, and that no breaker can be lifted, in a
    nearly full panel whose columns run A, B, A and so on."""
    placed = [(poles_of(each), each["column"], each["row"]) for each in allocation["placements"]]

    def slots(poles, column, row):
        return {(column, row + pole) for pole in range(len(poles))}

    def lead(poles, row):
        """Returns how much more the breaker puts on A than on B."""
        return (poles[0] - sum(poles[1:])) * (1 if row % 2 else -1)

    free = {(column, row + 1) for column in (1, 2) for row in range(len(panel["columns"][0]))}
    for each in placed:
        free -= slots(*each)
    total = sum(lead(poles, row) for poles, _, row in placed)
    leads = [(lead(poles, 0), lead(poles, 1)) for poles, _, _ in placed]

    for index, (poles, column, row) in enumerate(placed):
        room = free | slots(poles, column, row)
        rest = total - lead(poles, row)
        for place in room:
            if slots(poles, *place) <= room:
                after = rest + lead(poles, place[1])
                assert abs(after) >= abs(total), ("move", index, place)
                assert place[1] >= row or after != total, ("lift", index, place)

        for other, (its_poles, its_column, its_row) in enumerate(placed[:index]):
            gain = leads[other][row % 2] - leads[other][its_row % 2]
            if abs(rest + leads[index][its_row % 2] + gain) < abs(total):
                one, two = slots(poles, its_column, its_row), slots(its_poles, column, row)
                assert one & two or not one | two <= room | slots(*placed[other]), ("swap", index)


def check_singles(rows, loads, smallest_gap):
    allocation = allocate(panel_of(3, rows), [breaker(load) for load in loads])
    assert allocation["gap"] == smallest_gap and allocation["is_optimal"], allocation["gap"]


# Circuits of 2 to 16 amps at 277 volts, and two others.
counts = [4, 5, 3, 6, 5, 6, 8, 4, 7, 2, 5, 5, 5, 4, 4]
check_singles(42, [277 * amps for amps, n in enumerate(counts, 2) for _ in range(n)] + [200, 450], 104)

# Circuits of 47-watt fixtures, and five others.
fixtures = [
    4, 4, 5, 5, 6, 8, 9, 9, 9, 9, 9, 9, 9, 10, 11, 11, 12, 12, 13, 14, 14, 15, 15, 15,
    15, 15, 16, 16, 17, 17, 17, 18, 18, 18, 20, 20, 20, 20, 20, 20, 20, 21, 21, 21, 22, 23, 23, 24,
]
check_singles(30, [47 * count for count in fixtures] + [350, 650, 650, 800, 1450], 17)

# Full panels of light and heavy singles. In the first, some phase has 8 of the 22 heavy ones.
check_singles(21, [
    102, 103, 131, 134, 135, 144, 147, 148, 157, 185, 187, 213, 218, 234, 254, 260, 275, 276, 278,
    296, 1403, 1415, 1430, 1435, 1439, 1441, 1445, 1450, 1456, 1460, 1463, 1478, 1482, 1486, 1505,
    1511, 1513, 1516, 1518, 1534, 1565, 1571,
], 114)

check_singles(21, [
    100, 105, 109, 120, 137, 166, 169, 181, 195, 220, 224, 250, 269, 288, 294, 295, 297, 1422, 1423,
    1424, 1449, 1450, 1464, 1467, 1485, 1492, 1504, 1505, 1508, 1513, 1525, 1537, 1538, 1541, 1544,
    1556, 1569, 1574, 1575, 1579, 1586, 1586,
], 0)

# Breakers that are kept to the top rows. They need every slot, but two-pole breakers can't fill the
# three below the blocked one, and the single may not go there.
panel = panel_of(2, 42)
panel["columns"][0][38]["blocked"] = True
new = [in_top(rows, 1000, 1000) for rows in range(7, 48)] + [in_top(10, 500)]
for options in [["--max-steps", "0"], []]:
    done = run(panel, new, *options)
    assert done.returncode == 1 and "no arrangement holds all the new breakers" in done.stderr, done

# These fit, if the single goes in the first column.
panel = panel_of(2, 42)
panel["columns"][0][37]["blocked"] = True
new = [in_top(rows, 1000, 1000) for rows in range(8, 49)] + [in_top(17, 500)]
assert allocate(panel, new, "--max-steps", "0")["gap"] == 500

# Two-pole breakers that nearly fill two columns of 2,000 slots.
panel = panel_of(2, 2000)
new = [breaker(500, 500 + i % 7) for i in range(1998)] + [breaker(4)]
check_settled(panel, allocate(panel, new, "--max-steps", "0"))
