#!/usr/bin/env python3
# With no limit on steps, the built command answers a job on an ordinary high-leg panel within 10
# seconds, and keeps its restrictions. Some slots are blocked, to hold them for later.
from support import breaker, check_best, regular_panel

panel = regular_panel(3, 21)
for slot in panel["columns"][1][:3]:
    slot["blocked"] = True

singles = [1800, 1620, 1500, 1437, 1260, 1176, 1080, 943, 900, 720, 696, 540, 415, 360]
allocation = check_best(panel, [
    breaker(0, 0, 0, rows=[1, 2, 3]),
    *(breaker(load, load, load, columns=[1]) for load in [5200, 3100]),
    *(breaker(load, load) for load in [3840, 2880, 2250, 1664, 1250]),
    *(breaker(load, phases=["A", "C"]) for load in singles),
], 1282)

first = allocation["placements"][0]
assert (first["column"], first["row"]) == (1, 1)
