#!/usr/bin/env python3
# The built command gives each job in examples/ its known answer, and the same bytes each time.
import json
import os
import pathlib
import subprocess

EXAMPLES = pathlib.Path(__file__).resolve().parent.parent / "examples"


def check(name, totals, gap):
    command = [os.environ["PROGRAM"], EXAMPLES / name]
    first, second = (subprocess.check_output(command, timeout=10) for _ in range(2))
    assert first == second, name

    allocation = json.loads(first)
    assert [total["load"] for total in allocation["totals"]] == totals, allocation
    assert allocation["gap"] == gap and allocation["is_optimal"], allocation


check("workshop.json", [3660, 2800, 2400], 1260)
check("high_leg.json", [1600, 1800, 1800], 200)
