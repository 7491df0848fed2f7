#!/usr/bin/env python3
# Within 10 seconds, the built command fits or refuses breakers that are each kept to their own
# number of top rows.
from support import allocate, breaker, regular_panel, run

ROWS = 42


def in_top(rows, *poles):
    return breaker(*poles, rows=list(range(1, min(rows, ROWS) + 1)))


# These need every slot, but two-pole breakers can't fill the three below the blocked one, and the
# single may not go there.
panel = regular_panel(2, ROWS)
panel["columns"][0][38]["blocked"] = True
new = [in_top(rows, 1000, 1000) for rows in range(7, 48)] + [in_top(10, 500)]
for max_steps in [0, None]:
    done = run(panel, new, max_steps=max_steps)
    assert done.returncode == 1 and "no arrangement holds all the new breakers" in done.stderr, done

# These fit, if the single goes in the first column.
panel = regular_panel(2, ROWS)
panel["columns"][0][37]["blocked"] = True
new = [in_top(rows, 1000, 1000) for rows in range(8, 49)] + [in_top(17, 500)]
assert allocate(panel, new, max_steps=0)["gap"] == 500
