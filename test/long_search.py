#!/usr/bin/env python3
# Checks the gap that the built command ends a long search with. These singles are nearly equal,
# and in very fine units. The best layout has the heaviest third on one phase, and the rest split
# exactly in half, which is possible only because one load was chosen to make it so.
from support import allocate, breaker, check_best, regular_panel


def floor_for(loads):
    """No gap is smaller: some phase has at most a third of the breakers, and two share the rest."""
    lightest = sum(sorted(loads)[-(len(loads) // 3):])
    return (sum(loads) - lightest + 1) // 2 - lightest


def check(loads, smallest_gap):
    assert floor_for(loads) == smallest_gap

    panel, new = regular_panel(3, 42), [breaker(load) for load in loads]
    check_best(panel, new, smallest_gap, seconds=None)

    # If a faster search fails this, the job no longer tests a long one, so find a harder job.
    cut_short = allocate(panel, new, max_steps=500_000, seconds=None)
    assert cut_short["gap"] > smallest_gap and not cut_short["is_optimal"], cut_short["gap"]


if __name__ == "__main__":
    check([
        34724566965419, 32511036837716, 31928389526255, 31710822760791, 32800946010207,
        31279210286821, 32263663444321, 30439559640669, 30321535028360, 32083395900850,
        30821821752084, 30893597252846, 34689479600533, 30885093000904, 33629020713299,
        30185739141910, 33397228906876, 32936540858400, 32427633090055, 32822796599815,
        32076316692814, 30230976258710, 31177447495476, 33301461919794, 32919683296204,
        34683930406799, 31478613156701, 33091571160597, 33153157167875, 33077408483557,
        33251810034043, 32160088419645, 32506997609108, 34464201254261, 34558600914646,
        32758234675250, 32327957836891, 32738514215229, 33483265118194, 32681518565232,
        32505730844923, 31428001227452, 32511444494920, 30986046552483, 32305762969461,
        33300164260099, 31916118725681, 30878279648965, 31877371775070, 32712210509299,
    ], 1654344912861)
