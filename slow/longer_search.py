#!/usr/bin/env python3
# Like test/long_search.py, but it takes about a minute, and the search's memory fills up for real.
# After `stet build`, run `PROGRAM=tmp/main slow/longer_search.py`.
import pathlib
import sys

sys.path.insert(0, str(pathlib.Path(__file__).parent.parent / "test"))
from long_search import check

check([
    303692736995, 325709086509, 328440676091, 338508573600, 336354992595, 300149331271,
    312483206769, 347845994755, 313337969315, 328114516579, 312875141831, 305611798098,
    301083707990, 317650074812, 320419893629, 333956336345, 321702216163, 345956052681,
    317332823206, 320033278130, 318024551330, 321489313550, 334078206321, 307563057675,
    325084282671, 319347678116, 336880888436, 300988439135, 325523147213, 309265300178,
    323306560803, 331934084080, 339356669567, 310652363735, 332775035958, 337969563324,
    327244649899, 310332794559, 314728812283, 330289987562, 313330449857, 318403472524,
    314914267852, 317776123094, 332696964197, 316048720621, 304771247719,
], 279706675)
