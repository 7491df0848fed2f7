#!/usr/bin/env python3
# Like test/long_search.py, but it takes about half a minute, and the search's memory fills up for
# real. After `stet build`, run `PROGRAM=tmp/main slow/longer_search.py`.
import pathlib
import sys

sys.path.insert(0, str(pathlib.Path(__file__).parent.parent / "test"))
from long_search import check

check([
    33320131854730, 32877358281472, 31072479485799, 33671517199974, 31526109885813, 32473419609272,
    32232922242968, 33729908307174, 33825842538037, 32699000944144, 32778417891073, 34076595255031,
    31050408023686, 31961548131713, 32091854845289, 33291817290419, 33389668804123, 30885413690375,
    31847400364774, 33359878058737, 32288435332711, 31963339217129, 30897688291089, 32378840237385,
    31120904826014, 33334553553746, 30464643344839, 32535842822209, 33983021045639, 32404823060061,
    32611254811960, 32178136433035, 31905650997001, 34228284067886, 30790837682156, 31816061493154,
    31096360604834, 30016908620069, 32556519021844, 32981031363448, 34049909417992, 31662370793218,
    33145515951052, 30121490453595, 32766094122837, 33945341202287, 33642120473475, 32805257417305,
    32546490850830, 31398285536544, 34333249677397, 32661862860211, 32291389810170, 33403508693487,
    32248685148469, 32673981951789,
], 137349813784)
