#!/usr/bin/env python3
# With no limit on steps, the built command answers these within 10 seconds. Nearly all of each
# job's loads are multiples of one figure.
from support import check_singles

# Circuits of 2 to 16 amps at 277 volts, and two others.
counts = [4, 5, 3, 6, 5, 6, 8, 4, 7, 2, 5, 5, 5, 4, 4]
loads = [277 * amps for amps, count in enumerate(counts, 2) for _ in range(count)]
check_singles(42, loads + [200, 450], 104)

# Circuits of 47-watt fixtures, and five others.
fixtures = [
    4, 4, 5, 5, 6, 8, 9, 9, 9, 9, 9, 9, 9, 10, 11, 11, 12, 12, 13, 14, 14, 15, 15, 15,
    15, 15, 16, 16, 17, 17, 17, 18, 18, 18, 20, 20, 20, 20, 20, 20, 20, 21, 21, 21, 22, 23, 23, 24,
]
check_singles(30, [47 * count for count in fixtures] + [350, 650, 650, 800, 1450], 17)
