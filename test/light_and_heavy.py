#!/usr/bin/env python3
# With no limit on steps, the built command answers full panels of light and heavy singles within 10
# seconds.
from support import check_singles

# Some phase has 8 of the 22 heavy ones.
check_singles(21, [
    102, 103, 131, 134, 135, 144, 147, 148, 157, 185, 187, 213, 218, 234, 254, 260, 275, 276, 278,
    296, 1403, 1415, 1430, 1435, 1439, 1441, 1445, 1450, 1456, 1460, 1463, 1478, 1482, 1486, 1505,
    1511, 1513, 1516, 1518, 1534, 1565, 1571,
], 114)

check_singles(21, [
    100, 105, 109, 120, 137, 166, 169, 181, 195, 220, 224, 250, 269, 288, 294, 295, 297, 1422, 1423,
    1424, 1449, 1450, 1464, 1467, 1485, 1492, 1504, 1505, 1508, 1513, 1525, 1537, 1538, 1541, 1544,
    1556, 1569, 1574, 1575, 1579, 1586, 1586,
], 0)
