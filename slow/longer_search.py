#!/usr/bin/env python3
# Like test/long_search.py, but it takes about a minute, and the search's memory fills up for real.
# After `stet build`, run `PROGRAM=tmp/main slow/longer_search.py`.
import pathlib
import sys

sys.path.insert(0, str(pathlib.Path(__file__).parent.parent / "test"))
from long_search import check

check([
    2857, 3169, 3485, 3057, 3421, 3497, 3241, 3321, 3357, 3314, 2836, 3172, 3126, 3233, 3338, 2981,
    2824, 2977, 3322, 3326, 2986, 3256, 3337, 3172, 3162, 3256, 3209, 3272, 3055, 3310, 3162, 3265,
    3272, 3370, 3298, 3132, 2970, 3431,
], 106)
