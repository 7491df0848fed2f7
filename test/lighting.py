#!/usr/bin/env python3
# With no limit on steps, the built command answers ordinary lighting jobs within 10 seconds. Their
# singles are nearly equal, but the phases can't have equally many of them.
from support import breaker, check_best, check_singles, regular_panel

loads = [
    2857, 3169, 3485, 3057, 3421, 3497, 3241, 3321, 3357, 3314, 2836, 3172, 3126, 3233, 3338, 2981,
    2824, 2977, 3322, 3326, 2986, 3256, 3337, 3172, 3162, 3256, 3209, 3272, 3055, 3310, 3162, 3265,
    3272, 3370, 3298, 3132, 2970, 3431,
]
check_singles(21, loads, 106)

# The same singles, with the first 19 kept to one column and the rest to the other.
check_best(regular_panel(3, 21), [
    *(breaker(load, columns=[1]) for load in loads[:19]),
    *(breaker(load, columns=[2]) for load in loads[19:]),
], 112)

check_singles(42, [
    2943, 3048, 2824, 3427, 3257, 2988, 2923, 3467, 3153, 2881, 3037, 3075, 2850, 3127, 3415, 2983,
    3365, 3240, 2849, 3390, 2821, 3403, 3070, 3118, 3231, 2994, 2984, 2914, 3396, 3343, 3379, 2862,
    3134, 3427, 3142, 3064, 2988, 3202, 3119, 3466, 3327, 2945, 3086, 3077, 3483, 2989, 3242, 2850,
    3150, 3344, 2833, 3229, 3057, 3318, 3091, 3329, 3219, 3206, 3476, 2989, 3114, 3376, 3182, 3206,
    3396, 2825, 3104, 3389, 3409, 3374, 3356,
], 1)
