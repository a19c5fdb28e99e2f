#!/usr/bin/env python3
"""Whatever is asked of a full marina, it gets no needless move, and few promised berths change."""
import random

from helpers.full_marina import FullMarina, judge, plan_again
from helpers.full_marina import comes_early, is_double_booked, is_new, stays_longer

KINDS = stays_longer, comes_early, is_new, is_double_booked

for seed in range(12):
    draw = random.Random(seed)
    berth_count = draw.choice([50, 100, 200, 300])
    request_count = draw.randint(1, berth_count // 5)
    kinds = KINDS if seed % 3 == 0 else [KINDS[seed % 4]]
    marina = FullMarina(berth_count, seed, today=draw.choice([0, 60, 200]))
    marina.add_requests(request_count, kinds, links=draw.randint(1, 3))
    judge(marina, plan_again(marina))

# Moves that can't be avoided don't set off a shuffle either.
marina = FullMarina(300, seed=3, today=100)
marina.add_requests(20, KINDS)
marina.strand_boats(2)
judge(marina, plan_again(marina, effort=3))
