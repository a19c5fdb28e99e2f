#!/usr/bin/env python3
"""Whatever is asked of a full marina, it gets no needless move, and few promised berths change."""
import random

from helpers.full_marina import check, comes_early, is_double_booked, is_new, stays_longer

KINDS = stays_longer, comes_early, is_new, is_double_booked

for seed in range(12):
    draw = random.Random(seed)
    berth_count = draw.choice([50, 100, 200, 300])
    check(
        berth_count,
        request_count=draw.randint(1, berth_count // 5),
        seed=seed,
        kinds=KINDS if seed % 3 == 0 else [KINDS[seed % 4]],
        today=draw.choice([0, 60, 200]),
        links=draw.randint(1, 3),
    )

# Moves that can't be avoided don't set off a shuffle either.
check(300, 20, seed=3, effort=3, kinds=KINDS, today=100, moves=2)
