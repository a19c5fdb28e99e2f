#!/usr/bin/env python3
"""Boats in a large, full marina ask to stay longer, and one changed berth for each would do."""
from helpers.full_marina import FullMarina, judge, plan_again, stays_longer


def check_extensions(berth_count, extension_count, seed, effort=10):
    marina = FullMarina(berth_count, seed)
    marina.add_requests(extension_count, [stays_longer])
    judge(marina, plan_again(marina, effort))


check_extensions(500, 40, seed=1)
check_extensions(500, 20, seed=1)
check_extensions(500, 10, seed=1, effort=100)
check_extensions(300, 20, seed=2)
