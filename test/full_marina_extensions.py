#!/usr/bin/env python3
"""Boats in a large, full marina ask to stay longer, and one changed berth for each would do."""
from helpers.full_marina import check

check(500, 40, seed=1)
check(500, 20, seed=1)
check(500, 10, seed=1, effort=100)
check(300, 20, seed=2)
