#!/usr/bin/env python3
"""The seasons of the second review, where one changed berth for each extension would do."""
from full_seasons import check

check(500, 40, seed=1)
check(500, 20, seed=1)
check(500, 10, seed=1, effort=100)
check(300, 20, seed=2)
