#!/usr/bin/env python3
"""Plans made-up seasons with the built program, and checks the printed plans against the files."""
from helpers.printed_plan import check
from helpers.season import day, make_season, plan

# A summer at a small marina is solved outright, and the same way each time.
season = make_season(40, 120, seed=1)
text = plan(season, effort=10)
assert check(text, season).moves > 0
assert text.endswith("No plan for the placed bookings has fewer moves.\n")
assert plan(season, effort=10) == text

# Tiny marinas have no berth at all for some boats, and so give every kind of reason.
texts = ""
for seed in range(60):
    season = make_season(2 + seed % 8, 90, seed)
    text = plan(season, effort=1)
    check(text, season)
    texts += text
for reason in ["too long", "too wide", "too deep", "No one berth", "aren't away", "Earlier book"]:
    assert reason in texts, reason

# What's free for a passing boat, from before a season until after it.
season, texts = make_season(8, 30, seed=4), ""
for night in range(-2, 33):
    text = plan(season, effort=0, options=f"--free {day(night)}")
    check(text, season, free=night)
    texts += text
for words in ["leave by", "no limit", "None", "MOVES", "lent by"]:
    assert words in texts, words

# Three years have far more comings and goings than one.
season = make_season(20, 1100, seed=3, row_length=4)
check(plan(season, effort=1), season)

# A year at a very large one is cut short, but the search still saves most of the moves.
season = make_season(500, 365, seed=2)
text = plan(season, effort=3, options=f"--free {day(100)}")
assert "WARNING: the search was cut short" in text
assert 3 * check(text, season, free=100).moves < check(plan(season, effort=0), season).moves
