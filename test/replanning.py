#!/usr/bin/env python3
"""Plans made-up seasons again and again with the built program, and checks each step."""
import pathlib
import random

from helpers.printed_plan import check
from helpers.season import berths_by_night, day, make_season, night_of, plan, saved_rows


def read_saved():
    """Returns the saved rows, once they're seen to be in order, and not to overlap or run on."""
    rows, latest = saved_rows(), {}
    for row in rows:
        if before := latest.get(row["booking"]):
            assert before["to"] <= row["from"], row
            assert (before["to"], before["berth"]) != (row["from"], row["berth"]), row
        latest[row["booking"]] = row

    starts = [night_of(row["from"]) for row in rows]
    assert starts == sorted(starts)
    return rows


def plan_afresh(season, effort):
    pathlib.Path("plan.csv").unlink(missing_ok=True)
    plan(season, effort, "--save plan.csv")


def nights_where(lying, is_wanted):
    return {
        (reference, night): berth
        for reference, nights in lying.items()
        for night, berth in nights.items()
        if is_wanted(night)
    }


def plan_again(season, today, effort, free=None):
    """Returns the printed plan, and the share of the bookings that kept their berths."""
    previous_rows = read_saved()
    options = f"--previous plan.csv --today {day(today)} --save plan.csv"
    text = plan(season, effort, options if free is None else f"{options} --free {day(free)}")
    previous, saved = berths_by_night(previous_rows), berths_by_night(read_saved())
    assert nights_where(saved, lambda n: n < today) == nights_where(previous, lambda n: n < today)

    places = check(text, season, previous_rows, today, free).places
    assert nights_where(saved, lambda night: night >= today) == {
        (booking.reference, night): berth.name
        for booking, nights in places.items()
        for night, berth in nights.items()
    }

    kept = [
        all(previous[booking.reference].get(n, b.name) == b.name for n, b in nights.items())
        for booking, nights in places.items()
        if previous[booking.reference]
    ]
    return text, sum(kept) / max(len(kept), 1)


def upset(season, rng):
    """A berth goes, some holders come back early, and some bookings change or are canceled."""

    def shift(booking):
        start = booking.nights.start + rng.choice([-4, -1, 0, 0, 1])
        end = max(start + 1, booking.nights.stop + rng.randint(-2, 5))
        return booking._replace(nights=range(start, end))

    def come_back(away):
        return away[: rng.randint(1, len(away))] if rng.random() < 0.1 else away

    gone = rng.choice(season.berths)
    berths = [b._replace(absences=list(map(come_back, b.absences))) for b in season.berths]
    bookings = [shift(each) if rng.random() < 0.2 else each for each in season.bookings]
    return season._replace(
        berths=[berth for berth in berths if berth.name != gone.name],
        bookings=[booking for booking in bookings if rng.random() < 0.97],
    )


# Small marinas, upset every few days, give every kind of line.
texts = ""
for seed in range(12):
    rng, season = random.Random(seed), make_season(6 + seed, 40, seed)
    plan_afresh(season, 1)
    for today, free in [(3, None), (10, 10), (11, 14), (25, 25)]:
        season = upset(season, rng)
        texts += plan_again(season, today, effort=seed % 2, free=free)[0]
for words in ["Cut short", "due before today", "now not placed", "was not placed", "aren't away"]:
    assert words in texts, words
assert "has to arrive on" in texts and "has to leave on" in texts
assert "Not in the bookings file" in texts

# A few more bookings leave nearly everyone where they were, and no news changes nothing.
season = make_season(60, 90, seed=9)
plan_afresh(season._replace(bookings=season.bookings[:-40]), 5)
text, kept = plan_again(season, 20, effort=5)
assert kept > 0.9 and "WARNING" not in text, kept
assert "Changes" not in plan_again(season, 21, effort=5)[0]

# Most keep their berths at a very large marina too, although the search is cut short.
season = make_season(500, 365, seed=2)
plan_afresh(season._replace(bookings=season.bookings[:-500]), 3)
text, kept = plan_again(season, 100, effort=3)
assert kept > 0.8 and "WARNING" in text, kept
