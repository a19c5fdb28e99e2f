#!/usr/bin/env python3
"""Checks what the plan says about the fewest moves, at sizes that no model can search."""
import random

from helpers.printed_plan import check
from helpers.season import Berth, Booking, Season, make_season, plan

ROWS = [(9, 3.2, 1.5), (12, 4, 2), (12, 5.5, 1.5), (15, 4.5, 2.5), (18, 5, 3)]
LARGEST = (24, 6, 3.5)


def cut_into_stays(nights, rng):
    start = nights.start
    while start < nights.stop:
        end = min(start + rng.randint(1, 10), nights.stop)
        yield range(start, end)
        start = end


def planted_season(row_length, week_count, rng):
    """Fills every open berth on every night. Returns the season, and its fewest moves."""
    berths, stays, moves = [], [], 0
    weeks = [range(7 * week, 7 * week + 7) for week in range(week_count)]
    summer = range(7 * week_count)

    def add_berth(limits, absences=()):
        holder = f"Holder {len(berths)}" if absences else ""
        berths.append(Berth(f"B{len(berths)}", limits, holder, absences))

    def boat_for(limits):
        return limits if rng.random() < 0.8 else ROWS[0]

    # These boats needn't move, since each was given one berth.
    for limits in ROWS * row_length:
        absences = rng.sample(weeks[::2], 4) if rng.random() < 0.3 else ()
        add_berth(limits, absences)
        for nights in absences or [summer]:
            stays += [(stay, boat_for(limits)) for stay in cut_into_stays(nights, rng)]

    # The two rows of the largest berths are lent in alternate weeks. A boat that fits no others has
    # to move whenever it stays into a new week, and needn't move otherwise.
    for _ in range(row_length):
        add_berth(LARGEST, weeks[0::2])
        add_berth(LARGEST, weeks[1::2])
        for stay in cut_into_stays(summer, rng):
            new_weeks = stay[-1] // 7 - stay[0] // 7
            stays.append((stay, LARGEST if new_weeks else boat_for(LARGEST)))
            moves += new_weeks

    rng.shuffle(berths)
    rng.shuffle(stays)
    bookings = [Booking(str(number), "Boat", *stay) for number, stay in enumerate(stays)]
    return Season(berths, bookings), moves


def backwards(season, rng):
    """The same problem with time reversed, and the berths and bookings in another order."""

    def flip(nights):
        return range(-nights.stop, -nights.start)

    berths = [berth._replace(absences=list(map(flip, berth.absences))) for berth in season.berths]
    bookings = [booking._replace(nights=flip(booking.nights)) for booking in season.bookings]
    return Season(rng.sample(berths, len(berths)), rng.sample(bookings, len(bookings)))


rng = random.Random(1)

# The fewest moves are known, at marinas of 28 to 140 berths in rows of identical ones.
for row_length, week_count in [(4, 26), (8, 20), (20, 20)]:
    season, fewest = planted_season(row_length, week_count, rng)
    for effort in [0, 2]:
        checked = check(plan(season, effort), season)
        assert checked.placed == season.bookings
        assert checked.moves_needed <= fewest <= checked.moves, (row_length, effort, fewest)

    # Only the largest needs more effort than that.
    assert checked.moves_needed == checked.moves or row_length == 20

# They aren't known here, but neither search may beat what the other says is needed.
settled = 0
for seed in range(6):
    season = make_season(48, 120, seed, row_length=6)
    one = check(plan(season, effort=1), season)
    mirror = backwards(Season(season.berths, one.placed), rng)
    other = check(plan(mirror, effort=1), mirror)
    assert other.placed == mirror.bookings
    assert one.moves_needed <= other.moves and other.moves_needed <= one.moves, seed
    settled += one.moves_needed == one.moves > 0

# A search that always gave a wide range would pass the rest of that.
assert settled >= 3
