#!/usr/bin/env python3
"""Asks for more nights in full marinas, where one changed berth for each would do, with no moves."""
import csv
import random

from season import Berth, Booking, Season, day, plan, write_csv


def full_marina(berth_count, rng):
    """Returns the berths, and a year of bookings, each with a berth. They leave no gaps."""
    berths, stays = [], []
    for number in range(berth_count):
        limit = 10 + number * 12 // berth_count
        berths.append(Berth(f"V{number}", (limit, 4, 2), "", []))
        start = rng.randint(1, 28)
        while start < 365:
            nights = range(start, start + rng.randint(7, 28))
            length = limit if rng.random() < 0.7 else rng.randint(10, limit)
            stays.append((Booking(str(len(stays)), "Boat", nights, (length, 3, 1)), berths[-1]))
            start = nights.stop
    return berths, stays


def stays_longer(asked, taken):
    """The nights that a booking had, if it has since asked for those that another had taken."""
    if asked.start < taken.start and taken.stop <= asked.stop:
        return range(asked.start, taken.start)


def check(berth_count, request_count, seed, effort=10, request=stays_longer, today=0):
    rng = random.Random(seed)
    berths, stays = full_marina(berth_count, rng)
    previous, used = {booking: (berth, booking.nights) for booking, berth in stays}, set()
    while len(used) < 2 * request_count:
        (asking, berth), (other, _) = rng.sample(stays, 2)
        if {asking, other} & used or other.size > berth.limits or other.nights.start < today:
            continue
        if (had := request(asking.nights, other.nights)) is not None:
            used |= {asking, other}
            previous[asking], previous[other] = (berth, had), (berth, other.nights)

    rows = [
        (booking.reference, berth.name, day(nights.start), day(nights.stop))
        for booking, (berth, nights) in previous.items()
        if nights
    ]
    write_csv("plan.csv", "booking,berth,from,to", rows)
    options = f"--previous plan.csv --today {day(today)} --save plan.csv"
    text = plan(Season(berths, list(previous)), effort, options)
    with open("plan.csv") as file:
        saved = {(row["booking"], row["berth"]) for row in csv.DictReader(file)}

    changed = sum(row[:2] not in saved for row in rows)
    case = berth_count, request_count, seed, effort, text[text.index("Placed") :], changed
    assert "Cut short" not in text and "Not placed" not in text, case
    assert text.endswith("with 0 moves.\n") and changed <= 5 * request_count, case


# The seasons of the second review.
check(500, 40, seed=1)
check(500, 20, seed=1)
check(500, 10, seed=1, effort=100)
check(300, 20, seed=2)
