"""Asks for more nights in full marinas that are built around a plan with few changes."""
import csv
import random

from helpers.printed_plan import counted
from helpers.season import Berth, Booking, Season, day, fits, plan, write_csv


def full_marina(berth_count, rng):
    """Returns the berths, and a year of bookings, each with a berth. They leave no gaps."""
    berths, stays = [], []
    for number in range(berth_count):
        limit = 10 + number * 12 // berth_count
        berths.append(Berth(f"V{number}", (limit, 4, 2), "", []))
        start = rng.randint(1, 28)
        while start < 365:
            nights = range(start, start + rng.randint(7, 28))
            length = limit if rng.random() < 0.7 else rng.randint(10, limit)
            stays.append((Booking(str(len(stays)), "Boat", nights, (length, 3, 1)), berths[-1]))
            start = nights.stop
    return berths, stays


# Each of these is given the nights that a booking asks for, and those that another was promised in
# its berth. It returns the nights that the first was promised, or none if the two don't suit.
def stays_longer(asked, taken):
    if asked.start < taken.start and taken.stop <= asked.stop:
        return range(asked.start, taken.start)


def comes_early(asked, taken):
    if asked.start <= taken.start and taken.stop < asked.stop:
        return range(taken.stop, asked.stop)


def is_new(asked, taken):
    if asked.start <= taken.start and taken.stop <= asked.stop:
        return range(0)


def is_double_booked(asked, taken):
    if asked.start < taken.stop and taken.start < asked.stop:
        return asked


def check(
    berth_count, request_count, seed, effort=10, kinds=(stays_longer,), today=0, links=1, moves=0
):
    """Each request can be met by giving a chain of up to `links` bookings other berths.

    `moves` boats lay last night in a berth that's gone, and no other boat needs to move.
    """
    rng = random.Random(seed)
    berths, stays = full_marina(berth_count, rng)
    previous, used = {booking: (berth, booking.nights) for booking, berth in stays}, set()

    def can_lie(booking, berth):
        return booking not in used and fits(booking.size, berth) and booking.nights.start >= today

    for number in range(request_count):
        while True:
            (asking, berth), (other, freed) = rng.sample(stays, 2)
            had = kinds[number % len(kinds)](asking.nights, other.nights)
            is_overdue = not had and asking.nights.start < today
            if had is not None and not is_overdue and asking not in used and can_lie(other, berth):
                break

        used |= {asking, other}
        previous[asking], previous[other] = (berth, had), (berth, other.nights)

        # The berth that it has to go to was promised to a shorter stay, and so on.
        for _ in range(links - 1):
            nights = other.nights
            inside = [s for s in stays if s[0].nights[0] in nights and s[0].nights[-1] in nights]
            if choices := [stay for stay in inside if can_lie(stay[0], freed)]:
                berth, (other, freed) = freed, rng.choice(choices)
                used.add(other)
                previous[other] = (berth, other.nights)

    gone = []
    for booking in [b for b, _ in stays if b not in used and today in b.nights[1:]][:moves]:
        gone.append((booking.reference, "Gone", day(booking.nights.start), day(today)))
        previous[booking] = (previous[booking][0], range(today, booking.nights.stop))

    rows = [
        (booking.reference, berth.name, day(nights.start), day(nights.stop))
        for booking, (berth, nights) in previous.items()
        if nights
    ]
    write_csv("plan.csv", "booking,berth,from,to", gone + rows)
    options = f"--previous plan.csv --today {day(today)} --save plan.csv"
    text = plan(Season(berths, list(previous)), effort, options)
    with open("plan.csv") as file:
        saved = {(row["booking"], row["berth"]) for row in csv.DictReader(file)}

    changed = sum(row[:2] not in saved for row in rows)
    case = berth_count, request_count, seed, effort, text[text.index("Placed") :], changed
    assert "Cut short" not in text and "Not placed" not in text, case
    assert f"with {counted(moves, 'move')}." in text and changed <= 5 * request_count, case
