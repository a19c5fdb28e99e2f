"""Works out who should be refused, and why, one night at a time and without looking at any plan."""
import bisect
import functools
import itertools
from collections import defaultdict

from helpers.season import day, fits, is_open

DIMENSIONS = [("long", "length"), ("wide", "beam"), ("deep", "draft")]


def bits(flags):
    return sum(1 << position for position, flag in enumerate(flags) if flag)


class Night:
    """Sets of berths are the bits of an integer, and a boat is the set that it could use."""

    def __init__(self):
        self.taken, self.boats = 0, {}

    def shifts_for(self, newcomer):
        """Returns the (berth, boat) changes that make room for a boat, or None if none would."""
        seen = 0

        def find_berth(boat):
            nonlocal seen
            if empty := boat & ~self.taken:
                return [(empty & -empty, boat)]
            while choices := boat & ~seen:
                berth = choices & -choices
                seen |= berth
                if shifts := find_berth(self.boats[berth]):
                    return shifts + [(berth, boat)]
            return None

        return find_berth(newcomer)

    def apply(self, shifts):
        for berth, boat in shifts:
            self.taken |= berth
            self.boats[berth] = boat


def nights_text(nights):
    parts = []
    for _, run in itertools.groupby(enumerate(nights), lambda pair: pair[1] - pair[0]):
        days = [day(night) for _, night in run]
        parts.append(f"{days[0]} through {days[-1]}" if len(days) > 1 else str(days[0]))
    return f"the {'night' if len(nights) == 1 else 'nights'} of {', '.join(parts)}"


def size_reasons(size, berths):
    reasons = []
    for axis, (excess, dimension) in enumerate(DIMENSIONS):
        limit = max(berth.limits[axis] for berth in berths)
        if size[axis] > limit:
            reasons.append(
                f"It's too {excess} for every berth: "
                f"its {dimension} is {size[axis]:g}, and the highest limit is {limit:g}."
            )
    return reasons or ["No one berth is long, wide and deep enough for it."]


def is_in_port(booking, previous, today):
    return today - 1 in booking.nights and today - 1 in previous[booking.reference]


def requests(season, previous, today):
    """Returns (booking, nights, first) for each part of a booking, in the order that room goes.

    Nights are granted backwards and forwards from `first`, which is None for a new booking.
    """
    steps = [], [], []
    for booking in season.bookings:
        berthed, in_port = previous[booking.reference], is_in_port(booking, previous, today)
        nights = [night for night in booking.nights if night >= today]
        first = today if in_port else next(filter(berthed.__contains__, nights), None)
        onwards = [] if first is None else range(first, booking.nights.stop)
        promised = list(itertools.takewhile(berthed.__contains__, onwards))
        steps[0 if in_port else 1].append((booking, promised, first))
        steps[2].append((booking, [night for night in nights if night not in promised], first))
    return [request for step in steps for request in step if request[1]]


def room_reasons(closed, full):
    reasons = []
    if closed:
        reasons.append(f"It only fits berths whose holders aren't away on {nights_text(closed)}.")
    if full:
        reasons.append(
            f"Earlier bookings need every open berth that it fits on {nights_text(full)}."
        )
    return reasons


def serve(season, previous, today):
    """Returns the nights that each booking gets, and a function that says why not others."""
    fitting = functools.cache(lambda size: bits(fits(size, berth) for berth in season.berths))
    open_on = functools.cache(lambda night: bits(is_open(berth, night) for berth in season.berths))
    nights, granted, short = defaultdict(Night), defaultdict(list), defaultdict(list)
    overdue = set()
    for booking, asked, first in requests(season, previous, today):
        if first is None and booking.nights.start < today:
            overdue.add(booking)
            continue

        usable = {night: fitting(booking.size) & open_on(night) for night in asked}
        shifts = {night: nights[night].shifts_for(usable[night]) for night in asked}
        short[booking] += [night for night in asked if not shifts[night]]
        for night in asked:
            needed = asked if first is None else range(min(first, night), max(first, night) + 1)
            if not any(each in needed for each in short[booking]):
                nights[night].apply(shifts[night])
                bisect.insort(granted[booking], night)

    def reasons(booking, wanted):
        if booking in overdue:
            return ["It was due before today, and had no berth last night."]
        if not fitting(booking.size):
            return size_reasons(booking.size, season.berths)
        named = [night for night in wanted if night in short[booking]]
        closed = [night for night in named if not fitting(booking.size) & open_on(night)]
        return room_reasons(closed, [night for night in named if night not in closed])

    return granted, reasons
