"""Works out who should be refused, and why, one night at a time and without looking at any plan."""
import functools
import itertools
from collections import defaultdict

from season import day, fits, is_open

DIMENSIONS = [("long", "length"), ("wide", "beam"), ("deep", "draft")]


def bits(flags):
    return sum(1 << position for position, flag in enumerate(flags) if flag)


class Night:
    """Sets of berths are the bits of an integer, and a boat is the set that it could use."""

    def __init__(self):
        self.taken, self.boats = 0, {}

    def shifts_for(self, newcomer):
        """Returns the (berth, boat) changes that make room for a boat, or None if none would."""
        seen = 0

        def find_berth(boat):
            nonlocal seen
            if empty := boat & ~self.taken:
                return [(empty & -empty, boat)]
            while choices := boat & ~seen:
                berth = choices & -choices
                seen |= berth
                if shifts := find_berth(self.boats[berth]):
                    return shifts + [(berth, boat)]
            return None

        return find_berth(newcomer)

    def apply(self, shifts):
        for berth, boat in shifts:
            self.taken |= berth
            self.boats[berth] = boat


def nights_text(nights):
    parts = []
    for _, run in itertools.groupby(enumerate(nights), lambda pair: pair[1] - pair[0]):
        days = [day(night) for _, night in run]
        parts.append(f"{days[0]} through {days[-1]}" if len(days) > 1 else str(days[0]))
    return f"the {'night' if len(nights) == 1 else 'nights'} of {', '.join(parts)}"


def size_reasons(size, berths):
    reasons = []
    for axis, (excess, dimension) in enumerate(DIMENSIONS):
        limit = max(berth.limits[axis] for berth in berths)
        if size[axis] > limit:
            reasons.append(
                f"It's too {excess} for every berth: "
                f"its {dimension} is {size[axis]:g}, and the highest limit is {limit:g}."
            )
    return reasons or ["No one berth is long, wide and deep enough for it."]


def is_in_port(booking, previous, today):
    return today - 1 in booking.nights and today - 1 in previous[booking.reference]


def requests(season, previous, today):
    """Returns (booking, nights, is_new) for each part of a booking, in the order that room goes."""
    steps = [], [], []
    for booking in season.bookings:
        nights = [night for night in booking.nights if night >= today]
        promised = list(itertools.takewhile(previous[booking.reference].__contains__, nights))
        in_port = is_in_port(booking, previous, today)
        steps[0 if in_port else 1].append((booking, promised, False))
        steps[2].append((booking, nights[len(promised) :], not promised and not in_port))
    return [request for step in steps for request in step if request[1]]


def room_reasons(closed, full):
    reasons = []
    if closed:
        reasons.append(f"It only fits berths whose holders aren't away on {nights_text(closed)}.")
    if full:
        reasons.append(
            f"Earlier bookings need every open berth that it fits on {nights_text(full)}."
        )
    return reasons


def serve(season, previous, today):
    """Returns the nights that each booking gets, and the reasons for each that doesn't get all."""
    fitting = functools.cache(lambda size: bits(fits(size, berth) for berth in season.berths))
    open_on = functools.cache(lambda night: bits(is_open(berth, night) for berth in season.berths))
    nights, granted, short, reasons = defaultdict(Night), defaultdict(list), defaultdict(list), {}
    for booking, asked, is_new in requests(season, previous, today):
        if is_new and booking.nights.start < today:
            reasons[booking] = ["It was due before today, and had no berth last night."]
            continue
        if not fitting(booking.size):
            reasons[booking] = size_reasons(booking.size, season.berths)
            continue

        usable = {night: fitting(booking.size) & open_on(night) for night in asked}
        shifts = {night: nights[night].shifts_for(usable[night]) for night in asked}
        short[booking] += [night for night in asked if not shifts[night]]
        for night in asked:
            if not short[booking] or (not is_new and night < short[booking][0]):
                nights[night].apply(shifts[night])
                granted[booking].append(night)

        if named := short[booking][:1] if booking in granted else short[booking]:
            closed = [night for night in named if not fitting(booking.size) & open_on(night)]
            reasons[booking] = room_reasons(closed, [n for n in named if n not in closed])

    return granted, reasons
