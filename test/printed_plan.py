"""Checks every line of a printed plan against its season.

Only who lies where, and the low end of a warning's range, are taken from the plan. The rest is
worked out here, and has to match.
"""
import datetime
import itertools
import re
from collections import defaultdict, namedtuple

from refusals import refusals
from season import FIRST_DAY, day, fits, is_open

Checked = namedtuple("Checked", "placed moves moves_needed")

WEEKDAYS = "Mon Tue Wed Thu Fri Sat Sun".split()


def day_title(night):
    return f"{WEEKDAYS[day(night).weekday()]} {day(night)}"


def title(booking):
    return f"{booking.boat} ({booking.reference})"


def counted(count, noun):
    return f"{count:,} {noun}{'' if count == 1 else 's'}"


def read_places(text, season):
    """Returns each placed booking's berth on each night, once they're seen to be safe."""
    berths = {berth.name: berth for berth in season.berths}
    bookings = {booking.reference: booking for booking in season.bookings}
    places, taken = defaultdict(dict), set()
    for date, rows in re.findall(r"^Night of \w+ (\S+)\n((?:  .*\n)+)", text, re.M):
        night = (datetime.date.fromisoformat(date) - FIRST_DAY).days
        for name, reference in re.findall(r"^  (\w+) .*?\((\d+)\)", rows, re.M):
            berth, booking = berths[name], bookings[reference]
            assert fits(booking.size, berth) and is_open(berth, night), (name, reference, date)
            assert (name, night) not in taken and night not in places[booking], (name, date)
            taken.add((name, night))
            places[booking][night] = berth

    for booking, nights in places.items():
        assert list(nights) == list(booking.nights), booking
    return places


def moved_from(places, booking, night):
    before = places[booking].get(night - 1)
    return before if before != places[booking][night] else None


def night_lines(season, places):
    rows = defaultdict(dict)
    for booking, nights in places.items():
        for night, berth in nights.items():
            notes = []
            if night == booking.nights[0]:
                notes.append("arrives")
            if before := moved_from(places, booking, night):
                notes.append(f"MOVES from {before.name}")
            if night == booking.nights[-1]:
                notes.append("last night")
            if berth.holder:
                notes.append(f"lent by {berth.holder}")
            rows[night][berth.name] = f"  {berth.name}  {title(booking)}  {', '.join(notes)}"

    for night, lines in sorted(rows.items()):
        yield f"Night of {day_title(night)}"
        yield from (lines[berth.name].rstrip() for berth in season.berths if berth.name in lines)
        yield ""


def move_lines(season, places):
    moves = [
        (night, f"  {day_title(night)}  {title(booking)}  from {before.name} to {berth.name}")
        for booking in season.bookings
        for night, berth in places.get(booking, {}).items()
        if (before := moved_from(places, booking, night))
    ]
    return [line for _, line in sorted(moves, key=lambda move: move[0])]


def check(text, season):
    places = read_places(text, season)
    expected = list(night_lines(season, places))

    moves = move_lines(season, places)
    if moves:
        expected += ["Moves", *moves, ""]

    refused = refusals(season)
    for booking in season.bookings:
        assert (booking in places) != (booking in refused), (booking, refused.get(booking))
    if refused:
        expected.append("Not placed")
        for booking, reasons in refused.items():
            arrives, departs = day(booking.nights.start), day(booking.nights.stop)
            expected.append(f"  {title(booking)}, arriving {arrives} and departing {departs}")
            expected += [f"    {reason}" for reason in reasons]
        expected.append("")

    expected.append(
        f"Placed {len(places):,} of {counted(len(season.bookings), 'booking')}, "
        f"with {counted(len(moves), 'move')}."
    )

    moves_needed = len(moves)
    if warning := re.search(r"The fewest possible is from ([\d,]+)", text):
        moves_needed = int(warning[1].replace(",", ""))
        assert moves_needed < len(moves)
        expected.append(
            "WARNING: the search was cut short, so a plan with fewer moves may exist. "
            f"The fewest possible is from {moves_needed:,} to {len(moves):,}. "
            "A higher --effort searches for longer."
        )
    elif moves:
        expected.append("No plan for the placed bookings has fewer moves.")

    # The padding between columns is left out.
    printed = re.sub(r"(?<=\S)  +", "  ", text).splitlines()
    for line, wanted in itertools.zip_longest(printed, expected):
        assert line == wanted, f"printed {line!r} in place of {wanted!r}"
    return Checked([b for b in season.bookings if b in places], len(moves), moves_needed)
