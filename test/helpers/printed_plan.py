"""Checks every line of a printed plan against its season.

Only who lies where, and the low end of a warning's range, are taken from the plan. The rest is
worked out here, and has to match.
"""
import itertools
import re
from collections import defaultdict, namedtuple

from helpers.refusals import is_in_port, serve
from helpers.season import berths_by_night, day, fits, is_open, night_of

Checked = namedtuple("Checked", "placed moves moves_needed places")

WEEKDAYS = "Mon Tue Wed Thu Fri Sat Sun".split()


def day_title(night):
    return f"{WEEKDAYS[day(night).weekday()]} {day(night)}"


def title(booking):
    return f"{booking.boat} ({booking.reference})"


def counted(count, noun):
    return f"{count:,} {noun}{'' if count == 1 else 's'}"


def read_places(text, season):
    """Returns each placed booking's berth on each night, once they're seen to be safe."""
    berths = {berth.name: berth for berth in season.berths}
    bookings = {booking.reference: booking for booking in season.bookings}
    places, taken = defaultdict(dict), set()
    for date, rows in re.findall(r"^Night of \w+ (\S+)\n((?:  .*\n)+)", text, re.M):
        night = night_of(date)
        for name, reference in re.findall(r"^  (\w+) .*?\((\d+)\)", rows, re.M):
            berth, booking = berths[name], bookings[reference]
            assert fits(booking.size, berth) and is_open(berth, night), (name, reference, date)
            assert (name, night) not in taken and night not in places[booking], (name, date)
            taken.add((name, night))
            places[booking][night] = berth

    return places


def find_moves(places, previous, today):
    """Returns the name of the berth that's left, for each booking and night with a move."""
    moved_from = {}
    for booking, nights in places.items():
        in_port = is_in_port(booking, previous, today)
        before = previous[booking.reference][today - 1] if in_port else None
        for night, berth in nights.items():
            if before and before != berth.name:
                moved_from[booking, night] = before
            before = berth.name
    return moved_from


def night_lines(season, places, moved_from, previous, today):
    rows = defaultdict(dict)
    for booking, nights in places.items():
        for night, berth in nights.items():
            notes = []
            if night - 1 not in nights and not is_in_port(booking, previous, today):
                notes.append("arrives")
            if before := moved_from.get((booking, night)):
                notes.append(f"MOVES from {before}")
            if night + 1 not in nights:
                notes.append("last night")
            if berth.holder:
                notes.append(f"lent by {berth.holder}")
            rows[night][berth.name] = f"  {berth.name}  {title(booking)}  {', '.join(notes)}"

    for night, lines in sorted(rows.items()):
        yield f"Night of {day_title(night)}"
        yield from (lines[berth.name].rstrip() for berth in season.berths if berth.name in lines)
        yield ""


def move_lines(season, places, moved_from):
    moves = [
        (night, f"  {day_title(night)}  {title(booking)}  from {before} to {berth.name}")
        for booking in season.bookings
        for night, berth in places.get(booking, {}).items()
        if (before := moved_from.get((booking, night)))
    ]
    return [line for _, line in sorted(moves, key=lambda move: move[0])]


def change_lines(season, places, previous, today):
    changes = []
    for booking in season.bookings:
        for night in range(max(booking.nights.start, today), booking.nights.stop):
            was = previous[booking.reference].get(night, "not placed")
            berth = places.get(booking, {}).get(night)
            if was != (now := berth.name if berth else "not placed"):
                line = f"  {day_title(night)}  {title(booking)}  was {was}, now {now}"
                changes.append((night, line))
                break
    return [line for _, line in sorted(changes, key=lambda change: change[0])]


def refusal_lines(season, today, granted, reasons):
    """Returns the lines under "Cut short", and those under "Not placed"."""

    def entry(booking, words, nights):
        return [f"  {title(booking)}{words}", *(f"    {line}" for line in reasons(booking, nights))]

    cut_short, not_placed = [], []
    for booking in season.bookings:
        arrives, departs = day(booking.nights.start), day(booking.nights.stop)
        asked = range(max(booking.nights.start, today), booking.nights.stop)
        if booking in granted:
            before, after = granted[booking][0] - 1, granted[booking][-1] + 1
            if before in asked:
                words = f" has to arrive on {day(before + 1)}, not {arrives}"
                cut_short += entry(booking, words, [before])
            if after in asked:
                words = f" has to leave on {day(after)}, not {departs}"
                cut_short += entry(booking, words, [after])
        elif asked:
            not_placed += entry(booking, f", arriving {arrives} and departing {departs}", asked)
    return cut_short, not_placed


def unbooked_lines(season, previous_rows, today):
    booked = {booking.reference for booking in season.bookings}
    return [
        f"  {row['booking']}  {row['berth']}  from {row['from']} to {row['to']}"
        for row in previous_rows
        if row["booking"] not in booked and night_of(row["to"]) > today
    ]


def free_lines(season, places, free):
    visited = {(berth.name, night) for nights in places.values() for night, berth in nights.items()}

    # No berth becomes needed after the last stay and the last absence are over.
    ends = [booking.nights.stop for booking in season.bookings]
    ends += [absence.stop for berth in season.berths for absence in berth.absences]
    ahead = range(free, max(free, *ends) + 1)

    lines = []
    for berth in season.berths:
        busy = (n for n in ahead if (berth.name, n) in visited or not is_open(berth, n))
        if (needed := next(busy, None)) != free:
            limits = " x ".join(f"{limit:g}" for limit in berth.limits)
            until = "no limit" if needed is None else f"leave by {day(needed)}"
            lines.append(f"  {berth.name}  {limits}  {until}")
    return lines or ["  None"]


def check(text, season, previous_rows=(), today=None, free=None):
    """A fresh plan has no `today`, and no rows of a previous plan."""
    previous, is_fresh = berths_by_night(previous_rows), today is None
    if is_fresh:
        today = min(booking.nights.start for booking in season.bookings)

    places = read_places(text, season)
    granted, reasons = serve(season, previous, today)
    assert {booking: list(nights) for booking, nights in places.items()} == granted

    moved_from = find_moves(places, previous, today)
    expected = list(night_lines(season, places, moved_from, previous, today))
    moves = move_lines(season, places, moved_from)
    changes = [] if is_fresh else change_lines(season, places, previous, today)
    unbooked = unbooked_lines(season, previous_rows, today)
    sections = moves, changes, *refusal_lines(season, today, granted, reasons), unbooked
    headings = "Moves", "Changes", "Cut short", "Not placed", "Not in the bookings file"
    for heading, lines in zip(headings, sections):
        if lines:
            expected += [heading, *lines, ""]

    if free is not None:
        heading = f"Free on the night of {day_title(free)}"
        expected += [heading, *free_lines(season, places, free), ""]

    booking_count = sum(booking.nights.stop > today for booking in season.bookings)
    expected.append(
        f"Placed {len(places):,} of {counted(booking_count, 'booking')}, "
        f"with {counted(len(moves), 'move')}."
    )

    moves_needed = len(moves)
    if warning := re.search(r"The fewest possible is from ([\d,]+)", text):
        moves_needed = int(warning[1].replace(",", ""))
        assert moves_needed < len(moves)
        expected.append(
            "WARNING: the search was cut short, so a plan with fewer moves may exist. "
            f"The fewest possible is from {moves_needed:,} to {len(moves):,}. "
            "A higher --effort searches for longer."
        )
    elif moves:
        expected.append("No plan for the placed bookings has fewer moves.")

    # The padding between columns is left out.
    printed = re.sub(r"(?<=\S)  +", "  ", text).splitlines()
    for line, wanted in itertools.zip_longest(printed, expected):
        assert line == wanted, f"printed {line!r} in place of {wanted!r}"

    placed = [booking for booking in season.bookings if booking in places]
    return Checked(placed, len(moves), moves_needed, places)
