#!/usr/bin/env python3
"""Plans made-up seasons with the built program, and checks the printed plans against the files."""
import datetime
import os
import random
import re
import subprocess
from collections import defaultdict


def day(night):
    return str(datetime.date(2027, 5, 1) + datetime.timedelta(night))


def write_csv(name, header, rows):
    with open(name, "w") as file:
        file.write(header + "\n")
        file.writelines(",".join(map(str, row)) + "\n" for row in rows)


def make_season(berth_count, night_count, seed):
    """Writes the files for a marina that's asked for a little more than it can take."""
    rng = random.Random(seed)
    berths, berth_rows, absence_rows = {}, [], []
    for number in range(berth_count):
        name, length = f"B{number}", rng.choice([8, 10, 10, 12, 12, 14, 16, 20])
        beam = round(length / 4 + rng.choice([1.2, 1.6]), 1)
        draft = round(length / 10 + rng.choice([0.6, 1, 1.5]), 1)
        is_held = rng.random() < 0.6
        open_nights = set() if is_held else set(range(night_count))
        leaves = rng.randint(0, 20)
        while is_held and leaves < night_count:
            returns = min(leaves + rng.randint(2, 21), night_count)
            absence_rows.append((name, day(leaves), day(returns)))
            open_nights.update(range(leaves, returns))
            leaves = returns + rng.randint(1, 30)
        berths[name] = ((length, beam, draft), set(map(day, open_nights)))
        berth_rows.append((name, length, beam, draft, "Holder" if is_held else ""))

    bookings, booking_rows = {}, []
    nights_wanted = 1.1 * sum(len(nights) for _, nights in berths.values())
    while nights_wanted > 0:
        reference, length = str(len(bookings)), round(rng.triangular(6, 18, 8), 1)
        beam = round(length / 4 + rng.uniform(0.5, 1.3), 1)
        draft = round(length / 10 + rng.uniform(0.1, 1.1), 1)
        arrives = rng.randrange(night_count)
        departs = min(arrives + rng.choice([1, 1, 2, 2, 3, 3, 4, 5, 7, 7, 10, 14]), night_count)
        nights_wanted -= departs - arrives
        bookings[reference] = ((length, beam, draft), list(map(day, range(arrives, departs))))
        booking_rows.append((reference, "Boat", day(arrives), day(departs), length, beam, draft))

    write_csv("berths.csv", "berth,length,beam,draft,holder", berth_rows)
    write_csv("absences.csv", "berth,leaves,returns", absence_rows)
    write_csv("bookings.csv", "booking,boat,arrives,departs,length,beam,draft", booking_rows)
    return berths, bookings


def plan(effort):
    arguments = f"berths.csv bookings.csv --absences absences.csv --effort {effort}".split()
    command = [os.environ["PROGRAM"], *arguments]
    return subprocess.run(command, check=True, capture_output=True, text=True).stdout


def check(text, berths, bookings):
    """Checks the plan as it's printed, and returns its number of moves."""
    taken, lying = set(), defaultdict(list)
    for night, rows in re.findall(r"^Night of \w+ (\S+)\n((?:  .*\n)+)", text, re.M):
        for berth, reference in re.findall(r"^  (\w+) +Boat \((\d+)\)", rows, re.M):
            limits, open_nights = berths[berth]
            assert all(size <= limit for size, limit in zip(bookings[reference][0], limits))
            assert night in open_nights and (berth, night) not in taken
            taken.add((berth, night))
            lying[reference].append((night, berth))

    moves = []
    for reference, places in lying.items():
        assert [night for night, _ in places] == bookings[reference][1]
        for (_, before), (night, after) in zip(places, places[1:]):
            if before != after:
                moves.append((night, reference, before, after))

    listed = re.findall(r"^  \w+ (\S+)  Boat \((\d+)\) +from (\w+) to (\w+)$", text, re.M)
    assert sorted(listed) == sorted(moves) and text.count("MOVES from") == len(moves)
    refused = re.findall(r"^  Boat \((\d+)\), arriving .*\n    \w", text, re.M)
    assert sorted(refused + list(lying)) == sorted(bookings)
    assert f"Placed {len(lying):,} of {len(bookings):,} bookings, with {len(moves):,} move" in text
    return len(moves)


# A summer at a small marina is solved outright, and the same way each time.
season = make_season(40, 120, seed=1)
text = plan(effort=10)
assert check(text, *season) > 0
assert text.endswith("No plan for the placed bookings has fewer moves.\n")
assert plan(effort=10) == text

# A year at a very large one is cut short, but the search still saves most of the moves.
season = make_season(500, 365, seed=2)
text = plan(effort=3)
assert "WARNING: the search was cut short" in text
assert 3 * check(text, *season) < check(plan(effort=0), *season)
