"""Made-up seasons, and the built program's plans for them. Nights are numbered from 0."""
import csv
import datetime
import os
import random
import subprocess
from collections import defaultdict, namedtuple

# Sizes are a length, a beam and a draft. An absence or a stay is a range of nights.
Berth = namedtuple("Berth", "name limits holder absences")
Booking = namedtuple("Booking", "reference boat nights size")
Season = namedtuple("Season", "berths bookings")

FIRST_DAY = datetime.date(2027, 5, 1)


def day(night):
    return FIRST_DAY + datetime.timedelta(night)


def night_of(date):
    return (datetime.date.fromisoformat(date) - FIRST_DAY).days


def fits(size, berth):
    return all(measure <= limit for measure, limit in zip(size, berth.limits))


def is_open(berth, night):
    return not berth.holder or any(night in absence for absence in berth.absences)


def make_season(berth_count, night_count, seed, row_length=1):
    """A marina that's asked for a little more than it can take. A row's berths are one size."""
    rng = random.Random(seed)
    berths, nights_open = [], 0
    for number in range(berth_count):
        if number % row_length == 0:
            length = rng.choice([8, 10, 10, 12, 12, 14, 16, 20])
            beam = round(length / 4 + rng.choice([1.2, 1.6]), 1)
            draft = round(length / 10 + rng.choice([0.6, 1, 1.5]), 1)
        holder = f"Holder {number}" if rng.random() < 0.6 else ""
        absences, leaves = [], rng.randint(0, 20)
        while holder and leaves < night_count:
            returns = min(leaves + rng.randint(2, 21), night_count)
            absences.append(range(leaves, returns))
            leaves = returns + rng.randint(1, 30)
        nights_open += sum(map(len, absences)) if holder else night_count
        berths.append(Berth(f"B{number}", (length, beam, draft), holder, absences))

    bookings, nights_wanted = [], 1.1 * nights_open
    while nights_wanted > 0:
        number, length = len(bookings), round(rng.triangular(6, 18, 8), 1)
        beam = round(length / 4 + rng.uniform(0.5, 1.3), 1)
        draft = round(length / 10 + rng.uniform(0.1, 1.1), 1)
        arrives = rng.randrange(night_count)
        departs = min(arrives + rng.choice([1, 1, 2, 2, 3, 3, 4, 5, 7, 7, 10, 14]), night_count)
        nights_wanted -= departs - arrives
        stay = range(arrives, departs)
        bookings.append(Booking(str(number), f"Boat {number}", stay, (length, beam, draft)))

    return Season(berths, bookings)


def write_csv(name, header, rows):
    with open(name, "w") as file:
        file.write(header + "\n")
        file.writelines(",".join(map(str, row)) + "\n" for row in rows)


def saved_rows():
    with open("plan.csv") as file:
        return list(csv.DictReader(file))


def berths_by_night(rows):
    """Returns each booking's berth on each night of a saved plan's rows, by name."""
    lying = defaultdict(dict)
    for row in rows:
        nights = range(night_of(row["from"]), night_of(row["to"]))
        lying[row["booking"]].update(dict.fromkeys(nights, row["berth"]))
    return lying


def plan(season, effort, options=""):
    """Writes the season's files, and returns what the program prints for them."""
    berths, bookings = season
    write_csv(
        "berths.csv",
        "berth,length,beam,draft,holder",
        [(berth.name, *berth.limits, berth.holder) for berth in berths],
    )
    write_csv(
        "absences.csv",
        "berth,leaves,returns",
        [(b.name, day(away.start), day(away.stop)) for b in berths for away in b.absences],
    )
    write_csv(
        "bookings.csv",
        "booking,boat,arrives,departs,length,beam,draft",
        [(b.reference, b.boat, day(b.nights.start), day(b.nights.stop), *b.size) for b in bookings],
    )

    arguments = f"berths.csv bookings.csv --absences absences.csv --effort {effort} {options}"
    command = [os.environ["PROGRAM"], *arguments.split()]
    return subprocess.run(command, check=True, capture_output=True, text=True).stdout
