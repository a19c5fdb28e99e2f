"""Full marinas that are built around a plan with few changes, and a judge of the program's plan."""
import random
from collections import namedtuple

from helpers.printed_plan import counted
from helpers.season import Berth, Booking, Season, day, fits, plan, saved_rows, write_csv

# What the program printed, and how many bookings it gave other berths.
Result = namedtuple("Result", "text changed")


def fill_berths(berth_count, rng):
    """Returns the berths, and a year of bookings, each with a berth. They leave no gaps."""
    berths, stays = [], []
    for number in range(berth_count):
        limit = 10 + number * 12 // berth_count
        berths.append(Berth(f"V{number}", (limit, 4, 2), "", []))
        start = rng.randint(1, 28)
        while start < 365:
            nights = range(start, start + rng.randint(7, 28))
            length = limit if rng.random() < 0.7 else rng.randint(10, limit)
            stays.append((Booking(str(len(stays)), "Boat", nights, (length, 3, 1)), berths[-1]))
            start = nights.stop
    return berths, stays


# Each of these is given the nights that a booking asks for, and those that another was promised in
# its berth. It returns the nights that the first was promised, or none if the two don't suit.
def stays_longer(asked, taken):
    if asked.start < taken.start and taken.stop <= asked.stop:
        return range(asked.start, taken.start)


def comes_early(asked, taken):
    if asked.start <= taken.start and taken.stop < asked.stop:
        return range(taken.stop, asked.stop)


def is_new(asked, taken):
    if asked.start <= taken.start and taken.stop <= asked.stop:
        return range(0)


def is_double_booked(asked, taken):
    if asked.start < taken.stop and taken.start < asked.stop:
        return asked


class FullMarina:
    """A season whose stays are a plan with no moves, and a previous plan that's made to differ."""

    def __init__(self, berth_count, seed, today=0):
        self.seed, self.today, self.rng = seed, today, random.Random(seed)
        self.berths, self.stays = fill_berths(berth_count, self.rng)
        self.promised = {booking: (berth, booking.nights) for booking, berth in self.stays}
        self.used = set()  # the bookings that a request involves
        self.request_count = 0
        self.stranded = []  # the bookings that lay last night in a berth that's gone

    def add_requests(self, count, kinds, links=1):
        """Each request can be met by giving a chain of up to `links` bookings other berths."""
        for number in range(count):
            displaced, freed = self._add_request(kinds[number % len(kinds)])
            for _ in range(links - 1):
                displaced, freed = self._add_link(displaced, freed)
        self.request_count += count

    def strand_boats(self, count):
        """So many boats have to move tonight, and no other needs to."""
        in_port = [b for b, _ in self.stays if b not in self.used and self.today in b.nights[1:]]
        self.stranded = in_port[:count]
        assert len(self.stranded) == count
        for booking in self.stranded:
            berth, nights = self.promised[booking]
            self.promised[booking] = (berth, range(self.today, nights.stop))

    def season(self):
        return Season(self.berths, [booking for booking, _ in self.stays])

    def previous_rows(self):
        """Returns the previous plan's rows for the berth that's gone, and those for the rest."""
        gone = [(b.reference, "Gone", day(b.nights.start), day(self.today)) for b in self.stranded]
        promised = [
            (booking.reference, berth.name, day(nights.start), day(nights.stop))
            for booking, (berth, nights) in self.promised.items()
            if nights
        ]
        return gone, promised

    def _can_lie(self, booking, berth):
        is_to_come = booking.nights.start >= self.today
        return booking not in self.used and fits(booking.size, berth) and is_to_come

    def _add_request(self, kind):
        """Returns the booking that's in the request's way, and the berth that it can go to."""
        while True:
            (asking, berth), (other, freed) = self.rng.sample(self.stays, 2)
            had = kind(asking.nights, other.nights)
            is_overdue = not had and asking.nights.start < self.today
            can_ask = had is not None and not is_overdue and asking not in self.used
            if can_ask and self._can_lie(other, berth):
                break

        self.used |= {asking, other}
        self.promised[asking], self.promised[other] = (berth, had), (berth, other.nights)
        return other, freed

    def _add_link(self, displaced, berth):
        """Promises the berth to a shorter stay, if one suits. Returns the new end of the chain."""
        nights = displaced.nights
        inside = [s for s in self.stays if s[0].nights[0] in nights and s[0].nights[-1] in nights]
        choices = [stay for stay in inside if self._can_lie(stay[0], berth)]
        if not choices:
            return displaced, berth

        other, freed = self.rng.choice(choices)
        self.used.add(other)
        self.promised[other] = (berth, other.nights)
        return other, freed


def plan_again(marina, effort=10):
    gone, promised = marina.previous_rows()
    write_csv("plan.csv", "booking,berth,from,to", gone + promised)
    options = f"--previous plan.csv --today {day(marina.today)} --save plan.csv"
    text = plan(marina.season(), effort, options)
    saved = {(row["booking"], row["berth"]) for row in saved_rows()}
    return Result(text, changed=sum(row[:2] not in saved for row in promised))


def judge(marina, result):
    """Every request has to be met, with no needless move and at most five changes for each."""
    text, changed = result
    summary = text[text.index("Placed") :]
    case = len(marina.berths), marina.request_count, marina.seed, summary, changed
    assert "Cut short" not in text and "Not placed" not in text, case
    assert f"with {counted(len(marina.stranded), 'move')}." in text, case
    assert changed <= 5 * marina.request_count, case
