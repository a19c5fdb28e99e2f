# Reviews

## 2027-01-06, at 9fed050
**No bug found.**

### What was tried, on the built program
- 52,329 random marinas of up to 5 berths, against a brute-force model written for this review. Most
  were planned again, from a saved plan or a scrambled one. The nights granted, the fewest moves, the
  changes, the free berths and the saved nights all agreed, and no boat could simply have had its
  promised berths back.
- 877 seasons of 8 to 30 berths, each with its berths in three orders. No run had fewer moves than
  another said were needed.
- Seasons of up to 1,000 berths, 730 nights and 105,928 bookings, fresh and planned again, some with
  identical berths, long stays or three times too many bookings. The slowest run took 69 s.
- Years 0000 and 9999, a stay of 8,000 years, odd sizes, names with line breaks, control codes or
  emoji, a BOM, CRLF, bad UTF-8, and files that are empty, cut short or piped in.
- Saving through links, over an input, to a folder or a pipe, with the output full or closed, and
  from 20 runs at once. Ctrl-C during a save keeps the old plan, and leaves a hidden file that the
  next save removes.

### For the owner to decide
Each of these was seen, with exit code 0. None breaks a written rule, but each could hurt.

1. **Should it warn when the previous plan has a booking that the bookings file doesn't?** Booking
   `007` lies in V1 from July 1 to 5, but the saved plan says `7`, as a spreadsheet might leave it.
   With `--today` and `--free` on July 2, the boat is refused as due before today, V1 is offered with
   "no limit", and saving drops its remaining nights. A passing boat that's added only to the saved
   plan loses its berth in the same way, and nothing at all is printed about it.
2. **Should asking to come a night early cost a boat its whole promise?** Tern is promised the only
   berth from July 3 to 10, and Skua has it on July 2. Change Tern's arrival to July 2, and it counts
   as new. It's refused all its nights, and a new booking gets July 4.
3. **Should one night without room cost all the later ones?** Tern is promised P1 from July 1 to 10,
   and the holder comes back for just July 3. Tern is cut short then, and a new booking gets July 5
   and 6.
4. **Should `--save` replace a plan that it hasn't read?** Leave out `--previous` and `--today` once,
   and the season's past nights and promises are overwritten, with no warning or copy. An edit to the
   file during a run is lost too, and of two runs at once the last to finish wins.
5. **Should it warn of a damaged file that's still valid CSV?** If example/berths.csv is cut off just
   before "Ben Lund", his berth is offered with "no limit". A lone `"` as a ditto mark, in a last
   column of notes on two bookings in a row, makes the second part of the first's note. That booking
   is neither placed nor refused.
6. **Should one boat's back-to-back bookings keep one berth?** Tern gets V2 for July 1 and V1 for
   July 2, although V2 is free. No move is listed. This was settled before, and is in NOTES.md.
7. **Should names that look alike be refused?** `B1` with a Latin B and with a Cyrillic one are two
   berths, as README.md says, so one real berth is offered twice.
8. **Is a saved move worth any number of changed promises?** After a run with a warning, a busy season
   of 150 berths was planned again a day later, with no file changed. The moves fell from 13 to 12,
   and 20 bookings got other berths. NOTES.md says that this can happen.

## 2027-01-06, a second review, at 0b0e9d9
**One bug found.** No plan was unsafe.

### Bug: a few extensions in a full marina cost most bookings their promised berths
**Input.** A year at 500 visitors' berths of 12 lengths, with 10,293 bookings of up to four weeks.
The previous plan is safe and has no moves. Then 40 boats ask to stay longer, each into the nights
of one other booking, for which another berth is empty. The script below writes the files.

    tmp/main berths.csv after.csv --previous plan.csv --today 2027-05-01

**The right answer** keeps most promised berths. The ticket "Plan again in mid-season" (f350d25) says
that the fewest changes "needn't be proved, but most should keep theirs". Fewer moves don't call for
more changes here: best.csv changes 40 bookings and has no moves, and the program accepts it as
`--previous`.

**What it did.** It gave 5,169 of the 10,293 bookings other berths, and made 80 moves. It warned about
the moves, and suggested a higher `--effort`. But more effort can make both counts far worse, even
where less had found a plan with no moves:

| `EXTENDED` | `--effort` | Moves | Bookings given other berths |
|-:|-:|-:|-:|
| 40 | 10, the default | 80 | 5,169 |
| 20 | 1 | 0 | 20 |
| 20 | 10 | 55 | 4,928 |
| 10 | 10 | 0 | 10 |
| 10 | 100 | 5 | 3,749 |

Only the first row is over half, and narrowly. In other nearly full marinas, at the default effort,
three extensions changed 1,589 of 3,799 bookings at 300 berths, and one edited row of the previous
plan changed 198 of 2,185 at 100 berths. Three changes and one would have done, with no moves.

```python
import datetime, random
EXTENDED = 40
rng, stays = random.Random(1), []
limits = [10 + berth * 12 // 500 for berth in range(500)]
for berth, limit in enumerate(limits):
    start = rng.randint(1, 28)
    while start < 365:
        end = start + rng.randint(7, 28)
        stays.append((berth, start, end, limit if rng.random() < 0.7 else rng.randint(10, limit)))
        start = end

# Booking i used to leave on the day that j arrives, and j was promised its berth.
previous, used = stays[:], set()
while len(used) < 2 * EXTENDED:
    i, j = rng.sample(range(len(stays)), 2)
    (berth, start, end, size), (_, arrives, departs, length) = stays[i], stays[j]
    if not {i, j} & used and start < arrives and departs <= end and length <= limits[berth]:
        used |= {i, j}
        previous[i], previous[j] = (berth, start, arrives, size), (berth, arrives, departs, length)

def day(n): return datetime.date(2027, 5, 1) + datetime.timedelta(n)
def write(name, head, rows): print(head, *rows, sep="\n", file=open(name, "w"))
write("berths.csv", "berth,length,beam,draft,holder", [f"V{b},{n},4,2," for b, n in enumerate(limits)])
for bookings, plan, rows in ("before.csv", "plan.csv", previous), ("after.csv", "best.csv", stays):
    write(bookings, "booking,boat,arrives,departs,length,beam,draft",
          [f"{i},Boat,{day(s)},{day(e)},{n},3,1" for i, (_, s, e, n) in enumerate(rows)])
    write(plan, "booking,berth,from,to",
          [f"{i},V{b},{day(s)},{day(e)}" for i, (b, s, e, _) in enumerate(rows)])
```

### What else was tried, on the built program
- 150 seasons of 3 to 14 berths, planned again twice on each of 40 mornings, each time from the last
  saved plan. Bookings were added, dropped, shifted and resized, absences changed, and berths were
  renamed and shuffled. The nights granted, the counts of moves and changes, the free berths and the
  past nights all agreed with a model. No second run changed a plan without saving a move.
- About 350 more runs that planned again, on 6 to 1,000 berths, most built around a known best plan.
- 80 small marinas with boats that stay all season in lent berths. The slowest took 11 s.
- Other ways to write sizes and dates, references such as `#1`, `=1` and `NULL` through a save and
  back, holders called `NULL` or `0`, odd `--save` paths, and both ends of `--effort`.

### For the owner to decide
These follow on from the eight above. Each was seen, with exit code 0, and breaks no written rule.

9. **Should a move that can't be avoided wait until it's needed?** The berths are V2 and P1, 10 long,
   and V1, 14 long. Tern lies in P1 from July 1 to 24, but its holder now returns on July 20. Skua,
   13 long, is newly booked for July 11 to 14. With `--today` on July 2, Tern has to move that very
   night, and P1 then stands empty for 18 nights. With `--effort 0` it moves on July 20.
10. **Should a boat that arrived today count as in port?** The morning's plan puts Tern, arriving
    today, in V2. Plan again that afternoon, with a larger boat booked for tomorrow, and Tern gets V1
    "with 0 moves", though it may have tied up already. It's listed under "Changes", but not "Moves".
11. **Should a `--today` that goes backwards be noticed?** Type June for July, and nights that have
    passed are planned again. Saving then drops the past stay of a booking that has since been taken
    out of the bookings file, and nothing is printed about it.
