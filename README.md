# Visiting Boat Berth Planner

This command is for the harbormaster of a busy marina. It gives visiting boats berths that they fit,
with as few mid-stay moves as possible, and borrows a permanent holder's berth only while they're
away. It prints who lies where on each night, who has to move, and which bookings couldn't be placed
and why.

No plan is printed unless it passes a safety check, and that check is proved to be right. That the
moves are the fewest is only tested. [The last section](#whats-proved-and-whats-tested) has the
details.

## Planning a season
Build the program, and give it your berths, your bookings and the holders' absences. All the
examples on this page run from the project's folder.

    stet build
    tmp/main example/berths.csv example/bookings.csv --absences example/absences.csv

That prints [example/plan.txt](example/plan.txt). It has a table like this for each night that has
visitors, and then the moves, the refusals and a summary.

    Night of Sat 2027-07-03
      V1  Tern (101)  last night
      V2  Skua (103)  MOVES from P1

**Bookings are served first come, first served,** in the order of the bookings file. A booking is
accepted if there's any way to berth it for its whole stay along with those accepted above it,
however many moves that takes. So a booking that's added at the end never costs another its place,
though it may change its berth.

**The plan then has the fewest moves, or else a warning.** `--effort SECONDS` limits the search for
them, and is 10 by default. If the search is cut short, the plan is still safe to use, and its
warning gives the range of the fewest possible. The same files and effort always give the same plan.

| Exit code | Meaning |
|-:|-|
| 0 | A plan was printed, even if it has refusals or a warning. |
| 2 | There's a mistake in a file or an option. |
| 3 | The plan couldn't be printed or saved. |
| 141 | The program that was reading the plan, such as `head`, went away. |

## The files
The files are CSV in UTF-8, with commas and a row of headings. Columns may come in any order, and
others are ignored, as are empty rows. Dates look like 2027-07-01. Sizes are decimals with up to
three places, in any one unit.

| File | Columns | Meaning |
|-|-|-|
| Berths | `berth,length,beam,draft,holder` | The sizes are the largest that a boat may have. `holder` is blank for a visitors' berth. |
| Bookings | `booking,boat,arrives,departs,length,beam,draft` | `booking` is a reference of your choice, different for each. The berth is free again for the night of `departs`. |
| Absences (optional) | `berth,leaves,returns` | The berth may be lent from the night of `leaves`, and is empty for the night of `returns`. Absences from one berth can't overlap or touch. |
| A saved plan | `booking,berth,from,to` | Each row is an unbroken spell in one berth, which the boat leaves on `to`. Rows for one booking can't overlap. |

Don't type a lone `"` as a ditto mark, since it would swallow the rows up to the next one. To catch
that, a quoted cell that runs over several lines is refused, in any column, if it begins with a
comma or a line break, spaces aside.

## Planning again in mid-season
A plain run plans afresh, and doesn't know where boats are already lying or what they were promised.
So save the season's first plan with `--save`, which writes it as CSV as well as printing it.

    rm -f tmp/plan.csv
    tmp/main example/berths.csv example/bookings.csv --absences example/absences.csv \
      --save tmp/plan.csv

The `rm` is there because a fresh plan never replaces a saved one. If the file has anything in it,
the run is refused, with exit code 2 and no plan. A run that fails leaves the file as it was.

When something changes, edit your files, and carry on from the saved plan with `--previous` and
`--today`. Give the absences every time, or no holder's berth is lent. Here it's July 3, and Tern
has asked for one more night.

    tmp/main example/berths.csv example/later_bookings.csv --absences example/absences.csv \
      --previous tmp/plan.csv --today 2027-07-03 --save tmp/plan.csv

Only the nights from today on are planned, printed and counted, and saving copies the earlier ones
from the previous plan. "Changes" gives the first night on which each booking's berth, or its lack
of one, differs from the previous plan.

    Changes
      Sun 2027-07-04  Tern (101)  was not placed, now V1

**To extend a stay, change its dates in the bookings file.**

**To cancel a booking, remove it from the bookings file.** Its berth is freed, `--free` may offer
it, and saving drops its nights from today on. A slip can look like a cancellation, as when a
spreadsheet turns `007` into `7`. So "Not in the bookings file" lists each row of the previous plan
that has a night from today on and no booking, in that plan's order and spelling.

**You may edit the saved plan between runs.** It may break the rules, or name bookings and berths
that are gone, and the new plan will still be safe.

### Who gets room
- A boat is *in port* if its booking includes last night and the previous plan berthed it then.
  Giving it another berth tonight is a move.
- A booking's *promised* nights begin at the first night, from today on, that it asks for and the
  previous plan berths it. For a boat in port, that has to be tonight. They run for as long as that
  plan berths it anywhere.
- Its other nights from today on, earlier or later, are an *extension*. So are all the nights of a
  boat in port that has none promised.
- Any other booking is *new*, and is refused if it was due before today.

Room goes first to the promised nights of boats in port, then to other promised nights, and then to
extensions and new bookings. Within each step it goes by the order of the bookings file.

A new booking gets all its nights or none. Any other booking is granted nights forwards and
backwards from its first promised night (or from tonight, if it's in port) until one has no room.
It's then listed under "Cut short", as "has to arrive on" or "has to leave on" or both. If that
first night has no room, it's listed under "Not placed". A boat that isn't in port has its first
planned night marked "arrives".

## Finding a berth for a passing boat
Add `--free DATE` to the command that you plan with.

    tmp/main example/berths.csv example/bookings.csv --absences example/absences.csv \
      --free 2027-07-01

A section just before the summary then lists the berths that a boat could have that night without
any change to the plan. They're in the order of the berths file, and if there are none it says
"None".

    Free on the night of Thu 2027-07-01
      P1  12 x 4 x 2  leave by 2027-07-02

The sizes are length, beam and draft. "Leave by" is the day when the berth is next needed, for a
visitor who arrives or moves in, or for its holder's return. A berth that's never needed again says
"no limit". A holder's berth is listed only while they're away. DATE may be outside the season, but
not before `--today`.

Nothing is reserved, so the next run doesn't know that you gave a berth away. **To promise a passing
boat the berth that `--free` offered, add a row for it to both the bookings file and the saved
plan.**

## Limits to know about
These are about planning again.
- **The fewest moves still come first, and a search that's cut short can cost promised berths.** It
  takes a plan with one move fewer however many berths that changes, and may have no time to win
  them back. In a large, full marina that can be half of all the bookings, where a few would have
  done, and a higher `--effort` can change more of them as well as fewer. The warning is only about
  moves, so a plan without one may still change more berths than it needs to. Look at "Changes"
  before you save.
- A stay ends at its first night without room, and its promised nights after that may go to anyone.
- A move that can't be avoided may be planned sooner than it's needed.
- A boat that arrived today isn't yet in port, so planning again that day may change its berth
  without listing a move.
- A `--today` that's mistyped as an earlier date plans past nights again, and saving replaces them.
- With `--previous`, saving replaces any edit that was made to the file during the run.

These mistakes in a file aren't noticed.
- A berths file that's cut off just before its last holder's name makes that a visitors' berth.
- Letters from two alphabets that look alike, such as a Latin and a Cyrillic B, make two berths.
- A `"` with words after it isn't taken for a ditto mark, so it can still swallow rows.

## How it searches, and how long that takes
Simulated annealing looks for a good plan, a lower bound shows how many moves can't be avoided, and
an exhaustive search (branch and bound) closes any gap between them. `--effort` counts work and not
time, so its seconds are rough. These are made-up seasons, planned afresh at the default effort.

| Berths | Nights | Bookings | Time | Result |
|-:|-:|-:|-:|-|
| 60 | 60 | 469 | 1 s | 11 moves, the fewest possible |
| 150 | 150 | 2,395 | 1 s | no moves |
| 150 | 150 | 3,741 | 10 s | 6 moves, with a warning that 5 might do |
| 500 | 365 | 23,471 | 20 s | 31 moves, with a warning and no useful bound |
| 1,000 | 730 | 104,245 | 75 s | 5,581 moves, with a warning and no useful bound |

When planning again, it first tries to mend the previous plan, by giving other berths to just the
boats that are in the way, and to those in their way in turn. In a full marina of 500 berths, 40
extensions then change 40 of 10,293 bookings, with no moves. If moves remain, it also searches as it
does for a fresh plan, spends the last quarter of the effort on changing as few bookings as it can,
and takes the better plan. Mending can add up to a quarter to the time. The top of
[src/search.stet](src/search.stet) describes the stages.

These made-up seasons were planned again a fifth of the way through, at the default effort.

| Berths | Nights | Bookings added | Time | Moves | Bookings given other berths |
|-:|-:|-:|-:|-|-|
| 60 | 60 | 10 | 5 s | 9, the fewest possible | 1 of 350 |
| 150 | 150 | 100 | 14 s | 4, with a warning | 18 of 2,614 |
| 500 | 365 | 20 | 23 s | 9, with a warning | 473 of 19,431 |
| 1,000 | 730 | 20 | 50 s | 2,111, with a warning | 19,863 of 78,091 |

## What's proved and what's tested
What's proved holds for every input, and what's tested holds for the inputs that were tried.
`stet prove` checks the proofs, and `stet test --scripts` runs the tests.

| What you rely on | How sure it is |
|-|-|
| The plan is safe, and nobody is refused needlessly or for a false reason. | It's checked on every run, by a check that's proved. |
| Planning again works out each promise rightly, and keeps past nights. | It's proved, but the code that feeds it is only tested. |
| The berths that `--free` picks are free, and none is left out. | It's proved. |
| The moves are the fewest, and few promised berths change. | It's only tested. |
| The files are read rightly, and the plan is printed and saved rightly. | It's only tested. |

All the proofs begin once the files have been read, and end before the answer is put into words or
CSV. They take each row of the berths file for a different berth, and refusing one that's listed
twice is only tested.

### Checked on every run
Any plan that passes the check, in src/plan.stet and src/reasons.stet, is proved to keep these
rules.
- Each boat fits its berth in length, beam and draft.
- No berth has two boats on one night.
- A holder's berth is used only on nights inside a declared absence, and never on the night of a
  declared return.
- Every booking is placed, cut short or refused. It has exactly one berth on each night from when it
  arrives until it leaves, and none on any other.
- A boat that has a berth never has to arrive after its first promised night. A new booking is never
  cut short, and is refused if it was due before today.
- Nobody else is turned away or cut short needlessly. However the boats are moved, placing a refused
  new booking, or giving any other one more night at either end, would take a night from an earlier
  booking. "Earlier" follows the order in which room goes.
- A new booking or an extension never ends a promised stay. Keeping that stay going would take a
  promised night from another booking.
- Each reason is true. The booking is new and was due before today, or the boat fits no berth, or it
  fits one and the reason names at least one night of its stay. On a night that's put down to
  holders, no berth that it fits is open. On one that's put down to earlier bookings, such a berth
  is open, but there's no way to arrange the boat along with the earlier bookings that have a berth.
- The count of moves is the number of nights on which a boat lies in another berth than the night
  before, added up over the boats. That includes tonight, for a boat in port.

That the planner always finds a plan that passes is only tested. If it didn't, the program would
stop with an error.

### Proved about planning again
These proofs are in src/replanning.stet and src/spells.stet.
- Given a booking's rows in the previous plan, its nights from today on, whether and where it's in
  port, and its promised nights are all worked out as "Who gets room" defines them.
- Before today, the rows to be saved put just the same bookings in the same berths on the same
  nights as the rows that were read. That the new plan has no night before today is checked on every
  save.
- Given the rows and the bookings, the rows picked for "Not in the bookings file" are just those
  that have a night from today on and no booking. Listing them, in their own order and spelling, is
  only tested.

The code that feeds those three is only tested. It matches rows to bookings by name, passes on
`--today`, and hands the planner every booking that has nights left, in the order of the file.

### Proved about free berths
These proofs are in src/vacancies.stet.
- From DATE until its "leave by" day, or ever after if it has no limit, a listed berth has no
  visitor in the plan, and any holder is away and doesn't return.
- That day is after DATE, and a visitor or the holder really has the berth that night.
- Every berth that's free on DATE is listed, once, in the order of the berths.

### Proved about the fewest moves
Only two steps are proved, and they don't show that the moves are the fewest.
- A plan has a warning just when it has more moves than the search says are needed. That this number
  isn't above the plan's moves is checked on every run.
- The exhaustive search skips no branch before it calls a plan the best. But it rules branches out
  by a lower bound that's only tested, and that bound can also call a plan the best without it.

### Only tested
- **The moves are the fewest when there's no warning, and a warning's range is true.**
  - One slow model tries every arrangement, on random marinas of up to 5 berths and 9 nights, with
    and without boats in port.
  - Another tries every choice of row, on up to 10 berths in rows of identical ones, and 60 nights.
    The bound and the branching are also compared with it one at a time.
  - test/fewest_moves.py plans seasons that are built around a known best plan, with up to 140
    berths. It also plans 48-berth seasons forwards and backwards in time, and neither plan may have
    fewer moves than the other says are needed.
- **Few promised berths change.** A previous plan that's still safe is kept unless one with fewer
  moves is found, and no booking is changed that could simply have its berths back. On 3,000 small
  marinas, as few are changed as by a model that tries everything. On large ones it may be more than
  is needed.
- **Requests in a full marina cause no needless move,** and change at most five bookings each.
  test/full_marina_extensions.py and test/full_marina_mixed_requests.py plan seasons of up to 500
  berths, in which each request takes one to three changes. Dozens of requests that each take three
  can still leave a few moves at that size, with a warning.
- **A reason is complete.** It names all the nights without room, or just the nearest for a stay
  that's cut short, or the dimensions that a boat is too big in.
- **Saving is safe.** What's saved from today on is the plan that's printed. A failed run, a crash
  or a failing disk leaves no half-written plan. A run without `--previous` never replaces a saved
  plan, even one that another such run saves at the same time.
- **`--free` changes nothing else** that's printed or saved, and it refuses a date before `--today`.
- **The files are read and the plan is printed rightly,** and ditto marks are refused in any file.
  test/seasons.py checks every line that's printed for whole seasons, of up to 500 berths or three
  years. It works out the notes, the moves, the refusals and their reasons, and the free berths for
  itself. test/replanning.py does the same for seasons that are planned again, with their changes
  and saved files.
- **The examples on this page run as shown.** test/readme.py runs them.
