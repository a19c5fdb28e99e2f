# Visiting Boat Berth Planner

A command that gives visiting boats berths that they fit, with as few mid-stay moves as possible,
and borrows a permanent holder's berth only while they're away. It prints who lies where on each
night, who has to move, and which bookings couldn't be placed and why.

    stet build
    tmp/main example/berths.csv example/bookings.csv --absences example/absences.csv

That prints [example/plan.txt](example/plan.txt), which has a table like this for each night that
has visitors, then the moves, the refusals and a summary:

    Night of Sat 2027-07-03
      V1  Tern (101)  last night
      V2  Skua (103)  MOVES from P1

The exit code is 0 if a plan was printed, even with refusals or a warning, 2 for a mistake in a file
or an option, and 3 if the plan couldn't be printed or saved (141 if its reader, such as `head`,
went away).

## The files
They're CSV in UTF-8, with commas and a row of headings. Columns may come in any order, and others
are ignored, as are empty rows. Dates look like 2027-07-01. Sizes are decimals with up to three
places, in any one unit.

A quoted cell may run over several lines, but then it can't begin, spaces aside, with a comma or a
line break. That's refused in any column, since it looks like a lone `"` typed as a ditto mark,
which would swallow the rows up to the next one. A `"` with words after it isn't taken for one.

| File | Columns | |
|-|-|-|
| Berths | `berth,length,beam,draft,holder` | The sizes are the largest that a boat may have. `holder` is blank for a visitors' berth. |
| Bookings | `booking,boat,arrives,departs,length,beam,draft` | `booking` is a reference of your choice, different for each. The berth is free again for the night of `departs`. |
| Absences (optional) | `berth,leaves,returns` | The berth may be lent from the night of `leaves`, and is empty for the night of `returns`. Absences from one berth can't overlap or touch. |
| A saved plan | `booking,berth,from,to` | One row for each unbroken spell in a berth, which the boat leaves on `to`. Rows for one booking can't overlap. |

## How it decides
**First come, first served,** in the order of the bookings file. A booking is accepted if there's
any way to berth it for its whole stay along with those accepted above it, however many moves that
takes. So a booking that's added at the end never costs another its place, though it may change its
berth. A run without `--previous` plans afresh, and doesn't know where boats are already lying.

**Then the fewest moves.** Annealing looks for a good plan, a lower bound shows how many moves can't
be avoided, and branch and bound closes any gap. If the search is cut short before they meet, the
plan is still safe to use, and ends with a warning that gives the range of the fewest possible.

`--effort SECONDS` (10 by default) limits the search. It counts work and not time, so the same files
and effort give the same plan, and the seconds are rough. On made-up seasons, at the default:

| Berths | Nights | Bookings | Time | Result |
|-:|-:|-:|-:|-|
| 60 | 60 | 469 | 1 s | 11 moves, the fewest possible |
| 150 | 150 | 2,395 | 1 s | no moves |
| 150 | 150 | 3,741 | 10 s | 6 moves, with a warning that 5 might do |
| 500 | 365 | 23,471 | 20 s | 31 moves, with a warning and no useful bound |
| 1,000 | 730 | 104,245 | 75 s | 5,581 moves, with a warning and no useful bound |

## Planning again in mid-season
    tmp/main berths.csv bookings.csv --save plan.csv
    tmp/main berths.csv bookings.csv --previous plan.csv --today 2027-07-03 --save plan.csv

`--save` also writes the plan as CSV, and a run that fails leaves that file as it was. Without
`--previous`, a file that already has something in it is refused, with exit code 2 and no plan. To
start afresh, remove it.

`--previous` and `--today` carry on from such a file. You may edit it, and it may break the rules or
name bookings and berths that are gone. Only the nights from today on are planned, printed and
counted, and saving copies the earlier ones from the previous plan.

- A boat is *in port* if its booking includes last night and the previous plan berthed it then.
  Another berth tonight is a move.
- A booking's *promised* nights begin at the first night, from today on, that it asks for and the
  previous plan berths it, which has to be tonight for a boat in port. They run for as long as that
  plan berths it anywhere. Its other nights from today on, earlier or later, are an *extension*, as
  are all those of a boat in port with none promised.
- Any other booking is *new*, and is refused if it was due before today.

Room goes to the promised nights of boats in port, then to other promised nights, and then to
extensions and new bookings, by the bookings file within each step. A new booking gets all its
nights or none. Any other's are granted forwards and backwards from its first promised night (or
from tonight, if it's in port) until one has no room. It's then listed under "Cut short", as "has to
arrive on" or "has to leave on" or both, or under "Not placed" if that first night has no room. A
boat that isn't in port has its first planned night marked "arrives". "Changes" gives the first
night on which each booking's berth, or lack of one, differs from the previous plan.

**To extend a stay, change its departure date.**

**To cancel a booking, remove it from the bookings file.** Its berth is freed, `--free` may offer
it, and saving drops its nights from today on. So that a slip doesn't pass for a cancellation, as
when a spreadsheet turns `007` into `7`, "Not in the bookings file" lists each row of the previous
plan that has a night from today on and no booking, in that plan's order and spelling.

The search first tries to mend the previous plan, by giving other berths to just the boats that are
in the way, and those in their way in turn. In a full marina of 500 berths, 40 extensions then
change 40 of 10,293 bookings, with no moves. If moves remain, it also searches as it does for a
fresh plan, with the last quarter of the effort spent on changing as few bookings as it can, and
takes the better plan. Mending can add up to a quarter to the time.

**The fewest moves still come first, and a search that's cut short can cost promised berths.** It
takes a plan with one move fewer however many berths that changes, and may have no time to win them
back. In a large, full marina that can be half of all the bookings, where a few would have done, and
a higher `--effort` can change more of them as well as fewer. The warning is only about moves, so a
plan without one may still change more berths than it needs to. Look at "Changes" before you save.

Carrying on a fifth of the way through made-up seasons, at the default effort:

| Berths | Nights | Bookings added | Time | Moves | Bookings given other berths |
|-:|-:|-:|-:|-|-|
| 60 | 60 | 10 | 5 s | 9, the fewest possible | 1 of 350 |
| 150 | 150 | 100 | 14 s | 4, with a warning | 18 of 2,614 |
| 500 | 365 | 20 | 23 s | 9, with a warning | 473 of 19,431 |
| 1,000 | 730 | 20 | 50 s | 2,111, with a warning | 19,863 of 78,091 |

## What's free for a passing boat
`--free DATE` adds a section just before the summary, with the berths that a boat could have that
night without any change to the plan, in the order of the berths file, or else "None":

    Free on the night of Fri 2027-07-02
      V2   14 x 4.5 x 2.4  leave by 2027-07-04
      A10  7.5 x 2.75 x 1  no limit

The sizes are length, beam and draft. "Leave by" is the day when the berth is next needed, for a
visitor who arrives or moves in, or for its holder's return. A holder's berth is listed only while
they're away. DATE may be outside the season, but not before `--today`. Nothing is reserved, so the
next run doesn't know that you gave a berth away.

## What's proved and what's tested
**Checked on every run, by a check that's proved.** No plan is printed unless it passes a check
(src/plan.stet and src/reasons.stet), and any plan that passes is proved to keep these rules:
- Each boat fits its berth in length, beam and draft.
- No berth has two boats on one night.
- A holder's berth is used only on nights inside a declared absence, and never on the night of a
  declared return.
- Every booking is placed, cut short or refused. It has exactly one berth on each night from when it
  arrives until it leaves, and none on any other. A boat that's placed never has to arrive after its
  first promised night. A new booking is never cut short, and is refused if it was due before today.
- Nobody else is turned away or cut short needlessly. However the boats are moved, placing a refused
  new booking, or giving any other one more night at either end, would take a night from an earlier
  booking. "Earlier" follows the order in which room goes.
- A new booking or an extension never ends a promised stay: keeping it going would take a promised
  night from another booking. But a stay ends at its first night without room, and its promised
  nights after that may go to anyone.
- Each reason is true. The booking is new and was due before today, or the boat fits no berth, or it
  fits one and the reason names at least one night of its stay. On a night that's put down to
  holders, no berth that it fits is open. On one that's put down to earlier bookings, such a berth
  is open, but there's no way to arrange the boat along with the earlier bookings that have a berth.
- The count of moves is the number of nights on which a boat lies in another berth than the night
  before, added up over the boats. That includes tonight, for a boat in port.

That the planner always finds a plan that passes is only tested. If it didn't, the program would
stop with an error.

All the proofs, here and below, begin once the files have been read, and end before the answer is
put into words or CSV. They take each row of the berths file for a different berth. Refusing one
that's listed twice is only tested, and letters from two alphabets that look alike, such as a Latin
and a Cyrillic B, still make two berths.

**Proved about planning again** (src/replanning.stet and src/spells.stet):
- Given a booking's rows in the previous plan, these are worked out as defined above: its nights
  from today on, whether and where it's in port, and its promised nights.
- Before today, the rows to be saved put just the same bookings in the same berths on the same
  nights as the rows that were read. That the new plan has no night before today is checked on every
  save.
- Given the rows and the bookings, the rows picked for "Not in the bookings file" are just those
  that have a night from today on and no booking. Their order and spelling are only tested.

The code that feeds those three is only tested. It matches rows to bookings by name, passes on
`--today`, and hands the planner every booking that has nights left, in the order of the file.

**Proved about free berths** (src/vacancies.stet):
- From DATE until its "leave by" day, or ever after if it has no limit, a listed berth has no
  visitor in the plan, and any holder is away and doesn't return.
- That day is after DATE, and a visitor or the holder really has the berth that night.
- Every berth that's free on DATE is listed, once, in the order of the berths.

**That the moves are the fewest isn't proved,** apart from two steps:
- A plan has a warning just when it has more moves than the search says are needed. That this number
  isn't above the plan's moves is checked on every run.
- The exhaustive search (branch and bound) skips no branch before it calls a plan the best. But it
  rules branches out by a lower bound that's only tested, and that bound can also call a plan the
  best without it.

**Only tested:**
- That the moves are the fewest when there's no warning, and that a warning's range is true.
  - One model tries every arrangement, on random marinas of up to 5 berths and 9 nights, with
    and without boats in port.
  - Another tries every choice of row, on up to 10 berths in rows of identical ones, and 60 nights.
    The bound and the branching are also compared with it one at a time.
  - test/fewest_moves.py plans seasons that are built around a known best plan, with up to 140
    berths. It also plans 48-berth seasons forwards and backwards in time, and neither plan may have
    fewer moves than the other says are needed.
- That a reason names all of the nights without room, or just the nearest for a stay that's cut
  short, and which dimensions a boat is too big in.
- That a previous plan that's still safe is kept unless one with fewer moves is found, and that no
  booking is changed that could simply have its berths back. On 3,000 small marinas, as few are
  changed as by a model that tries everything. On large ones it may be more than is needed.
- That requests in a full marina cause no needless move, and change at most five bookings each.
  test/helpers/full_marina.py builds seasons of up to 500 berths in which each takes one to three changes.
  Dozens of requests that each take three can still leave a few moves at that size, with a warning.
- That what's saved from today on is the plan that's printed, and that a failed run, a crash or a
  failing disk leaves no half-written plan.
- That a run without `--previous` never replaces a saved plan, even one that another such run saves
  at the same time.
- That `--free` changes nothing else that's printed or saved, and refuses a date before `--today`.
- Reading the files, with ditto marks in any of them, and printing the plan. test/seasons.py checks
  every line that's printed for whole seasons, of up to 500 berths or three years. It works out the
  notes, the moves, the refusals and their reasons, and the free berths for itself.
  test/replanning.py does the same for seasons that are planned again, with their changes and saved
  files.
