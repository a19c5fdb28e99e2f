# Visiting Boat Berth Planner

A command that gives visiting boats berths that they fit, with as few mid-stay moves as possible,
and borrows a permanent holder's berth only while they're away. It prints who lies where on each
night, who has to move, and which bookings couldn't be placed and why.

    stet build
    tmp/main example/berths.csv example/bookings.csv --absences example/absences.csv

That prints [example/plan.txt](example/plan.txt), which has a table like this for each night that
has visitors, then the moves, the refusals and a summary:

    Night of Sat 2027-07-03
      V1  Tern (101)  last night
      V2  Skua (103)  MOVES from P1

The exit code is 0 if a plan was printed, even with refusals or a warning, 2 for a mistake in a file
or an option, and 3 if the plan couldn't be written.

## The files
They're CSV in UTF-8, with commas and a row of headings. Columns may come in any order, and others
are ignored. Dates look like 2027-07-01. Sizes are decimals with up to three places, in any one unit.

| File | Columns | |
|-|-|-|
| Berths | `berth,length,beam,draft,holder` | The sizes are the largest that a boat may have. `holder` is blank for a visitors' berth. |
| Bookings | `booking,boat,arrives,departs,length,beam,draft` | `booking` is a reference of your choice, different for each. The berth is free again for the night of `departs`. |
| Absences (optional) | `berth,leaves,returns` | The berth may be lent from the night of `leaves`, and is empty for the night of `returns`. Absences from one berth can't overlap or touch. |

## How it decides
**First come, first served,** in the order of the bookings file. A booking is accepted if there's
any way to berth it for its whole stay along with those accepted above it, even if boats must move.
So a booking that's added at the end never costs another its place, though it may change its berth.
Each run plans afresh, and doesn't know where boats are already lying.

**Then the fewest moves.** Annealing looks for a good plan, a lower bound shows how many moves can't
be avoided, and branch and bound closes any gap. If the search is cut short before they meet, the
plan is still safe to use, and ends with a warning that gives the range of the fewest possible.

`--effort SECONDS` (10 by default) limits the search. It counts work and not time, so the same files
and effort give the same plan, and the seconds are rough. On made-up seasons, at the default:

| Berths | Nights | Bookings | Time | Result |
|-:|-:|-:|-:|-|
| 60 | 60 | 469 | 1 s | 11 moves, the fewest possible |
| 150 | 150 | 2,395 | 1 s | no moves |
| 150 | 150 | 3,741 | 10 s | 6 moves, with a warning that 5 might do |
| 500 | 365 | 23,471 | 20 s | 31 moves, with a warning and no useful bound |
| 1,000 | 730 | 104,245 | 75 s | 5,581 moves, with a warning and no useful bound |

## What's proved and what's tested
**Checked on every run, by a check that's proved.** No plan is printed unless it passes a check
(src/plan.stet), and any plan that passes is proved to keep these rules:
- Each boat fits its berth in length, beam and draft.
- No berth has two boats on one night.
- A holder's berth is used only on nights inside a declared absence, and never on the night of a
  declared return.
- Every booking is placed or refused. One that's placed has exactly one berth on each night of its
  stay, and none on any other night.

That the search always finds a plan that passes is only tested. If it didn't, the program would stop
with an error.

**Only tested:**
- That the moves are the fewest when there's no warning, that a warning's range is true, that
  bookings are accepted in order, and that the reasons for refusals are true. These are compared
  with a model that tries every arrangement, on small random marinas.
- Reading the files and printing the plan. test/seasons.py checks the printed plans for whole
  seasons against their files.
