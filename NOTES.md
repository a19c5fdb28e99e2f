# Notes

## Open questions
- **Should a new run keep boats where they're already lying?** SPEC.md doesn't speak of planning
  again in mid-season. Today each run starts afresh, so one more booking can give most boats other
  berths, and none of that is listed as a move. The alternative is to read where the boats lie now.
- **Are one boat's two bookings back to back one stay?** Today they aren't, so the boat may have to
  change berths between them, even needlessly, in a plan with "0 moves". Two bookings that overlap
  get two berths. Joining them needs a way to tell boats apart, since names can repeat.
- **Should a late booking be accepted if it makes earlier visitors move?** SPEC.md asks for the
  fewest moves for the bookings that are accepted, and doesn't weigh a move against a refusal. Today
  a booking is accepted whenever there's room, however many moves that takes, even if its own boat
  has to move every night. The alternative is a limit on the moves that one booking may add.
- **May a visitor stay on when a holder returns and leaves again on the same day?** Today two
  absences from one berth that overlap or touch are refused as a mistake in the file, since joining
  them could leave a visitor in the berth when its holder comes back.

## Rules that must always hold
1. A boat is never put in a berth that's too short, too narrow or too shallow for it.
2. No berth takes two boats on one night.
3. A holder's berth is lent only while they've said that they're away, and it's empty for the night
   of their return.
4. Every booking is answered: it has exactly one berth on each night of its stay, or it has none at
   all and a true reason.
5. Nobody is turned away for a later booking, or when moving other visitors would have made room.
6. No plan for the accepted bookings has fewer moves, or else the plan warns that there may be one.

## Other rules
- Names of berths, references of bookings and headings are compared without regard to case, to
  invisible characters or to spaces at either end. Any run of spaces between words counts as one.
- A cell with only spaces and invisible characters is blank. Anything else under `holder`, even "-"
  or "none", is a holder's name.
- Each booking is a stay of its own. To extend a stay, change its departure date.
- The first mistake in a file stops the run, and no plan is printed.
- An option can't be given twice, so all the absences have to be in one file.
- The warning about a search that was cut short also goes to standard error, unless the plan is
  going to a terminal.
