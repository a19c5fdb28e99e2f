# Notes

## Open questions
None.

## Rules that must always hold
1. A boat is never put in a berth that's too short, too narrow or too shallow for it, and no berth
   takes two boats on one night, whatever a previous plan says.
2. A holder's berth is lent, or offered by `--free`, only while they've said that they're away. It's
   empty for the night of their return, whatever a previous plan says, so it never has "no limit".
3. Every booking that's planned is answered: it has exactly one berth on each night of its stay, or
   it has none at all and a true reason. Only a boat that's in port or has promised nights may be
   cut short instead, at the nearest night without room, and with a true reason for that night.
4. Nobody is turned away or cut short for a booking that's later in the order, or when moving other
   visitors would have made room. The order is the promised nights of boats in port, other promised
   nights, and then extensions and new bookings, and it goes by the bookings file within each. So a
   promised night is never lost to a new booking or an extension, even if its boat asks to come
   early.
5. No plan for the accepted nights has fewer moves, or else the plan warns that there may be one.
   Every change of berth for a boat in port counts as a move.
6. No booking's promised berths are changed if it could simply have them back without more moves.
   A previous plan that's still safe and covers the same nights is kept, unless one with fewer
   moves is found.
7. Planning again never rewrites a night before today, and never drops a later one unannounced
   because its booking is missing.
8. A run that fails leaves the `--save` file as it was, and a run without `--previous` never
   replaces a saved plan.
9. A berth that `--free` lists has no visitor in the plan from that night until its "leave by" day,
   or ever after if it has no limit.

## Other rules
- Names of berths, references of bookings and headings are compared without regard to case, to
  invisible characters or to spaces at either end. Any run of spaces between words counts as one.
- A cell with only spaces and invisible characters is blank. Anything else under `holder`, even "-"
  or "none", is a holder's name.
- The first mistake that's found in a file stops the run, and no plan is printed.
- A ditto mark is reported on the line of the quote, even if no other quote closes it. The spaces
  after it may be of any kind, or invisible characters.
- An option can't be given twice, so all the absences have to be in one file.
- Each booking is a stay of its own. That goes for one boat's two bookings too, so a change of
  berth between them isn't a move.
- The warning about a search that was cut short also goes to standard error, unless the plan is
  going to a terminal.
- After a run that ended with a warning, planning again may find fewer moves, and so change promised
  berths although no file has changed. With `--effort 0` it doesn't look for them.
- "Cut short" is in the order of the bookings file, with a boat's "has to arrive on" just before its
  "has to leave on". The date after "not" is the booking's own, even if that's before today.
- A boat that's "Not placed" is told all its nights without room, early ones included. But a new
  booking that was due before today is given that reason alone, even if it fits no berth.
- "Not in the bookings file" gives each row's own dates, even if it began before today. A booking
  that's in the file isn't listed there, even if its dates no longer include the row's nights.
- `--save` is refused, with exit code 2, if it names the berths, bookings or absences file.
- Without `--previous`, any byte in the `--save` file counts as something, even a row of headings.
  If it's only filled while the plan is being printed, it's still kept, and the exit code is 2.
- Nothing is saved unless the whole plan was printed, so `| head` can stop a save.
- Rows of a previous plan that follow on in one berth are saved as one, and names are saved as the
  berths and bookings files spell them.
