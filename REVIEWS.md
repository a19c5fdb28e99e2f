# Reviews

## 2027-01-06, at 9fed050
**No bug found.**

### What was tried, on the built program
- 52,329 random marinas of up to 5 berths, against a brute-force model written for this review. Most
  were planned again, from a saved plan or a scrambled one. The nights granted, the fewest moves, the
  changes, the free berths and the saved nights all agreed, and no boat could simply have had its
  promised berths back.
- 877 seasons of 8 to 30 berths, each with its berths in three orders. No run had fewer moves than
  another said were needed.
- Seasons of up to 1,000 berths, 730 nights and 105,928 bookings, fresh and planned again, some with
  identical berths, long stays or three times too many bookings. The slowest run took 69 s.
- Years 0000 and 9999, a stay of 8,000 years, odd sizes, names with line breaks, control codes or
  emoji, a BOM, CRLF, bad UTF-8, and files that are empty, cut short or piped in.
- Saving through links, over an input, to a folder or a pipe, with the output full or closed, and
  from 20 runs at once. Ctrl-C during a save keeps the old plan, and leaves a hidden file that the
  next save removes.

### For the owner to decide
Each of these was seen, with exit code 0. None breaks a written rule, but each could hurt.

1. **Should it warn when the previous plan has a booking that the bookings file doesn't?** Booking
   `007` lies in V1 from July 1 to 5, but the saved plan says `7`, as a spreadsheet might leave it.
   With `--today` and `--free` on July 2, the boat is refused as due before today, V1 is offered with
   "no limit", and saving drops its remaining nights. A passing boat that's added only to the saved
   plan loses its berth in the same way, and nothing at all is printed about it.
2. **Should asking to come a night early cost a boat its whole promise?** Tern is promised the only
   berth from July 3 to 10, and Skua has it on July 2. Change Tern's arrival to July 2, and it counts
   as new. It's refused all its nights, and a new booking gets July 4.
3. **Should one night without room cost all the later ones?** Tern is promised P1 from July 1 to 10,
   and the holder comes back for just July 3. Tern is cut short then, and a new booking gets July 5
   and 6.
4. **Should `--save` replace a plan that it hasn't read?** Leave out `--previous` and `--today` once,
   and the season's past nights and promises are overwritten, with no warning or copy. An edit to the
   file during a run is lost too, and of two runs at once the last to finish wins.
5. **Should it warn of a damaged file that's still valid CSV?** If example/berths.csv is cut off just
   before "Ben Lund", his berth is offered with "no limit". A lone `"` as a ditto mark, in a last
   column of notes on two bookings in a row, makes the second part of the first's note. That booking
   is neither placed nor refused.
6. **Should one boat's back-to-back bookings keep one berth?** Tern gets V2 for July 1 and V1 for
   July 2, although V2 is free. No move is listed. This was settled before, and is in NOTES.md.
7. **Should names that look alike be refused?** `B1` with a Latin B and with a Cyrillic one are two
   berths, as README.md says, so one real berth is offered twice.
8. **Is a saved move worth any number of changed promises?** After a run with a warning, a busy season
   of 150 berths was planned again a day later, with no file changed. The moves fell from 13 to 12,
   and 20 bookings got other berths. NOTES.md says that this can happen.
