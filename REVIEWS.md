# Reviews

## 2027-01-09, at cde51c8
One bug was found, in reading the notes. None was found in the planning.

### Bug: ditto marks can still hide a note, and the new plan then parks at a full lot
Run examples/trip.json with these notes. Every line has five cells, and each `"` means "as above".

    lot,full,noted by,date,remark
    Platte Fuel,19:00-04:00,Bo,Jan 4,tight
    Big Oak,19:30-06:00,Ann,",small
    Cedar Rest Area,16:00-05:00,",","

- **The right answer** is to refuse the file with exit code 2, as other files with ditto marks are, or to count Cedar's note. With the marks written out, the new plan sleeps at Prairie Plaza. SPEC.md and rule 2 say that no plan parks at a lot that's listed as full, and NOTES.md says that a quoted cell that may hide a note stops the run.
- **The program** exits with 0 and gives no warning. The new plan has `day 1 17:00  10:00  resting at Cedar Rest Area`, an hour after that lot fills, with the margin `no notes on this lot`. The verdict is `Only the new plan is valid.`

Two marks are enough if the first one's line leaves off its last cell. This gives the same wrong plan, though a short line is refused otherwise:

    lot,full,noted by,remark
    Big Oak,19:30-06:00,"
    Cedar Rest Area,16:00-05:00,",tight

It's uncommon. Of the 511 ways to put ditto marks in the last three columns of three notes, 505 are refused, and 6 lose a note.

### Gaps for the owner to decide
Each was tried, and could hurt a driver. README.md or NOTES.md allows all but the last.
1. **`sleep_in` does nothing on the simplest trips, and doesn't say why.** Leave rested on `Sat 09:45` for a dock 2:00 away that's open `Mon-Fri 06:00-14:00`. The plan still stands at the gate for 42:15, since the old plan does and is valid. The ticket would have the driver leave 42:15 later. This is the open question in NOTES.md.
2. **A ditto mark in the `lot` column loses its note without a warning,** if a spreadsheet saved it (`""""`) or it's curly (`”`). With examples/trip.json, `Cedar Rest Area,01:00-05:00` and then `"""",16:00-18:00` park the truck at Cedar at 17:00, with `lot fills in 8:00`. It counts as a note on some other lot, though a blank name is refused. README.md asks for a second period on a line of its own, which invites this.
3. **Other notes are lost as quietly, with the same stop at Cedar:** a second period in the next column, whether that's headed `by`, `Full` or nothing, the names `Cedar | Rest Area` and `Cedar Rest Area®`, and an unquoted `Cedar, Rest Area` on a line that leaves off its last cell.
4. **A plan with no cushion shows a wide margin.** For a lot 7:15 away that's full `12:00-18:00`, a driver who could leave at 09:45 is told to leave at 10:45 and pull in at 18:00, with `lot fills in 18:00`. A minute early, it's full.
5. **Lots that share their notes can make a trip look impossible.** A note that `Mile 125` is always full also closes `Mile 12.5`. If that's the only place to stop, the program exits with 1.
6. **Hours on a 12-hour clock are taken as overnight.** A dock that's open `8:00-5:00` gets its delivery at 18:45, with `dock closes in 10:15`.
7. **README.md's "1,000 places takes about a second" holds only with no days and no weekly limit.** With 343 hours of driving, it took 8 s with days, 12 s with a weekly limit and 46 s with both, and 2,000 places with 691 hours took 3 minutes. These aren't counted as a bug, since a real haul is far shorter: with 50 hours of driving and both, 300 places took 1.4 s and 2,000 took 13 s.

### What else was tried
- 6,000 new random trips passed test/audit.py. They had many ties, places 0:00 apart, periods that end at midnight or run past Sunday, rests from a minute to a week, and drivers already out of hours. 2,438 slept in.
- The other 3,562 print the same bytes as the build from before `sleep_in`, and the 2,000 with no days or weekly limit match the build from before those too (rules 11 and 13).
- 460 routes of 30 to 500 places were timed, some with limits of 9999:59. None with 100 places or fewer took over a second, and the slowest took 14 s.
- About 65 odd files: other encodings and line ends, repeated columns and fields, files cut short or joined, nulls, the longest rests, and control characters in names. Apart from those above, none gave a wrong plan or a panic.
- Notes given twice or through a pipe, swapped arguments, a folder for a file, a link to the program, a closed output, and an empty or misleading Python environment all did no harm.
