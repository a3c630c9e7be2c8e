# Reviews

## 2027-01-09, at cde51c8
One bug was found, in reading the notes. None was found in the planning.

### Bug: ditto marks can still hide a note, and the new plan then parks at a full lot
Run examples/trip.json with these notes. Every line has five cells, and each `"` means "as above".

    lot,full,noted by,date,remark
    Platte Fuel,19:00-04:00,Bo,Jan 4,tight
    Big Oak,19:30-06:00,Ann,",small
    Cedar Rest Area,16:00-05:00,",","

- **The right answer** is to refuse the file with exit code 2, as other files with ditto marks are, or to count Cedar's note. With the marks written out, the new plan sleeps at Prairie Plaza. SPEC.md and rule 2 say that no plan parks at a lot that's listed as full, and NOTES.md says that a quoted cell that may hide a note stops the run.
- **The program** exits with 0 and gives no warning. The new plan has `day 1 17:00  10:00  resting at Cedar Rest Area`, an hour after that lot fills, with the margin `no notes on this lot`. The verdict is `Only the new plan is valid.`

Two marks are enough if the first one's line leaves off its last cell. This gives the same wrong plan, though a short line is refused otherwise:

    lot,full,noted by,remark
    Big Oak,19:30-06:00,"
    Cedar Rest Area,16:00-05:00,",tight

It's uncommon. Of the 511 ways to put ditto marks in the last three columns of three notes, 505 are refused, and 6 lose a note.

### Gaps for the owner to decide
Each was tried, and could hurt a driver. README.md or NOTES.md allows all but the last.
1. **`sleep_in` does nothing on the simplest trips, and doesn't say why.** Leave rested on `Sat 09:45` for a dock 2:00 away that's open `Mon-Fri 06:00-14:00`. The plan still stands at the gate for 42:15, since the old plan does and is valid. The ticket would have the driver leave 42:15 later. This is the open question in NOTES.md.
2. **A ditto mark in the `lot` column loses its note without a warning,** if a spreadsheet saved it (`""""`) or it's curly (`”`). With examples/trip.json, `Cedar Rest Area,01:00-05:00` and then `"""",16:00-18:00` park the truck at Cedar at 17:00, with `lot fills in 8:00`. It counts as a note on some other lot, though a blank name is refused. README.md asks for a second period on a line of its own, which invites this.
3. **Other notes are lost as quietly, with the same stop at Cedar:** a second period in the next column, whether that's headed `by`, `Full` or nothing, the names `Cedar | Rest Area` and `Cedar Rest Area®`, and an unquoted `Cedar, Rest Area` on a line that leaves off its last cell.
4. **A plan with no cushion shows a wide margin.** For a lot 7:15 away that's full `12:00-18:00`, a driver who could leave at 09:45 is told to leave at 10:45 and pull in at 18:00, with `lot fills in 18:00`. A minute early, it's full.
5. **Lots that share their notes can make a trip look impossible.** A note that `Mile 125` is always full also closes `Mile 12.5`. If that's the only place to stop, the program exits with 1.
6. **Hours on a 12-hour clock are taken as overnight.** A dock that's open `8:00-5:00` gets its delivery at 18:45, with `dock closes in 10:15`.
7. **README.md's "1,000 places takes about a second" holds only with no days and no weekly limit.** With 343 hours of driving, it took 8 s with days, 12 s with a weekly limit and 46 s with both, and 2,000 places with 691 hours took 3 minutes. These aren't counted as a bug, since a real haul is far shorter: with 50 hours of driving and both, 300 places took 1.4 s and 2,000 took 13 s.

### What else was tried
- 6,000 new random trips passed test/audit.py. They had many ties, places 0:00 apart, periods that end at midnight or run past Sunday, rests from a minute to a week, and drivers already out of hours. 2,438 slept in.
- The other 3,562 print the same bytes as the build from before `sleep_in`, and the 2,000 with no days or weekly limit match the build from before those too (rules 11 and 13).
- 460 routes of 30 to 500 places were timed, some with limits of 9999:59. None with 100 places or fewer took over a second, and the slowest took 14 s.
- About 65 odd files: other encodings and line ends, repeated columns and fields, files cut short or joined, nulls, the longest rests, and control characters in names. Apart from those above, none gave a wrong plan or a panic.
- Notes given twice or through a pipe, swapped arguments, a folder for a file, a link to the program, a closed output, and an empty or misleading Python environment all did no harm.

## 2027-01-09, a second look, at 43d162d
One more bug was found, in the choice among plans that tie. The ditto-mark bug above is still open.

### Bug: the new plan puts off a delivery, though that gains no time and saves no stop
Run this trip with no notes.

    {"start": "Yard", "departs": "08:00",
     "limits": {"driving": "11:00", "shift": "14:00", "driving_between_breaks": "8:00",
                "break_length": "0:30", "rest_length": "10:00"},
     "route": [
      {"type": "lot", "name": "Cedar", "drive": "8:00"},
      {"type": "dock", "name": "Mill", "drive": "4:00", "open": ["06:00-10:00"], "work": "1:00"},
      {"type": "dock", "name": "Depot", "drive": "0:30", "open": ["13:00-17:00"], "work": "1:00"},
      {"type": "dock", "name": "Sidney", "drive": "1:00", "open": ["06:00-18:00"], "work": "1:00"}]}

- **The right answer** serves Mill on day 2 at 06:00, as the valid old plan does, with `dock closes in 4:00`. The owner's decision in NOTES.md lets a plan serve an earlier dock later "if that makes the last arrival earlier or saves a stop". Here it does neither: both plans stop once, at Cedar, and reach Sidney on day 2 at 15:00.
- **The program** rests at Cedar for 13:59, and reaches Mill at 09:59 with `dock closes in 0:01`. A driver who is a minute late loses the morning delivery until the next day. It does print `The new plan starts work at Mill 3:59 later than the old one.`

The delay can pass a day. Leave on `Mon 08:00`, open Mill `Mon-Fri 06:00-10:00` and Depot `Wed 13:00-17:00`, add a lot 0:00 after Depot, and put Sidney 8:00 after that. Both plans stop twice and arrive on Thursday at 08:00, but the new one serves Mill on Wednesday at 09:59 and not on Tuesday at 06:00.

It's uncommon. Of 5,084 random trips with several docks and two valid plans, 40 served a dock later, and in 23 of those that gained neither time nor a stop. README.md promises nothing about the earlier docks, and these plans do wait less at Depot. If the owner wants that trade, it's the decision in NOTES.md that has to change.

### More gaps for the owner to decide
Each was tried, and could hurt a driver.
1. **A tie can undo `sleep_in`, even when the old plan isn't valid.** Leave on `Fri 09:00` with the limits above, for the lots Cedar (7:00), Oak (1:00), Elm (4:00) and Pine (1:00), and a dock (4:00) that's open `Mon-Fri 06:00-08:00`. Oak is always full, and Pine is full `Sat 09:00-24:00` and `Sun-Mon 00:00-24:00`. The plan takes its break at Pine a minute before that fills, and stands at the gate for 40:31. With the break at Elm, which has no notes, there would be no wait. NOTES.md allows this.
2. **If Python can't start, there's no new plan, and the exit code is 2, as for bad input.** A copy of out/ that had lost the execute bits in its `.foreign` folder did that. Killing the process that starts Python, before the planner is called, gave 101. Each prints a message. NOTES.md promises the new plan when the old planner crashes, and doesn't speak of these.
3. **Notes that end up on the header's line are lost without a warning,** if the header has a third column. With examples/trip.json, the one line `lot,full,by Cedar Rest Area,16:00-05:00,Ann` is a file with no notes, and the truck parks at Cedar at 17:00. So is a file whose lines end in U+2028, or a header with no line end to which one note was appended.
4. **A dock's driving margin is as of reaching its gate, and README.md doesn't say so.** Leave at 06:00 for a dock 3:00 away that's open `06:00-08:00`. The margin is `5:00 to the limit between breaks`, but when the work ends the shift is 25 hours old, and the driver can't drive off.
5. **A note about one day can make a trip with no day look impossible.** For a lot 7:15 away and a dock 6:45 after it, the note `Sat 00:00-24:00` gives `There's no valid itinerary for this trip.` Nothing says that a day in `departs` would find one. NOTES.md allows this.
6. **100 places can take 12 s, where README.md says about a second, and a few at most.** That took days, a weekly limit, and 31 docks a few minutes apart that open for half an hour in every two. About 1,900 runs searched for slow routes of 100 places. Most routes drawn at random took under a second and none took minutes, so it isn't counted as a bug.

### What else was tried
- 3,000 new trips were compared with changed copies of themselves. Planning again from each of 4,551 stops, with the clock given as `used`, kept the arrival. So did moving the whole trip to other weekdays, or adding a weekly limit that's never reached, and an added lot never made a plan worse. All 460 impossible trips named the first place that can't be reached.
- Rules 11 and 13 say "as fast". On 18 routes of 200 or 1,000 places, the times and the output match the builds from before those tickets.
- Rule 7 was tried on 140,000 pairs of random names, 20,000 of them against the build from before punctuation was ignored. The only misses had Greek's ancient iota subscript under a second accent, or its spacing grave accent.
- Notes of a million lines, 3,000 notes on every lot, and 20,000 files of notes each took 7 s at most.
- The build from `stet release` gives README.md's two examples and the owner's 24 cases. It also ran from a moved folder, 60 times at once, with slow pipes and odd file names, and with a trip file that was replaced during the run.
- About 90 more odd fields, times and lines of notes were read rightly or refused, apart from gap 3 and a quoted cell whose only line break is a lone CR, which hides a note as ditto marks do.
