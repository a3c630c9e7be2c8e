# Where to Sleep En Route

Places a truck driver's breaks and overnight rests along a fixed route, around full lots and dock hours. It searches earlier stops and longer rests for the earliest arrival. It prints that itinerary below the one from the old Python planner, which always stops at the last lot within reach, each with its arrival time and the margin left at every stop.

## Running it
The build needs Python 3.11 or later and a C compiler. Keep the folder out/ together.

    stet release -o out/sleep-en-route
    out/sleep-en-route examples/trip.json examples/lots.csv

That prints [examples/plans.txt](examples/plans.txt). The old planner parks at a full lot and misses the morning delivery by 15 minutes. The new plan sleeps at an earlier lot, and makes it:

    From           For  Doing
    day 1 09:45   7:15  driving to Cedar Rest Area
    day 1 17:00  10:00  resting at Cedar Rest Area
    day 2 03:00   6:45  driving to Sidney Foods
    day 2 09:45   1:30  working at Sidney Foods

    Stop             Arrives      Driving margin                    Margin at the stop
    Cedar Rest Area  day 1 17:00  0:45 to the limit between breaks  lot fills in 1:00
    Sidney Foods     day 2 09:45  1:15 to the limit between breaks  dock closes in 0:15

A driver who is out of hours may still use a lot or a dock that's 0:00 away. The margin there reads `none left under the shift limit`, or whichever limit it is.

The best plan is the one that reaches the last dock first, and then the one with the fewest stops. So the new one may serve an earlier dock later than a valid old one, but only if it arrives earlier or has fewer stops. If the two tie on both, and it would start any dock's work later, it takes the old one's stops. That's judged before any sleeping in. **A tie with no valid old plan promises nothing about the earlier docks.**

When both plans are valid, each dock that's served later has a line under the verdict:

    The new plan starts work at Mill 10:00 later than the old one.

It exits with 0 if there's a plan, 1 if the trip can't be made, 2 for bad input and 3 if output was lost, or 141 if a pipe's reader went away. A route of 1,000 places takes about a second. With days and a weekly limit, 100 places take about a second, and 2,000 from half a minute to over five minutes.

### Over a weekend
    out/sleep-en-route examples/weekend.json examples/weekend_lots.csv

That prints [examples/weekend_plans.txt](examples/weekend_plans.txt). The driver leaves on Friday with 8 hours left in a week of 70, and the dock lets a truck wait for an hour at most. The old planner drives past the weekly limit, misses Saturday's hours, and stands at the gate until Monday. The new plan spends the weekend on a restart:

    From               For  Doing
    day 1 Fri 09:45   7:15  driving to Cedar Rest Area
    day 1 Fri 17:00  53:15  resting at Cedar Rest Area (restart)
    day 3 Sun 22:15   6:45  driving to Sidney Foods
    day 4 Mon 05:00   1:00  waiting at Sidney Foods
    day 4 Mon 06:00   1:30  working at Sidney Foods

    Stop             Arrives          Driving margin                    Margin at the stop
    Cedar Rest Area  day 1 Fri 17:00  0:45 to the limit between breaks  lot fills in 49:00
    Sidney Foods     day 4 Mon 05:00  1:15 to the limit between breaks  dock opens in 1:00

The old planner gets each dock's hours with the days left off, and isn't told of the weekly limit. Its stops are then followed through the real week.

## The input
Lengths are written `H:MM`, up to 9999:59. Hours such as `18:00-05:00` repeat every day unless they begin with days, and include their start but not their end. Give every time on the same clock.

Times are on the 24-hour clock. A period is bad input, in a dock's hours or in a note, if it starts before 13:00, runs past midnight and writes its end's hour with one digit, as `8:00-5:00` does. Write `8:00-17:00`, or `8:00-05:00` if it does run all night. `18:00-5:00`, `6:00-10:00` and `8:00-0:00` are fine. **Other 12-hour times can't be told from 24-hour ones,** so `1:00-5:00` is read as the early morning, and `08:00-05:00` and `11:00-10:00` run all night.

The first file is the trip, like [examples/trip.json](examples/trip.json).

| Field | Meaning |
|-|-|
| `start`, `departs` | Where the truck is parked, and the earliest time of day that it can leave, as in `09:45` or `Fri 09:45` |
| `sleep_in` (optional) | `true` to spend the wait at the last dock where the truck is already parked, as [Sleeping in](#sleeping-in) says. `false` is the same as leaving it out |
| `limits.driving` | The most driving between rests |
| `limits.shift` | How long after coming on duty the driving has to end |
| `limits.driving_between_breaks` | The most driving without a break or a rest |
| `limits.break_length`, `limits.rest_length` | The shortest stops that count as a break and as a rest |
| `limits.weekly`, `limits.restart_length` (both or neither) | How much time on duty there may be by the end of a drive, and the shortest stop that gives it all back, which is at least `rest_length` |
| `used` (optional) | The `shift`, `driving` and `driving_since_break` that are already on the clock. With a weekly limit it has to give `weekly` too, at least its `driving`, and a rested driver may give that alone. Without `used`, the driver is rested and the week is untouched |
| `route` | The places in order, ending at a dock. Each has a `type` (`lot` or `dock`), a `name`, and the `drive` from the place before |
| a dock's `open`, `work` | A list of the hours in which work can start, and how long it takes |
| a dock's `max_wait` (optional) | How long a truck may wait for it to open. Without it, a plan may wait at the gate all night |

Any further files are the pooled notes, like [examples/lots.csv](examples/lots.csv), with the columns `lot` and `full`. A note gives one period, so put a second one on a line of its own. A lot is full whenever any note says so. One with no notes is taken to have room, and its margin says "no notes on this lot".

Each line under the header is blank or is one note. These could hide a note, so they're bad input, and the message names the file and the line:
- **A cell that holds a line break,** LF or CR, even in an honest remark. Two ditto marks (`"`) make such a cell of all that's between them. A quoted cell on one line may hold commas and quotes.
- **A lot with no name,** once spacing, punctuation and invisible characters are ignored, such as a ditto mark or `-`. Write the name out on every line. A lot that's written as a word such as `same`, or a symbol such as `^`, is still just a misspelling, and its note is ignored without a warning.
- **A period outside the `full` column,** in the header too. That's any other cell that's just a period, with or without days. A remark that only mentions hours, such as `diner open 06:00-22:00`, is ignored like the rest of the other columns.

Case, spacing and punctuation don't count in a lot's name, so `St Paul I80` is `St. Paul (I-80)`. Letters, digits and symbols such as `+` do, so `Lowe's #12`, `Love's #21` and `Love's` aren't `Love's #12`. That has two limits:
- A note with any other misspelling is ignored without a warning, and a plan may then park at that lot while it's full.
- Lots whose names match share their notes, even `Mile 12.5` and `Mile 125`.

### Days
The days are `Mon Tue Wed Thu Fri Sat Sun`, in any case. A period in a dock's `open` or a note's `full` may begin with a day or a range, as in `Sat 08:00-12:00` or `Mon-Fri 06:00-14:00`. A range runs forward, and names the days on which the period starts. So `Sun-Thu 18:00-05:00` covers Friday 04:00, but not Sunday 04:00. Any other form, such as `Friday` or `Mon-Mon`, is bad input.

When `departs` has a day, every printed time has one, and waits and margins look a whole week ahead. When it has none, a note with days counts every day, and a dock with days is bad input.

### The weekly limit
It can be used with or without days. Driving, working and waiting at a dock use up the week, and time parked at the start or at a lot doesn't. Only driving can break the limit. A restart is one stay of `restart_length` or longer, at the start or at a lot. It gives the whole week back, and is also a rest.

Nothing else gives hours back, not even Monday. **This differs from a rolling count of days,** such as 70 hours in 8 days, in which the oldest day's hours come back each night. So a plan may restart where a rolling count would have let you drive on.

### Sleeping in
With `"sleep_in": true`, the new plan is found as usual. Then as much as possible of its wait at the last dock moves into its last full rest, which is its last stay of `rest_length` or longer. With no full rest, a driver whose shift hasn't begun leaves the start later instead. Every other stop keeps its place and its length, and work starts at every dock when it would have. A stay that grows to `restart_length` is a restart.

Some or all of the wait stays at the gate in these cases:
- There's no full rest and the shift has begun, or there's another dock between the place to sleep and the last dock. The plan then stays as it is.
- A later stop would find its lot full. The plan takes the longest delay at which every such lot has room.
- **The old plan is valid, and waits at the gate too.** The new plan never arrives later than a valid old one, so the driver sleeps in only until the two would arrive together.

## What's proved, and what's tested
The proofs are about the trip and the notes as the program has read them, and the plans that it works out from them. These jobs are only tested, so a slip in one could still break a rule below:
- **Reading the files:** the limits, the route, the hours, the days and `sleep_in`, which names match, and what counts as bad input. A note that's lost in reading doesn't keep a plan out of its lot.
- **Getting the old itinerary** from the Python planner.
- **Printing the plans,** with their times, margins and verdict.
- **Finishing,** without a panic and in good time.

To arrive is to reach the last dock's gate. Unless the old itinerary is valid, nothing is promised about how early any other dock is served.

**Proved, for every trip:**
- An itinerary is called valid exactly when it keeps all of these rules, which src/safety.stet states without using the duty clock:
  - No drive ends past the limit on driving, on the shift, between breaks or on the week, counting what was `used`. A stop that's too short doesn't count as a break, a rest or a restart. Waiting and working at a dock may run past a limit.
  - It never pulls into a lot that's full on that day at that hour, and never parks at a dock.
  - It drives the whole route in order. Each dock's work starts as soon as that dock is open, on that day at that hour, and within its `max_wait`.
- The new itinerary is valid. It's also checked again on every run, before it's printed.
- If any choice of stops is valid, there's a new itinerary. Without `sleep_in`, no valid choice arrives earlier, or at the same time with fewer stops. A stop may be any whole number of minutes, up to a week more than 9999:59.
- `sleep_in` changes only the stay that [Sleeping in](#sleeping-in) names, and never changes when work starts at any dock. That stay grows as much as it can while the itinerary stays valid, and arrives no later than a valid old one.
- If the old itinerary is valid, there's a new one that arrives no later, and starts the last dock's work no later, with or without `sleep_in`.
- Before any sleeping in, no dock's work starts later than in a valid old itinerary, unless the new one arrives earlier or has fewer stops. The new one takes the old one's stops in just the ties that would break this, and is otherwise the one that the search found.
- If both are valid, the docks that are listed as later are exactly those whose work starts later in the new one, each once, in route order and by the right number of minutes. Otherwise none is listed.
- No driving margin in a valid itinerary is past a limit. A margin's minutes, and the limit that it names, are only tested.
- Every file of notes on the command line is read. Each lot after the start is full in just the hours that its notes give, from all of those files.
- If the trip has a day, a note counts on the days that it names. If it has none, every note counts every day, and no dock's hours have days.
- The log is in order, and counts every minute exactly once, as what the truck is doing in that minute. Its totals for driving, working, waiting and resting are the itinerary's. The place that an entry names, and marking it as a restart, are only tested.
- Files that are refused as bad input give exit code 2, and no plan. Any other trip is planned.
- Once a trip has been planned, the command writes the whole report, and exits with 0 if there's a new plan and 1 if there isn't. If writing fails it exits with 3, unless a closed pipe has already ended it.

**Only tested:**

| What | How |
|-|-|
| The printed logs, margins, totals, arrival lines, faults, verdict and lines on later docks | test/audit.py works out each line from the rules and the new plan's stops. It checks the built program on 1,000 random trips, of which 400 have days or a weekly limit, on 300 more that sleep in, on 200 where plans often tie, and on two routes of 2,000 places, with the notes spread over three files |
| The Python planner, and the call to it | The same audit, which finds the old plan's stops by itself, and planners that fail, crash or hang, swapped into the built program |
| Reading the trip and the notes, and matching names | The same audit, examples of good and bad input, damaged trip files, 24,000 files of notes with ditto marks, periods in every cell and at every hour, and names with each of Unicode's punctuation marks, letters, digits and symbols |
| That days and the weekly limit change nothing for a trip that has neither | The examples and the audit's trips from before there were any |
| That sleeping in changes nothing for a trip that doesn't ask for it | The examples and the audit's trips from before it could |
| That 100 places with days and a weekly limit take a few seconds at most | test/long_week.py times and audits six such routes |
| That an impossible trip names the first place that can't be reached | Examples |

The search is also compared with a model that tries every stay, in case the proved rules were misstated. That uses 1,000 long trips in steps of two hours, and 1,000 short ones in steps of a minute. As many again have days, a weekly limit or both. Sleeping in is compared with a model that drives the trip again with each longer stay, on 2,000 trips of those kinds.
