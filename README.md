# Where to Sleep En Route

This command tells a truck driver where to take breaks and where to sleep along a fixed route. You give it the route, your driving limits and the docks' hours, with truckers' pooled notes on when parking lots are full. It finds the stops that get you to the last dock first, without breaking a limit or pulling into a lot that's listed as full.

It replaces an old Python planner that always stops at the last lot within reach, and so often misses a morning delivery. It prints both plans, so that you can compare them.

## Planning a trip
You need Stet, Python 3.11 or later and a C compiler. Build the command from the project's top folder, and keep all that's in out/ together:

    stet release -o out/sleep-en-route

Describe the trip in a JSON file. In examples/trip.json, the truck passes four lots on its way to a dock that closes at 10:00. Each `drive` is the time from the place before.

    {
      "start": "Joliet yard",
      "departs": "09:45",
      "limits": {
        "driving": "11:00",
        "shift": "14:00",
        "driving_between_breaks": "8:00",
        "break_length": "0:30",
        "rest_length": "10:00"
      },
      "route": [
        {"type": "lot", "name": "Prairie Plaza", "drive": "3:30"},
        {"type": "lot", "name": "Cedar Rest Area", "drive": "3:45"},
        {"type": "lot", "name": "Platte Fuel", "drive": "1:30"},
        {"type": "lot", "name": "Big Oak", "drive": "1:45"},
        {"type": "dock", "name": "Sidney Foods", "drive": "3:30", "open": ["06:00-10:00"], "work": "1:30"}
      ]
    }

Put the notes on full lots in a CSV file, such as examples/lots.csv:

    lot,full,noted by
    Cedar Rest Area,18:00-05:00,Ann
    Platte Fuel,19:00-04:00,Bo
    Big Oak,19:30-06:00,Ann
    big oak,18:30-05:00,Cy

Run the command on the trip, followed by any number of files of notes:

    out/sleep-en-route examples/trip.json examples/lots.csv

It prints this. The old planner parks at a full lot and misses the morning delivery by 15 minutes. The new plan sleeps at an earlier lot, and makes it.

    OLD PLAN
    NOT VALID: it parks at Big Oak when that's listed as full.
    Arrives at Sidney Foods on day 2 10:15. Work starts on day 3 06:00.

    From           For  Doing
    day 1 09:45   7:15  driving to Cedar Rest Area
    day 1 17:00   0:30  resting at Cedar Rest Area
    day 1 17:30   3:15  driving to Big Oak
    day 1 20:45  10:00  resting at Big Oak
    day 2 06:45   3:30  driving to Sidney Foods
    day 2 10:15  19:45  waiting at Sidney Foods
    day 3 06:00   1:30  working at Sidney Foods

    Stop             Arrives      Driving margin                    Margin at the stop
    Cedar Rest Area  day 1 17:00  0:45 to the limit between breaks  lot fills in 1:00
    Big Oak          day 1 20:45  0:30 to the driving limit         lot is FULL
    Sidney Foods     day 2 10:15  4:30 to the limit between breaks  dock opens in 19:45

    In all: 14:00 driving + 1:30 working + 19:45 waiting + 10:30 resting = 45:45

    NEW PLAN
    Arrives at Sidney Foods on day 2 09:45. Work starts on day 2 09:45.

    From           For  Doing
    day 1 09:45   7:15  driving to Cedar Rest Area
    day 1 17:00  10:00  resting at Cedar Rest Area
    day 2 03:00   6:45  driving to Sidney Foods
    day 2 09:45   1:30  working at Sidney Foods

    Stop             Arrives      Driving margin                    Margin at the stop
    Cedar Rest Area  day 1 17:00  0:45 to the limit between breaks  lot fills in 1:00
    Sidney Foods     day 2 09:45  1:15 to the limit between breaks  dock closes in 0:15

    In all: 14:00 driving + 1:30 working + 0:00 waiting + 10:00 resting = 25:30

    Only the new plan is valid.

## Reading the plans
The new plan is the one to follow. The old one is printed for comparison, and is marked NOT VALID with its first fault if it breaks a rule. A verdict on the two comes after them.

Each plan has a log of the whole trip, in which `day 1` is the day of `departs`, and then two margins for each stop:
- The driving margin is how much longer you could have driven, under the limit that would have stopped you first. **A dock's driving margin is as of reaching its gate,** before any waiting or work, so you may have less left when you leave. A driver who is out of hours may still use a lot or a dock that's 0:00 away, and the margin there reads `none left under the shift limit`, or whichever limit it is.
- The margin at the stop is how long it is until the lot fills, or the dock opens or closes.

### Which plan is the best
To arrive is to reach the last dock's gate, and arriving earlier never makes the work there start later. The best plan is the one that arrives first, and then the one with the fewest stops. So the new plan may serve an earlier dock later than a valid old one, but only if it arrives earlier or has fewer stops. If the two tie on both, and it would start any dock's work later, it takes the old one's stops. That's judged before any sleeping in. **Unless the old plan is valid, nothing is promised about how early the other docks are served.**

When both plans are valid, each dock that's served later has a line under the verdict:

    The new plan starts work at Mill 10:00 later than the old one.

### Over a weekend
A trip may also have days of the week and a weekly limit, as this one does:

    out/sleep-en-route examples/weekend.json examples/weekend_lots.csv

That prints [examples/weekend_plans.txt](examples/weekend_plans.txt). The driver leaves on Friday with 8 hours left in a week of 70, and the dock lets a truck wait for an hour at most. The old planner drives past the weekly limit, misses Saturday's hours, and stands at the gate until Monday. The new plan spends the weekend on a restart:

    From               For  Doing
    day 1 Fri 09:45   7:15  driving to Cedar Rest Area
    day 1 Fri 17:00  53:15  resting at Cedar Rest Area (restart)
    day 3 Sun 22:15   6:45  driving to Sidney Foods
    day 4 Mon 05:00   1:00  waiting at Sidney Foods
    day 4 Mon 06:00   1:30  working at Sidney Foods

    Stop             Arrives          Driving margin                    Margin at the stop
    Cedar Rest Area  day 1 Fri 17:00  0:45 to the limit between breaks  lot fills in 49:00
    Sidney Foods     day 4 Mon 05:00  1:15 to the limit between breaks  dock opens in 1:00

The old planner gets each dock's hours with the days left off, and isn't told of the weekly limit. Its stops are then followed through the real week.

## The input
Lengths are written `H:MM`, up to 9999:59. Hours such as `18:00-05:00` repeat every day unless they begin with days, and include their start but not their end. Give every time on the same clock.

Times are on the 24-hour clock. A period is bad input, in a dock's hours or in a note, if it starts before 13:00, runs past midnight and writes its end's hour with one digit, as `8:00-5:00` does. Write `8:00-17:00`, or `8:00-05:00` if it does run all night. `18:00-5:00`, `6:00-10:00` and `8:00-0:00` are fine. **Other 12-hour times can't be told from 24-hour ones,** so `1:00-5:00` is read as the early morning, and `08:00-05:00` and `11:00-10:00` run all night.

### The trip
The first file is the trip, like [examples/trip.json](examples/trip.json).

| Field | Meaning |
|-|-|
| `start`, `departs` | Where the truck is parked, and the earliest time of day that it can leave, as in `09:45` or `Fri 09:45` |
| `sleep_in` (optional) | `true` to spend the wait at the last dock where the truck is already parked, as [Sleeping in](#sleeping-in) says. `false` is the same as leaving it out |
| `limits.driving` | The most driving between rests |
| `limits.shift` | How long after coming on duty the driving has to end |
| `limits.driving_between_breaks` | The most driving without a break or a rest |
| `limits.break_length`, `limits.rest_length` | The shortest stops that count as a break and as a rest |
| `limits.weekly`, `limits.restart_length` (both or neither) | How much time on duty there may be by the end of a drive, and the shortest stop that gives it all back, which is at least `rest_length` |
| `used` (optional) | The `shift`, `driving` and `driving_since_break` that are already on the clock. With a weekly limit it has to give `weekly` too, at least its `driving`, and a rested driver may give that alone. Without `used`, the driver is rested and the week is untouched |
| `route` | The places in order, ending at a dock. Each has a `type` (`lot` or `dock`), a `name`, and the `drive` from the place before |
| a dock's `open`, `work` | A list of the hours in which work can start, and how long it takes |
| a dock's `max_wait` (optional) | How long a truck may wait for it to open. Without it, a plan may wait at the gate all night |

### The notes
Any further files are the pooled notes, like [examples/lots.csv](examples/lots.csv), with the columns `lot` and `full`. A note gives one period, so put a second one on a line of its own. A lot is full whenever any note says so. One with no notes is taken to have room, and its margin says "no notes on this lot".

Each line under the header is blank or is one note. These could hide a note, so they're bad input, and the message names the file and the line:
- **A cell that holds a line break,** LF or CR, even in an honest remark. Two ditto marks (`"`) make such a cell of all that's between them. A quoted cell on one line may hold commas and quotes.
- **A lot with no name,** once spacing, punctuation and invisible characters are ignored, such as a ditto mark or `-`. Write the name out on every line. A lot that's written as a word such as `same`, or a symbol such as `^`, is still just a misspelling, and its note is ignored without a warning.
- **A period outside the `full` column,** in the header too. That's any other cell that's just a period, with or without days. A remark that only mentions hours, such as `diner open 06:00-22:00`, is ignored like the rest of the other columns.

Case, spacing and punctuation don't count in a lot's name, so `St Paul I80` is `St. Paul (I-80)`. Letters, digits and symbols such as `+` do, so `Lowe's #12`, `Love's #21` and `Love's` aren't `Love's #12`. That has two limits:
- A note with any other misspelling is ignored without a warning, and a plan may then park at that lot while it's full.
- Lots whose names match share their notes, even `Mile 12.5` and `Mile 125`.

### Days
The days are `Mon Tue Wed Thu Fri Sat Sun`, in any case. A period in a dock's `open` or a note's `full` may begin with a day or a range, as in `Sat 08:00-12:00` or `Mon-Fri 06:00-14:00`. A range runs forward, and names the days on which the period starts. So `Sun-Thu 18:00-05:00` covers Friday 04:00, but not Sunday 04:00. Any other form, such as `Friday` or `Mon-Mon`, is bad input.

When `departs` has a day, every printed time has one, and waits and margins look a whole week ahead. When it has none, a note with days counts every day, and a dock with days is bad input.

### The weekly limit
It can be used with or without days. Driving, working and waiting at a dock use up the week, and time parked at the start or at a lot doesn't. Only driving can break the limit. A restart is one stay of `restart_length` or longer, at the start or at a lot. It gives the whole week back, and is also a rest.

Nothing else gives hours back, not even Monday. **This differs from a rolling count of days,** such as 70 hours in 8 days, in which the oldest day's hours come back each night. So a plan may restart where a rolling count would have let you drive on.

### Sleeping in
With `"sleep_in": true`, the new plan is found as usual. Then as much as possible of its wait at the last dock moves into its last full rest, which is its last stay of `rest_length` or longer. With no full rest, a driver whose shift hasn't begun leaves the start later instead. Every other stop keeps its place and its length, and work starts at every dock when it would have. A stay that grows to `restart_length` is a restart.

Some or all of the wait stays at the gate in these cases:
- There's no full rest and the shift has begun, or there's another dock between the place to sleep and the last dock. The plan then stays as it is.
- A later stop would find its lot full. The plan takes the longest delay at which every such lot has room.
- **The old plan is valid, and waits at the gate too.** The new plan never arrives later than a valid old one, so the driver sleeps in only until the two would arrive together.

## Exit codes and speed
The command exits with 0 if there's a new plan, 1 if the trip can't be made and 2 for bad input. It exits with 3 if output was lost, or 141 if a pipe's reader went away.

If the old planner is stranded, raises an error, crashes, runs out of time or gives stops that aren't whole minutes along the route, the output says so and the new plan is still printed. **But if Python can't start at all, there's no plan, and the exit code is 2.**

A route of 1,000 places takes about a second only if it has no days and no weekly limit. With both, one was measured at about 50 seconds, and 2,000 places take from half a minute to over five minutes. With both, 100 places usually take about a second, though a route with many docks that open only briefly has taken 12 seconds.

## What's proved, and what's only tested
Stet's compiler proves the rules below for every trip, where a test only tries some. The proofs are about the trip and the notes as the program has read them, and the plans that it works out from them. Reading the files, getting the old itinerary, printing and finishing are only tested, so a slip in one of those could still break a rule.

### Proved
- An itinerary is called valid exactly when it keeps all of these rules, which src/safety.stet states without using the duty clock:
  - No drive ends past the limit on driving, on the shift, between breaks or on the week, counting what was `used`. A stop that's too short doesn't count as a break, a rest or a restart. Waiting and working at a dock may run past a limit.
  - It never pulls into a lot that's full on that day at that hour, and never parks at a dock.
  - It drives the whole route in order. Each dock's work starts as soon as that dock is open, on that day at that hour, and within its `max_wait`.
- The new itinerary is valid. It's also checked again on every run, before it's printed.
- If any choice of stops is valid, there's a new itinerary. Without `sleep_in`, no valid choice arrives earlier, or at the same time with fewer stops. A stop may be any whole number of minutes, up to a week more than 9999:59.
- `sleep_in` changes only the stay that [Sleeping in](#sleeping-in) names, and never changes when work starts at any dock. That stay grows as much as it can while the itinerary stays valid, and arrives no later than a valid old one.
- If the old itinerary is valid, there's a new one that arrives no later, and starts the last dock's work no later, with or without `sleep_in`.
- Before any sleeping in, no dock's work starts later than in a valid old itinerary, unless the new one arrives earlier or has fewer stops. The new one takes the old one's stops in just the ties that would break this, and is otherwise the one that the search found.
- If both are valid, the docks that are listed as later are exactly those whose work starts later in the new one, each once, in route order and by the right number of minutes. Otherwise none is listed.
- No driving margin in a valid itinerary is past a limit. A margin's minutes, and the limit that it names, are only tested.
- Every file of notes on the command line is read. Each lot after the start is full in just the hours that its notes give, from all of those files.
- If the trip has a day, a note counts on the days that it names. If it has none, every note counts every day, and no dock's hours have days.
- The log is in order, and counts every minute exactly once, as what the truck is doing in that minute. Its totals for driving, working, waiting and resting are the itinerary's. The place that an entry names, and marking it as a restart, are only tested.
- Files that are refused as bad input give exit code 2, and no plan. Any other trip is planned, so long as Python starts.
- Once a trip has been planned, the command writes the whole report, and exits with 0 if there's a new plan and 1 if there isn't. If writing fails it exits with 3, unless a closed pipe has already ended it.

### Only tested
- **Reading the files is only tested.** That covers the limits, the route, the hours, the days and `sleep_in`, which names match, and what counts as bad input. A note that's lost in reading doesn't keep a plan out of its lot. The tests use examples of good and bad input, damaged trip files, 192,000 files of notes with ditto marks and other stray quotes, periods in every cell and at every hour, and names with each of Unicode's punctuation marks, letters, digits and symbols. The audit below tries it too.
- **Printing the plans is only tested.** An audit, test/audit.py, works out each line of the logs, margins, totals, faults and verdict from the rules and the new plan's stops. It checks the built program on 1,000 random trips, of which 400 have days or a weekly limit, on 300 more that sleep in, on 200 where plans often tie, and on two routes of 2,000 places, with the notes spread over three files. The reports in test/reports are also compared in full.
- **The Python planner and the call to it are only tested.** The audit finds the old plan's stops by itself, and another script swaps planners that fail, crash or hang into the built program.
- **Finishing without a panic and in good time is only tested.** test/long_week.py checks that six routes of 100 places with days and a weekly limit each take a few seconds at most.
- **That an impossible trip names the first place that can't be reached is only tested,** on examples.

The search is also compared with a model that tries every stay, in case the proved rules were misstated. That uses 1,000 long trips in steps of two hours, and 1,000 short ones in steps of a minute. As many again have days, a weekly limit or both. Sleeping in is compared with a model that drives the trip again with each longer stay, on 2,000 trips of those kinds.

## Working on it
`stet test` runs the tests in src/. A change has to pass `stet prove --thorough`, and then `stet test --thorough --scripts`, which also runs the scripts in test/ on the built program. [SPEC.md](SPEC.md) is the owner's brief, and [NOTES.md](NOTES.md) has the rules that must always hold and the fine print that isn't here.

| For | Look in src/ at |
|-|-|
| The command | main.stet |
| Reading the files | trip_file.stet, notes_file.stet, lot_names.stet and lot_notes.stet |
| Times and repeating hours | units.stet, periods.stet, time_text.stet and period_text.stet |
| A trip, its duty clock and an itinerary | trip.stet, duty.stet and itinerary.stet |
| Finding and choosing the plans | search.stet, old_planner.stet, comparison.stet and sleep_in.stet |
| Printing them | report.stet, logbook.stet and margins.stet |
| The terms of the proofs | safety.stet, moves.stet and the files that end in _proof.stet |

The spec functions, the slow model in src/model.tests and the audit repeat some of the program's logic on purpose. Keep them apart from the code that they check, or one slip would change both.
