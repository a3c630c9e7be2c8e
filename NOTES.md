# Notes

## Open questions about the spec
- **Should `4:00-2:00` in another column of the notes stop the run?** A cell is refused if it's just a period "as `full` would read it", and `full` refuses this one as 12-hour times. It stops the run too, since ignoring it could lose a note.

## Rules that must always hold
1. A plan never has me drive past the limits that I gave, or cut a break, a rest or a restart short.
2. A plan never has me pull into a lot while it's listed as full, on that day at that hour.
3. Every minute of the trip is counted once, as driving, working, waiting or resting.
4. I never arrive at the last dock later than I would by a valid old itinerary, even if I sleep in.
5. A plan drives the whole route in order, and starts each dock's work while that dock is open, on that day at that hour.
6. If there's a way to make the trip within these rules, I get the one that arrives first. If I ask to sleep in, I get that one with at most one stay made longer.
7. A note counts for a lot whenever their names differ only in case, spacing or punctuation. Names that have matched before still match, unless nothing is left of them. A note with such a lot stops the run.
8. When both plans are valid, I'm told of every dock whose work the new one starts later, even by a minute, and of no other.
9. A valid plan never says that I'm past a limit.
10. No plan has me drive with more than my weekly limit on duty since my last restart.
11. A trip with no weekly limit, and no days in it or its notes, gets the answer that it would get if the program had neither, as fast.
12. Sleeping in never changes when work starts at any dock.
13. A trip that doesn't ask to sleep in gets the answer that it would get if it couldn't, as fast.
14. Each line of notes under the header is blank or is read as one note, or else the run stops.
15. Before any sleeping in, no dock is served later than in a valid old itinerary, unless the new one arrives earlier or has fewer stops.

## Other rules that a user would notice
- A truck that got into a lot before it filled may stay through the full hours. Any truck may drive past a full lot.
- A plan may leave later than `departs`. That time is logged as resting, and doesn't begin a rested driver's shift.
- Rest that was taken before `departs` doesn't count toward a break, a rest or a restart, and stops at two lots never add up to one.
- A plan may park for less than a break, if that's the best way to time a lot or a dock. Such a stop resets no clock.
- Only driving can break a limit. Waiting and working may run past the end of a shift. At a place that's 0:00 from the one before, a driver who is over a limit has "none left under" it, in either plan. Exactly at the limit, the margin is still "0:00 to" it.
- A truck leaves a dock as soon as the work is done. To allow sleeping there, list a lot 0:00 away from it.
- `used` gives `shift`, `driving` and `driving_since_break` all together, or none of them beside `weekly`. `used.weekly` may be less than `used.shift`, or already past the limit.
- Every stay of `restart_length` is marked as a restart, even one that the week didn't need. Without a weekly limit, none is.
- When limits tie for a margin or a fault, the first of these is named: driving, shift, between breaks, weekly.
- One space follows a day or a range of days. A range may run past Sunday, as `Fri-Mon` does. `Mon-Sun` still counts as having days.
- `day 1` is the day of `departs`, whichever weekday that is.
- Among plans that arrive first, one with the fewest stops is chosen, and leaving late counts as a stop. A margin may be 0:00. Sleeping in starts from that plan, even if another would let me sleep longer.
- `sleep_in` moves the wait at the last dock into the last stay of `rest_length` or longer. With no such stay it moves it to the start, unless my shift has begun, which is when `used.shift` is more than 0:00. Nothing moves if there's another dock between that place and the last one.
- Sleeping in makes the stops after it later too. It takes the longest delay at which each of their lots has room, even if a shorter one would find a lot full. The rest of the wait stays at the gate.
- `"sleep_in": null` is bad input, like any other value but `true` and `false`.
- Punctuation in a lot's name is every character that Unicode calls so, and these look-alikes: ʻ, ʼ, ´ and the backtick, the minus sign, and the combining overline and double underline. A lot on the route may have a name that's all punctuation, but no note can then name it.
- Invisible characters and the style of a letter or a digit don't count either, so "⑴" is "1". Accents do. Case follows Unicode's default rules, so the Turkish İ and ı aren't i.
- Names are printed as the trip gives them. Notes on lots that aren't on the route are ignored. So are other columns, unless a cell is just a period.
- A note that can't be read, or an unknown field in the trip, stops the run. A line of nothing but commas, which is how a spreadsheet saves an empty row, counts as blank.
- If the old planner is stranded, raises an error, crashes, runs out of time or gives stops that aren't whole minutes along the route, the output says so and the new plan is still printed.

### The owner's decisions
- **An old itinerary that breaks a rule is still printed,** for comparison, marked NOT VALID with its first fault. It's never offered as the plan.
- **The old planner is python/last_lot.py,** which was written from the spec's description, since the truckers' code wasn't supplied. To use the real one, change the glue in src/old_planner.py.
- **The old planner gets 10 seconds.** It gets each dock's hours with the days left off, and isn't told of the weekly limit. Its stops are followed through the real week, and judged as the new plan's are.
- **Arrival is at the last dock's gate.** An earlier arrival never makes the unloading later. A dock's `max_wait` keeps a plan from spending the night at its gate.
- **The docks before the last don't count as arrivals,** and have no due dates. A plan may serve one later than a valid old itinerary does, even a day later, if that makes the last arrival earlier or saves a stop. A line under the verdict says so.
- **A tie never puts off a delivery that a valid old itinerary makes sooner.** If that one arrives at the same time with as many stops, and the plan that was found would start any dock's work later, the new plan takes the old one's stops. That's judged before any sleeping in. No other tie looks at the earlier docks.
- **Sleeping in never arrives later than a valid old plan.** When that plan waits at the last gate too, I sleep in only until I'd arrive with it, which may be not at all.
- **A note that matches no lot on the route is ignored without a word,** since pooled notes cover other routes too. So is a misspelled one, such as "Lowe's" for "Love's", and a plan may then park at that lot while it's full.
- **A note is one line.** A cell that holds a line break, LF or CR, stops the run, even if it's an honest remark. A quoted cell on one line may hold commas and quotes.
- **A period that looks like 12-hour times stops the run.** That's one that starts before 13:00, runs past midnight, and writes its end's hour with one digit, as `8:00-5:00` does.
- **A plan may rest at the start whatever the notes say,** since the truck already has its space there.
- **A plan keeps no cushion,** so it may pull into a lot in the minute that it clears. The margin then says how long until the lot fills again, and not that a minute earlier it was full.
- **The only limits** are driving in a shift, the shift's length, driving between breaks, a break's length, a rest's length and, if it's given, the weekly limit with a restart's length. A rest can't be split.
- **Driving, working and waiting at a dock use up the week, and only a restart gives it back.** That's one stay of `restart_length` or longer, at the start or at a lot.
- **Time at a dock isn't a break.** Only time parked at the start or at a lot counts.
- **Every week has the same hours,** and every time is on one clock that never changes. A period holds on the days that it names, which are those on which it starts, or else every day.
- **When `departs` has no day,** a note with days counts every day, and a dock with days is bad input.
