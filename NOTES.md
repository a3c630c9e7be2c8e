# Notes

There are no open questions about the spec.

## Rules that must always hold
1. A plan never has me drive past a limit that I gave, the weekly one included, or cut a break, a rest or a restart short. A valid plan never says that I'm past one.
2. A plan never has me pull into a lot while it's listed as full, on that day at that hour.
3. Every minute of the trip is counted once, as driving, working, waiting or resting.
4. A plan drives the whole route in order, and starts each dock's work while that dock is open, on that day at that hour.
5. If there's a way to make the trip within these rules, I get the one that reaches the last dock's gate first. If I ask to sleep in, I get that one with at most one stay made longer, and work starts at every dock when it would have.
6. I never arrive at the last dock later than I would by a valid old itinerary, even if I sleep in.
7. Before any sleeping in, no dock is served later than in a valid old itinerary, unless the new one arrives earlier or has fewer stops. Then it may be even a day later, since the docks before the last have no due dates. A tie that would break this rule goes to the old one's stops, and no other tie looks at those docks.
8. When both plans are valid, I'm told of every dock whose work the new one starts later, even by a minute, and of no other.
9. Each line of notes under the header is blank or is read as one note, or else the run stops.
10. A note counts for a lot whenever their names differ only in case, spacing or punctuation. If nothing else is left of the note's name, the run stops.

## Other rules that a user would notice
These are the ones that neither SPEC.md nor README.md gives. Those in bold are the owner's decisions.

### Stops and limits
- **The only limits are those in the trip's file, and a rest can't be split.**
- **Time at a dock isn't a break.** Only time parked at the start or at a lot counts.
- **A plan may rest at the start whatever the notes say,** since the truck already has its space there.
- **A plan keeps no cushion.** A margin may be 0:00, and a plan may pull into a lot in the minute that it clears. The margin then says how long until the lot fills again, and not that a minute earlier it was full.
- A truck that got into a lot before it filled may stay through the full hours. Any truck may drive past a full lot.
- A plan may leave later than `departs`. That counts as a stop and is logged as resting, and it doesn't begin a rested driver's shift.
- Rest that was taken before `departs` doesn't count toward a break, a rest or a restart, and stops at two lots never add up to one.
- A plan may park for less than a break, if that's the best way to time a lot or a dock. Such a stop resets no clock.
- A truck leaves a dock as soon as the work is done. To allow sleeping there, list a lot 0:00 away from it.
- Sleeping in starts from the plan that's given without it, even if one that ties with it would let me sleep longer. My shift has begun if `used.shift` is more than 0:00.

### The input
- **Every week has the same hours, and the clock never changes.**
- **`4:00-2:00` in another column of the notes stops the run** as any other period there does, though `full` would refuse it as 12-hour times. Ignoring it could lose a note.
- **A note that matches no lot on the route is ignored without a word,** since pooled notes cover other routes too.
- An unknown field in the trip stops the run. So does a note that can't be read, or a heading that two columns of notes share, unless it's blank. A line of nothing but commas, which is how a spreadsheet saves an empty row, counts as blank.
- `used` gives `shift`, `driving` and `driving_since_break` all together, or none of them beside `weekly`. `used.weekly` may be less than `used.shift`, or already past the limit.
- `"sleep_in": null` is bad input, like any other value but `true` and `false`.
- One space follows a day or a range of days. A range may run past Sunday, as `Fri-Mon` does. `Mon-Sun` still counts as having days.
- Punctuation in a lot's name is every character that Unicode calls so, and these look-alikes: ʻ, ʼ, ´ and the backtick, the minus sign, and the combining overline and double underline. A lot on the route may have a name that's all punctuation, but no note can then name it.
- Invisible characters and the style of a letter or a digit don't count either, so "⑴" is "1". Accents do. Case follows Unicode's default rules, so the Turkish İ and ı aren't i.

### The output
- Names are printed as the trip gives them, with any control character replaced.
- Exactly at a limit, the margin is "0:00 to" it, even at a place that's 0:00 from the one before. Past it there, either plan says "none left under" it.
- When limits tie for a margin or a fault, the first of these is named: driving, shift, between breaks, weekly.
- Every stay of `restart_length` is marked as a restart, even one that the week didn't need. Without a weekly limit, none is.

### The old planner
- **The old planner is python/last_lot.py,** which was written from the spec's description, since the truckers' code wasn't supplied. To use the real one, change the glue in src/old_planner.py.
- **The old planner gets 10 seconds,** and its stops are judged by the same rules as the new plan's.
