OLD PLAN
None: it's stranded at Yard.

NEW PLAN
Arrives at Sidney on day 2 04:00. Work starts on day 2 04:00.

From           For  Doing
day 1 00:00  24:00  resting at Yard
day 2 00:00   1:00  driving to Mill
day 2 01:00   1:00  working at Mill
day 2 02:00   2:00  driving to Sidney
day 2 04:00   1:00  working at Sidney

Stop    Arrives      Driving margin           Margin at the stop
Mill    day 2 01:00  3:00 to the shift limit  dock closes in 1:00
Sidney  day 2 04:00  0:00 to the shift limit  dock is always open

In all: 3:00 driving + 2:00 working + 0:00 waiting + 24:00 resting = 29:00

Only the new plan is valid.
