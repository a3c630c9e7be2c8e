OLD PLAN
NOT VALID: it parks at Big Oak when that's listed as full.
Arrives at Sidney on day 2 Mon 06:30. Work starts on day 2 Mon 06:30.

From              For  Doing
day 1 Sun 20:00  8:00  driving to Big Oak
day 2 Mon 04:00  0:30  resting at Big Oak
day 2 Mon 04:30  2:00  driving to Sidney
day 2 Mon 06:30  1:00  working at Sidney

Stop     Arrives          Driving margin                    Margin at the stop
Big Oak  day 2 Mon 04:00  0:00 to the limit between breaks  lot is FULL
Sidney   day 2 Mon 06:30  1:00 to the driving limit         dock is always open

In all: 10:00 driving + 1:00 working + 0:00 waiting + 0:30 resting = 11:30

NEW PLAN
Arrives at Sidney on day 2 Mon 06:30. Work starts on day 2 Mon 06:30.

From              For  Doing
day 1 Sun 20:00  5:00  driving to Cedar
day 2 Mon 01:00  0:30  resting at Cedar
day 2 Mon 01:30  5:00  driving to Sidney
day 2 Mon 06:30  1:00  working at Sidney

Stop    Arrives          Driving margin                    Margin at the stop
Cedar   day 2 Mon 01:00  3:00 to the limit between breaks  lot fills in 17:00
Sidney  day 2 Mon 06:30  1:00 to the driving limit         dock is always open

In all: 10:00 driving + 1:00 working + 0:00 waiting + 0:30 resting = 11:30

Only the new plan is valid.
