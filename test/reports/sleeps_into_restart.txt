OLD PLAN
NOT VALID: it parks at Big Oak when that's listed as full.
Arrives at Sidney on day 2 Sat 10:15. Work starts on day 4 Mon 06:00.

From               For  Doing
day 1 Fri 09:45   7:15  driving to Cedar
day 1 Fri 17:00   0:30  resting at Cedar
day 1 Fri 17:30   3:15  driving to Big Oak
day 1 Fri 20:45  10:00  resting at Big Oak
day 2 Sat 06:45   3:30  driving to Sidney
day 2 Sat 10:15  43:45  waiting at Sidney
day 4 Mon 06:00   1:30  working at Sidney

Stop     Arrives          Driving margin                    Margin at the stop
Cedar    day 1 Fri 17:00  0:45 to the limit between breaks  lot fills in 49:00
Big Oak  day 1 Fri 20:45  0:30 to the driving limit         lot is FULL
Sidney   day 2 Sat 10:15  4:30 to the limit between breaks  dock opens in 43:45

In all: 14:00 driving + 1:30 working + 43:45 waiting + 10:30 resting = 69:45

NEW PLAN
Arrives at Sidney on day 4 Mon 06:00. Work starts on day 4 Mon 06:00.

From               For  Doing
day 1 Fri 09:45   7:15  driving to Cedar
day 1 Fri 17:00  54:15  resting at Cedar (restart)
day 3 Sun 23:15   6:45  driving to Sidney
day 4 Mon 06:00   1:30  working at Sidney

Stop    Arrives          Driving margin                    Margin at the stop
Cedar   day 1 Fri 17:00  0:45 to the limit between breaks  lot fills in 49:00
Sidney  day 4 Mon 06:00  1:15 to the limit between breaks  dock closes in 4:00

In all: 14:00 driving + 1:30 working + 0:00 waiting + 54:15 resting = 69:45

Only the new plan is valid.
