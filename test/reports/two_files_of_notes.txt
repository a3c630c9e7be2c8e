OLD PLAN
NOT VALID: it parks at Big Oak when that's listed as full.
Arrives at Sidney on day 2 10:15. Work starts on day 3 06:00.

From           For  Doing
day 1 09:45   7:15  driving to Cedar
day 1 17:00   0:30  resting at Cedar
day 1 17:30   3:15  driving to Big Oak
day 1 20:45  10:00  resting at Big Oak
day 2 06:45   3:30  driving to Sidney
day 2 10:15  19:45  waiting at Sidney
day 3 06:00   1:30  working at Sidney

Stop     Arrives      Driving margin                    Margin at the stop
Cedar    day 1 17:00  0:45 to the limit between breaks  lot fills in 0:20
Big Oak  day 1 20:45  0:30 to the driving limit         lot is FULL
Sidney   day 2 10:15  4:30 to the limit between breaks  dock opens in 19:45

In all: 14:00 driving + 1:30 working + 19:45 waiting + 10:30 resting = 45:45

NEW PLAN
Arrives at Sidney on day 2 09:45. Work starts on day 2 09:45.

From           For  Doing
day 1 09:45   7:15  driving to Cedar
day 1 17:00  10:00  resting at Cedar
day 2 03:00   6:45  driving to Sidney
day 2 09:45   1:30  working at Sidney

Stop    Arrives      Driving margin                    Margin at the stop
Cedar   day 1 17:00  0:45 to the limit between breaks  lot fills in 0:20
Sidney  day 2 09:45  1:15 to the limit between breaks  dock closes in 0:15

In all: 14:00 driving + 1:30 working + 0:00 waiting + 10:00 resting = 25:30

Only the new plan is valid.
