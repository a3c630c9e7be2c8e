OLD PLAN
NOT VALID: it parks at Big Oak when that's listed as full.
Arrives at Sidney on day 2 11:15. Work starts on day 2 13:00.

From           For  Doing
day 1 09:45   7:15  driving to Cedar
day 1 17:00   0:30  resting at Cedar
day 1 17:30   3:15  driving to Big Oak
day 1 20:45  10:00  resting at Big Oak
day 2 06:45   1:30  driving to Mill
day 2 08:15   1:00  working at Mill
day 2 09:15   2:00  driving to Sidney
day 2 11:15   1:45  waiting at Sidney
day 2 13:00   1:30  working at Sidney

Stop     Arrives      Driving margin                    Margin at the stop
Cedar    day 1 17:00  0:45 to the limit between breaks  lot fills in 1:00
Big Oak  day 1 20:45  0:30 to the driving limit         lot is FULL
Mill     day 2 08:15  6:30 to the limit between breaks  dock closes in 9:45
Sidney   day 2 11:15  4:30 to the limit between breaks  dock opens in 1:45

In all: 14:00 driving + 2:30 working + 1:45 waiting + 10:30 resting = 28:45

NEW PLAN
Arrives at Sidney on day 2 10:45. Work starts on day 2 13:00.

From           For  Doing
day 1 09:45   7:15  driving to Cedar
day 1 17:00  10:00  resting at Cedar
day 2 03:00   4:45  driving to Mill
day 2 07:45   1:00  working at Mill
day 2 08:45   2:00  driving to Sidney
day 2 10:45   2:15  waiting at Sidney
day 2 13:00   1:30  working at Sidney

Stop    Arrives      Driving margin                    Margin at the stop
Cedar   day 1 17:00  0:45 to the limit between breaks  lot fills in 1:00
Mill    day 2 07:45  3:15 to the limit between breaks  dock closes in 10:15
Sidney  day 2 10:45  1:15 to the limit between breaks  dock opens in 2:15

In all: 14:00 driving + 2:30 working + 2:15 waiting + 10:00 resting = 28:45

Only the new plan is valid.
