OLD PLAN
NOT VALID: it parks at Big Oak when that's listed as full.
Arrives at Sidney on day 1 22:30. Work starts on day 2 06:00.

From          For  Doing
day 1 12:00  8:00  driving to Big Oak
day 1 20:00  0:30  resting at Big Oak
day 1 20:30  2:00  driving to Sidney
day 1 22:30  7:30  waiting at Sidney
day 2 06:00  1:00  working at Sidney

Stop     Arrives      Driving margin                    Margin at the stop
Big Oak  day 1 20:00  0:00 to the limit between breaks  lot is FULL
Sidney   day 1 22:30  1:00 to the driving limit         dock opens in 7:30

In all: 10:00 driving + 1:00 working + 7:30 waiting + 0:30 resting = 19:00

NEW PLAN
Arrives at Sidney on day 2 06:00. Work starts on day 2 06:00.

From          For  Doing
day 1 12:00  7:30  resting at Yard
day 1 19:30  5:00  driving to Cedar
day 2 00:30  0:30  resting at Cedar
day 2 01:00  5:00  driving to Sidney
day 2 06:00  1:00  working at Sidney

Stop    Arrives      Driving margin                    Margin at the stop
Cedar   day 2 00:30  3:00 to the limit between breaks  no notes on this lot
Sidney  day 2 06:00  1:00 to the driving limit         dock closes in 6:00

In all: 10:00 driving + 1:00 working + 0:00 waiting + 8:00 resting = 19:00

Only the new plan is valid.
