OLD PLAN
NOT VALID: it parks at Big Oak when that's listed as full.
Arrives at Sidney on day 3 08:00. Work starts on day 3 12:00.

From           For  Doing
day 1 09:45   7:15  driving to Cedar
day 1 17:00   0:30  resting at Cedar
day 1 17:30   3:15  driving to Big Oak
day 1 20:45  10:00  resting at Big Oak
day 2 06:45   4:45  driving to Elm
day 2 11:30   0:30  resting at Elm
day 2 12:00   6:00  driving to Pine
day 2 18:00  10:00  resting at Pine
day 3 04:00   4:00  driving to Sidney
day 3 08:00   4:00  waiting at Sidney
day 3 12:00   1:30  working at Sidney

Stop     Arrives      Driving margin                    Margin at the stop
Cedar    day 1 17:00  0:45 to the limit between breaks  lot fills in 1:00
Big Oak  day 1 20:45  0:30 to the driving limit         lot is FULL
Elm      day 2 11:30  3:15 to the limit between breaks  no notes on this lot
Pine     day 2 18:00  0:15 to the driving limit         no notes on this lot
Sidney   day 3 08:00  4:00 to the limit between breaks  dock opens in 4:00

In all: 25:15 driving + 1:30 working + 4:00 waiting + 21:00 resting = 51:45

NEW PLAN
Arrives at Sidney on day 3 12:00. Work starts on day 3 12:00.

From           For  Doing
day 1 09:45   7:15  driving to Cedar
day 1 17:00  10:00  resting at Cedar
day 2 03:00   8:00  driving to Elm
day 2 11:00  14:30  resting at Elm
day 3 01:30   6:00  driving to Pine
day 3 07:30   0:30  resting at Pine
day 3 08:00   4:00  driving to Sidney
day 3 12:00   1:30  working at Sidney

Stop    Arrives      Driving margin                    Margin at the stop
Cedar   day 1 17:00  0:45 to the limit between breaks  lot fills in 1:00
Elm     day 2 11:00  0:00 to the limit between breaks  no notes on this lot
Pine    day 3 07:30  2:00 to the limit between breaks  no notes on this lot
Sidney  day 3 12:00  1:00 to the driving limit         dock closes in 4:00

In all: 25:15 driving + 1:30 working + 0:00 waiting + 25:00 resting = 51:45

Only the new plan is valid.
