OLD PLAN
NOT VALID: it parks at Elm when that's listed as full.
Arrives at Sidney on day 2 11:00. Work starts on day 2 14:00.

From           For  Doing
day 1 06:00   7:00  driving to Cedar
day 1 13:00   0:30  resting at Cedar
day 1 13:30   2:00  driving to Elm
day 1 15:30  10:00  resting at Elm
day 2 01:30   5:00  driving to Pine
day 2 06:30   0:30  resting at Pine
day 2 07:00   4:00  driving to Sidney
day 2 11:00   3:00  waiting at Sidney
day 2 14:00   1:00  working at Sidney

Stop    Arrives      Driving margin                    Margin at the stop
Cedar   day 1 13:00  1:00 to the limit between breaks  no notes on this lot
Elm     day 1 15:30  2:00 to the driving limit         lot is FULL
Pine    day 2 06:30  3:00 to the limit between breaks  lot fills in 1:30
Sidney  day 2 11:00  2:00 to the driving limit         dock opens in 3:00

In all: 18:00 driving + 1:00 working + 3:00 waiting + 11:00 resting = 33:00

NEW PLAN
Arrives at Sidney on day 2 12:29. Work starts on day 2 14:00.

From           For  Doing
day 1 06:00   7:00  driving to Cedar
day 1 13:00  11:59  resting at Cedar
day 2 00:59   7:00  driving to Pine
day 2 07:59   0:30  resting at Pine
day 2 08:29   4:00  driving to Sidney
day 2 12:29   1:31  waiting at Sidney
day 2 14:00   1:00  working at Sidney

Stop    Arrives      Driving margin                    Margin at the stop
Cedar   day 1 13:00  1:00 to the limit between breaks  no notes on this lot
Pine    day 2 07:59  1:00 to the limit between breaks  lot fills in 0:01
Sidney  day 2 12:29  0:00 to the driving limit         dock opens in 1:31

In all: 18:00 driving + 1:00 working + 1:31 waiting + 12:29 resting = 33:00

Only the new plan is valid.
