OLD PLAN
NOT VALID: it parks at Birch when that's listed as full.
Arrives at Store on day 2 06:30. Work starts on day 2 06:30.

From           For  Doing
day 1 06:00   7:00  driving to Ash
day 1 13:00   0:30  resting at Ash
day 1 13:30   1:00  driving to Mill
day 1 14:30   1:00  working at Mill
day 1 15:30   2:00  driving to Birch
day 1 17:30  10:00  resting at Birch
day 2 03:30   3:00  driving to Store
day 2 06:30   1:00  working at Store

Stop   Arrives      Driving margin                    Margin at the stop
Ash    day 1 13:00  1:00 to the limit between breaks  no notes on this lot
Mill   day 1 14:30  3:00 to the driving limit         dock is always open
Birch  day 1 17:30  1:00 to the driving limit         lot is FULL
Store  day 2 06:30  5:00 to the limit between breaks  dock closes in 5:30

In all: 13:00 driving + 2:00 working + 0:00 waiting + 10:30 resting = 25:30

NEW PLAN
Arrives at Store on day 2 06:00. Work starts on day 2 06:00.

From           For  Doing
day 1 06:00   7:00  driving to Ash
day 1 13:00  10:00  resting at Ash
day 1 23:00   1:00  driving to Mill
day 2 00:00   1:00  working at Mill
day 2 01:00   5:00  driving to Store
day 2 06:00   1:00  working at Store

Stop   Arrives      Driving margin                    Margin at the stop
Ash    day 1 13:00  1:00 to the limit between breaks  no notes on this lot
Mill   day 2 00:00  7:00 to the limit between breaks  dock is always open
Store  day 2 06:00  2:00 to the limit between breaks  dock closes in 6:00

In all: 13:00 driving + 2:00 working + 0:00 waiting + 10:00 resting = 25:00

Only the new plan is valid.
