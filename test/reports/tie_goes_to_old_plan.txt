OLD PLAN
Arrives at Sidney on day 2 15:00. Work starts on day 2 15:00.

From           For  Doing
day 1 08:00   8:00  driving to Cedar
day 1 16:00  10:00  resting at Cedar
day 2 02:00   4:00  driving to Mill
day 2 06:00   1:00  working at Mill
day 2 07:00   0:30  driving to Depot
day 2 07:30   5:30  waiting at Depot
day 2 13:00   1:00  working at Depot
day 2 14:00   1:00  driving to Sidney
day 2 15:00   1:00  working at Sidney

Stop    Arrives      Driving margin                    Margin at the stop
Cedar   day 1 16:00  0:00 to the limit between breaks  no notes on this lot
Mill    day 2 06:00  4:00 to the limit between breaks  dock closes in 4:00
Depot   day 2 07:30  3:30 to the limit between breaks  dock opens in 5:30
Sidney  day 2 15:00  1:00 to the shift limit           dock closes in 3:00

In all: 13:30 driving + 3:00 working + 5:30 waiting + 10:00 resting = 32:00

NEW PLAN
Arrives at Sidney on day 2 15:00. Work starts on day 2 15:00.

From           For  Doing
day 1 08:00   8:00  driving to Cedar
day 1 16:00  10:00  resting at Cedar
day 2 02:00   4:00  driving to Mill
day 2 06:00   1:00  working at Mill
day 2 07:00   0:30  driving to Depot
day 2 07:30   5:30  waiting at Depot
day 2 13:00   1:00  working at Depot
day 2 14:00   1:00  driving to Sidney
day 2 15:00   1:00  working at Sidney

Stop    Arrives      Driving margin                    Margin at the stop
Cedar   day 1 16:00  0:00 to the limit between breaks  no notes on this lot
Mill    day 2 06:00  4:00 to the limit between breaks  dock closes in 4:00
Depot   day 2 07:30  3:30 to the limit between breaks  dock opens in 5:30
Sidney  day 2 15:00  1:00 to the shift limit           dock closes in 3:00

In all: 13:30 driving + 3:00 working + 5:30 waiting + 10:00 resting = 32:00

Both plans are valid, and arrive at the same time.
