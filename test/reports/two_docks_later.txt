OLD PLAN
Arrives at Store on day 2 07:30. Work starts on day 2 07:30.

From           For  Doing
day 1 05:00   1:00  driving to Shipper
day 1 06:00   1:00  working at Shipper
day 1 07:00   6:00  driving to Ash
day 1 13:00   0:30  resting at Ash
day 1 13:30   1:00  driving to Mill
day 1 14:30   1:00  working at Mill
day 1 15:30   1:00  driving to Cannery
day 1 16:30   1:00  working at Cannery
day 1 17:30   1:00  driving to Birch
day 1 18:30  10:00  resting at Birch
day 2 04:30   3:00  driving to Store
day 2 07:30   1:00  working at Store

Stop     Arrives      Driving margin                    Margin at the stop
Shipper  day 1 06:00  7:00 to the limit between breaks  dock closes in 6:00
Ash      day 1 13:00  1:00 to the limit between breaks  no notes on this lot
Mill     day 1 14:30  3:00 to the driving limit         dock closes in 1:30
Cannery  day 1 16:30  2:00 to the driving limit         dock is always open
Birch    day 1 18:30  0:30 to the shift limit           no notes on this lot
Store    day 2 07:30  5:00 to the limit between breaks  dock closes in 4:30

In all: 13:00 driving + 4:00 working + 0:00 waiting + 10:30 resting = 27:30

NEW PLAN
Arrives at Store on day 2 07:30. Work starts on day 2 07:30.

From           For  Doing
day 1 05:00   1:00  driving to Shipper
day 1 06:00   1:00  working at Shipper
day 1 07:00   6:00  driving to Ash
day 1 13:00  10:30  resting at Ash
day 1 23:30   1:00  driving to Mill
day 2 00:30   1:00  working at Mill
day 2 01:30   1:00  driving to Cannery
day 2 02:30   1:00  working at Cannery
day 2 03:30   4:00  driving to Store
day 2 07:30   1:00  working at Store

Stop     Arrives      Driving margin                    Margin at the stop
Shipper  day 1 06:00  7:00 to the limit between breaks  dock closes in 6:00
Ash      day 1 13:00  1:00 to the limit between breaks  no notes on this lot
Mill     day 2 00:30  7:00 to the limit between breaks  dock closes in 15:30
Cannery  day 2 02:30  6:00 to the limit between breaks  dock is always open
Store    day 2 07:30  2:00 to the limit between breaks  dock closes in 4:30

In all: 13:00 driving + 4:00 working + 0:00 waiting + 10:30 resting = 27:30

Both plans are valid, and arrive at the same time.
The new plan starts work at Mill 10:00 later than the old one.
The new plan starts work at Cannery 10:00 later than the old one.
