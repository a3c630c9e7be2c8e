OLD PLAN
Arrives at Sidney on day 2 Sat 10:15. Work starts on day 2 Sat 10:15.

From               For  Doing
day 1 Fri 09:45   7:15  driving to Cedar
day 1 Fri 17:00   0:30  resting at Cedar
day 1 Fri 17:30   3:15  driving to Big Oak
day 1 Fri 20:45  10:00  resting at Big Oak
day 2 Sat 06:45   3:30  driving to Sidney
day 2 Sat 10:15   1:30  working at Sidney

Stop     Arrives          Driving margin                    Margin at the stop
Cedar    day 1 Fri 17:00  0:45 to the limit between breaks  lot fills in 49:00
Big Oak  day 1 Fri 20:45  0:30 to the driving limit         lot fills in 45:45
Sidney   day 2 Sat 10:15  4:30 to the limit between breaks  dock closes in 1:45

In all: 14:00 driving + 1:30 working + 0:00 waiting + 10:30 resting = 26:00

NEW PLAN
Arrives at Sidney on day 2 Sat 09:45. Work starts on day 2 Sat 09:45.

From               For  Doing
day 1 Fri 09:45   7:15  driving to Cedar
day 1 Fri 17:00  10:00  resting at Cedar
day 2 Sat 03:00   6:45  driving to Sidney
day 2 Sat 09:45   1:30  working at Sidney

Stop    Arrives          Driving margin                    Margin at the stop
Cedar   day 1 Fri 17:00  0:45 to the limit between breaks  lot fills in 49:00
Sidney  day 2 Sat 09:45  1:15 to the limit between breaks  dock closes in 2:15

In all: 14:00 driving + 1:30 working + 0:00 waiting + 10:00 resting = 25:30

Both plans are valid. The new one arrives 0:30 earlier.
