OLD PLAN
Arrives at Sidney on day 2 10:15. Work starts on day 2 10:15.

From           For  Doing
day 1 09:45   7:15  driving to Cedar
day 1 17:00   0:30  resting at Cedar
day 1 17:30   3:15  driving to Big Oak
day 1 20:45  10:00  resting at Big Oak
day 2 06:45   3:30  driving to Sidney
day 2 10:15   1:30  working at Sidney

Stop     Arrives      Driving margin                    Margin at the stop
Cedar    day 1 17:00  0:45 to the limit between breaks  no notes on this lot
Big Oak  day 1 20:45  0:30 to the driving limit         no notes on this lot
Sidney   day 2 10:15  4:30 to the limit between breaks  dock closes in 6:45

In all: 14:00 driving + 1:30 working + 0:00 waiting + 10:30 resting = 26:00

NEW PLAN
Arrives at Sidney on day 2 10:05. Work starts on day 2 10:05.

From           For  Doing
day 1 09:45   7:15  driving to Cedar
day 1 17:00  10:20  resting at Cedar
day 2 03:20   6:45  driving to Sidney
day 2 10:05   1:30  working at Sidney

Stop    Arrives      Driving margin                    Margin at the stop
Cedar   day 1 17:00  0:45 to the limit between breaks  no notes on this lot
Sidney  day 2 10:05  1:15 to the limit between breaks  dock closes in 6:55

In all: 14:00 driving + 1:30 working + 0:00 waiting + 10:20 resting = 25:50

Both plans are valid. The new one arrives 0:10 earlier.
