OLD PLAN
Arrives at Sidney on day 2 10:15. Work starts on day 2 13:00.

From           For  Doing
day 1 09:45   7:15  driving to Cedar
day 1 17:00   0:30  resting at Cedar
day 1 17:30   3:15  driving to Big Oak
day 1 20:45  10:00  resting at Big Oak
day 2 06:45   3:30  driving to Sidney
day 2 10:15   2:45  waiting at Sidney
day 2 13:00   1:30  working at Sidney

Stop     Arrives      Driving margin                    Margin at the stop
Cedar    day 1 17:00  0:45 to the limit between breaks  no notes on this lot
Big Oak  day 1 20:45  0:30 to the driving limit         no notes on this lot
Sidney   day 2 10:15  4:30 to the limit between breaks  dock opens in 2:45

In all: 14:00 driving + 1:30 working + 2:45 waiting + 10:30 resting = 28:45

NEW PLAN
Arrives at Sidney on day 2 10:15. Work starts on day 2 13:00.

From           For  Doing
day 1 09:45   7:15  driving to Cedar
day 1 17:00  10:30  resting at Cedar
day 2 03:30   6:45  driving to Sidney
day 2 10:15   2:45  waiting at Sidney
day 2 13:00   1:30  working at Sidney

Stop    Arrives      Driving margin                    Margin at the stop
Cedar   day 1 17:00  0:45 to the limit between breaks  no notes on this lot
Sidney  day 2 10:15  1:15 to the limit between breaks  dock opens in 2:45

In all: 14:00 driving + 1:30 working + 2:45 waiting + 10:30 resting = 28:45

Both plans are valid, and arrive at the same time.
