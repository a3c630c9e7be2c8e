OLD PLAN
NOT VALID: it passes the weekly limit on the way to Big Oak.
Arrives at Sidney Foods on day 2 Sat 10:15. Work starts on day 4 Mon 06:00.

From               For  Doing
day 1 Fri 09:45   7:15  driving to Cedar Rest Area
day 1 Fri 17:00   0:30  resting at Cedar Rest Area
day 1 Fri 17:30   3:15  driving to Big Oak
day 1 Fri 20:45  10:00  resting at Big Oak
day 2 Sat 06:45   3:30  driving to Sidney Foods
day 2 Sat 10:15  43:45  waiting at Sidney Foods
day 4 Mon 06:00   1:30  working at Sidney Foods

Stop             Arrives          Driving margin                    Margin at the stop
Cedar Rest Area  day 1 Fri 17:00  0:45 to the limit between breaks  lot fills in 49:00
Big Oak          day 1 Fri 20:45  2:30 past the weekly limit        lot is FULL
Sidney Foods     day 2 Sat 10:15  6:00 past the weekly limit        dock opens in 43:45

In all: 14:00 driving + 1:30 working + 43:45 waiting + 10:30 resting = 69:45

NEW PLAN
Arrives at Sidney Foods on day 4 Mon 05:00. Work starts on day 4 Mon 06:00.

From               For  Doing
day 1 Fri 09:45   7:15  driving to Cedar Rest Area
day 1 Fri 17:00  53:15  resting at Cedar Rest Area (restart)
day 3 Sun 22:15   6:45  driving to Sidney Foods
day 4 Mon 05:00   1:00  waiting at Sidney Foods
day 4 Mon 06:00   1:30  working at Sidney Foods

Stop             Arrives          Driving margin                    Margin at the stop
Cedar Rest Area  day 1 Fri 17:00  0:45 to the limit between breaks  lot fills in 49:00
Sidney Foods     day 4 Mon 05:00  1:15 to the limit between breaks  dock opens in 1:00

In all: 14:00 driving + 1:30 working + 1:00 waiting + 53:15 resting = 69:45

Only the new plan is valid.
