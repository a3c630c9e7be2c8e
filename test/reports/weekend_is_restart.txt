OLD PLAN
NOT VALID: it passes the weekly limit on the way to Mill.
Arrives at Sidney on day 4 Mon 13:00. Work starts on day 4 Mon 13:00.

From               For  Doing
day 1 Fri 14:00   4:00  driving to Cedar
day 1 Fri 18:00  10:00  resting at Cedar
day 2 Sat 04:00   1:00  driving to Mill
day 2 Sat 05:00  50:00  waiting at Mill
day 4 Mon 07:00   2:00  working at Mill
day 4 Mon 09:00   4:00  driving to Sidney
day 4 Mon 13:00   1:30  working at Sidney

Stop    Arrives          Driving margin               Margin at the stop
Cedar   day 1 Fri 18:00  0:00 to the weekly limit     lot fills in 48:00
Mill    day 2 Sat 05:00  1:00 past the weekly limit   dock opens in 50:00
Sidney  day 4 Mon 13:00  57:00 past the weekly limit  dock closes in 3:00

In all: 9:00 driving + 3:30 working + 50:00 waiting + 10:00 resting = 72:30

NEW PLAN
Arrives at Sidney on day 4 Mon 13:00. Work starts on day 4 Mon 13:00.

From               For  Doing
day 1 Fri 14:00   4:00  driving to Cedar
day 1 Fri 18:00  60:00  resting at Cedar (restart)
day 4 Mon 06:00   1:00  driving to Mill
day 4 Mon 07:00   2:00  working at Mill
day 4 Mon 09:00   4:00  driving to Sidney
day 4 Mon 13:00   1:30  working at Sidney

Stop    Arrives          Driving margin                    Margin at the stop
Cedar   day 1 Fri 18:00  0:00 to the weekly limit          lot fills in 48:00
Mill    day 4 Mon 07:00  7:00 to the limit between breaks  dock closes in 13:00
Sidney  day 4 Mon 13:00  3:00 to the limit between breaks  dock closes in 3:00

In all: 9:00 driving + 3:30 working + 0:00 waiting + 60:00 resting = 72:30

Only the new plan is valid.
