OLD PLAN
NOT VALID: it passes the weekly limit on the way to Sidney.
Arrives at Sidney on day 1 16:00. Work starts on day 1 16:00.

From          For  Doing
day 1 05:00  1:00  driving to Mill
day 1 06:00  3:00  waiting at Mill
day 1 09:00  2:00  working at Mill
day 1 11:00  5:00  driving to Sidney
day 1 16:00  1:30  working at Sidney

Stop    Arrives      Driving margin                    Margin at the stop
Mill    day 1 06:00  7:00 to the limit between breaks  dock opens in 3:00
Sidney  day 1 16:00  3:00 past the weekly limit        dock closes in 2:00

In all: 6:00 driving + 3:30 working + 3:00 waiting + 0:00 resting = 12:30

NEW PLAN
Arrives at Sidney on day 1 16:00. Work starts on day 1 16:00.

From          For  Doing
day 1 05:00  3:00  resting at Yard
day 1 08:00  1:00  driving to Mill
day 1 09:00  2:00  working at Mill
day 1 11:00  5:00  driving to Sidney
day 1 16:00  1:30  working at Sidney

Stop    Arrives      Driving margin                    Margin at the stop
Mill    day 1 09:00  7:00 to the limit between breaks  dock closes in 8:00
Sidney  day 1 16:00  0:00 to the weekly limit          dock closes in 2:00

In all: 6:00 driving + 3:30 working + 0:00 waiting + 3:00 resting = 12:30

Only the new plan is valid.
