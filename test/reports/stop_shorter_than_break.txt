OLD PLAN
NOT VALID: it waits at Sidney for longer than that dock allows.
Arrives at Sidney on day 1 07:00. Work starts on day 1 07:10.

From          For  Doing
day 1 06:00  1:00  driving to Sidney
day 1 07:00  0:10  waiting at Sidney
day 1 07:10  1:00  working at Sidney

Stop    Arrives      Driving margin           Margin at the stop
Sidney  day 1 07:00  0:10 to the shift limit  dock opens in 0:10

In all: 1:00 driving + 1:00 working + 0:10 waiting + 0:00 resting = 2:10

NEW PLAN
Arrives at Sidney on day 1 07:10. Work starts on day 1 07:10.

From          For  Doing
day 1 06:00  0:10  resting at Yard
day 1 06:10  1:00  driving to Sidney
day 1 07:10  1:00  working at Sidney

Stop    Arrives      Driving margin           Margin at the stop
Sidney  day 1 07:10  0:00 to the shift limit  dock closes in 0:50

In all: 1:00 driving + 1:00 working + 0:00 waiting + 0:10 resting = 2:10

Only the new plan is valid.
