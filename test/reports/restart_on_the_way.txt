OLD PLAN
NOT VALID: it parks at Cedar when that's listed as full.
Arrives at Sidney on day 2 09:30. Work starts on day 2 09:30.

From           For  Doing
day 1 06:00   7:00  driving to Cedar
day 1 13:00   0:30  resting at Cedar
day 1 13:30   3:00  driving to Big Oak
day 1 16:30  10:00  resting at Big Oak
day 2 02:30   7:00  driving to Sidney
day 2 09:30   1:00  working at Sidney

Stop     Arrives      Driving margin                    Margin at the stop
Cedar    day 1 13:00  1:00 to the limit between breaks  lot is FULL
Big Oak  day 1 16:30  0:00 to the weekly limit          lot fills in 1:30
Sidney   day 2 09:30  7:00 past the weekly limit        dock is always open

In all: 17:00 driving + 1:00 working + 0:00 waiting + 10:30 resting = 28:30

NEW PLAN
Arrives at Sidney on day 3 18:30. Work starts on day 3 18:30.

From           For  Doing
day 1 06:00   9:00  resting at Yard
day 1 15:00   7:00  driving to Cedar
day 1 22:00  34:00  resting at Cedar (restart)
day 3 08:00   3:00  driving to Big Oak
day 3 11:00   0:30  resting at Big Oak
day 3 11:30   7:00  driving to Sidney
day 3 18:30   1:00  working at Sidney

Stop     Arrives      Driving margin                    Margin at the stop
Cedar    day 1 22:00  1:00 to the limit between breaks  lot fills in 14:00
Big Oak  day 3 11:00  5:00 to the limit between breaks  lot fills in 7:00
Sidney   day 3 18:30  1:00 to the driving limit         dock is always open

In all: 17:00 driving + 1:00 working + 0:00 waiting + 43:30 resting = 61:30

Only the new plan is valid.
