OLD PLAN
NOT VALID: it parks at Love's #12 when that's listed as full.
Arrives at Sidney Foods on day 2 08:00. Work starts on day 2 08:00.

From           For  Doing
day 1 09:00  10:00  driving to Love's #12
day 1 19:00  10:00  resting at Love's #12
day 2 05:00   3:00  driving to Sidney Foods
day 2 08:00   1:30  working at Sidney Foods

Stop          Arrives      Driving margin             Margin at the stop
Love's #12    day 1 19:00  1:00 to the driving limit  lot is FULL
Sidney Foods  day 2 08:00  8:00 to the driving limit  dock closes in 4:00

In all: 13:00 driving + 1:30 working + 0:00 waiting + 10:00 resting = 24:30

NEW PLAN
Arrives at Sidney Foods on day 2 08:00. Work starts on day 2 08:00.

From           For  Doing
day 1 09:00   7:00  driving to Cedar Rest Area
day 1 16:00  10:00  resting at Cedar Rest Area
day 2 02:00   6:00  driving to Sidney Foods
day 2 08:00   1:30  working at Sidney Foods

Stop             Arrives      Driving margin             Margin at the stop
Cedar Rest Area  day 1 16:00  4:00 to the driving limit  no notes on this lot
Sidney Foods     day 2 08:00  5:00 to the driving limit  dock closes in 4:00

In all: 13:00 driving + 1:30 working + 0:00 waiting + 10:00 resting = 24:30

Only the new plan is valid.
