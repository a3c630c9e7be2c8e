OLD PLAN
Arrives at Sidney Foods on day 2 08:00. Work starts on day 2 08:00.

From           For  Doing
day 1 09:00  10:00  driving to Love's #12
day 1 19:00  10:00  resting at Love's #12
day 2 05:00   3:00  driving to Sidney Foods
day 2 08:00   1:30  working at Sidney Foods

Stop          Arrives      Driving margin             Margin at the stop
Love's #12    day 1 19:00  1:00 to the driving limit  no notes on this lot
Sidney Foods  day 2 08:00  8:00 to the driving limit  dock closes in 4:00

In all: 13:00 driving + 1:30 working + 0:00 waiting + 10:00 resting = 24:30

NEW PLAN
Arrives at Sidney Foods on day 2 08:00. Work starts on day 2 08:00.

From           For  Doing
day 1 09:00  10:00  driving to Love's #12
day 1 19:00  10:00  resting at Love's #12
day 2 05:00   3:00  driving to Sidney Foods
day 2 08:00   1:30  working at Sidney Foods

Stop          Arrives      Driving margin             Margin at the stop
Love's #12    day 1 19:00  1:00 to the driving limit  no notes on this lot
Sidney Foods  day 2 08:00  8:00 to the driving limit  dock closes in 4:00

In all: 13:00 driving + 1:30 working + 0:00 waiting + 10:00 resting = 24:30

Both plans are valid, and arrive at the same time.
