OLD PLAN
Arrives at Store on day 1 10:00. Work starts on day 1 10:00.

From          For  Doing
day 1 10:00  1:00  working at Store

Stop   Arrives      Driving margin                            Margin at the stop
Store  day 1 10:00  none left under the limit between breaks  dock closes in 8:00

In all: 0:00 driving + 1:00 working + 0:00 waiting + 0:00 resting = 1:00

NEW PLAN
Arrives at Store on day 1 10:00. Work starts on day 1 10:00.

From          For  Doing
day 1 10:00  1:00  working at Store

Stop   Arrives      Driving margin                            Margin at the stop
Store  day 1 10:00  none left under the limit between breaks  dock closes in 8:00

In all: 0:00 driving + 1:00 working + 0:00 waiting + 0:00 resting = 1:00

Both plans are valid, and arrive at the same time.
