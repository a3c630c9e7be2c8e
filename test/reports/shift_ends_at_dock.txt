OLD PLAN
Arrives at Store on day 2 09:00. Work starts on day 2 09:00.

From           For  Doing
day 1 06:00   4:00  driving to Mill
day 1 10:00  10:00  working at Mill
day 1 20:00   1:00  working at Mill annex
day 1 21:00  10:00  resting at Mill yard
day 2 07:00   2:00  driving to Store
day 2 09:00   1:00  working at Store

Stop        Arrives      Driving margin                    Margin at the stop
Mill        day 1 10:00  4:00 to the limit between breaks  dock closes in 8:00
Mill annex  day 1 20:00  0:00 to the shift limit           dock is always open
Mill yard   day 1 21:00  none left under the shift limit   no notes on this lot
Store       day 2 09:00  6:00 to the limit between breaks  dock closes in 9:00

In all: 6:00 driving + 12:00 working + 0:00 waiting + 10:00 resting = 28:00

NEW PLAN
Arrives at Store on day 2 09:00. Work starts on day 2 09:00.

From           For  Doing
day 1 06:00   4:00  driving to Mill
day 1 10:00  10:00  working at Mill
day 1 20:00   1:00  working at Mill annex
day 1 21:00  10:00  resting at Mill yard
day 2 07:00   2:00  driving to Store
day 2 09:00   1:00  working at Store

Stop        Arrives      Driving margin                    Margin at the stop
Mill        day 1 10:00  4:00 to the limit between breaks  dock closes in 8:00
Mill annex  day 1 20:00  0:00 to the shift limit           dock is always open
Mill yard   day 1 21:00  none left under the shift limit   no notes on this lot
Store       day 2 09:00  6:00 to the limit between breaks  dock closes in 9:00

In all: 6:00 driving + 12:00 working + 0:00 waiting + 10:00 resting = 28:00

Both plans are valid, and arrive at the same time.
