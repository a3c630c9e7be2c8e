OLD PLAN
NOT VALID: it waits at Sidney for longer than that dock allows.
Arrives at Sidney on day 2 Sat 07:00. Work starts on day 4 Mon 06:00.

From               For  Doing
day 1 Fri 09:00   7:00  driving to Cedar
day 1 Fri 16:00  10:00  resting at Cedar
day 2 Sat 02:00   5:00  driving to Sidney
day 2 Sat 07:00  47:00  waiting at Sidney
day 4 Mon 06:00   1:30  working at Sidney

Stop    Arrives          Driving margin                    Margin at the stop
Cedar   day 1 Fri 16:00  1:00 to the limit between breaks  lot fills in 2:00
Sidney  day 2 Sat 07:00  3:00 to the limit between breaks  dock opens in 47:00

In all: 12:00 driving + 1:30 working + 47:00 waiting + 10:00 resting = 70:30

NEW PLAN
Arrives at Sidney on day 4 Mon 05:00. Work starts on day 4 Mon 06:00.

From               For  Doing
day 1 Fri 09:00   7:00  driving to Cedar
day 1 Fri 16:00  56:00  resting at Cedar
day 4 Mon 00:00   5:00  driving to Sidney
day 4 Mon 05:00   1:00  waiting at Sidney
day 4 Mon 06:00   1:30  working at Sidney

Stop    Arrives          Driving margin                    Margin at the stop
Cedar   day 1 Fri 16:00  1:00 to the limit between breaks  lot fills in 2:00
Sidney  day 4 Mon 05:00  3:00 to the limit between breaks  dock opens in 1:00

In all: 12:00 driving + 1:30 working + 1:00 waiting + 56:00 resting = 70:30

Only the new plan is valid.
