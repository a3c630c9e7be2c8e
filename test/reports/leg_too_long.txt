OLD PLAN
None: it's stranded at Cedar.

NEW PLAN
None: no choice of stops gets to Elm within the limits and the hours.

There's no valid itinerary for this trip.
