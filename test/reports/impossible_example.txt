OLD PLAN
None: it's stranded at Platte Fuel.

NEW PLAN
None: no choice of stops gets to Big Oak within the limits and the hours.

There's no valid itinerary for this trip.
