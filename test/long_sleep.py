#!/usr/bin/env python3
"""Sleeps in on a route of 2,000 places with a break at nearly every one, and audits both plans.

The last lot is about to fill for most of a day, so all but the shortest delays are ruled out. The
old plan parks at a full lot, and so sets no deadline.
"""
import random

from audit import DAY, Driver, Limits, Period, Place, Trip, audit

HOUR = 60
route = [Place("Yard", 0, []), Place("Lot 1", 1, []), Place("Lot 2", 0, [Period(0, DAY)])]
route += [Place(f"Lot {position}", 1, []) for position in range(3, 1999)]
route.append(Place("Lot 1999", 1, [Period(18 * HOUR + 45, 18 * HOUR)]))
route.append(Place("Dock", 1, [Period(17 * HOUR, 18 * HOUR)], is_dock=True, work=HOUR))
limits = Limits(100 * HOUR, 100 * HOUR, driving_between_breaks=1, break_length=1, rest_length=600)
printed = audit(Trip(Driver(0), limits, route, sleep_in=True), random.Random(1))
assert "0:09  resting at Yard" in printed, "the driver doesn't leave 0:09 later"
