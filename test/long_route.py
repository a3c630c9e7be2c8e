#!/usr/bin/env python3
"""Plans a route of 2,000 places with the built program, and audits both plans."""
import random

from audit import Driver, Limits, Period, Place, Trip, audit

rng = random.Random(1)
route = [Place("Yard", 0, [])]
for position in range(1, 2001):
    name, drive = f"Place {position}", rng.randint(1, 40)
    if position % 100 == 0:
        hours = [Period(6 * 60, 14 * 60)]
        route.append(Place(name, drive, hours, is_dock=True, work=60, max_wait=60))
    else:
        full = rng.randint(16 * 60, 21 * 60), rng.randint(4 * 60, 8 * 60)
        route.append(Place(name, drive, [Period(*full)]))

limits = Limits(11 * 60, 14 * 60, 8 * 60, break_length=30, rest_length=10 * 60)
printed = audit(Trip(Driver(9 * 60), limits, route), rng)
assert printed.count("Arrives at Place 2000") == 2, "a plan is missing"
