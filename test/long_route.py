#!/usr/bin/env python3
"""Plans a route of 2,000 places with the built program, and audits both plans."""
import random

from audit import Driver, Limits, Trip, audit
from trip_makers import long_route

rng = random.Random(1)
route = long_route(rng, 2000, longest_drive=40, dock_spacing=100, draw_max_wait=lambda: 60)
limits = Limits(11 * 60, 14 * 60, 8 * 60, break_length=30, rest_length=10 * 60)
printed = audit(Trip(Driver(9 * 60), limits, route), rng)
assert printed.count("Arrives at Place 2000") == 2, "a plan is missing"
