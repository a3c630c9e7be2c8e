#!/usr/bin/env python3
"""Plans routes of 100 places with days and a weekly limit, and audits both plans.

Each should take a few seconds at most. They take about one, so the limit leaves room for a slow
machine. It's on the processor's time, which other work on the machine doesn't add to.
"""
import os
import random

from audit import WEEK, Driver, Limits, Trip, audit
from trip_makers import long_route

MOST_SECONDS = 5

for longest_drive in (20, 90, 180):
    for dock_spacing in (5, 100):
        rng = random.Random(1)
        route = long_route(
            rng, 100, longest_drive, dock_spacing, lambda: rng.choice([None, 60]), has_days=True
        )
        limits = Limits(11 * 60, 14 * 60, 8 * 60, 30, 10 * 60, 70 * 60, restart_length=34 * 60)
        driver = Driver(rng.randrange(WEEK), since_restart=60 * 60)
        before = os.times().children_user
        printed = audit(Trip(driver, limits, route, has_weekday=True), rng)
        seconds = os.times().children_user - before
        assert " (restart)" in printed.split("NEW PLAN")[1], "the new plan has no restart"
        assert seconds < MOST_SECONDS, f"it took {seconds:.1f} s"
