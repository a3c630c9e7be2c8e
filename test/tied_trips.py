#!/usr/bin/env python3
"""Audits what the built program prints for 200 random trips on which plans often tie."""
from dataclasses import replace

from audit import Period, Place, audit_all
from trip_makers import random_trip


def slack_round(rng, hour):
    """A late dock makes the truck wait, so the docks before it can be served sooner or later."""
    trip = random_trip(rng, hour)
    route = [trip.route[0]]
    for at in range(rng.randint(1, 2)):
        route.append(Place(f"Lot {at}", rng.randint(4 * hour, 7 * hour), []))
        for name in (f"Mill {at}", f"Depot {at}"):
            opens = rng.randrange(18 * hour)
            hours = [Period(opens, opens + 6 * hour)]
            route.append(Place(name, rng.randint(0, 2 * hour), hours, True, hour))
        route.append(Place(f"Curb {at}", 0, []))
    route.append(Place("Store", rng.randint(1, 6 * hour), [Period(0, 24 * hour)], True, hour))
    limits = replace(trip.limits, shift=14 * hour, driving_between_breaks=8 * hour)
    return replace(trip, route=route, limits=limits, sleep_in=rng.random() < 0.25)


audit_all([(slack_round, 60)] * 200, ["at the same time", "earlier.", "later than the old one"])
