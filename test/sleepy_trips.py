#!/usr/bin/env python3
"""Audits what the built program prints for 300 random trips on which the driver sleeps in."""
from dataclasses import replace

from audit import Place, audit_all
from trip_makers import by_the_week, random_hours, random_round, random_trip


def sleeping_in(rng, hour):
    return replace(rng.choice([random_trip, random_round, by_the_week])(rng, hour), sleep_in=True)


def sleepy_haul(rng, hour):
    """Breaks are frequent, so there's often one after the last rest, at a lot that may fill."""
    trip = by_the_week(rng, hour)
    last = rng.randint(4, 12)
    lots = [
        Place(f"Lot {at}", rng.randint(hour, 3 * hour), random_hours(rng, rng.randint(0, 2)))
        for at in range(1, last)
    ]
    route = [trip.route[0], *lots, replace(trip.route[-1], drive=2 * hour, max_wait=None)]
    limits = replace(trip.limits, driving_between_breaks=4 * hour)
    return replace(trip, route=route, limits=limits, sleep_in=True)


kinds = [(sleeping_in, 60)] * 100 + [(sleeping_in, 4)] * 50 + [(sleepy_haul, 60)] * 150
phrases = [
    "lot fills in 0:01",
    " (restart)",
    "no valid itinerary",
    "Only the new plan",
    "at the same time",
    "earlier.",
    "later than the old one",
]
audit_all(kinds, phrases)
