#!/usr/bin/env python3
"""Audits what the built program prints for 1,000 random trips, timed to the minute.

400 of the first 600 are of ordinary size. The rest are shrunk, so that stops and savings are a few
minutes long. 100 of each size are delivery rounds, which have many docks and usually two valid
plans. The other 400 are of the same kinds, with days, a weekly limit or both.
"""
import random
from dataclasses import replace

from audit import DAY, Driver, Limits, Period, Place, Trip, audit


def random_hours(rng, count):
    starts = [rng.randrange(DAY) for _ in range(count)]
    return [Period(start, (start + rng.randint(1, 12 * 60)) % DAY) for start in starts]


def random_place(rng, position, is_dock, hour):
    drive = 0 if rng.random() < 0.1 else rng.randint(1, 5 * hour)
    if not is_dock:
        return Place(f"Lot {position}", drive, random_hours(rng, rng.randint(0, 3)))
    hours = [Period(0, DAY)] if rng.random() < 0.2 else random_hours(rng, rng.randint(1, 3))
    work = 0 if rng.random() < 0.1 else rng.randint(1, 3 * hour)
    max_wait = rng.choice([None, None, rng.randint(0, 2 * hour)])
    return Place(f"Dock {position}", drive, hours, is_dock, work, max_wait)


def random_trip(rng, hour):
    last = rng.randint(1, 9)
    route = [
        random_place(rng, at, at == last or rng.random() < 0.2, hour) for at in range(1, last + 1)
    ]
    limits = Limits(
        driving=rng.randint(8 * hour, 12 * hour),
        shift=rng.randint(10 * hour, 15 * hour),
        driving_between_breaks=rng.randint(4 * hour, 9 * hour),
        break_length=rng.randint(hour // 4, hour),
        rest_length=rng.randint(8 * hour, 11 * hour),
    )
    driver = Driver(rng.randrange(DAY))
    if rng.random() < 0.5:
        since_break, driven, shift = sorted(rng.randint(1, 12 * hour) for _ in range(3))
        driver = Driver(driver.now, driver.now - shift, driven, since_break)
    return Trip(driver, limits, [Place("Yard", 0, []), *route])


def random_round(rng, hour):
    """No lot fills and no dock limits a wait. Docks may share a name."""
    route = [Place("Yard", 0, [])]
    for at in range(rng.randint(2, 6)):
        hours = random_hours(rng, 2) if rng.random() < 0.3 else [Period(0, DAY)]
        name, work = rng.choice(["Mill", "Store", f"Dock {at}"]), rng.randint(0, hour)
        route.append(Place(f"Lot {at}", rng.randint(0, 3 * hour), []))
        route.append(Place(name, rng.randint(0, 2 * hour), hours, True, work))
    trip = replace(random_trip(rng, hour), route=route)

    # A dock is usually later because a rest took a break's place, so this makes it a minute later.
    if rng.random() < 0.5:
        trip.limits.rest_length = trip.limits.break_length + 1
    return trip


def random_days(rng, period):
    first = rng.randrange(7)
    days = rng.choice([None, (first, first), (first, rng.randrange(7)), (0, 4)])
    return replace(period, days=days)


def by_the_week(rng, hour):
    """The notes may have days even when the trip has none."""
    trip = rng.choice([random_trip, random_trip, random_round])(rng, hour)
    has_weekday, has_limit = rng.choice([(True, False), (False, True), (True, True)])
    driver, limits = trip.driver, trip.limits
    for place in trip.route:
        if has_weekday or not place.is_dock:
            place.hours = [random_days(rng, period) for period in place.hours]
    if has_weekday:
        later = rng.randrange(7) * DAY
        driver.now += later
        if driver.shift_began is not None:
            driver.shift_began += later
    if has_limit:
        limits.weekly = rng.randint(5 * hour, 30 * hour)
        limits.restart_length = limits.rest_length + rng.choice([0, rng.randint(1, 30 * hour)])
        driver.since_restart = driver.driven + rng.choice([0, rng.randint(0, limits.weekly)])
    return replace(trip, has_weekday=has_weekday)


def audit_all(kinds, phrases):
    """Audits a trip of each kind, and fails unless several of them print each phrase."""
    printed = ""
    for seed, (make_trip, hour) in enumerate(kinds):
        rng = random.Random(seed)
        try:
            printed += audit(make_trip(rng, hour), rng)
        except Exception as error:
            error.add_note(f"The seed was {seed}.")
            raise

    for phrase in phrases:
        assert printed.count(phrase) >= 3, f"too few trips print {phrase!r}"


kinds = [(random_trip, 60)] * 300 + [(random_trip, 4)] * 100
kinds += [(random_round, 60)] * 100 + [(random_round, 4)] * 100
kinds += [(by_the_week, 60)] * 300 + [(by_the_week, 4)] * 100

# The trips have to lead to each kind of margin, fault and verdict.
phrases = [
    "to the driving limit",
    "to the shift limit",
    "to the limit between breaks",
    "none left under the driving limit",
    "none left under the shift limit",
    "none left under the limit between breaks",
    "to the weekly limit",
    "past the weekly limit",
    "none left under the weekly limit",
    "passes the weekly limit",
    " (restart)",
    "day 2 Mon",
    "lot fills in",
    "lot is FULL",
    "no notes on this lot",
    "dock opens in",
    "dock closes in",
    "dock is always open",
    "listed as full",
    "longer than that dock allows",
    "stranded",
    "no valid itinerary",
    "Only the new plan",
    "at the same time",
    "earlier.",
    " 0:01 later than the old one",
    "later than the old one.\nThe new plan starts work",
]

if __name__ == "__main__":
    audit_all(kinds, phrases)
