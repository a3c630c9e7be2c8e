#!/usr/bin/env python3
"""Audits what the built program prints for 400 random trips, timed to the minute.

300 are of ordinary size. The rest are shrunk, so that stops and savings are a few minutes long.
"""
import random

from audit import DAY, Driver, Limits, Place, Trip, audit


def random_hours(rng, count):
    starts = [rng.randrange(DAY) for _ in range(count)]
    return [(start, (start + rng.randint(1, 12 * 60)) % DAY) for start in starts]


def random_place(rng, position, is_dock, hour):
    drive = 0 if rng.random() < 0.1 else rng.randint(1, 5 * hour)
    if not is_dock:
        return Place(f"Lot {position}", drive, random_hours(rng, rng.randint(0, 3)))
    hours = [(0, DAY)] if rng.random() < 0.2 else random_hours(rng, rng.randint(1, 3))
    work = 0 if rng.random() < 0.1 else rng.randint(1, 3 * hour)
    max_wait = rng.choice([None, None, rng.randint(0, 2 * hour)])
    return Place(f"Dock {position}", drive, hours, is_dock, work, max_wait)


def random_trip(rng, hour):
    last = rng.randint(1, 9)
    route = [
        random_place(rng, at, at == last or rng.random() < 0.2, hour) for at in range(1, last + 1)
    ]
    limits = Limits(
        driving=rng.randint(8 * hour, 12 * hour),
        shift=rng.randint(10 * hour, 15 * hour),
        driving_between_breaks=rng.randint(4 * hour, 9 * hour),
        break_length=rng.randint(hour // 4, hour),
        rest_length=rng.randint(8 * hour, 11 * hour),
    )
    driver = Driver(rng.randrange(DAY))
    if rng.random() < 0.5:
        since_break, driven, shift = sorted(rng.randint(1, 12 * hour) for _ in range(3))
        driver = Driver(driver.now, driver.now - shift, driven, since_break)
    return Trip(driver, limits, [Place("Yard", 0, []), *route])


printed = ""
for seed in range(400):
    rng = random.Random(seed)
    try:
        printed += audit(random_trip(rng, hour=60 if seed < 300 else 4), rng)
    except Exception as error:
        error.add_note(f"The seed was {seed}.")
        raise

# The trips have to lead to each kind of margin, fault and verdict.
phrases = [
    "to the driving limit",
    "to the shift limit",
    "to the limit between breaks",
    "past the shift limit",
    "lot fills in",
    "lot is FULL",
    "no notes on this lot",
    "dock opens in",
    "dock closes in",
    "dock is always open",
    "listed as full",
    "longer than that dock allows",
    "stranded",
    "no valid itinerary",
    "Only the new plan",
    "at the same time",
    "earlier.",
]
for phrase in phrases:
    assert printed.count(phrase) >= 3, f"too few trips print {phrase!r}"
