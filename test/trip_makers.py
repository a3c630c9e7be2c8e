"""Draws the random trips and routes that the scripts share.

`hour` is how many minutes stand for an hour, so a small one shrinks the whole trip.
"""
from dataclasses import replace

from audit import DAY, Driver, Limits, Period, Place, Trip


def random_hours(rng, count):
    starts = [rng.randrange(DAY) for _ in range(count)]
    return [Period(start, (start + rng.randint(1, 12 * 60)) % DAY) for start in starts]


def random_place(rng, position, is_dock, hour):
    drive = 0 if rng.random() < 0.1 else rng.randint(1, 5 * hour)
    if not is_dock:
        return Place(f"Lot {position}", drive, random_hours(rng, rng.randint(0, 3)))
    hours = [Period(0, DAY)] if rng.random() < 0.2 else random_hours(rng, rng.randint(1, 3))
    work = 0 if rng.random() < 0.1 else rng.randint(1, 3 * hour)
    max_wait = rng.choice([None, None, rng.randint(0, 2 * hour)])
    return Place(f"Dock {position}", drive, hours, is_dock, work, max_wait)


def random_trip(rng, hour):
    last = rng.randint(1, 9)
    route = [
        random_place(rng, at, at == last or rng.random() < 0.2, hour) for at in range(1, last + 1)
    ]
    limits = Limits(
        driving=rng.randint(8 * hour, 12 * hour),
        shift=rng.randint(10 * hour, 15 * hour),
        driving_between_breaks=rng.randint(4 * hour, 9 * hour),
        break_length=rng.randint(hour // 4, hour),
        rest_length=rng.randint(8 * hour, 11 * hour),
    )
    driver = Driver(rng.randrange(DAY))
    if rng.random() < 0.5:
        since_break, driven, shift = sorted(rng.randint(1, 12 * hour) for _ in range(3))
        driver = Driver(driver.now, driver.now - shift, driven, since_break)
    return Trip(driver, limits, [Place("Yard", 0, []), *route])


def random_round(rng, hour):
    """No lot fills and no dock limits a wait. Docks may share a name."""
    route = [Place("Yard", 0, [])]
    for at in range(rng.randint(2, 6)):
        hours = random_hours(rng, 2) if rng.random() < 0.3 else [Period(0, DAY)]
        name, work = rng.choice(["Mill", "Store", f"Dock {at}"]), rng.randint(0, hour)
        route.append(Place(f"Lot {at}", rng.randint(0, 3 * hour), []))
        route.append(Place(name, rng.randint(0, 2 * hour), hours, True, work))
    trip = replace(random_trip(rng, hour), route=route)

    # A dock is usually later because a rest took a break's place, so this makes it a minute later.
    if rng.random() < 0.5:
        trip.limits.rest_length = trip.limits.break_length + 1
    return trip


def random_days(rng, period):
    first = rng.randrange(7)
    days = rng.choice([None, (first, first), (first, rng.randrange(7)), (0, 4)])
    return replace(period, days=days)


def by_the_week(rng, hour):
    """The notes may have days even when the trip has none."""
    trip = rng.choice([random_trip, random_trip, random_round])(rng, hour)
    has_weekday, has_limit = rng.choice([(True, False), (False, True), (True, True)])
    driver, limits = trip.driver, trip.limits
    for place in trip.route:
        if has_weekday or not place.is_dock:
            place.hours = [random_days(rng, period) for period in place.hours]
    if has_weekday:
        later = rng.randrange(7) * DAY
        driver.now += later
        if driver.shift_began is not None:
            driver.shift_began += later
    if has_limit:
        limits.weekly = rng.randint(5 * hour, 30 * hour)
        limits.restart_length = limits.rest_length + rng.choice([0, rng.randint(1, 30 * hour)])
        driver.since_restart = driver.driven + rng.choice([0, rng.randint(0, limits.weekly)])
    return replace(trip, has_weekday=has_weekday)


def long_route(rng, size, longest_drive, dock_spacing, draw_max_wait, has_days=False):
    """Lots that fill overnight and docks that open by day, on weekdays if there are days."""
    weekdays, nights_before = ((0, 4), (6, 3)) if has_days else (None, None)
    route = [Place("Yard", 0, [])]
    for position in range(1, size + 1):
        name, drive = f"Place {position}", rng.randint(1, longest_drive)
        if position % dock_spacing == 0:
            hours = [Period(6 * 60, 14 * 60, weekdays)]
            route.append(Place(name, drive, hours, is_dock=True, work=60, max_wait=draw_max_wait()))
        else:
            fills, clears = rng.randint(16 * 60, 21 * 60), rng.randint(4 * 60, 8 * 60)
            route.append(Place(name, drive, [Period(fills, clears, nights_before)]))
    return route
