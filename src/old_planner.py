"""The Python side of old_planner.stet, which puts a trip in the old planner's terms."""
import last_lot
from stet import OldAnswer, OldStop, Site


def old_place(place):
    match place.site:
        case Site.lot():
            return last_lot.Lot(place.drive)
        case Site.dock(dock):
            # The days are left off, so it takes each period to hold every day.
            hours = [(period.start, period.length) for period in dock.open]
            return last_lot.Dock(place.drive, hours, dock.work)


def without_weekly(record):
    return {name: value for name, value in record._asdict().items() if name != "weekly"}


def stops(trip):
    route = [old_place(place) for place in trip.route]
    clock = last_lot.Clock(trip.departs % last_lot.DAY, **without_weekly(trip.duty))
    limits = last_lot.Limits(**without_weekly(trip.limits))
    try:
        return OldAnswer.stops([OldStop(*stop) for stop in last_lot.plan(route, clock, limits)])
    except last_lot.Stranded as stranded:
        return OldAnswer.stranded(stranded.position)
