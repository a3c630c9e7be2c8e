"""The old planner: drive until the clock runs out, and stop at the last lot within reach.

It keeps the driving limits and waits for docks to open, but knows nothing of full lots or of how
long a dock lets a truck wait. All times are in minutes.
"""
from typing import NamedTuple

DAY = 24 * 60


class Limits(NamedTuple):
    driving: int
    shift: int
    driving_between_breaks: int
    break_length: int
    rest_length: int


class Clock(NamedTuple):
    now: int
    shift: int = 0
    driving: int = 0
    driving_since_break: int = 0


class Lot(NamedTuple):
    drive: int


class Dock(NamedTuple):
    drive: int
    hours: list[tuple[int, int]]  # when it opens each day, and for how long
    work: int

    def wait(self, now):
        if any((now - opens) % DAY < length for opens, length in self.hours):
            return 0
        return min((opens - now) % DAY for opens, _ in self.hours)


class Stranded(Exception):
    def __init__(self, position):
        super().__init__(f"nothing is within reach of place {position}")
        self.position = position


def after_parking(clock, minutes, limits):
    now = clock.now + minutes
    if minutes >= limits.rest_length or clock.shift == 0:
        return Clock(now)
    return Clock(now, clock.shift + minutes, clock.driving, 0)


def is_over(clock, limits):
    return (
        clock.shift > limits.shift
        or clock.driving > limits.driving
        or clock.driving_since_break > limits.driving_between_breaks
    )


def farthest(route, position, clock, limits):
    """Returns the end of the route or else the last lot within reach, and the clock there."""
    reached = position, clock
    for ahead in range(position + 1, len(route)):
        place = route[ahead]
        clock = Clock(*(minutes + place.drive for minutes in clock))
        if place.drive > 0 and is_over(clock, limits):
            break
        if isinstance(place, Lot) or ahead == len(route) - 1:
            reached = ahead, clock
        else:
            spent = place.wait(clock.now) + place.work
            clock = clock._replace(now=clock.now + spent, shift=clock.shift + spent)
    return reached


def plan(route, clock, limits):
    """Returns (position, minutes) for each stop. The truck starts parked at route[0]."""
    stops = []
    position, clock = farthest(route, 0, clock, limits)
    while position < len(route) - 1:
        # A break will do if it gets the truck any farther.
        for minutes in (limits.break_length, limits.rest_length):
            ahead, later = farthest(route, position, after_parking(clock, minutes, limits), limits)
            if ahead > position:
                break
        else:
            raise Stranded(position)
        stops.append((position, minutes))
        position, clock = ahead, later
    return stops
