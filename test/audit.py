"""Runs the built program on a trip, and checks every line that it prints.

Only the new plan's stops are taken from the output. The old plan's stops, and both plans' times,
faults, margins and totals, are worked out here from the rules. All times are in minutes, from
the start of a Monday.

If the driver sleeps in, the stops are taken from a run that doesn't ask for that, and the longer
stay is worked out here too.
"""
import json
import math
import os
import random
import re
import subprocess
from dataclasses import asdict, dataclass, replace
from functools import cached_property
from itertools import zip_longest

DAY = 24 * 60
WEEK = 7 * DAY
WEEKDAYS = ["Mon", "Tue", "Wed", "Thu", "Fri", "Sat", "Sun"]


@dataclass
class Limits:
    driving: int
    shift: int
    driving_between_breaks: int
    break_length: int
    rest_length: int
    weekly: int | None = None
    restart_length: int | None = None

    def is_restart(self, minutes):
        return self.weekly is not None and minutes >= self.restart_length


@dataclass(frozen=True)
class Period:
    start: int
    end: int
    days: tuple[int, int] | None = None  # the first and the last on which it starts, or every day

    @cached_property
    def spans(self):
        """When it starts and how long it lasts, for each day of the week that it's on."""
        first, last = self.days or (0, 6)
        weekdays = [first]
        while weekdays[-1] != last:
            weekdays.append((weekdays[-1] + 1) % 7)
        size = self.end - self.start if self.start < self.end else DAY - self.start + self.end
        return [(weekday * DAY + self.start, size) for weekday in weekdays]

    def text(self):
        # An end with one digit is refused where the times may be on a 12-hour clock.
        width = len("HH:MM") if 0 < self.end < self.start < 13 * 60 else 0
        hours = f"{length(self.start)}-{length(self.end).zfill(width)}"
        if self.days is None:
            return hours
        first, last = (WEEKDAYS[at] for at in self.days)
        return f"{first} {hours}" if first == last else f"{first}-{last} {hours}"


@dataclass
class Place:
    name: str
    drive: int
    hours: list[Period]  # when a lot is full or a dock is open
    is_dock: bool = False
    work: int = 0
    max_wait: int | None = None

    def spans(self):
        return [span for period in self.hours for span in period.spans]

    def is_listed(self, now):
        return any((now - start) % WEEK < size for start, size in self.spans())

    def until(self, now, is_listed):
        edges = [edge for start, size in self.spans() for edge in (start, start + size)]
        waits = sorted([0, *((edge - now) % WEEK for edge in edges)])
        return next((wait for wait in waits if self.is_listed(now + wait) == is_listed), None)

    def without_days(self):
        return replace(self, hours=[replace(period, days=None) for period in self.hours])


@dataclass
class Driver:
    now: int
    shift_began: int | None = None
    driven: int = 0
    since_break: int = 0
    since_restart: int = 0

    def after_work(self, minutes):
        began = self.now if self.shift_began is None and minutes > 0 else self.shift_began
        since_restart = self.since_restart + minutes
        return replace(self, now=self.now + minutes, shift_began=began, since_restart=since_restart)

    def after_drive(self, minutes):
        driven, since_break = self.driven + minutes, self.since_break + minutes
        return replace(self.after_work(minutes), driven=driven, since_break=since_break)

    def after_stop(self, minutes, limits):
        if limits.is_restart(minutes):
            return Driver(self.now + minutes)
        if minutes >= limits.rest_length:
            return Driver(self.now + minutes, since_restart=self.since_restart)
        since_break = 0 if minutes >= limits.break_length else self.since_break
        return replace(self, now=self.now + minutes, since_break=since_break)

    def tightest(self, limits):
        shift = 0 if self.shift_began is None else self.now - self.shift_began
        margins = [
            (limits.driving - self.driven, "driving limit"),
            (limits.shift - shift, "shift limit"),
            (limits.driving_between_breaks - self.since_break, "limit between breaks"),
        ]
        if limits.weekly is not None:
            margins.append((limits.weekly - self.since_restart, "weekly limit"))
        return min(margins, key=lambda margin: margin[0])


@dataclass
class Trip:
    driver: Driver
    limits: Limits
    route: list  # The first place is the start.
    has_weekday: bool = False
    sleep_in: bool = False

    def moment(self, now):
        weekday = f" {WEEKDAYS[now // DAY % 7]}" if self.has_weekday else ""
        number = now // DAY - self.driver.now // DAY + 1
        return f"day {number}{weekday} {now % DAY // 60:02}:{now % 60:02}"

    def without_days(self):
        return replace(self, route=[place.without_days() for place in self.route])


def length(minutes):
    return f"{minutes // 60}:{minutes % 60:02}"


def trip_json(trip):
    def entry(place):
        fields = {"type": "lot", "name": place.name, "drive": length(place.drive)}
        if place.is_dock:
            hours = [period.text() for period in place.hours]
            fields.update(type="dock", open=hours, work=length(place.work))
        if place.max_wait is not None:
            fields.update(max_wait=length(place.max_wait))
        return fields

    driver = trip.driver
    weekday = f"{WEEKDAYS[driver.now // DAY]} " if trip.has_weekday else ""
    limits = asdict(trip.limits).items()
    fields = {
        "start": trip.route[0].name,
        "departs": weekday + length(driver.now % DAY),
        "limits": {name: length(minutes) for name, minutes in limits if minutes is not None},
        "route": list(map(entry, trip.route[1:])),
    }
    if trip.sleep_in:
        fields["sleep_in"] = True
    if driver.shift_began is not None:
        fields["used"] = {
            "shift": length(driver.now - driver.shift_began),
            "driving": length(driver.driven),
            "driving_since_break": length(driver.since_break),
        }
    if trip.limits.weekly is not None and ("used" in fields or driver.since_restart > 0):
        fields.setdefault("used", {})["weekly"] = length(driver.since_restart)
    return json.dumps(fields)


def run(trip, rng):
    """Scatters the notes on lots among three files, with their names typed in different ways."""
    notes = {name: "lot,full\n" for name in ("ann.csv", "bo.csv", "cy.csv")}
    for lot in (place for place in trip.route if not place.is_dock):
        for period in lot.hours:
            name = rng.choice([lot.name, lot.name.upper()])
            name = name.replace(" ", rng.choice([" ", "  ", " #", "-"]))
            notes[rng.choice(list(notes))] += f"{name},{period.text()}\n"

    files = {"trip.json": trip_json(trip), **notes}
    for name, text in files.items():
        with open(name, "w") as file:
            file.write(text)
    return subprocess.run([os.environ["PROGRAM"], *files], capture_output=True, text=True)


def serve(driver, place):
    """Returns the driver on arriving, the wait, and the driver once any work is done."""
    arrived = driver.after_drive(place.drive)
    wait = place.until(arrived.now, True) if place.is_dock else 0
    return arrived, wait, arrived.after_work(wait + place.work)


def drive_through(driver, places, limits):
    """Returns the driver after these places, or None if a drive would pass a limit."""
    for place in places:
        arrived, _, driver = serve(driver, place)
        if place.drive > 0 and arrived.tightest(limits)[0] < 0:
            return None
    return driver


def old_stops(trip):
    """Stops only where the next lot is out of reach. Also returns where it's stranded, if it is."""
    route, limits = trip.without_days().route, replace(trip.limits, weekly=None)
    driver, stops = trip.driver, {}
    ends = [at for at, place in enumerate(route) if not place.is_dock] + [len(route) - 1]
    for here, ahead in zip(ends, ends[1:]):
        for stay in (0, limits.break_length, limits.rest_length):
            leg = route[here + 1 : ahead + 1]
            if later := drive_through(driver.after_stop(stay, limits), leg, limits):
                driver, stops[route[here].name] = later, stay
                break
        else:
            return stops, route[here].name
    return stops, None


def place_margin(place, now):
    if not place.is_dock:
        if not place.hours:
            return "no notes on this lot"
        fills = place.until(now, True)
        return f"lot fills in {length(fills)}" if fills else "lot is FULL"
    if not place.is_listed(now):
        return f"dock opens in {length(place.until(now, True))}"
    closes = place.until(now, False)
    return "dock is always open" if closes is None else f"dock closes in {length(closes)}"


@dataclass
class Plan:
    rows: list  # what's to be printed, as a list of cells for each line
    is_valid: bool
    arrival: int
    stop_count: int
    work_starts: list  # the name of each dock and when its work starts, in route order

    def rank(self):
        return self.arrival, self.stop_count


def follow(trip, stops):
    """Returns the plan that parks at each named place for so many minutes."""
    driver, log, margins, faults, work_starts = trip.driver, [], [], [], []
    moment = trip.moment
    totals = dict.fromkeys(["driving", "working", "waiting", "resting"], 0)
    for place in trip.route:
        name, stay, now = place.name, stops.get(place.name, 0), driver.now
        arrived, wait, driver = serve(driver, place)
        driver = driver.after_stop(stay, trip.limits)
        if place.is_dock:
            work_starts.append((name, arrived.now + wait))

        left, limit = arrived.tightest(trip.limits)
        if place.drive > 0 and left < 0:
            faults.append(f"passes the {limit} on the way to {name}")
        if stay > 0 and place.is_dock:
            faults.append(f"parks at {name}, which is a dock")
        if stay > 0 and place.is_listed(arrived.now):
            faults.append(f"parks at {name} when that's listed as full")
        if place.max_wait is not None and wait > place.max_wait:
            faults.append(f"waits at {name} for longer than that dock allows")

        if place is not trip.route[0] and (place.is_dock or stay > 0):
            margin = f"{length(abs(left))} {'past' if left < 0 else 'to'} the {limit}"
            if left < 0 and place.drive == 0:
                margin = f"none left under the {limit}"
            margins.append([name, moment(arrived.now), margin, place_margin(place, arrived.now)])

        spent = {"driving": place.drive, "waiting": wait, "working": place.work, "resting": stay}
        for activity, minutes in spent.items():
            if minutes > 0:
                goes_on = activity == "driving" and log and log[-1][2].startswith("driving")
                start = log.pop()[0] if goes_on else now
                now += minutes
                totals[activity] += minutes
                doing = f"{activity} {'to' if activity == 'driving' else 'at'} {name}"
                if activity == "resting" and trip.limits.is_restart(minutes):
                    doing += " (restart)"
                log.append((start, now, doing))

    arrives, starts = moment(arrived.now), moment(arrived.now + wait)
    parts = " + ".join(f"{length(minutes)} {activity}" for activity, minutes in totals.items())
    rows = [
        *([f"NOT VALID: it {fault}."] for fault in faults[:1]),
        [f"Arrives at {name} on {arrives}. Work starts on {starts}."],
        ["From", "For", "Doing"],
        *([moment(start), length(end - start), doing] for start, end, doing in log),
        ["Stop", "Arrives", "Driving margin", "Margin at the stop"],
        *margins,
        [f"In all: {parts} = {length(driver.now - trip.driver.now)}"],
    ]
    stop_count = sum(stay > 0 for stay in stops.values())
    return Plan(rows, not faults, arrived.now, stop_count, work_starts)


def delay_rows(old, new):
    """Returns a row for each dock whose work starts later in the new plan than in the old."""
    return [
        [f"The new plan starts work at {name} {length(ours - theirs)} later than the old one."]
        for (name, theirs), (_, ours) in zip(old.work_starts, new.work_starts)
        if ours > theirs
    ]


def new_stops_in(printed):
    new_part = printed.split("NEW PLAN\n")[1]
    stays = re.findall(r"(\d+):(\d\d)  resting at (.+?)(?: \(restart\))?\n", new_part)
    return {name: int(hours) * 60 + int(minutes) for hours, minutes, name in stays}


def slept_in(trip, stops, deadline):
    """Returns the plan with as much of the last wait slept through as the rules allow."""
    plan = follow(trip, stops)
    bed = trip.route[0].name if trip.driver.shift_began is None else None
    for place in trip.route[:-1]:
        if place.is_dock:
            bed = None
        elif stops.get(place.name, 0) >= trip.limits.rest_length:
            bed = place.name
    if bed is None:
        return plan

    _, last_work_start = plan.work_starts[-1]
    for extra in range(min(last_work_start, deadline) - plan.arrival, 0, -1):
        later = follow(trip, {**stops, bed: stops.get(bed, 0) + extra})
        if later.is_valid:
            assert later.work_starts == plan.work_starts, "sleeping in moves a dock's work"
            return later
    return plan


def audit(trip, rng):
    """Fails unless all of the output is right, and returns it."""
    result = run(trip, rng)
    printed = result.stdout
    assert result.stderr == "", result.stderr
    earliest = run(replace(trip, sleep_in=False), rng).stdout if trip.sleep_in else printed
    if not trip.has_weekday:
        trip = trip.without_days()

    stops, stranded_at = old_stops(trip)
    old = follow(trip, stops)
    old_rows, is_old_valid = old.rows, old.is_valid
    if stranded_at:
        old_rows, is_old_valid = [[f"None: it's stranded at {stranded_at}."]], False

    new_part, delays = printed.split("NEW PLAN\n")[1], []
    no_way = r"None: no choice of stops gets to .+ within the limits and the hours\."
    if refusal := re.match(no_way, earliest.split("NEW PLAN\n")[1]):
        assert not is_old_valid, "the old plan shows that there's a way"
        new_rows, verdict = [[refusal[0]]], "There's no valid itinerary for this trip."
    else:
        new_stops = new_stops_in(earliest)
        new = follow(trip, new_stops)
        if is_old_valid and delay_rows(old, new):
            assert new.rank() < old.rank(), "a dock is put off for no gain"
        if trip.sleep_in:
            new = slept_in(trip, new_stops, old.arrival if is_old_valid else math.inf)
        new_rows = new.rows
        assert new.is_valid, new_rows[0]
        if is_old_valid:
            delays = delay_rows(old, new)

        if not is_old_valid:
            verdict = "Only the new plan is valid."
        elif new.arrival == old.arrival:
            verdict = "Both plans are valid, and arrive at the same time."
        else:
            saved = old.arrival - new.arrival
            assert saved > 0, "the old plan arrives first"
            verdict = f"Both plans are valid. The new one arrives {length(saved)} earlier."

    valid_parts = printed if is_old_valid else new_part
    assert " past the " not in valid_parts, "a valid plan says that it's past a limit"

    expected = [["OLD PLAN"], *old_rows, ["NEW PLAN"], *new_rows, [verdict], *delays]
    rows = [re.split("  +", line) for line in printed.splitlines() if line]
    for row, expected_row in zip_longest(rows, expected):
        assert row == expected_row, f"printed {row}, and not {expected_row}"
    assert result.returncode == (1 if refusal else 0)
    return printed


def audit_all(kinds, phrases):
    """Audits a trip of each kind, and fails unless several of them print each phrase."""
    printed = ""
    for seed, (make_trip, hour) in enumerate(kinds):
        rng = random.Random(seed)
        try:
            printed += audit(make_trip(rng, hour), rng)
        except Exception as error:
            error.add_note(f"The seed was {seed}.")
            raise

    for phrase in phrases:
        assert printed.count(phrase) >= 3, f"too few trips print {phrase!r}"
