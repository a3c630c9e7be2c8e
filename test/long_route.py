#!/usr/bin/env python3
"""Plans a route of 2,000 places with the built program, and audits the log that it prints."""
import json
import os
import random
import re
import subprocess

DAY = 24 * 60
rng = random.Random(1)


def clock(minutes):
    return f"{minutes // 60}:{minutes % 60:02}"


route, full, distance, total = [], {}, {}, 0
for position in range(1, 2001):
    name, drive = f"P{position}", rng.randint(1, 40)
    total += drive
    distance[name] = total
    place = {"type": "lot", "name": name, "drive": clock(drive)}
    if position % 100 == 0:
        place.update(type="dock", open=["06:00-14:00"], work="1:00", max_wait="1:00")
    else:
        full[name] = rng.randint(16 * 60, 21 * 60), rng.randint(4 * 60, 8 * 60)
    route.append(place)

limits = {
    "driving": "11:00",
    "shift": "14:00",
    "driving_between_breaks": "8:00",
    "break_length": "0:30",
    "rest_length": "10:00",
}
with open("trip.json", "w") as file:
    json.dump({"start": "Yard", "departs": "09:00", "limits": limits, "route": route}, file)
with open("lots.csv", "w") as file:
    file.write("lot,full\n")
    file.writelines(f"{name},{clock(a)}-{clock(b)}\n" for name, (a, b) in full.items())

printed = subprocess.check_output([os.environ["PROGRAM"], "trip.json", "lots.csv"], text=True)
row = r"^day (\d+) (\d+):(\d+) +(\d+):(\d+)  (\w+) \w+ (\w+)$"
now, shift_began = 9 * 60, None
odometer = driven = since_break = docks_served = 0
for *numbers, activity, name in re.findall(row, printed.split("NEW PLAN")[1], re.MULTILINE):
    day, hour, minute, hours, minutes = map(int, numbers)
    length = hours * 60 + minutes
    assert (day - 1) * DAY + hour * 60 + minute == now, f"a gap or an overlap at {name}"
    if activity != "resting" and shift_began is None:
        shift_began = now

    if activity == "driving":
        odometer, driven, since_break = odometer + length, driven + length, since_break + length
        assert driven <= 11 * 60 and since_break <= 8 * 60, f"too much driving before {name}"
        assert now + length - shift_began <= 14 * 60, f"too long a shift before {name}"
    elif activity == "resting":
        assert name == "Yard" or full[name][1] <= now % DAY < full[name][0], f"{name} is full"
        if length >= 30:
            since_break = 0
        if length >= 10 * 60:
            driven, shift_began = 0, None
    elif activity == "waiting":
        assert length <= 60, f"too long a wait at {name}"
    else:
        assert 6 * 60 <= now % DAY < 14 * 60 and length == 60, f"{name} is closed"
        docks_served += 1

    assert odometer == distance.get(name, 0), f"the truck isn't at {name}"
    now += length

assert (odometer, docks_served) == (total, 20)
