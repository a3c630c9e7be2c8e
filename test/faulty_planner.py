#!/usr/bin/env python3
"""Swaps faulty old planners into a copy of the built program, which must still print the new plan."""
import os
import shutil
import subprocess
from pathlib import Path

CRASHED = "it crashed, or its answer couldn't be read"
LATE = "it didn't answer in time"

# What Python might give in place of a whole number.
NOT_INTS = ["None", "30.5", "'30'", "[30]", "10**30"]

# Each way that a Python call can end or not, and what the report has to say of it.
FAULTS = [
    ("raise ValueError('no map')", "ValueError: no map"),
    ("return [(1, -30)]", "it stops for -30 minutes"),
    ("return [(2, 30), (1, 30)]", "its stops aren't in order along the route"),
    ("raise Stranded(99)", "it's stranded at a place that isn't on the route"),
    *((f"return [({value}, 30)]", CRASHED) for value in NOT_INTS),
    *((f"return [(1, {value})]", CRASHED) for value in NOT_INTS),
    *((f"raise Stranded({value})", CRASHED) for value in NOT_INTS),
    ("sys.exit('no route')", CRASHED),
    ("os._exit(0)", CRASHED),
    ("os.abort()", CRASHED),
    ("time.sleep(600)", LATE),
    ("sum(range(10**11))", LATE),  # This keeps Python's other threads from running too.
]

examples = Path(__file__).resolve().parent.parent / "examples"
new_plan = (examples / "plans.txt").read_text().split("NEW PLAN\n")[1]

built = Path(os.environ["PROGRAM"])
program = Path(shutil.copy(built, ".")).resolve()
foreign = Path(shutil.copytree(f"{built}.foreign", f"{program}.foreign", symlinks=True))
[planner] = foreign.glob("*/project/last_lot.py")
shutil.rmtree(planner.parent / "__pycache__")
source = planner.read_text()

wrong = []
for action, reason in FAULTS:
    planner.write_text(f"{source}\nimport os, sys, time\ndef plan(*_):\n    {action}\n")
    command = [program, examples / "trip.json", examples / "lots.csv"]
    expected = f"OLD PLAN\nNone: the old planner went wrong: {reason}\n\nNEW PLAN\n{new_plan}"
    try:
        result = subprocess.run(command, capture_output=True, text=True, timeout=45)
    except subprocess.TimeoutExpired:
        wrong.append(f"{action}: hangs")
        continue
    if (result.returncode, result.stdout) != (0, expected):
        wrong.append(f"{action}: exits with {result.returncode}, and prints {result.stdout[:100]!r}")

assert not wrong, "\n".join([f"{len(wrong)} of {len(FAULTS)} faults were mishandled:", *wrong])
