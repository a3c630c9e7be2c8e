#!/usr/bin/env python3
"""Swaps faulty old planners into a copy of the built program, which must still print the new plan."""
import os
import shutil
import subprocess
from pathlib import Path

CRASHED = "it crashed, or its answer couldn't be read"
LATE = "it didn't answer in time"

# What the planner does, and what the report has to say of it.
FAULTS = [
    ("sys.exit('no route')", CRASHED),
    ("time.sleep(600)", LATE),
]

examples = Path(__file__).resolve().parent.parent / "examples"
new_plan = (examples / "plans.txt").read_text().split("NEW PLAN\n")[1]

built = Path(os.environ["PROGRAM"])
program = Path(shutil.copy(built, ".")).resolve()
foreign = Path(shutil.copytree(f"{built}.foreign", f"{program}.foreign", symlinks=True))
[planner] = foreign.glob("*/project/last_lot.py")
shutil.rmtree(planner.parent / "__pycache__")
source = planner.read_text()

for action, reason in FAULTS:
    planner.write_text(f"{source}\nimport os, sys, time\ndef plan(*_):\n    {action}\n")
    command = [program, examples / "trip.json", examples / "lots.csv"]
    result = subprocess.run(command, capture_output=True, text=True, timeout=45)
    expected = f"OLD PLAN\nNone: the old planner went wrong: {reason}\n\nNEW PLAN\n{new_plan}"
    assert (result.returncode, result.stdout) == (0, expected), f"{action}: {result}"
