#!/usr/bin/env python3
"""Swaps faulty old planners into a copy of the built program, which must still print the new plan."""
import os
import shutil
import subprocess
from pathlib import Path

CRASHED = "it crashed, or its answer couldn't be read"
LATE = "it didn't answer in time"

# What Python might give in place of a whole number.
NOT_INTS = ["None", "30.5", "'30'", "[30]", "10**30"]

# Each way that a Python call can end or not, and what the report has to say of it.
FAULTS = [
    ("raise ValueError('no map')", "ValueError: no map"),
    ("return [(1, -30)]", "it stops for -30 minutes"),
    ("return [(2, 30), (1, 30)]", "its stops aren't in order along the route"),
    ("raise Stranded(99)", "it's stranded at a place that isn't on the route"),
    *((f"return [({value}, 30)]", CRASHED) for value in NOT_INTS),
    *((f"return [(1, {value})]", CRASHED) for value in NOT_INTS),
    *((f"raise Stranded({value})", CRASHED) for value in NOT_INTS),
    ("sys.exit('no route')", CRASHED),
    ("os._exit(0)", CRASHED),
    ("os.abort()", CRASHED),
    ("time.sleep(600)", LATE),
    ("sum(range(10**11))", LATE),  # This keeps Python's other threads from running too.
]


def copy_program():
    """Copies the built program here, and returns it with the path of its own old planner.

    Stet has no way to swap Python code in a built program, so this relies on how a build is laid
    out. Only the first point is documented, so check the others if a new Stet breaks this script.
    - The program runs the Python that's in the folder NAME.foreign beside it.
    - That has python/last_lot.py, which requirements.txt lists, as MODULE/project/last_lot.py.
    - Nothing checks that file against the build, and it's read once its compiled copy is gone.
    """
    built = Path(os.environ["PROGRAM"])
    program = Path(shutil.copy(built, ".")).resolve()
    foreign = Path(shutil.copytree(f"{built}.foreign", f"{program}.foreign", symlinks=True))
    planners = list(foreign.glob("*/project/last_lot.py"))
    assert len(planners) == 1, "the build's layout has changed, as copy_program explains"
    shutil.rmtree(planners[0].parent / "__pycache__")
    return program, planners[0]


examples = Path(__file__).resolve().parent.parent / "examples"
new_plan = (examples / "plans.txt").read_text().split("NEW PLAN\n")[1]

program, planner = copy_program()
source = planner.read_text()

wrong = []
for action, reason in FAULTS:
    planner.write_text(f"{source}\nimport os, sys, time\ndef plan(*_):\n    {action}\n")
    command = [program, examples / "trip.json", examples / "lots.csv"]
    expected = f"OLD PLAN\nNone: the old planner went wrong: {reason}\n\nNEW PLAN\n{new_plan}"
    try:
        result = subprocess.run(command, capture_output=True, text=True, timeout=45)
    except subprocess.TimeoutExpired:
        wrong.append(f"{action}: hangs")
        continue
    if (result.returncode, result.stdout) != (0, expected):
        wrong.append(f"{action}: exits with {result.returncode}, and prints {result.stdout[:100]!r}")

assert not wrong, "\n".join([f"{len(wrong)} of {len(FAULTS)} faults were mishandled:", *wrong])
