#!/usr/bin/env python3
"""Checks that the built program's time grows no faster than the scene. It compares processor times,
so the machine's speed doesn't matter."""
import json
import os
import resource
import subprocess
from pathlib import Path

CROSSING = json.loads((Path(__file__).parent / "../scenes/crossing.json").read_text())


def used():
    return resource.getrusage(resource.RUSAGE_CHILDREN).ru_utime


def cost(**changes):
    """The processor time for the crossing scene with these changes, at the best of two runs."""
    Path("scene.json").write_text(json.dumps({**CROSSING, **changes}))
    times = []
    for _ in range(2):
        before = used()
        subprocess.check_output([os.environ["PROGRAM"], "scene.json", "-o", "out.svg"])
        times.append(used() - before)
    return min(times)


def lan(seconds, steps):
    """She crosses in a straight line, whatever the number of steps."""
    return {"name": "Lan", "path": [[seconds * at / steps, 24, 20 - 22 * at / steps] for at in range(steps + 1)]}


# A path from motion capture, with 240 marks a second, costs about what the same walk does with two.
sparse, dense = (cost(seconds=60, walkers=[lan(60, steps)]) for steps in (1, 60 * 240))
assert dense < 3 * sparse, (sparse, dense)
