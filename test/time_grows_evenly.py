#!/usr/bin/env python3
"""Checks that the built program's time grows no faster than the scene. It compares processor times,
so the machine's speed doesn't matter."""
import json
import os
import resource
import subprocess
from pathlib import Path

CROSSING = json.loads((Path(__file__).parent / "../scenes/crossing.json").read_text())
ALLEY = {
    "outline": [[0, 0], [40, 0], [40, 3], [0, 3]],
    "gates": {"west": [[0, 0], [0, 3]], "east": [[40, 0], [40, 3]]},
}


def used():
    return resource.getrusage(resource.RUSAGE_CHILDREN).ru_utime


def cost(**changes):
    """The processor time for the crossing scene with these changes, at the best of two runs."""
    Path("scene.json").write_text(json.dumps({**CROSSING, **changes}))
    times = []
    for _ in range(2):
        before = used()
        subprocess.check_output([os.environ["PROGRAM"], "scene.json", "-o", "out.svg"])
        times.append(used() - before)
    return min(times)


def lan(seconds, steps):
    """She crosses in a straight line, whatever the number of steps."""
    return {"name": "Lan", "path": [[seconds * at / steps, 24, 20 - 22 * at / steps] for at in range(steps + 1)]}


# A path from motion capture, with 240 marks a second, costs about what the same walk does with two.
sparse, dense = (cost(seconds=60, walkers=[lan(60, steps)]) for steps in (1, 60 * 240))
assert dense < 3 * sparse, (sparse, dense)


def baked(seconds):
    flows = [{"from": "west", "to": "east", "per_minute": 60}]
    return cost(seconds=seconds, flows=flows, walkers=[lan(seconds, seconds * 24)])


def blocked(seconds):
    """A parked cart makes a jam and a queue, and overlaps its owner in every frame."""
    walkers = [{"name": name, "path": [[0, 20, 1.5]]} for name in ("cart", "Minh")]
    return cost(seconds=seconds, street=ALLEY, walkers=walkers)


def timed(seconds):
    """A light whose every change is written out, at several a second."""
    red = [[at / 5, at / 5 + 0.1] for at in range(seconds * 5) if at % 100 < 50]
    light = {"name": "zebra", "line": [[20, 0], [20, 18]], "from": ["west"], "red": red}
    return cost(seconds=seconds, flows=[{"from": "west", "to": "east", "per_minute": 60}], lights=[light])


def cued(seconds):
    """Far more cues than the gate can take, ahead of a queue that only grows."""
    cues = [at / 100 for at in range(seconds * 100)]
    flows = [{"from": "west", "to": "east", "per_minute": 6000, "cues": cues}]
    return cost(seconds=seconds, street=ALLEY, flows=flows, walkers=[])


def warmed_up(seconds):
    return cost(seconds=1, warm_up=seconds, flows=CROSSING["flows"][:1])


# Whatever piles up as a scene goes on, ten times the length takes about ten times as long.
for kind in [baked, blocked, timed, cued, warmed_up]:
    short, long = kind(60), kind(600)
    assert long < 25 * short, (kind.__name__, short, long)
