#!/usr/bin/env python3
"""Plays the built program's SVG as a viewer would, and checks it against the scene and the report."""
import rules
from take import Take


def checked(scene):
    take = Take(scene)
    rules.check(take)
    return take


def road(length, width, flows, path, **rest):
    return {
        "street": {
            "outline": [[0, 0], [length, 0], [length, width], [0, width]],
            "gates": {"west": [[0, 0], [0, width]], "east": [[length, 0], [length, width]]},
        },
        "flows": [{"from": start, "to": end, "per_minute": rate} for start, end, rate in flows],
        "walkers": [{"name": "Lan", "path": path}],
        **rest,
    }


# Lan runs head on into a full alley, where the scooters have nowhere to go.
alley = checked(
    road(30, 2.5, [("west", "east", 100)], [[5, 20, 1.25], [10, 2, 1.25]], seconds=12, fps=25)
)
assert alley.section("Overlaps")

# A huge avenue, with hundreds of scooters on screen, has none.
flows = [("west", "east", 700), ("east", "west", 700)]
avenue = checked(road(120, 40, flows, [[0, 60, 41], [5, 60, 35]], seconds=6, fps=10, warm_up=25))
assert not avenue.section("Overlaps") and avenue.frames[-1].on_screen > 500
