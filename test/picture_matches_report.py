#!/usr/bin/env python3
"""Plays the built program's SVG as a viewer would, and checks it against the scene and the report."""
import json
from pathlib import Path

import findings
import lights
import rules
from take import Take


def checked(scene):
    take = Take(scene)
    rules.check(take)
    lights.check(take)
    findings.check(take)
    return take


def road(length, width, flows, path, **rest):
    return {
        "street": {
            "outline": [[0, 0], [length, 0], [length, width], [0, width]],
            "gates": {"west": [[0, 0], [0, width]], "east": [[length, 0], [length, width]]},
        },
        "flows": [{"from": start, "to": end, "per_minute": rate} for start, end, rate in flows],
        "walkers": [{"name": "Lan", "path": path}],
        **rest,
    }


# Lan runs head on into a full alley, where the scooters have nowhere to go.
alley = checked(
    road(30, 2.5, [("west", "east", 100)], [[5, 20, 1.25], [10, 2, 1.25]], seconds=12, fps=25)
)
assert alley.section("Overlaps")

# A huge avenue, with hundreds of scooters on screen, has none.
flows = [("west", "east", 700), ("east", "west", 700)]
avenue = checked(road(120, 40, flows, [[0, 60, 41], [5, 60, 35]], seconds=6, fps=10, warm_up=25))
assert not avenue.section("Overlaps") and avenue.frames[-1].on_screen > 500

# The junction has an island, turns and via lines. Here its frame rate is video's, and it lasts for a
# number of frames that isn't whole. One script begins before the scene, and both outlast it.
junction = json.loads((Path(__file__).parent / "../scenes/junction.json").read_text())
junction.update(seconds=24.5, fps=29.97, warm_up=7.3, close_shave=0.4)
junction["walkers"][0]["path"].insert(0, [-3.7, 12.345, 36])
junction = checked(junction)
assert any(
    ride[min(ride)].flow == 5 and min(ride) > 0 and max(ride) < len(junction.frames) - 1
    for ride in rules.rides(junction).values()
), "nobody rode the whole of the way with the via lines"

# A bend, left of and above the origin, that starts empty and jams. Walkers of several sizes block a
# gate, run through the traffic and through each other, and jump from one place to another.
bend = {
    "street": {
        "outline": [[-30, -20], [-4, -20], [0, -16], [0, 6], [-7, 6], [-7, -13], [-30, -13]],
        "islands": [[[-4, -4], [-3.2, -2], [-4, 0]]],
        "gates": {"the lane": [[-30, -13], [-30, -20]], "market": [[-7, 6], [0, 6]]},
    },
    "flows": [
        {"from": "market", "to": "the lane", "per_minute": 50, "speed": 4},
        {"from": "the lane", "to": "market", "per_minute": 70},
        {"from": "market", "to": "the lane", "per_minute": 25, "speed": 7},
    ],
    "walkers": [
        {"name": "Bé <3 & co", "radius": 0.15, "path": [[-5, -20, -30], [40, -14, 0]]},
        {"name": "cart", "radius": 2.5, "path": [[3, -30, -16.5], [7.77, -30, -25]]},
        {"name": "Minh", "path": [[12.01, -2, -12], [14.2, -9, -15], [17.003, -29, -18]]},
        {"name": "statue", "radius": 0.6, "path": [[99, -20, -15.9]]},
        {"name": "ghost", "radius": 1.25, "path": [[9.5, 5, 0], [9.501, -2, -9], [9.7, -2, -9], [9.701, 5, 0]]},
    ],
    "seconds": 25,
    "seed": 8,
}
for fps in [29.97, 23.976, 1.5]:
    take = checked({**bend, "fps": fps})
    assert all(take.section(title) for title in ["Close shaves under 0.25 m", "Jams", "Queues", "Overlaps"])

# With one entrance, the picture's counts say exactly what queues there are. The cart makes one.
one_way = checked({**bend, "flows": bend["flows"][1:2], "seconds": 12, "fps": 12.5, "warm_up": 1})
assert one_way.section("Queues")

# A short shot of a road that has been blocked since the warm-up.
insert = checked(road(40, 3, [("west", "east", 40)], [[0, 20, 1.5]], seconds=1, warm_up=60))
assert insert.section("Jams") and insert.section("Queues")

# The crossroads, through a whole cycle of its lights.
crossroads = json.loads((Path(__file__).parent / "../scenes/crossroads.json").read_text())
checked({**crossroads, "seconds": 45, "fps": 6, "walkers": []})

# Two lights in a row, one of them on a slant. A cart blocks the road past both, so a jam backs up over
# their lines and outlasts the red, and Lan walks through the queue.
lit = road(40, 5, [("west", "east", 50)], [[9, 13, -1], [14, 13, 7]], seconds=45)
lit["walkers"].append({"name": "cart", "radius": 2, "path": [[36, 32, 2.5], [39, 32, -5]]})
lit["lights"] = [
    {"name": "zebra & co", "line": [[15, 0], [18, 5]], "from": ["west"], "red": [[6.1, 15.3]], "cycle": 27.7},
    {"name": "far", "line": [[24, 5], [24, 0]], "from": ["west"], "red": [[-3, 7], [19, 21.5]]},
]
for fps in [12.5, 1.5]:
    assert checked({**lit, "fps": fps}).section("Jams")

# In the junction's traffic, the flow with the via lines comes only on cue. Each of its scooters is first
# seen, in that flow's paint, in its cue's frame.
cued = json.loads((Path(__file__).parent / "../scenes/junction.json").read_text())
cued["flows"][5].update(per_minute=0, cues=[-99, -19, 0.28, 2, 7.5, 29.96, 29.961])
take = checked({**cued, "fps": 25})
entries = [min(ride) for ride in rules.rides(take).values() if ride[min(ride)].flow == 5]
assert [frame for frame in entries if frame > 0] == [7, 50, 188, 749], entries
