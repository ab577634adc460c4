#!/usr/bin/env python3
"""Plays the built program's SVG as a viewer would, and checks it against the scene and the report."""
import bisect
import itertools
import json
import math
import os
import re
import subprocess
import xml.etree.ElementTree as ElementTree

SVG = "{http://www.w3.org/2000/svg}"


def read_keys(animation):
    duration = float(animation.get("dur").removesuffix("s"))
    times = [float(time) * duration for time in animation.get("keyTimes").split(";")]
    assert times == sorted(times) and times[0] == 0 and times[-1] == duration
    return times, animation.get("values").split(";")


def position_at(keys, time):
    times, values = keys
    at = bisect.bisect_right(times, time) - 1
    part = (time - times[at]) / (times[at + 1] - times[at])
    start, end = ([float(n) for n in value.split(",")] for value in values[at : at + 2])
    return [a + (b - a) * part for a, b in zip(start, end)]


def is_shown(keys, time):
    return keys[1][bisect.bisect_right(keys[0], time) - 1] == "inline"


def check(scene):
    """Returns the number of overlaps, and the number of scooters in the last frame."""
    with open("scene.json", "w") as file:
        json.dump(scene, file)
    report = subprocess.check_output([os.environ["PROGRAM"], "scene.json", "-o", "out.svg"], text=True)
    groups = {group.get("id"): group for group in ElementTree.parse("out.svg").iter(SVG + "g")}
    scooters = [
        (
            group.findtext(f"{SVG}g/{SVG}title"),
            read_keys(group.find(SVG + "animate")),
            read_keys(group.find(f"{SVG}g/{SVG}animateTransform")),
        )
        for group in groups["scooters"]
    ]
    walkers = {
        group.findtext(SVG + "title"): read_keys(group.find(SVG + "animateTransform"))
        for group in groups["walkers"]
    }

    for walker in scene["walkers"]:
        for time, *place in walker["path"]:
            assert math.dist(position_at(walkers[walker["name"]], time), place) < 1e-6

    overlaps = set()
    captions = [text.text for text in groups["panel"].iter(SVG + "text") if "waiting" in text.text]
    for frame in range(scene["seconds"] * scene["fps"]):
        time = frame / scene["fps"]
        shown = [(name, keys, 800) for name, showing, keys in scooters if is_shown(showing, time)]
        assert f", {len(shown)} on screen" in captions[frame], (frame, len(shown), captions[frame])
        everyone = [
            (name, [round(n * 1000) for n in position_at(keys, time)], radius)
            for name, keys, radius in shown + [(name, keys, 300) for name, keys in walkers.items()]
        ]
        for (a, at_a, radius_a), (b, at_b, radius_b) in itertools.combinations(everyone, 2):
            if math.dist(at_a, at_b) < radius_a + radius_b:
                overlaps.add((str(frame), a, b))

    listed = re.findall(r"^  frame (\d+): (.+) and (.+), by ", report, re.M)
    assert sorted(listed) == sorted(overlaps), set(listed) ^ overlaps

    rows = [[int(n) for n in row] for row in re.findall(r"(\d+) +(\d+) +(\d+) +(\d+)$", report, re.M)]
    assert all(arrived == sum(rest) for arrived, *rest in rows)
    assert sum(row[2] for row in rows) == len(shown)
    return len(overlaps), len(shown)


def road(length, width, flows, path, **rest):
    return {
        "street": {
            "outline": [[0, 0], [length, 0], [length, width], [0, width]],
            "gates": {"west": [[0, 0], [0, width]], "east": [[length, 0], [length, width]]},
        },
        "flows": [{"from": start, "to": end, "per_minute": rate} for start, end, rate in flows],
        "walkers": [{"name": "Lan", "path": path}],
        **rest,
    }


# Lan runs head on into a full alley, where the scooters have nowhere to go.
alley = road(30, 2.5, [("west", "east", 100)], [[5, 20, 1.25], [10, 2, 1.25]], seconds=12, fps=25)
overlaps, _ = check(alley)
assert overlaps > 0

# A huge avenue, with hundreds of scooters on screen, has none.
flows = [("west", "east", 700), ("east", "west", 700)]
avenue = road(120, 40, flows, [[0, 60, 41], [5, 60, 35]], seconds=6, fps=10, warm_up=25)
overlaps, on_screen = check(avenue)
assert overlaps == 0 and on_screen > 500, (overlaps, on_screen)
