"""Runs the built program on a scene, and reads the frames back from its SVG."""
import copy
import functools
import json
import math
import os
import re
import subprocess
from collections import namedtuple

from viewer import Picture, numbers

PAINTS = ["#f0563f", "#35b6d9", "#f5b83d", "#6cc56b", "#c98bf0", "#ff8fb8", "#e9e9e9"]

# In whole millimeters. A scooter's flow is known by its paint, and its heading is in degrees.
Circle = namedtuple("Circle", "name x y radius flow heading", defaults=[None, None])
Frame = namedtuple("Frame", "scooters walkers waiting on_screen gone")


def nearest_whole(number):
    return int(math.copysign(math.floor(abs(number) + 0.5), number))


def millimeters(meters):
    return nearest_whole(meters * 1000)


def scripted_place(path, time):
    for (start, *a), (end, *b) in zip(path, path[1:]):
        if start <= time < end:
            return [p + (q - p) * ((time - start) / (end - start)) for p, q in zip(a, b)]
    return path[0][1:] if time < path[0][0] else path[-1][1:]


class Take:
    def __init__(self, scene):
        self.scene = scene
        self.fps = scene.get("fps", 24)
        self.report, self.picture = self.run()
        frame_count = nearest_whole(scene["seconds"] * self.fps)
        self.duration = frame_count / self.fps
        assert self.picture.durations == {self.duration}
        assert self.report.startswith(f"Frames 0 to {frame_count - 1}, at {self.fps} a second\n")
        self.frames = [self.read_frame(self.picture, number) for number in range(frame_count)]

    @functools.cached_property
    def lead_in(self):
        """The warm-up's last 2 seconds by frame number, from a shot of the same take that begins then."""
        warm_up = nearest_whole(self.scene.get("warm_up", 0) * self.fps)
        count = min(math.ceil(2 * self.fps), warm_up)
        if count == 0:
            return {}
        shift, scene = count / self.fps, copy.deepcopy(self.scene)
        scene.update(seconds=(count + 1) / self.fps, warm_up=(warm_up - count) / self.fps)
        for flow in scene["flows"]:
            flow["cues"] = [cue + shift for cue in flow.get("cues", [])]
        for walker in scene["walkers"]:
            walker["path"] = [[time + shift, x, y] for time, x, y in walker["path"]]
        *earlier, first = Take(scene).frames
        assert first == self.frames[0]
        return dict(enumerate(earlier, -count))

    def run(self, *options):
        with open("scene.json", "w") as file:
            json.dump(self.scene, file)
        command = [os.environ["PROGRAM"], "scene.json", "-o", "out.svg", *options]
        return subprocess.check_output(command, text=True), Picture("out.svg")

    def read_frame(self, picture, number):
        time = number / self.fps
        scooters = {}
        for name, (body, x, y, angle) in picture.figures("scooters", time).items():
            flow = PAINTS.index(body.get("fill"))
            circle = Circle(name, millimeters(x), millimeters(y), 800, flow, round(angle, 1))
            assert math.dist((circle.x / 1000, circle.y / 1000), (x, y)) < 1e-5, (number, name)
            scooters[int(name.removeprefix("scooter "))] = circle

        title, counts = [each.element.text for each in picture.seen("panel", time, "text")[:2]]
        assert title == f"frame {number}"
        counts = re.fullmatch(r"(\d+) waiting, (\d+) on screen, (\d+) gone", counts).groups()
        return Frame(scooters, self.read_walkers(picture, time), *map(int, counts))

    def read_walkers(self, picture, time):
        """Checks that the picture has each walker, at her size and where her script puts her."""
        figures = picture.figures("walkers", time)
        assert list(figures) == [walker["name"] for walker in self.scene["walkers"]]
        circles = []
        for walker, (figure, x, y, _) in zip(self.scene["walkers"], figures.values()):
            place, radius = scripted_place(walker["path"], time), walker.get("radius", 0.3)
            assert math.dist(place, (x, y)) < 1e-6, (walker["name"], time)
            assert numbers(figure.get("transform")) == [radius]
            circles.append(Circle(walker["name"], *map(millimeters, [*place, radius])))
        return circles

    def section(self, title):
        """The lines under one of the report's headings."""
        [text] = [text for text in self.report.split("\n\n") if text.startswith(title)]
        heading, *lines = text.splitlines()
        assert heading == f"{title}: {len(lines) or 'none'}", heading
        return [line.removeprefix("  ") for line in lines]
