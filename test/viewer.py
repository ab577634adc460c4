"""Plays an SVG as a viewer would. It knows the parts of SVG that the program writes, and no more."""
import bisect
import functools
import re
import xml.etree.ElementTree as ElementTree
from collections import namedtuple

SVG = "{http://www.w3.org/2000/svg}"

# An element that can be seen, and where and by how many degrees its groups have moved and turned it.
Seen = namedtuple("Seen", "element x y angle")


def numbers(text):
    return [float(number) for number in re.findall(r"-?[\d.]+", text)]


@functools.cache
def read_keys(animation):
    duration = float(animation.get("dur").removesuffix("s"))
    times = [float(time) * duration for time in animation.get("keyTimes").split(";")]
    values = animation.get("values").split(";")
    assert times == sorted(times) and times[0] == 0 and times[-1] == duration
    assert len(times) == len(values) and animation.get("repeatCount") == "indefinite"
    return times, values


def value_at(animation, time):
    times, values = read_keys(animation)
    at = min(bisect.bisect_right(times, time), len(times) - 1) - 1
    if animation.get("calcMode") == "discrete":
        return values[at]
    part = (time - times[at]) / (times[at + 1] - times[at]) if time < times[at + 1] else 1
    return [a + (b - a) * part for a, b in zip(numbers(values[at]), numbers(values[at + 1]))]


def visible(group, time, x=0, y=0, angle=0):
    showing = group.find(SVG + "animate")
    if (group.get("display") if showing is None else value_at(showing, time)) == "none":
        return
    transform, motion = group.get("transform", ""), group.find(SVG + "animateTransform")
    kind = transform.split("(")[0] if motion is None else motion.get("type")
    amounts = numbers(transform) if motion is None else value_at(motion, time)
    if kind == "translate":
        assert angle == 0
        x, y = x + amounts[0], y + (amounts[1] if len(amounts) > 1 else 0)
    elif kind == "rotate":
        angle += amounts[0]
    for child in group:
        if child.tag == SVG + "g":
            yield from visible(child, time, x, y, angle)
        else:
            yield Seen(child, x, y, angle)


class Picture:
    def __init__(self, path):
        root = ElementTree.parse(path).getroot()
        self.layers = {group.get("id"): group for group in root.iter(SVG + "g")}
        self.durations = {float(each.get("dur")[:-1]) for each in root.iter() if each.get("dur")}

    def seen(self, layer, time, *tags):
        """The layer's elements with these tags, in the order that they're drawn."""
        everything = visible(self.layers[layer], time)
        return [each for each in everything if each.element.tag.removeprefix(SVG) in tags]

    def figures(self, layer, time):
        """For each name in the layer, the first thing that's drawn after that title."""
        parts = self.seen(layer, time, "title", "use")
        named = [(a.element.text, b) for a, b in zip(parts, parts[1:]) if a.element.text]
        assert len(dict(named)) == len(named)
        return dict(named)
