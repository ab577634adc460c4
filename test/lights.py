"""The rules for traffic lights, checked on a take that has no warm-up. They share no code with the program."""
import functools
import math
from collections import namedtuple
from fractions import Fraction

from rules import center, distance_to, is_inside, rides
from viewer import numbers

COLORS = {True: "#ff1f1f", False: "#1fd655"}

# `red` and `held` have an entry for each frame. `crossings` has the first frame past the line, by scooter.
History = namedtuple("History", "red held crossings")


def is_red(light, frame, fps):
    time = frame / Fraction(str(fps))
    if "cycle" in light:
        time %= Fraction(str(light["cycle"]))
    return any(Fraction(str(start)) <= time < Fraction(str(end)) for start, end in light["red"])


def crosses(line, a, b):
    start, end = (complex(*point) for point in line)
    a, b = ((complex(*center(circle)) - start) / (end - start) for circle in (a, b))
    return a.imag != 0 and a.imag * b.imag <= 0 and 0 <= (a + (b - a) * a.imag / (a.imag - b.imag)).real <= 1


def held_among(line, circles):
    held = {number for number, circle in circles.items() if distance_to(line, center(circle)) <= 4 + 1e-9}
    newest = held
    while newest:
        newest = {
            number
            for number in circles.keys() - held
            if any(math.dist(circles[number][1:3], circles[other][1:3]) <= 4000 for other in newest)
        }
        held = held | newest
    return held


def history(take, light):
    flows = {at for at, flow in enumerate(take.scene["flows"]) if flow["from"] in light["from"]}
    crossings = {}
    for number, ride in rides(take).items():
        for at in list(ride)[1:]:
            if ride[at].flow in flows and crosses(light["line"], ride[at - 1], ride[at]):
                crossings.setdefault(number, at)

    red, held = [is_red(light, at, take.fps) for at in range(len(take.frames))], []
    for at, frame in enumerate(take.frames):
        bound = {
            number: circle
            for number, circle in frame.scooters.items()
            if circle.flow in flows and at < crossings.get(number, math.inf)
        }
        held.append(held_among(light["line"], bound) if red[at] else set())
    return History(red, held, crossings)


@functools.cache
def histories(take):
    lights = take.scene.get("lights", [])
    assert not (lights and take.scene.get("warm_up"))
    return [history(take, light) for light in lights]


def is_excused(take, number, first, last):
    """Whether the scooter was held in these frames, or in the 5 seconds before."""
    earliest = max(math.ceil(first - 5 * take.fps), 0)
    return any(number in held for each in histories(take) for held in each.held[earliest : last + 1])


def check_drawing(take, picture, at):
    seen = [each.element for each in picture.seen("lights", at / take.fps, "title", "path", "circle")]
    figures = zip(seen[::3], seen[1::3], seen[2::3])
    for light, each, (title, line, lamp) in zip(take.scene["lights"], histories(take), figures, strict=True):
        assert (title.text, line.get("stroke"), lamp.get("fill")) == (light["name"], *[COLORS[each.red[at]]] * 2), at
        ends, place = numbers(line.get("d")), numbers(f"{lamp.get('cx')} {lamp.get('cy')}")
        assert math.dist(ends, sum(light["line"], [])) < 1e-6
        assert distance_to(light["line"], place) < 1.5 and not is_inside(take.scene["street"]["outline"], place)


def check(take):
    if not histories(take):
        assert "Lights" not in take.report and "lights" not in take.picture.layers
        return

    lines = [
        f"  {light['name']}: red in {sum(red)} frames, up to {max(map(len, held))} held, {len(crossings)} crossed"
        for light, (red, held, crossings) in zip(take.scene["lights"], histories(take))
    ]
    assert take.report.split("\n\n")[2].splitlines() == ["Lights:", *lines]
    for red, _, crossings in histories(take):
        assert not any(red[at - 1] and red[at] for at in crossings.values())

    for at in range(len(take.frames)):
        check_drawing(take, take.picture, at)
    change = histories(take)[0].red.index(True)
    for at in [change - 1, change]:
        check_drawing(take, take.run("--frame", str(at), "--clean")[1], at)
