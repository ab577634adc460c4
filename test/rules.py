"""The rules in README.md and NOTES.md, checked on a take. They share no code with the program."""
import cmath
import math
import re
from fractions import Fraction

from take import nearest_whole
from viewer import numbers


def everyone(frame):
    return [frame.scooters[number] for number in sorted(frame.scooters)] + frame.walkers


def is_gap_under(a, b, gap):
    return (a.x - b.x) ** 2 + (a.y - b.y) ** 2 < (a.radius + b.radius + gap) ** 2


def center(circle):
    return circle.x / 1000, circle.y / 1000


def distance_to(line, point):
    start, end, spot = (complex(*each) for each in [*line, point])
    along = min(max(((spot - start) / (end - start)).real, 0), 1)
    return abs(start + (end - start) * along - spot)


def sides_of(polygon):
    return [list(side) for side in zip(polygon, polygon[1:] + polygon[:1])]


def is_inside(polygon, point):
    """By the angle that the sides sweep around the point."""
    turns = [(complex(*b) - complex(*point)) / (complex(*a) - complex(*point)) for a, b in sides_of(polygon)]
    return abs(sum(math.atan2(turn.imag, turn.real) for turn in turns)) > math.pi


def rides(take, lead_in=()):
    """For each scooter, its circle in each frame that has it."""
    found = {}
    for at, frame in [*lead_in, *enumerate(take.frames)]:
        for number, circle in frame.scooters.items():
            found.setdefault(number, {})[at] = circle
    return found


def walkers_keep_their_marks(take):
    """Reading a frame checks them at its time, so this looks between the frames."""
    marks = [time for walker in take.scene["walkers"] for time, _, _ in walker["path"]]
    times = sorted({0, take.duration, *(time for time in marks if 0 < time < take.duration)})
    for time in times + [(a + b) / 2 for a, b in zip(times, times[1:])]:
        take.read_walkers(take.picture, time)


def newcomers_have_room(take):
    before = take.frames[0].scooters if take.scene.get("warm_up") else {}
    for at, frame in enumerate(take.frames):
        for number in frame.scooters.keys() - before.keys():
            new = frame.scooters[number]
            assert [each for each in everyone(frame) if is_gap_under(new, each, 500)] == [new], at
        before = frame.scooters


def kerbs_of(street):
    gates = [sorted(gate) for gate in street["gates"].values()]
    sides = [side for polygon in [street["outline"], *street.get("islands", [])] for side in sides_of(polygon)]
    return [side for side in sides if sorted(side) not in gates]


def the_street_is_drawn(take):
    def drawn(path):
        shapes = [numbers(shape) for shape in path.element.get("d").split("M")[1:]]
        return [[list(corner) for corner in zip(shape[::2], shape[1::2])] for shape in shapes]

    def unordered(lines):
        return sorted(map(sorted, lines))

    street = take.scene["street"]
    outline, islands, kerbs = map(drawn, take.picture.seen("street", 0, "path"))
    for shapes, polygons in [(outline, [street["outline"]]), (islands, street.get("islands", []))]:
        assert [unordered(sides_of(each)) for each in shapes] == [unordered(sides_of(each)) for each in polygons]
    assert unordered(kerbs) == unordered(kerbs_of(street))


def scooters_stay_on_the_road(take):
    street = take.scene["street"]
    islands, kerbs = street.get("islands", []), kerbs_of(street)
    for at, frame in enumerate(take.frames):
        for place in map(center, frame.scooters.values()):
            assert is_inside(street["outline"], place), (at, place)
            assert not any(is_inside(island, place) for island in islands), (at, place)
            assert all(distance_to(kerb, place) >= 0.8 for kerb in kerbs), (at, place)


def scooters_ride_from_gate_to_gate(take):
    gates = take.scene["street"]["gates"]
    for number, ride in rides(take).items():
        first, last = min(ride), max(ride)
        assert len(ride) == last - first + 1, f"scooter {number} vanished and came back"
        flow = take.scene["flows"][ride[first].flow]
        places = [center(circle) for circle in ride.values()]

        # A rider is up to 20% faster than her flow, and hurries by up to 25%.
        stride = flow.get("speed", 5) * 1.2 * 1.25 / take.fps + 0.002
        assert all(math.dist(a, b) <= stride for a, b in zip(places, places[1:])), number
        has_entered, has_left = first > 0, last < len(take.frames) - 1
        assert not has_entered or distance_to(gates[flow["from"]], places[0]) < 0.11, number
        assert not has_left or distance_to(gates[flow["to"]], places[-1]) <= 0.2 + stride, number
        if has_entered and has_left:
            # She takes the via lines in order. One counts from 2 m away, and reaches 2 m further.
            ahead = iter(places)
            for line in flow.get("via", []):
                assert any(distance_to(line, place) <= 4 + stride for place in ahead), number


def scooters_face_the_way_they_go(take):
    """A scooter turns only as it rolls, so this looks where one has just gone straight for 4 m, and
    goes on straight to the next frame."""
    window = math.ceil(take.fps)
    for number, ride in rides(take).items():
        circles = list(ride.values())
        steps = [complex(b.x - a.x, b.y - a.y) for a, b in zip(circles, circles[1:])]
        for end in range(window, len(circles), window):
            way = sum(steps[end - window : end])
            if abs(way) > 4000 and all(abs(cmath.phase(step / way)) < 0.1 for step in steps[end - window : end + 1]):
                facing = cmath.rect(1, math.radians(circles[end].heading))
                assert abs(cmath.phase(facing / way)) < math.radians(30), number


def cued_frames(take, flow):
    """The frame of each of the flow's cues that falls in the scene or its warm-up."""
    first = -nearest_whole(take.scene.get("warm_up", 0) * take.fps)
    exact = [Fraction(str(cue)) * Fraction(str(take.fps)) for cue in flow.get("cues", [])]
    return [math.ceil(frame) for frame in exact if first <= frame <= len(take.frames) - 1]


def every_scooter_is_counted(take):
    assert all(frame.on_screen == len(frame.scooters) for frame in take.frames)
    for before, frame in zip(take.frames, take.frames[1:]):
        assert frame.gone - before.gone == len(before.scooters.keys() - frame.scooters.keys())
        numbers = range(before.on_screen + before.gone + 1, frame.on_screen + frame.gone + 1)
        assert sorted(frame.scooters.keys() - before.scooters.keys()) == list(numbers)

    flows, last = take.scene["flows"], take.frames[-1]
    table = re.findall(r"^  (.+?) +(\d+) +(\d+) +(\d+) +(\d+)$", take.report, re.M)
    rows = {name: [int(number) for number in row] for name, *row in table}
    assert list(rows) == list(dict.fromkeys(flow["from"] for flow in flows))
    totals = [sum(row[column] for row in rows.values()) for column in (1, 2, 3)]
    assert totals == [last.waiting, last.on_screen, last.gone]
    warm_up_frames = nearest_whole(take.scene.get("warm_up", 0) * take.fps)
    minutes = (warm_up_frames + len(take.frames) - 1) / take.fps / 60
    for name, (arrived, waiting, on_screen, gone) in rows.items():
        assert arrived == waiting + on_screen + gone
        assert on_screen == sum(flows[each.flow]["from"] == name for each in last.scooters.values())
        due = [flow["per_minute"] * minutes for flow in flows if flow["from"] == name]
        cued = sum(len(cued_frames(take, flow)) for flow in flows if flow["from"] == name)
        assert sum(map(math.floor, due)) <= arrived - cued <= sum(map(math.ceil, due))


def check(take):
    walkers_keep_their_marks(take)
    newcomers_have_room(take)
    the_street_is_drawn(take)
    scooters_stay_on_the_road(take)
    scooters_ride_from_gate_to_gate(take)
    scooters_face_the_way_they_go(take)
    every_scooter_is_counted(take)
