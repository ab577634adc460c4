"""Works out the findings from a take's frames, and checks the report and the picture's marks."""
import itertools
import math
import re
from collections import namedtuple

from lights import is_excused
from rules import center, everyone, is_gap_under, rides
from take import millimeters, nearest_whole
from viewer import numbers

# `words` is its line in the report, with {} for each of `figures`, which the report rounds.
Finding = namedtuple("Finding", "first last place words figures")
Stall = namedtuple("Stall", "first last scooter circle")

SHAVE, JAM, QUEUE, OVERLAP = "#ffb703", "#c77dff", "#5bc0eb", "#ff2e4d"


def runs(frames):
    """The first and last of each unbroken run, in a rising list of frame numbers."""
    for _, run in itertools.groupby(enumerate(frames), lambda pair: pair[1] - pair[0]):
        run = [frame for _, frame in run]
        yield run[0], run[-1]


def span(first, last):
    return f"frame {first}" if first == last else f"frames {first}-{last}"


def middle(circles):
    return [sum(axis) / len(circles) for axis in zip(*map(center, circles))]


def apart(a, b):
    return math.sqrt((a.x - b.x) ** 2 + (a.y - b.y) ** 2)


def gap(a, b):
    return (apart(a, b) - a.radius - b.radius) / 1000


def close_pairs(take, limit):
    """For each two names, their circles in each frame where the gap is under the limit."""
    found = {}
    for at, frame in enumerate(take.frames):
        circles = everyone(frame)
        reach = 2 * max([0] + [circle.radius for circle in circles]) + limit
        for a, b in itertools.combinations(circles, 2):
            if -reach < a.x - b.x < reach and is_gap_under(a, b, limit):
                found.setdefault((a.name, b.name), {})[at] = a, b
    return found


def overlaps(take):
    for (name, other), pairs in close_pairs(take, 0).items():
        for at, pair in pairs.items():
            words = f"frame {at}: {name} and {other}, by {{}} m, at [{{}}, {{}}]"
            yield Finding(at, at, middle(pair), words, [-gap(*pair), *middle(pair)])


def close_shaves(take, limit):
    for (name, other), pairs in close_pairs(take, millimeters(limit)).items():
        for first, last in runs(pairs):
            at = min(range(first, last + 1), key=lambda at: gap(*pairs[at]))
            a, b = pairs[at]
            how, size = ("overlapping", []) if is_gap_under(a, b, 0) else ("{} m apart", [gap(a, b)])
            words = f"{span(first, last)}: {name} and {other}, {how} in frame {at}, at [{{}}, {{}}]"
            if a.flow is not None or b.flow is not None:
                yield Finding(first, last, middle([a, b]), words, size + middle([a, b]))


def stalls(take):
    window = math.ceil(2 * take.fps)
    for number, ride in rides(take, take.lead_in.items()).items():
        starts = [
            start
            for start in ride
            if all(at in ride and apart(ride[start], ride[at]) < 1500 for at in range(start, start + window + 1))
            and not is_excused(take, number, start, start + window)
        ]

        # Stretches that share a frame are one stall, so this joins the steps between frames.
        for first, last in runs(sorted({at for start in starts for at in range(start, start + window)})):
            yield Stall(max(first, 0), last + 1, number, ride[first + window])


def jams(take):
    def is_together(a, b):
        return a.first <= b.last and b.first <= a.last and apart(a.circle, b.circle) <= 5000

    groups = []
    for stall in stalls(take):
        joined = [group for group in groups if any(is_together(stall, other) for other in group)]
        groups = [group for group in groups if group not in joined] + [sum(joined, [stall])]
    for group in groups:
        first, last = min(stall.first for stall in group), max(stall.last for stall in group)
        stuck, place = sorted({stall.scooter for stall in group}), middle([stall.circle for stall in group])
        who = "1 scooter" if len(stuck) == 1 else f"{len(stuck)} scooters"
        words = f"{span(first, last)}: {who} stuck around [{{}}, {{}}] ({', '.join(map(str, stuck))})"
        yield Finding(first, last, place, words, place)


def is_line_of(finding, line):
    match = re.fullmatch(r"(-?\d+\.\d+)".join(map(re.escape, finding.words.split("{}"))), line)
    return match and all(
        abs(float(text) - figure) <= 0.5 * 10 ** -len(text.split(".")[1]) + 1e-9
        for text, figure in zip(match.groups(), finding.figures, strict=True)
    )


def check_section(take, title, findings):
    """Each finding has one line, there are no others, and they're in the order that they begin."""
    lines = take.section(title)
    starts = [int(re.search(r"\d+", line).group()) for line in lines]
    assert starts == sorted(starts), title
    for finding in findings:
        opening = finding.words.split("{}")[0]
        matches = [line for line in lines if line.startswith(opening) and is_line_of(finding, line)]
        assert matches, f"the report leaves out {finding}"
        lines.remove(matches[0])
    assert not lines, f"the picture doesn't show {lines}"


def check_queues(take):
    """Returns their spans. The picture has only the total that wait, which is exact for one entrance."""
    pattern = r"frames (\d+)-(\d+): up to (\d+) waiting at .+"
    listed = [tuple(map(int, re.fullmatch(pattern, line).groups())) for line in take.section("Queues")]
    waiting = [frame.waiting for frame in take.frames]
    for first, last, longest in listed:
        assert last - (first or -len(take.lead_in)) >= 2 * take.fps
        assert min(waiting[first : last + 1]) > 0 and longest <= max(waiting[first : last + 1])
    if len({flow["from"] for flow in take.scene["flows"]}) == 1:
        spans = runs([at for at, frame in [*take.lead_in.items(), *enumerate(take.frames)] if frame.waiting])
        shown = [(max(a, 0), b) for a, b in spans if b - a >= 2 * take.fps]
        assert listed == [(a, b, max(waiting[a : b + 1])) for a, b in shown]
    return [(first, last) for first, last, _ in listed]


def check_rings(take, picture, at, found):
    rings = [each.element for each in picture.seen("rings", at / take.fps, "circle")]
    for color, findings in found.items():
        linger = nearest_whole(take.fps / 2) if color == SHAVE else 0
        due = [finding.place for finding in findings if finding.first <= at <= finding.last + linger]
        drawn = [numbers(f"{ring.get('cx')} {ring.get('cy')}") for ring in rings if ring.get("stroke") == color]
        assert len(drawn) == len(due), (at, color)
        assert all(any(math.dist(place, ring) < 0.0071 for ring in drawn) for place in due), (at, color)


def check_timeline(take, spans):
    rows = [each.element for each in take.picture.seen("panel", 0, "rect", "path")]
    for track, bars in zip(rows, rows[1:]):
        if bars.get("stroke"):
            step = float(track.get("width")) / len(take.frames)
            due = {(a * step, max((b - a + 1) * step, 2)) for a, b in spans.pop(bars.get("stroke"))}
            drawn = [tuple(map(float, bar)) for bar in re.findall(r"M([\d.]+) 5h([\d.]+)", bars.get("d"))]
            for some, others in [(due, drawn), (drawn, due)]:
                assert all(any(math.dist(bar, other) < 0.071 for other in others) for bar in some)
    assert not spans


def check_still(take, at, found):
    report, still = take.run("--frame", str(at))
    assert report == take.report and not still.durations
    assert take.read_frame(still, at) == take.frames[at]
    check_rings(take, still, at, found)


def check(take):
    limit = take.scene.get("close_shave", 0.25)
    found = {SHAVE: list(close_shaves(take, limit)), JAM: list(jams(take)), OVERLAP: list(overlaps(take))}
    check_section(take, f"Close shaves under {limit} m", found[SHAVE])
    check_section(take, "Jams", found[JAM])
    check_section(take, "Overlaps", found[OVERLAP])
    spans = {color: [(each.first, each.last) for each in findings] for color, findings in found.items()}
    check_timeline(take, {**spans, QUEUE: check_queues(take)})
    for at in range(len(take.frames)):
        check_rings(take, take.picture, at, found)
    check_still(take, found[OVERLAP][0].first if found[OVERLAP] else len(take.frames) - 1, found)
