# Scooters Around a Pedestrian

Background traffic for an animation. You give it a street, the flow from each entrance and your
walkers' timed paths. The riders find their own way: each keeps picking a velocity that avoids
predicted collisions, sharing the effort with other riders and taking all of it for a walker. You get
an overhead animated SVG, and a list of the close shaves, jams and overlaps to review.

## Running it

    stet build
    tmp/main scenes/crossing.json --out tmp/crossing.svg
    tmp/main scenes/junction.json --out tmp/junction.svg --clean
    tmp/main scenes/junction.json --out tmp/still.svg --frame 288
    tmp/main scenes/crossroads.json --out tmp/crossroads.svg

Open the SVG in a browser, where it plays in a loop. Findings are ringed as they happen, and marked on
a timeline with the frame's number and counts. `--clean` leaves those aids out, and `--frame N` draws
one frame as a still. The report goes to standard output. The exit code is 0 whatever the report finds,
1 for a mistake in the scene or a frame that isn't in it, and 2 for a bad option or file.

## The scene
Lengths are in meters and times in seconds. x runs right and y runs down.

```json
{
  "seconds": 24,
  "warm_up": 15,
  "street": {
    "outline": [[0, 0], [48, 0], [48, 18], [0, 18]],
    "gates": { "west": [[0, 0], [0, 18]], "east": [[48, 0], [48, 18]] }
  },
  "flows": [
    { "from": "west", "to": "east", "per_minute": 220 },
    { "from": "east", "to": "west", "per_minute": 220 }
  ],
  "walkers": [
    { "name": "Lan", "path": [[1, 23, 20], [11, 24, 9], [12, 24, 9], [22, 25, -2]] }
  ]
}
```

| Field | Default | Meaning |
|-|-|-|
| `seconds`, `fps` | `fps` 24 | The length and the frame rate. Frame 0 is at time 0. |
| `warm_up` | 0 | Seconds of traffic before frame 0, so that the street starts full. |
| `seed` | 1 | Another seed gives another take. |
| `close_shave` | 0.25 | A smaller gap than this is listed. |
| `street.outline` | | The corners of the road, in order. |
| `street.gates` | | Where scooters come and go. Each joins two neighboring corners of the outline, at least 2 m apart. The other sides are kerbs. |
| `street.islands` | none | Polygons on the road that scooters go round. They can't touch the outline or each other. |
| `flows[].from`, `to`, `per_minute` | | Two gates, and how many scooters arrive. Each flow has its own paint, of seven. |
| `flows[].speed` | 5 | Meters a second. Riders vary by 20% either way. |
| `flows[].via` | none | Lines to cross on the way, as in scenes/junction.json. Otherwise riders find their own way. |
| `flows[].cues` | none | Times that each send one more scooter, in rising order and within a day of 0. Negative times fall in the warm-up. `per_minute` is still required, and may be 0. |
| `walkers[].name`, `path` | | Marks of `[time, x, y]`. She walks steadily from each to the next, and stands still before the first and after the last. |
| `walkers[].radius` | 0.3 | The circle that she takes up. A scooter's radius is 0.8. |
| `lights[].name`, `line` | no lights | A traffic light, and its line from kerb to kerb, at least 2 m from any gate. It's drawn with a lamp beside it. |
| `lights[].from` | | The entrances whose scooters it binds, until their centers first cross its line. Others ignore it. |
| `lights[].red` | | Spans of `[start, end]`, in rising order. It's red from each start up to, but not including, its end. Negative times fall in the warm-up. |
| `lights[].cycle` | none | The spans repeat every so many seconds, backwards too. It's at least 1, and they must lie from 0 to it. |

scenes/crossroads.json has four lights like this one:

```json
{ "name": "west", "line": [[28, 30], [28, 42]], "from": ["west"], "red": [[16, 40]], "cycle": 40 }
```

This flow sends just two scooters, on cue:

```json
{ "from": "west", "to": "east", "per_minute": 0, "cues": [2, 7.5] }
```

## How the traffic rides
- **Cues.** A cued scooter is on screen at its entrance in the first frame at or after its cue, which counts
  to the nanosecond. At 25 frames a second, 0.28 is frame 7. A cue before the warm-up's first frame (frame 0
  if there's none), or after the last frame, sends nobody. The scooter goes ahead of any queue, but like
  every other it needs half a meter all round. If someone fills its part of the gate, such as a scooter that
  has just entered, it's counted as waiting until there's room, and the report lists it as late.
- **Bends.** Where traffic goes both ways through a bend, riders keep to their own right, with no via
  lines. One-way traffic cuts the corner. A 7 m bend carries roughly 50 scooters a minute each way at the
  usual speed. Heavier traffic may jam for good.
- **Islands.** Riders who go straight on along a two-way road pass to the right of an island in its middle,
  whatever other flows there are. Only a via line wholly on the left, or no room on the right, overrules that.
  Those who turn may need via lines to go round.
- **A walker who stands.** Riders get past if she leaves 2.2 m between her circle and a kerb, on either
  side. They give her 0.7 m where there's room, and what the gap allows where there isn't. Where no scooter
  fits, they wait, and the jam is listed.
- **Two-way traffic needs 4.2 m,** between kerbs or on one side of a walker who stands, unless she leaves
  2.2 m on each. That carries 20 a minute each way, and riders give her about 0.4 m. A narrower way or heavier
  traffic may jam for good. She can still cause a jam within about 4 m of a gate, in a bend or by a light.
- **A walker who strolls.** On a one-way road, riders go round one who walks either way along it at up to
  1.5 m/s, if she leaves 3 m on one side. Riders in a flow at 1 m/s may be too slow to get out of her way,
  and far more than 20 a minute can pile up in front of her. They plan their way again four times a second,
  so a road with dozens of such walkers is slow to work out.
- **Lights.** Riders know the timetable, and brake in good time. They pull up about 1.5 m from the line, and
  later ones close up behind, about 2 m apart across the road and on their own half if it's two-way. They
  back out of a walker's way, but never cross a red line for her. They don't sort themselves by where
  they'll turn, so a big queue with mixed turns, or one that has to merge, can jam when it's let go.

## The report
Only frames are reviewed, and not what happens between them. A browser slides each scooter straight from
one frame to the next, which at a few frames a second can take it through a walker or a kerb.

- **Scooters:** for each entrance, how many have arrived, and are waiting, on screen or gone.
- **Lights,** if there are any: the frames in which each was red, and the most scooters that it held at
  once, from frame 0. Then how many that it bound have crossed, warm-up included. A red light holds the
  scooters that it binds 4 m or less from its line, or from one that it holds.
- **Late cues,** if there are any: each cued scooter that's due in frame 0 or later and isn't on screen in
  that frame, with the frame in which it is, or "still waiting" in the last. They go by due frame, then
  flow, then cue.
- **Close shaves:** a scooter comes too near another scooter or a walker.
- **Jams:** scooters stay within 1.5 m of a spot for 2 s. Those stuck together are one jam. The 2 s don't
  count if a light held the scooter during them or in the 5 s before.
- **Queues:** scooters have been waiting at an entrance for 2 s or more.
- **Overlaps:** a line for each pair whose circles overlap, in each frame. They happen when a walker
  leaves riders nowhere to go, or traffic is packed solid. Try another seed, path or flow.

The 2 s that make a jam or a queue may begin in the warm-up. It's then listed from frame 0, with only the
scooters that are stuck, or the most that wait, from that frame on.

## What's proved and what's tested
The proofs are about runs that finish. They don't rule out a crash, such as running out of memory, or the
refusal of a good scene. They're about the frames that the program works out. That the SVG shows those
frames is only tested, and so is the printing of everything in the report but the overlaps.

### Proved
- **The scene.** It has the file's frame rate, seed and close shave, and its length and warm-up to the
  nearest frame. Each flow has its rate, speed, entrance and cues, and each light has its line, entrances
  and times. Cues and lights are timed to the nearest nanosecond. Reading the street, and a flow's exit
  and via lines, is only tested.
- **Walkers.** Each frame has every walker, at her size and where her script puts her, to the nearest
  millimeter. She's on each mark at its time, moves steadily between marks, and stands still before the
  first and after the last.
- **Room to enter.** In the frame in which a scooter enters, it's at least half a meter from every other
  scooter and walker. Those that entered in the warm-up may be closer by frame 0.
- **Counts.** In every frame, each scooter that has arrived at an entrance is counted as waiting, on
  screen or gone, and "on screen" is the number in that frame. A scooter stops waiting only by appearing.
  None is in a frame twice, changes its flow or comes back. At each entrance, cued scooters go before the
  rest, and the rest go in the order that they arrived. That a scooter is gone only once it has reached
  its exit is only tested.
- **Cues.** At an entrance whose flows all have a rate of 0, each cue adds exactly one to "arrived", in
  the first frame at or after it. At any other entrance, the proof says only that "arrived" is at least
  the number of cues so far. A scooter that has arrived may still be waiting.
- **Late cues.** Those that are found are exactly the cues that are due in a frame which doesn't have their
  scooter. That a scooter keeps the mark of its own cue, the frame in which a late one appears, and the
  list's order are only tested.
- **Overlaps.** The printed report ends with a line for every overlap in every frame, with the frame's
  number and both names, and lists no overlap that isn't there. That covers two scooters, a scooter and
  a walker, two walkers, and a scooter and a kerb. Which sides are kerbs, the distance to one, an
  overlap's depth and place, and that none is listed twice are only tested.
- **Close shaves.** Those that are found cover exactly the frames in which a scooter is too near another
  scooter or a walker. Making one entry of each run of frames, and picking its closest moment, are only
  tested.
- **Lights.** A light's timetable says red exactly in its spans, as they repeat. Riders move in small
  steps, and the line is closed for any step in which it's red at any moment. That the line opens on
  green, and that each frame has the timetable's color, are only tested.
- **Red lines** (checked on every step). A rider stays put rather than cross a closed line that binds her,
  and it binds her until she crosses it while it's open. Handing each rider her lights at each step, and
  the geometry of what counts as crossing, are only tested.
- **One take.** The report and the saved picture are made from the same frames and the same findings.
  Those frames depend on nothing but the scene, so on no clock or outside random number.
- **Your scene file.** The picture is saved only after a check that its file isn't the scene's.

### Only tested
- That a seed repeats its take, and that a warm-up plays as the start of a longer scene would.
- That a street with a way through is accepted, and that a lone rider finds that way, among islands
  that are drawn at random.
- That scooters arrive at the rate and ride at the speed asked for, do get in when the way is clear, stay
  on the road, take their via lines and leave only by their exit.
- The steering: that riders share a swerve evenly, take all of it for a walker, crowd each other before
  a walker and find their exit. It's compared with a plain version, in which each rider looks at everyone.
  Nothing guarantees that they never touch, which is why overlaps are listed.
- That a lone rider keeps right on winding roads that are drawn at random, and that a 7 m corner, slight
  bend, curve and S-bend carry 36 a minute each way with no queue or overlap.
- That riders keep right of an island, with other flows and via lines drawn at random, and that a roundabout
  carries 10 a minute from each side on seeds 1 to 10 with no jam over 10 s.
- That riders pass a standing walker, whose size and place on a straight road are drawn at random. A lone
  rider has no jam and stays 0.25 m from her, and at 20 a minute no jam lasts over 5 s. There are examples
  for walkers at gates, bends and islands, and in groups.
- That they pass a walker who strolls along a straight one-way road, whose size, place and pace are drawn at
  random. A lone rider has no jam or close shave, and 20 a minute have no overlap and no jam over 5 s.
- That two riders meet with no jam beside a walker who leaves 4.2 m, whose size and place are drawn at
  random, and that 20 a minute each way have no overlap and no jam over 5 s. On a 6 m road, at least 85 of
  100 get through on seeds 1 to 20.
- That nobody is seen to cross on red, with speeds, frame rates, crowds and timings drawn at random and a
  cart pushing from behind. That riders brake gently, line up, stand still facing ahead on their own half,
  make way for a walker and move off on green, all on straight roads.
- That the crossroads gets at least 340 through on seeds 1 to 5, with no overlap and no jam over 5 s.
- That the three samples give the very pictures and reports that test/run.sh has checksums for.
- That a cued scooter is never seen early, and is late only while it has no room, with cues, widths and
  crowds drawn at random. That it has its flow's paint, route and speeds, that the others arrive as they
  would without it, and that a cue changes nothing before its frame.
- Which scooters are held, the report's lines for lights, and the refusals.
- Jams and queues. One part is proved: any 2 s in which a scooter is stuck are picked out, unless it's
  marked as held in them or shortly before. Marking it, and joining those into the listed jams, aren't.
  That a shot which is cut from a take at random lists the jams and queues that the take has there.
- That the time taken grows in step with a scene's length, even with a mark in every frame.
- The SVG. test/picture_matches_report.py plays it back frame by frame, and checks the street, the
  walkers, the lights, the scooters and the counts against the scene. It works out the overlaps, close
  shaves, holds and jams again from what it sees, and compares them with the report, the rings and the
  timeline, and checks a still too. It does the same for queues where there's one entrance. Its scenes
  have bends, islands, via lines, walkers of several sizes, scripts that outlast the scene, and frame
  rates such as 29.97. It uses a small viewer of its own, and not a browser.

### Checked as it runs
- A scene's numbers are in their ranges, and each walker's and light's times rise. A scene is refused
  otherwise.
