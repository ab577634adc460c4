# Scooters Around a Pedestrian

This program makes background traffic for an animation. You give it a street, the flow of scooters from each
entrance and your walkers' timed paths. The walkers keep to your script exactly, and the riders find their own
way round them and each other. It saves an overhead animated SVG, and prints a report of the close shaves, jams
and overlaps that you should look at.

## A first scene
In scenes/street.json, Lan takes 12 seconds to cross a busy road that's 9 m wide.

```json
{
  "seconds": 20,
  "warm_up": 10,
  "street": {
    "outline": [[0, 0], [40, 0], [40, 9], [0, 9]],
    "gates": { "west": [[0, 0], [0, 9]], "east": [[40, 0], [40, 9]] }
  },
  "flows": [
    { "from": "west", "to": "east", "per_minute": 100 },
    { "from": "east", "to": "west", "per_minute": 100 }
  ],
  "walkers": [{ "name": "Lan", "path": [[2, 20, 10], [14, 20, -1]] }]
}
```

Build the program, and run it on that file.

```sh
stet build
tmp/main scenes/street.json --out tmp/street.svg
```

It prints this report.

```text
Frames 0 to 479, at 24 a second

Scooters at frame 479:
  entrance  arrived  waiting  on screen  gone
  west      50       0        14         36
  east      50       0        19         31

Close shaves under 0.25 m: none

Jams: 1
  frames 223-340: 1 scooter stuck around [21.7, 0.9] (54)

Queues: none

Overlaps: none
```

Nobody touches Lan, but scooter 54 is held up near her for about five seconds. Open tmp/street.svg in a browser
to watch it. The findings are ringed as they happen, and marked on a timeline with the frame's number and counts.
If you don't like a take, try another `seed`, path or flow.

- `--clean` leaves the rings, the timeline and the walkers' dotted paths out of the picture.
- `--frame N` draws just that frame, as a still. The report is still of the whole scene.
- The exit code is 0 whatever the report finds. It's 1 for a mistake in the scene or a frame that isn't in it, and
  2 for a bad option or file, such as an `--out` that's the scene's own file. A refused run saves nothing.

There are three larger samples in scenes/. crossing.json has a river of scooters, junction.json has an island and
turning traffic, and crossroads.json has traffic lights.

## Writing a scene
Lengths are in meters and times are in seconds. x runs right and y runs down.

| Field | Default | Meaning |
|-|-|-|
| `seconds`, `fps` | `fps` 24 | The length and the frame rate. Frame 0 is at time 0. |
| `warm_up` | 0 | Seconds of traffic before frame 0, so that the street starts full. |
| `seed` | 1 | Another seed gives another take. |
| `close_shave` | 0.25 | A smaller gap than this is listed. |
| `street.outline` | | The corners of the road, in order. |
| `street.gates` | | Where scooters come and go. Each joins two neighboring corners of the outline, at least 2 m apart. The other sides are kerbs. |
| `street.islands` | none | Polygons on the road that scooters go round. They can't touch the outline or each other. |
| `flows[].from`, `to`, `per_minute` | | Two gates, and how many scooters arrive. Each flow has its own paint, of seven. |
| `flows[].speed` | 5 | Meters a second. Riders vary by 20% either way. |
| `flows[].via` | none | Lines to cross on the way, as in scenes/junction.json. Otherwise riders find their own way. |
| `flows[].cues` | none | Times that each send one more scooter, in rising order and within a day of 0. Negative times fall in the warm-up. `per_minute` is still required, and may be 0. |
| `walkers[].name`, `path` | | Marks of `[time, x, y]`. She walks steadily from each to the next, and stands still before the first and after the last. |
| `walkers[].radius` | 0.3 | The circle that she takes up. A scooter's radius is 0.8. |
| `lights[].name`, `line` | no lights | A traffic light, and its line from kerb to kerb, at least 2 m from any gate. It's drawn with a lamp beside it. |
| `lights[].from` | | The entrances whose scooters it binds, until their centers first cross its line. Others ignore it. |
| `lights[].red` | | Spans of `[start, end]`, in rising order. It's red from each start up to, but not including, its end. Negative times fall in the warm-up. |
| `lights[].cycle` | none | The spans repeat every so many seconds, backwards too. It's at least 1, and they must lie from 0 to it. |

scenes/crossroads.json has four lights like this one:

```json
{ "name": "west", "line": [[28, 30], [28, 42]], "from": ["west"], "red": [[16, 40]], "cycle": 40 }
```

This flow sends just two scooters, on cue:

```json
{ "from": "west", "to": "east", "per_minute": 0, "cues": [2, 7.5] }
```

## How the traffic rides
Each rider keeps picking a velocity that avoids the collisions that she foresees. She shares that effort with
other riders, and takes all of it for a walker. This is what riders usually do, and [Limits](#limits) says where
they fall short. NOTES.md has the finer rules.

- **Cues.** A cued scooter is due on screen at its entrance in the first frame at or after its cue, which counts
  to the nanosecond. At 25 frames a second, 0.28 is frame 7. A cue before the warm-up's first frame (frame 0
  if there's none), or after the last frame, sends nobody. The scooter goes ahead of any queue, but like
  every other it needs half a meter all round. Until it can enter it's counted as waiting, and the report lists
  it as late.
- **Bends.** Where traffic goes both ways through a bend, riders keep to their own right, with no via
  lines. One-way traffic cuts the corner.
- **Islands.** Riders who go straight on along a two-way road pass to the right of an island in its middle,
  whatever other flows there are. Only a via line wholly on the left, or no room on the right, overrules that.
- **A walker who stands.** On a straight, open road, riders get past one walker who leaves 2.2 m between her
  circle and a kerb, on either side. They give her 0.7 m where there's room, and what the gap allows where there
  isn't. Where no scooter fits, they wait. Two-way traffic needs 2.2 m on each side of her, or 4.2 m on one,
  where it gives her about 0.4 m.
- **A walker who strolls.** On a straight one-way road, riders go round one who walks either way along it at up
  to 1.5 m/s, if she leaves 3 m on one side.
- **Lights.** Riders know the timetable, and brake in good time. They pull up about 1.5 m from the line, and
  later ones close up behind, about 2 m apart across the road and on their own half if it's two-way. They
  back out of a walker's way, but never cross a red line for her.

## The report
The report has these parts, in this order. It reviews each frame, and not what happens between them.

- **Scooters** says how many have arrived at each entrance, and how many of those are waiting, on screen or gone.
- **Lights** is there if the scene has any. It gives the frames in which each was red and the most scooters
  that it held at once, from frame 0, and then how many that it bound have crossed, warm-up included. A red
  light holds the scooters that it binds 4 m or less from its line, or from one that it holds.
- **Late cues** is there if any are late. It lists each cued scooter that's due in frame 0 or later and isn't on
  screen in that frame, with the frame in which it is, or "still waiting" in the last. They go by due frame,
  then flow, then cue.
- **Close shaves** lists each time that a scooter comes too near another scooter or a walker.
- **Jams** lists scooters that stay within 1.5 m of a spot for 2 s. Those stuck together are one jam. The 2 s
  don't count if a light held the scooter during them or in the 5 s before.
- **Queues** lists each time that scooters have been waiting at an entrance for 2 s or more.
- **Overlaps** has a line for each pair whose circles overlap, in each frame.

The 2 s that make a jam or a queue may begin in the warm-up. It's then listed from frame 0, with only the
scooters that are stuck, or the most that wait, from that frame on.

## Limits
Nothing guarantees that riders never touch or never jam, which is why there's a report to read.

**Overlaps can happen even in light traffic.**
- They happen when traffic is packed solid, or a walker leaves riders nowhere to go.
- A walker who crosses at a lay-by can corner a rider and overlap her.
- A rider can clip a runner, and a cue can put a scooter in a walker's way.
- Riders in a flow at 1 m/s may be too slow to get out of the way of a walker who strolls.

**Leaving 2.2 m beside a walker isn't always enough.**
- A walker who stands near a light can stop even a one-way road for good. A group of three can trap a lone rider.
- On a two-way road, one who stands in a bend or within about 8 m of a gate can cause a jam, which may last.
- One who stands right in an entrance has to leave over 2.3 m, since a scooter needs half a meter to enter.
- Riders at 1 m/s can dawdle at a standing walker.
- Riders don't squeeze past a walker who is crossing. So one who walks into or out of a tight spot can hold a
  rider up for some seconds, or stop just as one darts by at under 0.25 m.
- Many walkers who stroll in a busy road choke it. Far more than 20 scooters a minute can pile up at just one.

**A road carries only so much, and beyond that it may jam for good.**
- Two-way traffic needs 4.2 m, between kerbs or beside a walker, and that carries 20 a minute each way. A 7 m
  bend carries roughly 50 a minute each way at the usual speed.
- Turning traffic can jam the crossroads, even when it's light. Riders don't sort themselves by where they'll
  turn, and a big queue that has to merge can jam too.
- Those who turn may need via lines to go round an island, and heavy traffic can still carry one round the other
  side of a small one. Rarely, an island at the end of an exit traps a lone rider.

**A scooter can't always enter on time.** The report lists each cue in the shot that's late.
- Nobody is held back to keep a gate clear for a cue, so a scooter that has just entered can make it late.
- A second cue can be late despite having room, while a walker stands in a two-way gate.
- Scooters enter only on a frame, so at one or two frames a second a gate lets fewer in.

**The report and the picture have gaps.**
- A green under 7 seconds can hide a blocked road from the report, since the light excuses the whole wait.
- A browser slides each scooter straight from one frame to the next. At a few frames a second, that can take it
  through a walker or a kerb, and the report doesn't list it.
- The animation jumps where it loops.

**Some scenes are slow to work out.** Dozens of walkers who stroll in the road can take from ten seconds to a
minute, and so can a curve with hundreds of sides.

## What's proved and what's tested
`stet prove` checks the proofs, and `stet test --scripts` runs the tests. A proof covers every scene, and a test
covers only those that it tries.

The proofs are about runs that finish. They don't rule out a crash, such as running out of memory, or the
refusal of a good scene. They're about the frames that the program works out. That the SVG shows those
frames is only tested, and so is the printing of everything in the report but the overlaps.

### Proved
- **The scene.** It has the file's frame rate, seed and close shave, and its length and warm-up to the
  nearest frame. Each flow has its rate, speed, entrance and cues, and each light has its line, entrances
  and times. Cues and lights are timed to the nearest nanosecond. Reading the street, and a flow's exit
  and via lines, is only tested.
- **Walkers.** Each frame has every walker, at her size and where her script puts her, to the nearest
  millimeter. She's on each mark at its time, moves steadily between marks, and stands still before the
  first and after the last.
- **Room to enter.** In the frame in which a scooter enters, it's at least half a meter from every other
  scooter and walker. Those that entered in the warm-up may be closer by frame 0.
- **Counts.** In every frame, each scooter that has arrived at an entrance is counted as waiting, on
  screen or gone, and "on screen" is the number in that frame. A scooter stops waiting only by appearing.
  None is in a frame twice, changes its flow or comes back. At each entrance, cued scooters go before the
  rest, and the rest go in the order that they arrived. That a scooter is gone only once it has reached
  its exit is only tested.
- **Cues.** At an entrance whose flows all have a rate of 0, each cue adds exactly one to "arrived", in
  the first frame at or after it. At any other entrance, the proof says only that "arrived" is at least
  the number of cues so far. A scooter that has arrived may still be waiting.
- **Late cues.** Those that are found are exactly the cues that are due in a frame which doesn't have their
  scooter. That a scooter keeps its own cue as it rides, the frame in which a late one appears, and the
  list's order are only tested.
- **Overlaps.** The printed report ends with a line for every overlap in every frame, with the frame's
  number and both names, and lists no overlap that isn't there. That covers two scooters, a scooter and
  a walker, two walkers, and a scooter and a kerb. Which sides are kerbs, the distance to one, an
  overlap's depth and place, and that none is listed twice are only tested.
- **Close shaves.** Those that are found cover exactly the frames in which a scooter is too near another
  scooter or a walker. Making one entry of each run of frames, and picking its closest moment, are only
  tested.
- **Lights.** A light's timetable says red exactly in its spans, as they repeat. Riders move in small
  steps, and the line is closed for any step in which it's red at any moment. That the line opens on
  green, and that each frame has the timetable's color, are only tested.
- **Red lines** (checked on every step). A rider stays put rather than cross a closed line that binds her,
  and it binds her until she crosses it while it's open. Handing each rider her lights at each step, and
  the geometry of what counts as crossing, are only tested.
- **One take.** The report and the saved picture are made from the same frames and the same findings.
  Those frames depend on nothing but the scene, so on no clock or outside random number.
- **Your scene file.** The picture is saved only after a check that its file isn't the scene's.

### Only tested
- **All of the riding is only tested.** The tests check that scooters arrive at your rate, ride at your speed, stay
  on the road, take their via lines and leave by their exit, and that riders share a swerve as described.
- **The widths and rates on this page come from tests** of bends, islands, lights and walkers, many of them drawn
  at random. Most have one walker on a straight road, and allow a jam of up to 5 s at 20 scooters a minute.
- **Cues and lights are tested in random crowds.** No cued scooter is seen early, and nobody is seen to cross on red.
- **Finding jams and queues is only tested,** and so is which scooters a light holds. One part is proved: any 2 s in
  which a scooter is stuck are picked out, unless it's marked as held in them or shortly before.
- **The SVG is played back** by a small viewer, which isn't a browser. A separate checker compares it with the scene,
  works out the findings again from what it sees, and compares them with the report.
- **Takes are tested to repeat.** The three larger samples match their recorded checksums, the first scene gives the
  report above, and a warm-up plays as the start of a longer scene would.
- **Refusals and speed are only tested.** A street with a way through is accepted, a scene with a mistake is refused,
  and the time taken grows in step with a scene's length.

### Checked as it runs
A scene is refused unless its numbers are in their ranges, and each walker's and light's times rise.
