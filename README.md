# Scooters Around a Pedestrian

Background traffic for an animation. You give it a street, the flow from each entrance and your
walkers' timed paths. The riders find their own way: each keeps picking a velocity that avoids
predicted collisions, sharing the effort with other riders and taking all of it for a walker. You get
an overhead animated SVG, and a list of the close shaves, jams and overlaps to review.

## Running it

    stet build
    tmp/main scenes/crossing.json --out tmp/crossing.svg
    tmp/main scenes/junction.json --out tmp/junction.svg --clean
    tmp/main scenes/junction.json --out tmp/still.svg --frame 288

Open the SVG in a browser, where it plays in a loop. Findings are ringed as they happen, and marked on
a timeline with the frame's number and counts. `--clean` leaves those aids out, and `--frame N` draws
one frame as a still. The report goes to standard output. The exit code is 0 whatever the report finds,
1 for a mistake in the scene or a frame that isn't in it, and 2 for a bad option or file.

## The scene
Lengths are in meters and times in seconds. x runs right and y runs down.

```json
{
  "seconds": 24,
  "warm_up": 15,
  "street": {
    "outline": [[0, 0], [48, 0], [48, 18], [0, 18]],
    "gates": { "west": [[0, 0], [0, 18]], "east": [[48, 0], [48, 18]] }
  },
  "flows": [
    { "from": "west", "to": "east", "per_minute": 220 },
    { "from": "east", "to": "west", "per_minute": 220 }
  ],
  "walkers": [
    { "name": "Lan", "path": [[1, 23, 20], [11, 24, 9], [12, 24, 9], [22, 25, -2]] }
  ]
}
```

| Field | Default | Meaning |
|-|-|-|
| `seconds`, `fps` | `fps` 24 | The length and the frame rate. Frame 0 is at time 0. |
| `warm_up` | 0 | Seconds of traffic before frame 0, so that the street starts full. |
| `seed` | 1 | Another seed gives another take. |
| `close_shave` | 0.25 | A smaller gap than this is listed. |
| `street.outline` | | The corners of the road, in order. |
| `street.gates` | | Where scooters come and go. Each joins two neighboring corners of the outline, at least 2 m apart. The other sides are kerbs. |
| `street.islands` | none | Polygons on the road that scooters go round. They can't touch the outline or each other. |
| `flows[].from`, `to`, `per_minute` | | Two gates, and how many scooters arrive. Each flow has its own paint, of seven. |
| `flows[].speed` | 5 | Meters a second. Riders vary by 20% either way. |
| `flows[].via` | none | Lines to cross on the way, as in scenes/junction.json. Otherwise riders take the shortest way. |
| `walkers[].name`, `path` | | Marks of `[time, x, y]`. She walks steadily from each to the next, and stands still before the first and after the last. |
| `walkers[].radius` | 0.3 | The circle that she takes up. A scooter's radius is 0.8. |

## The report
- **Scooters:** for each entrance, how many have arrived, and are waiting, on screen or gone.
- **Close shaves:** a scooter comes too near another scooter or a walker.
- **Jams:** scooters stay within 1.5 m of a spot for 2 s. Those stuck together are one jam.
- **Queues:** scooters have been waiting at an entrance for 2 s or more.
- **Overlaps:** a line for each pair whose circles overlap, in each frame. They happen when a walker
  leaves riders nowhere to go, or traffic is packed solid. Try another seed, path or flow.

## What's proved and what's tested
Proved:
- A walker's position at each mark's time is exactly that mark, and she holds her first and last.
- A scooter is let in only if it has half a meter between it and every scooter on screen, and every
  walker that the check is given.
- In every frame, each entrance's arrivals equal its scooters waiting, on screen and gone.
- Given a frame's circles, the search for overlaps finds every pair that overlaps, and no other.

Only tested:
- That a walker is in the right place between her marks, in the entry check and in the SVG.
- That scooters arrive at the rate asked for, stay on the road and leave only by their exit.
- The steering: that riders share a swerve evenly, take all of it for a walker and find their exit.
  Nothing guarantees that they never touch, which is why overlaps are listed.
- That the report lists each overlap in its frame, and matches the SVG when that's played back.
- Close shaves, jams and queues, and that a seed repeats its take.
