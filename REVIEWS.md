# Reviews

## 2027-01-08, at 38c81ef

### What was tried
- 2,400 random scenes on nine kinds of street, with lights, cues, via lines and walkers, played back from
  the SVG with the checkers in test/. The counts, room to enter and red lines held in all of them. In the
  800 with more than a lone rider, the listed findings were compared with the picture too, and matched.
- About 19,000 takes on straight roads, with a walker who stands, strolls, crosses at a gate or is in a
  group, with lights and without. The bugs below came from these, and from trying cues by hand.
- Cues at the first and last frames, in the warm-up and at 29.97 frames a second. Lights that are slanted,
  doubled, on a via line or 2 m from a gate.
- A scene that's cut short or piped in, the picture given as the scene, and `--out` as a link to the scene.
- Sizes: an hour of the crossing took 44 s, its 24 s at 1,000 frames a second took 9 s, and a quiet day
  with a day's warm-up took 2 s. Nothing panicked.

### Bugs, worst first
Each input is a whole scene. The jams and overlaps in 1 to 3 are listed in the report.

**1. A walker who walks along the road drives a rider back to the gate, and then walks through her.**

```json
{"seconds": 40, "seed": 5,
 "street": {"outline": [[0,0],[40,0],[40,7],[0,7]], "gates": {"west": [[0,0],[0,7]], "east": [[40,0],[40,7]]}},
 "flows": [{"from": "west", "to": "east", "per_minute": 0, "cues": [1]}],
 "walkers": [{"name": "Lan", "path": [[0, 30, 5.5], [35, -5, 5.5]]}]}
```

- Right: the lone rider goes round Lan, who walks at 1 m/s with 5.2 m of empty road beside her. SPEC.md has
  riders take all the effort of missing a walker, and README.md has overlaps only where a walker leaves
  them nowhere to go, or traffic is packed.
- Seen: the rider steers in between Lan and the kerb, stops at [19.6, 6.1], turns round, and rides the
  wrong way ahead of her for 19 m. At the gate they overlap in frames 697 to 722, by up to 0.5 m.
- At 20 a minute with no cue, 9 of seeds 1 to 10 have an overlap. So do 9 with Lan at 1.4 m/s, and 9 on a
  12 m road with her at y = 10.5.
- If she goes the traffic's way at 0.5 m/s (`[[0, 20, 5.5], [40, 40, 5.5]]`, 20 a minute, seed 1), riders
  trail her and don't pass, and there's a jam from frame 181 to the end.

**2. A walker who stands near a light stops the road for good, through every green.**

```json
{"seconds": 150,
 "street": {"outline": [[0,0],[40,0],[40,7],[0,7]], "gates": {"west": [[0,0],[0,7]], "east": [[40,0],[40,7]]}},
 "flows": [{"from": "west", "to": "east", "per_minute": 20}],
 "walkers": [{"name": "Lan", "path": [[0, 16, 5.5]]}],
 "lights": [{"name": "zebra", "line": [[20,0],[20,7]], "from": ["west"], "red": [[0, 20]], "cycle": 30}]}
```

- Right: the queue moves off on each 10 s green. README.md says that riders get past a walker who leaves
  2.2 m, and she leaves 5.2 m. Without the light, or without Lan, 48 of 50 are gone and there's no jam.
- Seen: 8 are gone, 28 wait outside and 14 are in a jam from frame 507 to the end. Scooters 5 and 7 are at
  [14.2, 6.0] and [12.6, 4.8] in frame 960, and still there in frame 3599, with the road ahead empty.
- Of 1,053 such scenes (roads of 5 to 7 m, three timetables, Lan within 5 m of the line), 42 ended in a jam
  of over a minute. One is a 5 m road with Lan at [17, 3.5], where 3 are gone. Another has her beyond the
  line, at [22, 3.5] on a 6 m road, where 15 are.

**3. A lone rider stops for good among three standing walkers, though there's room to pass.**

```json
{"seconds": 60, "seed": 2,
 "street": {"outline": [[0,0],[40,0],[40,9],[0,9]], "gates": {"west": [[0,0],[0,9]], "east": [[40,0],[40,9]]}},
 "flows": [{"from": "west", "to": "east", "per_minute": 0, "cues": [1]}],
 "walkers": [{"name": "a", "path": [[0, 19, 5.5]]}, {"name": "b", "path": [[0, 22, 3.5]]},
             {"name": "c", "path": [[0, 19.5, 9]]}]}
```

- Right: she gets past. There's 3.2 m between b and the kerb, and 3 m between a and b. README.md and
  NOTES.md ask for 2.2 m.
- Seen: she's stuck from frame 138 to the end, and comes to rest at [19.7, 3.8]. She never gets past on 77
  of seeds 1 to 100.

**4. A cued scooter is late with room to enter, while a walker stands in a two-way gate.**

```json
{"seconds": 5, "fps": 25,
 "street": {"outline": [[0,0],[40,0],[40,9],[0,9]], "gates": {"west": [[0,0],[0,9]], "east": [[40,0],[40,9]]}},
 "flows": [{"from": "west", "to": "east", "per_minute": 0, "cues": [1.99, 2]},
           {"from": "east", "to": "west", "per_minute": 0}],
 "walkers": [{"name": "Lan", "path": [[0, 0, 6.7]]}]}
```

- Right: both are on screen in frame 50. NOTES.md gives a flow the other half of the gate while a walker
  blocks its own, and a cued scooter needs only room, anywhere in its part. Without the empty second flow,
  both enter in frame 50, at y = 5.04 and 2.25.
- Seen: the first enters in frame 50 at y = 5.04. The second waits until frame 58, though the gate is free
  from y = 1 to 2.9, and the report doesn't show it.

### For the owner to decide
These follow the written rules, or fall in a gap that they name, but could spoil a shot.

- **A light can hide a jam that never ends.** On a 3 m road, Lan stands at [20, 1.5], on the line of a
  light with `"red": [[0, 5]], "cycle": 11`. A scooter is stuck behind her for nearly two minutes, and the
  report says "Jams: none". By the rule, any green under 7 s is wholly excused.
- **A late cue isn't reported,** and cues can make each other late. On an empty one-way 7 m road at 25
  frames a second, `[2, 2.04, 2.08]` enter in frames 50, 51 and 55, though three fit abreast.
- **A cue can put a scooter where a walker then runs into it.** On a two-way 6 m road with seed 7, a cue of
  3.5 and Lan on `[[0, 1, -1], [6, 1, 7]]`, they overlap for 12 frames, which are listed.
- **A lone rider who waits for a red behind a standing walker is listed as a jam.** On a two-way 6 m road
  with a line at x = 20 and Lan at [17, 4.5], she waits over 4 m back, and the light says "up to 0 held".
- **Slow riders dawdle at a standing walker.** At speed 1, on a 9 m road with seed 6, a cue of 1 and Lan at
  [26.5, 3.5], the lone rider is stuck for 9 s.
- **A finely drawn curve is slow.** 30 s of a two-way quarter circle took 2 s with 50 sides to each kerb,
  22 s with 200 and 81 s with 400.
- **A scene saved with a byte order mark is refused,** as "a syntax error at byte 0".

## 2027-01-08, a second review, at 6790e21

The code is the same, so the four bugs above still stand. This one looked where that one didn't.

### What was tried
- The three samples in Chromium, at about 1,300 frames, with one at 29.97 a second and one of ten minutes.
  The scooters and walkers were within a millimeter, and the frame numbers and the lights' colors were right.
- 12,000 scenes of light traffic on eleven kinds of street, among them medians, refuges, roundabouts,
  lay-bys, T-junctions and hairpins, each plain or with one light, via line or walker.
- 14,000 lone riders, at up to 30 m/s, who meet a cart or a walker who crosses, runs, darts out or turns back.
- Names with markup, accents and emoji, a road at 72 angles and 99 km out, a square with no kerbs, the
  extreme seeds, no flows, a gate named twice, and `--out` as a hard link, a folder and standard output.
- Sizes: the crossing took under 3 s with 80 walkers, 20 bollards or 100,000 a minute, and 32 s when it was
  1 km long, with 1,521 on screen. Nothing panicked.

### Bugs, worst first
Each input is a whole scene. The jams and overlaps in 5 to 8 are listed in the report.

**5. A via line across a two-way road sends riders to the left of an island, and jams the road for good.**

```json
{"seconds": 150,
 "street": {"outline": [[0,0],[40,0],[40,7],[0,7]], "gates": {"west": [[0,0],[0,7]], "east": [[40,0],[40,7]]},
            "islands": [[[18,3],[22,3],[22,4],[18,4]]]},
 "flows": [{"from": "west", "to": "east", "per_minute": 10, "via": [[[10,0],[10,7]]]},
           {"from": "east", "to": "west", "per_minute": 10, "via": [[[10,0],[10,7]]]}]}
```

- Right: riders keep right and get through. The line runs from kerb to kerb, so they'd cross it anyway, and
  NOTES.md lets only one on the wrong side overrule keeping right. Without it, all keep right, 47 of 50 are
  gone, and seeds 1 to 20 have no jam.
- Seen: 12 are gone, with a jam from frame 131 to the end. Scooter 1 passes the island eastbound at y = 1.9,
  and scooter 2 westbound at y = 4.9. After ten minutes, 13 are gone. All 20 seeds jam for over a minute.
- With both lines at x = 20, over the island, there's no jam, but every rider passes on the left and the
  report gives no sign of it.

**6. One standing walker locks a two-way road, though she leaves room for two scooters abreast.**

```json
{"seconds": 150,
 "street": {"outline": [[0,0],[40,0],[40,6],[0,6]], "gates": {"west": [[0,0],[0,6]], "east": [[40,0],[40,6]]}},
 "flows": [{"from": "west", "to": "east", "per_minute": 20}, {"from": "east", "to": "west", "per_minute": 20}],
 "walkers": [{"name": "Lan", "path": [[0, 20, 1.5]]}]}
```

- Right: riders get past. README.md asks for 2.2 m, and she leaves 4.2 m. That isn't a lane "too narrow for
  two scooters", since a road that's 4.2 m wide all along gets 95 of these 100 through. With a 0.6 m square
  island in her place, 93 are gone and there's no jam.
- Seen: 10 are gone, 41 wait outside and 49 are on screen, with a jam from frame 216 to the end. After ten
  minutes, 13 are gone. Of seeds 1 to 20, 16 jam for over a minute, and so do 4 at 15 a minute each way.
  Unlike bug 2, it needs no light.

**7. A walker who crosses near a lay-by drives a lone rider into its corner, and walks through her.**

```json
{"seconds": 30, "seed": 2,
 "street": {"outline": [[0,0],[40,0],[40,7],[26,7],[26,10],[14,10],[14,7],[0,7]],
            "gates": {"west": [[0,0],[0,7]], "east": [[40,0],[40,7]]}},
 "flows": [{"from": "west", "to": "east", "per_minute": 0, "cues": [3]}],
 "walkers": [{"name": "Lan", "path": [[2, 24.5, -1], [14, 24.5, 11]]}]}
```

- Right: the rider slows or passes behind Lan, who crosses an empty road at a steady 1 m/s. That's SPEC.md's
  own scene, and README.md has overlaps only where riders have nowhere to go.
- Seen: the rider veers 6 m from her line to pass in front, and stops in the corner at [25.1, 9.1]. They
  overlap in frames 269 to 293, by up to 0.5 m.
- Of seeds 1 to 100, 48 have an overlap. So do 48 at 20 a minute with no cue, against none with no lay-by.

**8. A turning flow, even an empty one, sends other flows the wrong way round a roundabout.**

```json
{"seconds": 400, "seed": 2,
 "street": {"outline": [[0,30],[30,30],[30,0],[42,0],[42,30],[72,30],[72,42],[42,42],[42,72],[30,72],[30,42],[0,42]],
            "gates": {"west": [[0,30],[0,42]], "north": [[30,0],[42,0]], "east": [[72,30],[72,42]], "south": [[30,72],[42,72]]},
            "islands": [[[34,32],[38,32],[40,34],[40,38],[38,40],[34,40],[32,38],[32,34]]]},
 "flows": [{"from": "west", "to": "east", "per_minute": 10}, {"from": "east", "to": "west", "per_minute": 10},
           {"from": "north", "to": "south", "per_minute": 10}, {"from": "south", "to": "north", "per_minute": 10},
           {"from": "west", "to": "north", "per_minute": 0}]}
```

- Right: riders who go straight on along a two-way road pass to the right of the island, since NOTES.md says
  that traffic keeps right. Without the last flow they all do, 254 of 266 are gone, and no jam is over 4 s.
- Seen: about one in five passes on the left, into the oncoming traffic. Scooter 2, southbound, is at
  [41.1, 35.9] in frame 179. There's a jam from frame 2069 to the end, and 163 are gone.
- It isn't crowding: a lone southbound rider goes left on 53 of seeds 1 to 100.

**9. A shot of 2 s or less lists no jam or queue, however long the road has been blocked.**

```json
{"seconds": 2, "warm_up": 60,
 "street": {"outline": [[0,0],[40,0],[40,3],[0,3]], "gates": {"west": [[0,0],[0,3]], "east": [[40,0],[40,3]]}},
 "flows": [{"from": "west", "to": "east", "per_minute": 40}],
 "walkers": [{"name": "Lan", "path": [[0, 20, 1.5]]}]}
```

- Right: a jam and a queue in frames 0 to 47. NOTES.md says that every jam that remains is listed, and
  README.md lists a queue where scooters "have been waiting" for 2 s. Both began well back in the warm-up.
- Seen: "Jams: none" and "Queues: none", with 10 stuck for the whole shot and 31 waiting. With one frame
  more (`"seconds": 2.05`), both are listed from frame 0.

### For the owner to decide
- **Turns can lock the crossroads.** README.md says that mixed turns can jam. With scenes/crossroads.json's
  60 a minute from each side split into 40 straight on and 10 for each turn, seeds 1 to 4 all have a jam that
  begins by 95 s and lasts to the end of a 240 s take. At half those rates, the longest is 35 s.
- **A two-way road of 3.7 m lets nobody through** at 20 a minute each way, though two scooters take up 3.2 m.
  One of 4.2 m flows. README.md doesn't say what width is "too narrow for two", and the scene isn't refused.
- **A lone rider can clip a runner.** On a one-way 7 m road with seed 9, a cue of 1 and Lan at 5 m/s on
  `[[3, 14, 8], [4.8, 14, -1]]`, they overlap by 3 cm for two frames, which are listed. It's 1 seed in 100,
  and none at 4 m/s, but NOTES.md says that a sudden start doesn't catch riders out.
