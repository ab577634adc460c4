# Notes

## Open questions about the spec
- The brief doesn't say what a close shave or a jam is, how large a scooter is or how much room it needs
  to enter. The choices made here are in README.md.
- Which side does traffic keep to? It's the right, as in Hanoi. For the left, mirror the scene and the
  picture.
- Does a walker exist outside her script's times? Here she stands on her first and last marks, so she
  never pops into the traffic. To be out of sight, she has to walk off the picture.
- Should a jam clear itself? Riders never back up, so some last for the rest of the scene, and are
  listed. Riders both ways cut to the inside of a bend, and a 7 m bend locks at 36 a minute each way.
  A via line across the outer half cures that, but not at twice the rate. Two riders can also block each
  other in a 3 m two-way lane or a 2.1 m corner. The alternative is lanes through bends and a rule for
  giving way, which would change every take.
- Should riders squeeze past a walker who stands still? They want 0.7 m from her, so one in the middle
  of a 5 m road, or just off a 2.2 m alley, stops the traffic. A smaller margin would look less calm.
- Does what happens between frames matter? It isn't reviewed, but a browser slides each scooter straight
  from one frame to the next. At a few frames a second, that can take it through a walker or a kerb.

## Rules that must always hold
1. My pedestrian is where my script puts her, when it puts her there, whatever the traffic does.
2. A scooter never appears on top of anyone. It waits until there's room.
3. No scooter is lost or made up. Each one that has arrived is waiting, on screen or gone.
4. If two things overlap in a frame, the report lists that frame. It lists no overlap that isn't there.
5. Two riders share the effort of missing each other. A rider takes all of it for a pedestrian.
6. The same scene gives the same animation every time, and the report describes that animation.

## Other rules
- Overlaps are judged at each frame, to the millimeter, and not between frames or in the warm-up.
  Circles that just touch don't overlap, and nor does a scooter that just touches a kerb.
- A scooter that gets exactly 1.5 m in 2 s isn't stuck. Scooters that are stuck at the same time, and got
  stuck no more than 5 m apart, are in one jam.
- A walker can't have a name that the report uses for something else, such as "scooter 3" or "the kerb".
- Two walkers who overlap are listed, but they can't have a close shave. A scooter on a kerb would be
  listed as an overlap too.
- A rider who is boxed in crowds other riders before she crowds a walker, and never mounts a kerb.
- Riders know where a walker will go in the next second, so a sudden start doesn't catch them out.
- Where one flow enters by a gate and another leaves by it, each uses its own right half. If there's
  no way through that half, it uses the whole gate.
- Scooters start only in the parts of a gate from which they can get to their exit.
- Scooters at one entrance enter in the order that they arrived. They're numbered as they enter, and the
  numbers and counts include the warm-up.
- Scooters enter only on a frame, so at one or two frames a second a gate lets fewer in.
- A scooter needs a gap of about 1.9 m between kerbs, or up to 2.3 m past a sharp corner. A flow that
  can't get through is refused.
- A rider is done with a via line once she's within 2 m of it, or 4 m past its end, with no kerb in her
  way to it. So a slow rider may turn just short of it, and heavy traffic can still carry one round
  the other side of a small island.
- A flow that enters and leaves by the same gate needs a via line to turn at.
- A script may begin before 0 or outlast the scene. It's cut, and never stretched.
- The picture shows the outline and 3.5 m of pavement, except on a side where a gate is at the edge.
- A scene is refused if it has an unknown field, two walkers with one name, or a number outside these
  ranges: coordinates within 100 km, times within a day, 1 to 1,000 frames a second, 0 to 100,000
  scooters a minute, speeds of 1 to 30 m/s, and a radius or a close shave of 0.01 to 100 m.
- `--out` may not be the scene's own file.
