# Notes

## Rules that must always hold
1. My pedestrian is where my script puts her, when it puts her there, whatever the traffic does.
2. A scooter never appears on top of anyone. It waits until there's room.
3. No scooter is lost or made up. Each one that has arrived is waiting, on screen or gone.
4. If two things overlap in a frame, the report lists that frame. It lists no overlap that isn't there.
5. Two riders share the effort of missing each other. A rider takes all of it for a pedestrian.
6. The same scene gives the same animation every time, and the report describes that animation. A new version
   may change a scene's take, but not who arrives when.
7. A scooter gets out of a jam only by riding, never by jumping, vanishing or mounting a kerb.
8. Every jam and queue that reaches into the shot is listed. Only a wait at a light excuses a jam.
9. No scooter crosses the line of a red light that binds it, at any speed or frame rate, however it's
   crowded.
10. Each cue in the scene or its warm-up sends exactly one scooter, and never early. One that's due in the shot
    is on screen in its frame or listed as late, and never both.

## Other rules

### Routes
- Traffic keeps right, as in Hanoi. For the left, mirror the scene and the picture.
- A road is two-way at a bend, an island or a light if flows pass there in both directions, by any gates and even
  at a rate of 0. At an island, it's also two-way for a rider who keeps to half of either of her gates.
- A scooter needs a gap of about 1.9 m between kerbs, or up to 2.3 m past a sharp corner. A flow that can't get
  through is refused, and so is one that enters and leaves by the same gate with no via line to turn at.
- Riders slow for a sharp turn that's two-way or under 4 m wide. From 12 m away, they fall into single file
  for a two-way corner under 9 m wide, a one-way corner under 4 m, and a tight gap beside a standing walker.
- A rider may take either side of an island that's wholly 0.9 m or more right of the middle.
- A via line on the left overrules keeping right at a two-way bend beside it. Among islands it does so only at the
  nearest, and at any that's up to 4 m further, and only if no scooter fits on the line right of the middle.
  Those who keep right of an island aim for the right-hand part of their other via lines.
- A rider is done with a via line once she's within 2 m of it, or 4 m past its end, with no kerb in her
  way to it. So a slow rider may turn just short of it.

### Entering
- Where one flow enters by a gate and another leaves by it, each uses its own right half. If there's no way
  through that half, it uses the whole gate. While a walker blocks one half, both directions use the other, and
  those who are put out of their own half enter as near it as they can.
- Scooters start only in the parts of a gate from which they can get to their exit.
- Scooters are numbered as they enter, and the numbers and counts include the warm-up.
- A cued scooter needs only room, anywhere in its flow's part of the gate, which is searched every 2 cm, or in
  10,000 steps if it's over 200 m. If it has no clear way ahead, it enters at rest. Others wait for a clear way,
  and so stay outside while a light's queue reaches the gate.
- Two cues of one flow in the same nanosecond don't rise, but two in the same frame send two scooters. Those due
  at one gate in one frame go in the order of their flows, and fill it from the right.
- A cue between the warm-up's last frame and frame 0 is due in frame 0.

### Walkers
- A script may begin before 0 or outlast the scene. It's cut, and never stretched. To be out of sight, a walker
  has to walk off the picture.
- A walker stands if she moves no more than 5 cm in the next half second. Riders try a gap from about
  2.05 m between her and a kerb, or 2.2 m between two who stand.
- A walker strolls if she follows the nearest kerb, straying by no more than 0.2 m/s and half her speed along
  it. On any road, riders pick their way past her four times a second, as if she stood where she is.
- Riders know where a walker will go in the next second. They don't swerve for one who is well beyond their exit,
  and only keep their distance.
- In two-way traffic, a rider takes a tight gap on her own side of a standing walker, rather than a wide one
  among the oncoming traffic. Where the walker leaves from about 4.05 to 6.4 m on one side and under 3 m on the
  other, those who have her on their left leave a lane free beside her, and everyone slows to 4.5 m/s.
- A rider who is caught beside a standing walker backs out, and those behind her leave her room. One who is boxed
  in crowds other riders before she crowds a walker.

### Lights
- A light's `from` goes by name. If one side of the street has two names, each is its own entrance.
- A light's line may run onto the pavement or over an island. It may be exactly 2 m from a gate, or end
  exactly 0.1 m from a kerb. One that only runs along a kerb misses the road.
- A light's spans can't touch. With no spans, it's always green.
- A scooter is free of a light once it has crossed the line, in either direction. If it's pushed back
  before a frame shows it there, that crossing doesn't count.
- A rider who couldn't get over the line before the red stops or stays put, even while it's still green. From
  rest at the line she wants about 0.9 s, or up to 2.4 s in a flow at 1 m/s. One who is caught with her circle on
  the line, by a sudden hold-up, backs off it.
- A green that no frame shows lets nobody through, since they'd be seen to cross on red.
- Riders wait in files 2.05 m apart, so a 7 m road takes three abreast, or one if it's two-way. In a bend, or
  where the kerbs aren't roughly parallel, they wait along their own routes.
- Within 15 m of a queue, and for 8 s after, riders keep their line and follow rather than overtake.
- A waiting rider gives a walker 0.3 m, and backs out of the path of one who will cross in the next 3.5 s.
  She waits behind one who stands, unless there's room beyond.

### The report and the picture
- Overlaps are judged to the millimeter, and not in the warm-up. Circles that just touch don't overlap, and nor
  does a scooter that just touches a kerb. Two walkers can overlap, but they can't have a close shave.
- A scooter that gets exactly 1.5 m in 2 s isn't stuck. Scooters that are stuck at the same time, and got
  stuck no more than 5 m apart, are in one jam. One that got stuck in the warm-up counts where it is in
  frame 0.
- Scooters that wait at a light without being held are listed as a jam. That happens to those that it doesn't
  bind, and to those behind a gap of over 4 m that a walker makes in its queue.
- The report says that a light was red in so many "frames", even if it's one.
- The picture shows the outline and 3.5 m of pavement, except on a side where a gate is at the edge. It doesn't
  mark late cues.
- A light's line is drawn only where it's on the road. Its lamp is on its riders' right if there's room
  in the picture.

### Refusals
- A scene is refused if it has an unknown field, two walkers or two lights with one name, or a walker with a name
  that the report uses for something else, such as "scooter 3" or "the kerb".
- So is one with a number outside these ranges: coordinates within 100 km, times within a day, 1 to 1,000 frames
  a second, 0 to 100,000 scooters a minute, speeds of 1 to 30 m/s, and a radius or a close shave of 0.01 to
  100 m. A light's cycle is at most a day.
