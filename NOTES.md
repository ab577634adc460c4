# Notes

## Rules that must always hold
1. My pedestrian is where my script puts her, when it puts her there, whatever the traffic does.
2. A scooter never appears on top of anyone. It waits until there's room.
3. No scooter is lost or made up. Each one that has arrived is waiting, on screen or gone.
4. If two things overlap in a frame, the report lists that frame. It lists no overlap that isn't there.
5. Two riders share the effort of missing each other. A rider takes all of it for a pedestrian.
6. The same scene gives the same animation every time, and the report describes that animation.
7. A scooter gets out of a jam only by riding, never by jumping, vanishing or mounting a kerb.
8. Every jam and queue that reaches into the shot is listed. Only a wait at a light excuses a jam.
9. No scooter crosses the line of a red light that binds it, at any speed or frame rate, however it's
   crowded.
10. Each cue in the scene or its warm-up sends exactly one scooter, and never early.
11. Every cue that's due in the shot is on screen in its frame or listed as late, and never both.
12. A new version may change a scene's take, but not who arrives when.

## Other rules
- Traffic keeps right, as in Hanoi. For the left, mirror the scene and the picture.
- A walker stands on her first and last marks outside her script. To be out of sight, she has to walk off
  the picture.
- A bend is two-way if flows pass it in both directions, by any gates and even at a rate of 0.
- Riders slow for a sharp turn that's two-way or under 4 m wide. From 12 m away, they fall into single file
  for a two-way corner under 9 m wide, a one-way corner under 4 m, and a tight gap beside a standing walker.
- A via line on the wrong side of a two-way bend overrules keeping right there.
- A road is two-way at an island if flows pass it both ways, or the rider keeps to half of either of her gates.
  She may take either side of one that's wholly 0.9 m or more right of the middle.
- A via line is wholly on the left if no scooter fits on it right of the middle. Those who keep right of an
  island aim for the right-hand part of their other via lines.
- A via line on the left overrules keeping right only at the nearest island, and at any that's up to 4 m
  further.
- A walker stands if she moves no more than 5 cm in the next half second. Riders try a gap from about
  2.05 m between her and a kerb, or 2.2 m between two who stand.
- A walker strolls if she follows the nearest kerb, straying by no more than 0.2 m/s and half her speed along
  it. On any road, riders pick their way past her as if she stood where she is for the moment.
- Riders don't swerve for a walker who is well beyond their exit. They only keep their distance.
- Riders don't squeeze past a walker who is crossing. So one who walks into or out of a tight spot can hold
  a rider up for some seconds, or stop just as one darts by at under 0.25 m.
- In two-way traffic, a rider takes a tight gap on her own side of a standing walker, rather than a wide
  one among the oncoming traffic.
- Where a walker leaves two-way traffic from about 4.05 to 6.4 m on one side and under 3 m on the other, those
  who have her on their left leave a lane free beside her, and everyone slows to 4.5 m/s.
- A walker who stands right in an entrance has to leave over 2.3 m, since a scooter needs half a meter to
  enter.
- A rider who is caught beside a standing walker backs out, and those behind her leave her room.
- While a walker blocks one half of a two-way gate, both directions use the other.
- Overlaps are judged at each frame, to the millimeter, and not between frames or in the warm-up.
  Circles that just touch don't overlap, and nor does a scooter that just touches a kerb.
- A scooter that gets exactly 1.5 m in 2 s isn't stuck. Scooters that are stuck at the same time, and got
  stuck no more than 5 m apart, are in one jam. One that got stuck in the warm-up counts where it is in
  frame 0.
- A walker can't have a name that the report uses for something else, such as "scooter 3" or "the kerb".
- Two walkers who overlap are listed, but they can't have a close shave. A scooter on a kerb would be
  listed as an overlap too.
- A rider who is boxed in crowds other riders before she crowds a walker, and never mounts a kerb.
- Riders know where a walker will go in the next second, so a sudden start doesn't catch them out.
- Where one flow enters by a gate and another leaves by it, each uses its own right half. If there's
  no way through that half, it uses the whole gate.
- Scooters start only in the parts of a gate from which they can get to their exit.
- Scooters at one entrance enter in the order that they arrived, except that cued ones go before the rest.
  Those cued for the same frame go in the order of their flows. Scooters are numbered as they enter, and
  the numbers and counts include the warm-up.
- A cued scooter needs only room, anywhere in its flow's part of the gate, which is searched every 2 cm, or
  in 10,000 steps if it's over 200 m. Others also wait for a clear way ahead. If a cued one has none, it
  enters at rest. Several that are due at one gate fill it from the right.
- Nobody is held back to keep a gate clear for a cue, so one who has just entered can make it late.
- A cue between the warm-up's last frame and frame 0 is due in frame 0. Late cues aren't marked in the picture.
- Two cues of one flow in the same nanosecond don't rise. Two in the same frame send two scooters.
- Scooters enter only on a frame, so at one or two frames a second a gate lets fewer in.
- A scooter needs a gap of about 1.9 m between kerbs, or up to 2.3 m past a sharp corner. A flow that
  can't get through is refused.
- A rider is done with a via line once she's within 2 m of it, or 4 m past its end, with no kerb in her
  way to it. So a slow rider may turn just short of it, and heavy traffic can still carry one round
  the other side of a small island.
- A flow that enters and leaves by the same gate needs a via line to turn at.
- A light's `from` goes by name. If one side of the street has two names, each is its own entrance.
- A light's line may run onto the pavement or over an island. It may be exactly 2 m from a gate, or end
  exactly 0.1 m from a kerb. One that only runs along a kerb misses the road.
- A light's times count to the nanosecond, and its spans can't touch. With no spans, it's always green.
- A scooter is free of a light once it has crossed the line, in either direction. If it's pushed back
  before a frame shows it there, that crossing doesn't count.
- A rider who couldn't get over the line before the red stops for it, even while it's still green. One who
  is caught with her circle on the line, by a sudden hold-up, backs off it.
- A green that no frame shows lets nobody through, since they'd be seen to cross on red.
- Riders stay put on a green that's too short to get over the line. From rest at the line they want about
  0.9 s, or up to 2.4 s in a flow at 1 m/s.
- A road is two-way at a light if flows pass there in both directions, even at a rate of 0. Riders wait in
  files 2.05 m apart, so a 7 m road takes three abreast, or one if it's two-way. In a bend, or where the
  kerbs aren't roughly parallel, they wait along their own routes.
- Within 15 m of a queue, and for 8 s after, riders keep their line and follow rather than overtake.
- A waiting rider gives a walker 0.3 m, and backs out of the path of one who will cross in the next 3.5 s.
  She waits behind one who stands, unless there's room beyond. If that leaves a gap of over 4 m in the
  queue, those behind it aren't held, and may be listed as a jam.
- Scooters that a light doesn't bind aren't held by it, so if its queue blocks them, that's a jam.
- While a light's queue reaches the gate, its scooters wait outside, except a cued one that has room.
- A light's line is drawn only where it's on the road. Its lamp is on its riders' right if there's room
  in the picture. The report says "frames" even of one.
- A script may begin before 0 or outlast the scene. It's cut, and never stretched.
- The picture shows the outline and 3.5 m of pavement, except on a side where a gate is at the edge.
- A scene is refused if it has an unknown field, two walkers with one name, or a number outside these
  ranges: coordinates within 100 km, times within a day, 1 to 1,000 frames a second, 0 to 100,000
  scooters a minute, speeds of 1 to 30 m/s, and a radius or a close shave of 0.01 to 100 m. A light's
  cycle is at most a day.
- `--out` may not be the scene's own file.
