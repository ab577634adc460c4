# Notes

## Open questions about the spec
- The brief doesn't say what a close shave or a jam is, or how large a scooter is. The choices made
  here are in README.md.

## Rules that must always hold
1. My pedestrian is where my script puts her, when it puts her there, whatever the traffic does.
2. A scooter never appears on top of anyone. It waits until there's room.
3. No scooter is lost or made up. Each one that has arrived is waiting, on screen or gone.
4. If two things overlap in a frame, the report lists that frame. It lists no overlap that isn't there.
5. Two riders share the effort of missing each other. A rider takes all of it for a pedestrian.
6. The same scene gives the same animation every time, and the report describes that animation.

## Other rules
