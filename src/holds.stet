// Which scooters the lights hold. It's worked out as the scene plays, since a hold can excuse a jam
// some seconds later, and so may come before the first frame that's kept.
import ./disc { Disc }
import ./geometry { Segment }
import ./scene { Scene }
import ./traffic { Scooter, footprint }

// A red light holds the scooters that it binds this many meters or less from its line, or from one
// that it holds.
const reach = 4.0

// How things are in one frame. `counts` has how many scooters each light holds. `since_held` has,
// by number, the frames since each scooter on screen was last held, if it ever was.
pub data Holds { counts: List<Size> = [], since_held: Map<Int, Size> = Map() }

// The frame after this one, which is taken at `time`.
pub fn Holds.next(self, scene: Scene, scooters: [Scooter], time: F64) -> Holds {
  var next = Holds {}
  for scooter in scooters {
    if @since_held.get(scooter.number) is some(frames) {
      next.since_held[scooter.number] = frames + 1
    }
  }

  for at, light in scene.lights {
    is_red = light.schedule.is_red(time)
    bound = scooters.filter(scooter => is_red and scooter.rider.lights.has(at))
    held = held_at(light.line, bound.map(scooter => footprint(scooter.rider)))
    for index in held { next.since_held[bound[index].number] = 0 }
    next.counts.push(held.size)
  }

  next
}

// The indexes of the discs that are within reach of the line, or of a chain that leads to it.
fn held_at(line: Segment, discs: [Disc]) -> List<Size> {
  var held = List<Size>(), free = List<Size>()
  for at, disc in discs {
    // Rounding mustn't leave out one that's exactly at the reach.
    if line.distance_to(disc.center()) <= reach + 1e-9 { held.push(at) } else { free.push(at) }
  }

  var done = 0
  while done < held.size {
    holder = discs[held[done]]
    held.append(free.filter(at => discs[at].distance_to(holder) <= reach))
    free.retain(at => discs[at].distance_to(holder) > reach)
    done += 1
  }

  held
}
