// What happened, frame by frame. The picture and the review are both made from this.
import ./disc { Disc }
import ./traffic { Count }

// A scooter in one frame. `heading` is in degrees.
pub data Pose { number: Int, flow: Size, disc: Disc, heading: F64 }

// Scooters are in the order of their numbers. Walkers and counts are in the order of the scene's
// walkers and entrances.
pub data Frame { scooters: List<Pose>, walkers: List<Disc>, counts: List<Count> }

// A scooter by its number, a walker by her index in the scene, or the edge of the road.
pub type Subject = scooter(Int) | walker(Size) | kerb

// Everyone in the frame: the scooters, and then the walkers.
pub fn Frame.discs(self) -> List<Disc> { @scooters.map(pose => pose.disc) + @walkers }

// Who has this index in `discs`.
pub fn Frame.subject(self, index: Size) -> Subject {
  if index < @scooters.size {
    :scooter(@scooters[index].number)
  } else {
    :walker(index - @scooters.size)
  }
}
