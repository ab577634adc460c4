// What happened, frame by frame. The picture and the review are both made from this.
import ./disc { Disc }
import ./traffic { Count }

// A scooter in one frame. `heading` is in degrees.
pub data Pose { number: Int, flow: Size, disc: Disc, heading: F64 }

// Scooters are in the order of their numbers. Walkers and counts are in the order of the scene's
// walkers and entrances.
pub data Frame { scooters: List<Pose>, walkers: List<Disc>, counts: List<Count> }
