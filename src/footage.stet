// What happened, frame by frame. The picture and the review are both made from this.
import ./cues { Origin }
import ./disc { Disc }
import ./traffic { Count }

// A scooter in one frame. `heading` is in degrees. `since_held` is how many frames ago a light last
// held it, if one ever has, and is 0 while one does.
pub data Pose { number: Int, origin: Origin, disc: Disc, heading: F64, since_held: Size? = none }

// A light in one frame. `crossed` counts the scooters that it bound and that have crossed so far.
pub data Lamp { is_red: Bool, held: Size, crossed: Int }

// Scooters are in the order of their numbers. Walkers, counts and lights are in the order of the
// scene's walkers, entrances and lights.
pub data Frame {
  scooters: List<Pose>,
  walkers: List<Disc>,
  counts: List<Count>,
  lights: List<Lamp> = [],
}

// `frames` are the shot's. `lead_in` is the end of the warm-up, where a jam or a queue may begin.
pub data Footage { lead_in: List<Frame>, frames: List<Frame> }

// A run of frames, including both ends.
pub data Span { first: Size, last: Size }

// The part from the frame `start` on, counted from there.
pub fn Span.since(self, start: Size) -> Span? {
  Span { first: max(@first - start, 0), last: try Size.of(@last - start) }
}

// A scooter by its number, a walker by her index in the scene, or the edge of the road.
pub type Subject = scooter(Int) | walker(Size) | kerb

// Everyone in the frame: the scooters, and then the walkers.
pub fn Frame.discs(self) -> List<Disc> { @scooters.map(pose => pose.disc) + @walkers }

// Who has this index in `discs`.
pub fn Frame.subject(self, index: Size) -> Subject {
  if index < @scooters.size {
    :scooter(@scooters[index].number)
  } else {
    :walker(index - @scooters.size)
  }
}

// One scooter's poses, in the frames from `first_frame` on.
pub data Track { first_frame: Size, poses: List<Pose> }

// A track for each scooter that's ever seen. Its frames are counted from the start of any lead-in.
pub fn tracks(frames: [Frame], lead_in: [Frame] = []) -> List<Track> {
  var by_number = Map<Int, Track>()
  for number in 0..lead_in.size + frames.size {
    frame = if number < lead_in.size { lead_in[number] } else { frames[number - lead_in.size] }
    for pose in frame.scooters {
      by_number.get_or_insert(pose.number, Track { first_frame: number, poses: [] }).poses
        .push(pose)
    }
  }

  by_number.values()
}
