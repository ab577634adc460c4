// What happened, frame by frame. The picture and the review are both made from this.
import ./cues { Origin }
import ./disc { Disc }
import ./traffic { Count }

// A scooter in one frame. `heading` is in degrees. `since_held` is how many frames ago a light last
// held it, if one ever has, and is 0 while one does.
pub data Pose { number: Int, origin: Origin, disc: Disc, heading: F64, since_held: Size? = none }

// A light in one frame. `crossed` counts the scooters that it bound and that have crossed so far.
pub data Lamp { is_red: Bool, held: Size, crossed: Int }

// Scooters are in the order of their numbers. Walkers, counts and lights are in the order of the
// scene's walkers, entrances and lights.
pub data Frame {
  scooters: List<Pose>,
  walkers: List<Disc>,
  counts: List<Count>,
  lights: List<Lamp> = [],
}

// `frames` are the shot's. `lead_in` is the end of the warm-up, where a jam or a queue may begin.
// As in `Scene.time_of`, the shot starts at frame 0, and the lead-in's frames have negative
// numbers.
pub data Footage { lead_in: List<Frame>, frames: List<Frame> }

// Goes through the lead-in and then the shot. Joining the two lists would copy every frame.
pub fn Footage.each_frame(self, visit: fn(Int, Frame)) {
  for at, frame in @lead_in { visit(at - @lead_in.size, frame) }
  for number, frame in @frames { visit(number, frame) }
}

// Some of the shot's frames in a row, including both ends.
pub data Span { first: Size, last: Size }

// The same, but it may begin or even end in the lead-in.
pub data Run { first: Int, last: Int }

pub fn Run.reaches_shot(self) -> Bool { @last >= 0 }

pub fn Run.part_in_shot(self) -> Span {
  require @reaches_shot()

  Span { first: max(@first, 0), last: @last }
}

// A scooter by its number, a walker by her index in the scene, or the edge of the road.
pub type Subject = scooter(Int) | walker(Size) | kerb

// Everyone in the frame: the scooters, and then the walkers.
pub fn Frame.discs(self) -> List<Disc> { @scooters.map(pose => pose.disc) + @walkers }

// Who has this index in `discs`.
pub fn Frame.subject(self, index: Size) -> Subject {
  if index < @scooters.size {
    :scooter(@scooters[index].number)
  } else {
    :walker(index - @scooters.size)
  }
}

// One scooter's poses, in the frames from `first_frame` on.
pub data Track { first_frame: Int, poses: List<Pose> }

// A track for each scooter that's seen in a shot.
pub fn tracks(frames: [Frame]) -> List<Track> {
  var by_number = Map<Int, Track>()
  for number, frame in frames { extend_tracks(edit by_number, number, frame) }
  by_number.values()
}

// The same, reaching back into the lead-in.
pub fn Footage.tracks(self) -> List<Track> {
  var by_number = Map<Int, Track>()
  @each_frame((number, frame) => extend_tracks(edit by_number, number, frame))
  by_number.values()
}

fn extend_tracks(edit by_number: Map<Int, Track>, number: Int, frame: Frame) {
  for pose in frame.scooters {
    by_number.get_or_insert(pose.number, Track { first_frame: number, poses: [] }).poses.push(pose)
  }
}
