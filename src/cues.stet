// The times at which the animator wants a flow to send a scooter.
import ./schedule { Nanoseconds }

pub fn is_rising(times: [Nanoseconds]) -> Bool {
  every i in 1..times.size { times[i - 1] < times[i] }
}

pub data Cues { times: List<Nanoseconds> } where is_rising(times)

// One cue in a scene. `flow` is an index into the scene's.
pub data Cue { flow: Size, time: Nanoseconds }

// What sent a scooter: a cue, or the rate of the flow that has this index.
pub type Origin = cue(Cue) | rate(flow: Size)

pub fn Origin.flow(self) -> Size {
  match self {
    :cue(cue) => cue.flow
    :rate(flow) => flow
  }
}

// The times from `first` to `last`, including both.
pub fn Cues.between(self, first: Int, last: Int) -> [Nanoseconds] {
  claim result.size == @times.count(time => first <= time <= last)
  claim every time: Nanoseconds {
    result.has(time) == (@times.has(time) and first <= time <= last)
  }

  rest = @times[@times.partition_point(time => time < first)..]
  rest[..rest.partition_point(time => time <= last)]
}
