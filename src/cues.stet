// The times at which the animator wants a flow to send a scooter.
import ./schedule { Nanoseconds }

pub fn is_rising(times: [Nanoseconds]) -> Bool {
  every i in 1..times.size { times[i - 1] < times[i] }
}

pub data Cues { times: List<Nanoseconds> } where is_rising(times)

// How many are from `first` to `last`, including both.
pub fn Cues.count_in(self, first: Int, last: Int) -> Size {
  claim result == @times.count(time => first <= time <= last)

  rest = @times[@times.partition_point(time => time < first)..]
  rest.partition_point(time => time <= last)
}
