// Searches along a line for the places where a scooter has room. A `lane` is a fraction of the way
// along it.
import ./geometry { Segment, Vector }
import ./street { Street }

// A line is searched for room in steps of this many meters, or longer ones if it's very long.
const survey_step = 0.02
const max_survey_steps = 10_000

// A part of a line, from one lane to another.
pub data Stretch { left: F64, right: F64 }

// The lanes in which to look for room.
pub fn lanes_on(line: Segment) -> List<F64> {
  steps = (line.length() / survey_step).ceil().to_int_clamped(1, max_survey_steps)
  List.filled_by(steps + 1, step => F64(step) / F64(steps))
}

// The parts of the line whose points are open, from left to right.
pub fn open_stretches(line: Segment, is_open: fn(Vector) -> Bool) -> List<Stretch> {
  lanes_on(line)
    .split_where(lane => not is_open(line.at(lane)))
    .filter(run => not run.is_empty())
    .map(run => Stretch { left: run[0], right: run[run.size - 1] })
}

// From the first to the last of the wanted places on the line where a scooter fits.
pub fn open_part(street: Street, line: Segment, is_wanted: fn(Vector) -> Bool) -> Segment? {
  stretches = open_stretches(line, place => {
    is_wanted(place) and street.contains(place) and street.is_clear(place, place)
  })

  Segment { from: line.at((try stretches.first()).left), to: line.at((try stretches.last()).right) }
}
