// Whether a rider has to stop for a light. She knows its timetable, so she goes on only if she'll
// be over the line before it's red.
import ./avoidance { Body }
import ./following { room_behind }
import ./geometry { Segment, Vector }
import ./guidance { braking }
import ./lookout { sight_range }
import ./rider { Rider, acceleration }
import ./route { Route }
import ./street { Street, scooter_radius }
import ./surroundings { Surroundings }

// A rider pulls up with her center this many meters from the line, which leaves a walker room to
// cross on it.
const standoff = 1.45

// While she can still stop, a rider allows this many times as long as she should need.
const prudence = 1.25

// She wants this many meters free beyond the line, since she slows well before the one ahead.
const run_out = 1.5

// She expects someone who has stopped ahead of her to move on at this many meters per second.
const least_pace = 1.0

// A line to stop at, and her route up to where it crosses that line.
pub data Halt { line: Segment, way: List<Segment> }

// The first light on her route that she has to stop for.
pub fn halt_for(rider: Rider, street: Street, route: Route, around: Surroundings) -> Halt? {
  if rider.lights.all(at => not around.signals[at].green_left.is_finite()) { return none }
  legs = route.legs_ahead(street, rider.goal, rider.position, rider.lane)
    .filter(leg => leg.length() > 0.0)
  var halts = List<Halt>()
  for at in rider.lights {
    signal = around.signals[at]
    halt = Halt.on(legs, signal.line) else continue
    if time_needed(rider, route, halt, around.riders) >= signal.green_left { halts.push(halt) }
  }

  try halts.min_by(halt => halt.room())
}

// Returns none if the legs don't cross the line.
pub fn Halt.on(legs: [Segment], line: Segment) -> Halt? {
  for at, leg in legs {
    fraction = leg.meeting(line) else continue
    return Halt { line, way: legs[..at] + [Segment { ..leg, to: leg.at(fraction) }] }
  }

  none
}

pub fn Halt.length(self) -> F64 { @way.sum(leg => leg.length()) }

// How much further she may go. It's negative if she's too near the line already.
pub fn Halt.room(self) -> F64 {
  slant = @way[@way.size - 1].direction().cross(@line.direction()).abs()
  max(@length() - standoff / slant, @line.distance_to(@way[0].from) - standoff)
}

// The seconds of green that she wants, to get over the line.
fn time_needed(rider: Rider, route: Route, halt: Halt, others: [Body]) -> F64 {
  seconds = max(riding_time(rider, route, halt), clearing_time(rider, halt, others))
  can_stop =
    rider.velocity.length_squared() <= 2.0 * acceleration * (halt.length() - scooter_radius)
  if can_stop { seconds * prudence } else { seconds }
}

// How long she'd take on an empty road.
fn riding_time(rider: Rider, route: Route, halt: Halt) -> F64 {
  guidance = route.goals[rider.goal].guidance
  var top = rider.cruising_speed
  for leg in halt.way { top = min(top, guidance.speed_limit(leg.to)) }
  speed = min(rider.velocity.length(), top)
  last = min(top, (speed * speed + 2.0 * acceleration * halt.length()).sqrt())
  run_up = (last * last - speed * speed) / (2.0 * acceleration)
  (last - speed) / acceleration + (halt.length() - run_up) / top
}

// How long those who are just ahead of her will take to leave her room beyond the line.
fn clearing_time(rider: Rider, halt: Halt, others: [Body]) -> F64 {
  direction = halt.way[0].direction()
  var seconds = 0.0
  for other in others {
    offset = other.position - rider.position
    if offset.length() >= sight_range(0.0) or offset.dot(direction) <= 0.0 { continue }
    blocked = halt.length() + run_out - room_behind(other.position, rider.position, direction)
    seconds = max(seconds, blocked / max(other.velocity.length(), least_pace))
  }

  seconds
}

// A rider covers the last of the way in about this many seconds, and stops from a creep.
const closing_time = 1.0
const creep = 0.25  // in meters per second

// The speed from which she can stop gently in this many meters.
pub fn stopping_speed(room: F64) -> F64 {
  if room <= 0.0 { return 0.0 }
  creep + min(room / closing_time, (2.0 * braking * room).sqrt())
}
