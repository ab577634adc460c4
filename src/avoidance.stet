// Turns a predicted collision into a limit on a rider's velocity. The method is optimal reciprocal
// collision avoidance (van den Berg, Guy, Lin and Manocha, 2011).
import vectors { vec2 }
import ./geometry { Segment, Vector }

pub data Body { position: Vector, velocity: Vector, radius: F64 }

// Allows the velocities whose part along the unit vector `normal` is at least `least`. When a
// rider can't keep all of her limits, each is eased in proportion to its `give`.
pub data Limit { normal: Vector, least: F64, give: F64 }

// `effort` is the part of a swerve that falls to the rider who meets this party. A limit for a
// pedestrian has little give, so a rider who is boxed in crowds other riders first.
pub table Party | effort: F64 | give: F64 {
  rider         | 0.5         | 1.0
  pedestrian    | 1.0         | 0.05
}

// How many seconds a rider looks ahead, and the gap in meters that she wants to keep.
pub data Caution { horizon: F64, margin: F64 }

// A rider who is already inside her margin tries to leave it in this many seconds.
const recovery_time = 0.5

// How much faster than now two bodies may come to close on each other, in meters per second.
const speed_allowance = 3.0

// Whether two bodies are near enough to matter to each other. Both get the same answer, so neither
// counts on an effort that the other won't make.
pub fn could_meet(a: Body, b: Body, caution: Caution) -> Bool {
  range = meeting_range(a.radius + b.radius, (a.velocity - b.velocity).length(), caution)
  (a.position - b.position).length_squared() < range * range
}

pub fn meeting_range(radii: F64, relative_speed: F64, caution: Caution) -> F64 {
  radii + caution.margin + (relative_speed + speed_allowance) * caution.horizon
}

// The velocities with which `rider` does her part to miss `other`.
pub fn avoid(rider: Body, other: Body, party: Party, caution: Caution) -> Limit {
  relative = rider.velocity - other.velocity
  reach = rider.radius + other.radius + caution.margin
  (normal, least) = way_clear(other.position - rider.position, relative, reach, caution.horizon)
  shortfall = least - relative.dot(normal)
  Limit { normal, least: rider.velocity.dot(normal) + party.effort * shortfall, give: party.give }
}

// The relative velocities that come within `reach` of `offset` before the horizon form a cone with
// a rounded tip. This returns the tangent to it that's nearest to `relative`, as an outward normal
// and a distance along that.
fn way_clear(offset: Vector, relative: Vector, reach: F64, horizon: F64) -> (Vector, F64) {
  apart = offset.length()
  if apart <= reach {
    away = (-offset).normalize() else vec2(1.0, 0.0)  // From dead center, any way is out.
    return (away, (reach - apart) / min(recovery_time, horizon))
  }

  tip = offset / horizon
  if (relative - tip).normalize() is some(outward) and outward.dot(offset) < -reach {
    return (outward, tip.dot(outward) + reach / horizon)
  }

  // A tie goes to the right, so two riders who meet head on choose sides that agree.
  side = if offset.cross(relative) >= 0.0 { 1.0 } else { -1.0 }
  toward = offset / apart
  sine = reach / apart
  (toward.perpendicular() * (side * (1.0 - sine * sine).sqrt()) - toward * sine, 0.0)
}

// The velocities that keep a point `clearance` away from a wall until the horizon. Standing still
// is always among them, so this limit never has to give.
pub fn keep_off(wall: Segment, position: Vector, clearance: F64, horizon: F64) -> Limit {
  away = position - wall.nearest_to(position)
  normal = away.normalize() else wall.direction().perpendicular()
  Limit { normal, least: min(clearance - away.length(), 0.0) / horizon, give: 0.0 }
}

// The velocities with which `rider` keeps her margin from `other` by her own effort. Like a wall,
// this limits only her speed toward it, and so leaves it to her route which side she takes.
pub fn skirt(rider: Body, other: Body, caution: Caution) -> Limit {
  away = rider.position - other.position
  normal = away.normalize() else vec2(1.0, 0.0)
  spare = away.length() - rider.radius - other.radius - caution.margin
  least = other.velocity.dot(normal) - spare / caution.horizon
  Limit { normal, least, give: Party.pedestrian.give }
}

// The least gap between two bodies in the next few seconds, if neither changes course.
pub fn predicted_gap(a: Body, b: Body, seconds: F64) -> F64 {
  course = Segment { from: a.position, to: a.position + (a.velocity - b.velocity) * seconds }
  course.distance_to(b.position) - a.radius - b.radius
}
