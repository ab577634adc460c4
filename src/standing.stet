// A walker who stands still won't get out of the way, so dodging her at the last moment can end in
// a dead end. Riders plan their way round her, as they do round an island.
import math { pi, tau }
import vectors { vec2 }
import ./geometry { Circle, Segment, Vector, distance }
import ./guidance { Guidance }
import ./street { Street, scooter_radius }
import ./walker { Walker }

// A berth is the gap between a scooter and a walker. Riders give the wide one where there's room,
// and no way that leaves less than the least counts as a way past.
pub const wide_berth = 0.7
const least_berth = 0.25

// Waypoints are this much further from a walker than they have to be. It's more than `leeway`.
const slack = 0.05

// A walker stands if she moves no further than this in this many seconds. A path from motion
// capture is never quite still.
const sway = 0.05
const sway_seconds = 0.5

// Her circle, if she stands at this time, and near enough to the road to be in anyone's way.
pub fn place_of(walker: Walker, street: Street, time: F64) -> Circle? {
  center = walker.position_at(time)
  if distance(center, walker.position_at(time + sway_seconds)) > sway { return none }
  is_in_the_way = street.contains(center)
    or street.sides.any(
      side => side.distance_to(center) < walker.radius + wide_berth + scooter_radius
    )
  if not is_in_the_way { return none }
  Circle { center, radius: walker.radius }
}

// A walker who stands.
pub type Stand { place: Circle }

pub fn Stand.new(place: Circle) -> Stand { Stand { place } }

// Where a scooter's center would leave her less than this berth.
fn Stand.within(self, berth: F64) -> Circle {
  Circle { center: @place.center, radius: @place.radius + berth + scooter_radius }
}

pub fn Stand.is_missed_by(self, path: Segment) -> Bool {
  not @within(least_berth).contains(path.nearest_to(@place.center))
}

pub fn Stand.guide(self, edit guidance: Guidance) {
  guidance.obstacles.push(@within(least_berth))
  guidance.shunned.push(@within(wide_berth))
  guidance.waypoints.append(ring_round(@within(wide_berth + slack)))
}

// The corners of a polygon that goes round the circle, and is nowhere more than `slack` from it.
fn ring_round(circle: Circle) -> List<Vector> {
  radius = circle.radius + slack
  count = (pi / (circle.radius / radius).acos()).ceil().to_int() else panic("a radius is in range")
  List.filled_by(count, i => {
    angle = tau * F64(i) / F64(count)
    circle.center + vec2(angle.cos(), angle.sin()) * radius
  })
}
