// Guides riders round corners. Left to the shortest way at full speed, both directions would take
// the inside of a bend, and riders in an alley would overshoot and wedge each other.
import ./geometry { Circle, Segment, distance }
import ./guidance { Guidance, SlowZone }
import ./rerouting
import ./rider { acceleration, turning_radius }
import ./route { Route }
import ./streams { Streams }
import ./street { Corner, Street, kerb_clearance }

// Riders take a corner in the middle of their half of the road, or if that's further, this far past
// the middle of the road when they're on the outside, and this far from the corner on the inside.
const outer_swing = 2.0
const inner_swing = 1.3

// Riders take a corner in single file if half the road is narrower than this. Of two abreast, one
// would be pushed into the oncoming traffic.
const single_file_half_width = 4.5

// A one-way road needs guidance only if it's narrower than this.
const alley_width = 4.0

// The route, with guidance at its corners.
pub fn guide(street: Street, route: Route, streams: Streams) -> Route {
  var guidance = Guidance {}
  for corner in street.corners() {
    across = line_across(street, corner) else continue
    is_on_left = across.is_crossed_by(route.legs)
    is_on_right = across.reversed().is_crossed_by(route.legs)
    if not (is_on_left or is_on_right) { continue }

    half = across.length() / 2.0
    if streams.cross_both_ways(across) {
      if is_on_left and not is_sent_left(route, across) {
        go_outside(edit guidance, street, corner, half)
      }

      if is_on_right {
        lead_round(edit guidance, corner, min(half / 2.0, inner_swing))
      }
    } else if across.length() >= alley_width {
      continue
    }

    slow_for_turn(edit guidance, route, corner, half)
    if half < single_file_half_width { guidance.bottlenecks.push(corner.position) }
  }

  rerouting.guide(street, route, guidance)
}

// The shortest line from the corner to a kerb that one of its sides faces, to within 45 degrees.
fn line_across(street: Street, corner: Corner) -> Segment? {
  lines = street.kerbs
    .map(kerb => Segment { from: corner.position, to: kerb.nearest_to(corner.position) })
    .filter(line => corner.normals.any(normal => line.direction().dot(normal) > 0.7))
  try lines.min_by(line => line.length())
}

// Whether the animator drew a via line by the corner that stops short of the middle of the far
// half.
fn is_sent_left(route: Route, across: Segment) -> Bool {
  route.vias().any(via => {
    via.landing.distance_to(across.from) + via.landing.length() < 0.75 * across.length()
  })
}

// For riders who have the corner on their left.
fn go_outside(edit guidance: Guidance, street: Street, corner: Corner, half: F64) {
  swing = min(half / 2.0, outer_swing)
  guidance.shunned.push(Circle { center: corner.position, radius: half + kerb_clearance })
  lead_round(edit guidance, corner, half + swing)

  // If the outer kerb comes to a point too, so does the middle of the road. A row of ever larger
  // circles fills that point.
  [first, second] = corner.normals
  apex = corner.position + (first + second) / (1.0 + first.dot(second)) * half
  is_pointed = distance(apex, corner.position) > 1.03 * half
    and street.contains(apex)
    and street.kerb_distance(apex) > 0.9 * half
  if not is_pointed { return }
  for fraction in [0.0, 0.125, 0.25, 0.5] {
    center = apex.mix(corner.position, fraction)
    guidance.shunned.push(Circle { center, radius: half * fraction + kerb_clearance })
  }

  lead_round(edit guidance, Corner { ..corner, position: apex }, swing)
}

// At full speed, a rider would swing out of her part of the road. The turn is measured on the route
// as well as the kerb, since a sharp one may be drawn as several slight ones.
fn slow_for_turn(edit guidance: Guidance, route: Route, corner: Corner, half: F64) {
  near =
    route.legs.filter(leg => leg.length() > 0.0 and leg.distance_to(corner.position) <= 2.0 * half)

  // This is 1 for a right angle, and 2 for a hairpin.
  var sharpness = 1.0 - corner.normals[0].dot(corner.normals[1])
  for first in near {
    for second in near {
      sharpness = max(sharpness, 1.0 - first.direction().dot(second.direction()))
    }
  }

  if sharpness == 0.0 { return }

  // An arc that makes the turn goes its radius times the sharpness to one side.
  radius = max(half / 2.0 / sharpness, turning_radius)
  circle = Circle { center: corner.position, radius: half }
  guidance.slow_zones.push(SlowZone { circle, speed: (acceleration * radius).sqrt() })
}

fn lead_round(edit guidance: Guidance, corner: Corner, clearance: F64) {
  for normal in corner.normals {
    guidance.waypoints.push(corner.point_beside(normal, clearance))
  }
}
