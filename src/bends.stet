// Keeps riders to their own right where traffic goes both ways past a corner. Left to the shortest
// way, both directions would take the inside of a bend.
import ./geometry { Circle, Segment, distance }
import ./guidance { Guidance }
import ./route { Route }
import ./street { Corner, Street, kerb_clearance }

// Riders take a corner in the middle of their half of the road, or at most this far into it.
const widest_swing = 2.0

// The route, kept to its own half wherever one of the legs of `traffic` comes the other way.
pub fn keep_right(street: Street, route: Route, traffic: [Segment]) -> Route {
  var guidance = Guidance {}
  for corner in street.corners() {
    across = line_across(street, corner) else continue
    if not across.is_crossed_both_ways(traffic) { continue }
    half = across.length() / 2.0
    if across.is_crossed_by(route.legs) and not is_sent_left(route, across) {
      go_outside(edit guidance, street, corner, half)
    }

    if across.reversed().is_crossed_by(route.legs) {
      lead_round(edit guidance, corner, min(half / 2.0, widest_swing))
    }
  }

  route.guided_by(street, guidance)
}

// The shortest line from the corner to a kerb that one of its sides faces, to within 45 degrees.
fn line_across(street: Street, corner: Corner) -> Segment? {
  lines = street.kerbs
    .map(kerb => Segment { from: corner.position, to: kerb.nearest_to(corner.position) })
    .filter(line => corner.normals.any(normal => line.direction().dot(normal) > 0.7))
  try lines.min_by(line => line.length())
}

// Whether the animator drew a via line by the corner that stops short of the middle of the far
// half.
fn is_sent_left(route: Route, across: Segment) -> Bool {
  route.goals[..route.goals.size - 1].any(via => {
    via.lanes.distance_to(across.from) + via.lanes.length() < 0.75 * across.length()
  })
}

// For riders who have the corner on their left.
fn go_outside(edit guidance: Guidance, street: Street, corner: Corner, half: F64) {
  swing = min(half / 2.0, widest_swing)
  guidance.shunned.push(Circle { center: corner.position, radius: half + kerb_clearance })
  lead_round(edit guidance, corner, half + swing)

  // If the outer kerb comes to a point too, so does the middle of the road.
  [first, second] = corner.normals
  apex = corner.position + (first + second) / (1.0 + first.dot(second)) * half
  is_pointed = distance(apex, corner.position) > 1.03 * half
    and street.contains(apex)
    and street.kerb_distance(apex) > 0.9 * half
  if not is_pointed { return }
  for fraction in [0.0, 0.5] {
    center = apex.mix(corner.position, fraction)
    guidance.shunned.push(Circle { center, radius: half * fraction + kerb_clearance })
  }

  lead_round(edit guidance, Corner { ..corner, position: apex }, swing)
}

fn lead_round(edit guidance: Guidance, corner: Corner, clearance: F64) {
  for normal in corner.normals {
    guidance.waypoints.push(corner.point_beside(normal, clearance))
  }
}
