// A line on a route that riders have to cross, and the point that each steers for to get there.
import ./geometry { Segment, Vector, distance }
import ./guidance { Guidance, passing_clearance }
import ./street { Street, kerb_clearance }
import ./ways { Waypoint, corner_points, settle, waypoints_to }

// The outermost lanes are this far from the ends of a line.
pub const lane_inset = kerb_clearance + 0.1

// Scooters start and finish this far inside a gate.
pub const gate_inset = 0.1

// A rider is done with a via line within this many meters of its finish. That's `via_overhang`
// longer at each end, so that a rider who is pushed wide doesn't turn back for it.
const via_reach = 2.0
const via_overhang = 2.0

// A rider goes this many meters out of her way to finish in her own lanes.
const stray_toll = 10.0

// Riders who share a line with an obstacle and oncoming traffic may have to squeeze by this near.
const squeezing_clearance = 0.25

const settling_distance = 12.0

pub type Goal {
  pub readonly line: Segment,     // the via line, or the exit's gate
  lanes: Segment,                 // the part that riders aim for, from left to right
  pub readonly landing: Segment,  // the part on which a way round something may end
  whole: Segment,                 // where else a way may end, if an obstacle stands on the line
  finish: Segment,                // a rider has made it once she's within `reach` of this
  reach: F64,
  waypoints: List<Waypoint>,
  pub readonly guidance: Guidance = Guidance {},
}

// For riders who come from `start`. `corners` are the street's `corner_points`.
pub fn Goal.via(street: Street, corners: [Vector], drawn: Segment, start: Vector) -> Goal {
  runs_right = (drawn.at(0.5) - start).cross(drawn.to - drawn.from) >= 0.0
  lanes = lanes_along(drawn, runs_right)
  finish = drawn.trimmed(-via_overhang)

  // This is `drawn` but for rounding, which is enough to change a take that has an island.
  line = finish.trimmed(via_overhang)
  waypoints = waypoints_to(street, corners, lanes)
  Goal { line, lanes, landing: lanes, whole: finish, finish, reach: via_reach, waypoints }
}

fn lanes_along(line: Segment, runs_right: Bool) -> Segment {
  (if runs_right { line } else { line.reversed() }).trimmed(lane_inset)
}

// `whole` has the places just inside the gate, and `lanes` are the route's share of them.
pub fn Goal.exit(
  street: Street,
  corners: [Vector],
  gate: Segment,
  whole: Segment,
  lanes: Segment,
) -> Goal {
  waypoints = waypoints_to(street, corners, lanes)
  Goal {
    line: gate,
    lanes,
    landing: lanes,
    whole,
    finish: gate,
    reach: 2.0 * gate_inset,
    waypoints,
  }
}

pub fn Goal.is_reachable(self) -> Bool { not @waypoints.is_empty() }

// The same via line, with its lanes on just this part of it. The part may be at its very end, so a
// way may then land anywhere on the line.
pub fn Goal.aimed_at(self, street: Street, part: Segment) -> Goal {
  Goal {
    ..self,
    lanes: lanes_along(part, part.direction().dot(@lanes.direction()) >= 0.0),
    landing: @line,
    waypoints: waypoints_to(street, corner_points(street), @line),
  }
}

// The same goal with more guidance, and its ways chosen again by their lengths and tolls.
pub fn Goal.guided_by(self, street: Street, more: Guidance) -> Goal {
  var open = copy @waypoints
  for edit point in open {
    if point.remaining > 0.0 {
      point.remaining = F64.infinity()
    } else if more.has_obstacle_near(point.position, passing_clearance / 2.0) {
      point.remaining = 2.0 * stray_toll  // Finishing here is worse than leaving her lanes.
    }
  }

  for position in more.waypoints {
    if more.obstacles.any(circle => circle.contains(position)) { continue }
    if street.has_leeway(position) { open.push(Waypoint { position, remaining: F64.infinity() }) }
  }

  // The line can be crossed beside an obstacle that stands on it.
  for circle in more.obstacles_on(@whole) {
    for side in [@whole.direction(), -@whole.direction()] {
      for clearance in [passing_clearance, squeezing_clearance] {
        position = @whole.nearest_to(circle.center + side * (circle.radius + clearance))
        if street.is_clear(position, @landing.nearest_to(position)) {
          open.push(Waypoint { position, remaining: stray_toll })
        }
      }
    }
  }

  guidance = @guidance.plus(more)
  Goal { ..self, waypoints: settle(street, guidance, open), guidance }
}

// From afar a rider makes for her own lane. As she nears the line she settles for the part that's
// in front of her, so she doesn't swerve at the last moment.
fn Goal.target(self, position: Vector, lane: F64) -> Vector {
  nearest = @lanes.nearest_to(position)
  nearest.mix(@lanes.at(lane), min(distance(position, nearest) / settling_distance, 1.0).powi(2))
}

// The point to steer for, or none if no way to the goal starts here.
pub fn Goal.aim(self, street: Street, position: Vector, lane: F64) -> Vector? {
  target = @target(position, lane)
  is_free = @guidance.toll(Segment { from: position, to: target }, most: 0.0) is not none
  if is_free and street.is_clear(position, target) { return target }
  @best_from(street, position)?.position
}

// The first waypoint on the best way from here, with what remains from here, tolls included.
pub fn Goal.best_from(self, street: Street, position: Vector) -> Waypoint? {
  var best: Vector? = none, least = F64.infinity()
  for point in @waypoints.sorted_by(point => point.length_from(position)) {
    length = point.length_from(position)
    if length >= least { break }
    toll =
      @guidance.toll(Segment { from: position, to: point.position }, least - length) else continue
    cost = length + toll
    if cost < least and street.is_clear(position, point.position) {
      best = point.position
      least = cost
    }
  }

  Waypoint { position: try best, remaining: least }
}

// A rider who is tucked in where she sees no way on feels her way to the nearest waypoint.
pub fn Goal.aim_or_hope(self, street: Street, position: Vector, lane: F64) -> Vector {
  if @aim(street, position, lane) is some(seen) { return seen }
  nearest = @waypoints.min_by(point => distance(position, point.position))
  nearest?.position else panic("each goal of a route has a waypoint")
}

// Adds the legs of a rider who goes straight to each point that she aims for, and returns where she
// ends up.
pub fn Goal.trace(
  self,
  street: Street,
  start: Vector,
  lane: F64,
  edit legs: List<Segment>,
) -> Vector {
  var from = start
  for _ in @waypoints {  // She needs none of them twice.
    to = @aim_or_hope(street, from, lane)
    legs.push(Segment { from, to })
    from = to
    if @landing.distance_to(to) < 1e-6 { break }
  }

  from
}

pub fn Goal.is_in_reach(self, path: Segment) -> Bool { @finish.gap_to(path) <= @reach }

// Whether a rider who has moved along this path has crossed the line, or could ride straight to it.
pub fn Goal.is_open_to(self, street: Street, path: Segment) -> Bool {
  @landing.gap_to(path) == 0.0 or street.is_clear(path.to, @landing.nearest_to(path.to))
}
