// What a rider goes out of her way for, besides kerbs. None of it closes a way. It only adds a
// toll, in meters, to the way's length, so a rider who has no better way still knows where she's
// going.
import ./geometry { Circle, Segment, Vector, distance }

// The toll is for crossing the line with its start on the left.
pub data Barrier { line: Segment, toll: F64 }

// Riders go no faster than `speed` inside the circle.
pub data SlowZone { circle: Circle, speed: F64 }

// `waypoints` lead round whatever has a toll, and are ignored if they're off the road.
// `bottlenecks` are where there's no room for two abreast.
pub data Guidance {
  shunned: List<Circle> = [],
  obstacles: List<Circle> = [],
  barriers: List<Barrier> = [],
  waypoints: List<Vector> = [],
  slow_zones: List<SlowZone> = [],
  bottlenecks: List<Vector> = [],
}

pub fn Guidance.plus(self, more: Guidance) -> Guidance {
  Guidance {
    shunned: @shunned + more.shunned,
    obstacles: @obstacles + more.obstacles,
    barriers: @barriers + more.barriers,
    waypoints: @waypoints + more.waypoints,
    slow_zones: @slow_zones + more.slow_zones,
    bottlenecks: @bottlenecks + more.bottlenecks,
  }
}

pub fn Guidance.bar_both_ways(edit self, line: Segment, toll: F64) {
  for way in [line, line.reversed()] { @barriers.push(Barrier { line: way, toll }) }
}

pub fn Guidance.has_obstacle_near(self, place: Vector, clearance: F64) -> Bool {
  @obstacles.any(circle => distance(place, circle.center) < circle.radius + clearance)
}

// An obstacle that's this near a line is in the way of those who cross it.
pub const passing_clearance = 1.0

pub fn Guidance.obstacles_on(self, line: Segment) -> List<Circle> {
  @obstacles.filter(circle => line.distance_to(circle.center) < circle.radius + passing_clearance)
}

// The toll for a meter in a shunned circle is this times its depth there, up to `full_depth`. If it
// jumped at the rim, or rose all the way in, a rider would keep turning back to save a little of
// it.
const shunned_toll = 2.0
const full_depth = 0.6

fn toll_for(shunned: Circle, path: Segment) -> F64 {
  if not shunned.meets(path) { return 0.0 }
  core = Circle { ..shunned, radius: shunned.radius - full_depth }
  shunned_toll * (shunned.depth_along(path) - core.depth_along(path) * core.radius / shunned.radius)
}

// This is longer than any way round. If there's none, a rider goes up to the obstacle and waits.
pub const obstacle_toll = 1e6

// Returns none as soon as the toll is known to be over `most`, which saves most of the work in a
// crowd. Obstacles have to be missed by `spare` meters.
pub fn Guidance.toll(self, path: Segment, most: F64, spare: F64 = 0.0) -> F64? {
  var toll = 0.0
  for circle in @obstacles {
    if runs_into(path, Circle { ..circle, radius: circle.radius + spare }) { toll += obstacle_toll }
    if toll > most { return none }
  }

  for barrier in @barriers {
    if path.crosses(barrier.line) { toll += barrier.toll }
    if toll > most { return none }
  }

  toll += @shunned.sum(circle => toll_for(circle, path))
  if toll > most { none } else { toll }
}

// A rider who is already too near pays nothing to ride away.
fn runs_into(path: Segment, obstacle: Circle) -> Bool {
  obstacle.meets(path) and (obstacle.center - path.from).dot(path.to - path.from) > 0.0
}

pub const braking = 3.0  // in meters per second, per second

// The speed from which a rider can brake gently for every slow zone. It's infinite if there's none.
pub fn Guidance.speed_limit(self, position: Vector) -> F64 {
  var squared = F64.infinity()
  for zone in @slow_zones {
    run_up = max(distance(position, zone.circle.center) - zone.circle.radius, 0.0)
    squared = min(squared, zone.speed.powi(2) + 2.0 * braking * run_up)
  }

  squared.sqrt()
}

// Riders fall into line this many meters from a bottleneck.
pub const merging_distance = 12.0

pub fn Guidance.is_single_file(self, position: Vector) -> Bool {
  @bottlenecks.any(center => Circle { center, radius: merging_distance }.contains(position))
}
