// What a rider goes out of her way for, besides kerbs. None of it closes a way. It only adds a
// toll, in meters, to the way's length, so a rider who has no better way still knows where she's
// going.
import ./geometry { Circle, Segment, Vector, distance }

// Riders go no faster than `speed` inside the circle.
pub data SlowZone { circle: Circle, speed: F64 }

// `waypoints` lead round whatever has a toll. Those that aren't on the road are ignored. In
// the `single_file` circles, there's no room for two abreast or soon won't be.
pub data Guidance {
  shunned: List<Circle> = [],
  waypoints: List<Vector> = [],
  slow_zones: List<SlowZone> = [],
  single_file: List<Circle> = [],
}

// The toll for a meter that's ridden a meter deep in a shunned circle. A toll that didn't grow with
// the depth would have a rider turn back to save herself a graze.
const shunned_toll = 2.0

pub fn Guidance.toll(self, path: Segment) -> F64 {
  @shunned.sum(circle => shunned_toll * circle.depth_along(path))
}

const braking = 3.0  // in meters per second, per second

// The speed from which a rider can brake gently for every slow zone. It's infinite if there's none.
pub fn Guidance.speed_limit(self, position: Vector) -> F64 {
  var squared = F64.infinity()
  for zone in @slow_zones {
    run_up = max(distance(position, zone.circle.center) - zone.circle.radius, 0.0)
    squared = min(squared, zone.speed.powi(2) + 2.0 * braking * run_up)
  }

  squared.sqrt()
}

pub fn Guidance.is_single_file(self, position: Vector) -> Bool {
  @single_file.any(circle => circle.contains(position))
}
