// What a rider goes out of her way for, besides kerbs. None of it closes a way. It only adds a
// toll, in meters, to the way's length, so a rider who has no better way still knows where she's
// going.
import ./geometry { Circle, Segment, Vector }

// `waypoints` lead round the rest. Those that aren't on the road are ignored.
pub data Guidance { shunned: List<Circle> = [], waypoints: List<Vector> = [] }

// The toll for a meter that's ridden a meter deep in a shunned circle. A toll that didn't grow with
// the depth would have a rider turn back to save herself a graze.
const shunned_toll = 1.0

pub fn Guidance.toll(self, path: Segment) -> F64 {
  @shunned.sum(circle => shunned_toll * circle.depth_along(path))
}
