// The files in which riders wait side by side, on a stretch of road that runs straight enough.
import ./geometry { Segment, Vector }
import ./streams { Streams }
import ./street { Street, kerb_clearance, scooter_radius }

// Files are this many meters apart, and the first has this much to spare from the right-hand kerb.
const pitch = 2.05
const spare = 0.05

// On a two-way road, a waiting scooter's center keeps this far from the middle.
const middle_clearance = scooter_radius + 0.04

// A rider looks at this many files on each side of her nearest.
const files_in_view = 3

// The road where one rider is. Her center may be from `left` to `kerb`, which like all offsets
// are in meters to the right of her center.
pub data Files { forward: Vector, left: F64, kerb: F64 }

// Returns none unless she's going along between two kerbs that are roughly parallel.
pub fn Files.at(street: Street, streams: Streams, position: Vector, direction: Vector) -> Files? {
  // A kerb runs with the road on its right, so the one on her left runs her way.
  left = try kerb_along(street, position, direction)
  right = try kerb_along(street, position, -direction)
  if left.direction().dot(-right.direction()) < 0.9 { return none }

  forward = (left.direction() - right.direction()).normalize_or_zero()
  (low, high) = (-depth_from(left, position), depth_from(right, position))
  ahead = position + forward
  across = Segment {
    from: ahead + forward.perpendicular() * low,
    to: ahead + forward.perpendicular() * high,
  }

  edge = if streams.cross_both_ways(across) {
    (low + high) / 2.0 + middle_clearance
  } else {
    low + scooter_radius
  }

  // However narrow her part is, it has room for the first file.
  kerb = high - kerb_clearance
  Files { forward, left: min(edge, kerb - 1.2 * spare), kerb }
}

// How far the point is on the road's side of the kerb, were that to run straight on.
fn depth_from(kerb: Segment, point: Vector) -> F64 { kerb.direction().cross(point - kerb.from) }

// The nearest kerb that faces the position, and runs within 60 degrees of the direction.
fn kerb_along(street: Street, position: Vector, direction: Vector) -> Segment? {
  kerbs = street.kerbs.filter(kerb => {
    kerb.direction().dot(direction) > 0.5 and depth_from(kerb, position) > scooter_radius
  })

  try kerbs.min_by(kerb => kerb.distance_to(position))
}

// Whether she's out in the oncoming half.
pub fn Files.is_astray(self) -> Bool { @left > 0.0 }

// The offsets of the files near her. There's at least one.
pub fn Files.offsets(self) -> List<F64> {
  rightmost = @kerb - spare
  last = ((rightmost - @left) / pitch).floor().to_int() else panic("a street's size is in range")
  nearest = (rightmost / pitch).round().to_int_clamped(0, last)
  first = max(nearest - files_in_view, 0)
  List.filled_by(
    min(nearest + files_in_view, last) - first + 1,
    i => rightmost - F64(first + i) * pitch,
  )
}
