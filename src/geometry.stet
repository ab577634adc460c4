// Points, segments and polygons. Lengths are in meters, and as in SVG, x runs right and y runs
// down.
import vectors { Vec2, vec2 }

pub type Vector = Vec2<F64>

pub data Segment { from: Vector, to: Vector }

pub data Circle { center: Vector, radius: F64 }

pub fn distance(a: Vector, b: Vector) -> F64 { (a - b).length() }

// Shortens the vector to `limit` if it's longer.
pub fn limit_length(vector: Vector, limit: F64) -> Vector {
  length = vector.length()
  if length > limit { vector * (limit / length) } else { vector }
}

pub fn Segment.length(self) -> F64 { distance(@from, @to) }

pub fn Segment.direction(self) -> Vector { (@to - @from).normalize_or_zero() }

pub fn Segment.reversed(self) -> Segment { Segment { from: @to, to: @from } }

// The point that's this fraction of the way along.
pub fn Segment.at(self, fraction: F64) -> Vector { @from + (@to - @from) * fraction }

// Takes `length` off each end. If the segment is too short for that, its middle is left.
pub fn Segment.trimmed(self, length: F64) -> Segment {
  cut = @direction() * min(length, @length() / 2.0)
  Segment { from: @from + cut, to: @to - cut }
}

pub fn Segment.nearest_to(self, point: Vector) -> Vector {
  along = @to - @from
  progress = (point - @from).dot(along)
  if progress <= 0.0 { return @from }
  if progress >= along.length_squared() { return @to }
  @at(progress / along.length_squared())
}

pub fn Segment.distance_to(self, point: Vector) -> F64 { distance(@nearest_to(point), point) }

// Whether the other segment's ends are on opposite sides of this one's line.
fn Segment.separates(self, other: Segment) -> Bool {
  along = @to - @from
  along.cross(other.from - @from) * along.cross(other.to - @from) < 0.0
}

// The least distance between two segments, which is 0 if they cross.
pub fn Segment.gap_to(self, other: Segment) -> F64 {
  if @separates(other) and other.separates(self) { return 0.0 }
  min(
    min(@distance_to(other.from), @distance_to(other.to)),
    min(other.distance_to(@from), other.distance_to(@to)),
  )
}

// Whether this path passes between the line's ends, with the line's start on its left. A path that
// ends on the line has crossed it, and one that starts on it hasn't.
pub fn Segment.crosses(self, line: Segment) -> Bool {
  along = line.to - line.from
  along.cross(@from - line.from) > 0.0 and along.cross(@to - line.from) <= 0.0 and @separates(line)
}

// How far along it meets the other, as a fraction. Returns none if it doesn't, or they're parallel.
pub fn Segment.meeting(self, other: Segment) -> F64? {
  (along, across, offset) = (@to - @from, other.to - other.from, other.from - @from)
  turn = along.cross(across)
  if turn == 0.0 { return none }
  (here, there) = (offset.cross(across) / turn, offset.cross(along) / turn)
  if 0.0 <= here <= 1.0 and 0.0 <= there <= 1.0 { here } else { none }
}

pub fn Segment.is_crossed_by(self, paths: [Segment]) -> Bool {
  paths.any(path => path.crosses(self))
}

pub fn Circle.contains(self, point: Vector) -> Bool {
  (point - @center).length_squared() < @radius * @radius
}

// The first test is only for speed. Most paths are on a line that misses the circle.
pub fn Circle.meets(self, path: Segment) -> Bool {
  along = path.to - path.from
  offset = along.cross(@center - path.from)
  offset * offset <= @radius * @radius * along.length_squared()
    and @contains(path.nearest_to(@center))
}

// The depth inside the circle, summed along the path, in square meters. A point that's r from the
// center counts as (radius² - r²) / (2 radius) deep, which is its true depth near the rim.
pub fn Circle.depth_along(self, path: Segment) -> F64 {
  if not @meets(path) { return 0.0 }
  start = path.from - @center
  along = start.dot(path.direction())
  half_chord = max(@radius.powi(2) - start.cross(path.direction()).powi(2), 0.0).sqrt()
  (low, high) = (max(-half_chord, along), min(half_chord, along + path.length()))
  (half_chord.powi(2) * (high - low) - (high.powi(3) - low.powi(3)) / 3.0) / (2.0 * @radius)
}

pub fn sides_of(polygon: [Vector]) -> List<Segment> {
  List.filled_by(polygon.size, i => Segment {
    from: polygon[i],
    to: polygon[(i + 1) % polygon.size],
  })
}

// Whether the corners run clockwise in the picture.
pub fn is_clockwise(polygon: [Vector]) -> Bool {
  var twice_area = 0.0
  for side in sides_of(polygon) { twice_area += side.from.cross(side.to) }
  twice_area > 0.0
}

// Whether the point is inside an odd number of the polygons that have these sides.
pub fn encloses(sides: [Segment], point: Vector) -> Bool {
  crossings = sides.count(side => {
    (side.from.y > point.y) != (side.to.y > point.y)
      and side.at((point.y - side.from.y) / (side.to.y - side.from.y)).x > point.x
  })

  crossings % 2 == 1
}

// A shorthand for tests.
pub fn segment(x1: F64, y1: F64, x2: F64, y2: F64) -> Segment {
  Segment { from: vec2(x1, y1), to: vec2(x2, y2) }
}

test "the nearest point is on the segment, and not past its ends" {
  kerb = segment(0.0, 0.0, 10.0, 0.0)
  expect kerb.nearest_to(vec2(5.0, 3.0)) == vec2(5.0, 0.0)
  expect kerb.distance_to(vec2(13.0, 4.0)) == 5.0
  expect segment(1.0, 1.0, 1.0, 1.0).distance_to(vec2(1.0, 3.0)) == 2.0
}

test "segments that cross or touch have no gap" {
  kerb = segment(0.0, 0.0, 10.0, 0.0)
  expect kerb.gap_to(segment(5.0, -1.0, 5.0, 1.0)) == 0.0
  expect kerb.gap_to(segment(5.0, 0.0, 5.0, 1.0)) == 0.0
  expect kerb.gap_to(segment(12.0, -1.0, 12.0, 1.0)) == 2.0
}

test "trimming stops at the middle" {
  expect segment(0.0, 0.0, 10.0, 0.0).trimmed(1.0) == segment(1.0, 0.0, 9.0, 0.0)
  expect segment(0.0, 0.0, 10.0, 0.0).trimmed(7.0) == segment(5.0, 0.0, 5.0, 0.0)
}

test "two paths that meet on a line cross it once, and only one way" {
  line = segment(5.0, 0.0, 5.0, 4.0)
  expect segment(0.0, 1.0, 5.0, 1.0).crosses(line) and not segment(5.0, 1.0, 9.0, 1.0).crosses(line)
  expect not segment(9.0, 1.0, 0.0, 1.0).crosses(line)
  expect not segment(0.0, 5.0, 9.0, 5.0).crosses(line)
}

test "the depths along the parts of a path add up" {
  circle = Circle { center: vec2(5.0, 0.0), radius: 3.0 }
  cut = F64(each(0..=10))
  parts = [segment(0.0, 0.0, cut, 0.0), segment(cut, 0.0, 10.0, 0.0)]
  expect parts.sum(path => circle.depth_along(path)).is_near(6.0, 1e-9)
  expect circle.depth_along(segment(0.0, 3.0, 10.0, 3.0)) == 0.0
}
