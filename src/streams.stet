// Where the scene's traffic goes, whatever its rates. It tells a two-way part of the street from a
// one-way part.
import ./geometry { Segment, Vector }
import ./route { Route }

// The legs of every flow's route.
pub data Streams { legs: List<Segment> }

pub fn Streams.of(routes: [Route]) -> Streams {
  Streams { legs: routes.flat_map(route => route.legs) }
}

pub fn Streams.cross_both_ways(self, line: Segment) -> Bool {
  line.is_crossed_by(@legs) and line.reversed().is_crossed_by(@legs)
}

// Whether any crosses the line, with its start on the left, within 45 degrees of head on to
// `forward`.
pub fn Streams.cross_against(self, line: Segment, forward: Vector) -> Bool {
  @legs.any(leg => leg.direction().dot(forward) < -0.7 and leg.crosses(line))
}
