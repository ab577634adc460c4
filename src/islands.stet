// Keeps two-way traffic to the right of islands. Left to the cheapest way, riders would take either
// side, as their lanes, their via lines and the other guidance happened to fall.
import ./bends
import ./geometry { Segment, Vector }
import ./guidance { Barrier, Guidance }
import ./rerouting
import ./route { Passage, Route }
import ./streams { Streams }
import ./street { Street, kerb_clearance }
import ./survey

// This outweighs the tolls for bends and for a walker's berth, but not for a way that's blocked.
const wrong_side_toll = 1000.0

// A via line on the left frees riders at the nearest island, and at any that's up to this many
// meters further, such as the next in a row of bollards.
const nearly_as_near = 4.0

// The route, kept right of islands.
pub fn guide(street: Street, route: Route, streams: Streams) -> Route {
  if street.islands.is_empty() { return route }
  road = Road.of(street, route, streams) else return route
  via_lines = route.vias().map(via => via.line)
  left_lines = via_lines.filter(line => road.right_part(street, line) is none)
  var guidance = Guidance {}
  for island in street.islands {
    is_in_own_half = island.all(corner => road.offset(corner) >= kerb_clearance)
    is_two_way = route.is_two_way or island.any(corner => road.is_opposed(corner, streams))
    is_overruled = left_lines.any(line => is_nearest(street, island, line))
    if is_in_own_half or is_overruled or not is_two_way { continue }
    for corner in island {
      line = road.line_from(corner, -road.forward(corner).perpendicular()).reversed()
      guidance.barriers.push(Barrier { line, toll: wrong_side_toll })
    }
  }

  if guidance.barriers.is_empty() { return route }
  right_parts = via_lines.map(line => road.right_part(street, line))
  rerouting.guide(street, rerouting.aim_at(street, route, right_parts), guidance).retraced(street)
}

// Whether no other island is much nearer to the line.
fn is_nearest(street: Street, island: [Vector], line: Segment) -> Bool {
  street.islands.all(other => gap_to(island, line) <= gap_to(other, line) + nearly_as_near)
}

fn gap_to(island: [Vector], line: Segment) -> F64 {
  geometry.sides_of(island).map(side => side.gap_to(line)).min() else panic("an island has sides")
}

// The street as if it had no islands, and the way along it from the middle of one gate to the
// middle of another.
data Road { bare: Street, middle: List<Segment> }

// Returns none if the route turns back to its own gate.
fn Road.of(street: Street, route: Route, streams: Streams) -> Road? {
  if route.entrance == route.exit { return none }
  bare = street.without_islands()
  direct =
    try Route.plan(bare, all_of_gate(bare, route.entrance), [], all_of_gate(bare, route.exit))
  middle = bends.guide(bare, direct, streams).legs_ahead(bare, 0, direct.entry.at(0.5), 0.5)
  Road { bare, middle }
}

fn all_of_gate(street: Street, line: Segment) -> Passage {
  Passage {
    gate: street.gates.first_where(gate => gate.line == line) else panic("a route ends at gates"),
  }
}

fn Road.leg_near(self, place: Vector) -> Segment {
  @middle.min_by(leg => leg.distance_to(place)) else panic("a way has a leg")
}

fn Road.forward(self, place: Vector) -> Vector { @leg_near(place).direction() }

// How many meters the place is to the right of the middle.
fn Road.offset(self, place: Vector) -> F64 {
  leg = @leg_near(place)
  leg.direction().cross(place - leg.from)
}

// The line from an island's corner to the outline, in this direction.
fn Road.line_from(self, corner: Vector, direction: Vector) -> Segment {
  ray = Segment { from: corner, to: corner + direction * @bare.sides.sum(side => side.length()) }
  @bare.parts_on_road(ray).first() else Segment { from: corner, to: corner }
}

// Whether any traffic comes the other way past an island's corner.
fn Road.is_opposed(self, corner: Vector, streams: Streams) -> Bool {
  forward = @forward(corner)
  across = Segment {
    from: @line_from(corner, forward.perpendicular()).to,
    to: @line_from(corner, -forward.perpendicular()).to,
  }

  streams.cross_against(across, forward)
}

// The part of a via line where a scooter fits, right of the middle.
fn Road.right_part(self, street: Street, line: Segment) -> Segment? {
  survey.open_part(street, line, place => @offset(place) > 1e-6)
}
