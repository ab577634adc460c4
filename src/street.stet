// The ground that scooters may ride on: an outline, less any islands. Each side of the outline is
// either a kerb or a gate, where scooters come and go.
import ./geometry { Segment, Vector }
import ./mistake { Mistake }

// Everything takes up a circle of the street. A scooter is drawn inside its circle.
pub const scooter_radius = 0.8

// How near a scooter's center may come to a kerb.
pub const kerb_clearance = scooter_radius + 0.1

// A rider may come right up to a gate, but only crosses her own exit.
pub const gate_clearance = 0.05

// The ways between waypoints have this much to spare, or a rider who strayed by a hair would lose
// sight of the next one and turn back.
pub const leeway = 0.04

// A gate is a little wider than a scooter, at the least.
const min_gate_width = 2.0

// Sides that are closer than this count as touching.
const touching = 0.001

pub data Gate { name: Text, line: Segment }

// Every side, kerb and gate runs with the road on its right, which `perpendicular` points to.
pub type Street {
  pub readonly outline: List<Vector>,
  pub readonly islands: List<List<Vector>>,
  pub readonly sides: List<Segment>,
  pub readonly kerbs: List<Segment>,
  pub readonly gates: List<Gate>,
  pub readonly squeezes: List<Segment>,
}

// Corners and the ends of gates may be given in either order.
pub fn Street.new(outline: [Vector], islands: [List<Vector>], gates: [Gate]) -> Street {
  outer = wound(outline, clockwise: true)
  inner = islands.map(island => wound(island, clockwise: false))
  outer_sides = geometry.sides_of(outer)
  sides = outer_sides + inner.flat_map(island => geometry.sides_of(island))
  check_sides(sides)
  for i, island in inner {
    is_nested = inner.any(other => {
      other != island and geometry.encloses(geometry.sides_of(other), island[0])
    })

    if is_nested or not geometry.encloses(outer_sides, island[0]) {
      fail Mistake("island {i + 1} isn't on the road")
    }
  }

  var placed = List<Gate>()
  for gate in gates { placed.push(place_gate(gate, outer_sides)) }
  kerbs = sides.filter(side => placed.all(gate => gate.line != side))
  Street {
    outline: outer,
    islands: inner,
    sides,
    kerbs,
    gates: placed,
    squeezes: squeezes_between(kerbs),
  }
}

pub fn Street.without_islands(self) -> Street {
  sides = geometry.sides_of(@outline)
  kerbs = @kerbs.filter(kerb => sides.has(kerb))
  Street { ..self, islands: [], sides, kerbs, squeezes: squeezes_between(kerbs) }
}

// A line across each gap that a scooter fits through, but not with leeway. Routes don't cross
// these.
fn squeezes_between(kerbs: [Segment]) -> List<Segment> {
  var squeezes = List<Segment>()
  for end in kerbs.map(kerb => kerb.from) + kerbs.map(kerb => kerb.to) {
    for kerb in kerbs {
      gap = Segment { from: end, to: kerb.nearest_to(end) }
      room = gap.length() / 2.0
      if not (kerb_clearance - touching <= room < kerb_clearance + leeway) { continue }
      if kerbs.all(other => other.distance_to(gap.at(0.5)) >= kerb_clearance - touching) {
        squeezes.push_unique(gap)
      }
    }
  }

  squeezes
}

fn wound(polygon: [Vector], clockwise: Bool) -> List<Vector> {
  if geometry.is_clockwise(polygon) == clockwise { copy polygon } else { polygon.reversed() }
}

pub fn describe(point: Vector) -> Text { "[{point.x}, {point.y}]" }

// Two sides may only meet at the corner where one ends and the other begins.
fn check_sides(sides: [Segment]) {
  for side in sides {
    if side.length() < touching {
      fail Mistake("the street has the corner {describe(side.from)} twice in a row")
    }
  }

  for i, side in sides {
    for other in sides[..i] {
      is_crossed = if side.from == other.to or side.to == other.from {
        side.direction().dot(other.direction()) < -0.999999
      } else {
        side.gap_to(other) < touching
      }

      if is_crossed or side.from == other.from {
        fail Mistake(
          "the street's sides from {describe(other.from)} and from {describe(side.from)} touch or cross"
        )
      }
    }
  }
}

fn place_gate(gate: Gate, sides: [Segment]) -> Gate {
  line = sides.first_where(side => side == gate.line or side == gate.line.reversed())
    else fail Mistake("gate {gate.name} must join two neighboring corners of the outline")
  if line.length() < min_gate_width {
    fail Mistake("gate {gate.name} must be at least {min_gate_width} m wide")
  }

  Gate { name: gate.name, line }
}

// A corner that juts into the road. `normals` point into the road from its two sides, and `outward`
// is halfway between them.
pub data Corner { position: Vector, normals: [Vector; 2], outward: Vector }

pub fn Street.corners(self) -> List<Corner> {
  var corners = List<Corner>()
  for side in @sides {
    next = @sides.first_where(other => other.from == side.to) else panic("sides form loops")
    if side.direction().cross(next.direction()) >= 0.0 { continue }
    corners.push(Corner {
      position: side.to,
      normals: [side.direction().perpendicular(), next.direction().perpendicular()],
      outward: (side.direction() - next.direction()).normalize_or_zero(),
    })
  }

  corners
}

// Where a way round the corner at this distance bends, beside the side that has this normal.
pub fn Corner.point_beside(self, normal: Vector, clearance: F64) -> Vector {
  @position + (normal + @outward) / (1.0 + normal.dot(@outward)) * clearance
}

pub fn Street.contains(self, point: Vector) -> Bool { geometry.encloses(@sides, point) }

// The parts of the line that are on the road, in order. One that only runs along a side isn't.
pub fn Street.parts_on_road(self, line: Segment) -> List<Segment> {
  // The sides are made a little longer, so that rounding can't let the line slip between two.
  var cuts = @sides.filter_map(side => line.meeting(side.trimmed(-1e-9))) + [0.0, 1.0]
  cuts.sort_by(cut => cut)
  parts =
    List.filled_by(cuts.size - 1, i => Segment { from: line.at(cuts[i]), to: line.at(cuts[i + 1]) })

  parts.filter(part => {
    part.length() > 0.0
      and @contains(part.at(0.5))
      and @sides.all(side => side.distance_to(part.at(0.5)) >= touching)
  })
}

// The distance to the nearest kerb, which is infinite if there's none.
pub fn Street.kerb_distance(self, point: Vector) -> F64 {
  var nearest = F64.infinity()
  for kerb in @kerbs { nearest = min(nearest, kerb.distance_to(point)) }
  nearest
}

// Whether a scooter can ride straight from one point to another, with `spare` meters to spare. By
// default it leaves a little for rounding instead, since a rider may be hugging a kerb.
pub fn Street.is_clear(self, from: Vector, to: Vector, spare: F64 = -1e-6) -> Bool {
  path = Segment { from, to }
  @kerbs.all(kerb => kerb.gap_to(path) >= kerb_clearance + spare)
    and @gates.all(gate => gate.line.gap_to(path) >= gate_clearance + spare)
    and @squeezes.all(squeeze => squeeze.gap_to(path) > 0.0)
}

pub fn Street.has_leeway(self, point: Vector) -> Bool {
  @contains(point) and @is_clear(point, point, leeway)
}
