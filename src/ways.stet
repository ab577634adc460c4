// Finds the best ways through the street to a line, as waypoints that a rider can steer between.
import ./geometry { Segment, Vector, distance }
import ./guidance { Guidance }
import ./street { Street, kerb_clearance, leeway }
import ./survey { open_stretches }

// A rider takes a corner at the first of these distances that the street has room for.
const corner_clearances = [2.0, 1.3, kerb_clearance + leeway + 0.005]

// A place to steer for, and the length and tolls of the best way from there to a goal.
pub data Waypoint { position: Vector, remaining: F64 }

// The slight discount breaks a tie in favor of the point that's further along.
pub fn Waypoint.length_from(self, position: Vector) -> F64 {
  0.99 * distance(position, @position) + @remaining
}

// Two points beside each corner that juts into the road. Any shortest way bends only at those.
pub fn corner_points(street: Street) -> List<Vector> {
  var points = List<Vector>()
  for corner in street.corners() {
    for normal in corner.normals {
      clearance = corner_clearances.first_where(clearance => {
        point = corner.point_beside(normal, clearance)
        street.has_leeway(point) and street.kerb_distance(point) >= clearance - 1e-6
      })

      if clearance is some(found) { points.push(corner.point_beside(normal, found)) }
    }
  }

  points
}

// The points from which the lanes can be reached.
pub fn waypoints_to(street: Street, corners: [Vector], lanes: Segment) -> List<Waypoint> {
  var open = corners.map(position => Waypoint { position, remaining: F64.infinity() })

  // A place with no leeway can only be ridden straight to, so each kind of stretch gets waypoints.
  var stretches = open_stretches(lanes, place => street.is_clear(place, place, leeway))
  for tight in open_stretches(lanes, place => street.is_clear(place, place)) {
    stretches.push_unique(tight)
  }

  for stretch in stretches {
    for lane in [stretch.left, (stretch.left + stretch.right) / 2.0, stretch.right] {
      open.push(Waypoint { position: lanes.at(lane), remaining: 0.0 })
    }
  }

  settle(street, Guidance {}, open)
}

// Finds what remains from each point, by Dijkstra's algorithm, and drops those that lead nowhere.
pub fn settle(street: Street, guidance: Guidance, take points: List<Waypoint>) -> List<Waypoint> {
  var open = points, settled = List<Waypoint>()
  while open.find_min_by(point => point.remaining) is some(at) and open[at].remaining.is_finite() {
    nearest = open.swap_remove(at)
    for edit point in open {
      var through = nearest.remaining + distance(nearest.position, point.position)
      if through >= point.remaining { continue }
      path = Segment { from: point.position, to: nearest.position }
      toll = guidance.toll(path, point.remaining - through, leeway) else continue
      through += toll
      if through < point.remaining and street.is_clear(point.position, nearest.position, leeway) {
        point.remaining = through
      }
    }

    settled.push(nearest)
  }

  settled
}
