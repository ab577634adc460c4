// Near a light, riders keep their line and follow the one ahead. If they wove about in the crowd
// that a green lets go, some would be swept into the oncoming half or the mouth of a side road, and
// be shut in by those who wait there.
import ./avoidance { Body, Limit }
import ./files { Files }
import ./following { room_behind }
import ./geometry { Segment, Vector, distance }
import ./rider { Rider }
import ./street { Street }
import ./surroundings { Surroundings }

// A rider is in convoy for this many seconds after she has waited, or been this many meters from
// someone who does.
pub const convoy_seconds = 8.0
pub const convoy_range = 15.0

// She may leave her part of the road to dodge a walker who is this many meters away.
const walker_range = 6.0
const edge_horizon = 0.3  // in seconds

// Whether the other is in her line, and isn't going her way. Nobody else is worth bearing right
// for.
pub fn is_in_the_way(other: Body, from: Vector, direction: Vector) -> Bool {
  other.velocity.dot(direction) <= 0.0 and room_behind(other.position, from, direction).is_finite()
}

// These keep her from drifting out of her part of the road, unless her path leads out of it.
pub fn limits(rider: Rider, street: Street, path: Segment, around: Surroundings) -> List<Limit> {
  is_near_walker = around.walkers.any(walker => {
    distance(walker.position_at(around.time), rider.position) < walker.radius + walker_range
  })

  if is_near_walker { return [] }
  road = Files.at(street, around.streams, rider.position, path.direction()) else return []
  right = road.forward.perpendicular()
  aim = (path.to - path.from).dot(right)
  var edges = List<Limit>()
  if aim <= road.kerb { edges.push(keep_within(road.kerb, right)) }

  // One who is held up may go round by the other half.
  if aim >= road.left and rider.velocity.length() > 1.0 {
    edges.push(keep_within(-road.left, -right))
  }

  edges
}

fn keep_within(meters: F64, direction: Vector) -> Limit {
  Limit { normal: -direction, least: -max(meters, 0.0) / edge_horizon, give: 0.0 }
}
