// Keeps a waiting rider's spot out of the walkers' way. If she only dodged, a walker who crossed
// through the queue would drive her sideways until she was pinned to the kerb.
import ./geometry { Segment }
import ./sighting { swaying_speed }
import ./street { scooter_radius }
import ./walker { Walker }

// Within this many meters of her spot, a rider is slow enough to give a walker less room. She picks
// a spot that leaves a little more than that.
pub const settling_range = 3.5
pub const waiting_berth = 0.3
pub const spot_berth = waiting_berth + 0.02

// She looks at where a walker will be at each of these many seconds from now.
const glances = [0.0, 0.5, 1.0, 1.5, 2.0, 2.5, 3.0, 3.5]

// The part of a file that a walker needs, in meters from the file's start.
pub data Blockage { near: F64, far: F64, is_standing: Bool }

// Returns none if she needs no part that's ahead. One who walks along the file is just dodged.
pub fn Blockage.of(walker: Walker, file: Segment, time: F64, berth: F64) -> Blockage? {
  forward = file.direction()
  reach = walker.radius + scooter_radius + berth
  var near = F64.infinity(), far = -F64.infinity(), is_standing = true
  for seconds in glances {
    offset = walker.position_at(time + seconds) - file.from
    aside = forward.cross(offset).abs()
    if aside >= reach { continue }
    velocity = walker.velocity_over(time + seconds, 0.5)
    is_moving = velocity.length() > swaying_speed
    if is_moving and velocity.dot(forward).abs() > 0.8 * velocity.length() { return none }

    // One who crosses will pass through the middle of the file, between two glances.
    half = if is_moving { reach } else { (reach * reach - aside * aside).sqrt() }
    near = min(near, forward.dot(offset) - half)
    far = max(far, forward.dot(offset) + half)
    if is_moving { is_standing = false }
  }

  if near > far { none } else { Blockage { near, far, is_standing } }
}
