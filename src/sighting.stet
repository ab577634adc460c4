// Tells a walker who stands or strolls in the riders' way from one who crosses, or is out of it.
import ./geometry { Circle, Vector }
import ./loiterer { wide_berth }
import ./street { Street, scooter_radius }
import ./walker { Walker }

// A walker stands if she averages no more than this speed over the next `sway_seconds`. A path from
// motion capture is never quite still.
pub const swaying_speed = 0.1
const sway_seconds = 0.5

// A walker strolls if she follows the nearest kerb. She may stray from that at this speed, as a
// slow one does with each step, and by `straying_slant` more for each meter along it.
const straying_speed = 0.2
const straying_slant = 0.5

// Where a walker stands or strolls. `velocity` is zero if she stands.
pub data Sighting { place: Circle, velocity: Vector }

// Returns none if she's crossing at this time, or is too far from the road to be in anyone's way.
pub fn Sighting.of(walker: Walker, street: Street, time: F64) -> Sighting? {
  center = walker.position_at(time)
  is_in_the_way = street.contains(center)
    or street.sides.any(
      side => side.distance_to(center) < walker.radius + wide_berth + scooter_radius
    )
  if not is_in_the_way { return none }

  place = Circle { center, radius: walker.radius }
  velocity = walker.velocity_over(time, sway_seconds)
  if velocity.length() <= swaying_speed { return Sighting { place, velocity: Vector.zero() } }
  kerb = try street.kerbs.min_by(kerb => kerb.distance_to(center))
  (along, across) = (kerb.direction().dot(velocity).abs(), kerb.direction().cross(velocity).abs())
  if across > straying_speed + straying_slant * along { return none }
  Sighting { place, velocity }
}
