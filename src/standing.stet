// A walker who stands still, or strolls along the road, won't get out of the way. So dodging her at
// the last moment can end in a dead end. Riders plan their way round her as they do round an
// island, and plan it again as she moves.
import math { pi, tau }
import vectors { vec2 }
import ./geometry { Circle, Segment, Vector, distance }
import ./guidance { Barrier, Guidance, obstacle_toll }
import ./route { gate_clearance }
import ./street { Street, kerb_clearance, leeway, scooter_radius }
import ./walker { Walker }

// A berth is the gap between a scooter and a walker. Riders give the wide one where there's room,
// and no way that leaves less than the least counts as a way past.
pub const wide_berth = 0.7
const least_berth = 0.2

// Waypoints are this much further from a walker than they have to be. It's more than `leeway`.
const slack = 0.05

// A gap that's narrower than this takes only one scooter at a time.
const two_abreast = 4.4

// Dodging alone gets a rider through a gap that's this wide.
const ample_room = 3.0

// A rider goes this many meters out of her way to give a wide berth, or to keep right of a walker.
const courtesy_toll = 5.0

// A walker stands if she averages no more than this speed over the next `sway_seconds`. A path from
// motion capture is never quite still.
pub const swaying_speed = 0.1
const sway_seconds = 0.5

// A walker strolls if she follows the nearest kerb. She may stray from that at this speed, as a
// slow one does with each step, and by `straying_slant` more for each meter along it.
const straying_speed = 0.2
const straying_slant = 0.5

// A scooter needs this many seconds to get out from between a gate and a walker who is nearing it.
const escape_seconds = 1.5

// Where a walker stands or strolls. `velocity` is zero if she stands.
pub data Sighting { place: Circle, velocity: Vector }

// Returns none if she's crossing at this time, or is too far from the road to be in anyone's way.
pub fn Sighting.of(walker: Walker, street: Street, time: F64) -> Sighting? {
  center = walker.position_at(time)
  is_in_the_way = street.contains(center)
    or street.sides.any(
      side => side.distance_to(center) < walker.radius + wide_berth + scooter_radius
    )
  if not is_in_the_way { return none }

  place = Circle { center, radius: walker.radius }
  velocity = walker.velocity_over(time, sway_seconds)
  if velocity.length() <= swaying_speed { return Sighting { place, velocity: Vector.zero() } }
  kerb = try street.kerbs.min_by(kerb => kerb.distance_to(center))
  (along, across) = (kerb.direction().dot(velocity).abs(), kerb.direction().cross(velocity).abs())
  if across > straying_speed + straying_slant * along { return none }
  Sighting { place, velocity }
}

// A gap beside a walker that can't take two abreast. `line` runs across it from her center, and
// `berth` is the most that a rider can give her there. Riders go through a tight one in single
// file.
data Gap { line: Segment, berth: F64, is_tight: Bool }

// Returns none unless this much room fits one scooter but not two, with nothing else in the way.
fn Gap.of(
  place: Circle,
  line: Segment,
  room: F64,
  berth: F64,
  street: Street,
  places: [Circle],
) -> Gap? {
  if not (2.0 * kerb_clearance <= room < two_abreast) { return none }
  middle = place.center + line.direction() * (place.radius + room / 2.0)
  is_on_road =
    street.contains(middle) or street.gates.any(gate => gate.line.distance_to(middle) < room)
  is_free = is_on_road
    and street.kerb_distance(middle) >= kerb_clearance
    and places.all(other => distance(middle, other.center) >= other.radius + scooter_radius)
  if not is_free { return none }

  // If her other side can't take two abreast either, this gap may get all of the traffic.
  far_side = place.center - line.direction() * (place.radius + two_abreast)
  Gap { line, berth, is_tight: room < ample_room or not street.contains(far_side) }
}

// A way through needs leeway, or riders would keep losing sight of it.
fn Gap.is_open(self) -> Bool { @berth > least_berth + leeway }

// A walker who stands, or one who strolls, as she is for the moment.
pub type Stand { place: Circle, pub readonly velocity: Vector, gaps: List<Gap> }

// Returns none if she has ample room all round. Dodging her then does better in a crowd, since it
// doesn't draw everyone to the same waypoints. `places` are those of all who stand or stroll.
pub fn Stand.of(seen: Sighting, street: Street, places: [Circle]) -> Stand? {
  place = seen.place
  var gaps = List<Gap?>()
  var is_in_the_open =
    street.sides.all(side => side.distance_to(place.center) - place.radius >= ample_room)
  for kerb in street.kerbs {
    line = Segment { from: place.center, to: kerb.nearest_to(place.center) }
    room = line.length() - place.radius
    berth = room - kerb_clearance - scooter_radius - 2.0 * slack
    gaps.push(Gap.of(place, line, room, berth, street, places))
  }

  for other in places.filter(other => other != place) {
    line = Segment { from: place.center, to: other.center }
    room = line.length() - place.radius - other.radius
    gaps.push(Gap.of(place, line, room, room / 2.0 - scooter_radius - slack, street, places))
    if room < ample_room { is_in_the_open = false }
  }

  stand = Stand { place, velocity: seen.velocity, gaps: gaps.filter_map(gap => gap) }
  if is_in_the_open and not stand.gaps.any(gap => gap.is_tight) { return none }
  stand
}

// Where a scooter's center would leave her less than this berth.
fn Stand.within(self, berth: F64) -> Circle {
  Circle { center: @place.center, radius: @place.radius + berth + scooter_radius }
}

pub fn Stand.berth_at(self, position: Vector) -> F64 {
  distance(position, @place.center) - @place.radius - scooter_radius
}

pub fn Stand.is_missed_by(self, path: Segment) -> Bool { not @within(least_berth).meets(path) }

// The open gaps that are within 60 degrees of where the path comes nearest to her.
fn Stand.gaps_along(self, path: Segment) -> List<Gap> {
  side = (path.nearest_to(@place.center) - @place.center).normalize_or_zero()
  @gaps.filter(gap => gap.is_open() and gap.line.direction().dot(side) > 0.5)
}

// A path that gives her ample room goes through none of her gaps, whichever way they face.
pub fn Stand.is_tight_along(self, path: Segment) -> Bool {
  @within(ample_room - scooter_radius).meets(path) and @gaps_along(path).any(gap => gap.is_tight)
}

// The berth to give her on the side that the path takes. It lets a rider get to the path's end.
pub fn Stand.berth_along(self, path: Segment) -> F64 {
  var berth = @berth_at(path.to).clamp(least_berth, wide_berth)
  for gap in @gaps_along(path) { berth = min(berth, gap.berth) }
  berth
}

// `traffic` has the legs of every route.
pub fn Stand.guide(self, edit guidance: Guidance, street: Street, traffic: [Segment]) {
  guidance.obstacles.push(@within(least_berth))
  guidance.shunned.push(@within(wide_berth))
  guidance.waypoints.append(ring_round(@within(wide_berth + slack)))
  for gap in @gaps {
    if gap.is_open() {
      @guide_through(edit guidance, gap, traffic)
    } else {
      guidance.bar_both_ways(gap.line, obstacle_toll)
    }
  }

  // Nobody has to squeeze between her and a gate, since they can use another part of it.
  for gate in street.gates {
    line = Segment { from: @place.center, to: gate.line.nearest_to(@place.center) }
    nearing = max(@velocity.dot(line.direction()), 0.0) * escape_seconds
    if @berth_at(line.to) - nearing < wide_berth + gate_clearance + 3.0 * slack {
      guidance.bar_both_ways(line, obstacle_toll)
    }
  }
}

fn Stand.guide_through(self, edit guidance: Guidance, gap: Gap, traffic: [Segment]) {
  if gap.berth < wide_berth + slack { guidance.waypoints.append(ring_round(@within(gap.berth))) }

  // Two-way traffic would meet head on if it all took the wider side, so it keeps right instead.
  span = gap.line.direction() * (@place.radius + two_abreast)
  across = Segment { from: @place.center - span, to: @place.center + span }
  if across.is_crossed_both_ways(traffic) {
    guidance.barriers.push(Barrier { line: gap.line.reversed(), toll: courtesy_toll })
  } else if gap.berth < wide_berth - 1e-6 {
    guidance.bar_both_ways(gap.line, courtesy_toll)
  }
}

// The corners of a polygon that goes round the circle, and is nowhere more than `slack` from it.
fn ring_round(circle: Circle) -> List<Vector> {
  radius = circle.radius + slack
  count = (pi / (circle.radius / radius).acos()).ceil().to_int() else panic("a radius is in range")
  List.filled_by(count, i => {
    angle = tau * F64(i) / F64(count)
    circle.center + vec2(angle.cos(), angle.sin()) * radius
  })
}
