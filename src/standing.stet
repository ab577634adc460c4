// A walker who stands still won't get out of the way, so dodging her at the last moment can end in
// a dead end. Riders plan their way round her, as they do round an island.
import math { pi, tau }
import vectors { vec2 }
import ./geometry { Circle, Segment, Vector, distance }
import ./guidance { Barrier, Guidance, obstacle_toll }
import ./street { Street, kerb_clearance, leeway, scooter_radius }
import ./walker { Walker }

// A berth is the gap between a scooter and a walker. Riders give the wide one where there's room,
// and no way that leaves less than the least counts as a way past.
pub const wide_berth = 0.7
const least_berth = 0.2

// Waypoints are this much further from a walker than they have to be. It's more than `leeway`.
const slack = 0.05

// A gap that's narrower than this takes only one scooter at a time.
const two_abreast = 4.4

// A rider goes this many meters out of her way to give a wide berth, or to keep right of a walker.
const courtesy_toll = 5.0

// A walker stands if she moves no further than this in this many seconds. A path from motion
// capture is never quite still.
const sway = 0.05
const sway_seconds = 0.5

// Her circle, if she stands at this time, and near enough to the road to be in anyone's way.
pub fn place_of(walker: Walker, street: Street, time: F64) -> Circle? {
  center = walker.position_at(time)
  if distance(center, walker.position_at(time + sway_seconds)) > sway { return none }
  is_in_the_way = street.contains(center)
    or street.sides.any(
      side => side.distance_to(center) < walker.radius + wide_berth + scooter_radius
    )
  if not is_in_the_way { return none }
  Circle { center, radius: walker.radius }
}

// A gap beside a walker that can't take two abreast. `line` runs across it from her center, and
// `berth` is the most that a rider can give her there.
data Gap { line: Segment, berth: F64 }

// A way through needs leeway, or riders would keep losing sight of it.
fn Gap.is_open(self) -> Bool { @berth > least_berth + leeway }

// A walker who stands.
pub type Stand { place: Circle, gaps: List<Gap> }

// `places` are those of everyone who stands.
pub fn Stand.new(place: Circle, street: Street, places: [Circle]) -> Stand {
  var gaps = List<Gap>()
  for kerb in street.kerbs {
    line = Segment { from: place.center, to: kerb.nearest_to(place.center) }
    room = line.length() - place.radius
    if is_gap(place, line.direction(), room, street, places) {
      gaps.push(Gap { line, berth: room - kerb_clearance - scooter_radius - 2.0 * slack })
    }
  }

  for other in places {
    line = Segment { from: place.center, to: other.center }
    room = line.length() - place.radius - other.radius
    if is_gap(place, line.direction(), room, street, places) {
      gaps.push(Gap { line, berth: room / 2.0 - scooter_radius - slack })
    }
  }

  Stand { place, gaps }
}

// Whether this much room on one side of the place fits one scooter but not two, with nothing else
// in the way.
fn is_gap(place: Circle, side: Vector, room: F64, street: Street, places: [Circle]) -> Bool {
  middle = place.center + side * (place.radius + room / 2.0)
  2.0 * kerb_clearance <= room < two_abreast
    and street.kerb_distance(middle) >= kerb_clearance
    and places.all(other => distance(middle, other.center) >= other.radius + scooter_radius)
}

// Where a scooter's center would leave her less than this berth.
fn Stand.within(self, berth: F64) -> Circle {
  Circle { center: @place.center, radius: @place.radius + berth + scooter_radius }
}

pub fn Stand.berth_at(self, position: Vector) -> F64 {
  distance(position, @place.center) - @place.radius - scooter_radius
}

pub fn Stand.is_missed_by(self, path: Segment) -> Bool {
  not @within(least_berth).contains(path.nearest_to(@place.center))
}

// The berth to give her on the side that the path takes.
pub fn Stand.berth_along(self, path: Segment) -> F64 {
  side = (path.nearest_to(@place.center) - @place.center).normalize_or_zero()
  var berth = wide_berth
  for gap in @gaps {
    if gap.is_open() and gap.line.direction().dot(side) > 0.5 { berth = min(berth, gap.berth) }
  }

  berth
}

// `traffic` has the legs of every route.
pub fn Stand.guide(self, edit guidance: Guidance, traffic: [Segment]) {
  guidance.obstacles.push(@within(least_berth))
  guidance.shunned.push(@within(wide_berth))
  guidance.waypoints.append(ring_round(@within(wide_berth + slack)))
  for gap in @gaps {
    if gap.is_open() {
      @guide_through(edit guidance, gap, traffic)
    } else {
      guidance.bar_both_ways(gap.line, obstacle_toll)
    }
  }
}

fn Stand.guide_through(self, edit guidance: Guidance, gap: Gap, traffic: [Segment]) {
  if gap.berth < wide_berth + slack { guidance.waypoints.append(ring_round(@within(gap.berth))) }

  // Two-way traffic would meet head on if it all took the wider side, so it keeps right instead.
  span = gap.line.direction() * (@place.radius + two_abreast)
  across = Segment { from: @place.center - span, to: @place.center + span }
  if across.is_crossed_both_ways(traffic) {
    guidance.barriers.push(Barrier { line: gap.line.reversed(), toll: courtesy_toll })
  } else if gap.berth < wide_berth - 1e-6 {
    guidance.bar_both_ways(gap.line, courtesy_toll)
  }

  guidance.bottlenecks.push_unique(@place.center)
}

// The corners of a polygon that goes round the circle, and is nowhere more than `slack` from it.
fn ring_round(circle: Circle) -> List<Vector> {
  radius = circle.radius + slack
  count = (pi / (circle.radius / radius).acos()).ceil().to_int() else panic("a radius is in range")
  List.filled_by(count, i => {
    angle = tau * F64(i) / F64(count)
    circle.center + vec2(angle.cos(), angle.sin()) * radius
  })
}
