// A loiterer is a walker who stands still, or strolls along the road. She won't get out of the way,
// so dodging her at the last moment can end in a dead end. Riders plan their way round her as they
// do round an island, and plan it again as she moves.
import math { pi, tau }
import vectors { vec2 }
import ./gaps { Gap, Pinch, ample_room, lane_pitch }
import ./geometry { Circle, Segment, Vector, distance }
import ./guidance { Barrier, Guidance, SlowZone, obstacle_toll }
import ./sighting { Sighting }
import ./streams { Streams }
import ./street { Street, gate_clearance, scooter_radius }

// A berth is the gap between a scooter and a walker. Riders give the wide one where there's room,
// and no way that leaves less than the least counts as a way past.
pub const wide_berth = 0.7
pub const least_berth = 0.2

// Waypoints are this much further from a walker than they have to be. It's more than `leeway`.
pub const slack = 0.05

// The lanes in which riders meet beside a walker reach this far along the road each way. A higher
// toll for cutting them short would turn a rider back, and at a higher speed she'd swing out of
// hers.
const lane_reach = 4.0
const lane_toll = 1.0
const meeting_speed = 4.5

// A rider goes this many meters out of her way to give a wide berth, or to keep right of a walker.
const courtesy_toll = 5.0

// A scooter needs this many seconds to get out from between a gate and a walker who is nearing it.
const escape_seconds = 1.5

// She's taken to stay where she was seen, until riders look again.
pub type Loiterer { pub readonly seen: Sighting, pinches: List<Pinch> }

// Returns none if she has ample room all round. Dodging her then does better in a crowd, since it
// doesn't draw everyone to the same waypoints. `places` are those of all who stand or stroll.
pub fn Loiterer.of(
  seen: Sighting,
  street: Street,
  places: [Circle],
  streams: Streams,
) -> Loiterer? {
  place = seen.place
  to_others = places.filter(other => other != place).map(other => Gap.between(place, other))
  pinches = (street.kerbs.map(kerb => Gap.to_kerb(place, kerb)) + to_others)
    .filter(gap => gap.is_narrow() and gap.is_rideable(street, places))
    .filter_map(gap => Pinch.of(gap, street, streams))
  is_in_the_open = to_others.all(gap => gap.room >= ample_room)
    and street.sides.all(side => side.distance_to(place.center) - place.radius >= ample_room)
  if is_in_the_open and not pinches.any(pinch => pinch.is_tight) { return none }
  Loiterer { seen, pinches }
}

// Where a scooter's center would leave her less than this berth.
fn Loiterer.within(self, berth: F64) -> Circle {
  Circle { center: @seen.place.center, radius: @seen.place.radius + berth + scooter_radius }
}

pub fn Loiterer.berth_at(self, position: Vector) -> F64 {
  distance(position, @seen.place.center) - @seen.place.radius - scooter_radius
}

pub fn Loiterer.is_missed_by(self, path: Segment) -> Bool { not @within(least_berth).meets(path) }

// The open pinches that are within 60 degrees of where the path comes nearest to her.
fn Loiterer.pinches_along(self, path: Segment) -> List<Pinch> {
  side = (path.nearest_to(@seen.place.center) - @seen.place.center).normalize_or_zero()
  @pinches.filter(pinch => pinch.is_open() and pinch.line.direction().dot(side) > 0.5)
}

// A path that gives her ample room goes through none of her pinches, whichever way they face.
pub fn Loiterer.is_tight_along(self, path: Segment) -> Bool {
  @within(ample_room - scooter_radius).meets(path)
    and @pinches_along(path).any(pinch => pinch.is_tight)
}

// Whether riders meet beside her, and one at this position leaves the near lane free.
pub fn Loiterer.is_in_far_lane(self, position: Vector) -> Bool {
  pinch = @pinches.first_where(pinch => pinch.passing is :meet) else return false
  near_lane = @within(pinch.berth).radius
  pinch.line.direction().dot(position - @seen.place.center) > near_lane + 2.0 * scooter_radius
}

// The berth to give her on the side that the path takes. It lets a rider get to the path's end.
pub fn Loiterer.berth_along(self, path: Segment) -> F64 {
  var berth = @berth_at(path.to).clamp(least_berth, wide_berth)
  for pinch in @pinches_along(path) { berth = min(berth, pinch.berth) }
  berth
}

pub fn Loiterer.guide(self, edit guidance: Guidance, street: Street) {
  guidance.obstacles.push(@within(least_berth))
  berth = @pinches.first_where(pinch => pinch.passing is :meet)?.berth else wide_berth
  guidance.shunned.push(@within(berth))
  guidance.waypoints.append(ring_round(@within(wide_berth + slack)))
  for pinch in @pinches {
    if pinch.is_open() {
      @guide_through(edit guidance, pinch)
    } else {
      guidance.bar_both_ways(pinch.line, obstacle_toll)
    }
  }

  // Nobody has to squeeze between her and a gate, since they can use another part of it.
  for gate in street.gates {
    line = Segment { from: @seen.place.center, to: gate.line.nearest_to(@seen.place.center) }
    nearing = max(@seen.velocity.dot(line.direction()), 0.0) * escape_seconds
    if @berth_at(line.to) - nearing < wide_berth + gate_clearance + 3.0 * slack {
      guidance.bar_both_ways(line, obstacle_toll)
    }
  }
}

fn Loiterer.guide_through(self, edit guidance: Guidance, pinch: Pinch) {
  if pinch.berth < wide_berth + slack {
    guidance.waypoints.append(ring_round(@within(pinch.berth)))
  }

  if pinch.passing is :meet { @lay_lanes(edit guidance, pinch) }

  // Two-way traffic would meet head on if it all took the wider side, so it keeps right instead.
  if pinch.passing is not :one_way {
    guidance.barriers.push(Barrier { line: pinch.line.reversed(), toll: courtesy_toll })
  } else if pinch.berth < wide_berth - 1e-6 {
    guidance.bar_both_ways(pinch.line, courtesy_toll)
  }
}

// Riders who have her on their left go by in the far lane, which leaves the near one to the others.
fn Loiterer.lay_lanes(self, edit guidance: Guidance, pinch: Pinch) {
  out = pinch.line.direction()
  far_lane = @within(pinch.berth).radius + lane_pitch
  for along in [-lane_reach, 0.0, lane_reach] {
    beside = @seen.place.center + out.perpendicular() * along
    line = Segment {
      from: beside - out * (@seen.place.radius + ample_room),
      to: beside + out * (far_lane - slack),
    }

    guidance.barriers.push(Barrier { line, toll: lane_toll })
    guidance.waypoints.push(beside + out * (far_lane + slack))
  }

  guidance.slow_zones.push(SlowZone { circle: @within(lane_pitch), speed: meeting_speed })
}

// The corners of a polygon that goes round the circle, and is nowhere more than `slack` from it.
fn ring_round(circle: Circle) -> List<Vector> {
  radius = circle.radius + slack
  count = (pi / (circle.radius / radius).acos()).ceil().to_int() else panic("a radius is in range")
  List.filled_by(count, i => {
    angle = tau * F64(i) / F64(count)
    circle.center + vec2(angle.cos(), angle.sin()) * radius
  })
}
