// A loiterer is a walker who stands still, or strolls along the road. She won't get out of the way,
// so dodging her at the last moment can end in a dead end. Riders plan their way round her as they
// do round an island, and plan it again as she moves.
import math { pi, tau }
import vectors { vec2 }
import ./geometry { Circle, Segment, Vector, distance }
import ./guidance { Barrier, Guidance, SlowZone, obstacle_toll }
import ./route { gate_clearance }
import ./sighting { Sighting }
import ./streams { Streams }
import ./street { Street, kerb_clearance, leeway, scooter_radius }

// A berth is the gap between a scooter and a walker. Riders give the wide one where there's room,
// and no way that leaves less than the least counts as a way past.
pub const wide_berth = 0.7
const least_berth = 0.2

// Waypoints are this much further from a walker than they have to be. It's more than `leeway`.
const slack = 0.05

// A gap that's narrower than this takes only one scooter at a time.
const two_abreast = 4.4

// Riders who meet beside a walker are in lanes this many meters apart, which reach this far along
// the road each way. A higher toll for cutting them short would turn a rider back, and at a higher
// speed she'd swing out of hers.
const lane_pitch = 2.0
const lane_reach = 4.0
const lane_toll = 1.0
const meeting_speed = 4.5

// Dodging alone gets a rider through a gap that's this wide.
const ample_room = 3.0

// A rider goes this many meters out of her way to give a wide berth, or to keep right of a walker.
const courtesy_toll = 5.0

// A scooter needs this many seconds to get out from between a gate and a walker who is nearing it.
const escape_seconds = 1.5

// If flows pass a walker both ways, they either `part_ways` to keep right of her, or have too
// little room on her other side and `meet` in one gap.
type Passing = one_way | part_ways | meet

// A gap beside a walker that can't take two abreast in one direction. `line` runs across it from
// her center, and `berth` is the most that a rider can give her there. Riders go through a tight
// one in single file.
data Gap { line: Segment, berth: F64, is_tight: Bool, passing: Passing }

// Returns none unless this much room makes such a gap, with nothing else in the way. `berth` is
// what a lone rider could give.
fn Gap.of(
  place: Circle,
  line: Segment,
  room: F64,
  berth: F64,
  street: Street,
  places: [Circle],
  streams: Streams,
) -> Gap? {
  if not (2.0 * kerb_clearance <= room < two_abreast + lane_pitch) { return none }
  middle = place.center + line.direction() * (place.radius + room / 2.0)
  is_on_road =
    street.contains(middle) or street.gates.any(gate => gate.line.distance_to(middle) < room)
  is_free = is_on_road
    and street.kerb_distance(middle) >= kerb_clearance
    and places.all(other => distance(middle, other.center) >= other.radius + scooter_radius)
  if not is_free { return none }

  span = line.direction() * (place.radius + two_abreast)
  across = Segment { from: place.center - span, to: place.center + span }
  is_two_way = streams.cross_both_ways(across)
  has_other_side = street.contains(place.center - line.direction() * (place.radius + ample_room))
  shared = Gap { line, berth: min(berth - lane_pitch, wide_berth), is_tight: true, passing: :meet }
  if is_two_way and not has_other_side and shared.is_open() { return shared }
  if room >= two_abreast { return none }

  // If her other side can't take two abreast either, this gap may get all of the traffic.
  is_tight = room < ample_room or not street.contains(across.from)
  Gap { line, berth, is_tight, passing: if is_two_way { :part_ways } else { :one_way } }
}

// A way through needs leeway, or riders would keep losing sight of it.
fn Gap.is_open(self) -> Bool { @berth > least_berth + leeway }

// She's taken to stay where she was seen, until riders look again.
pub type Loiterer { pub readonly seen: Sighting, gaps: List<Gap> }

// Returns none if she has ample room all round. Dodging her then does better in a crowd, since it
// doesn't draw everyone to the same waypoints. `places` are those of all who stand or stroll, and
//
pub fn Loiterer.of(
  seen: Sighting,
  street: Street,
  places: [Circle],
  streams: Streams,
) -> Loiterer? {
  place = seen.place
  var gaps = List<Gap?>()
  var is_in_the_open =
    street.sides.all(side => side.distance_to(place.center) - place.radius >= ample_room)
  for kerb in street.kerbs {
    line = Segment { from: place.center, to: kerb.nearest_to(place.center) }
    room = line.length() - place.radius
    berth = room - kerb_clearance - scooter_radius - 2.0 * slack
    gaps.push(Gap.of(place, line, room, berth, street, places, streams))
  }

  for other in places.filter(other => other != place) {
    line = Segment { from: place.center, to: other.center }
    room = line.length() - place.radius - other.radius
    gaps.push(
      Gap.of(place, line, room, room / 2.0 - scooter_radius - slack, street, places, streams)
    )
    if room < ample_room { is_in_the_open = false }
  }

  loiterer = Loiterer { seen, gaps: gaps.filter_map(gap => gap) }
  if is_in_the_open and not loiterer.gaps.any(gap => gap.is_tight) { return none }
  loiterer
}

// Where a scooter's center would leave her less than this berth.
fn Loiterer.within(self, berth: F64) -> Circle {
  Circle { center: @seen.place.center, radius: @seen.place.radius + berth + scooter_radius }
}

pub fn Loiterer.berth_at(self, position: Vector) -> F64 {
  distance(position, @seen.place.center) - @seen.place.radius - scooter_radius
}

pub fn Loiterer.is_missed_by(self, path: Segment) -> Bool { not @within(least_berth).meets(path) }

// The open gaps that are within 60 degrees of where the path comes nearest to her.
fn Loiterer.gaps_along(self, path: Segment) -> List<Gap> {
  side = (path.nearest_to(@seen.place.center) - @seen.place.center).normalize_or_zero()
  @gaps.filter(gap => gap.is_open() and gap.line.direction().dot(side) > 0.5)
}

// A path that gives her ample room goes through none of her gaps, whichever way they face.
pub fn Loiterer.is_tight_along(self, path: Segment) -> Bool {
  @within(ample_room - scooter_radius).meets(path) and @gaps_along(path).any(gap => gap.is_tight)
}

// Whether riders meet beside her, and one at this position leaves the near lane free.
pub fn Loiterer.is_in_far_lane(self, position: Vector) -> Bool {
  gap = @gaps.first_where(gap => gap.passing is :meet) else return false
  near_lane = @within(gap.berth).radius
  gap.line.direction().dot(position - @seen.place.center) > near_lane + 2.0 * scooter_radius
}

// The berth to give her on the side that the path takes. It lets a rider get to the path's end.
pub fn Loiterer.berth_along(self, path: Segment) -> F64 {
  var berth = @berth_at(path.to).clamp(least_berth, wide_berth)
  for gap in @gaps_along(path) { berth = min(berth, gap.berth) }
  berth
}

pub fn Loiterer.guide(self, edit guidance: Guidance, street: Street) {
  guidance.obstacles.push(@within(least_berth))
  berth = @gaps.first_where(gap => gap.passing is :meet)?.berth else wide_berth
  guidance.shunned.push(@within(berth))
  guidance.waypoints.append(ring_round(@within(wide_berth + slack)))
  for gap in @gaps {
    if gap.is_open() {
      @guide_through(edit guidance, gap)
    } else {
      guidance.bar_both_ways(gap.line, obstacle_toll)
    }
  }

  // Nobody has to squeeze between her and a gate, since they can use another part of it.
  for gate in street.gates {
    line = Segment { from: @seen.place.center, to: gate.line.nearest_to(@seen.place.center) }
    nearing = max(@seen.velocity.dot(line.direction()), 0.0) * escape_seconds
    if @berth_at(line.to) - nearing < wide_berth + gate_clearance + 3.0 * slack {
      guidance.bar_both_ways(line, obstacle_toll)
    }
  }
}

fn Loiterer.guide_through(self, edit guidance: Guidance, gap: Gap) {
  if gap.berth < wide_berth + slack { guidance.waypoints.append(ring_round(@within(gap.berth))) }

  if gap.passing is :meet { @lay_lanes(edit guidance, gap) }

  // Two-way traffic would meet head on if it all took the wider side, so it keeps right instead.
  if gap.passing is not :one_way {
    guidance.barriers.push(Barrier { line: gap.line.reversed(), toll: courtesy_toll })
  } else if gap.berth < wide_berth - 1e-6 {
    guidance.bar_both_ways(gap.line, courtesy_toll)
  }
}

// Riders who have her on their left go by in the far lane, which leaves the near one to the others.
fn Loiterer.lay_lanes(self, edit guidance: Guidance, gap: Gap) {
  out = gap.line.direction()
  far_lane = @within(gap.berth).radius + lane_pitch
  for along in [-lane_reach, 0.0, lane_reach] {
    beside = @seen.place.center + out.perpendicular() * along
    line = Segment {
      from: beside - out * (@seen.place.radius + ample_room),
      to: beside + out * (far_lane - slack),
    }

    guidance.barriers.push(Barrier { line, toll: lane_toll })
    guidance.waypoints.push(beside + out * (far_lane + slack))
  }

  guidance.slow_zones.push(SlowZone { circle: @within(lane_pitch), speed: meeting_speed })
}

// The corners of a polygon that goes round the circle, and is nowhere more than `slack` from it.
fn ring_round(circle: Circle) -> List<Vector> {
  radius = circle.radius + slack
  count = (pi / (circle.radius / radius).acos()).ceil().to_int() else panic("a radius is in range")
  List.filled_by(count, i => {
    angle = tau * F64(i) / F64(count)
    circle.center + vec2(angle.cos(), angle.sin()) * radius
  })
}
