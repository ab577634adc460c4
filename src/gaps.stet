// The gaps beside a loiterer: first where they are, and then how the traffic uses the narrow ones.
import ./geometry { Circle, Segment, distance }
import ./loiterer { least_berth, slack, wide_berth }
import ./streams { Streams }
import ./street { Street, kerb_clearance, leeway, scooter_radius }

// A gap that's narrower than this takes only one scooter at a time, unless lanes are laid in it.
const room_for_two = 4.4

// Riders who meet beside a walker are in lanes this many meters apart.
pub const lane_pitch = 2.0

// Dodging alone gets a rider through a gap that's this wide.
pub const ample_room = 3.0

// The `room` between a loiterer's `place` and a kerb or another loiterer. `line` runs across it
// from her center, and `berth` is the most that a lone rider could give her there.
pub data Gap { place: Circle, line: Segment, room: F64, berth: F64 }

pub fn Gap.to_kerb(place: Circle, kerb: Segment) -> Gap {
  line = Segment { from: place.center, to: kerb.nearest_to(place.center) }
  room = line.length() - place.radius
  Gap { place, line, room, berth: room - kerb_clearance - scooter_radius - 2.0 * slack }
}

pub fn Gap.between(place: Circle, other: Circle) -> Gap {
  line = Segment { from: place.center, to: other.center }
  room = line.length() - place.radius - other.radius
  Gap { place, line, room, berth: room / 2.0 - scooter_radius - slack }
}

// A wider one has room for two abreast and an oncoming lane, so it needs no guidance.
pub fn Gap.is_narrow(self) -> Bool { @room < room_for_two + lane_pitch }

// Whether a scooter fits in it, with nothing else in the way. `places` are those of all loiterers.
pub fn Gap.is_rideable(self, street: Street, places: [Circle]) -> Bool {
  if @room < 2.0 * kerb_clearance { return false }
  middle = @place.center + @line.direction() * (@place.radius + @room / 2.0)
  is_on_road =
    street.contains(middle) or street.gates.any(gate => gate.line.distance_to(middle) < @room)
  is_on_road
    and street.kerb_distance(middle) >= kerb_clearance
    and places.all(other => distance(middle, other.center) >= other.radius + scooter_radius)
}

// If flows pass a walker both ways, they either `part_ways` to keep right of her, or have too
// little room on her other side and `meet` in one gap.
pub type Passing = one_way | part_ways | meet

// A gap that can't take two abreast in one direction, as the traffic uses it. `berth` is the most
// that a rider can give her there, in that traffic. Riders go through a tight one in single file.
pub data Pinch { line: Segment, berth: F64, is_tight: Bool, passing: Passing }

// Returns none if the gap is wide enough for the traffic that it gets.
pub fn Pinch.of(gap: Gap, street: Street, streams: Streams) -> Pinch? {
  (place, line) = (gap.place, gap.line)
  span = line.direction() * (place.radius + room_for_two)
  across = Segment { from: place.center - span, to: place.center + span }
  is_two_way = streams.cross_both_ways(across)
  has_other_side = street.contains(place.center - line.direction() * (place.radius + ample_room))
  shared = Pinch {
    line,
    berth: min(gap.berth - lane_pitch, wide_berth),
    is_tight: true,
    passing: :meet,
  }

  if is_two_way and not has_other_side and shared.is_open() { return shared }
  if gap.room >= room_for_two { return none }

  // If her other side can't take two abreast either, this gap may get all of the traffic.
  is_tight = gap.room < ample_room or not street.contains(across.from)
  Pinch {
    line,
    berth: gap.berth,
    is_tight,
    passing: if is_two_way { :part_ways } else { :one_way },
  }
}

// A way through needs leeway, or riders would keep losing sight of it.
pub fn Pinch.is_open(self) -> Bool { @berth > least_berth + leeway }
