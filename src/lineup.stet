// Where a rider waits for a light. At each tick she picks a spot behind the line, or behind the
// spots that those ahead of her have picked, and rides up to it.
import vectors { vec2 }
import ./approach { Halt, stopping_speed }
import ./avoidance { Body }
import ./files { Files }
import ./following { room_behind, shuffle, spacing }
import ./geometry { Segment, Vector, distance }
import ./guidance { braking }
import ./loiterer { wide_berth }
import ./making_way { Blockage, settling_range, spot_berth }
import ./rider { Rider }
import ./route { Route }
import ./street { Street }
import ./surroundings { Surroundings }

// A rider picks her spot this many meters before she has to brake for it.
const notice = 15.0

// One who is this many meters past her spot backs up. Without the slack, a crowd that had stopped a
// little close would all shuffle back.
const slack = 0.45
const backing_speed = 1.5  // in meters per second, at most

// To let a walker by, she'll go this many meters past it.
const squeeze = 0.35

// She needs this many meters beyond a standing walker to get back into her file.
const merging_room = 1.8

// She changes file by at most this much for each meter that she has left to go.
const max_slant = 0.35

// A spot is worth this many meters less if it's between files, or beyond a standing walker.
const untidy_toll = 1.5
const detour_toll = 3.0

// She waits for `line` at `spot`, facing `forward`. `wish` is the velocity that takes her there.
pub data Place { line: Segment, spot: Vector, forward: Vector, wish: Vector }

// A rider who has a place, as the others see her.
pub data Waiter { body: Body, place: Place }

// A way to a spot, which is `room` meters ahead and `offset` to the right.
data Option { offset: F64, room: F64, is_obstructed: Bool }

// Returns none if she needn't stop for a light, or not yet.
pub fn Place.find(rider: Rider, street: Street, route: Route, around: Surroundings) -> Place? {
  halt = try approach.halt_for(rider, street, route, around)
  direction = halt.way[0].direction()

  // She goes by the way that she faces, since her route may swing aside for a walker just here.
  facing = vec2(rider.heading.cos(), rider.heading.sin())
  files = Files.at(street, around.streams, rider.position, facing)
    else Files.at(street, around.streams, rider.position, direction)
  forward = files?.forward else direction

  // Who is ahead is judged along both their ways, so two riders never wait for each other.
  ahead = around.waiters.filter(other => {
    (other.body.position - rider.position).dot(forward + other.place.forward) > 0.0
  })

  var place: Place? = none
  if files is some(road) {
    place = place_in_file(rider, street, route, around, halt, road, ahead)
  }

  var found = place else place_on_route(rider, around, halt, ahead)
  if distance(rider.position, found.spot) > rider.cruising_speed.powi(2) / (2.0 * braking) + notice
      and (found.spot - rider.position).dot(forward) > 0.0 {
    return none
  }

  if found.wish.dot(found.forward) > 0.0 {
    found.wish = geometry.limit_length(
      found.wish,
      following.speed_in_queue(rider, found.wish.normalize_or_zero(), ahead, around.riders),
    )
  }

  found
}

// How far she may go along a way, before the first spot that's taken. It's infinite if there's
// none.
fn room_behind_spots(way: [Segment], ahead: [Waiter]) -> F64 {
  var room = F64.infinity(), start = 0.0
  for at, leg in way {
    for other in ahead {
      if other.place.forward.dot(leg.direction()) < -0.5 { continue }
      free = room_behind(other.place.spot, leg.from, leg.direction())
      if free <= leg.length() and (at == 0 or free >= -spacing) { room = min(room, start + free) }
    }

    start += leg.length()
  }

  room
}

// The speed that she wants, with this many meters to go. It's negative for backing up.
fn pace_for(room: F64) -> F64 {
  if room < -slack { -min(shuffle - room - slack, backing_speed) } else { stopping_speed(room) }
}

// How far off her spot is.
fn settled(room: F64) -> F64 {
  if -slack <= room <= 0.0 { 0.0 } else { room }
}

// Where there are no files, she keeps to her route.
fn place_on_route(rider: Rider, around: Surroundings, halt: Halt, ahead: [Waiter]) -> Place {
  var room = min(halt.room(), room_behind_spots(halt.way, ahead))
  if room <= halt.way[0].length() { room = room_for_walkers(room, halt.way[0], around) }
  var rest = settled(room), spot = rider.position
  for leg in halt.way {
    spot = leg.from + leg.direction() * rest
    if rest <= leg.length() { break }
    rest -= leg.length()
  }

  forward = halt.way[0].direction()
  Place { line: halt.line, spot, forward, wish: forward * pace_for(room) }
}

// Returns none if no file leads straight to a spot.
fn place_in_file(
  rider: Rider,
  street: Street,
  route: Route,
  around: Surroundings,
  halt: Halt,
  road: Files,
  ahead: [Waiter],
) -> Place? {
  (forward, right) = (road.forward, road.forward.perpendicular())
  var offsets = road.offsets()
  nearest = copy offsets[offsets.find_min_by(offset => offset.abs()) else panic("there's a file")]
  if not road.is_astray() { offsets.push(0.0) }

  goal = route.goals[rider.goal]
  has_via_first = halt.way.any(leg => goal.landing.gap_to(leg) < 1e-6)
  var options = List<Option>()
  for offset in offsets {
    from = rider.position + right * offset
    file = Segment { from, to: from + forward * (2.0 * halt.length() + notice) }
    if has_via_first and goal.landing.gap_to(file) > 2.0 { continue }
    room =
      min(Halt.on([file], halt.line)?.room() else F64.infinity(), room_behind_spots([file], ahead))
    if not room.is_finite() { continue }
    free = room_for_walkers(room, file, around)
    option = Option { offset, room: free, is_obstructed: is_obstructed(free, file, around) }
    is_in_reach =
      offset.abs() <= max_slant * max(option.room, 0.0) or (road.is_astray() and offset == nearest)
    if is_in_reach and street.is_clear(rider.position, from + forward * max(option.room, 0.0)) {
      options.push(option)
    }
  }

  best = try options.max_by(option => option.worth())
  pace = pace_for(best.room)
  var wish = forward * pace
  if best.is_obstructed {
    wish = halt.way[0].direction() * pace
  } else if pace > 0.0 {
    run = min(best.room / 2.0, max(rider.velocity.length(), 3.0))
    wish = (forward * max(run, best.offset.abs()) + right * best.offset).normalize_or_zero() * pace
  }

  if road.is_astray() and 0.0 <= pace < shuffle { wish += right * shuffle }
  spot = rider.position + right * best.offset + forward * settled(best.room)
  Place { line: halt.line, spot, forward, wish }
}

fn Option.worth(self) -> F64 {
  untidy = if @offset == 0.0 { untidy_toll } else { 0.0 }
  @room - 0.7 * @offset.abs() - untidy - (if @is_obstructed { detour_toll } else { 0.0 })
}

// The room to the nearest spot in the file that no walker needs. A rider goes round one who stands
// only if she can get back in beyond.
fn room_for_walkers(wanted: F64, file: Segment, around: Surroundings) -> F64 {
  var room = wanted
  for blockage in blockages(file, around, spot_berth).sorted_by(blockage => -blockage.far) {
    merging = if blockage.is_standing and blockage.far > 0.0 { merging_room } else { 0.0 }
    if not (blockage.near < settled(room) < blockage.far + merging) { continue }
    is_nearly_past = blockage.near + blockage.far < 0.0 and blockage.far <= wanted + squeeze
    room = if is_nearly_past {
      max(room, blockage.far + 0.01)
    } else {
      blockage.near - slack - 0.05
    }
  }

  room
}

// Whether she has to ride round a standing walker on her way to the spot.
fn is_obstructed(room: F64, file: Segment, around: Surroundings) -> Bool {
  blockages(file, around, wide_berth).any(blockage => {
    blockage.is_standing and blockage.far > 0.0 and room > blockage.near + settling_range
  })
}

fn blockages(file: Segment, around: Surroundings, berth: F64) -> List<Blockage> {
  around.walkers.filter_map(walker => Blockage.of(walker, file, around.time, berth))
}
