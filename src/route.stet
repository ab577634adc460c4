// Finds the way through the street: from an entrance, over any lines that the animator drew, to an
// exit. A rider's `lane` is a fraction from left to right, which she keeps at each of those lines.
import ./geometry { Circle, Segment, Vector, distance }
import ./guidance { Guidance, obstacle_toll }
import ./street { Gate, Street, kerb_clearance }
import ./survey { Stretch, open_stretches }
import ./ways { Waypoint, corner_points, settle, waypoints_to }

// The outermost lanes are this far from the ends of a line.
const lane_inset = kerb_clearance + 0.1

// Scooters start and finish this far inside a gate.
const gate_inset = 0.1

const settling_distance = 12.0

// A via line's finish is this much longer at each end, so that a rider who is pushed wide doesn't
// turn back for it.
const via_overhang = 2.0

// A rider goes this many meters out of her way to finish in her own lanes.
const stray_toll = 10.0

// An obstacle that's this near a place leaves no room to enter there.
const entry_clearance = 0.35

// One that's this near a line is in the way of those who cross it. If they share the rest of it
// with oncoming traffic, they may have to squeeze by.
const passing_clearance = 1.0
const squeezing_clearance = 0.25

// A line to cross. Riders aim for the `preferred` part of `lanes`, and have made it once they're
// within `reach` of `finish`. If the lanes are blocked, anywhere on `whole` will do.
pub type Goal {
  pub readonly lanes: Segment,
  preferred: Segment,
  whole: Segment,
  finish: Segment,
  reach: F64,
  waypoints: List<Waypoint>,
  pub readonly guidance: Guidance = Guidance {},
}

// A gate as a route uses it. Where traffic goes both ways, each keeps to its own right.
pub data Passage { gate: Gate, is_two_way: Bool = false }

// Scooters start in the `openings` of `entry`, which is their part of `whole_entry` and runs from
// left to right. The last goal is the exit. `legs` make up the shortest ways from the outermost
// lanes, and show where the route's traffic goes. It `is_two_way` if it keeps to half of either
// gate.
pub data Route {
  entry: Segment,
  whole_entry: Segment,
  openings: List<Stretch>,
  goals: List<Goal>,
  exit: Segment,
  legs: List<Segment>,
  is_two_way: Bool,
} where openings.size > 0 and goals.size > 0

// The lane that's this fraction of the way across the openings.
pub fn Route.open_lane(self, fraction: F64) -> F64 {
  var rest = fraction * @openings.sum(opening => opening.right - opening.left)
  for opening in @openings[..@openings.size - 1] {
    if opening.left + rest <= opening.right { return opening.left + rest }
    rest -= opening.right - opening.left
  }

  @openings[@openings.size - 1].left + rest
}

// Lanes in small steps all across the openings, from left to right.
pub fn Route.open_lanes(self) -> List<F64> {
  survey.lanes_on(@entry).map(fraction => @open_lane(fraction))
}

// The places just inside a gate where a scooter fits, from left to right as it enters.
fn places_inside(gate: Gate) -> Segment {
  inset = gate.line.direction().perpendicular() * gate_inset
  Segment { from: gate.line.to + inset, to: gate.line.from + inset }.trimmed(lane_inset)
}

// The part of `places` that the passage's traffic uses.
fn Passage.lanes(self, places: Segment) -> Segment {
  if not @is_two_way { return places }
  right_of_middle = places.at(0.5) + places.direction() * min(lane_inset, places.length() / 2.0)
  Segment { from: right_of_middle, to: places.to }
}

// If there's no way through her own half of a gate, a rider uses all of it.
fn Passage.choices(self) -> List<Passage> {
  if @is_two_way { [self, Passage { gate: @gate }] } else { [self] }
}

// Returns none if a scooter can't get through.
pub fn Route.plan(street: Street, entrance: Passage, via: [Segment], exit: Passage) -> Route? {
  for way_in in entrance.choices() {
    for way_out in exit.choices() {
      if plan_between(street, way_in, via, way_out) is some(route) { return route }
    }
  }

  none
}

// Each goal is tried from the entrance, since the middle of a via line may be beyond a gap that's
// too narrow.
fn plan_between(street: Street, entrance: Passage, via: [Segment], exit: Passage) -> Route? {
  corners = corner_points(street)
  entry = entrance.lanes(places_inside(entrance.gate))
  var goals = List<Goal>(), start = entry.at(0.5)
  for line in via {
    runs_right = (line.at(0.5) - start).cross(line.to - line.from) >= 0.0
    lanes = (if runs_right { line } else { line.reversed() }).trimmed(lane_inset)

    waypoints = waypoints_to(street, corners, lanes)
    finish = line.trimmed(-via_overhang)
    goals.push(Goal { lanes, preferred: lanes, whole: finish, finish, reach: 2.0, waypoints })
    start = lanes.at(0.5)
  }

  whole = places_inside(exit.gate).reversed()
  lanes = exit.lanes(whole)
  waypoints = waypoints_to(street, corners, lanes)
  goals.push(Goal {
    lanes,
    preferred: lanes,
    whole,
    finish: exit.gate.line,
    reach: 2.0 * gate_inset,
    waypoints,
  })

  if goals.any(goal => goal.waypoints.is_empty()) { return none }

  // Beside a sharp corner, the end of a gate may have no road behind it.
  openings = open_stretches(entry, place => {
    street.contains(place) and goals.all(goal => goal.aim(street, place, 0.5) is not none)
  })

  if openings.is_empty() { return none }
  route = Route {
    entry,
    whole_entry: places_inside(entrance.gate),
    openings,
    goals,
    exit: exit.gate.line,
    legs: [],
    is_two_way: entrance.is_two_way or exit.is_two_way,
  }

  route.retraced(street)
}

// The same route, with the legs that its riders would now take.
pub fn Route.retraced(self, street: Street) -> Route {
  outermost = [@openings[0].left, @openings[@openings.size - 1].right]
  Route {
    ..self,
    legs: outermost.flat_map(lane => legs_from(street, @goals, @entry.at(lane), lane)),
  }
}

pub fn Route.via_lines(self) -> List<Segment> {
  @goals[..@goals.size - 1].map(via => via.finish.trimmed(via_overhang))
}

// The same route, with riders aiming for just these parts of its via lines. Where there's none,
// they aim as before.
pub fn Route.aimed_at(self, street: Street, parts: [Segment?]) -> Route {
  var route = copy self
  for at, line in @via_lines() {
    wanted = parts[at] else continue
    edit via = route.goals[at]
    runs_right = wanted.direction().dot(via.lanes.direction()) >= 0.0
    via.preferred = (if runs_right { wanted } else { wanted.reversed() }).trimmed(lane_inset)
    via.lanes = line  // The part may be at the very end of it.
    via.waypoints = waypoints_to(street, corner_points(street), line)
  }

  route
}

// The rest of the way, for a rider who is making for the goal that has this index.
pub fn Route.legs_ahead(
  self,
  street: Street,
  goal: Size,
  position: Vector,
  lane: F64,
) -> List<Segment> {
  legs_from(street, @goals[goal..], position, lane)
}

// The way of a rider who goes straight to each point that she aims for.
fn legs_from(street: Street, goals: [Goal], start: Vector, lane: F64) -> List<Segment> {
  var legs = List<Segment>(), from = start
  for goal in goals {
    for _ in goal.waypoints {  // She needs none of them twice.
      to = goal.aim_or_hope(street, from, lane)
      legs.push(Segment { from, to })
      from = to
      if goal.lanes.distance_to(to) < 1e-6 { break }
    }
  }

  legs
}

// The same route with more guidance, and its ways chosen again by their lengths and tolls.
pub fn Route.guided_by(self, street: Street, more: Guidance) -> Route {
  if more == Guidance {} { return self }
  var route = Route { ..self, goals: @goals.map(goal => goal.guided_by(street, more)) }
  if more.obstacles.any(circle => is_in_the_way(circle, @whole_entry)) {
    route.move_openings(street, more.obstacles)
  }

  route
}

fn is_near_any(obstacles: [Circle], place: Vector, clearance: F64) -> Bool {
  obstacles.any(circle => distance(place, circle.center) < circle.radius + clearance)
}

fn is_in_the_way(obstacle: Circle, line: Segment) -> Bool {
  line.distance_to(obstacle.center) < obstacle.radius + passing_clearance
}

// Has scooters start where they can get past the obstacles, if there's any such part of the gate.
fn Route.move_openings(edit self, street: Street, obstacles: [Circle]) {
  for entry in [@entry, @whole_entry] {
    openings = open_stretches(entry, place => {
      street.contains(place)
        and not is_near_any(obstacles, place, entry_clearance)
        and @goals.all(
          goal => goal.best_from(street, place) is some(way) and way.remaining < obstacle_toll
        )
    })

    rightmost = openings.last() else continue
    @openings = openings
    if entry != @entry {
      // Those who are put out of their own half stay as near it as they can.
      left = max(rightmost.left, rightmost.right - lane_inset / entry.length())
      @openings = [Stretch { left, right: rightmost.right }]
    }

    @entry = entry
    return
  }
}

fn Goal.guided_by(self, street: Street, more: Guidance) -> Goal {
  var open = copy @waypoints
  for edit point in open {
    if point.remaining > 0.0 {
      point.remaining = F64.infinity()
    } else if is_near_any(more.obstacles, point.position, passing_clearance / 2.0) {
      point.remaining = 2.0 * stray_toll  // Finishing here is worse than leaving her lanes.
    }
  }

  for position in more.waypoints {
    if more.obstacles.any(circle => circle.contains(position)) { continue }
    if street.has_leeway(position) { open.push(Waypoint { position, remaining: F64.infinity() }) }
  }

  // The line can be crossed beside an obstacle that stands on it.
  for circle in more.obstacles.filter(circle => is_in_the_way(circle, @whole)) {
    for side in [@whole.direction(), -@whole.direction()] {
      for clearance in [passing_clearance, squeezing_clearance] {
        position = @whole.nearest_to(circle.center + side * (circle.radius + clearance))
        if street.is_clear(position, @lanes.nearest_to(position)) {
          open.push(Waypoint { position, remaining: stray_toll })
        }
      }
    }
  }

  guidance = @guidance.plus(more)
  Goal { ..self, waypoints: settle(street, guidance, open), guidance }
}

// From afar a rider makes for her own lane. As she nears the line she settles for the part that's
// in front of her, so she doesn't swerve at the last moment.
fn Goal.target(self, position: Vector, lane: F64) -> Vector {
  nearest = @preferred.nearest_to(position)
  nearest.mix(
    @preferred.at(lane),
    min(distance(position, nearest) / settling_distance, 1.0).powi(2),
  )
}

// The point to steer for, or none if no way to the goal starts here.
pub fn Goal.aim(self, street: Street, position: Vector, lane: F64) -> Vector? {
  target = @target(position, lane)
  is_free = @guidance.toll(Segment { from: position, to: target }, most: 0.0) is not none
  if is_free and street.is_clear(position, target) { return target }
  @best_from(street, position)?.position
}

// The first waypoint on the best way from here, with what remains from here, tolls included.
fn Goal.best_from(self, street: Street, position: Vector) -> Waypoint? {
  var best: Vector? = none, least = F64.infinity()
  for point in @waypoints.sorted_by(point => point.length_from(position)) {
    length = point.length_from(position)
    if length >= least { break }
    toll =
      @guidance.toll(Segment { from: position, to: point.position }, least - length) else continue
    cost = length + toll
    if cost < least and street.is_clear(position, point.position) {
      best = point.position
      least = cost
    }
  }

  Waypoint { position: try best, remaining: least }
}

// A rider who is tucked in where she sees no way on feels her way to the nearest waypoint.
pub fn Goal.aim_or_hope(self, street: Street, position: Vector, lane: F64) -> Vector {
  if @aim(street, position, lane) is some(seen) { return seen }
  nearest = @waypoints.min_by(point => distance(position, point.position))
  nearest?.position else panic("each goal of a route has a waypoint")
}

// Whether a rider who has just moved along `path` is done with the goal that has this index. Being
// near a via line doesn't count while a kerb is in her way.
pub fn Route.is_reached(self, street: Street, index: Size, path: Segment) -> Bool {
  goal = @goals[index]
  if goal.finish.gap_to(path) > goal.reach { return false }
  index == @goals.size - 1
    or goal.lanes.gap_to(path) == 0.0
    or street.is_clear(path.to, goal.lanes.nearest_to(path.to))
}
