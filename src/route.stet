// A flow's way through the street: from an entrance, over any lines that the animator drew, to an
// exit. A rider's `lane` is a fraction from left to right, which she keeps at each of those lines.
import ./geometry { Segment, Vector }
import ./goal { Goal, gate_inset, lane_inset }
import ./street { Gate, Street }
import ./survey { Stretch, open_stretches }
import ./ways { corner_points }

// A gate as a route uses it. Where traffic goes both ways, each keeps to its own right.
pub data Passage { gate: Gate, is_two_way: Bool = false }

// `entrance` and `exit` are its gates' lines. Scooters start in the `openings` of `entry`, which is
// their part of `whole_entry` and runs from left to right. The last goal is the exit. `legs` make
// up the ways from the outermost lanes, and show where the route's traffic goes. It `is_two_way` if
// it keeps to half of either gate.
pub data Route {
  entrance: Segment,
  entry: Segment,
  whole_entry: Segment,
  openings: List<Stretch>,
  goals: List<Goal>,
  exit: Segment,
  legs: List<Segment>,
  is_two_way: Bool,
} where openings.size > 0 and goals.size > 0

// The lane that's this fraction of the way across the openings.
pub fn Route.open_lane(self, fraction: F64) -> F64 {
  var rest = fraction * @openings.sum(opening => opening.right - opening.left)
  for opening in @openings[..@openings.size - 1] {
    if opening.left + rest <= opening.right { return opening.left + rest }
    rest -= opening.right - opening.left
  }

  @openings[@openings.size - 1].left + rest
}

// Lanes in small steps all across the openings, from left to right.
pub fn Route.open_lanes(self) -> List<F64> {
  survey.lanes_on(@entry).map(fraction => @open_lane(fraction))
}

// The places just inside a gate where a scooter fits, from left to right as it enters.
fn places_inside(gate: Gate) -> Segment {
  inset = gate.line.direction().perpendicular() * gate_inset
  Segment { from: gate.line.to + inset, to: gate.line.from + inset }.trimmed(lane_inset)
}

// The part of `places` that the passage's traffic uses.
fn Passage.lanes(self, places: Segment) -> Segment {
  if not @is_two_way { return places }
  right_of_middle = places.at(0.5) + places.direction() * min(lane_inset, places.length() / 2.0)
  Segment { from: right_of_middle, to: places.to }
}

// If there's no way through her own half of a gate, a rider uses all of it.
fn Passage.choices(self) -> List<Passage> {
  if @is_two_way { [self, Passage { gate: @gate }] } else { [self] }
}

// Returns none if a scooter can't get through.
pub fn Route.plan(street: Street, entrance: Passage, via: [Segment], exit: Passage) -> Route? {
  for way_in in entrance.choices() {
    for way_out in exit.choices() {
      if plan_between(street, way_in, via, way_out) is some(route) { return route }
    }
  }

  none
}

// Each goal is tried from the entrance, since the middle of a via line may be beyond a gap that's
// too narrow.
fn plan_between(street: Street, entrance: Passage, via: [Segment], exit: Passage) -> Route? {
  corners = corner_points(street)
  entry = entrance.lanes(places_inside(entrance.gate))
  var goals = List<Goal>(), start = entry.at(0.5)
  for line in via {
    goal = Goal.via(street, corners, line, start)
    start = goal.landing.at(0.5)
    goals.push(goal)
  }

  whole = places_inside(exit.gate).reversed()
  goals.push(Goal.exit(street, corners, exit.gate.line, whole, exit.lanes(whole)))
  if goals.any(goal => not goal.is_reachable()) { return none }

  // Beside a sharp corner, the end of a gate may have no road behind it.
  openings = open_stretches(entry, place => {
    street.contains(place) and goals.all(goal => goal.aim(street, place, 0.5) is not none)
  })

  if openings.is_empty() { return none }
  route = Route {
    entrance: entrance.gate.line,
    entry,
    whole_entry: places_inside(entrance.gate),
    openings,
    goals,
    exit: exit.gate.line,
    legs: [],
    is_two_way: entrance.is_two_way or exit.is_two_way,
  }

  route.retraced(street)
}

// The same route, with the legs that its riders would now take.
pub fn Route.retraced(self, street: Street) -> Route {
  outermost = [@openings[0].left, @openings[@openings.size - 1].right]
  Route {
    ..self,
    legs: outermost.flat_map(lane => legs_from(street, @goals, @entry.at(lane), lane)),
  }
}

// The goals before the exit.
pub fn Route.vias(self) -> [Goal] { @goals[..@goals.size - 1] }

// The rest of the way, for a rider who is making for the goal that has this index.
pub fn Route.legs_ahead(
  self,
  street: Street,
  goal: Size,
  position: Vector,
  lane: F64,
) -> List<Segment> {
  legs_from(street, @goals[goal..], position, lane)
}

fn legs_from(street: Street, goals: [Goal], start: Vector, lane: F64) -> List<Segment> {
  var legs = List<Segment>(), from = start
  for goal in goals { from = goal.trace(street, from, lane, edit legs) }
  legs
}

// Whether a rider who has just moved along `path` is done with the goal that has this index. Being
// near a via line doesn't count while a kerb is in her way.
pub fn Route.is_reached(self, street: Street, index: Size, path: Segment) -> Bool {
  goal = @goals[index]
  goal.is_in_reach(path) and (index == @goals.size - 1 or goal.is_open_to(street, path))
}
