// Changes a route that has been planned, to follow the guidance for islands, bends or loiterers.
// Its legs stay as they were, until it's retraced.
import ./geometry { Segment }
import ./goal { lane_inset }
import ./guidance { Guidance, obstacle_toll }
import ./route { Route }
import ./street { Street }
import ./survey { Stretch, open_stretches }

// An obstacle that's this near a place leaves no room to enter there.
const entry_clearance = 0.35

// The same route with more guidance.
pub fn guide(street: Street, route: Route, more: Guidance) -> Route {
  if more == Guidance {} { return route }
  var guided = Route { ..route, goals: route.goals.map(goal => goal.guided_by(street, more)) }
  if not more.obstacles_on(route.whole_entry).is_empty() {
    move_openings(edit guided, street, more)
  }

  guided
}

// Has scooters start where they can get past the obstacles, if there's any such part of the gate.
fn move_openings(edit route: Route, street: Street, more: Guidance) {
  for entry in [route.entry, route.whole_entry] {
    openings = open_stretches(entry, place => {
      street.contains(place)
        and not more.has_obstacle_near(place, entry_clearance)
        and route.goals.all(
          goal => goal.best_from(street, place) is some(way) and way.remaining < obstacle_toll
        )
    })

    rightmost = openings.last() else continue
    route.openings = openings
    if entry != route.entry {
      // Those who are put out of their own half stay as near it as they can.
      left = max(rightmost.left, rightmost.right - lane_inset / entry.length())
      route.openings = [Stretch { left, right: rightmost.right }]
    }

    route.entry = entry
    return
  }
}

// The same route, with riders aiming for just these parts of its via lines. Where there's none,
// they aim as before.
pub fn aim_at(street: Street, route: Route, parts: [Segment?]) -> Route {
  var aimed = copy route
  for at, via in route.vias() {
    if parts[at] is some(part) { aimed.goals[at] = via.aimed_at(street, part) }
  }

  aimed
}
