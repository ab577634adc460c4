// Where across its gate, and how fast, a waiting scooter would set off. These are only proposals:
// `Traffic.admit` decides whether there's room.
import random { Rng }
import ./avoidance { Body }
import ./disc { Disc }
import ./geometry { Vector }
import ./lineup { Place }
import ./rider { Rider }
import ./route { Route }
import ./scene { Flow, Scene }
import ./sighting { swaying_speed }
import ./surroundings { Surroundings }
import ./traffic { Traffic }

// Each rider's speed is within this fraction of her flow's.
const speed_spread = 0.2

// A scooter enters at the first of these fractions of its speed that meets nobody within
// `entry_horizon` seconds.
const entry_paces = [1.0, 0.7, 0.4]
const entry_horizon = 1.5

// Picks a place across the gate, and a speed at which a rider can safely set off from it.
pub fn propose(
  scene: Scene,
  flow: Flow,
  way: Route,
  around: Surroundings,
  edit rng: Rng,
) -> Rider? {
  lane = way.open_lane(rng.float())
  set_off(scene, rider_at_gate(scene, flow, way, lane, draw_speed(flow, edit rng)), way, around)
}

// The lanes in which the entrance's next cued scooter has room. If another is due at the same gate,
// it's given only the rightmost, which leaves the most room.
pub fn lanes_for_cue(
  scene: Scene,
  now: Traffic,
  entrance: Size,
  way: Route,
  walkers: [Disc],
) -> List<F64> {
  var due = 0
  for at, gate in scene.entrances {
    if gate.line == scene.entrances[entrance].line { due += now.entrances[at].cued.size }
  }

  lanes = now.free_lanes(way, walkers)
  if due > 1 { copy lanes.last_items(1) } else { lanes }
}

// Picks one of the lanes from which a rider can safely set off. She mustn't miss her cue, so
// failing that she enters at rest.
pub fn propose_on_cue(
  scene: Scene,
  flow: Flow,
  way: Route,
  lanes: [F64],
  around: Surroundings,
  edit rng: Rng,
) -> Rider? {
  if lanes.is_empty() { return none }
  start = rng.below(lanes.size)
  speed = draw_speed(flow, edit rng)
  for lane in lanes[start..] + lanes[..start] {
    cruising = rider_at_gate(scene, flow, way, lane, speed)
    if set_off(scene, cruising, way, around) is some(rider) { return rider }
  }

  Rider { ..rider_at_gate(scene, flow, way, lanes[start], speed), velocity: Vector.zero() }
}

fn draw_speed(flow: Flow, edit rng: Rng) -> F64 {
  flow.speed * (1.0 + speed_spread * (2.0 * rng.float() - 1.0))
}

fn rider_at_gate(scene: Scene, flow: Flow, way: Route, lane: F64, speed: F64) -> Rider {
  var rider = Rider.new(scene.street, way, way.entry.at(lane), lane, speed)
  rider.lights = scene.lights_for(flow.entrance)
  rider
}

// Slows a rider at a gate until it's safe for her to set off, or returns none if it isn't yet.
fn set_off(scene: Scene, take cruising: Rider, way: Route, around: Surroundings) -> Rider? {
  // She's ready to stop for any light that she couldn't get through from rest.
  cruising.place =
    Place.find(Rider { ..cruising, velocity: Vector.zero() }, scene.street, way, around)
  if cruising.place is some(place) {
    if (place.spot - cruising.position).dot(place.forward) <= 0.0 { return none }
    cruising.velocity = geometry.limit_length(place.wish, cruising.velocity.length())
    cruising.heading = place.forward.y.atan2(place.forward.x)
  }

  riders = around.riders
  walkers = around.walkers.map(walker => walker.body_at(around.time, entry_horizon))
  tries = entry_paces.map(pace => Rider { ..cruising, velocity: cruising.velocity * pace })
  for rider in tries {
    if misses(rider, riders) and misses(rider, walkers) { return rider }
  }

  // It's no use waiting for a walker who stands in her line, so then she sets off from rest.
  still = walkers.filter(walker => walker.velocity.length() <= swaying_speed)
  if misses(tries[tries.size - 1], still) { return none }
  at_rest = Rider { ..cruising, velocity: Vector.zero() }
  if misses(at_rest, riders) and misses(at_rest, walkers) { at_rest } else { none }
}

fn misses(rider: Rider, others: [Body]) -> Bool {
  others.all(other => avoidance.predicted_gap(rider.body(), other, entry_horizon) > 0.3)
}
