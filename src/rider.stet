// One rider: where she is, what she's making for, and how she moves once steering.stet has chosen
// her velocity.
import math { pi, tau }
import ./avoidance { Body }
import ./convoy { convoy_range, convoy_seconds }
import ./geometry { Segment, Vector, distance }
import ./light { Signal }
import ./lineup { Place }
import ./route { Route }
import ./street { Street, scooter_radius }
import ./surroundings { Surroundings }

// Below this speed, a rider who waits for a light walks her scooter, and keeps it facing ahead.
const paddling_speed = 2.0

pub const acceleration = 6.0  // in meters per second, per second
pub const turning_radius = 1.0

// Below this many meters per second, a rider is as good as stopped.
pub const stuck_speed = 1.0

// She crossed this light's line after this frame, and the next hasn't been taken yet.
pub data Crossing { light: Size, frame: F64 }

// `goal` is an index into her route's goals, and is their count once she has left. `heading` is in
// radians clockwise from the x axis, and goes on past a full turn. `lights` are the indexes of
// those that still bind her, and `place` is where she means to wait for one. `convoy_left` is in
// seconds.
pub data Rider {
  lane: F64,
  cruising_speed: F64,
  position: Vector,
  velocity: Vector,
  heading: F64,
  goal: Size = 0,
  lights: List<Size> = [],
  unseen: List<Crossing> = [],
  place: Place? = none,
  convoy_left: F64 = 0.0,
}

// A rider who faces the way that she has to go, at cruising speed unless a slow zone is near.
pub fn Rider.new(street: Street, route: Route, position: Vector, lane: F64, speed: F64) -> Rider {
  direction = (route.goals[0].aim_or_hope(street, position, lane) - position).normalize_or_zero()
  heading = direction.y.atan2(direction.x)
  pace = min(speed, route.goals[0].guidance.speed_limit(position))
  Rider { lane, cruising_speed: speed, position, velocity: direction * pace, heading }
}

pub fn Rider.body(self) -> Body {
  Body { position: @position, velocity: @velocity, radius: scooter_radius }
}

pub fn Rider.is_making_for_exit(self, route: Route) -> Bool { @goal == route.goals.size - 1 }

pub fn Rider.has_left(self, route: Route) -> Bool { @goal == route.goals.size }

// Finds her place in the queue, if she has to stop for a light.
pub fn Rider.heed_lights(edit self, street: Street, route: Route, around: Surroundings) {
  @place = Place.find(self, street, route, around)
  if @place is not none
      or around.waiters.any(other => distance(@position, other.body.position) < convoy_range) {
    @convoy_left = convoy_seconds
  }
}

pub fn Rider.is_in_convoy(self) -> Bool { @convoy_left > 0.0 }

pub fn Rider.advance(
  edit self,
  street: Street,
  route: Route,
  signals: [Signal],
  chosen: Vector,
  tick: F64,
) {
  // Whatever velocity she chose, she stays put rather than cross a closed line that binds her.
  claim identical(@position, old @position) or every at in old @lights {
    at < signals.size
      and not (signals[at].is_closed
        and signals[at].is_crossed_by(Segment { from: old @position, to: @position }))
  }

  // A light goes on binding her until she crosses its line while that's open.
  claim every at in old @lights {
    @lights.has(at)
      or (at < signals.size
        and not signals[at].is_closed
        and signals[at].is_crossed_by(Segment { from: old @position, to: @position }))
  }

  path = Segment { from: @position, to: @position + chosen * tick }

  // Her limits already keep her from a closed line, but only to within rounding.
  if @lights.any(at => signals[at].is_closed and signals[at].is_crossed_by(path)) {
    @velocity = Vector.zero()
    return
  }

  if not signals.is_empty() {
    // If she's pushed back before a frame shows her over the line, it binds her again. Otherwise
    // she could then be seen to cross on red.
    @unseen.retain(crossing => crossing.frame == signals[crossing.light].frame)
    undone = @unseen.filter(crossing => signals[crossing.light].is_crossed_by(path))
    @unseen.retain(crossing => not undone.has(crossing))
    crossed = @lights.filter(at => signals[at].is_crossed_by(path))
    @unseen.append(crossed.map(light => Crossing { light, frame: signals[light].frame }))
    @lights.retain(at => not signals[at].is_crossed_by(path))
    for crossing in undone { @lights.push(crossing.light) }
  }

  @position = path.to
  @velocity = chosen
  @convoy_left = max(@convoy_left - tick, 0.0)

  // A scooter turns only as it rolls, so it doesn't spin when its rider shuffles in a jam.
  facing = if @place is some(place) and chosen.length() < paddling_speed {
    place.forward
  } else {
    chosen
  }

  turn = (facing.y.atan2(facing.x) - @heading + pi).floor_mod(tau) - pi
  most = path.length() / turning_radius
  @heading += turn.clamp(-most, most)
  if route.is_reached(street, @goal, path) { @goal += 1 }
}
