// How one rider moves. At every tick she plans a velocity that's clear for the next few seconds,
// steers toward it as fast as a scooter can, and lets a reflex overrule that if a touch is near.
import math { pi, tau }
import ./avoidance { Body, Caution, Limit }
import ./convoy { convoy_range, convoy_seconds }
import ./following
import ./geometry { Segment, Vector, distance }
import ./guidance { Guidance, merging_distance }
import ./light { Signal }
import ./lineup { Place, Waiter }
import ./lookout { Stage, plan, single_file_plan, waiting_plan }
import ./making_way { settling_range }
import ./route { Route, is_clear }
import ./standing { Stand }
import ./street { Street, kerb_clearance, scooter_radius }
import ./velocity
import ./walker { Walker }

// Below this speed, a rider who waits for a light walks her scooter, and keeps it facing ahead.
const paddling_speed = 2.0

pub const stuck_speed = 1.0  // in meters per second

// Within this many meters of a walker who stands or strolls, a rider keeps back from one who is
// stuck nearer to her. Otherwise the two can wedge each other in the mouth of a gap for good.
const courtesy_range = 6.0
const courtesy = Caution { horizon: 0.5, margin: 1.4 }

pub const acceleration = 6.0  // in meters per second, per second
pub const turning_radius = 1.0

// A rider may go this much faster than she likes to, to get out of the way.
const hurry = 1.25

// A rider wishes for at most this many meters per second more than she has. With no such bound, a
// fast rider would always prefer a dash along a kerb to a slow turn through a gap.
const ambition = 5.0

// A rider who is held up bears right by up to this many radians, which breaks standoffs.
const keep_right = 0.6
const room_to_lean = 0.5  // in meters

// She crossed this light's line after this frame, and the next hasn't been taken yet.
pub data Crossing { light: Size, frame: F64 }

// `goal` is an index into her route's goals, and is their count once she has left. `heading` is in
// radians clockwise from the x axis, and goes on past a full turn. `lights` are the indexes of
// those that still bind her, and `place` is where she means to wait for one. `convoy_left` is in
// seconds.
pub data Rider {
  lane: F64,
  cruising_speed: F64,
  position: Vector,
  velocity: Vector,
  heading: F64,
  goal: Size = 0,
  lights: List<Size> = [],
  unseen: List<Crossing> = [],
  place: Place? = none,
  convoy_left: F64 = 0.0,
}

// Everyone else in sight, at one time. `stands` has an entry for each walker, and `signals` for
// each light. `waiters` are all who wait for a light, in sight or not. `traffic` has the legs of
// every route.
pub data Surroundings {
  riders: [Body],
  walkers: [Walker],
  stands: [Stand?],
  signals: [Signal],
  waiters: [Waiter],
  traffic: [Segment],
  time: F64,
}

// A rider who faces the way that she has to go, at cruising speed unless a slow zone is near.
pub fn Rider.new(street: Street, route: Route, position: Vector, lane: F64, speed: F64) -> Rider {
  direction = (route.goals[0].aim_or_hope(street, position, lane) - position).normalize_or_zero()
  heading = direction.y.atan2(direction.x)
  pace = min(speed, route.goals[0].guidance.speed_limit(position))
  Rider { lane, cruising_speed: speed, position, velocity: direction * pace, heading }
}

pub fn Rider.body(self) -> Body {
  Body { position: @position, velocity: @velocity, radius: scooter_radius }
}

pub fn Rider.is_making_for_exit(self, route: Route) -> Bool { @goal == route.goals.size - 1 }

pub fn Rider.has_left(self, route: Route) -> Bool { @goal == route.goals.size }

// Finds her place in the queue, if she has to stop for a light.
pub fn Rider.heed_lights(edit self, street: Street, route: Route, around: Surroundings) {
  @place = Place.find(self, street, route, around)
  if @place is not none
      or around.waiters.any(other => distance(@position, other.body.position) < convoy_range) {
    @convoy_left = convoy_seconds
  }
}

pub fn Rider.is_in_convoy(self) -> Bool { @convoy_left > 0.0 }

// Her velocity for the next `tick` seconds.
pub fn Rider.choose_velocity(
  self,
  street: Street,
  route: Route,
  around: Surroundings,
  tick: F64,
) -> Vector {
  top_speed = @cruising_speed * hurry
  goal = route.goals[@goal]
  path = Segment { from: @position, to: goal.aim_or_hope(street, @position, @lane) }
  is_single_file = goal.guidance.is_single_file(@position) or @is_squeezing_past(path, around)
  var speed =
    min(min(@cruising_speed, @velocity.length() + ambition), goal.guidance.speed_limit(@position))
  if is_single_file {
    speed = min(speed, following.speed_in_single_file(self, path.direction(), around.riders))
  }

  if @is_in_convoy() {
    speed = min(speed, following.speed_in_convoy(self, path.direction(), around.riders))
  }

  planned = if @place is some(place) {
    wish = geometry.limit_length(place.wish, speed)
    is_settling = distance(@position, place.spot) < settling_range
    stage: Stage = if is_settling { :settle } else { :plan(waiting_plan, path) }
    velocity.choose(wish, top_speed, lookout.limits(self, street, route, around, stage))
  } else {
    wish = @keep_back(street, @bearing(street, path, around) * speed, around)
    outlook = if is_single_file or @is_in_convoy() { single_file_plan } else { plan }
    velocity.choose(
      wish,
      top_speed,
      lookout.limits(self, street, route, around, :plan(outlook, path)),
    )
  }

  steered = @velocity + geometry.limit_length(planned - @velocity, acceleration * tick)
  velocity.choose(steered, top_speed, lookout.limits(self, street, route, around, :reflex))
}

fn Rider.is_squeezing_past(self, path: Segment, around: Surroundings) -> Bool {
  around.stands.any(entry => {
    entry is some(stand)
      and stand.berth_at(@position) < merging_distance
      and stand.is_tight_along(path)
  })
}

// The way that she wishes to go, when her route goes along this path.
fn Rider.bearing(self, street: Street, path: Segment, around: Surroundings) -> Vector {
  direction = path.direction()
  held_up = (1.0 - @velocity.length() / @cruising_speed).clamp(0.0, 1.0)
  angle = keep_right * held_up.sqrt()  // The root has her start early, while there's still room.
  leaning = direction * angle.cos() + direction.perpendicular() * angle.sin()

  // Leaning into a kerb, or with nobody to pass, could trap her in a corner for good.
  should_lean = @has_someone_ahead(path, around)
    and is_clear(street, @position, @position + leaning * room_to_lean)
  if should_lean { leaning } else { direction }
}

// The nearest to her wish that leaves room for any rider who is stuck beside a walker who stands,
// or is driven along by one who strolls.
fn Rider.keep_back(self, street: Street, wish: Vector, around: Surroundings) -> Vector {
  var limits = List<Limit>()
  for entry in around.stands {
    stand = entry else continue
    berth = stand.berth_at(@position)
    if berth > courtesy_range or stand.is_in_far_lane(@position) { continue }
    for other in around.riders {
      if distance(other.velocity, stand.velocity) < stuck_speed
          and stand.berth_at(other.position) < berth {
        limits.push(avoidance.skirt(@body(), other, courtesy))
      }
    }
  }

  // She eases off too, or her wish to get on would outweigh backing away along a kerb.
  tightest = limits.max_by(limit => limit.least) else return wish
  eased = geometry.limit_length(wish, stuck_speed + max(-tightest.least, 0.0))

  // A wish to back into a kerb would get her nowhere.
  for kerb in street.kerbs {
    limits.push(avoidance.keep_off(kerb, @position, kerb_clearance, single_file_plan.kerb_horizon))
  }

  velocity.choose(eased, @cruising_speed, limits)
}

// A walker who stands or strolls doesn't count, since the way round her may be to the left. Nor
// does a rider whom she has to follow.
fn Rider.has_someone_ahead(self, path: Segment, around: Surroundings) -> Bool {
  direction = path.direction()
  is_in_line = @is_in_convoy() or @is_squeezing_past(path, around)
  around.riders.any(other => {
    @is_facing(direction, other, plan.riders)
      and (not is_in_line or convoy.is_in_the_way(other, @position, direction))
  })
    or any at, walker in around.walkers {
      around.stands[at] is none
        and @is_facing(direction, walker.body_at(around.time, 1.0), plan.pedestrians)
    }
}

fn Rider.is_facing(self, direction: Vector, other: Body, caution: Caution) -> Bool {
  (other.position - @position).dot(direction) > 0.0
    and avoidance.could_meet(@body(), other, caution)
}

pub fn Rider.advance(
  edit self,
  street: Street,
  route: Route,
  signals: [Signal],
  chosen: Vector,
  tick: F64,
) {
  // Whatever velocity she chose, she stays put rather than cross a closed line that binds her.
  claim identical(@position, old @position) or every at in old @lights {
    at < signals.size
      and not (signals[at].is_closed
        and signals[at].is_crossed_by(Segment { from: old @position, to: @position }))
  }

  // A light goes on binding her until she crosses its line while that's open.
  claim every at in old @lights {
    @lights.has(at)
      or (at < signals.size
        and not signals[at].is_closed
        and signals[at].is_crossed_by(Segment { from: old @position, to: @position }))
  }

  path = Segment { from: @position, to: @position + chosen * tick }

  // Her limits already keep her from a closed line, but only to within rounding.
  if @lights.any(at => signals[at].is_closed and signals[at].is_crossed_by(path)) {
    @velocity = Vector.zero()
    return
  }

  if not signals.is_empty() {
    // If she's pushed back before a frame shows her over the line, it binds her again. Otherwise
    // she could then be seen to cross on red.
    @unseen.retain(crossing => crossing.frame == signals[crossing.light].frame)
    undone = @unseen.filter(crossing => signals[crossing.light].is_crossed_by(path))
    @unseen.retain(crossing => not undone.has(crossing))
    crossed = @lights.filter(at => signals[at].is_crossed_by(path))
    @unseen.append(crossed.map(light => Crossing { light, frame: signals[light].frame }))
    @lights.retain(at => not signals[at].is_crossed_by(path))
    for crossing in undone { @lights.push(crossing.light) }
  }

  @position = path.to
  @velocity = chosen
  @convoy_left = max(@convoy_left - tick, 0.0)

  // A scooter turns only as it rolls, so it doesn't spin when its rider shuffles in a jam.
  facing = if @place is some(place) and chosen.length() < paddling_speed {
    place.forward
  } else {
    chosen
  }

  turn = (facing.y.atan2(facing.x) - @heading + pi).floor_mod(tau) - pi
  most = path.length() / turning_radius
  @heading += turn.clamp(-most, most)
  if route.is_reached(street, @goal, path) { @goal += 1 }
}
