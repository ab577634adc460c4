// How a rider picks her velocity. At every tick she plans one that's clear for the next few
// seconds, steers toward it as fast as a scooter can, and lets a reflex overrule that if a touch is
// near.
import ./avoidance { Body, Caution, Limit }
import ./convoy
import ./following
import ./geometry { Segment, Vector, distance }
import ./guidance { merging_distance }
import ./lineup { Place }
import ./lookout { Stage, plan, single_file_plan, waiting_plan }
import ./making_way { settling_range }
import ./rider { Rider, acceleration, stuck_speed }
import ./route { Route }
import ./street { Street, kerb_clearance }
import ./surroundings { Surroundings }
import ./velocity

// A rider may go this much faster than she likes to, to get out of the way.
const hurry = 1.25

// A rider wishes for at most this many meters per second more than she has. With no such bound, a
// fast rider would always prefer a dash along a kerb to a slow turn through a gap.
const ambition = 5.0

// A rider who is held up bears right by up to this many radians, which breaks standoffs.
const keep_right = 0.6
const room_to_lean = 0.5  // in meters

// Within this many meters of a walker who stands or strolls, a rider keeps back from one who is
// stuck nearer to her. Otherwise the two can wedge each other in the mouth of a gap for good.
const courtesy_range = 6.0
const courtesy = Caution { horizon: 0.5, margin: 1.4 }

// Her velocity for the next `tick` seconds.
pub fn choose_velocity(
  rider: Rider,
  street: Street,
  route: Route,
  around: Surroundings,
  tick: F64,
) -> Vector {
  course = Course.of(rider, street, route, around)
  (wish, stage) = match rider.place {
    some(place) => intent_to_wait(rider, course, place)
    none => intent_to_ride(rider, course, street, around)
  }

  top_speed = rider.cruising_speed * hurry
  planned = velocity.choose(wish, top_speed, lookout.limits(rider, street, route, around, stage))
  steered = rider.velocity + geometry.limit_length(planned - rider.velocity, acceleration * tick)
  velocity.choose(steered, top_speed, lookout.limits(rider, street, route, around, :reflex))
}

// Where her route leads for now, and the speed that it and those ahead of her allow. She
// `is_in_line` if she's in single file or in convoy.
data Course { path: Segment, speed: F64, is_in_line: Bool }

fn Course.of(rider: Rider, street: Street, route: Route, around: Surroundings) -> Course {
  goal = route.goals[rider.goal]
  path = Segment { from: rider.position, to: goal.aim_or_hope(street, rider.position, rider.lane) }
  wanted = min(rider.cruising_speed, rider.velocity.length() + ambition)
  var speed = min(wanted, goal.guidance.speed_limit(rider.position))
  is_single_file =
    goal.guidance.is_single_file(rider.position) or is_squeezing_past(rider, path, around)
  if is_single_file {
    speed = min(speed, following.speed_in_single_file(rider, path.direction(), around.riders))
  }

  if rider.is_in_convoy() {
    speed = min(speed, following.speed_in_convoy(rider, path.direction(), around.riders))
  }

  Course { path, speed, is_in_line: is_single_file or rider.is_in_convoy() }
}

fn is_squeezing_past(rider: Rider, path: Segment, around: Surroundings) -> Bool {
  around.loiterers.any(entry => {
    entry is some(loiterer)
      and loiterer.berth_at(rider.position) < merging_distance
      and loiterer.is_tight_along(path)
  })
}

// The velocity that she wishes for and what she watches for, when she has a place in a queue.
fn intent_to_wait(rider: Rider, course: Course, place: Place) -> (Vector, Stage) {
  wish = geometry.limit_length(place.wish, course.speed)
  is_settling = distance(rider.position, place.spot) < settling_range
  (wish, if is_settling { :settle } else { :plan(waiting_plan, course.path) })
}

// The same, when no light stops her.
fn intent_to_ride(
  rider: Rider,
  course: Course,
  street: Street,
  around: Surroundings,
) -> (Vector, Stage) {
  onward = bearing(rider, street, course.path, around) * course.speed
  outlook = if course.is_in_line { single_file_plan } else { plan }
  (keep_back(rider, street, onward, around), :plan(outlook, course.path))
}

// The way that she wishes to go, when her route goes along this path.
fn bearing(rider: Rider, street: Street, path: Segment, around: Surroundings) -> Vector {
  direction = path.direction()
  held_up = (1.0 - rider.velocity.length() / rider.cruising_speed).clamp(0.0, 1.0)
  angle = keep_right * held_up.sqrt()  // The root has her start early, while there's still room.
  leaning = direction * angle.cos() + direction.perpendicular() * angle.sin()

  // Leaning into a kerb, or with nobody to pass, could trap her in a corner for good.
  should_lean = has_someone_to_pass(rider, path, around)
    and street.is_clear(rider.position, rider.position + leaning * room_to_lean)
  if should_lean { leaning } else { direction }
}

// A walker who stands or strolls doesn't count, since the way round her may be to the left. Nor
// does a rider whom she has to follow, in convoy or past such a walker.
fn has_someone_to_pass(rider: Rider, path: Segment, around: Surroundings) -> Bool {
  direction = path.direction()
  must_follow = rider.is_in_convoy() or is_squeezing_past(rider, path, around)
  around.riders.any(other => {
    is_facing(rider, direction, other, plan.riders)
      and (not must_follow or convoy.is_in_the_way(other, rider.position, direction))
  })
    or any at, walker in around.walkers {
      around.loiterers[at] is none
        and is_facing(rider, direction, walker.body_at(around.time, 1.0), plan.pedestrians)
    }
}

fn is_facing(rider: Rider, direction: Vector, other: Body, caution: Caution) -> Bool {
  (other.position - rider.position).dot(direction) > 0.0
    and avoidance.could_meet(rider.body(), other, caution)
}

// The nearest to her wish that leaves room for any rider who is stuck beside a walker who stands,
// or is driven along by one who strolls.
fn keep_back(rider: Rider, street: Street, wish: Vector, around: Surroundings) -> Vector {
  var limits = List<Limit>()
  for entry in around.loiterers {
    loiterer = entry else continue
    berth = loiterer.berth_at(rider.position)
    if berth > courtesy_range or loiterer.is_in_far_lane(rider.position) { continue }
    for other in around.riders {
      if distance(other.velocity, loiterer.seen.velocity) < stuck_speed
          and loiterer.berth_at(other.position) < berth {
        limits.push(avoidance.skirt(rider.body(), other, courtesy))
      }
    }
  }

  // She eases off too, or her wish to get on would outweigh backing away along a kerb.
  tightest = limits.max_by(limit => limit.least) else return wish
  eased = geometry.limit_length(wish, stuck_speed + max(-tightest.least, 0.0))

  // A wish to back into a kerb would get her nowhere.
  horizon = single_file_plan.kerb_horizon
  for kerb in street.kerbs {
    limits.push(avoidance.keep_off(kerb, rider.position, kerb_clearance, horizon))
  }

  velocity.choose(eased, rider.cruising_speed, limits)
}
