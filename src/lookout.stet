// What a rider watches for, and the limits that it puts on her velocity.
import ./avoidance { Body, Caution, Limit }
import ./convoy
import ./geometry { Segment }
import ./light { line_clearance }
import ./loiterer { Loiterer, wide_berth }
import ./making_way { waiting_berth }
import ./rider { Rider, acceleration, stuck_speed }
import ./route { Route }
import ./street { Street, gate_clearance, kerb_clearance, scooter_radius }
import ./surroundings { Surroundings }

// How far ahead she looks for each kind of thing. `kerb_horizon` is in seconds.
pub data Outlook { riders: Caution, pedestrians: Caution, kerb_horizon: F64 }

// Riders who look further ahead for each other grow timid, and jam a junction sooner.
pub const plan = Outlook {
  riders: Caution { horizon: 1.0, margin: 0.4 },
  pedestrians: Caution { horizon: 2.0, margin: wide_berth },
  kerb_horizon: 0.8,
}

// In single file, a rider has to skim the kerb. If she braked early for it, she'd hold up the line.
pub const single_file_plan = Outlook { ..plan, kerb_horizon: 0.3 }

// Riders who wait for a light stand closer than they ride, and don't stir for one who pulls up
// behind.
pub const waiting_plan = Outlook {
  ..single_file_plan,
  riders: Caution { horizon: 0.7, margin: 0.3 },
}

const settled_plan = Outlook {
  ..waiting_plan,
  pedestrians: Caution { horizon: 0.7, margin: waiting_berth },
}

const reflex = Outlook {
  riders: Caution { horizon: 0.25, margin: 0.06 },
  pedestrians: Caution { horizon: 0.5, margin: 0.15 },
  kerb_horizon: 0.15,
}

const about_to_turn = 3.0  // in meters from the point that she steers for

// While nobody is faster than `top_speed`, riders who are further apart than this ignore each
// other.
pub fn sight_range(top_speed: F64) -> F64 {
  avoidance.meeting_range(2.0 * scooter_radius, 2.0 * top_speed, plan.riders)
}

// What she's choosing a velocity for.
pub type Stage =
  | plan(outlook: Outlook, path: Segment)  // to get along the path that she means to take
  | settle                                 // to cover the last few meters to her spot in a queue
  | reflex                                 // to touch nothing, wherever she meant to go

fn Stage.outlook(self) -> Outlook {
  match self {
    :plan(outlook, _) => outlook
    :settle => settled_plan
    :reflex => reflex
  }
}

// Their order affects how `velocity.choose` rounds, so changing it changes every take.
pub fn limits(
  rider: Rider,
  street: Street,
  route: Route,
  around: Surroundings,
  stage: Stage,
) -> List<Limit> {
  (body, outlook) = (rider.body(), stage.outlook())
  var found = List<Limit>()
  found.reserve(street.sides.size + around.walkers.size + around.riders.size)
  for kerb in street.kerbs {
    found.push(avoidance.keep_off(kerb, rider.position, kerb_clearance, outlook.kerb_horizon))
  }

  if rider.is_in_convoy() and stage is :plan(_, path) {
    found.append(convoy.limits(rider, street, path, around))
  }

  for gate in street.gates {
    if gate.line == route.exit and rider.is_making_for_exit(route) { continue }
    found.push(avoidance.keep_off(gate.line, rider.position, gate_clearance, reflex.kerb_horizon))
  }

  for at in rider.lights {
    line = around.signals[at].line
    if not (around.signals[at].is_closed or rider.place?.line == line) { continue }
    found.push(avoidance.keep_off(line, rider.position, line_clearance, reflex.kerb_horizon))
  }

  for at, walker in around.walkers {
    // She reads where the walker is about to go, and so isn't caught out by a start or a stop.
    seen = walker.body_at(around.time, outlook.pedestrians.horizon / 2.0)
    tactic = choose_tactic(rider, route, stage, seen, around.loiterers[at])
    found.push(tactic.limit(body, seen, outlook))
  }

  for other in around.riders {
    if avoidance.could_meet(body, other, outlook.riders) {
      found.push(avoidance.avoid(body, other, :rider, outlook.riders))
    }
  }

  found
}

// How a rider keeps from a walker. Only a dodge picks a side. The others just limit her speed
// toward the walker, and leave the side to her route.
type Tactic =
  | dodge
  | go_round(berth: F64)  // by the way that her route has planned
  | stop_short            // at her spot in a queue
  | leave_short           // by her exit

// She dodges, unless there's a reason not to.
fn choose_tactic(
  rider: Rider,
  route: Route,
  stage: Stage,
  walker: Body,
  loiterer: Loiterer?,
) -> Tactic {
  if stops_short_of(rider, walker) { return :stop_short }
  if stage is :plan(_, path)
      and loiterer is some(known)
      and should_go_round(rider, known, walker, path) {
    return :go_round(known.berth_along(path))
  }

  if leaves_short_of(rider, route, walker) { :leave_short } else { :dodge }
}

fn Tactic.limit(self, rider: Body, walker: Body, outlook: Outlook) -> Limit {
  usual = outlook.pedestrians
  caution = match self {
    :dodge => return avoidance.avoid(rider, walker, :pedestrian, usual)
    :go_round(berth) => {
      time_to_stop = rider.velocity.length() / acceleration
      Caution { horizon: max(outlook.kerb_horizon, time_to_stop), margin: berth }
    }
    :stop_short => Caution {
      ..usual,
      horizon: min(usual.horizon, settled_plan.pedestrians.horizon),
    }
    :leave_short => Caution { ..usual, horizon: reflex.pedestrians.horizon }
  }

  avoidance.skirt(rider, walker, caution)
}

// Dodging such a walker could send her across in front, with a red line just beyond.
fn stops_short_of(rider: Rider, walker: Body) -> Bool {
  rider.place is some(place)
    and rider.velocity.length() > stuck_speed
    and (walker.position - place.spot).dot(place.forward) > walker.radius + scooter_radius
}

// Dodging a walker keeps a rider to the side that she's heading for, and assumes that she'll go on
// straight. So she can't rely on it if her way past is tight, is on the other side or is about to
// turn.
fn should_go_round(rider: Rider, loiterer: Loiterer, walker: Body, path: Segment) -> Bool {
  toward = walker.position - rider.position
  is_changing_side = toward.cross(rider.velocity) * toward.cross(path.to - path.from) <= 0.0
  loiterer.is_missed_by(path)
    and (is_changing_side or path.length() < about_to_turn or loiterer.is_tight_along(path))
}

// Dodging a walker who is beyond her exit could only send her into the corner of the gate.
fn leaves_short_of(rider: Rider, route: Route, walker: Body) -> Bool {
  beyond = route.exit.direction().cross(route.exit.from - walker.position)
  rider.is_making_for_exit(route)
    and beyond > 0.0
    and Segment { from: rider.position, to: walker.position }.gap_to(route.exit)
      < walker.radius + scooter_radius
}
