// How fast a rider may go behind others. There are three rules, for three different jobs:
//
// - In single file, riders side by side have to merge before a narrow place. So she drops behind
//   anyone ahead, even one whom she could pass.
// - In convoy, near a light, several files move off together. So she follows only those in her own
//   line, and closes up as she would to stop.
// - In a queue she has to stand, and so may come to rest behind those who wait. The other two rules
//   never stop her, and leave that to her limits.
import ./approach { stopping_speed }
import ./avoidance { Body }
import ./geometry { Vector, distance }
import ./lineup { Waiter }
import ./lookout { plan, sight_range }
import ./rider { Rider }

// In single file, a rider matches the speed of the one ahead at this distance between their
// centers.
const file_distance = 2.5
const catching_up_time = 1.0  // the seconds in which she makes up a difference from that
const crawl = 0.5             // in meters per second

// In a convoy or a queue, she keeps this many meters behind the center of one in her line, and goes
// past one who is this far to the side.
pub const spacing = 2.3
const passing_width = 1.95

pub const shuffle = 0.6  // in meters per second

// Like the other two speeds, this is infinite if she has nobody to follow.
pub fn speed_in_single_file(rider: Rider, direction: Vector, others: [Body]) -> F64 {
  var speed = F64.infinity()
  for other in others {
    is_leading = other.velocity.dot(direction) > crawl
      and is_ahead(other, rider)
      and avoidance.could_meet(rider.body(), other, plan.riders)
    if not is_leading { continue }
    lead = distance(rider.position, other.position) - file_distance
    speed = min(speed, max(other.velocity.length() + lead / catching_up_time, crawl))
  }

  speed
}

pub fn speed_in_convoy(rider: Rider, direction: Vector, others: [Body]) -> F64 {
  var speed = F64.infinity()
  for other in others {
    is_leading = distance(rider.position, other.position) < sight_range(rider.velocity.length())
      and other.velocity.dot(direction) > other.velocity.length() / 2.0
      and is_ahead(other, rider)
    if is_leading {
      speed = min(speed, max(speed_behind(other, rider.position, direction), shuffle))
    }
  }

  speed
}

// `ahead` are those before her in the queue. She's in convoy with everyone else.
pub fn speed_in_queue(rider: Rider, direction: Vector, ahead: [Waiter], others: [Body]) -> F64 {
  var speed = F64.infinity()
  for other in ahead {
    if other.place.forward.dot(direction) > 0.0 {
      speed = min(speed, speed_behind(other.body, rider.position, direction))
    }
  }

  min(speed, speed_in_convoy(rider, direction, others))
}

// This is judged along both their velocities, so two riders never wait for each other.
fn is_ahead(other: Body, rider: Rider) -> Bool {
  (other.position - rider.position).dot(rider.velocity + other.velocity) > 0.0
}

// How far a rider may go from `from` in this direction, before she's too near one at `other`. It's
// infinite if she'd go past.
pub fn room_behind(other: Vector, from: Vector, direction: Vector) -> F64 {
  aside = direction.cross(other - from).abs() / passing_width
  if aside >= 1.0 { return F64.infinity() }
  direction.dot(other - from) - spacing * (1.0 - aside * aside).sqrt()
}

fn speed_behind(other: Body, from: Vector, direction: Vector) -> F64 {
  if direction.dot(other.position - from) <= 0.0 { return F64.infinity() }
  room = room_behind(other.position, from, direction)
  closing = if room > 0.0 { stopping_speed(room) } else { room }
  max(other.velocity.dot(direction) + closing, 0.0)
}
