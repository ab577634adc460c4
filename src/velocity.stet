// Picks the velocity that's nearest to a rider's wish, among those that her limits allow.
import vectors { vec2 }
import ./avoidance { Limit }
import ./geometry { Segment, Vector }

// Rounding may break a limit by this much, in meters per second.
const tolerance = 1e-9

const easing_rounds = 14

// If no velocity keeps every limit, they're all eased by as little as will do. A limit with no give
// has to allow standing still, and is always kept.
pub fn choose(wish: Vector, top_speed: F64, limits: [Limit]) -> Vector {
  if nearest_allowed(wish, top_speed, limits, 0.0) is some(velocity) { return velocity }

  // The search starts from an easing that allows standing still, and halves its way down.
  var best = vec2(0.0, 0.0), enough = 0.0, too_little = 0.0
  for limit in limits {
    if limit.give > 0.0 { enough = max(enough, limit.least / limit.give) }
  }

  for _ in 0..easing_rounds {
    easing = (too_little + enough) / 2.0
    if nearest_allowed(wish, top_speed, limits, easing) is some(velocity) {
      best = velocity
      enough = easing
    } else {
      too_little = easing
    }
  }

  best
}

// How far the velocity is from keeping the eased limit. It's negative if there's room to spare.
fn shortfall(limit: Limit, easing: F64, velocity: Vector) -> F64 {
  limit.least - easing * limit.give - velocity.dot(limit.normal)
}

// Adds the limits one at a time. When one rules out the best velocity so far, the new best is on
// that limit's edge.
fn nearest_allowed(wish: Vector, top_speed: F64, limits: [Limit], easing: F64) -> Vector? {
  var best = geometry.limit_length(wish, top_speed)
  for i, limit in limits {
    if shortfall(limit, easing, best) <= tolerance { continue }
    edge = try allowed_edge(limit, top_speed, limits[..i], easing)
    best = edge.nearest_to(wish)
  }

  best
}

// The part of a limit's edge that's within the top speed and the earlier limits.
fn allowed_edge(limit: Limit, top_speed: F64, earlier: [Limit], easing: F64) -> Segment? {
  least = limit.least - easing * limit.give
  if least.abs() > top_speed { return none }
  middle = limit.normal * least
  along = limit.normal.perpendicular()
  var high = (top_speed * top_speed - least * least).sqrt()
  var low = -high
  for other in earlier {
    slope = along.dot(other.normal)
    missing = shortfall(other, easing, middle) - tolerance
    if slope > 0.0 {
      low = max(low, missing / slope)
    } else if slope < 0.0 {
      high = min(high, missing / slope)
    } else if missing > 0.0 {
      return none
    }

    if low > high { return none }
  }

  Segment { from: middle + along * low, to: middle + along * high }
}
