import vectors { vec2 }

type Tenths = Int where -450 <= it <= 450

test "two riders who could meet are in sight, and both know it" (
  place: (Tenths, Tenths),
  velocities: (Tenths, Tenths, Tenths, Tenths),
) {
  (x1, y1, x2, y2) = velocities
  a = Body { position: vec2(0.0, 0.0), velocity: vec2(F64(x1), F64(y1)) / 10.0, radius: 0.8 }
  position = vec2(F64(place.0), F64(place.1)) / 10.0
  b = Body { position, velocity: vec2(F64(x2), F64(y2)) / 10.0, radius: 0.8 }
  for caution in [plan.riders, reflex.riders] {
    expect avoidance.could_meet(a, b, caution) == avoidance.could_meet(b, a, caution)
    expect not avoidance.could_meet(a, b, caution)
      or position.length() < sight_range(max(a.velocity.length(), b.velocity.length()))
  }
}
