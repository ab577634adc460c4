import ./geometry { segment }

type Tenths = Int where -100 <= it <= 100
data Draw { x: Tenths, y: Tenths }

fn Draw.vector(self) -> Vector { vec2(F64(@x), F64(@y)) / 10.0 }

const caution = Caution { horizon: 2.0, margin: 0.25 }

// The body after the least change to `wanted` that keeps the limit.
fn obeying(body: Body, limit: Limit, wanted: Vector) -> Body {
  shortfall = max(limit.least - wanted.dot(limit.normal), 0.0)
  Body { ..body, velocity: wanted + limit.normal * shortfall }
}

// Plays the next two seconds out, without the module's geometry.
fn stays_clear(a: Body, b: Body) -> Bool {
  for tick in 0..=200 {
    time = F64(tick) / 100.0
    apart = (a.position + a.velocity * time - b.position - b.velocity * time).length()
    if apart < a.radius + b.radius + 0.25 - 1e-9 { return false }
  }

  true
}

test "two riders who each keep their limit miss each other" (
  offset: Draw,
  velocities: (Draw, Draw),
  wishes: (Draw, Draw),
) {
  a = Body { position: vec2(0.0, 0.0), velocity: velocities.0.vector(), radius: 0.8 }
  b = Body { position: offset.vector(), velocity: velocities.1.vector(), radius: 0.8 }
  if b.position.length() <= 1.85 { return }
  expect stays_clear(
    obeying(a, avoid(a, b, :rider, caution), wishes.0.vector()),
    obeying(b, avoid(b, a, :rider, caution), wishes.1.vector()),
  )
}

test "a rider who keeps her limit misses a pedestrian who does nothing" (
  offset: Draw,
  velocities: (Draw, Draw),
  wish: Draw,
) {
  rider = Body { position: vec2(0.0, 0.0), velocity: velocities.0.vector(), radius: 0.8 }
  walker = Body { position: offset.vector(), velocity: velocities.1.vector(), radius: 0.3 }
  if walker.position.length() <= 1.35 { return }
  for limit in [avoid(rider, walker, :pedestrian, caution), skirt(rider, walker, caution)] {
    expect stays_clear(obeying(rider, limit, wish.vector()), walker)
  }
}

test "riders split a swerve evenly, and a pedestrian gets all of it" {
  a = Body { position: vec2(0.0, 0.0), velocity: vec2(5.0, 0.0), radius: 0.8 }
  b = Body { position: vec2(10.0, 0.0), velocity: vec2(-5.0, 0.0), radius: 0.8 }
  shared_a = obeying(a, avoid(a, b, :rider, caution), a.velocity)
  shared_b = obeying(b, avoid(b, a, :rider, caution), b.velocity)
  alone = obeying(a, avoid(a, b, :pedestrian, caution), a.velocity)
  expect shared_a.velocity.y > 0.0
  expect shared_b.velocity.y.is_near(-shared_a.velocity.y, 1e-9)
  expect alone.velocity.y.is_near(2.0 * shared_a.velocity.y, 1e-9)

  // Neither way swerves more than it has to.
  expect predicted_gap(shared_a, shared_b, 2.0).is_near(0.25, 1e-9)
  expect predicted_gap(alone, b, 2.0).is_near(0.25, 1e-9)
}

test "a rider who is too close backs away, even from dead center" {
  a = Body { position: vec2(0.0, 0.0), velocity: vec2(0.0, 0.0), radius: 0.8 }
  b = Body { ..a, position: vec2(each(0.0, -1.0), 0.0) }
  expect obeying(a, avoid(a, b, :pedestrian, caution), a.velocity).velocity.x > 0.0
}

test "a wall limits only the speed toward it" {
  limit = keep_off(segment(0.0, 0.0, 10.0, 0.0), vec2(5.0, 3.0), 1.0, 0.5)
  expect limit == Limit { normal: vec2(0.0, 1.0), least: -4.0, give: 0.0 }
}
