// Angles are coarse, so that limits are often parallel or opposed.
type Angle = Int where 0 <= it < 24
type Quarters = Int where -24 <= it <= 24
data Draw { angle: Angle, size: Quarters, is_wall: Bool }
type Draws = List<Draw> where it.size <= 8

fn Draw.direction(self) -> Vector {
  angle = (F64(@angle) * 15.0).to_radians()
  vec2(angle.cos(), angle.sin())
}

fn Draw.limit(self) -> Limit {
  least = F64(@size) / 4.0
  if @is_wall {
    return Limit { normal: @direction(), least: -least.abs(), give: 0.0 }
  }

  Limit { normal: @direction(), least, give: 1.0 }
}

// The most by which the velocity breaks a limit.
fn breach(limits: [Limit], velocity: Vector) -> F64 {
  var worst = 0.0
  for limit in limits { worst = max(worst, limit.least - velocity.dot(limit.normal)) }
  worst
}

test "no velocity on a grid does better than the choice" (wanted: Draw, draws: Draws) {
  wish = wanted.direction() * (F64(wanted.size) / 4.0)
  limits = draws.map(draw => draw.limit())
  walls = limits.filter(limit => limit.give == 0.0)
  chosen = choose(wish, 5.0, limits)
  expect chosen.length() <= 5.0 + 1e-6
  expect breach(walls, chosen) <= 1e-6
  for x in -10..=10 {
    for y in -10..=10 {
      rival = vec2(F64(x), F64(y)) / 2.0
      if rival.length() >= 5.0 or breach(walls, rival) > 0.0 { continue }
      expect breach(limits, chosen) <= breach(limits, rival) + 1e-3
      if breach(limits, rival) == 0.0 {
        expect (chosen - wish).length() <= (rival - wish).length() + 1e-6
      }
    }
  }
}

test "a rider who is boxed in breaks the limit that has more give" {
  pedestrian = Limit { normal: vec2(1.0, 0.0), least: 1.0, give: 0.05 }
  rider = Limit { normal: vec2(-1.0, 0.0), least: 1.1, give: 1.0 }
  expect choose(vec2(0.0, 0.0), 5.0, [pedestrian, rider]).x.is_near(0.9, 0.01)
}
