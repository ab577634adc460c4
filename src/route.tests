import vectors { vec2 }
import ./geometry { segment }
import ./street { scooter_radius }

// A road 40 m long, with an island that leaves this much room on each side.
fn road_with_island(above: F64, below: F64) -> Street {
  (top, bottom) = (above, 12.0 - below)
  slanted_road(12.0, 0.0, [
    [vec2(18.0, top), vec2(22.0, top), vec2(22.0, bottom), vec2(18.0, bottom)],
  ])
}

fn eastward(street: Street, via: [Segment] = []) -> Route? {
  Route.plan(street, Passage { gate: street.gates[0] }, via, Passage { gate: street.gates[1] })
}

// Follows the route in short steps, and returns where it passes the middle of the road.
fn passes_at(street: Street, via: [Segment], lane: F64) -> F64 {
  route = eastward(street, via) else panic("no route")
  var trail: List<Vector> = [route.entry.at(lane)]
  for index, goal in route.goals {
    loop {
      from = trail[trail.size - 1]
      aim = goal.aim(street, from, lane) else panic("lost")
      to = from + geometry.limit_length(aim - from, 0.25)
      expect street.kerb_distance(to) >= scooter_radius and trail.size < 400
      trail.push(to)
      if route.is_reached(street, index, Segment { from, to }) { break }
    }
  }

  expect trail[trail.size - 1].x >= 39.8
  (trail.min_by(point => (point.x - 20.0).abs()) else panic("no trail")).y
}

test "a rider keeps her lane when it's clear" {
  expect passes_at(road_with_island(5.0, 5.0), [], 0.0).is_near(1.0, 1e-9)
  expect passes_at(road_with_island(5.0, 5.0), [], 1.0).is_near(11.0, 1e-9)
}

test "a rider goes round an island by the nearer side" {
  expect passes_at(road_with_island(4.0, 4.0), [], 0.4) < 4.0
  expect passes_at(road_with_island(4.0, 4.0), [], 0.6) > 8.0
}

test "a gap that's too narrow is passed over for one that isn't" {
  expect passes_at(road_with_island(1.5, 1.9), [], each(0.0, 0.5, 1.0)) > 10.0
  expect eastward(road_with_island(1.5, 1.5)) is none
}

test "a via line chooses the side, whichever way it's drawn" {
  line = each(segment(20.0, 8.0, 20.0, 12.0), segment(20.0, 12.0, 20.0, 8.0))
  street = road_with_island(4.0, 4.0)
  expect 8.0 < passes_at(street, [line], 0.0) < passes_at(street, [line], 1.0)
}

test "a via line off the road can't be reached" {
  expect eastward(road_with_island(4.0, 4.0), [segment(20.0, 20.0, 20.0, 24.0)]) is none
}

test "traffic keeps to the right half of a gate that goes both ways" {
  street = road_with_island(4.0, 4.0)
  passages = street.gates.map(gate => Passage { gate, is_two_way: true })
  route = Route.plan(street, passages[0], [], passages[1]) else panic("no route")
  expect route.entry == segment(0.1, 7.0, 0.1, 11.0)
  expect route.goals[0].landing == segment(39.9, 7.0, 39.9, 11.0)
  expect route.goals[0].aim(street, vec2(25.0, 7.0), 0.0) == vec2(39.9, 7.0)
}

test "a rider who is out of her lane doesn't swerve for it at the exit" {
  street = road_with_island(4.0, 4.0)
  route = eastward(street) else panic("no route")
  aim = route.goals[0].aim(street, vec2(38.9, 10.0), 0.0) else panic("lost")
  expect aim.y.is_near(10.0, 0.1)
}

test "a via line that reaches across a gap doesn't make the gap passable" {
  expect eastward(road_with_island(1.5, 1.5), [segment(10.0, 6.0, 39.0, 6.0)]) is none
}

// A straight road whose far kerb is shifted along by `slant`, so that its gates aren't square to
// it.
fn slanted_road(width: F64, slant: F64, islands: [List<Vector>] = []) -> Street {
  Street.new(
    [vec2(0.0, 0.0), vec2(40.0, 0.0), vec2(40.0 + slant, width), vec2(slant, width)],
    islands,
    [
      Gate { name: "west", line: segment(0.0, 0.0, slant, width) },
      Gate { name: "east", line: segment(40.0, 0.0, 40.0 + slant, width) },
    ],
  )
}

fn two_way_route(street: Street, from: Int) -> Route? {
  passages = street.gates.map(gate => Passage { gate, is_two_way: true })
  Route.plan(street, passages[from], [], passages[1 - from])
}

test "a lane with slanting gates can go both ways" {
  expect two_way_route(slanted_road(3.0, 2.7), 0) is not none
}

test "traffic from the other way never closes a street" {
  width = F64(each(4..=16)) / 2.0
  planter: List<Vector> = [vec2(0.3, 0.3), vec2(2.0, 0.3), vec2(0.3, width)]
  street = each(
    slanted_road(width, width * F64(each(-3..=3)) / 2.0),
    slanted_road(width + 2.5, 0.0, [planter]),
  )
  expect eastward(street) is not none
  expect two_way_route(street, each(0, 1)) is not none
}

test "a via line will do if a scooter only just fits on it" {
  expect eastward(road_with_island(4.0, 4.0), [segment(10.0, -5.0, 10.0, 1.92)]) is not none
}

test "a gap that can be seen through has room for a rider to stray" {
  gap = F64(each(170..200)) / 100.0 + 0.005
  angle = F64(each(0..12) * 15).to_radians()
  across = vec2(angle.cos(), angle.sin())
  (middle, ahead) = (vec2(20.0, 6.0), across.perpendicular())
  posts = [across, -across].map(side => {
    tip = middle + side * (gap / 2.0)
    corners: List<Vector> = [tip, tip + side + ahead, tip + side - ahead]
    corners
  })

  street = slanted_road(12.0, 0.0, posts)
  for stray in [-0.04, 0.0, 0.04] {
    through = middle + across * stray
    expect street.is_clear(through - ahead * 2.0, through + ahead * 2.0) == (gap > 1.88)
  }
}
