import vectors { vec2 }
import ./geometry { distance }
import ./loiterer { Loiterer }
import ./lookout { Outlook }
import ./route { Passage }
import ./samples { long_road }
import ./streams { Streams }
import ./walker { Mark, Walker }

const tick = 0.02

// These tests are of dodging alone, with no way planned round a walker. loiterer.tests has those.
const unplanned: List<Loiterer?> = [none]

const no_streams = Streams { legs: [] }

fn road() -> Street { long_road(12.0, [`"seconds": 1, "flows": []`]).street }

fn among(riders: [Body], walkers: [Walker], time: F64 = 0.0) -> Surroundings {
  Surroundings {
    riders,
    walkers,
    loiterers: unplanned[..walkers.size],
    signals: [],
    waiters: [],
    streams: no_streams,
    time,
  }
}

// Starts a rider from the middle of each of these gates, and returns the first and the last one's
// positions at each tick, until one has left.
fn ride(gates: [Int], walkers: [Walker]) -> List<(Vector, Vector)> {
  street = road()
  routes = gates.map(gate => {
    (from, to) = (Passage { gate: street.gates[gate] }, Passage { gate: street.gates[1 - gate] })
    Route.plan(street, from, [], to) else panic("no route")
  })

  var riders = List.filled_by(gates.size, i => {
    Rider.new(street, routes[i], routes[i].entry.at(0.5), 0.5, 5.0)
  })

  var trail = List<(Vector, Vector)>()
  while not riders[0].has_left(routes[0]) {
    bodies = riders.map(rider => rider.body())
    for i in 0..riders.size {
      others = bodies[..i] + bodies[i + 1..]
      around = among(others, walkers, F64(trail.size) * tick)
      chosen = choose_velocity(riders[i], street, routes[i], around, tick)
      riders[i].advance(street, routes[i], [], chosen, tick)
    }

    trail.push((riders[0].position, riders[riders.size - 1].position))
    expect F64(trail.size) * tick < 12.0
  }

  trail
}

test "a rider on an empty road goes straight at her own speed" {
  trail = ride([0], [])
  expect (F64(trail.size) * tick).is_near(8.0, 0.1)
  expect trail.all(((position, _)) => position.y.is_near(6.0, 1e-6))
}

test "riders who meet head on swerve equally, each to her right" {
  trail = ride([0, 1], [])
  for (eastbound, westbound) in trail {
    expect distance(eastbound, westbound) >= 1.6 + 0.25
    expect (eastbound.y - 6.0).is_near(6.0 - westbound.y, 1e-6)
  }

  expect trail.any(((eastbound, _)) => eastbound.y > 6.9)
}

test "a rider gives a wide berth to a pedestrian who stands, crosses or walks at her" {
  (from, to) = each(
    (vec2(20.0, 6.0), vec2(20.0, 6.0)),
    (vec2(20.0, 11.0), vec2(20.0, 1.0)),
    (vec2(25.0, 6.0), vec2(15.0, 6.0)),
  )

  marks = [Mark { time: 0.0, position: from }, Mark { time: 8.0, position: to }]
  lan = Walker { name: "Lan", radius: each(0.3, 1.5), marks }
  for i, (position, _) in ride([0], [lan]) {
    expect distance(position, lan.position_at(F64(i + 1) * tick)) >= 0.8 + lan.radius + 0.5
  }
}

fn eastward() -> Route {
  (from, to) = (Passage { gate: road().gates[0] }, Passage { gate: road().gates[1] })
  Route.plan(road(), from, [], to) else panic("no route")
}

fn cruising_at(x: F64, y: F64) -> Rider { Rider.new(road(), eastward(), vec2(x, y), 0.5, 5.0) }

fn standing(x: F64, y: F64) -> Walker {
  Walker { name: "Lan", radius: 0.8, marks: [Mark { time: 0.0, position: vec2(x, y) }] }
}

// How much her last limit asks her to change her velocity.
fn effort_asked(rider: Rider, around: Surroundings) -> F64 {
  caution = Caution { horizon: 2.0, margin: 0.4 }
  outlook = Outlook { riders: caution, pedestrians: caution, kerb_horizon: 1.0 }
  path = Segment { from: rider.position, to: rider.position + rider.velocity }
  limit = lookout.limits(rider, road(), eastward(), around, :plan(outlook, path)).pop()
    else panic("no limits")
  limit.least - rider.velocity.dot(limit.normal)
}

test "a rider makes half the effort for a rider that she makes for a walker in the same place" {
  rider = cruising_at(10.0, 6.0)
  parked = Body { position: vec2(16.0, 6.2), velocity: vec2(0.0, 0.0), radius: 0.8 }
  for_rider = effort_asked(rider, among([parked], []))
  for_walker = effort_asked(rider, among([], [standing(16.0, 6.2)]))
  expect for_rider > 0.1 and for_walker.is_near(2.0 * for_rider, 1e-9)
}

test "a rider who is boxed in crowds another rider before a walker" {
  side = each(1.0, -1.0)
  rider = Rider { ..cruising_at(10.0, 6.0), velocity: vec2(0.0, 0.0) }

  // The other rider is much the nearer, and still she edges toward that one.
  other = Body { position: vec2(10.0, 6.0 - side * 1.2), velocity: vec2(0.0, 0.0), radius: 0.8 }
  around = among([other], [standing(10.0, 6.0 + side * 1.6)])
  expect choose_velocity(rider, road(), eastward(), around, tick).y * side < -0.2
}

test "a rider gives way to a walker who is about to step out" {
  rider = cruising_at(10.0, 6.0)
  waiting = standing(16.0, 9.0)
  stepping = Walker {
    ..waiting,
    marks: [
      Mark { time: 0.3, position: vec2(16.0, 9.0) },
      Mark { time: 1.0, position: vec2(16.0, 7.0) },
    ],
  }

  changes = [waiting, stepping].map(lan => {
    around = among([], [lan])
    distance(choose_velocity(rider, road(), eastward(), around, tick), rider.velocity)
  })

  expect changes[0] < 1e-6 and changes[1] > 0.1
}
