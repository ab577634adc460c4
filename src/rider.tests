import vectors { vec2 }
import ./geometry { distance, segment }
import ./route { Passage }
import ./street { Gate }
import ./walker { Mark }

const tick = 0.02

fn road() -> Street {
  Street.new(
    [vec2(0.0, 0.0), vec2(40.0, 0.0), vec2(40.0, 12.0), vec2(0.0, 12.0)],
    [],
    [
      Gate { name: "west", line: segment(0.0, 0.0, 0.0, 12.0) },
      Gate { name: "east", line: segment(40.0, 0.0, 40.0, 12.0) },
    ],
  )
}

// Starts a rider from the middle of each of these gates, and returns the first and the last one's
// positions at each tick, until one has left.
fn ride(gates: [Int], walkers: [Walker]) -> List<(Vector, Vector)> {
  street = road()
  routes = gates.map(gate => {
    (from, to) = (Passage { gate: street.gates[gate] }, Passage { gate: street.gates[1 - gate] })
    Route.plan(street, from, [], to) else panic("no route")
  })

  var riders = List.filled_by(gates.size, i => {
    Rider.new(street, routes[i], routes[i].entry.at(0.5), 0.5, 5.0)
  })

  var trail = List<(Vector, Vector)>()
  while not riders[0].has_left(routes[0]) {
    bodies = riders.map(rider => rider.body())
    for i in 0..riders.size {
      others = bodies[..i] + bodies[i + 1..]
      around = Surroundings { riders: others, walkers, time: F64(trail.size) * tick }
      chosen = riders[i].choose_velocity(street, routes[i], around, tick)
      riders[i].advance(routes[i], chosen, tick)
    }

    trail.push((riders[0].position, riders[riders.size - 1].position))
    expect F64(trail.size) * tick < 12.0
  }

  trail
}

test "a rider on an empty road goes straight at her own speed" {
  trail = ride([0], [])
  expect (F64(trail.size) * tick).is_near(8.0, 0.1)
  expect trail.all(((position, _)) => position.y.is_near(6.0, 1e-6))
}

test "riders who meet head on swerve equally, each to her right" {
  trail = ride([0, 1], [])
  for (eastbound, westbound) in trail {
    expect distance(eastbound, westbound) >= 1.6 + 0.25
    expect (eastbound.y - 6.0).is_near(6.0 - westbound.y, 1e-6)
  }

  expect trail.any(((eastbound, _)) => eastbound.y > 6.9)
}

test "a rider gives a wide berth to a pedestrian who stands, crosses or walks at her" {
  (from, to) = each(
    (vec2(20.0, 6.0), vec2(20.0, 6.0)),
    (vec2(20.0, 11.0), vec2(20.0, 1.0)),
    (vec2(25.0, 6.0), vec2(15.0, 6.0)),
  )

  marks = [Mark { time: 0.0, position: from }, Mark { time: 8.0, position: to }]
  lan = Walker { name: "Lan", radius: 0.3, marks }
  for i, (position, _) in ride([0], [lan]) {
    expect distance(position, lan.position_at(F64(i + 1) * tick)) >= 1.1 + 0.5
  }
}
