import vectors { vec2 }

fn parked_at(x: F64) -> Rider {
  Rider {
    lane: 0.5,
    cruising_speed: 5.0,
    position: vec2(x, 0.0),
    velocity: vec2(0.0, 0.0),
    heading: 0.0,
  }
}

test "scooters enter in the order that they arrived, once there's room" {
  var traffic = Traffic.new(1)
  for flow in [7, 3, 5] { traffic.arrive(0, :rate(flow)) }
  expect traffic.admit(0, parked_at(0.0), [])
  expect not traffic.admit(0, parked_at(2.099), [])
  expect not traffic.admit(0, parked_at(2.1), [Disc { x: 3699, y: 0, radius: 300 }])
  expect traffic.admit(0, parked_at(2.1), [Disc { x: 3700, y: 0, radius: 300 }])
  expect traffic.on_screen.map(scooter => (scooter.number, scooter.origin.flow()))
    == [(1, 7), (2, 3)]
  expect traffic.entrances[0].queue.size == 1
}

test "a scooter that has left is counted at the entrance that it came by" {
  var traffic = Traffic.new(2)
  traffic.arrive(1, :rate(0))
  expect traffic.admit(1, parked_at(0.0), [])
  traffic.depart(0)
  expect traffic.entrances.map(entrance => (entrance.arrived, entrance.gone)) == [(0, 0), (1, 1)]
  expect traffic.on_screen.is_empty()
}

test "cued scooters enter before the rest, and each kind in the order that it arrived" {
  var traffic = Traffic.new(1)
  origins: List<Origin> = [
    :rate(0),
    :cue(Cue { flow: 1, time: 10 }),
    :rate(2),
    :cue(Cue { flow: 3, time: 30 }),
  ]
  for origin in origins { traffic.arrive(0, origin) }

  expect traffic.count_at(0) == Count { arrived: 4, waiting: 4, on_screen: 0, gone: 0 }
  for x in [0.0, 3.0, 6.0, 9.0] { expect traffic.admit(0, parked_at(x), []) }
  expect traffic.on_screen.map(scooter => scooter.origin.flow()) == [1, 3, 0, 2]
  expect traffic.on_screen.map(scooter => scooter.origin) == [1, 3, 0, 2].map(at => origins[at])
}
