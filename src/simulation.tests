import ./geometry
import ./samples { flow, road }

type PerMinute = Int where 0 <= it <= 600

// Lan crosses both streams, right by the west gate.
fn busy_road(seed: Int, eastward: Int, westward: Int) -> Scene {
  road(7.0, """
    "seconds": 7, "fps": 12, "seed": {seed},
    "flows": [{flow("west", "east", eastward)}, {flow("east", "west", westward)}],
    "walkers": [\{"name": "Lan", "path": [[0, 1, -1], [6, 1, 8]]}]
    """)
}

fn gap(a: Disc, b: Disc) -> F64 {
  F64(a.x - b.x).hypot(F64(a.y - b.y)) - F64(a.radius + b.radius)
}

test "the rules hold in every frame" (seed: Int, eastward: PerMinute, westward: PerMinute) {
  set_time_limit(120s)
  var seen = Set<Int>(), previous = List<Pose>()
  for at, frame in film(busy_road(seed, eastward, westward)) {
    // Lan keeps to her script.
    expect frame.walkers == [Disc { x: 1000, y: min(at, 72) * 125 - 1000, radius: 300 }]

    for pose in frame.scooters {
      expect 0 <= pose.disc.x <= 20_000 and 800 <= pose.disc.y <= 6200
      if previous.first_where(earlier => earlier.number == pose.number) is some(earlier) {
        expect geometry.distance(pose.disc.center(), earlier.disc.center()) < 0.7
        continue
      }

      // A newcomer is at its own gate, with room, and has never been seen before.
      expect pose.disc.x == if pose.flow == 0 { 100 } else { 19_900 }
      expect gap(pose.disc, frame.walkers[0]) >= 500.0
      expect frame.scooters.all(other => other == pose or gap(pose.disc, other.disc) >= 500.0)
      expect not seen.has(pose.number)
      seen.add(pose.number)
    }

    // A scooter vanishes only at its exit.
    for earlier in previous {
      if frame.scooters.any(pose => pose.number == earlier.number) { continue }
      expect if earlier.flow == 0 { earlier.disc.x > 19_000 } else { earlier.disc.x < 1000 }
    }

    // The counts agree with the flows, and with what can be seen.
    for entrance, per_minute in [eastward, westward] {
      count = frame.counts[entrance]
      expect (count.arrived * 720 - per_minute * at).abs() <= 720
      expect count.on_screen == frame.scooters.count(pose => pose.flow == entrance)
    }

    expect frame.counts.sum(count => count.gone) == seen.size - frame.scooters.size
    expect frame.counts.sum(count => count.arrived - count.waiting) == seen.size
    previous = frame.scooters
  }
}

test "light traffic gets through without waiting" {
  frames =
    film(road(7.0, `"seconds": 1, "warm_up": 20, "flows": [` + flow("west", "east", 30) + "]"))
  count = frames[0].counts[0]
  expect count.arrived == 10 and count.waiting == 0 and count.gone >= 7
}

test "nobody enters until a walker has left the gate" {
  frames = film(road(2.5, """
    "seconds": 6, "flows": [{flow("west", "east", 60)}],
    "walkers": [\{"name": "Lan", "path": [[4, 0.5, 1.25], [5, 0.5, -3]]}]
    """))
  expect frames[..96].all(frame => frame.scooters.is_empty())
  expect frames[96].counts[0].waiting == 4
  expect frames[143].counts[0].on_screen > 0
}

test "a seed repeats its traffic, and another seed doesn't" {
  expect film(busy_road(1, 60, 60)) == film(busy_road(1, 60, 60))
  expect film(busy_road(1, 60, 60)) != film(busy_road(2, 60, 60))
}

// Random streets with spikes and pockets, each of which once trapped a rider for good.
const awkward_streets: Str = embed "../test/data/awkward_streets.jsonl"

test "riders find their way out of awkward streets" {
  for line in awkward_streets.lines() {
    frames = film(scene.read(line))
    count = frames[frames.size - 1].counts[0]
    expect count.waiting == 0 and count.on_screen <= 1 and count.gone >= 13
  }
}
