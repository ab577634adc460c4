import vectors { vec2 }
import ./geometry { Vector }
import ./lineup { Waiter }
import ./rider { Rider }
import ./samples { Road, filmed, flow, short_road, zebra }
import ./surroundings { Surroundings }
import ./traffic { Scooter }

type PerMinute = Int where 0 <= it <= 600

// Lan crosses both streams, right by the west gate.
fn busy_road(seed: Int, eastward: Int, westward: Int) -> Scene {
  short_road(7.0, """
    "seconds": 7, "fps": 12, "seed": {seed},
    "flows": [{flow("west", "east", eastward)}, {flow("east", "west", westward)}],
    "walkers": [\{"name": "Lan", "path": [[0, 1, -1], [6, 1, 8]]}]
    """)
}

fn gap(a: Disc, b: Disc) -> F64 {
  F64(a.x - b.x).hypot(F64(a.y - b.y)) - F64(a.radius + b.radius)
}

test "the rules hold in every frame" (seed: Int, eastward: PerMinute, westward: PerMinute) {
  set_time_limit(120s)
  var seen = Set<Int>(), previous = List<Pose>()
  for at, frame in filmed(busy_road(seed, eastward, westward)) {
    // Lan keeps to her script.
    expect frame.walkers == [Disc { x: 1000, y: min(at, 72) * 125 - 1000, radius: 300 }]

    for pose in frame.scooters {
      expect 0 <= pose.disc.x <= 20_000 and 800 <= pose.disc.y <= 6200
      if previous.first_where(earlier => earlier.number == pose.number) is some(earlier) {
        expect geometry.distance(pose.disc.center(), earlier.disc.center()) < 0.7
        continue
      }

      // A newcomer is at its own gate, with room, and has never been seen before.
      expect pose.disc.x == if pose.origin.flow() == 0 { 100 } else { 19_900 }
      expect gap(pose.disc, frame.walkers[0]) >= 500.0
      expect frame.scooters.all(other => other == pose or gap(pose.disc, other.disc) >= 500.0)
      expect not seen.has(pose.number)
      seen.add(pose.number)
    }

    // A scooter vanishes only at its exit.
    for earlier in previous {
      if frame.scooters.any(pose => pose.number == earlier.number) { continue }
      expect if earlier.origin.flow() == 0 {
        earlier.disc.x > 19_000
      } else {
        earlier.disc.x < 1000
      }
    }

    // The counts agree with the flows, and with what can be seen.
    for entrance, per_minute in [eastward, westward] {
      count = frame.counts[entrance]
      expect (count.arrived * 720 - per_minute * at).abs() <= 720
      expect count.on_screen == frame.scooters.count(pose => pose.origin.flow() == entrance)
    }

    expect frame.counts.sum(count => count.gone) == seen.size - frame.scooters.size
    expect frame.counts.sum(count => count.arrived - count.waiting) == seen.size
    previous = frame.scooters
  }
}

test "light traffic gets through without waiting" {
  frames = filmed(
    short_road(7.0, `"seconds": 1, "warm_up": 20, "flows": [` + flow("west", "east", 30) + "]")
  )
  count = frames[0].counts[0]
  expect count.arrived == 10 and count.waiting == 0 and count.gone >= 7
}

// So what's proved of a scene with no warm-up, such as room to enter, holds during one too.
test "a warm-up is the start of a longer film, cut off" (seed: Int, per_minute: PerMinute) {
  set_time_limit(120s)
  rest = """
    "fps": 12, "seed": {seed}, "flows": [{flow("west", "east", per_minute)}],
    "walkers": [\{"name": "Lan", "path": [[0, 1, 3]]}]
    """
  whole = filmed(short_road(7.0, `"seconds": 3, ` + rest))
  cut = filmed(short_road(7.0, `"seconds": 1, "warm_up": 2, ` + rest))
  expect cut == whole[24..]
}

test "nobody enters until a walker has left the gate" {
  frames = filmed(short_road(2.5, """
    "seconds": 6, "flows": [{flow("west", "east", 60)}],
    "walkers": [\{"name": "Lan", "path": [[4, 0.5, 1.25], [5, 0.5, -3]]}]
    """))
  expect frames[..96].all(frame => frame.scooters.is_empty())
  expect frames[96].counts[0].waiting == 4
  expect frames[143].counts[0].on_screen > 0
}

test "a seed repeats its traffic, and another seed doesn't" {
  expect filmed(busy_road(1, 60, 60)) == filmed(busy_road(1, 60, 60))
  expect filmed(busy_road(1, 60, 60)) != filmed(busy_road(2, 60, 60))
}

// Random streets with spikes and pockets, each of which once trapped a rider for good.
const awkward_streets: Str = embed "../test/data/awkward_streets.jsonl"

test "riders find their way out of awkward streets" {
  for line in awkward_streets.lines() {
    frames = filmed(scene.read(line))
    count = frames[frames.size - 1].counts[0]
    expect count.waiting == 0 and count.on_screen <= 1 and count.gone >= 13
  }
}

// One frame's riding with no shortcuts. At each tick, every rider looks at everyone else as they
// were when the tick began, and her route is planned afresh.
fn ride_plainly(staged: Scene, scooters: [Scooter], time: F64) -> List<Scooter> {
  ticks = 4
  tick = 1.0 / staged.fps / F64(ticks)
  var riding = copy scooters
  for done in 0..ticks {
    before = copy riding
    now = time + F64(done) * tick
    detours = Detours.at(staged, now)
    signals = staged.signals(now, tick)
    waiters =
      before.filter_map(other => Waiter { body: other.rider.body(), place: try other.rider.place })
    for edit scooter in riding {
      way = detours.routes[scooter.origin.flow()]
      riders =
        before.filter(other => other.number != scooter.number).map(other => other.rider.body())
      around = Surroundings {
        riders,
        walkers: staged.walkers,
        loiterers: detours.loiterers,
        signals,
        waiters,
        streams: staged.streams,
        time: now,
      }

      scooter.rider.heed_lights(staged.street, way, around)
      scooter.rider.advance(
        staged.street,
        way,
        signals,
        steering.choose_velocity(scooter.rider, staged.street, way, around, tick),
        tick,
      )
    }

    riding.retain(scooter => not scooter.rider.has_left(staged.flows[scooter.origin.flow()].route))
  }

  riding
}

test "no rider gains by going first, and none overlooks a rider or a walker" {
  set_time_limit(120s)
  staged = short_road(9.0, """
    "seconds": 8, "fps": 12, {each(`"lights": []`, zebra(5, `"red": [[0, 2], [4, 6]]`))},
    "flows": [{flow("west", "east", 150)}, {flow("east", "west", 150)}],
    "walkers": [
      \{"name": "Lan", "path": [[0, 6, -1], [6, 6, 8]]},
      \{"name": "Minh", "radius": 0.6, "path": [[1, 15, 10], [6, 13, 2]]},
      \{"name": "Hoa", "path": [[1, 10, 10], [2.1, 10, 8], [4.4, 10, 8], [5, 10, 10]]}
    ]
    """)

  var simulation = Simulation.new(staged)
  for frame in 0..staged.frame_count {
    time = staged.time_of(frame)
    simulation.queue_arrivals(staged, time)
    simulation.admit_waiting(staged, time, [])
    expected = ride_plainly(staged, simulation.traffic.on_screen, time)
    simulation.ride_frame(staged, time)
    expect simulation.traffic.on_screen == expected
  }

  expect simulation.traffic.entrances.all(entrance => entrance.gone > 0)
}

test "riders on a clear road go within a fifth of their flow's speed" {
  speed = each(2, 5, 12)
  frames = filmed(short_road(7.0, """
    "seconds": 40, "fps": 10,
    "flows": [\{"from": "west", "to": "east", "per_minute": 6, "speed": {speed}}]
    """))

  rides = footage.tracks(frames).filter(track => track.poses.size > 10)
  expect rides.size >= 3
  for ride in rides {
    in_a_second = ride.poses[0].disc.distance_to(ride.poses[10].disc)
    expect 0.8 * F64(speed) - 0.01 <= in_a_second <= 1.2 * F64(speed) + 0.01
  }
}

// Sends eight of the first flow's scooters, one at a time, and gives each half a minute.
fn gets_through(staged: Scene) -> Bool {
  var simulation = Simulation.new(staged)
  for sent in 1..=8 {
    simulation.traffic.arrive(0, :rate(0))
    for _ in 0..30 {
      simulation.admit_waiting(staged, 0.0, [])
      simulation.ride_frame(staged, 0.0)
    }

    if simulation.traffic.entrances[0].gone < sent { return false }
  }

  true
}

// A road that's 12 m wide, with a flow to the east and one frame a second.
fn road_with(islands: Str, via: Str = "") -> Scene {
  Road { length: 20.0, width: 12.0, islands }.scene("""
    "seconds": 1, "fps": 1,
    "flows": [\{"from": "west", "to": "east", "per_minute": 1, "via": [{via}]}]
    """)
}

test "scooters enter on either side of a median that comes up to their gate" {
  expect gets_through(road_with("[[0.5, 5.5], [15, 5.5], [15, 6.5], [0.5, 6.5]]"))
}

test "no scooter enters a bay that has no way out" {
  expect gets_through(road_with("[[0.5, 4], [9, 4], [9, 0.5], [10, 0.5], [10, 4.5], [0.5, 4.5]]"))
}

test "scooters leave between bollards that stand at the ends and the middle of their exit" {
  bollards = [0.5, 5.75, 11.0].map(y => "[[19, {y}], [19.5, {y}], [19.5, {y + 0.5}]]")
  expect gets_through(road_with(bollards.join(", ")))
}

test "a via line may run from pavement to pavement, over an island" {
  expect gets_through(road_with("[[8, 4], [12, 4], [12, 8], [8, 8]]", "[[10, -1], [10, 13]]"))
}

test "a rider who overshoots into a nook between two bollards finds her way out" {
  bollards =
    "[[1.3, 3], [1.5, 3], [1.5, 3.2], [1.3, 3.2]], [[0.6, 1.1], [0.8, 1.1], [0.8, 1.3], [0.6, 1.3]]"
  expect gets_through(road_with(bollards, "[[0.3, 1.7], [0.3, 5.6]]"))
}

test "a rider isn't caught between a wall and a planter at her exit" {
  wall = "[[13.9, 6], [19.7, 6], [19.7, 6.2], [13.9, 6.2]]"
  expect gets_through(road_with("{wall}, [[18.6, 8.4], [19, 8.4], [19, 10.2], [18.6, 10.2]]"))
}

test "a rider isn't tempted by a gap that's just too narrow" {
  bollard = "[[0.3, 10.9], [0.5, 10.9], [0.5, 11.1], [0.3, 11.1]]"
  expect gets_through(road_with("{bollard}, [[1.4, 9.1], [1.6, 9.1], [1.6, 9.3], [1.4, 9.3]]"))
}

// These are in tenths of a meter.
type Along = Int where 3 <= it <= 190
type Across = Int where 3 <= it <= 110
type Extent = Int where 2 <= it <= 60
type LaneTop = Int where 0 <= it <= 96

data Block { left: Along, top: Across, length: Extent, width: Extent }
type Blocks = List<Block> where it.size <= 8

const lane_width = 24

fn Block.right(self) -> Int { min(@left + @length, 197) }

fn Block.bottom(self) -> Int { min(@top + @width, 117) }

fn Block.touches(self, other: Block) -> Bool {
  @left <= other.right()
    and other.left <= @right()
    and @top <= other.bottom()
    and other.top <= @bottom()
}

fn points_json(points: [(Int, Int)]) -> Text {
  "[{points.map(((x, y)) => "[{F64(x) / 10.0}, {F64(y) / 10.0}]").join(", ")}]"
}

// The blocks as islands, less any that's in the lane or touches an earlier one.
fn islands_beside(lane: LaneTop, blocks: [Block]) -> Text {
  var kept = List<Block>()
  for block in blocks {
    is_beside = block.bottom() <= lane or block.top >= lane + lane_width
    if is_beside and not kept.any(other => block.touches(other)) { kept.push(block) }
  }

  corners = kept.map(block => {
    (left, top, right, bottom) = (block.left, block.top, block.right(), block.bottom())
    points_json([(left, top), (right, top), (right, bottom), (left, bottom)])
  })

  corners.join(", ")
}

test "if one lane is clear from gate to gate, every scooter gets through" (
  lane: LaneTop,
  blocks: Blocks,
) {
  set_time_limit(120s)
  expect gets_through(road_with(islands_beside(lane, blocks)))
}

type Overhang = Int where 0 <= it <= 200

test "a via line that crosses the clear lane will do, whatever else it crosses" (
  lane: LaneTop,
  blocks: Blocks,
  x: Along,
  above: Overhang,
  below: Overhang,
) {
  set_time_limit(120s)
  via = points_json([(x, lane - above), (x, lane + lane_width + below)])
  expect gets_through(road_with(islands_beside(lane, blocks), via))
}

test "a rider gets out from behind a wall, by any way that's left beside the gate" {
  end = each(11..=25)  // A way between a kerb and a gate needs a little over a meter.
  staged = road_with(points_json([(end, 40), (90, 40), (90, 5), (95, 5), (95, 42), (end, 42)]))
  var simulation = Simulation.new(staged)
  simulation.traffic.arrive(0, :rate(0))
  pushed_in = Rider.new(staged.street, staged.flows[0].route, vec2(each(1.0, 7.0), 2.0), 0.5, 5.0)
  expect simulation.traffic.admit(0, pushed_in, [])
  for _ in 0..30 { simulation.ride_frame(staged, 0.0) }
  expect simulation.traffic.on_screen.is_empty()
}

// Where one of the first flow's scooters is at each tick, until it leaves.
fn lone_ride(staged: Scene) -> List<Vector> {
  var simulation = Simulation.new(staged), trail = List<Vector>()
  simulation.traffic.arrive(0, :rate(0))
  simulation.admit_waiting(staged, 0.0, [])
  while simulation.traffic.on_screen.first() is some(scooter) {
    trail.push(scooter.rider.position)
    expect trail.size < 3000
    simulation.ride(staged, 0.0, 0.02)
  }

  trail
}

// Whether she comes within 2 m of the line at `x`, between these two ends.
fn comes_to(trail: [Vector], x: F64, top: F64, bottom: F64) -> Bool {
  trail.any(place => (place.x - x).abs() <= 2.0 and top < place.y < bottom)
}

test "a rider doesn't take a via line from the other side of a median" {
  median = "[[4, 5.8], [14, 5.8], [14, 6.2], [4, 6.2]]"
  trail = lone_ride(road_with(median, "[[12, 6.2], [12, 9]], [[12, 0], [12, 5.8]]"))
  expect comes_to(trail, 12.0, 6.2, 9.0) and comes_to(trail, 12.0, 0.0, 5.8)
}

test "a rider goes to a via line on each side of an island, whatever its size" {
  (half_length, half_width) = (each(1, 10, 50), each(1, 5, 20))
  (left, right, top, bottom) =
    (100 - half_length, 100 + half_length, 60 - half_width, 60 + half_width)
  island = points_json([(left, top), (right, top), (right, bottom), (left, bottom)])
  length = each(25, 40)
  sides: List<(Int, Int)> = [(top - length, top), (bottom, bottom + length)]
  via = each(sides, sides.reversed()).map(((from, to)) => points_json([(100, from), (100, to)]))
  trail = lone_ride(road_with(island, via.join(", ")))
  expect comes_to(trail, 10.0, 0.0, F64(top) / 10.0)
  expect comes_to(trail, 10.0, F64(bottom) / 10.0, 12.0)
}
